// The versions of one service that run side by side.
import format
import json { Json }
import server/store
import ./contract { Name }

pub const max_versions = 4

// The names are sorted by their bytes, so "10" comes before "2".
pub data VersionSet { names: List<Name> }
  where 1 <= names.size <= max_versions and every later in 0..names.size {
    every earlier in 0..later { names[earlier] < names[later] }
  }

pub fn VersionSet.only(take name: Name) -> VersionSet { VersionSet { names: [name] } }

pub fn VersionSet.includes(self, other: VersionSet) -> Bool {
  other.names.all(name => @names.has(name))
}

// Returns none if there would be too many versions.
pub fn VersionSet.union(self, other: VersionSet) -> VersionSet? {
  claim if result is some(both) { both.is_union_of(self, other) }
  claim if result is none {
    every both: VersionSet { not both.is_union_of(self, other) }
  }

  var names = @names + other.names
  names.sort()
  names.dedup()
  prove every both: VersionSet {
    if both.is_union_of(self, other) { names.size <= both.names.size }
  } by {
    pigeonhole(names, name => name, both.names)
  }

  if names.size > max_versions { return none }
  VersionSet { names }
}

pub spec fn VersionSet.is_union_of(self, one: VersionSet, other: VersionSet) -> Bool {
  every name: Name {
    @names.has(name) == (one.names.has(name) or other.names.has(name))
  }
}

// For each service that it names, the versions that run, or none if it's stopped. A request's
// `changes` and `expect` both have this form.
pub type Lineup = Map<Name, VersionSet?>

// The store used to have one version's name in each row.
pub VersionSet is store.Row {
  version = 2
  fn upgrade(take old: Name) -> VersionSet { VersionSet.only(old) }
}

type Several = List<Name>
  where 1 <= it.size <= max_versions and Set.of(it).size == it.size,
    "must list 1 to 4 different versions"

// In JSON, one version is a string and several are a list. A request may also have a list of one.
type Written = one(Name) | several(Several)
Written is Json { tag = :untagged }

fn Written.to_set(take self) -> VersionSet {
  claim every name: Name { result.names.has(name) == (old self).has(name) }

  match take self {
    :one(name) => VersionSet.only(name)
    // allow(slow-guard): there are at most four.
    :several(names) => VersionSet { names: names.sorted() }
  }
}

fn VersionSet.written(self) -> Written {
  claim match result {
    :one(name) => @names == [name]
    :several(names) => @names == names and names.size > 1
  }

  if @names is [name] { :one(name) } else { :several(@names) }
}

pub VersionSet is Json {
  fn put_to(self, edit out: json.Out, depth: format.Levels) {
    Json.put_to(@written(), edit out, depth)
  }

  fn get_from<I: format.Reader of json.In>(edit input: I, depth: format.Levels) -> VersionSet? {
    (try Written.get_from(edit input, depth)).to_set()
  }
}

spec fn Written.has(self, name: Name) -> Bool {
  match self {
    :one(only) => name == only
    :several(names) => names.has(name)
  }
}
