// Registering a version for a second time: what counts as the same contract, and what doesn't.
import json
import random { Rng }
import server/scenarios
import ../test_helpers/draws
import ../test_helpers/model { Declared, Read, Sent }
import ../test_helpers/scenes { engineer, register, with_server }

with scenarios

// The same declarations, with every list and object in a random order.
fn shuffled(edit rng: Rng, take declared: Declared) -> Declared {
  for _, edit fields in declared.sends {
    for _, edit sent in fields { shuffle_choices(edit rng, edit sent.choices) }
    shuffle_entries(edit rng, edit fields)
  }

  for edit read in declared.reads {
    shuffle_choices(edit rng, edit read.handles)
    shuffle_choices(edit rng, edit read.needs)
  }

  shuffle_entries(edit rng, edit declared.sends)
  rng.shuffle(edit declared.reads)
  declared
}

fn shuffle_choices(edit rng: Rng, edit choices: List<Text>?) {
  if edit choices is some(listed) { rng.shuffle(edit listed) }
}

fn shuffle_entries<V: Copy + Owned>(edit rng: Rng, edit map: Map<Text, V>) {
  var entries = map.entry_list()
  rng.shuffle(edit entries)
  map = Map.of(entries, entry => (entry.key, entry.value))
}

// Valid contracts that each differ from this one in a single thing.
fn near_misses(declared: Declared) -> List<Declared> {
  var found = List<Declared>()
  for message, fields in declared.sends {
    for field, sent in fields {
      for other in other_shapes(sent) {
        var edited = copy declared
        edited.sends[message][field] = other
        found.push(edited)
      }

      var without = copy declared
      without.sends[message].swap_remove(field)
      found.push(without)
    }
  }

  for at, read in declared.reads {
    for other in other_reads(read) {
      var edited = copy declared
      edited.reads[at] = other
      found.push(edited)
    }

    found.push(Declared { ..declared, reads: declared.reads.filter(other => other != read) })
  }

  found
}

fn other_shapes(sent: Sent) -> List<Sent> {
  [
    Sent { ..sent, optional: not sent.optional },
    if sent.type == "string" {
      Sent { ..sent, choices: one_more(sent.choices) }
    } else {
      Sent { ..sent, type: "string" }
    },
  ]
}

fn other_reads(read: Read) -> List<Read> {
  var found: List<Read> = [
    Read { ..read, producer: "other" },
    Read { ..read, message: "Other" },
    Read { ..read, field: "other" },
    Read { ..read, optional: not read.optional },
  ]
  if read.type == "string" {
    found.push(Read { ..read, handles: one_more(read.handles else read.needs) })
    found.push(Read { ..read, needs: other_needs(read) })
  } else {
    found.push(Read { ..read, type: "string" })
  }

  found
}

// A read can't need a value that it doesn't handle.
fn other_needs(read: Read) -> List<Text> {
  handled = read.handles else return one_more(read.needs)
  needed = read.needs else return handled
  needed[1..]
}

fn one_more(choices: List<Text>?) -> List<Text> { (choices else []) + ["other"] }

// Returns the status for `second`, which mustn't change what's registered.
fn register_twice(service: Str, version: Str, first: Declared, second: Declared) -> Int {
  path = "/services/{service}/versions/{version}"
  expect register(service, version, json.encode(first)).status() == 201
  shown = engineer().get(path).body
  status = register(service, version, json.encode(second)).status()
  expect engineer().get(path).body == shown
  status
}

test "a version can be registered again exactly when it declares the same, in any order" (
  seed: u64,
) {
  set_time_limit(120s)
  with_server(() => {
    var rng = random.new(seed)
    for (service, version), declared in draws.draw_catalog(edit rng) {
      expect register_twice(service, version, declared, shuffled(edit rng, declared)) == 200

      misses = near_misses(declared)
      other = shuffled(edit rng, rng.choice(misses) else continue)
      expect register_twice(service, "{version}-to", declared, other) == 409
      expect register_twice(service, "{version}-from", other, declared) == 409
    }
  })
}
