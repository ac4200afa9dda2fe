// The stored data, and the rules that every change to it has to pass.
import json { Json }
import server/saved_state { Tx }
import server/store
import ./access
import ./compatibility { is_satisfiable }
import ./contract { Contract, Name, Read }
import ./fleet { Fleet, Release, Releases, are_versions_of, is_met_by, is_satisfied }
import ./version_set { VersionSet }

pub type Environment = testing | production
pub Environment is Json

pub type State {
  // By service and version.
  pub contracts: store.Table<(Name, Name), Frozen<Contract>> = store.Table(),
  // The versions that run, by the environment's name and the service.
  pub running: store.Table<(Text, Name), VersionSet> = store.Table(),
}

pub State is store.Tables

pub const database = saved_state.Database<State>.new()

// Returns none if any of the versions isn't registered. There may be more of them than can be
// recorded as running.
pub fn State.releases(self, service: Name, versions: [Name]) -> List<Release>? {
  claim (result is not none) == @has_all(service, versions)
  claim if result is some(found) {
    found.size == versions.size and every at, release in found {
      release.version == versions[at]
        and identical(@contracts.row((service, release.version)), some(release.contract))
    }
  }

  var found = List<Release>()
  for version in versions {
    found.push(Release { version, contract: try @contracts.get((service, version)) })
  }

  found
}

pub spec fn State.has_all(self, service: Name, versions: [Name]) -> Bool {
  every version in versions { @contracts.row((service, version)) is not none }
}

// Whether `releases` are just these versions of the service, each with its registered contract.
pub spec fn State.resolves(
  self,
  service: Name,
  versions: VersionSet?,
  releases: Releases?,
) -> Bool {
  are_versions_of(versions, releases) and @has_contracts_of(service, releases)
}

pub spec fn State.has_contracts_of(self, service: Name, releases: Releases?) -> Bool {
  if releases is some(all) {
    every release in all {
      identical(@contracts.row((service, release.version)), some(release.contract))
    }
  }
}

pub spec fn State.versions_in(self, environment: Environment, service: Name) -> VersionSet? {
  @running.row((environment.name, service))
}

// Whether `running` has just the releases that are recorded as running in this environment.
pub spec fn State.runs(self, environment: Environment, running: Fleet) -> Bool {
  every service: Name {
    @resolves(service, @versions_in(environment, service), running.get(service))
  }
}

// Whether each of these versions of the read's producer is registered, and meets it.
pub spec fn State.all_meet(self, read: Read, versions: [Name]) -> Bool {
  every version in versions {
    @contracts.row((read.producer, version)) is some(sender) and is_met_by(read, sender)
  }
}

// The same, of the versions that run. A producer that's stopped meets no read.
pub spec fn State.meets(self, read: Read, producer: VersionSet?) -> Bool {
  producer is some(versions) and @all_meet(read, versions.names)
}

// Whether each version that runs in this environment is registered, and is sent all that it reads
// by each running version of its producers.
pub spec fn State.is_safe(self, environment: Environment) -> Bool {
  every service: Name {
    if @versions_in(environment, service) is some(versions) {
      every version in versions.names {
        @contracts.row((service, version)) is some(consumer) and every read in consumer.reads {
          @meets(read, @versions_in(environment, read.producer))
        }
      }
    }
  }
}

spec fn State.is_valid(self) -> Bool { @is_safe(:testing) and @is_safe(:production) }

pub proof fn new_state_is_valid() { claim State {}.is_valid() }

// Saved data may hold contracts that could never be satisfied, so this is about new ones alone.
spec fn State.adds_only_satisfiable_reads(self, before: State) -> Bool {
  every key: (Name, Name) {
    if before.contracts.row(key) is none and @contracts.row(key) is some(added) {
      every read in added.reads { is_satisfiable(read) }
    }
  }
}

pub fn State.is_running(self, service: Name, version: Name) -> Bool {
  Environment.all.any(environment => {
    @running.get((environment.name, service)) is some(versions) and versions.names.has(version)
  })
}

// What runs in this environment, in the order of the services' names.
pub fn State.running_in(self, environment: Environment) -> Fleet {
  claim @runs(environment, result)
  claim is_satisfied(result) == @is_safe(environment)

  var found = Fleet()
  for row in @running.all().under(environment.name) {
    invariant every service: Name {
      found.has(service)
        == (@versions_in(environment, service) is not none
          and _rest.rows_left().get((environment.name, service)) is none)
    }

    invariant every service, releases in found {
      @resolves(service, @versions_in(environment, service), releases)
    }

    (_, service) = row.key()
    found[service] =
      @releases(service, row.value().names) else panic("a running version is registered")
  }

  found
}

fn State.edits_no_contract(self, before: State) -> Bool {
  @contracts.all_changes(before.contracts, (_, was, now) => was is none or now is none)
}

fn State.removes_no_running_version(self, before: State) -> Bool {
  @contracts.all_changes(before.contracts, ((service, version), _, now) => {
    now is not none or not @is_running(service, version)
  })
}

fn State.adds_no_contract_too_large_to_show(self, before: State) -> Bool {
  @contracts.all_changes(before.contracts, (_, _, now) => {
    added = now else return true
    added.can_be_sent_as_shown()
  })
}

fn State.runs_the_same_in(self, environment: Environment, before: State) -> Bool {
  @running.all_changes(before.running, ((name, _), _, _) => name != environment.name)
}

// Each named rule is checked on every save. One that has a `proved require` is also proved of every
// route.
pub State is saved_state.Stored {
  fn rules(before: State, after: State, edit tx: Tx) {
    // A new table won't compile until it's listed here, and then it needs rules of its own.
    State { contracts: _, running: _ } = after

    check_contracts(before, after, edit tx)
    for environment in Environment.all {
      if not after.runs_the_same_in(environment, before) {
        check_deployment(after, environment, edit tx)
      }
    }

    // These two are only proved, and never run. `skips_proof` lets off the tests that break a rule
    // on purpose. No route can set it, because package.stet forbids `skip_proof`.
    if not tx.skips_proof {
      proved require after.adds_only_satisfiable_reads(before)

      // The rules above look only at what changed. This says that they add up to a safe whole.
      proved require if before.is_valid() { after.is_valid() }
    }
  }
}

fn check_contracts(before: State, after: State, edit tx: Tx) {
  kept_fixed = tx.keeps_rule("a registered contract never changes", after.edits_no_contract(before))
  proved require kept_fixed

  kept_registered =
    tx.keeps_rule("a running version is never removed", after.removes_no_running_version(before))
  proved require kept_registered

  // This one isn't proved, because the proof of a rule can't rely on what `json.encode` returns.
  tx.guard_rule(
    "a new contract can be sent back as it's shown",
    after.adds_no_contract_too_large_to_show(before),
  )
}

fn check_deployment(after: State, environment: Environment, edit tx: Tx) {
  kept_role =
    tx.keeps_rule("only a release manager records what runs", tx.role >= access.manager_role)
  proved require kept_role

  is_safe = fleet.breaks(after.running_in(environment)).is_empty()
  kept_safe = tx.keeps_rule("every running consumer is satisfied", is_safe)
  proved require kept_safe
}
