// The stored data, and the rules that every change to it has to pass.
import json { Json }
import server/saved_state { Tx }
import server/store
import ./access
import ./compatibility { is_satisfiable }
import ./contract { Contract, Name }
import ./fleet { Fleet, Release, is_met }

pub type Environment = testing | production
pub Environment is Json

pub type State {
  // By service and version.
  pub contracts: store.Table<(Name, Name), Frozen<Contract>> = store.Table(),
  // The version that runs, by the environment's name and the service.
  pub running: store.Table<(Text, Name), Name> = store.Table(),
}

pub State is store.Tables

pub const database = saved_state.Database<State>.new()

pub fn State.release(self, service: Name, version: Name) -> Release? {
  claim identical(result, @registered(service, version))

  Release { version, contract: try @contracts.get((service, version)) }
}

pub spec fn State.registered(self, service: Name, version: Name) -> Release? {
  Release { version, contract: try @contracts.row((service, version)) }
}

pub spec fn State.version_in(self, environment: Environment, service: Name) -> Name? {
  @running.row((environment.name, service))
}

pub spec fn State.release_in(self, environment: Environment, service: Name) -> Release? {
  @registered(service, try @version_in(environment, service))
}

// Whether `releases` are just those that are recorded as running in this environment.
pub spec fn State.runs(self, environment: Environment, releases: Fleet) -> Bool {
  every service: Name {
    releases.has(service) == (@version_in(environment, service) is not none)
      and identical(releases.get(service), @release_in(environment, service))
  }
}

// Whether each version that runs in this environment is registered, and is sent all that it reads.
pub spec fn State.is_safe(self, environment: Environment) -> Bool {
  every service: Name {
    if @version_in(environment, service) is not none {
      @release_in(environment, service) is some(release) and every need in release.contract.reads {
        is_met(need, @release_in(environment, need.producer))
      }
    }
  }
}

spec fn State.is_valid(self) -> Bool { @is_safe(:testing) and @is_safe(:production) }

pub proof fn new_state_is_valid() { claim State {}.is_valid() }

// Saved data may hold contracts that could never be satisfied, so this is about new ones alone.
spec fn State.adds_only_satisfiable_reads(self, before: State) -> Bool {
  every key: (Name, Name) {
    if before.contracts.row(key) is none and @contracts.row(key) is some(added) {
      every need in added.reads { is_satisfiable(need) }
    }
  }
}

pub fn State.is_running(self, service: Name, version: Name) -> Bool {
  Environment.all.any(environment => @running.get((environment.name, service)) == version)
}

// What runs in this environment, in the order of the services' names.
pub fn State.running_in(self, environment: Environment) -> Fleet {
  claim @runs(environment, result)

  var found = Fleet()
  for row in @running.all().under(environment.name) {
    invariant every service: Name {
      found.has(service)
        == (@version_in(environment, service) is not none
          and _rest.rows_left().get((environment.name, service)) is none)
    }

    invariant every service, release in found {
      identical(some(release), @release_in(environment, service))
    }

    (_, service) = row.key()
    found[service] = @release(service, row.value()) else panic("a running version is registered")
  }

  found
}

pub State is saved_state.Stored {
  fn rules(before: State, after: State, edit tx: Tx) {
    // A new table won't compile until it's listed here.
    State { contracts, running } = after

    are_fixed = contracts.all_changes(before.contracts, (_, was, now) => was is none or now is none)
    kept_fixed = tx.keeps_rule("a registered contract never changes", are_fixed)
    proved require kept_fixed

    are_kept = contracts.all_changes(before.contracts, ((service, version), _, now) => {
      now is not none or not after.is_running(service, version)
    })

    kept_registered = tx.keeps_rule("a running version is never removed", are_kept)
    proved require kept_registered

    for environment in Environment.all {
      is_untouched =
        running.all_changes(before.running, ((name, _), _, _) => name != environment.name)
      if is_untouched { continue }

      kept_role =
        tx.keeps_rule("only a release manager records what runs", tx.role >= access.manager_role)
      proved require kept_role

      is_safe = fleet.breaks(after.running_in(environment)).is_empty()
      kept_safe = tx.keeps_rule("every running consumer is satisfied", is_safe)
      proved require kept_safe
    }

    if not tx.skips_proof {
      proved require after.adds_only_satisfiable_reads(before)

      // The rules above look only at what changed. This says that they add up to a safe whole.
      proved require if before.is_valid() { after.is_valid() }
    }
  }
}
