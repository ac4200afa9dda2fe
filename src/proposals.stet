// A proposed set of deployments, the registered releases that it names, and how it's recorded.
import ./contract { Name }
import ./fleet { Break, Changes, Fleet, are_the_breaks, changed, is_satisfied }
import ./state { Environment, State }
import ./version_set { Lineup, VersionSet }

// Each service's versions are to run in place of all that do.
pub data Proposal { changes: Lineup }

pub data Unregistered { service: Name }

// Stopping an unknown service is refused too, or a misspelled name would be judged safe to stop.
pub fn look_up(state: State, proposal: Proposal) -> Changes {
  claim succeeds == proposal.is_registered(state)
  claim if fails Unregistered { service } {
    proposal.changes.get(service) is some(wanted) and not is_known(state, service, wanted)
  }

  claim if succeeds { identical(result.keys(), proposal.changes.keys()) }
  claim if succeeds {
    every service, wanted in proposal.changes {
      result.get(service) is some(change) and state.resolves(service, wanted, change)
    }
  }

  var changes = Changes()
  for service, wanted in proposal.changes {
    invariant identical(changes.keys() + _rest.keys(), proposal.changes.keys())

    invariant every name, asked in proposal.changes {
      _rest.has(name) or is_known(state, name, asked)
    }

    if wanted is some(versions) {
      changes[service] = state.releases(service, versions.names) else fail Unregistered { service }
    } else {
      if state.contracts.count_under(service) == 0 { fail Unregistered { service } }
      changes[service] = none
    }
  }

  changes
}

pub type Outcome =
  | recorded(Fleet)
  | breaks_consumers(List<Break>)
  | not_as_expected(Fleet)  // This is what runs.

// The changes are recorded together, so only the state that they lead to is judged. `expected` is
// what the manager takes to be running.
pub fn record(
  edit state: State,
  environment: Environment,
  proposal: Proposal,
  expected: Lineup,
) -> Outcome {
  spec is_as_expected = every service, versions in expected {
    (old state).versions_in(environment, service) == versions
  }

  claim if is_as_expected {
    succeeds == proposal.is_registered(old state)
  } else {
    succeeds and result is :not_as_expected(running) and state.runs(environment, running)
  }

  claim if is_as_expected and look_up(old state, proposal) returns changes {
    goal = changed((old state).running_in(environment), changes)
    succeeds and match result {
      :recorded(running) => is_satisfied(goal) and identical(running, goal)
      :breaks_consumers(found) => not is_satisfied(goal) and are_the_breaks(found, goal, goal)
      :not_as_expected(_) => false
    }
  }

  // What's saved is what was proposed, and what was judged.
  claim if succeeds and result is :recorded(_) {
    proposal.is_applied(old state, state, environment)
  } else {
    identical(state, old state)
  }

  claim if succeeds and result is :recorded(running) { state.runs(environment, running) }
  claim if succeeds and result is :recorded(_) { state.is_safe(environment) }

  // The harm that `expected` is there to stop: a version that its manager didn't know of is taken
  // off the record.
  claim every service, known in expected {
    if (old state).versions_in(environment, service) is some(ran) {
      state.versions_in(environment, service) == ran
        or (known is some(listed) and listed.includes(ran))
    }
  }

  before = state.running_in(environment)
  for service, versions in expected {
    if state.running.get((environment.name, service)) != versions {
      return :not_as_expected(before)
    }
  }

  after = changed(before, look_up(state, proposal))
  breaks = fleet.breaks(after)
  if not breaks.is_empty() { return :breaks_consumers(breaks) }

  apply(edit state, environment, proposal)
  :recorded(after)
}

fn apply(edit state: State, environment: Environment, proposal: Proposal) {
  claim proposal.is_applied(old state, state, environment)

  for service, wanted in proposal.changes {
    invariant every key: (Text, Name) {
      is_done = key.0 == environment.name and proposal.changes.has(key.1) and not _rest.has(key.1)
      identical(
        state.running.row(key),
        if is_done { proposal.changes[key.1] } else { (old state).running.row(key) },
      )
    }

    row = (environment.name, service)
    if wanted is some(versions) {
      state.running.put(row, versions)
    } else {
      state.running.remove(row)
    }
  }
}

// Whether `after` has the proposed versions in this environment, and is otherwise as it was.
spec fn Proposal.is_applied(self, before: State, after: State, environment: Environment) -> Bool {
  identical(after, State { ..before, running: after.running }) and every key: (Text, Name) {
    is_proposed = key.0 == environment.name and @changes.has(key.1)
    identical(
      after.running.row(key),
      if is_proposed { @changes[key.1] } else { before.running.row(key) },
    )
  }
}

pub spec fn Proposal.is_registered(self, state: State) -> Bool {
  every service, wanted in @changes { is_known(state, service, wanted) }
}

spec fn is_known(state: State, service: Name, wanted: VersionSet?) -> Bool {
  if wanted is some(versions) {
    state.has_all(service, versions.names)
  } else {
    any version: Name { state.contracts.row((service, version)) is not none }
  }
}
