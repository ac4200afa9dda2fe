// A proposed set of deployments, and the registered releases that it names.
import json { Json }
import ./contract { Name }
import ./fleet { Changes }
import ./state { State }

// For each service, the version to deploy, or null to stop it.
pub data Proposal { changes: Map<Name, Name?> }
pub Proposal is Json

pub data Unregistered { service: Name }

// Stopping an unknown service is refused too, or a misspelled name would be judged safe to stop.
pub fn look_up(state: State, proposal: Proposal) -> Changes {
  claim succeeds == proposal.is_registered(state)
  claim if fails Unregistered { service } {
    proposal.changes.get(service) is some(wanted) and not is_known(state, service, wanted)
  }

  claim if succeeds { identical(result.keys(), proposal.changes.keys()) }
  claim if succeeds {
    every service, wanted in proposal.changes {
      identical(
        result.get(service),
        some(if wanted is some(version) { state.registered(service, version) } else { none }),
      )
    }
  }

  var changes = Changes()
  for service, wanted in proposal.changes {
    invariant identical(changes.keys() + _rest.keys(), proposal.changes.keys())

    invariant every name, asked in proposal.changes {
      _rest.has(name) or is_known(state, name, asked)
    }

    if wanted is some(version) {
      changes[service] = state.release(service, version) else fail Unregistered { service }
    } else {
      if state.contracts.count_under(service) == 0 { fail Unregistered { service } }
      changes[service] = none
    }
  }

  changes
}

pub spec fn Proposal.is_registered(self, state: State) -> Bool {
  every service, wanted in @changes { is_known(state, service, wanted) }
}

spec fn is_known(state: State, service: Name, wanted: Name?) -> Bool {
  if wanted is some(version) {
    state.contracts.row((service, version)) is not none
  } else {
    any version: Name { state.contracts.row((service, version)) is not none }
  }
}
