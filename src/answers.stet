// What the routes that ask about an environment reply. The claims here tie each reply to the stored
// rows.
import ./contract { FieldId, Name }
import ./fleet { Changes, Fleet, Release, changed, is_met }
import ./plan { Plan, is_safe_midway, is_safe_order, midway }
import ./proposals { Proposal, look_up }
import ./reports { PlanReport, Step, report_plan }
import ./state { Environment, State }
import ./usage { declares, lists }

pub fn versions(releases: Fleet) -> Map<Name, Name> {
  claim every service: Name { result.get(service) == releases.get(service)?.version }

  var found = Map<Name, Name>()
  for service, release in releases { found[service] = release.version }
  found
}

pub fn running(state: State, environment: Environment) -> Map<Name, Name> {
  claim every service: Name {
    result.get(service) == state.version_in(environment, service)
  }

  versions(state.running_in(environment))
}

pub data Reader { consumer: Name, version: Name }

pub fn readers(state: State, environment: Environment, id: FieldId) -> List<Reader>? {
  claim (result is not none) == is_sent(state, environment, id)
  claim if result is some(found) {
    every service: Name {
      (any reader in found { reader.consumer == service }) == reads(state, environment, service, id)
    }
  }

  claim if result is some(found) {
    found.all_distinct(reader => reader.consumer) and every reader in found {
      state.version_in(environment, reader.consumer) == reader.version
    }
  }

  releases = state.running_in(environment)
  consumers = try usage.readers(releases, id)
  consumers.map(consumer => Reader { consumer, version: releases[consumer].version })
}

pub fn unused(state: State, environment: Environment) -> List<FieldId> {
  claim every id: FieldId {
    result.has(id) == (is_sent(state, environment, id) and not is_read(state, id))
  }

  claim result.all_distinct(id => id)

  usage.unused(state.running_in(environment), running_everywhere(state))
}

fn running_everywhere(state: State) -> List<Fleet> {
  claim every id: FieldId {
    (any each in result { usage.is_read(each, id) }) == is_read(state, id)
  }

  Environment.all.map(environment => state.running_in(environment))
}

pub fn plan_for(state: State, environment: Environment, proposal: Proposal) -> PlanReport {
  claim succeeds == proposal.is_registered(state)
  claim if look_up(state, proposal) returns asked {
    succeeds and result.tells(plan.make(state.running_in(environment), asked), asked)
  }

  claim if look_up(state, proposal) returns asked {
    goal = changed(state.running_in(environment), asked)
    succeeds and result.unused.all_distinct(id => id) and every id: FieldId {
      result.unused.has(id)
        == (usage.is_sent(goal, id) and not usage.is_read(goal, id) and not is_read(state, id))
    }
  }

  // The harm that a plan must never do: someone follows its order partway, or drops a field that it
  // calls unused, and a running consumer breaks.
  claim if succeeds and result.verdict is :safe {
    every count in 0..=result.order.size {
      is_safe_after(state, environment, result.order[..count])
    }
  }

  claim if succeeds {
    every id in result.unused { not is_read(state, id) }
  }

  releases = state.running_in(environment)
  changes = look_up(state, proposal)
  after = changed(releases, changes)
  found = plan.make(releases, changes)
  report = report_plan(found, changes, usage.unused(after, running_everywhere(state) + [after]))
  prove every service, change in changes {
    if change is some(release) {
      identical(change, state.registered(service, release.version))
    }
  }

  proof reported_order_is_safe(state, environment, releases, after, changes, found, report)
  report
}

spec fn is_safe_after(state: State, environment: Environment, steps: [Step]) -> Bool {
  every service: Name {
    if release_after(state, environment, steps, service) is some(release) {
      every need in release.contract.reads {
        is_met(need, release_after(state, environment, steps, need.producer))
      }
    }
  }
}

spec fn release_after(
  state: State,
  environment: Environment,
  steps: [Step],
  service: Name,
) -> Release? {
  at = steps.find_where(step => step.service == service)
    else return state.release_in(environment, service)
  deployed_by(state, steps[at])
}

spec fn deployed_by(state: State, step: Step) -> Release? {
  state.registered(step.service, try step.version)
}

spec fn is_sent(state: State, environment: Environment, id: FieldId) -> Bool {
  state.release_in(environment, id.producer) is some(release) and lists(release.contract.sends, id)
}

spec fn reads(state: State, environment: Environment, service: Name, id: FieldId) -> Bool {
  state.release_in(environment, service) is some(release) and declares(release.contract.reads, id)
}

// Whether a consumer that runs in any environment declares the field.
spec fn is_read(state: State, id: FieldId) -> Bool {
  any environment: Environment {
    any service: Name { reads(state, environment, service, id) }
  }
}

proof fn reported_order_is_safe(
  state: State,
  environment: Environment,
  before: Fleet,
  after: Fleet,
  changes: Changes,
  found: Plan,
  report: PlanReport,
) {
  require state.runs(environment, before), report.tells(found, changes)
  require if found is :ordered(order) { is_safe_order(before, after, order) }
  require every service, change in changes {
    identical(after.get(service), change)
      and if change is some(release) {
        identical(change, state.registered(service, release.version))
      }
  }

  claim if report.verdict is :safe {
    every count in 0..=report.order.size {
      is_safe_after(state, environment, report.order[..count])
    }
  }

  if found is :ordered(order) {
    prove every count in 0..=order.size {
      is_safe_after(state, environment, report.order[..count])
    } by {
      steps_are_safe(state, environment, before, after, order[..count], report.order[..count])
    }
  }
}

proof fn steps_are_safe(
  state: State,
  environment: Environment,
  before: Fleet,
  after: Fleet,
  done: [Name],
  steps: [Step],
) {
  require state.runs(environment, before),
    is_safe_midway(before, after, done),
    steps.size == done.size
  require every at, step in steps {
    step.service == done[at] and identical(after.get(step.service), deployed_by(state, step))
  }

  claim is_safe_after(state, environment, steps)

  prove every service: Name {
    identical(
      release_after(state, environment, steps, service),
      midway(before, after, done, service),
    )
  }
}
