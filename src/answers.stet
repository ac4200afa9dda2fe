// What the routes that ask about an environment reply. The claims here tie each reply to the stored
// rows.
import ./contract { FieldId, Name }
import ./fleet { Changes, Fleet, changed, versions_by_service }
import ./plan { Plan, is_safe_midway, is_safe_order, midway }
import ./proposals { Proposal, look_up }
import ./reports { PlanReport, Step, report_plan }
import ./state { Environment, State }
import ./usage { Reader, declares, lists }
import ./version_set { VersionSet }

pub fn running(state: State, environment: Environment) -> Map<Name, VersionSet> {
  claim every service: Name {
    result.get(service) == state.versions_in(environment, service)
  }

  versions_by_service(state.running_in(environment))
}

pub fn readers(state: State, environment: Environment, id: FieldId) -> List<Reader>? {
  claim (result is not none) == is_sent(state, environment, id)
  claim if result is some(found) {
    every reader: Reader {
      found.has(reader) == reads(state, environment, reader.consumer, reader.version, id)
    }
  }

  claim if result is some(found) { found.all_distinct(reader => reader) }

  usage.readers(state.running_in(environment), id)
}

pub fn unused(state: State, environment: Environment) -> List<FieldId> {
  claim every id: FieldId {
    result.has(id) == (is_sent(state, environment, id) and not is_read(state, id))
  }

  claim result.all_distinct(id => id)

  usage.unused(state.running_in(environment), running_everywhere(state))
}

fn running_everywhere(state: State) -> List<Fleet> {
  claim every id: FieldId {
    (any each in result { usage.is_read(each, id) }) == is_read(state, id)
  }

  Environment.all.map(environment => state.running_in(environment))
}

pub fn plan_for(state: State, environment: Environment, proposal: Proposal) -> PlanReport {
  claim succeeds == proposal.is_registered(state)
  claim if look_up(state, proposal) returns asked {
    succeeds and result.tells(plan.make(state.running_in(environment), asked), asked)
  }

  claim if look_up(state, proposal) returns asked {
    goal = changed(state.running_in(environment), asked)
    succeeds and result.unused.all_distinct(id => id) and every id: FieldId {
      result.unused.has(id)
        == (usage.is_sent(goal, id) and not usage.is_read(goal, id) and not is_read(state, id))
    }
  }

  // The harm that a plan must never do: someone follows its order partway, or drops a field that it
  // calls unused, and a running consumer breaks.
  claim if succeeds and result.verdict is :safe {
    every count in 0..=result.order.size {
      is_safe_after(state, environment, result.order[..count])
    }
  }

  claim if succeeds {
    every id in result.unused { not is_read(state, id) }
  }

  releases = state.running_in(environment)
  changes = look_up(state, proposal)
  after = changed(releases, changes)
  found = plan.make(releases, changes)
  report = report_plan(found, changes, usage.unused(after, running_everywhere(state) + [after]))
  proof reported_order_is_safe(state, environment, releases, after, changes, found, report)
  report
}

pub spec fn is_safe_after(state: State, environment: Environment, steps: [Step]) -> Bool {
  every service: Name {
    if versions_after(state, environment, steps, service) is some(listed) {
      every version in listed.names {
        state.contracts.row((service, version)) is some(consumer) and every read in consumer.reads {
          state.meets(read, versions_after(state, environment, steps, read.producer))
        }
      }
    }
  }
}

// A service runs what its last step says.
pub spec fn versions_after(
  state: State,
  environment: Environment,
  steps: [Step],
  service: Name,
) -> VersionSet? {
  at = steps.find_last_where(step => step.service == service)
    else return state.versions_in(environment, service)
  steps[at].version
}

spec fn is_sent(state: State, environment: Environment, id: FieldId) -> Bool {
  state.versions_in(environment, id.producer) is some(listed) and any version in listed.names {
    state.contracts.row((id.producer, version)) is some(producer) and lists(producer.sends, id)
  }
}

// Whether this version of the service runs there, and declares the field.
spec fn reads(
  state: State,
  environment: Environment,
  service: Name,
  version: Name,
  id: FieldId,
) -> Bool {
  state.versions_in(environment, service) is some(listed)
    and listed.names.has(version)
    and state.contracts.row((service, version)) is some(consumer)
    and declares(consumer.reads, id)
}

// Whether a version that runs in any environment declares the field.
spec fn is_read(state: State, id: FieldId) -> Bool {
  any environment: Environment {
    any service: Name {
      any version: Name { reads(state, environment, service, version, id) }
    }
  }
}

proof fn reported_order_is_safe(
  state: State,
  environment: Environment,
  before: Fleet,
  after: Fleet,
  changes: Changes,
  found: Plan,
  report: PlanReport,
) {
  require state.runs(environment, before), report.tells(found, changes)
  require if found is :ordered(order) { is_safe_order(before, after, order) }
  require every service, change in changes {
    identical(after.get(service), change) and state.has_contracts_of(service, change)
  }

  claim if report.verdict is :safe {
    every count in 0..=report.order.size {
      is_safe_after(state, environment, report.order[..count])
    }
  }

  if found is :ordered(order) {
    prove every count in 0..=order.size {
      is_safe_after(state, environment, report.order[..count])
    } by {
      steps_are_safe(state, environment, before, after, order[..count], report.order[..count])
    }
  }
}

proof fn steps_are_safe(
  state: State,
  environment: Environment,
  before: Fleet,
  after: Fleet,
  done: [Name],
  steps: [Step],
) {
  require state.runs(environment, before),
    is_safe_midway(before, after, done),
    steps.size == done.size
  require every at, step in steps {
    step.service == done[at] and state.resolves(step.service, step.version, after.get(step.service))
  }

  claim is_safe_after(state, environment, steps)

  prove every service: Name {
    state.resolves(
      service,
      versions_after(state, environment, steps, service),
      midway(before, after, done, service),
    )
  }
}
