// Spells out a rolling release, in which a service's new versions start before its old ones stop.
import ./answers { is_safe_after, versions_after }
import ./contract { Name }
import ./fleet { can_run_together }
import ./proposals { Proposal }
import ./reports { PlanReport, Step }
import ./state { Environment, State }
import ./version_set { VersionSet }

pub fn plan_for(state: State, environment: Environment, proposal: Proposal) -> PlanReport {
  claim succeeds == proposal.is_registered(state)
  claim if answers.plan_for(state, environment, proposal) returns usual {
    succeeds
      and identical(result, PlanReport { ..usual, order: result.order, at_once: result.at_once })
      and result.at_once is some(named)
      and spells_out(state, environment, usual.order, result.order, named)
  }

  // The services keep their order, and each ends with what was proposed for it.
  claim if answers.plan_for(state, environment, proposal) returns usual {
    succeeds and services_of(result.order).deduped() == services_of(usual.order)
  }

  claim if succeeds and result.verdict is :safe {
    every service, wanted in proposal.changes {
      result.order.find_last_where(step => step.service == service) is some(last)
        and result.order[last].version == wanted
    }
  }

  // The harm that it must never do: someone records an overlap, and a running consumer breaks.
  claim if succeeds and result.verdict is :safe {
    is_safe_throughout(state, environment, result.order)
  }

  plain = answers.plan_for(state, environment, proposal)
  (order, at_once) = spell_out(state, environment, plain.order)
  PlanReport { ..plain, order, at_once }
}

// Returns the steps with their overlaps, and the services that change at once.
fn spell_out(state: State, environment: Environment, plain: [Step]) -> (List<Step>, List<Name>) {
  proved require plain.all_distinct(step => step.service)

  claim spells_out(state, environment, plain, result.0, result.1)
  claim services_of(result.0).deduped() == services_of(plain)
  claim ends_alike(state, environment, result.0, plain)
  claim if is_safe_throughout(state, environment, plain) {
    is_safe_throughout(state, environment, result.0)
  }

  var order = List<Step>(), at_once = List<Name>()
  for at, step in plain {
    invariant spells_out(state, environment, plain[..at], order, at_once)
    invariant services_of(order).deduped() == services_of(plain[..at])
    invariant ends_alike(state, environment, order, plain[..at])
    invariant if is_safe_throughout(state, environment, plain) {
      is_safe_throughout(state, environment, order)
    }

    match rollout_of(state, environment, step) {
      :simple => {}
      :overlap(both) => {
        spec versions = both
        order.push(Step { service: step.service, version: both })
        prove if is_safe_throughout(state, environment, plain) {
          is_safe_throughout(state, environment, order)
        } by {
          overlap_is_safe(state, environment, step, versions, plain[..at], order, plain[..at + 1])
        }
      }
      :at_once => at_once.push(step.service)
    }

    order.push(step)
    proof same_end_is_as_safe(state, environment, order, plain[..at + 1])
  }

  (order, at_once)
}

// How a step of a plain plan is taken.
type Rollout =
  | simple               // It doesn't both start a version and stop one.
  | overlap(VersionSet)  // These versions run first.
  | at_once              // Its old and new versions can't run side by side.

fn rollout_of(state: State, environment: Environment, step: Step) -> Rollout {
  claim match result {
    :simple => not starts_and_stops(state, environment, step)
    :overlap(both) =>
      starts_and_stops(state, environment, step) and is_overlap(state, environment, step, both)
    :at_once =>
      starts_and_stops(state, environment, step) and not has_overlap(state, environment, step)
  }

  running = state.running.get((environment.name, step.service)) else return :simple
  proposed = step.version else return :simple
  if running.includes(proposed) or proposed.includes(running) { return :simple }

  both = running.union(proposed) else return :at_once
  releases = state.releases(step.service, both) else panic("a plan's versions are registered")

  // In a safe order, the other services suit both the old versions and the new. But if this one
  // reads its own messages, the overlap is the first time that its old and new versions meet.
  if can_run_together(step.service, releases) { :overlap(both) } else { :at_once }
}

spec fn starts_and_stops(state: State, environment: Environment, step: Step) -> Bool {
  state.versions_in(environment, step.service) is some(running)
    and step.version is some(proposed)
    and (any version in proposed.names { not running.names.has(version) })
    and any version in running.names { not proposed.names.has(version) }
}

// Whether `both` has just the versions that run or are proposed, and none of them breaks another.
spec fn is_overlap(state: State, environment: Environment, step: Step, both: VersionSet) -> Bool {
  state.versions_in(environment, step.service) is some(running)
    and step.version is some(proposed)
    and both.is_union_of(running, proposed)
    and every version in both.names {
      state.contracts.row((step.service, version)) is some(consumer)
        and every need in consumer.reads {
          if need.producer == step.service { state.meets(need, both) }
        }
    }
}

spec fn has_overlap(state: State, environment: Environment, step: Step) -> Bool {
  any both: VersionSet { is_overlap(state, environment, step, both) }
}

// Whether `order` is `plain`, with an overlap straight before each step that starts a version and
// stops one. If such a step has none, it's in `at_once`.
spec fn spells_out(
  state: State,
  environment: Environment,
  plain: [Step],
  order: [Step],
  at_once: [Name],
) -> Bool {
  step = plain.last() else return order.is_empty() and at_once.is_empty()
  if order.is_empty() or order[order.size - 1] != step { return false }

  rest = plain[..plain.size - 1]
  earlier = order[..order.size - 1]
  if not starts_and_stops(state, environment, step) {
    spells_out(state, environment, rest, earlier, at_once)
  } else if has_overlap(state, environment, step) {
    earlier.last() is some(overlap)
      and overlap.service == step.service
      and overlap.version is some(both)
      and is_overlap(state, environment, step, both)
      and spells_out(state, environment, rest, earlier[..earlier.size - 1], at_once)
  } else {
    at_once.last() is some(service)
      and service == step.service
      and spells_out(state, environment, rest, earlier, at_once[..at_once.size - 1])
  }
}

spec fn services_of(steps: [Step]) -> [Name] { steps.map(step => step.service) }

spec fn ends_alike(state: State, environment: Environment, one: [Step], other: [Step]) -> Bool {
  every service: Name {
    versions_after(state, environment, one, service)
      == versions_after(state, environment, other, service)
  }
}

spec fn is_safe_throughout(state: State, environment: Environment, steps: [Step]) -> Bool {
  every count in 0..=steps.size { is_safe_after(state, environment, steps[..count]) }
}

// Any two versions that meet during an overlap also meet before it or after it, unless both are the
// step's own.
proof fn overlap_is_safe(
  state: State,
  environment: Environment,
  step: Step,
  both: VersionSet,
  before: [Step],
  during: [Step],
  after: [Step],
) {
  require is_overlap(state, environment, step, both)
  require is_safe_after(state, environment, before), is_safe_after(state, environment, after)
  require every service: Name {
    was = versions_after(state, environment, before, service)
    now = versions_after(state, environment, during, service)
    next = versions_after(state, environment, after, service)
    if service == step.service {
      was == state.versions_in(environment, service) and now == both and next == step.version
    } else {
      now == was and next == was
    }
  }

  claim is_safe_after(state, environment, during)
}

proof fn same_end_is_as_safe(state: State, environment: Environment, one: [Step], other: [Step]) {
  require ends_alike(state, environment, one, other)

  claim is_safe_after(state, environment, one) == is_safe_after(state, environment, other)
}
