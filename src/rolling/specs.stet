// The terms that the claims about a rolling plan use.
part of rolling

spec fn differs_only_in_schedule(rolling: PlanReport, plain: PlanReport) -> Bool {
  identical(rolling, PlanReport {
    ..plain,
    order: rolling.order,
    at_once: rolling.at_once,
    overlap_breaks: rolling.overlap_breaks,
  })
}

// Whether this is the schedule for these steps of a plain plan.
spec fn Schedule.follows(self, state: State, environment: Environment, plain: [Step]) -> Bool {
  spells_out(state, environment, plain, @order, @at_once)
    and are_overlap_breaks(@overlap_breaks, state, environment, plain, @at_once)
    and keeps_order_of_services(@order, plain)
    and ends_alike(state, environment, @order, plain)
}

spec fn starts_and_stops(state: State, environment: Environment, step: Step) -> Bool {
  state.versions_in(environment, step.service) is some(running)
    and step.version is some(proposed)
    and (any version in proposed.names { not running.names.has(version) })
    and any version in running.names { not proposed.names.has(version) }
}

// Whether `both` has just the versions that run or are proposed, and none of them breaks another.
spec fn is_overlap(state: State, environment: Environment, step: Step, both: VersionSet) -> Bool {
  state.versions_in(environment, step.service) is some(running)
    and step.version is some(proposed)
    and both.is_union_of(running, proposed)
    and overlap.suit_each_other(state, step.service, old_and_new(state, environment, step))
}

spec fn has_overlap(state: State, environment: Environment, step: Step) -> Bool {
  any both: VersionSet { is_overlap(state, environment, step, both) }
}

// Whether `order` is `plain`, with an overlap straight before each step that starts a version and
// stops one. If such a step has none, it's in `at_once`.
spec fn spells_out(
  state: State,
  environment: Environment,
  plain: [Step],
  order: [Step],
  at_once: [Name],
) -> Bool {
  step = plain.last() else return order.is_empty() and at_once.is_empty()
  if order.is_empty() or order[order.size - 1] != step { return false }

  rest = plain[..plain.size - 1]
  earlier = order[..order.size - 1]
  if not starts_and_stops(state, environment, step) {
    spells_out(state, environment, rest, earlier, at_once)
  } else if has_overlap(state, environment, step) {
    earlier.last() is some(previous)
      and previous.service == step.service
      and previous.version is some(both)
      and is_overlap(state, environment, step, both)
      and spells_out(state, environment, rest, earlier[..earlier.size - 1], at_once)
  } else {
    at_once.last() is some(service)
      and service == step.service
      and spells_out(state, environment, rest, earlier, at_once[..at_once.size - 1])
  }
}

spec fn old_and_new(state: State, environment: Environment, step: Step) -> [Name] {
  running = state.versions_in(environment, step.service) else return []
  proposed = step.version else return []
  running.names + proposed.names
}

// Whether `reports` have each field that the old and new versions of a service in `at_once` would
// break for each other, and nothing else.
spec fn are_overlap_breaks(
  reports: [BreakReport],
  state: State,
  environment: Environment,
  plain: [Step],
  at_once: [Name],
) -> Bool {
  (every report in reports {
    at_once.has(report.consumer) and any step in plain {
      overlap.is_real(report, state, step.service, old_and_new(state, environment, step))
    }
  })
    and every service in at_once {
      any step in plain {
        step.service == service
          and starts_and_stops(state, environment, step)
          and overlap.names_every_field(
            reports,
            state,
            service,
            old_and_new(state, environment, step),
          )
      }
    }
}

// The harm that `overlap_breaks` must never do: someone sees none for a service in `at_once`, rolls
// it out, and one of its versions breaks. Nor is a harmless change given any.
spec fn warn_exactly_when_unsafe(
  reports: [BreakReport],
  state: State,
  environment: Environment,
  plain: [Step],
  at_once: [Name],
) -> Bool {
  every at, step in plain {
    if at_once.has(step.service) {
      (every report in reports { report.consumer != step.service })
        == is_safe_side_by_side(state, environment, plain[..at], step)
    }
  }
}

// Whether the step's old and new versions would get all that they read, from each other and from
// the other services, if they ran together once the steps in `done` were taken.
spec fn is_safe_side_by_side(
  state: State,
  environment: Environment,
  done: [Step],
  step: Step,
) -> Bool {
  versions = old_and_new(state, environment, step)
  overlap.suit_each_other(state, step.service, versions) and every version in versions {
    state.contracts.row((step.service, version)) is some(consumer)
      and every read in consumer.reads {
        read.producer == step.service
          or state.meets(read, versions_after(state, environment, done, read.producer))
      }
  }
}

spec fn keeps_order_of_services(order: [Step], plain: [Step]) -> Bool {
  order.map(step => step.service).deduped() == plain.map(step => step.service)
}

spec fn ends_alike(state: State, environment: Environment, one: [Step], other: [Step]) -> Bool {
  every service: Name {
    versions_after(state, environment, one, service)
      == versions_after(state, environment, other, service)
  }
}

spec fn is_safe_throughout(state: State, environment: Environment, steps: [Step]) -> Bool {
  every count in 0..=steps.size { is_safe_after(state, environment, steps[..count]) }
}
