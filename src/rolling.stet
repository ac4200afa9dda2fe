// Spells out a rolling release, in which a service's new versions start before its old ones stop.
import ./answers { is_safe_after, versions_after }
import ./contract { Name }
import ./overlap
import ./proposals { Proposal }
import ./reports { BreakReport, PlanReport, Step }
import ./state { Environment, State }
import ./version_set { VersionSet }

pub fn plan_for(state: State, environment: Environment, proposal: Proposal) -> PlanReport {
  claim succeeds == proposal.is_registered(state)
  claim if answers.plan_for(state, environment, proposal) returns plain {
    succeeds
      and differs_only_in_schedule(result, plain)
      and result.at_once is some(at_once)
      and result.overlap_breaks is some(overlap_breaks)
      and spells_out(state, environment, plain.order, result.order, at_once)
      and keeps_order_of_services(result.order, plain.order)
      and are_overlap_breaks(overlap_breaks, state, environment, plain.order, at_once)
      and warn_exactly_when_unsafe(overlap_breaks, state, environment, plain.order, at_once)
  }

  // Each service ends with what was proposed for it.
  claim if succeeds and result.verdict is :safe {
    every service, wanted in proposal.changes {
      result.order.find_last_where(step => step.service == service) is some(last)
        and result.order[last].version == wanted
    }
  }

  // The harm that it must never do: someone records an overlap, and a running consumer breaks.
  claim if succeeds and result.verdict is :safe {
    is_safe_throughout(state, environment, result.order)
  }

  plain = answers.plan_for(state, environment, proposal)
  Schedule { order, at_once, overlap_breaks } = spell_out(state, environment, plain.order)
  proof real_breaks_warn_exactly(overlap_breaks, state, environment, plain.order, at_once)

  // This keeps the search for each service's last step short.
  prove every step in plain.order {
    any other in order { other.service == step.service }
  }

  PlanReport { ..plain, order, at_once, overlap_breaks }
}

data Schedule {
  order: List<Step> = [],                  // the plain plan's steps, with their overlaps
  at_once: List<Name> = [],                // the services that can't have an overlap
  overlap_breaks: List<BreakReport> = [],  // what would break if those had one
}

fn spell_out(state: State, environment: Environment, plain: [Step]) -> Schedule {
  proved require plain.all_distinct(step => step.service)

  claim result.follows(state, environment, plain)
  claim if is_safe_throughout(state, environment, plain) {
    is_safe_throughout(state, environment, result.order)
  }

  var schedule = Schedule {}
  for at, step in plain {
    invariant schedule.follows(state, environment, plain[..at])
    invariant if is_safe_throughout(state, environment, plain) {
      is_safe_throughout(state, environment, schedule.order)
    }

    match rollout_of(state, environment, step) {
      :simple => {}
      :overlap(both) => {
        spec versions = both
        schedule.order.push(Step { service: step.service, version: both })
        prove if is_safe_throughout(state, environment, plain) {
          is_safe_throughout(state, environment, schedule.order)
        } by {
          overlap_is_safe(
            state,
            environment,
            step,
            versions,
            plain[..at],
            schedule.order,
            plain[..at + 1],
          )
        }
      }
      :at_once(breaks) => {
        schedule.at_once.push(step.service)
        schedule.overlap_breaks.append(breaks)
      }
    }

    schedule.order.push(step)
    proof same_end_is_as_safe(state, environment, schedule.order, plain[..at + 1])
  }

  schedule
}

// How a step of a plain plan is taken.
type Rollout =
  | simple                      // It doesn't both start a version and stop one.
  | overlap(VersionSet)         // These versions run first.
  | at_once(List<BreakReport>)  // The versions are too many to overlap, or would have these breaks.

fn rollout_of(state: State, environment: Environment, step: Step) -> Rollout {
  claim match result {
    :simple => not starts_and_stops(state, environment, step)
    :overlap(both) =>
      starts_and_stops(state, environment, step) and is_overlap(state, environment, step, both)
    :at_once(_) =>
      starts_and_stops(state, environment, step) and not has_overlap(state, environment, step)
  }

  claim if result is :at_once(breaks) {
    versions = old_and_new(state, environment, step)
    (every report in breaks { overlap.is_real(report, state, step.service, versions) })
      and overlap.names_every_field(breaks, state, step.service, versions)
  }

  running = state.running.get((environment.name, step.service)) else return :simple
  proposed = step.version else return :simple
  if running.includes(proposed) or proposed.includes(running) { return :simple }

  // In a safe order, the other services suit both the old versions and the new. But if this one
  // reads its own messages, the overlap is the first time that its old and new versions meet.
  breaks = overlap.breaks(state, step.service, running.names + proposed.names)
  both = running.union(proposed) else return :at_once(breaks)
  if breaks.is_empty() { :overlap(both) } else { :at_once(breaks) }
}

spec fn differs_only_in_schedule(rolling: PlanReport, plain: PlanReport) -> Bool {
  identical(rolling, PlanReport {
    ..plain,
    order: rolling.order,
    at_once: rolling.at_once,
    overlap_breaks: rolling.overlap_breaks,
  })
}

// Whether this is the schedule for these steps of a plain plan.
spec fn Schedule.follows(self, state: State, environment: Environment, plain: [Step]) -> Bool {
  spells_out(state, environment, plain, @order, @at_once)
    and are_overlap_breaks(@overlap_breaks, state, environment, plain, @at_once)
    and keeps_order_of_services(@order, plain)
    and ends_alike(state, environment, @order, plain)
}

spec fn starts_and_stops(state: State, environment: Environment, step: Step) -> Bool {
  state.versions_in(environment, step.service) is some(running)
    and step.version is some(proposed)
    and (any version in proposed.names { not running.names.has(version) })
    and any version in running.names { not proposed.names.has(version) }
}

// Whether `both` has just the versions that run or are proposed, and none of them breaks another.
spec fn is_overlap(state: State, environment: Environment, step: Step, both: VersionSet) -> Bool {
  state.versions_in(environment, step.service) is some(running)
    and step.version is some(proposed)
    and both.is_union_of(running, proposed)
    and overlap.suit_each_other(state, step.service, old_and_new(state, environment, step))
}

spec fn has_overlap(state: State, environment: Environment, step: Step) -> Bool {
  any both: VersionSet { is_overlap(state, environment, step, both) }
}

// Whether `order` is `plain`, with an overlap straight before each step that starts a version and
// stops one. If such a step has none, it's in `at_once`.
spec fn spells_out(
  state: State,
  environment: Environment,
  plain: [Step],
  order: [Step],
  at_once: [Name],
) -> Bool {
  step = plain.last() else return order.is_empty() and at_once.is_empty()
  if order.is_empty() or order[order.size - 1] != step { return false }

  rest = plain[..plain.size - 1]
  earlier = order[..order.size - 1]
  if not starts_and_stops(state, environment, step) {
    spells_out(state, environment, rest, earlier, at_once)
  } else if has_overlap(state, environment, step) {
    earlier.last() is some(previous)
      and previous.service == step.service
      and previous.version is some(both)
      and is_overlap(state, environment, step, both)
      and spells_out(state, environment, rest, earlier[..earlier.size - 1], at_once)
  } else {
    at_once.last() is some(service)
      and service == step.service
      and spells_out(state, environment, rest, earlier, at_once[..at_once.size - 1])
  }
}

spec fn old_and_new(state: State, environment: Environment, step: Step) -> [Name] {
  running = state.versions_in(environment, step.service) else return []
  proposed = step.version else return []
  running.names + proposed.names
}

// Whether `reports` have each field that the old and new versions of a service in `at_once` would
// break for each other, and nothing else.
spec fn are_overlap_breaks(
  reports: [BreakReport],
  state: State,
  environment: Environment,
  plain: [Step],
  at_once: [Name],
) -> Bool {
  (every report in reports {
    at_once.has(report.consumer) and any step in plain {
      overlap.is_real(report, state, step.service, old_and_new(state, environment, step))
    }
  })
    and every service in at_once {
      any step in plain {
        step.service == service
          and starts_and_stops(state, environment, step)
          and overlap.names_every_field(
            reports,
            state,
            service,
            old_and_new(state, environment, step),
          )
      }
    }
}

// The harm that `overlap_breaks` must never do: someone sees none for a service in `at_once`, rolls
// it out, and one of its versions breaks. Nor is a harmless change given any.
spec fn warn_exactly_when_unsafe(
  reports: [BreakReport],
  state: State,
  environment: Environment,
  plain: [Step],
  at_once: [Name],
) -> Bool {
  every at, step in plain {
    if at_once.has(step.service) {
      (every report in reports { report.consumer != step.service })
        == is_safe_side_by_side(state, environment, plain[..at], step)
    }
  }
}

// Whether the step's old and new versions would get all that they read, from each other and from
// the other services, if they ran together once the steps in `done` were taken.
spec fn is_safe_side_by_side(
  state: State,
  environment: Environment,
  done: [Step],
  step: Step,
) -> Bool {
  versions = old_and_new(state, environment, step)
  overlap.suit_each_other(state, step.service, versions) and every version in versions {
    state.contracts.row((step.service, version)) is some(consumer)
      and every read in consumer.reads {
        read.producer == step.service
          or state.meets(read, versions_after(state, environment, done, read.producer))
      }
  }
}

spec fn keeps_order_of_services(order: [Step], plain: [Step]) -> Bool {
  order.map(step => step.service).deduped() == plain.map(step => step.service)
}

spec fn ends_alike(state: State, environment: Environment, one: [Step], other: [Step]) -> Bool {
  every service: Name {
    versions_after(state, environment, one, service)
      == versions_after(state, environment, other, service)
  }
}

spec fn is_safe_throughout(state: State, environment: Environment, steps: [Step]) -> Bool {
  every count in 0..=steps.size { is_safe_after(state, environment, steps[..count]) }
}

// Whether `after` leaves these versions of the service running, and the others as `before` does.
spec fn changes_only(
  state: State,
  environment: Environment,
  service: Name,
  versions: VersionSet?,
  before: [Step],
  after: [Step],
) -> Bool {
  every each: Name {
    versions_after(state, environment, after, each)
      == if each == service { versions } else { versions_after(state, environment, before, each) }
  }
}

// Whether the step is its service's first change, and leads from one safe moment to another.
spec fn is_safe_step(
  state: State,
  environment: Environment,
  step: Step,
  before: [Step],
  after: [Step],
) -> Bool {
  is_safe_after(state, environment, before)
    and is_safe_after(state, environment, after)
    and versions_after(state, environment, before, step.service)
      == state.versions_in(environment, step.service)
    and changes_only(state, environment, step.service, step.version, before, after)
}

// Any two versions that meet during an overlap also meet before it or after it, unless both are the
// step's own.
proof fn overlap_is_safe(
  state: State,
  environment: Environment,
  step: Step,
  both: VersionSet,
  before: [Step],
  during: [Step],
  after: [Step],
) {
  require is_overlap(state, environment, step, both)
  require is_safe_step(state, environment, step, before, after)
  require changes_only(state, environment, step.service, both, before, during)

  claim is_safe_after(state, environment, during)

  // These steps keep the prover's search short.
  prove state.versions_in(environment, step.service) is some(running)
    and step.version is some(proposed)
    and every version in both.names { (running.names + proposed.names).has(version) }
  prove every version in both.names {
    state.contracts.row((step.service, version)) is some(consumer)
      and every read in consumer.reads {
        state.meets(read, versions_after(state, environment, during, read.producer))
      }
  }
}

proof fn same_end_is_as_safe(state: State, environment: Environment, one: [Step], other: [Step]) {
  require ends_alike(state, environment, one, other)

  claim is_safe_after(state, environment, one) == is_safe_after(state, environment, other)
}

proof fn real_breaks_warn_exactly(
  reports: [BreakReport],
  state: State,
  environment: Environment,
  plain: [Step],
  at_once: [Name],
) {
  require plain.all_distinct(step => step.service)
  require plain.is_empty() or is_safe_throughout(state, environment, plain)
  require are_overlap_breaks(reports, state, environment, plain, at_once)

  claim warn_exactly_when_unsafe(reports, state, environment, plain, at_once)

  prove every at, step in plain {
    is_safe_side_by_side(state, environment, plain[..at], step)
      == overlap.suit_each_other(state, step.service, old_and_new(state, environment, step))
  } by {
    others_suit_old_and_new(state, environment, step, plain[..at], plain[..at + 1])
  }
}

// The old versions run with the other services before the step, and the new ones after it.
proof fn others_suit_old_and_new(
  state: State,
  environment: Environment,
  step: Step,
  before: [Step],
  after: [Step],
) {
  require is_safe_step(state, environment, step, before, after)

  claim is_safe_side_by_side(state, environment, before, step)
    == overlap.suit_each_other(state, step.service, old_and_new(state, environment, step))
}
