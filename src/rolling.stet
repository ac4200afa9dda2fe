// Spells out a rolling release, in which a service's new versions start before its old ones stop.
part rolling/specs, rolling/lemmas

import ./answers { is_safe_after, versions_after }
import ./contract { Name }
import ./overlap
import ./proposals { Proposal }
import ./reports { BreakReport, PlanReport, Step }
import ./state { Environment, State }
import ./version_set { VersionSet }

pub fn plan_for(state: State, environment: Environment, proposal: Proposal) -> PlanReport {
  claim succeeds == proposal.is_registered(state)
  claim if answers.plan_for(state, environment, proposal) returns plain {
    succeeds
      and differs_only_in_schedule(result, plain)
      and result.at_once is some(at_once)
      and result.overlap_breaks is some(overlap_breaks)
      and spells_out(state, environment, plain.order, result.order, at_once)
      and keeps_order_of_services(result.order, plain.order)
      and are_overlap_breaks(overlap_breaks, state, environment, plain.order, at_once)
      and warn_exactly_when_unsafe(overlap_breaks, state, environment, plain.order, at_once)
  }

  // Each service ends with what was proposed for it.
  claim if succeeds and result.verdict is :safe {
    every service, wanted in proposal.changes {
      result.order.find_last_where(step => step.service == service) is some(last)
        and result.order[last].version == wanted
    }
  }

  // The harm that it must never do: someone records an overlap, and a running consumer breaks.
  claim if succeeds and result.verdict is :safe {
    is_safe_throughout(state, environment, result.order)
  }

  plain = answers.plan_for(state, environment, proposal)
  Schedule { order, at_once, overlap_breaks } = spell_out(state, environment, plain.order)
  proof real_breaks_warn_exactly(overlap_breaks, state, environment, plain.order, at_once)

  // This keeps the search for each service's last step short.
  prove every step in plain.order {
    any other in order { other.service == step.service }
  }

  PlanReport { ..plain, order, at_once, overlap_breaks }
}

data Schedule {
  order: List<Step> = [],                  // the plain plan's steps, with their overlaps
  at_once: List<Name> = [],                // the services that can't have an overlap
  overlap_breaks: List<BreakReport> = [],  // what would break if those had one
}

fn spell_out(state: State, environment: Environment, plain: [Step]) -> Schedule {
  proved require plain.all_distinct(step => step.service)

  claim result.follows(state, environment, plain)
  claim if is_safe_throughout(state, environment, plain) {
    is_safe_throughout(state, environment, result.order)
  }

  var schedule = Schedule {}
  for at, step in plain {
    invariant schedule.follows(state, environment, plain[..at])
    invariant if is_safe_throughout(state, environment, plain) {
      is_safe_throughout(state, environment, schedule.order)
    }

    spec before = plain[..at]
    spec after = plain[..at + 1]
    match rollout_of(state, environment, step) {
      :simple => {}
      :overlap(both) => {
        spec versions = both
        schedule.order.push(Step { service: step.service, version: both })
        prove if is_safe_throughout(state, environment, plain) {
          is_safe_throughout(state, environment, schedule.order)
        } by {
          overlap_is_safe(state, environment, step, versions, before, schedule.order, after)
        }
      }
      :at_once(breaks) => {
        schedule.at_once.push(step.service)
        schedule.overlap_breaks.append(breaks)
      }
    }

    schedule.order.push(step)
    proof same_end_is_as_safe(state, environment, schedule.order, after)
  }

  schedule
}

// How a step of a plain plan is taken.
type Rollout =
  | simple                      // It doesn't both start a version and stop one.
  | overlap(VersionSet)         // These versions run first.
  | at_once(List<BreakReport>)  // The versions are too many to overlap, or would have these breaks.

fn rollout_of(state: State, environment: Environment, step: Step) -> Rollout {
  claim match result {
    :simple => not starts_and_stops(state, environment, step)
    :overlap(both) =>
      starts_and_stops(state, environment, step) and is_overlap(state, environment, step, both)
    :at_once(_) =>
      starts_and_stops(state, environment, step) and not has_overlap(state, environment, step)
  }

  claim if result is :at_once(breaks) {
    versions = old_and_new(state, environment, step)
    (every report in breaks { overlap.is_real(report, state, step.service, versions) })
      and overlap.names_every_field(breaks, state, step.service, versions)
  }

  running = state.running.get((environment.name, step.service)) else return :simple
  proposed = step.version else return :simple
  if running.includes(proposed) or proposed.includes(running) { return :simple }

  // In a safe order, the other services suit both the old versions and the new. But if this one
  // reads its own messages, the overlap is the first time that its old and new versions meet.
  breaks = overlap.breaks(state, step.service, running.names + proposed.names)
  both = running.union(proposed) else return :at_once(breaks)
  if breaks.is_empty() { :overlap(both) } else { :at_once(breaks) }
}
