// Spells out a rolling release, in which a service's new versions start before its old ones stop.
import ./answers
import ./contract { Name }
import ./fleet { can_run_together }
import ./proposals { Proposal }
import ./reports { PlanReport, Step }
import ./state { Environment, State }
import ./version_set { VersionSet }

pub fn plan_for(state: State, environment: Environment, proposal: Proposal) -> PlanReport {
  plain = answers.plan_for(state, environment, proposal)
  (order, at_once) = spell_out(state, environment, plain.order)
  PlanReport { ..plain, order, at_once }
}

// Returns the steps with their overlaps, and the services that change at once.
fn spell_out(state: State, environment: Environment, plain: [Step]) -> (List<Step>, List<Name>) {
  var order = List<Step>(), at_once = List<Name>()
  for step in plain {
    match rollout_of(state, environment, step) {
      :simple => {}
      :overlap(both) => order.push(Step { service: step.service, version: both })
      :at_once => at_once.push(step.service)
    }

    order.push(step)
  }

  (order, at_once)
}

// How a step of a plain plan is taken.
type Rollout =
  | simple               // It doesn't both start a version and stop one.
  | overlap(VersionSet)  // These versions run first.
  | at_once              // Its old and new versions can't run side by side.

fn rollout_of(state: State, environment: Environment, step: Step) -> Rollout {
  running = state.running.get((environment.name, step.service)) else return :simple
  proposed = step.version else return :simple
  if running.includes(proposed) or proposed.includes(running) { return :simple }

  both = running.union(proposed) else return :at_once
  releases = state.releases(step.service, both) else panic("a plan's versions are registered")

  // In a safe order, the other services suit both the old versions and the new. But if this one
  // reads its own messages, the overlap is the first time that its old and new versions meet.
  if can_run_together(step.service, releases) { :overlap(both) } else { :at_once }
}
