// How findings are written in replies.
import json { Json }
import ./contract { FieldId }
import ./fleet { Break, Changes }
import ./plan { Plan }

pub data BreakReport is Json {
  consumer: Text,
  version: Text,
  producer: Text,
  message: Text,
  field: Text,
  problem: Text,
  detail: Text,
}

pub fn report_break(found: Break) -> BreakReport {
  need = found.need()
  (problem, detail) = match found.problem {
    :producer_not_running => ("producer_not_running", "its producer wouldn't be running")
    :not_sent => ("not_sent", "it wouldn't be sent")
    :wrong_type(sent) => ("wrong_type", "it's read as {need.type}, but would be sent as {sent}")
    :may_be_absent => ("may_be_absent", "it's required, but would be optional")
    :any_text => ("any_text", "only some choices are handled, but it could be any text")
    :unhandled_choice(choice) => ("unhandled_choice", "it could be '{choice}', which isn't handled")
    :missing_choice(choice) => ("missing_choice", "'{choice}' is needed, but wouldn't be a choice")
  }

  BreakReport {
    consumer: found.consumer,
    version: found.release.version,
    producer: need.producer,
    message: need.message,
    field: need.field,
    problem,
    detail,
  }
}

pub type Verdict = safe | breaks_consumers | no_safe_order

// The version is null for a step that stops the service.
pub data Step { service: Text, version: Text? }
pub Step is Json { writes_null = true }

// Taking `step` before `before` causes the break.
pub data ConflictReport is Json { step: Text, before: Text, breaks: BreakReport }

pub data PlanReport is Json {
  verdict: Verdict,
  order: List<Step> = [],
  breaks: List<BreakReport> = [],
  conflicts: List<ConflictReport> = [],
  unused: List<FieldId>,
}

pub fn report_plan(plan: Plan, changes: Changes, take unused: List<FieldId>) -> PlanReport {
  match plan {
    :ordered(services) => {
      order = services.map(service => Step { service, version: changes[service]?.version })
      PlanReport { verdict: :safe, order, unused }
    }
    :blocked(found) => PlanReport {
      verdict: :breaks_consumers,
      breaks: found.map(report_break),
      unused,
    }
    :deadlocked(found) => {
      conflicts = found.map(each => ConflictReport {
        step: each.step,
        before: each.first,
        breaks: report_break(each.reason),
      })

      PlanReport { verdict: :no_safe_order, conflicts, unused }
    }
  }
}
