// How findings are written in replies.
import json { Json }
import ./compatibility { Problem }
import ./contract { FieldId, Name }
import ./fleet { Break, Changes, are_versions_of, versions_of }
import ./plan { Plan }
import ./version_set { VersionSet }

pub data BreakReport is Json {
  consumer: Text,
  version: Text,
  producer: Text,
  producer_version: Text?,
  message: Text,
  field: Text,
  problem: Text,
  detail: Text,
}

pub fn report_break(found: Break) -> BreakReport {
  claim result.tells(found)

  read = found.read()
  (problem, detail) = match found.cause.problem {
    :producer_not_running => ("producer_not_running", "its producer wouldn't be running")
    :not_sent => ("not_sent", "it wouldn't be sent")
    :wrong_type(sent) => ("wrong_type", "it's read as {read.type}, but would be sent as {sent}")
    :may_be_absent => ("may_be_absent", "it's required, but would be optional")
    :any_text => ("any_text", "only some choices are handled, but it could be any text")
    :unhandled_choice(choice) => ("unhandled_choice", "it could be '{choice}', which isn't handled")
    :missing_choice(choice) => ("missing_choice", "'{choice}' is needed, but wouldn't be a choice")
  }

  BreakReport {
    consumer: found.consumer,
    version: found.release.version,
    producer: read.producer,
    producer_version: found.cause.producer_version,
    message: read.message,
    field: read.field,
    problem,
    detail,
  }
}

spec fn BreakReport.tells(self, found: Break) -> Bool {
  read = found.release.contract.reads[found.read_index]
  @consumer == found.consumer
    and @version == found.release.version
    and @producer == read.producer
    and @producer_version == found.cause.producer_version
    and @message == read.message
    and @field == read.field
    and is_code_of(@problem, found.cause.problem)
}

spec fn is_code_of(code: Str, problem: Problem) -> Bool {
  match problem {
    :producer_not_running => code == "producer_not_running"
    :not_sent => code == "not_sent"
    :wrong_type(_) => code == "wrong_type"
    :may_be_absent => code == "may_be_absent"
    :any_text => code == "any_text"
    :unhandled_choice(_) => code == "unhandled_choice"
    :missing_choice(_) => code == "missing_choice"
  }
}

pub fn report_breaks(found: [Break]) -> List<BreakReport> {
  claim tell_each(result, found)

  found.map(report_break)
}

spec fn tell_each(reports: [BreakReport], found: [Break]) -> Bool {
  reports.size == found.size and every at, report in reports { report.tells(found[at]) }
}

pub type Verdict = safe | breaks_consumers | no_safe_order

// The version is null for a step that stops the service.
pub data Step { service: Name, version: VersionSet? }
pub Step is Json { writes_null = true }

// Taking `step` before `before` causes the break.
pub data ConflictReport is Json { step: Text, before: Text, breaks: BreakReport }

pub data PlanReport is Json {
  verdict: Verdict,
  order: List<Step> = [],
  breaks: List<BreakReport> = [],
  conflicts: List<ConflictReport> = [],
  unused: List<FieldId>,
  // Only a rolling plan has these. They're the services that start a version and stop one in a
  // single step, and what would break if their old and new versions ran together.
  at_once: List<Name>? = none,
  overlap_breaks: List<BreakReport>? = none,
}

pub fn report_plan(plan: Plan, changes: Changes, take unused: List<FieldId>) -> PlanReport {
  claim result.tells(plan, changes) and result.unused == old unused

  match plan {
    :ordered(services) => {
      order = services.map(service => Step { service, version: changes[service].map(versions_of) })
      PlanReport { verdict: :safe, order, unused }
    }
    :blocked(found) => PlanReport {
      verdict: :breaks_consumers,
      breaks: report_breaks(found),
      unused,
    }
    :deadlocked(found) => {
      conflicts = found.map(each => ConflictReport {
        step: each.step,
        before: each.first,
        breaks: report_break(each.reason),
      })

      PlanReport { verdict: :no_safe_order, conflicts, unused }
    }
  }
}

// Whether the report has all of the plan, and nothing else.
pub spec fn PlanReport.tells(self, plan: Plan, changes: Changes) -> Bool {
  @at_once is none and @overlap_breaks is none and match plan {
    :ordered(services) => @verdict is :safe
      and @breaks.is_empty()
      and @conflicts.is_empty()
      and @order.size == services.size
      and every at, step in @order {
        step.service == services[at]
          and changes.get(step.service) is some(change)
          and are_versions_of(step.version, change)
      }
    :blocked(found) => @verdict is :breaks_consumers
      and @order.is_empty()
      and @conflicts.is_empty()
      and tell_each(@breaks, found)
    :deadlocked(found) => @verdict is :no_safe_order
      and @order.is_empty()
      and @breaks.is_empty()
      and @conflicts.size == found.size
      and every at, report in @conflicts {
        report.step == found[at].step
          and report.before == found[at].first
          and report.breaks.tells(found[at].reason)
      }
  }
}
