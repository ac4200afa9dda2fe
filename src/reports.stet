// How findings are written in replies.
import json { Json }
import ./compatibility { Problem }
import ./fleet { Break }

pub data BreakReport is Json {
  consumer: Text,
  version: Text,
  producer: Text,
  message: Text,
  field: Text,
  problem: Text,
  detail: Text,
}

pub fn report_break(found: Break) -> BreakReport {
  need = found.need()
  (problem, detail) = match found.problem {
    :producer_not_running => ("producer_not_running", "its producer wouldn't be running")
    :not_sent => ("not_sent", "it wouldn't be sent")
    :wrong_type(sent) => ("wrong_type", "it's read as {need.type}, but would be sent as {sent}")
    :may_be_absent => ("may_be_absent", "it's required, but would be optional")
    :any_text => ("any_text", "only some choices are handled, but it could be any text")
    :unhandled_choice(choice) => ("unhandled_choice", "it could be '{choice}', which isn't handled")
    :missing_choice(choice) => ("missing_choice", "'{choice}' is needed, but wouldn't be a choice")
  }

  BreakReport {
    consumer: found.consumer,
    version: found.release.version,
    producer: need.producer,
    message: need.message,
    field: need.field,
    problem,
    detail,
  }
}
