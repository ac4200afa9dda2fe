// The routes for recording what runs in each environment, and for asking about it.
import error
import json { Json }
import server/http { Request, Response, SignedIn, Staff }
import server/verbs { Verbs }
import ./answers
import ./contract { FieldId, FieldName, Name }
import ./fleet { versions_by_service }
import ./proposals { Proposal }
import ./reports { BreakReport, report_breaks }
import ./rolling
import ./state { database, Environment }
import ./usage { Reader }
import ./version_set { Lineup, VersionSet, max_versions }

pub fn add_routes(edit router: http.Router<Text>) {
  router.read("GET /environments/:environment", show)
  router.read("GET /environments/:environment/readers", list_readers)

  // These replies can name every field in the environment, once for each version that reads it. The
  // reads write their JSON inside `database.read`, where it doesn't hold up other requests.
  router.with(http.Options { memory: max_versions * (2 << 30), cpu: 5s * max_versions }, large => {
    large.read("GET /environments/:environment/unused", list_unused)
    large.read("POST /environments/:environment/plan", make_plan)
    large.write("POST /environments/:environment/deployments", record)
  })
}

data Running is Json { running: Map<Name, VersionSet> }

fn show(_: SignedIn<Text>, request: Request, environment: Environment) -> Running {
  database.read(request, state => Running { running: answers.running(state, environment) })
}

data AskedField is http.Query { producer: Name, message: Name, field: FieldName }
data Readers is Json { readers: List<Reader> }

fn list_readers(
  _: SignedIn<Text>,
  request: Request,
  environment: Environment,
  asked: AskedField,
) -> Readers {
  id = FieldId { producer: asked.producer, message: asked.message, field: asked.field }
  readers = database.read(request, state => answers.readers(state, environment, id))
    else fail error.new(404, "Nothing that runs there sends that field.", code: "not_sent")
  Readers { readers }
}

data Unused is Json { unused: List<FieldId> }

fn list_unused(_: SignedIn<Text>, request: Request, environment: Environment) -> Response {
  database.read(request, state => {
    http.json_of(200, Unused { unused: answers.unused(state, environment) })
  })
}

fn unregistered(service: Str) -> error.Error {
  error.with_field(
    error.new(422, "That isn't registered.", code: "not_registered"),
    "changes.{service}",
  )
}

data AskedPlan is Json { changes: Lineup, rolling: Bool = false }

fn make_plan(
  _: SignedIn<Text>,
  request: Request,
  environment: Environment,
  asked: AskedPlan,
) -> Response {
  proposal = Proposal { changes: asked.changes }
  database.read(request, state => {
    report = {
      if asked.rolling {
        rolling.plan_for(state, environment, proposal)
      } else {
        answers.plan_for(state, environment, proposal)
      }
    } catch e {
      fail unregistered(e.service)
    }

    http.json_of(200, report)
  })
}

data AskedDeployment { changes: Lineup, expected: Lineup = Map() }
AskedDeployment is Json { expected as "expect" }

const nothing_recorded = "Nothing was recorded."

data BreaksConsumers { message: Text = nothing_recorded, breaks: List<BreakReport> }
data NotAsExpected { message: Text = nothing_recorded, running: Map<Name, VersionSet> }

// The case's name is the reply's `error`.
type Refusal = breaks_consumers(BreaksConsumers) | not_as_expected(NotAsExpected)
Refusal is Json { tag = :member("error") }

fn refuse(refusal: Refusal) -> Response { http.json(409, json.encode(refusal)) }

fn record(
  caller: Staff<Text>,
  request: Request,
  environment: Environment,
  asked: AskedDeployment,
) -> Response {
  proposal = Proposal { changes: asked.changes }
  database.write(request, caller, (state, _) => {
    outcome = proposals.record(edit state, environment, proposal, asked.expected) catch e {
      fail unregistered(e.service)
    }

    match outcome {
      :recorded(running) => http.json_of(200, Running { running: versions_by_service(running) })
      :breaks_consumers(found) =>
        refuse(:breaks_consumers(BreaksConsumers { breaks: report_breaks(found) }))
      :not_as_expected(running) =>
        refuse(:not_as_expected(NotAsExpected { running: versions_by_service(running) }))
    }
  })
}
