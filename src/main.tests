// Tests of the whole server: against a plain model, and with requests that are made up for each
// route.
import json
import sim
import server/access_test { Customer }
import server/request_search
import server/scenarios { Reply }
import ./scenes { ask_plan, deploy, engineer, manager, publish, with_server }

with scenarios

// The model has three services, each with versions 0 to 2. It calls none of the server's code.
const services = ["a", "b", "c"]

data Declared { sends: List<Text>, reads: List<Text> }  // Both are written as "producer.field".
type Catalog = Map<(Text, Int), Declared>
type Running = Map<Text, Int>
type Step = (Text, Int?)

// Most fields are sent and few are read, so that every verdict is common.
fn draw_catalog() -> Catalog {
  var catalog = Catalog()
  fields = services.flat_map(service => ["{service}.x", "{service}.y"])
  for service in services {
    for version in 0..3 {
      sends = fields.filter(field => field.starts_with(service) and Sim.below(4) != 0)
      reads = fields.filter(_ => Sim.below(6) == 0)
      publish(service, "{version}", sends.map(field => field[2..]), reads.map(field => field[..]))
      catalog[(service, version)] = Declared { sends, reads }
    }
  }

  catalog
}

fn draw_steps() -> List<Step> {
  services.filter(_ => Sim.below(5) != 0).map(service => {
    version = Sim.below(4)
    ("{service}", if version < 3 { some(version) } else { none })
  })
}

fn after_steps(running: Running, steps: [Step]) -> Running {
  var after = copy running
  for (service, wanted) in steps {
    if wanted is some(version) { after[service] = version } else { after.swap_remove(service) }
  }

  after
}

fn sent(catalog: Catalog, running: Running) -> List<Text> {
  running.into_list().flat_map(key => catalog[key].sends)
}

fn is_read(catalog: Catalog, running: Running, field: Str) -> Bool {
  running.any((service, version) => catalog[(service, version)].reads.has(field))
}

// Each is written as "consumer producer.field".
fn broken(catalog: Catalog, running: Running) -> List<Text> {
  running.into_list()
    .flat_map(key => {
      catalog[key].reads
        .filter(field => not sent(catalog, running).has(field))
        .map(field => "{key.0} {field}")
    })
    .sorted()
}

fn has_safe_order(catalog: Catalog, running: Running, steps: List<Step>) -> Bool {
  steps.is_empty() or steps.any(step => {
    next = after_steps(running, [step])
    broken(catalog, next).is_empty()
      and has_safe_order(catalog, next, steps.filter(other => other != step))
  })
}

fn as_changes(steps: [Step]) -> Text {
  steps
    .map(((service, wanted)) => "\"{service}\":{json.encode(wanted.map(version => "{version}"))}")
    .join(",")
}

fn listed(reply: Reply, list: Str, describe: fn(Str) -> Text) -> List<Text> {
  List.filled_by(reply.int_at("{list}.size"), at => describe("{list}.{at}"))
}

fn field_at(reply: Reply, path: Str) -> Text {
  "{reply.text_at("{path}.producer")}.{reply.text_at("{path}.field")}"
}

fn breaks_in(reply: Reply) -> List<Text> {
  listed(reply, "breaks", path => "{reply.text_at("{path}.consumer")} {field_at(reply, path)}")
    .sorted()
}

// Asks for a plan, compares it with the model, and carries it out if it can be.
fn try_release(catalog: Catalog, edit running: Running, environment: Str) {
  steps = draw_steps()
  after = after_steps(running, steps)
  plan = ask_plan(as_changes(steps), environment)
  expect breaks_in(plan) == broken(catalog, after)
  expect listed(plan, "unused", path => field_at(plan, path)).sorted()
    == sent(catalog, after)
      .filter(field => not is_read(catalog, running, field) and not is_read(catalog, after, field))
      .sorted()

  if not broken(catalog, after).is_empty() {
    expect plan.text_at("verdict") == "breaks_consumers"
    expect breaks_in(deploy(as_changes(steps), environment)) == broken(catalog, after)
  } else if has_safe_order(catalog, running, steps) {
    expect plan.text_at("verdict") == "safe"
    for change in listed(
      plan,
      "order",
      path => "{plan.json_at("{path}.service")}:{plan.json_at("{path}.version")}",
    ) {
      expect deploy(change, environment).status() == 200
    }

    running = after
  } else {
    expect plan.text_at("verdict") == "no_safe_order" and plan.int_at("conflicts.size") >= 2
    expect deploy(as_changes(steps), environment).status() == 200
    running = after
  }

  expect json.decode<Map<Text, Text>>(scenes.running(environment))
    == Map.of_pairs(running.map((service, version) => ("{service}", "{version}")))
}

test "plans and deployments agree with a model that tries every order" (_seed: u64) {
  set_time_limit(5m)
  with_server(() => {
    catalog = draw_catalog()
    var testing = Running(), production = Running()
    for _ in 0..6 {
      try_release(catalog, edit testing, "testing")
      try_release(catalog, edit production, "production")
    }
  })
}

// Everyone shares one registry, so these "customers" differ only in their services' names.
fn set_up_team(name: Str) -> Customer {
  (producer, consumer) = ("{name}-orders", "{name}-billing")
  publish(producer, "1", sends: ["id", "fax"])
  publish(producer, "2")
  publish(producer, "3")
  expect manager().delete("/services/{producer}/versions/3").status() == 204
  publish(consumer, "1", reads: ["{producer}.id"])
  changes = "\"{producer}\":\"1\",\"{consumer}\":\"1\""
  expect ask_plan(changes).status() == 200 and deploy(changes).status() == 200
  expect engineer()
      .get("/environments/production/readers?producer={producer}&message=Event&field=id")
      .status()
    == 200
  Customer {
    people: [manager(), engineer()],
    refused: [
      (engineer(), "POST /environments/:environment/deployments"),
      (engineer(), "DELETE /*"),
    ],
  }
}

test "every route needs a token, and only managers record or remove" {
  set_time_limit(5m)
  access_test.run(with_server, set_up_team, [:shared("/*")])
}

test "no sequence of requests breaks a rule" (seed: request_search.Seed) {
  request_search.run(with_server, seed, set_up_team)
}
