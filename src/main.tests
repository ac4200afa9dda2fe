// Tests of the whole server: against a plain model, and with requests that are made up for each
// route.
import json { Json }
import random
import server/access_test { Customer }
import server/request_search
import server/scenarios { Reply }
import ./test_helpers/draws
import ./test_helpers/model { Broken, Catalog, Field, Plan, Reader, Running, Step, Versions }
import ./test_helpers/replies { list_in }
import ./test_helpers/scenes {
  ask_plan, ask_rolling_plan, deploy, engineer, manager, publish, with_server,
}

with scenarios

fn as_changes(steps: [Step]) -> Text {
  steps.map(step => "{json.encode(step.service)}:{json.encode(step.version)}").join(",")
}

// For comparing lists whose order isn't promised. An item that's listed twice still shows.
fn sorted<T: Json>(items: [T]) -> List<Text> { items.map(item => json.encode(item)).sorted() }

fn running_in(reply: Reply) -> Map<Text, Versions> {
  json.decode<Map<Text, Versions>>(reply.json_at("running"))
}

fn register_all(catalog: Catalog) {
  for (service, version), declared in catalog {
    expect scenes.register(service, version, json.encode(declared)).status() == 201
  }
}

fn compare_plan(reply: Reply, expected: Plan) {
  plan = json.decode<Plan>(reply.body)
  expect plan.verdict == expected.verdict and plan.order == expected.order
  expect sorted(plan.breaks) == sorted(expected.breaks)
  expect sorted(plan.conflicts) == sorted(expected.conflicts)
  expect sorted(plan.unused) == sorted(expected.unused)
  expect plan.at_once == expected.at_once and plan.overlap_breaks == expected.overlap_breaks
}

fn compare_deployment(
  catalog: Catalog,
  edit running: Running,
  environment: Str,
  steps: [Step],
  expected: [Step] = [],
) {
  after = model.after_steps(running, steps)
  breaks = model.broken(catalog, after)
  reply = if expected.is_empty() {
    deploy(as_changes(steps), environment)
  } else {
    deploy(as_changes(steps), environment, expected: "\{{as_changes(expected)}}")
  }

  if not model.is_as_expected(running, expected) {
    expect reply.status() == 409 and reply.text_at("error") == "not_as_expected"
    expect running_in(reply) == model.shown(running)
  } else if breaks.is_empty() {
    expect reply.status() == 200 and running_in(reply) == model.shown(after)
    running = after
  } else {
    expect reply.status() == 409 and sorted(list_in<Broken>(reply, "breaks")) == sorted(breaks)
  }
}

// Asks for a plan both ways, and follows one of the orders if they're safe. Otherwise it records
// the steps together.
fn try_release(
  catalog: Catalog,
  edit running: Running,
  elsewhere: Running,
  environment: Str,
  steps: [Step],
  is_rolling: Bool,
) {
  plan = model.plan(catalog, running, elsewhere, steps)
  compare_plan(ask_plan(as_changes(steps), environment), plan)
  rolling = model.rolling_plan(catalog, running, plan)
  compare_plan(ask_rolling_plan(as_changes(steps), environment), rolling)
  if plan.verdict == "safe" {
    order = if is_rolling { rolling.order } else { plan.order }
    for step in order {
      compare_deployment(catalog, edit running, environment, [step])
    }
  } else {
    compare_deployment(catalog, edit running, environment, steps)
  }
}

fn compare_environment(catalog: Catalog, running: Running, elsewhere: Running, environment: Str) {
  expect running_in(engineer().get("/environments/{environment}")) == model.shown(running)
  expect sorted(list_in<Field>(engineer().get("/environments/{environment}/unused"), "unused"))
    == sorted(model.unused(catalog, running, elsewhere))
}

fn compare_readers(catalog: Catalog, running: Running, environment: Str, field: Field) {
  query = "producer={field.producer}&message={field.message}&field={field.field}"
  reply = engineer().get("/environments/{environment}/readers?{query}")
  if model.sent(catalog, running).has(field) {
    expect list_in<Reader>(reply, "readers") == model.readers(catalog, running, field)
  } else {
    expect reply.status() == 404
  }
}

test "plans, deployments and readers agree with a model that tries every order" (seed: u64) {
  set_time_limit(5m)
  with_server(() => {
    var rng = random.new(seed)
    catalog = draws.draw_catalog(edit rng)
    register_all(catalog)
    var testing = Running(), production = Running()
    for _ in 0..6 {
      is_rolling = rng.below(2) == 0
      try_release(
        catalog,
        edit testing,
        production,
        "testing",
        draws.draw_steps(edit rng),
        is_rolling,
      )
      compare_environment(catalog, testing, production, "testing")
      try_release(
        catalog,
        edit production,
        testing,
        "production",
        draws.draw_steps(edit rng),
        is_rolling,
      )
      compare_environment(catalog, production, testing, "production")
    }

    compare_environment(catalog, testing, production, "testing")
    for field in draws.all_fields() {
      compare_readers(catalog, testing, "testing", field)
      compare_readers(catalog, production, "production", field)
    }
  })
}

test "rolling plans agree with the model when old and new are over four versions" (seed: u64) {
  set_time_limit(5m)
  with_server(() => {
    var rng = random.new(seed), running = Running()
    catalog = draws.draw_self_readers(edit rng)
    register_all(catalog)
    for _ in 0..6 {
      steps = draws.draw_crowded_steps(edit rng)
      try_release(catalog, edit running, Running(), "production", steps, is_rolling: true)
    }
  })
}

test "a manager who goes by an earlier look is refused exactly when what they expect has changed" (
  seed: u64,
) {
  set_time_limit(5m)
  with_server(() => {
    var rng = random.new(seed)
    catalog = draws.draw_catalog(edit rng)
    register_all(catalog)

    // Each look is at either environment, at some moment so far.
    var environments = [Running(), Running()], looks: List<Running> = [Running()]
    for _ in 0..30 {
      at = rng.below(2)
      name = ["testing", "production"][at]
      edit running = environments[at]
      seen = if rng.below(2) == 0 { running } else { looks[rng.below(looks.size)] }
      expected = draws.draw_expected(edit rng, seen)
      compare_deployment(catalog, edit running, name, draws.draw_steps(edit rng), expected)
      expect running_in(engineer().get("/environments/{name}")) == model.shown(running)
      looks.push_unique(running)
    }
  })
}

// Everyone shares one registry, so these "customers" differ only in their services' names.
fn set_up_team(name: Str) -> Customer {
  (producer, consumer) = ("{name}-orders", "{name}-billing")
  publish(producer, "1", sends: ["id", "fax"])
  publish(producer, "2")
  publish(producer, "3")
  expect manager().delete("/services/{producer}/versions/3").status() == 204
  publish(consumer, "1", reads: ["{producer}.id"])
  changes = "\"{producer}\":\"1\",\"{consumer}\":\"1\""
  expect ask_plan(changes).status() == 200 and deploy(changes).status() == 200
  expect deploy(changes, expected: "\{{changes}}").status() == 200
  expect engineer()
      .get("/environments/production/readers?producer={producer}&message=M&field=id")
      .status()
    == 200
  Customer {
    people: [manager(), engineer()],
    refused: [
      (engineer(), "POST /environments/:environment/deployments"),
      (engineer(), "DELETE /*"),
    ],
  }
}

test "every route needs a token, and only managers record or remove" {
  set_time_limit(5m)
  access_test.run(with_server, set_up_team, [:shared("/*")])
}

test "no sequence of requests breaks a rule" (seed: request_search.Seed) {
  request_search.run(with_server, seed, set_up_team)
}
