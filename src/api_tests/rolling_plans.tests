// Rolling plans, as the server answers them.
import server/scenarios
import ../test_helpers/replies { order_in, unused_in }
import ../test_helpers/scenes {
  ask_plan, ask_rolling_plan, deploy, manager, publish, proposal, running,
}
import ../test_helpers/shop { publish_like_orders_3, with_shop, with_shop_contracts }

with scenarios

// The steps of a rolling plan that has to be safe.
fn steps(changes: Str, at_once: Str = "[]", environment: Str = "production") -> List<Text> {
  plan = ask_rolling_plan(changes, environment)
  expect plan.text_at("verdict") == "safe" and plan.json_at("at_once") == at_once
  order_in(plan)
}

test "starting a service is one step" {
  with_shop_contracts(() => {
    expect steps(`"billing":"1","orders":"1"`) == [`orders "1"`, `billing "1"`]
  })
}

test "a change that starts a version and stops one has an overlap first, and records nothing" {
  with_shop(() => {
    expect ask_rolling_plan(`"orders":"2","billing":"2"`).body
      == `{"verdict":"safe","order":[`
        + `{"service":"billing","version":["1","2"]},{"service":"billing","version":"2"},`
        + `{"service":"orders","version":["1","2"]},{"service":"orders","version":"2"}],`
        + `"breaks":[],"conflicts":[],`
        + `"unused":[{"producer":"orders","message":"M","field":"email"}],`
        + `"at_once":[],"overlap_breaks":[]}`
    expect running() == `{"billing":"1","orders":"1"}`
  })
}

test "a plan that isn't rolling has no overlaps and no at_once" {
  with_shop(() => {
    changes = `"orders":"2","billing":"2"`
    for plan in [ask_plan(changes), ask_plan(changes, rolling: "false")] {
      expect plan.body
        == `{"verdict":"safe","order":[{"service":"billing","version":"2"},`
          + `{"service":"orders","version":"2"}],"breaks":[],"conflicts":[],`
          + `"unused":[{"producer":"orders","message":"M","field":"email"}]}`
    }
  })
}

test "only adding versions, stopping a service or proposing what runs is one step" {
  with_shop(() => {
    expect steps(`"orders":["3","1"],"billing":null`) == [`orders ["1","3"]`, `billing null`]
    expect steps(`"orders":"1"`) == [`orders "1"`]
    expect steps("") == []
  })
}

test "a rolling plan that isn't safe is the plain plan, with empty at_once and overlap_breaks" {
  with_shop(() => {
    blocked = ask_rolling_plan(`"orders":"2"`)
    expect blocked.text_at("verdict") == "breaks_consumers"
    expect blocked.json_at("breaks")
      == `[{"consumer":"billing","version":"1","producer":"orders","message":"M",`
        + `"field":"fax","problem":"not_sent","detail":"it wouldn't be sent"}]`

    stuck = ask_rolling_plan(`"orders":"2","billing":"3"`)
    expect stuck.text_at("verdict") == "no_safe_order" and stuck.int_at("conflicts.size") == 2

    for changes in [`"orders":"2"`, `"orders":"2","billing":"3"`] {
      plan = ask_rolling_plan(changes)
      expect plan.json_at("order") == "[]"
      expect plan.body
        == ask_plan(changes).body.trim_suffix("}") + `,"at_once":[],"overlap_breaks":[]}`
    }
  })
}

test "only dropping versions is one step, and an overlap may have four" {
  with_shop(() => {
    publish_like_orders_3(["4", "10"])
    expect deploy(`"orders":["1","3","4"]`).status() == 200
    expect steps(`"orders":"3"`) == [`orders "3"`]
    expect steps(`"orders":["4","10"]`) == [`orders ["1","10","3","4"]`, `orders ["10","4"]`]
  })
}

test "a change whose overlap would have five versions is one step, and at_once names it" {
  with_shop(() => {
    publish_like_orders_3(["4", "5", "10"])
    expect deploy(`"orders":["1","3","4"]`).status() == 200
    changes = `"billing":"3","orders":["5","10"]`
    expect steps(changes, at_once: `["orders"]`)
      == [`orders ["10","5"]`, `billing ["1","3"]`, `billing "3"`]
    expect unused_in(ask_rolling_plan(changes)) == []
  })
}

test "rolling is true or false, and a deployment doesn't take it" {
  with_shop(() => {
    for rolling in [`"yes"`, `1`, `"true"`, `null`, `[true]`] {
      reply = ask_plan(`"billing":"2"`, rolling: rolling)
      expect reply.status() == 400
      expect reply.text_at("error") == "bad_request" and reply.text_at("field") == "rolling"
    }

    body = proposal(`"billing":"2"`, rolling: "true")
    refusal = manager().post("/environments/production/deployments", body)
    expect refusal.status() == 400
    expect refusal.text_at("error") == "unknown_name" and refusal.text_at("field") == "rolling"
    expect running() == `{"billing":"1","orders":"1"}`
  })
}

test "a rolling plan refuses an unregistered version as a plain one does" {
  with_shop(() => {
    refusal = ask_rolling_plan(`"orders":"9"`)
    expect refusal.status() == 422 and refusal.text_at("field") == "changes.orders"
  })
}

test "an overlap has only the versions that run in its own environment" {
  with_shop(() => {
    expect steps(`"orders":"3"`, environment: "testing") == [`orders "3"`]
    expect deploy(`"orders":"2"`, "testing").status() == 200
    expect steps(`"orders":"3"`, environment: "testing") == [`orders ["2","3"]`, `orders "3"`]
  })
}

test "an overlap that would be refused isn't offered, and at_once is in the order of the steps" {
  with_shop(() => {
    publish("jobs", "1", sends: ["a"], reads: ["jobs.a"])
    publish("jobs", "2", sends: ["b"], reads: ["jobs.b"])
    publish("audit", "1", sends: ["a"], reads: ["audit.a"])
    publish("audit", "2", reads: ["jobs.b"])
    expect deploy(`"jobs":"1","audit":"1"`).status() == 200
    expect deploy(`"jobs":["1","2"]`).status() == 409
    expect steps(`"audit":"2","billing":"2","jobs":"2"`, at_once: `["jobs","audit"]`)
      == [`billing ["1","2"]`, `billing "2"`, `jobs "2"`, `audit "2"`]
  })
}
