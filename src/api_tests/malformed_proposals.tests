// Plans and deployments that are malformed, or that name something which isn't registered.
import server/scenarios
import ../test_helpers/scenes {
  ask_plan, ask_rolling_plan, deploy, engineer, manager, proposal, remove, running, unused,
  with_server,
}
import ../test_helpers/shop { publish_like_orders_3, with_canary, with_shop }

with scenarios

test "a misspelled version, service or environment is refused" {
  with_shop(() => {
    for (changes, field) in [
      (`"orders":"9"`, "changes.orders"),
      (`"biling":null`, "changes.biling"),
    ] {
      refusal = deploy(changes)
      expect refusal.status() == 422 and refusal.text_at("field") == field
    }

    expect deploy(`"orders":"1","orders":"2"`).status() == 400
    expect deploy(`"orders":"2"`, "prod").status() == 404
  })
}

test "four versions may run, and a list that's malformed or unregistered records nothing" {
  with_canary(() => {
    publish_like_orders_3(["4", "10"])
    four = `{"orders":["1","10","2","3"]}`
    expect deploy(`"orders":["1","2","3","10"]`, "testing").json_at("running") == four
    expect unused("testing") == ["note", "email"] and remove("orders", "3").status() == 409

    for (list, status, error, field) in [
      (`[]`, 400, "bad_request", "changes.orders"),
      (`["1","1"]`, 400, "bad_request", "changes.orders"),
      (`["1",null]`, 400, "bad_request", "changes.orders[1]"),
      (`["1","a b"]`, 400, "bad_request", "changes.orders[1]"),
      (`["1","2","3","4","10"]`, 400, "bad_request", "changes.orders"),
      (`["1","9"]`, 422, "not_registered", "changes.orders"),
    ] {
      changes = `"orders":` + list
      for reply in [ask_plan(changes, "testing"), deploy(changes, "testing")] {
        expect reply.status() == status
        expect reply.text_at("error") == error and reply.text_at("field") == field
      }
    }

    expect running("testing") == four
  })
}

test "a malformed list's field begins with its service's name, whatever that is" {
  with_server(() => {
    for service in ["a.b", "order-service", "v2+x_y", "7", "x".repeat(100)] {
      for list in [`[]`, `["1",2]`] {
        reply = deploy("\"{service}\":{list}")
        expect reply.status() == 400 and reply.text_at("field").starts_with("changes.{service}")
      }
    }
  })
}

test "expect has the form of changes, and a plan doesn't take it" {
  with_canary(() => {
    for (expected, field) in [
      (`{"billing":[]}`, "expect.billing"),
      (`{"billing":["1","1"]}`, "expect.billing"),
      (`{"billing":["1","2","3","4","5"]}`, "expect.billing"),
      (`{"billing":["1","3"],"billing":null}`, "expect.billing"),
      (`null`, "expect"),
      (`[]`, "expect"),
    ] {
      reply = deploy("", expected: expected)
      expect reply.status() == 400
      expect reply.text_at("error") == "bad_request" and reply.text_at("field") == field
    }

    expect deploy("", expected: "\{}").status() == 200

    plan = engineer().post("/environments/production/plan", proposal("", expected: "\{}"))
    expect plan.status() == 400
    expect plan.text_at("error") == "unknown_name" and plan.text_at("field") == "expect"
  })
}

test "rolling is true or false, and a deployment doesn't take it" {
  with_shop(() => {
    for rolling in [`"yes"`, `1`, `"true"`, `null`, `[true]`] {
      reply = ask_plan(`"billing":"2"`, rolling: rolling)
      expect reply.status() == 400
      expect reply.text_at("error") == "bad_request" and reply.text_at("field") == "rolling"
    }

    body = proposal(`"billing":"2"`, rolling: "true")
    refusal = manager().post("/environments/production/deployments", body)
    expect refusal.status() == 400
    expect refusal.text_at("error") == "unknown_name" and refusal.text_at("field") == "rolling"
    expect running() == `{"billing":"1","orders":"1"}`
  })
}

test "a rolling plan refuses an unregistered version as a plain one does" {
  with_shop(() => {
    refusal = ask_rolling_plan(`"orders":"9"`)
    expect refusal.status() == 422 and refusal.text_at("field") == "changes.orders"
  })
}
