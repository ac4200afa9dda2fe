// Several versions of a service that run side by side.
import json
import tasks
import server/scenarios { Reply, power_loss, start }
import ../test_helpers/replies { breaks_in, conflicts_in, readers_in, unused_in }
import ../test_helpers/scenes { ask_plan, deploy, engineer, manager, publish, running, unused }
import ../test_helpers/shop { publish_like_orders_3, with_canary }

with scenarios

fn readers(field: Str) -> Reply {
  engineer().get("/environments/production/readers?producer=orders&message=M&field={field}")
}

fn remove(service: Str, version: Str) -> Int {
  manager().delete("/services/{service}/versions/{version}").status()
}

fn refused(changes: Str) -> List<Text> {
  reply = deploy(changes)
  expect reply.status() == 409
  breaks_in(reply)
}

test "each recorded version outlasts a restart, counts as a reader and can't be removed" {
  with_canary(() => {
    power_loss()
    start([])
    expect running() == `{"billing":["1","2"],"orders":"1"}`
    expect readers("id").json_at("readers")
      == `[{"consumer":"billing","version":"1"},{"consumer":"billing","version":"2"}]`
    expect readers("fax").json_at("readers") == `[{"consumer":"billing","version":"1"}]`
    expect unused("production") == ["note"]
    expect remove("billing", "1") == 409 and remove("billing", "2") == 409
  })
}

test "readers are sorted by the bytes of the consumer's name, and then of its version" {
  scenes.with_server(() => {
    publish("orders", "1", sends: ["id"])
    expect deploy(`"orders":"1"`).status() == 200
    for consumer in ["a-b", "a", "B"] {
      for version in ["2", "10"] { publish(consumer, version, reads: ["orders.id"]) }
      expect deploy(json.encode(consumer) + `:["2","10"]`).status() == 200
    }

    expect readers_in(readers("id")) == ["B 10", "B 2", "a 10", "a 2", "a-b 10", "a-b 2"]
  })
}

test "a refusal names each reader's version, and the producer's only if it would run several" {
  with_canary(() => {
    publish("orders", "10", sends: ["id", `fax "optional":true`, "email"])
    expect refused(`"orders":"2"`) == ["billing 1 fax not_sent"]
    expect deploy(`"orders":["2"]`).body == deploy(`"orders":"2"`).body
    expect refused(`"orders":["1","2"]`) == ["billing 1 fax not_sent by 2"]
    expect refused(`"orders":["2","10"]`) == ["billing 1 fax may_be_absent by 10"]
    expect deploy(`"orders":["2","10"]`).text_at("breaks.0.detail")
      == "it's required, but would be optional"
    expect refused(`"orders":null`) == [
      "billing 1 id producer_not_running",
      "billing 1 fax producer_not_running",
      "billing 2 id producer_not_running",
    ]
  })
}

test "one step takes a service from all the versions that run to all that are proposed" {
  with_canary(() => {
    plan = ask_plan(`"orders":["2","1"],"billing":["2"]`)
    expect plan.text_at("verdict") == "safe" and unused_in(plan) == ["note", "email"]
    expect plan.json_at("order")
      == `[{"service":"billing","version":"2"},{"service":"orders","version":["1","2"]}]`
  })
}

test "a field that only some versions send is listed as sent, but can't be read yet" {
  with_canary(() => {
    expect readers("email").status() == 404
    expect deploy(`"orders":["1","3"]`).status() == 200
    expect readers("email").body == `{"readers":[]}` and unused("production") == ["note", "email"]

    too_soon = ask_plan(`"billing":"3"`)
    expect too_soon.text_at("verdict") == "breaks_consumers"
    expect breaks_in(too_soon) == ["billing 3 email not_sent by 1"]

    plan = ask_plan(`"billing":["1","3"],"orders":"3"`)
    expect plan.text_at("verdict") == "safe" and unused_in(plan) == []
    expect plan.json_at("order")
      == `[{"service":"orders","version":"3"},{"service":"billing","version":["1","3"]}]`
  })
}

test "a conflict names the producer's version only if several run at that moment" {
  with_canary(() => {
    expect deploy(`"orders":["1","3"]`).status() == 200
    plan = ask_plan(`"orders":"2","billing":["2","3"]`)
    expect plan.text_at("verdict") == "no_safe_order"
    expect conflicts_in(plan) == [
      "billing before orders: billing 3 email not_sent by 1",
      "orders before billing: billing 1 fax not_sent",
    ]
  })
}

test "four versions may run, and a list that's malformed or unregistered records nothing" {
  with_canary(() => {
    publish_like_orders_3(["4", "10"])
    four = `{"orders":["1","10","2","3"]}`
    expect deploy(`"orders":["1","2","3","10"]`, "testing").json_at("running") == four
    expect unused("testing") == ["note", "email"] and remove("orders", "3") == 409

    for (list, status, error, field) in [
      (`[]`, 400, "bad_request", "changes.orders"),
      (`["1","1"]`, 400, "bad_request", "changes.orders"),
      (`["1",null]`, 400, "bad_request", "changes.orders[1]"),
      (`["1","a b"]`, 400, "bad_request", "changes.orders[1]"),
      (`["1","2","3","4","10"]`, 400, "bad_request", "changes.orders"),
      (`["1","9"]`, 422, "not_registered", "changes.orders"),
    ] {
      changes = `"orders":` + list
      for reply in [ask_plan(changes, "testing"), deploy(changes, "testing")] {
        expect reply.status() == status
        expect reply.text_at("error") == error and reply.text_at("field") == field
      }
    }

    expect running("testing") == four
  })
}

test "the versions of a service that reads its own messages have to satisfy each other" {
  with_canary(() => {
    publish("jobs", "1", sends: ["a"], reads: ["jobs.a"])
    publish("jobs", "2", sends: ["b"], reads: ["jobs.b"])
    expect deploy(`"jobs":"1"`).status() == 200
    expect ask_plan(`"jobs":"2"`).text_at("verdict") == "safe"
    expect refused(`"jobs":["1","2"]`) == ["jobs 1 a not_sent by 2", "jobs 2 b not_sent by 1"]
  })
}

test "of two canaries that are each safe alone, only one is recorded" {
  with_canary(() => {
    expect deploy(`"orders":"3","billing":"2"`).status() == 200
    rivals = [`"billing":["2","3"]`, `"orders":["1","3"]`]
    statuses = simulate(only: [], () => tasks.map(rivals, changes => deploy(changes).status()))
    expect statuses.sorted() == [200, 409]
  })
}

test "a malformed list's field begins with its service's name, whatever that is" {
  scenes.with_server(() => {
    for service in ["a.b", "order-service", "v2+x_y", "7", "x".repeat(100)] {
      for list in [`[]`, `["1",2]`] {
        reply = deploy("\"{service}\":{list}")
        expect reply.status() == 400 and reply.text_at("field").starts_with("changes.{service}")
      }
    }
  })
}

// A store from a build that recorded one version of each service, without its padding. Production
// runs orders 1 and billing 1, and testing runs orders 2. Billing 2 is registered too.
const store_with_single_versions = embed "../../test/store-with-single-versions/"

test "data that was saved with one version of each service still opens, and can take several" {
  scenes.with_saved_data(store_with_single_versions, () => {
    expect running() == `{"billing":"1","orders":"1"}` and running("testing") == `{"orders":"2"}`
    expect deploy(`"billing":["1","2"]`).status() == 200
    power_loss()
    start([])
    expect running() == `{"billing":["1","2"],"orders":"1"}`
    expect running("testing") == `{"orders":"2"}`
    expect deploy(`"billing":"2"`).status() == 200 and remove("billing", "1") == 204
  })
}
