// Several versions of a service that run side by side.
import tasks
import server/scenarios { power_loss, start }
import ../test_helpers/replies { breaks_in, conflicts_in, unused_in }
import ../test_helpers/scenes {
  ask_plan, ask_readers, deploy, publish, remove, running, unused, with_server,
}
import ../test_helpers/shop { with_canary }

with scenarios

fn refused(changes: Str) -> List<Text> {
  reply = deploy(changes)
  expect reply.status() == 409
  breaks_in(reply)
}

test "each recorded version outlasts a restart, counts as a reader and can't be removed" {
  with_canary(() => {
    power_loss()
    start([])
    expect running() == `{"billing":["1","2"],"orders":"1"}`
    expect ask_readers("id").json_at("readers")
      == `[{"consumer":"billing","version":"1"},{"consumer":"billing","version":"2"}]`
    expect ask_readers("fax").json_at("readers") == `[{"consumer":"billing","version":"1"}]`
    expect unused("production") == ["note"]
    expect remove("billing", "1").status() == 409 and remove("billing", "2").status() == 409
  })
}

test "a refusal names each reader's version, and the producer's only if it would run several" {
  with_canary(() => {
    publish("orders", "10", sends: ["id", `fax "optional":true`, "email"])
    expect refused(`"orders":"2"`) == ["billing 1 fax not_sent"]
    expect deploy(`"orders":["2"]`).body == deploy(`"orders":"2"`).body
    expect refused(`"orders":["1","2"]`) == ["billing 1 fax not_sent by 2"]
    expect refused(`"orders":["2","10"]`) == ["billing 1 fax may_be_absent by 10"]
    expect deploy(`"orders":["2","10"]`).text_at("breaks.0.detail")
      == "it's required, but would be optional"
    expect refused(`"orders":null`) == [
      "billing 1 id producer_not_running",
      "billing 1 fax producer_not_running",
      "billing 2 id producer_not_running",
    ]
  })
}

test "one step takes a service from all the versions that run to all that are proposed" {
  with_canary(() => {
    plan = ask_plan(`"orders":["2","1"],"billing":["2"]`)
    expect plan.text_at("verdict") == "safe" and unused_in(plan) == ["note", "email"]
    expect plan.json_at("order")
      == `[{"service":"billing","version":"2"},{"service":"orders","version":["1","2"]}]`
  })
}

test "a field that only some versions send is listed as sent, but can't be read yet" {
  with_canary(() => {
    expect ask_readers("email").status() == 404
    expect deploy(`"orders":["1","3"]`).status() == 200
    expect ask_readers("email").body == `{"readers":[]}`
      and unused("production") == ["note", "email"]

    too_soon = ask_plan(`"billing":"3"`)
    expect too_soon.text_at("verdict") == "breaks_consumers"
    expect breaks_in(too_soon) == ["billing 3 email not_sent by 1"]

    plan = ask_plan(`"billing":["1","3"],"orders":"3"`)
    expect plan.text_at("verdict") == "safe" and unused_in(plan) == []
    expect plan.json_at("order")
      == `[{"service":"orders","version":"3"},{"service":"billing","version":["1","3"]}]`
  })
}

test "a conflict names the producer's version only if several run at that moment" {
  with_canary(() => {
    expect deploy(`"orders":["1","3"]`).status() == 200
    plan = ask_plan(`"orders":"2","billing":["2","3"]`)
    expect plan.text_at("verdict") == "no_safe_order"
    expect conflicts_in(plan) == [
      "billing before orders: billing 3 email not_sent by 1",
      "orders before billing: billing 1 fax not_sent",
    ]
  })
}

test "the versions of a service that reads its own messages have to satisfy each other" {
  with_canary(() => {
    publish("jobs", "1", sends: ["a"], reads: ["jobs.a"])
    publish("jobs", "2", sends: ["b"], reads: ["jobs.b"])
    expect deploy(`"jobs":"1"`).status() == 200
    expect ask_plan(`"jobs":"2"`).text_at("verdict") == "safe"
    expect refused(`"jobs":["1","2"]`) == ["jobs 1 a not_sent by 2", "jobs 2 b not_sent by 1"]
  })
}

test "of two canaries that are each safe alone, only one is recorded" {
  with_canary(() => {
    expect deploy(`"orders":"3","billing":"2"`).status() == 200
    rivals = [`"billing":["2","3"]`, `"orders":["1","3"]`]
    statuses = simulate(only: [], () => tasks.map(rivals, changes => deploy(changes).status()))
    expect statuses.sorted() == [200, 409]
  })
}

test "a version that's kept on record for its queue counts both as a producer and as a reader" {
  with_server(() => {
    publish("up", "1", sends: ["a"])
    publish("up", "2", sends: ["b"])
    publish("mid", "1", sends: ["x"], reads: ["up.a"])
    publish("mid", "2", sends: ["y"])
    publish("down", "1", reads: ["mid.y"])
    expect deploy(`"up":"1","mid":["1","2"]`).status() == 200
    expect refused(`"up":"2"`) == ["mid 1 a not_sent"]
    expect refused(`"down":"1"`) == ["down 1 y not_sent by 1"]
    expect deploy(`"mid":"2"`).status() == 200
    expect deploy(`"up":"2","down":"1"`).status() == 200
  })
}
