// Recording what runs, and being refused if a consumer would break.
import json { Json }
import tasks
import server/scenarios { power_loss, start }
import ../test_helpers/replies { list_in }
import ../test_helpers/samples { read_json }
import ../test_helpers/scenes {
  deploy, engineer, proposal, publish, register, running, with_server,
}
import ../test_helpers/shop { with_shop }

with scenarios

test "a breaking deployment is refused, names the field and records nothing" {
  with_shop(() => {
    refusal = deploy(`"orders":"2"`)
    expect refusal.status() == 409
    expect refusal.body
      == `{"error":"breaks_consumers","message":"Nothing was recorded.",`
        + `"breaks":[{"consumer":"billing","version":"1","producer":"orders","message":"M",`
        + `"field":"fax","problem":"not_sent","detail":"it wouldn't be sent"}]}`
    expect running() == `{"billing":"1","orders":"1"}`
  })
}

test "a consumer blocks a change only where it runs, and only while it does" {
  with_shop(() => {
    expect deploy(`"orders":"2"`, "testing").status() == 200
    expect deploy(`"billing":"1"`, "testing").text_at("breaks.0.field") == "fax"
    expect deploy(`"billing":null`).status() == 200
    expect deploy(`"orders":"2"`).status() == 200
    expect running() == `{"orders":"2"}` and running("testing") == `{"orders":"2"}`
  })
}

test "an engineer can't record a deployment" {
  with_shop(() => {
    path = "/environments/production/deployments"
    expect engineer().post(path, proposal(`"billing":null`)).status() == 403
  })
}

test "of two deployments that are each safe alone, only one is recorded" {
  with_shop(() => {
    expect deploy(`"billing":"2"`).status() == 200
    rivals = [`"billing":"1"`, `"orders":"2"`]
    statuses = simulate(only: [], () => tasks.map(rivals, changes => deploy(changes).status()))
    expect statuses.sorted() == [200, 409]
  })
}

test "whatever fails, a deployment is recorded whole or not at all, and kept once acknowledged" {
  set_time_limit(120s)

  // The faults that can hit a save depend on what the store has saved so far.
  earlier_saves = each(0..4)
  with_shop(() => {
    for version in 0..earlier_saves { publish("audit", "{version}", reads: ["orders.id"]) }
    reply = simulate(() => deploy(`"orders":"2","billing":"2"`))
    power_loss()
    start([])
    expect running() == `{"billing":"2","orders":"2"}`
      or (running() == `{"billing":"1","orders":"1"}` and reply.end is not :status(200))
  })
}

data Explanation is Json { field: Text, problem: Text, detail: Text }

test "a refusal says what's wrong with each field" {
  with_server(() => {
    publish("orders", "1", sends: [
      "total:number",
      `email "optional":true`,
      "country",
      `status "choices":["new","held"]`,
      `method "choices":["card"]`,
    ])
    reads = [
      read_json("orders.total:integer"),
      read_json("orders.email"),
      read_json(`orders.country "handles":["NZ"]`),
      read_json(`orders.status "handles":["new"]`),
      read_json(`orders.method "needs":["cash"]`),
      read_json(`orders.total:number "optional":true`, message: "Refund"),
      read_json("stock.total:number"),
    ]
    expect register("billing", "1", `{"reads":[` + reads.join(",") + "]}").status() == 201

    breaks = list_in<Explanation>(deploy(`"orders":"1","billing":"1"`), "breaks")
    expect breaks.map(each => "{each.field}: {each.problem}: {each.detail}") == [
      "total: wrong_type: it's read as integer, but would be sent as number",
      "email: may_be_absent: it's required, but would be optional",
      "country: any_text: only some choices are handled, but it could be any text",
      "status: unhandled_choice: it could be 'held', which isn't handled",
      "method: missing_choice: 'cash' is needed, but wouldn't be a choice",
      "total: not_sent: it wouldn't be sent",
      "total: producer_not_running: its producer wouldn't be running",
    ]
  })
}
