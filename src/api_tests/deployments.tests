import json { Json }
import tasks
import server/scenarios { Reply, power_loss, start }
import ../test_helpers/replies { list_in, unused_in }
import ../test_helpers/samples { read_json }
import ../test_helpers/scenes { ask_plan, deploy, engineer, proposal, publish, running, unused }
import ../test_helpers/shop { with_shop }

with scenarios

test "a breaking deployment is refused, names the field and records nothing" {
  with_shop(() => {
    refusal = deploy(`"orders":"2"`)
    expect refusal.status() == 409
    expect refusal.json_at("breaks")
      == `[{"consumer":"billing","version":"1","producer":"orders","message":"M",`
        + `"field":"fax","problem":"not_sent","detail":"it wouldn't be sent"}]`
    expect running() == `{"billing":"1","orders":"1"}`
  })
}

test "a consumer blocks a change only where it runs, and only while it does" {
  with_shop(() => {
    expect deploy(`"orders":"2"`, "testing").status() == 200
    expect deploy(`"billing":"1"`, "testing").text_at("breaks.0.field") == "fax"
    expect deploy(`"billing":null`).status() == 200
    expect deploy(`"orders":"2"`).status() == 200
    expect running() == `{"orders":"2"}` and running("testing") == `{"orders":"2"}`
  })
}

test "a misspelled version, service or environment is refused" {
  with_shop(() => {
    for (changes, field) in [
      (`"orders":"9"`, "changes.orders"),
      (`"biling":null`, "changes.biling"),
    ] {
      refusal = deploy(changes)
      expect refusal.status() == 422 and refusal.text_at("field") == field
    }

    expect deploy(`"orders":"1","orders":"2"`).status() == 400
    expect deploy(`"orders":"2"`, "prod").status() == 404
  })
}

test "an engineer can't record a deployment" {
  with_shop(() => {
    path = "/environments/production/deployments"
    expect engineer().post(path, proposal(`"billing":null`)).status() == 403
  })
}

test "of two deployments that are each safe alone, only one is recorded" {
  with_shop(() => {
    expect deploy(`"billing":"2"`).status() == 200
    rivals = [`"billing":"1"`, `"orders":"2"`]
    statuses = simulate(only: [], () => tasks.map(rivals, changes => deploy(changes).status()))
    expect statuses.sorted() == [200, 409]
  })
}

test "whatever fails, a deployment is recorded whole or not at all, and kept once acknowledged" {
  // The faults that can hit a save depend on what the store has saved so far.
  earlier_saves = each(0..4)
  with_shop(() => {
    for version in 0..earlier_saves { publish("audit", "{version}", reads: ["orders.id"]) }
    reply = simulate(() => deploy(`"orders":"2","billing":"2"`))
    power_loss()
    start([])
    expect running() == `{"billing":"2","orders":"2"}`
      or (running() == `{"billing":"1","orders":"1"}` and reply.end is not :status(200))
  })
}

test "a field is unused once its last reader has gone" {
  with_shop(() => {
    expect engineer().get("/environments/production/unused").body
      == `{"unused":[{"producer":"orders","message":"M","field":"note"}]}`
    expect deploy(`"orders":"1"`, "testing").status() == 200
    expect unused("testing") == ["note"]
    expect deploy(`"billing":"2"`).status() == 200
    expect unused("production") == ["fax", "note"] and unused("testing") == ["fax", "note"]
  })
}

test "a field isn't unused while the other environment reads it, but that blocks no change" {
  scenes.with_server(() => {
    publish("orders", "1", sends: ["id", "fax", "note", "gift"])
    publish("orders", "2", sends: ["id", "fax", "gift"])
    publish("billing", "1", reads: ["orders.id", "orders.fax"])
    publish("billing", "2", reads: ["orders.id", "orders.note"])
    expect deploy(`"orders":"1","billing":"1"`).status() == 200
    expect deploy(`"orders":"1","billing":"2"`, "testing").status() == 200
    for environment in ["testing", "production"] {
      expect unused(environment) == ["gift"] and unused_in(ask_plan("", environment)) == ["gift"]
    }

    // Readers and verdicts are about one environment.
    readers = "readers?producer=orders&message=M&field=note"
    expect engineer().get("/environments/production/{readers}").json_at("readers") == "[]"
    expect engineer().get("/environments/testing/{readers}").json_at("readers")
      == `[{"consumer":"billing","version":"2"}]`

    allowed = ask_plan(`"orders":"2"`)
    expect allowed.text_at("verdict") == "safe" and unused_in(allowed) == ["gift"]
    expect deploy(`"orders":"2"`).status() == 200

    blocked = ask_plan(`"orders":"2"`, "testing")
    expect blocked.text_at("verdict") == "breaks_consumers" and unused_in(blocked) == ["gift"]
    expect blocked.json_at("breaks")
      == `[{"consumer":"billing","version":"2","producer":"orders","message":"M",`
        + `"field":"note","problem":"not_sent","detail":"it wouldn't be sent"}]`

    // A reader counts until it's recorded as stopped.
    stopping = ask_plan(`"billing":null`, "testing")
    expect stopping.text_at("verdict") == "safe" and unused_in(stopping) == ["gift"]
    expect deploy(`"billing":null`, "testing").status() == 200
    expect unused("testing") == ["note", "gift"] and unused("production") == ["gift"]

    expect deploy(`"billing":null`).status() == 200
    power_loss()
    start([])
    expect unused("testing") == ["id", "fax", "note", "gift"]
    expect unused("production") == ["id", "fax", "gift"]

    // A proposed reader counts only in its own plan.
    expect unused_in(ask_plan(`"billing":"1"`, "testing")) == ["note", "gift"]
    expect unused("production") == ["id", "fax", "gift"]
  })
}

test "a plan orders the steps, and records nothing" {
  with_shop(() => {
    expect ask_plan(`"orders":"2","billing":"2"`).body
      == `{"verdict":"safe","order":[{"service":"billing","version":"2"},`
        + `{"service":"orders","version":"2"}],"breaks":[],"conflicts":[],`
        + `"unused":[{"producer":"orders","message":"M","field":"email"}]}`
    expect ask_plan(`"orders":null,"billing":null`).json_at("order")
      == `[{"service":"billing","version":null},{"service":"orders","version":null}]`
    expect running() == `{"billing":"1","orders":"1"}`
  })
}

test "a plan names the readers that would break, and offers no order" {
  with_shop(() => {
    reply = ask_plan(`"orders":"2"`)
    expect reply.text_at("verdict") == "breaks_consumers" and reply.json_at("order") == "[]"
    expect reply.json_at("breaks") == deploy(`"orders":"2"`).json_at("breaks")
    expect ask_plan(`"orders":"9"`).status() == 422
  })
}

test "a plan doesn't call a field unused while its reader still runs" {
  with_shop(() => {
    expect ask_plan(`"billing":null`).json_at("unused")
      == `[{"producer":"orders","message":"M","field":"note"}]`
  })
}

test "changes that have no safe order are explained, and can be recorded together" {
  with_shop(() => {
    reply = ask_plan(`"orders":"2","billing":"3"`)
    expect reply.text_at("verdict") == "no_safe_order" and reply.int_at("conflicts.size") == 2
    expect reply.text_at("conflicts.1.step") == "orders"
      and reply.text_at("conflicts.1.before") == "billing"
      and reply.text_at("conflicts.1.breaks.field") == "fax"
    expect deploy(`"orders":"2","billing":"3"`).status() == 200
  })
}

test "a field's readers are those that run, and a misspelled field isn't taken for an unread one" {
  with_shop(() => {
    path = "/environments/production/readers?producer=orders&message=M&field="
    expect engineer().get("{path}id").body == `{"readers":[{"consumer":"billing","version":"1"}]}`
    expect engineer().get("{path}note").body == `{"readers":[]}`
    expect engineer().get("{path}fx").status() == 404
  })
}

data Explanation is Json { field: Text, problem: Text, detail: Text }

test "a refusal says what's wrong with each field" {
  scenes.with_server(() => {
    publish("orders", "1", sends: [
      "total:number",
      `email "optional":true`,
      "country",
      `status "choices":["new","held"]`,
      `method "choices":["card"]`,
    ])
    reads = [
      read_json("orders.total:integer"),
      read_json("orders.email"),
      read_json(`orders.country "handles":["NZ"]`),
      read_json(`orders.status "handles":["new"]`),
      read_json(`orders.method "needs":["cash"]`),
      read_json(`orders.total:number "optional":true`, message: "Refund"),
      read_json("stock.total:number"),
    ]
    expect scenes.register("billing", "1", `{"reads":[` + reads.join(",") + "]}").status() == 201

    breaks = list_in<Explanation>(deploy(`"orders":"1","billing":"1"`), "breaks")
    expect breaks.map(each => "{each.field}: {each.problem}: {each.detail}") == [
      "total: wrong_type: it's read as integer, but would be sent as number",
      "email: may_be_absent: it's required, but would be optional",
      "country: any_text: only some choices are handled, but it could be any text",
      "status: unhandled_choice: it could be 'held', which isn't handled",
      "method: missing_choice: 'cash' is needed, but wouldn't be a choice",
      "total: not_sent: it wouldn't be sent",
      "total: producer_not_running: its producer wouldn't be running",
    ]
  })
}
