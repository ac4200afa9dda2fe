// Who reads a field, and which fields nobody reads.
import json
import server/scenarios { power_loss, start }
import ../test_helpers/replies { readers_in, unused_in }
import ../test_helpers/scenes {
  ask_plan, ask_readers, deploy, engineer, publish, unused, with_server,
}
import ../test_helpers/shop { with_shop }

with scenarios

test "a field's readers are those that run, and a misspelled field isn't taken for an unread one" {
  with_shop(() => {
    expect ask_readers("id").body == `{"readers":[{"consumer":"billing","version":"1"}]}`
    expect ask_readers("note").body == `{"readers":[]}`
    expect ask_readers("fx").status() == 404
  })
}

test "readers are sorted by the bytes of the consumer's name, and then of its version" {
  with_server(() => {
    publish("orders", "1", sends: ["id"])
    expect deploy(`"orders":"1"`).status() == 200
    for consumer in ["a-b", "a", "B"] {
      for version in ["2", "10"] { publish(consumer, version, reads: ["orders.id"]) }
      expect deploy(json.encode(consumer) + `:["2","10"]`).status() == 200
    }

    expect readers_in(ask_readers("id")) == ["B 10", "B 2", "a 10", "a 2", "a-b 10", "a-b 2"]
  })
}

test "a query for readers needs the exact names of the producer, the message and the field" {
  with_server(() => {
    publish("a+b", "1", sends: ["id"])
    publish("c", "1", reads: ["a+b.id"])
    expect deploy(`"a+b":"1","c":"1"`).status() == 200

    path = "/environments/production/readers"
    expect readers_in(engineer().get("{path}?producer=a%2Bb&message=M&field=id")) == ["c 1"]

    other_case = engineer().get("{path}?producer=A%2Bb&message=M&field=id")
    expect other_case.status() == 404 and other_case.text_at("error") == "not_sent"
    for (query, field) in [
      ("producer=a+b&message=M&field=id", "producer"),
      ("producer=a%2Bb&message=M", "field"),
    ] {
      refusal = engineer().get("{path}?{query}")
      expect refusal.status() == 400 and refusal.text_at("field") == field
    }
  })
}

test "a field is unused once its last reader has gone" {
  with_shop(() => {
    expect engineer().get("/environments/production/unused").body
      == `{"unused":[{"producer":"orders","message":"M","field":"note"}]}`
    expect deploy(`"orders":"1"`, "testing").status() == 200
    expect unused("testing") == ["note"]
    expect deploy(`"billing":"2"`).status() == 200
    expect unused("production") == ["fax", "note"] and unused("testing") == ["fax", "note"]
  })
}

test "a field isn't unused while the other environment reads it, but that blocks no change" {
  with_server(() => {
    publish("orders", "1", sends: ["id", "fax", "note", "gift"])
    publish("orders", "2", sends: ["id", "fax", "gift"])
    publish("billing", "1", reads: ["orders.id", "orders.fax"])
    publish("billing", "2", reads: ["orders.id", "orders.note"])
    expect deploy(`"orders":"1","billing":"1"`).status() == 200
    expect deploy(`"orders":"1","billing":"2"`, "testing").status() == 200
    for environment in ["testing", "production"] {
      expect unused(environment) == ["gift"] and unused_in(ask_plan("", environment)) == ["gift"]
    }

    // Readers and verdicts are about one environment.
    expect ask_readers("note").json_at("readers") == "[]"
    expect ask_readers("note", "testing").json_at("readers")
      == `[{"consumer":"billing","version":"2"}]`

    allowed = ask_plan(`"orders":"2"`)
    expect allowed.text_at("verdict") == "safe" and unused_in(allowed) == ["gift"]
    expect deploy(`"orders":"2"`).status() == 200

    blocked = ask_plan(`"orders":"2"`, "testing")
    expect blocked.text_at("verdict") == "breaks_consumers" and unused_in(blocked) == ["gift"]
    expect blocked.json_at("breaks")
      == `[{"consumer":"billing","version":"2","producer":"orders","message":"M",`
        + `"field":"note","problem":"not_sent","detail":"it wouldn't be sent"}]`

    // A reader counts until it's recorded as stopped.
    stopping = ask_plan(`"billing":null`, "testing")
    expect stopping.text_at("verdict") == "safe" and unused_in(stopping) == ["gift"]
    expect deploy(`"billing":null`, "testing").status() == 200
    expect unused("testing") == ["note", "gift"] and unused("production") == ["gift"]

    expect deploy(`"billing":null`).status() == 200
    power_loss()
    start([])
    expect unused("testing") == ["id", "fax", "note", "gift"]
    expect unused("production") == ["id", "fax", "gift"]

    // A proposed reader counts only in its own plan.
    expect unused_in(ask_plan(`"billing":"1"`, "testing")) == ["note", "gift"]
    expect unused("production") == ["id", "fax", "gift"]
  })
}

test "a plan doesn't call a field unused while its reader still runs" {
  with_shop(() => {
    expect ask_plan(`"billing":null`).json_at("unused")
      == `[{"producer":"orders","message":"M","field":"note"}]`
  })
}
