// Registering, showing, listing and removing versions.
import json { Json }
import tasks
import server/scenarios { Reply, anonymous, power_loss, start }
import ../test_helpers/replies { list_in }
import ../test_helpers/samples { contract_json }
import ../test_helpers/scenes { deploy, engineer, manager, publish, register, remove, with_server }

with scenarios

const sends_id = `{"sends":{"Order":{"id":{"type":"string"}}}}`

test "a contract can be sent again, but not changed, even after a power loss" {
  with_server(() => {
    expect register("orders", "1", sends_id).status() == 201
    power_loss()
    start([])
    expect register("orders", "1", sends_id).status() == 200
    expect register("orders", "1", `{}`).text_at("error") == "version_taken"
    expect register("orders", "2", `{}`).status() == 201
    expect register("orders", "3", `{"sends":{"Order":{}},"reads":[]}`).status() == 201
  })
}

test "a contract can be sent again with its reads in another order" {
  with_server(() => {
    publish("billing", "1", reads: ["orders.id", "orders.total"])
    reordered = contract_json(reads: ["orders.total", "orders.id"])
    expect register("billing", "1", reordered).status() == 200
  })
}

test "registering takes an engineer's or a manager's token" {
  with_server(() => {
    path = "/services/orders/versions/1"
    expect anonymous().put(path, sends_id).status() == 401
    stranger = anonymous().with_header("authorization", "Bearer [REDACTED]")
    expect stranger.put(path, sends_id).status() == 401
    expect manager().put(path, sends_id).status() == 201
  })
}

test "a contract that makes no sense is refused" {
  with_server(() => {
    for contract in [
      `{"send":{}}`,
      `{"sends":{"An Order":{}}}`,
      `{"sends":{"Order":{"":{"type":"string"}}}}`,
      `{"sends":{"Order":{"id":{"type":"uuid"}}}}`,
      `{"sends":{"Order":{"id":{"type":"string"},"id":{"type":"integer"}}}}`,
      `{"sends":{"Order":{"id":{"type":"string","choices":[]}}}}`,
      `{"sends":{"Order":{"id":{"type":"integer","choices":["1"]}}}}`,
      `{"reads":[{"message":"Order","field":"id","type":"string"}]}`,
      `{"reads":[{"producer":"a","message":"M","field":"f","type":"number","needs":["1"]}]}`,
      `{"sends":{"Order":{"buyer":{"type":"object"},"buyer.email":{"type":"string"}}}}`,
      `{"sends":{"Order":{"tags[]":{"type":"string"},"tags":{"type":"object"}}}}`,
      contract_json(reads: ["orders.id", "orders.id"]),
    ] {
      expect register("orders", "1", contract).status() == 400
    }

    expect register("-orders", "1", sends_id).status() == 404
  })
}

test "a version sends and reads at most 1,000 fields" {
  with_server(() => {
    for (count, status) in [(1_001, 400), (1_000, 201)] {
      sends = List.filled_by(count, i => `"M{i}":{"id":{"type":"string"}}`.replace(`{i}`, "{i}"))
      reads = List.filled_by(count, i => "orders.f{i}")
      expect register("a", "1", `{"sends":{` + sends.join(",") + "}}").status() == status
      expect register("b", "1", contract_json(reads: reads)).status() == status
    }
  })
}

test "a field's name or a choice has at most 200 bytes, and a version's name 100" {
  with_server(() => {
    longest = "é".repeat(100)
    for (text, status) in [(longest + "x", 400), (longest, 201)] {
      expect register("a", "1", contract_json(sends: [text])).status() == status
      with_choice = contract_json(sends: [`status "choices":["` + text + `"]`])
      expect register("a", "2", with_choice).status() == status
    }

    expect register("a", "v".repeat(100), `{}`).status() == 201
    expect register("a", "v".repeat(101), `{}`).status() == 404
  })
}

test "versions are shown, and listed in pages" {
  with_server(() => {
    for (service, version) in [("orders", "1"), ("orders", "2"), ("orders-eu", "1")] {
      expect register(service, version, sends_id).status() == 201
    }

    expect engineer().get("/services/orders/versions/2").text_at("sends.Order.id.type") == "string"
    expect engineer().get("/services/orders/versions/3").status() == 404
    expect engineer().get("/versions?service=orders").int_at("versions.size") == 2

    cursor = engineer().get("/versions?limit=2").text_at("next")
    expect engineer().get("/versions?from={cursor}").body
      == `{"versions":[{"service":"orders-eu","version":"1"}],"next":null}`
  })
}

data Listed is Json { version: Text }

fn versions_in(page: Reply) -> List<Text> {
  list_in<Listed>(page, "versions").map(each => each.version)
}

test "a page has 200 versions, unless a limit of 1 to 1,000 is given" {
  with_server(() => {
    names = List.filled_by(201, at => at.zero_pad(3))
    for name in names { publish("a", name) }

    first = engineer().get("/versions")
    expect versions_in(first) == names[..200]
    last = engineer().get("/versions?from={first.text_at("next")}")
    expect versions_in(last) == ["200"] and last.json_at("next") == "null"

    whole = engineer().get("/versions?limit=1000")
    expect versions_in(whole) == names and whole.json_at("next") == "null"
    for limit in [0, 1_001] {
      expect engineer().get("/versions?limit={limit}").status() == 400
    }
  })
}

test "a manager can remove a version once it runs nowhere" {
  with_server(() => {
    publish("orders", "1")
    expect deploy(`"orders":"1"`, "testing").status() == 200
    expect remove("orders", "1").text_at("error") == "version_running"
    expect deploy(`"orders":null`, "testing").status() == 200
    expect engineer().delete("/services/orders/versions/1").status() == 403
    expect remove("orders", "1").status() == 204
    expect remove("orders", "1").status() == 404
  })
}

test "a version that's removed and deployed at once is only one of the two" {
  with_server(() => {
    publish("orders", "1")
    statuses = simulate(
      only: [],
      () => tasks.all(() => remove("orders", "1").status(), () => deploy(`"orders":"1"`).status()),
    )
    expect statuses is (204, 422) | (409, 200)
  })
}
