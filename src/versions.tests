import server/scenarios { anonymous, power_loss, start }
import ./scenes { manager, with_server }
import ./scenes

with scenarios

const sends_id = `{"sends":{"Order":{"id":{"type":"string"}}}}`

test "a contract can be sent again, but not changed, even after a power loss" {
  with_server(() => {
    expect scenes.register("orders", "1", sends_id).status() == 201
    power_loss()
    start([])
    expect scenes.register("orders", "1", sends_id).status() == 200
    expect scenes.register("orders", "1", `{}`).text_at("error") == "version_taken"
    expect scenes.register("orders", "2", `{}`).status() == 201
  })
}

test "registering takes an engineer's or a manager's token" {
  with_server(() => {
    path = "/services/orders/versions/1"
    expect anonymous().put(path, sends_id).status() == 401
    stranger = anonymous().with_header("authorization", "Bearer [REDACTED]")
    expect stranger.put(path, sends_id).status() == 401
    expect manager().put(path, sends_id).status() == 201
  })
}

test "a contract that makes no sense is refused" {
  with_server(() => {
    for contract in [
      `{"send":{}}`,
      `{"sends":{"An Order":{}}}`,
      `{"sends":{"Order":{"":{"type":"string"}}}}`,
      `{"sends":{"Order":{"id":{"type":"uuid"}}}}`,
      `{"sends":{"Order":{"id":{"type":"string"},"id":{"type":"integer"}}}}`,
      `{"sends":{"Order":{"id":{"type":"string","choices":[]}}}}`,
      `{"sends":{"Order":{"id":{"type":"integer","choices":["1"]}}}}`,
      `{"reads":[{"message":"Order","field":"id","type":"string"}]}`,
      `{"reads":[{"producer":"a","message":"M","field":"f","type":"number","needs":["1"]}]}`,
    ] {
      expect scenes.register("orders", "1", contract).status() == 400
    }

    expect scenes.register("-orders", "1", sends_id).status() == 404
  })
}
