// The registry that most scenes start from.
import ./scenes { deploy, publish, with_server }

// These are registered, and nothing runs. Nobody reads `note`.
pub fn with_shop_contracts(scene: fn()) {
  with_server(() => {
    publish("orders", "1", sends: ["id", "fax", "note"])
    publish("orders", "2", sends: ["id", "email"])
    publish("orders", "3", sends: ["id", "fax", "email"])
    publish("billing", "1", reads: ["orders.id", "orders.fax"])
    publish("billing", "2", reads: ["orders.id"])
    publish("billing", "3", reads: ["orders.id", "orders.email"])
    scene()
  })
}

// Production runs orders 1 and billing 1, which reads the field that orders 2 drops.
pub fn with_shop(scene: fn()) {
  with_shop_contracts(() => {
    expect deploy(`"orders":"1","billing":"1"`).status() == 200
    scene()
  })
}

// Production runs orders 1, and billing 1 and 2. Only billing 1 reads `fax`.
pub fn with_canary(scene: fn()) {
  with_shop_contracts(() => {
    reply = deploy(`"orders":"1","billing":["2","1"]`)
    expect reply.status() == 200 and reply.body == `{"running":{"orders":"1","billing":["1","2"]}}`
    scene()
  })
}

// Registers more versions that declare what orders 3 does.
pub fn publish_like_orders_3(versions: [Str]) {
  for version in versions { publish("orders", version, sends: ["id", "fax", "email"]) }
}
