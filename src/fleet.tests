import ./test_helpers/samples { release }

fn shop() -> Fleet {
  Map.of_pairs([
    ("orders", [release("1", sends: ["id", "total", "fax"])]),
    ("billing", [release("1", reads: ["orders.id", "orders.total"])]),
    ("shipping", [release("1", reads: ["orders.id"])]),
  ])
}

fn broken_by(take changes: List<(Name, Releases?)>) -> List<Text> {
  breaks(changed(shop(), Map.of_pairs(changes)))
    .map(found => "{found.consumer} {found.read().field} {found.cause.problem}")
}

test "removing a field breaks exactly its readers" {
  expect broken_by([("orders", [release("2", sends: ["id", "total"])])]) == []
  expect broken_by([("orders", [release("2", sends: ["id"])])]) == ["billing total not_sent"]
  expect broken_by([("orders", [release("2", sends: ["total"])])])
    == ["billing id not_sent", "shipping id not_sent"]
}

test "a producer can stop only along with its readers" {
  expect broken_by([("orders", none), ("billing", none)]) == ["shipping id producer_not_running"]
  expect broken_by([("orders", none), ("billing", none), ("shipping", none)]) == []
}

test "another producer's field of the same name doesn't count" {
  changes: List<(Name, Releases?)> = [
    ("returns", some([release("1")])),
    ("audit", some([release("1", reads: ["returns.id"])])),
  ]
  expect broken_by(changes) == ["audit id not_sent"]
}

test "each version of a reader breaks once, on the first version of the producer that fails it" {
  var canary = shop()
  canary["orders"] = [
    release("1", sends: ["id", "total"]),
    release("2", sends: ["id"]),
    release("3"),
  ]
  canary["shipping"] = [release("1", reads: ["orders.id"]), release("2", reads: ["orders.id"])]
  expect breaks(canary).map(found => {
    blamed = found.cause.producer_version else "none"
    "{found.consumer} {found.release.version} {found.read().field}: {blamed}"
  }) == ["billing 1 id: 3", "billing 1 total: 2", "shipping 1 id: 3", "shipping 2 id: 3"]
}
