import ./samples { release }

fn shop() -> Fleet {
  Map.of_pairs([
    ("orders", release("1", sends: ["id", "total", "fax"])),
    ("billing", release("1", reads: ["orders.id", "orders.total"])),
    ("shipping", release("1", reads: ["orders.id"])),
  ])
}

fn broken_by(take changes: List<(Name, Release?)>) -> List<Text> {
  breaks(changed(shop(), Map.of_pairs(changes)))
    .map(found => "{found.consumer} {found.need().field} {found.problem}")
}

test "removing a field breaks exactly its readers" {
  expect broken_by([("orders", release("2", sends: ["id", "total"]))]) == []
  expect broken_by([("orders", release("2", sends: ["id"]))]) == ["billing total not_sent"]
  expect broken_by([("orders", release("2", sends: ["total"]))])
    == ["billing id not_sent", "shipping id not_sent"]
}

test "a producer can stop only along with its readers" {
  expect broken_by([("orders", none), ("billing", none)]) == ["shipping id producer_not_running"]
  expect broken_by([("orders", none), ("billing", none), ("shipping", none)]) == []
}

test "another producer's field of the same name doesn't count" {
  changes: List<(Name, Release?)> = [
    ("returns", some(release("1"))),
    ("audit", some(release("1", reads: ["returns.id"]))),
  ]
  expect broken_by(changes) == ["audit id not_sent"]
}
