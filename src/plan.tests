import ./test_helpers/samples { release }

fn plan_for(take running: List<(Name, Releases)>, take changes: List<(Name, Releases?)>) -> Plan {
  make(Map.of_pairs(running), Map.of_pairs(changes))
}

test "a producer adds a field before it's read, and drops one after it no longer is" {
  expect plan_for(
    [("orders", [release("1", sends: ["fax"])]), ("legacy", [release("1", reads: ["orders.fax"])])],
    [
      ("mailer", [release("1", reads: ["orders.email"])]),
      ("orders", [release("2", sends: ["email"])]),
      ("legacy", none),
    ],
  ) == :ordered(["legacy", "orders", "mailer"])
}

fn explained(plan: Plan) -> List<Text> {
  :deadlocked(found) = plan else return []
  found.map(
    each => "{each.step} before {each.first}: {each.reason.consumer} {each.reason.read().field}"
  )
}

test "renaming a field in one release has no safe order, and only the cycle is blamed" {
  plan = plan_for(
    [
      ("orders", [release("1", sends: ["total"])]),
      ("billing", [release("1", reads: ["orders.total"])]),
    ],
    [
      ("audit", [release("1", reads: ["orders.cents"])]),
      ("orders", [release("2", sends: ["cents"])]),
      ("billing", [release("2", reads: ["orders.cents"])]),
    ],
  )

  expect explained(plan)
    == ["billing before orders: billing cents", "orders before billing: billing total"]
}

test "each cycle is explained, but not a wait that joins two" {
  plan = plan_for(
    [],
    [
      ("a", [release("1", sends: ["x"], reads: ["a.x", "b.x"])]),
      ("b", [release("1", sends: ["x"], reads: ["c.x"])]),
      ("c", [release("1", sends: ["x"], reads: ["a.x", "d.x"])]),
      ("d", [release("1", sends: ["x"], reads: ["e.x"])]),
      ("e", [release("1", sends: ["x"], reads: ["d.x"])]),
    ],
  )

  expect explained(plan) == [
    "a before b: a x", "b before c: b x", "c before a: c x", "d before e: d x", "e before d: e x",
  ]
}

test "a service can rename a field that only it reads" {
  expect plan_for(
    [("jobs", [release("1", sends: ["a"], reads: ["jobs.a"])])],
    [("jobs", [release("2", sends: ["b"], reads: ["jobs.b"])])],
  ) == :ordered(["jobs"])
}

expect plan_for([], []) == :ordered([])
