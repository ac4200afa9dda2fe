import ./samples { release }

fn plan_for(take running: List<(Name, Release)>, take changes: List<(Name, Release?)>) -> Plan {
  make(Map.of_pairs(running), Map.of_pairs(changes))
}

test "a producer adds a field before it's read, and drops one after it no longer is" {
  expect plan_for(
    [("orders", release("1", sends: ["fax"])), ("legacy", release("1", reads: ["orders.fax"]))],
    [
      ("mailer", release("1", reads: ["orders.email"])),
      ("orders", release("2", sends: ["email"])),
      ("legacy", none),
    ],
  ) == :ordered(["legacy", "orders", "mailer"])
}

test "renaming a field in one release has no safe order" {
  expect plan_for(
    [
      ("orders", release("1", sends: ["total"])),
      ("billing", release("1", reads: ["orders.total"])),
    ],
    [
      ("orders", release("2", sends: ["cents"])),
      ("billing", release("2", reads: ["orders.cents"])),
    ],
  ) is :deadlocked
}

test "a service can rename a field that only it reads" {
  expect plan_for(
    [("jobs", release("1", sends: ["a"], reads: ["jobs.a"]))],
    [("jobs", release("2", sends: ["b"], reads: ["jobs.b"]))],
  ) == :ordered(["jobs"])
}

expect plan_for([], []) == :ordered([])
