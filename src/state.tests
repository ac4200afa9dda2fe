// These break each rule in `State.rules` on purpose. The routes never do, so nothing else would
// notice if a rule were weakened.
import ./test_helpers/samples { contract_of }

// Returns the rule that this edit breaks. Before it, production runs orders 1 and its reader, and
// testing runs audit 1 and 2.
fn broken_rule(make_edit: fn(edit State), role: Int = access.manager_role) -> Text? {
  var before = State {}
  before.contracts.put(("orders", "1"), Frozen.of(contract_of(sends: ["id"])))
  before.contracts.put(("orders", "2"), Frozen.of(contract_of()))
  before.contracts.put(("billing", "1"), Frozen.of(contract_of(reads: ["orders.id"])))
  for service in ["orders", "billing"] {
    before.running.put(("production", service), VersionSet.only("1"))
  }

  for version in ["1", "2"] {
    before.contracts.put(("audit", version), Frozen.of(contract_of()))
  }

  before.running.put(("testing", "audit"), VersionSet { names: ["1", "2"] })

  var after = copy before, tx = saved_state.fake_tx("someone", Moment.epoch(), role: role)
  make_edit(edit after)
  saved_state.run_rules(before, after, edit tx)
  tx.broken_rule.map(rule => "{rule.text()}")
}

test "a registered contract never changes" {
  expect broken_rule(state => state.contracts.put(("orders", "1"), Frozen.of(contract_of())))
    == "a registered contract never changes"
}

test "a new contract can be sent back as it's shown" {
  names = List.filled_by(1_000, at => "{at}".pad_end(200, 'x'))
  large = contract_of(sends: names, reads: names.map(name => "orders.{name}"))
  expect broken_rule(state => state.contracts.put(("orders", "3"), Frozen.of(large)))
    == "a new contract can be sent back as it's shown"
}

test "every running consumer is satisfied" {
  rule = "every running consumer is satisfied"
  expect broken_rule(state => state.running.put(("production", "orders"), VersionSet.only("2")))
    == rule
  expect broken_rule(state => state.running.remove(("production", "orders"))) == rule
  expect broken_rule(state => state.running.put(("testing", "billing"), VersionSet.only("1")))
    == rule
  expect broken_rule(state => state.running.put(("testing", "orders"), VersionSet.only("2")))
    is none
}

test "every version of a producer has to satisfy its consumers" {
  both = VersionSet { names: ["1", "2"] }
  expect broken_rule(state => state.running.put(("production", "orders"), both))
    == "every running consumer is satisfied"
}

test "only a release manager records what runs" {
  expect broken_rule(state => state.running.remove(("production", "billing")), role: 0)
    == "only a release manager records what runs"
}

test "a running version is never removed" {
  expect broken_rule(state => state.contracts.remove(("orders", "1")))
    == "a running version is never removed"
  expect broken_rule(state => state.contracts.remove(("orders", "2"))) is none
}

test "a version that runs beside another is never removed" {
  version = each("1", "2")
  expect broken_rule(state => state.contracts.remove(("audit", version)))
    == "a running version is never removed"
}
