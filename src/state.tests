// These break each rule in `State.rules` on purpose. The routes never do, so nothing else would
// notice if a rule were weakened.
import ./samples { contract_of }

// Returns the rule that this edit breaks. Before it, production runs orders 1 and its reader.
fn broken_rule(make_edit: fn(edit State), role: Int = access.manager_role) -> Text? {
  var before = State {}
  before.contracts.put(("orders", "1"), Frozen.of(contract_of(sends: ["id"])))
  before.contracts.put(("orders", "2"), Frozen.of(contract_of()))
  before.contracts.put(("billing", "1"), Frozen.of(contract_of(reads: ["orders.id"])))
  for service in ["orders", "billing"] { before.running.put(("production", service), "1") }

  var after = copy before, tx = saved_state.fake_tx("someone", Moment.epoch(), role: role)
  make_edit(edit after)
  saved_state.run_rules(before, after, edit tx)
  tx.broken_rule.map(rule => "{rule.text()}")
}

test "a registered contract never changes" {
  expect broken_rule(state => state.contracts.put(("orders", "1"), Frozen.of(contract_of())))
    == "a registered contract never changes"
}

test "every running consumer is satisfied" {
  rule = "every running consumer is satisfied"
  expect broken_rule(state => state.running.put(("production", "orders"), "2")) == rule
  expect broken_rule(state => state.running.remove(("production", "orders"))) == rule
  expect broken_rule(state => state.running.put(("testing", "billing"), "1")) == rule
  expect broken_rule(state => state.running.put(("testing", "orders"), "2")) is none
}

test "only a release manager records what runs" {
  expect broken_rule(state => state.running.remove(("production", "billing")), role: 0)
    == "only a release manager records what runs"
}

test "a running version is never removed" {
  expect broken_rule(state => state.contracts.remove(("orders", "1")))
    == "a running version is never removed"
  expect broken_rule(state => state.contracts.remove(("orders", "2"))) is none
}
