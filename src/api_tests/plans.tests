// Plans that aren't rolling.
import server/scenarios
import ../test_helpers/replies { breaks_in, unused_in }
import ../test_helpers/scenes { ask_plan, deploy, publish, running, with_server }
import ../test_helpers/shop { with_shop }

with scenarios

test "a plan orders the steps, and records nothing" {
  with_shop(() => {
    expect ask_plan(`"orders":"2","billing":"2"`).body
      == `{"verdict":"safe","order":[{"service":"billing","version":"2"},`
        + `{"service":"orders","version":"2"}],"breaks":[],"conflicts":[],`
        + `"unused":[{"producer":"orders","message":"M","field":"email"}]}`
    expect ask_plan(`"orders":null,"billing":null`).json_at("order")
      == `[{"service":"billing","version":null},{"service":"orders","version":null}]`
    expect running() == `{"billing":"1","orders":"1"}`
  })
}

test "a plan names the readers that would break, and offers no order" {
  with_shop(() => {
    reply = ask_plan(`"orders":"2"`)
    expect reply.text_at("verdict") == "breaks_consumers" and reply.json_at("order") == "[]"
    expect reply.json_at("breaks") == deploy(`"orders":"2"`).json_at("breaks")
    expect ask_plan(`"orders":"9"`).status() == 422
  })
}

test "changes that have no safe order are explained, and can be recorded together" {
  with_shop(() => {
    reply = ask_plan(`"orders":"2","billing":"3"`)
    expect reply.text_at("verdict") == "no_safe_order" and reply.int_at("conflicts.size") == 2
    expect reply.text_at("conflicts.1.step") == "orders"
      and reply.text_at("conflicts.1.before") == "billing"
      and reply.text_at("conflicts.1.breaks.field") == "fax"
    expect deploy(`"orders":"2","billing":"3"`).status() == 200
  })
}

test "a contract that could never run is registered, and a plan names the field" {
  with_server(() => {
    publish("p", "1", sends: ["buyer.email"])
    publish("c", "1", reads: ["p.buyer:object", "p.buyer.email"])
    plan = ask_plan(`"p":"1","c":"1"`)
    expect plan.text_at("verdict") == "breaks_consumers"
    expect breaks_in(plan) == ["c 1 buyer not_sent"] and unused_in(plan) == []

    publish("d", "1", reads: ["d.z"])
    expect breaks_in(ask_plan(`"d":"1"`)) == ["d 1 z not_sent"]
  })
}
