// Plans that aren't rolling.
import server/scenarios
import ../test_helpers/scenes { ask_plan, deploy, running }
import ../test_helpers/shop { with_shop }

with scenarios

test "a plan orders the steps, and records nothing" {
  with_shop(() => {
    expect ask_plan(`"orders":"2","billing":"2"`).body
      == `{"verdict":"safe","order":[{"service":"billing","version":"2"},`
        + `{"service":"orders","version":"2"}],"breaks":[],"conflicts":[],`
        + `"unused":[{"producer":"orders","message":"M","field":"email"}]}`
    expect ask_plan(`"orders":null,"billing":null`).json_at("order")
      == `[{"service":"billing","version":null},{"service":"orders","version":null}]`
    expect running() == `{"billing":"1","orders":"1"}`
  })
}

test "a plan names the readers that would break, and offers no order" {
  with_shop(() => {
    reply = ask_plan(`"orders":"2"`)
    expect reply.text_at("verdict") == "breaks_consumers" and reply.json_at("order") == "[]"
    expect reply.json_at("breaks") == deploy(`"orders":"2"`).json_at("breaks")
    expect ask_plan(`"orders":"9"`).status() == 422
  })
}

test "changes that have no safe order are explained, and can be recorded together" {
  with_shop(() => {
    reply = ask_plan(`"orders":"2","billing":"3"`)
    expect reply.text_at("verdict") == "no_safe_order" and reply.int_at("conflicts.size") == 2
    expect reply.text_at("conflicts.1.step") == "orders"
      and reply.text_at("conflicts.1.before") == "billing"
      and reply.text_at("conflicts.1.breaks.field") == "fax"
    expect deploy(`"orders":"2","billing":"3"`).status() == 200
  })
}
