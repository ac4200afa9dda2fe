// The fields that would break if a service in `at_once` were rolled out anyway.
import server/scenarios { Reply }
import ../test_helpers/replies { breaks_in }
import ../test_helpers/scenes { ask_plan, ask_rolling_plan, deploy, publish }
import ../test_helpers/shop { with_shop }

with scenarios

// Each of w and x sends one field and reads it from itself. It's `new` in version 2, and `old` in
// the others. Production runs version 1 of both, beside the shop.
fn with_workers(scene: fn()) {
  with_shop(() => {
    for service in ["w", "x"] {
      for number in 1..=6 {
        field = if number == 2 { "new" } else { "old" }
        publish(service, "{number}", sends: [field], reads: ["{service}.{field}"])
      }
    }

    expect deploy(`"w":"1","x":"1"`).status() == 200
    scene()
  })
}

fn overlap_breaks(plan: Reply) -> List<Text> { breaks_in(plan, "overlap_breaks") }

test "a rolling plan names the fields that a rollout would break, in the order of the steps" {
  with_workers(() => {
    plan = ask_rolling_plan(`"x":"2","w":"2"`)
    expect plan.text_at("verdict") == "safe" and plan.int_at("order.size") == 2
    expect plan.json_at("breaks") == "[]" and plan.json_at("at_once") == `["x","w"]`
    expect overlap_breaks(plan) == [
      "x 1 old not_sent by 2",
      "x 2 new not_sent by 1",
      "w 1 old not_sent by 2",
      "w 2 new not_sent by 1",
    ]
    expect ask_rolling_plan(`"w":"2"`).json_at("overlap_breaks")
      == deploy(`"w":["1","2"]`).json_at("breaks")

    plain = ask_plan(`"x":"2","w":"2"`)
    expect not plain.body.contains("at_once") and not plain.body.contains("overlap_breaks")
  })
}

test "there are no overlap_breaks if the overlap is offered, or if the plan isn't safe" {
  with_workers(() => {
    offered = ask_rolling_plan(`"w":"3"`)
    expect offered.int_at("order.size") == 2

    blocked = ask_rolling_plan(`"w":"2","orders":null`)
    expect blocked.text_at("verdict") == "breaks_consumers"
    for plan in [offered, blocked] {
      expect plan.json_at("at_once") == "[]" and plan.json_at("overlap_breaks") == "[]"
    }
  })
}

test "overlap_breaks tell a harmful change from a harmless one, even with over four versions" {
  with_workers(() => {
    expect deploy(`"w":["1","3","4","5"]`).status() == 200
    harmless = ask_rolling_plan(`"w":"6"`)
    expect harmless.json_at("at_once") == `["w"]` and overlap_breaks(harmless) == []

    harmful = ask_rolling_plan(`"w":"2"`)
    expect harmful.json_at("at_once") == `["w"]`
    expect overlap_breaks(harmful) == [
      "w 1 old not_sent by 2",
      "w 2 new not_sent by 1",
      "w 3 old not_sent by 2",
      "w 4 old not_sent by 2",
      "w 5 old not_sent by 2",
    ]
  })
}

test "eight versions are judged side by side, and only on what they read from each other" {
  with_workers(() => {
    // Version 10 sorts second, and is the only one that doesn't send `old`.
    publish("w", "10", sends: ["new"], reads: ["orders.id"])
    for version in ["11", "12", "13"] { publish("w", version, sends: ["old"], reads: ["x.old"]) }
    expect deploy(`"w":["1","3","4","5"]`).status() == 200
    expect overlap_breaks(ask_rolling_plan(`"w":["13","12","11","10"]`))
      == ["1", "3", "4", "5"].map(version => "w {version} old not_sent by 10")
  })
}
