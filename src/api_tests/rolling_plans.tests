// Rolling plans: their overlaps, `at_once` and `overlap_breaks`.
import server/scenarios { Reply }
import ../test_helpers/replies { breaks_in, order_in, unused_in }
import ../test_helpers/scenes { ask_plan, ask_rolling_plan, deploy, publish, running, with_server }
import ../test_helpers/shop { publish_like_orders_3, with_shop, with_shop_contracts }

with scenarios

// The steps of a rolling plan that has to be safe.
fn steps(changes: Str, at_once: Str = "[]", environment: Str = "production") -> List<Text> {
  plan = ask_rolling_plan(changes, environment)
  expect plan.text_at("verdict") == "safe" and plan.json_at("at_once") == at_once
  order_in(plan)
}

test "starting a service is one step" {
  with_shop_contracts(() => {
    expect steps(`"billing":"1","orders":"1"`) == [`orders "1"`, `billing "1"`]
  })
}

test "a change that starts a version and stops one has an overlap first, and records nothing" {
  with_shop(() => {
    expect ask_rolling_plan(`"orders":"2","billing":"2"`).body
      == `{"verdict":"safe","order":[`
        + `{"service":"billing","version":["1","2"]},{"service":"billing","version":"2"},`
        + `{"service":"orders","version":["1","2"]},{"service":"orders","version":"2"}],`
        + `"breaks":[],"conflicts":[],`
        + `"unused":[{"producer":"orders","message":"M","field":"email"}],`
        + `"at_once":[],"overlap_breaks":[]}`
    expect running() == `{"billing":"1","orders":"1"}`
  })
}

test "a plan that isn't rolling has no overlaps and no at_once" {
  with_shop(() => {
    changes = `"orders":"2","billing":"2"`
    for plan in [ask_plan(changes), ask_plan(changes, rolling: "false")] {
      expect plan.body
        == `{"verdict":"safe","order":[{"service":"billing","version":"2"},`
          + `{"service":"orders","version":"2"}],"breaks":[],"conflicts":[],`
          + `"unused":[{"producer":"orders","message":"M","field":"email"}]}`
    }
  })
}

test "only adding versions, stopping a service or proposing what runs is one step" {
  with_shop(() => {
    expect steps(`"orders":["3","1"],"billing":null`) == [`orders ["1","3"]`, `billing null`]
    expect steps(`"orders":"1"`) == [`orders "1"`]
    expect steps("") == []
  })
}

test "a rolling plan that isn't safe is the plain plan, with empty at_once and overlap_breaks" {
  with_shop(() => {
    blocked = ask_rolling_plan(`"orders":"2"`)
    expect blocked.text_at("verdict") == "breaks_consumers"
    expect blocked.json_at("breaks")
      == `[{"consumer":"billing","version":"1","producer":"orders","message":"M",`
        + `"field":"fax","problem":"not_sent","detail":"it wouldn't be sent"}]`

    stuck = ask_rolling_plan(`"orders":"2","billing":"3"`)
    expect stuck.text_at("verdict") == "no_safe_order" and stuck.int_at("conflicts.size") == 2

    for changes in [`"orders":"2"`, `"orders":"2","billing":"3"`] {
      plan = ask_rolling_plan(changes)
      expect plan.json_at("order") == "[]"
      expect plan.body
        == ask_plan(changes).body.trim_suffix("}") + `,"at_once":[],"overlap_breaks":[]}`
    }
  })
}

test "only dropping versions is one step, and an overlap may have four" {
  with_shop(() => {
    publish_like_orders_3(["4", "10"])
    expect deploy(`"orders":["1","3","4"]`).status() == 200
    expect steps(`"orders":"3"`) == [`orders "3"`]
    expect steps(`"orders":["4","10"]`) == [`orders ["1","10","3","4"]`, `orders ["10","4"]`]
  })
}

test "a change whose overlap would have five versions is one step, and at_once names it" {
  with_shop(() => {
    publish_like_orders_3(["4", "5", "10"])
    expect deploy(`"orders":["1","3","4"]`).status() == 200
    changes = `"billing":"3","orders":["5","10"]`
    expect steps(changes, at_once: `["orders"]`)
      == [`orders ["10","5"]`, `billing ["1","3"]`, `billing "3"`]
    expect unused_in(ask_rolling_plan(changes)) == []
  })
}

test "an overlap has only the versions that run in its own environment" {
  with_shop(() => {
    expect steps(`"orders":"3"`, environment: "testing") == [`orders "3"`]
    expect deploy(`"orders":"2"`, "testing").status() == 200
    expect steps(`"orders":"3"`, environment: "testing") == [`orders ["2","3"]`, `orders "3"`]
  })
}

test "an overlap that would be refused isn't offered, and at_once is in the order of the steps" {
  with_shop(() => {
    publish("jobs", "1", sends: ["a"], reads: ["jobs.a"])
    publish("jobs", "2", sends: ["b"], reads: ["jobs.b"])
    publish("audit", "1", sends: ["a"], reads: ["audit.a"])
    publish("audit", "2", reads: ["jobs.b"])
    expect deploy(`"jobs":"1","audit":"1"`).status() == 200
    expect deploy(`"jobs":["1","2"]`).status() == 409
    expect steps(`"audit":"2","billing":"2","jobs":"2"`, at_once: `["jobs","audit"]`)
      == [`billing ["1","2"]`, `billing "2"`, `jobs "2"`, `audit "2"`]
  })
}

// Each of w and x sends one field and reads it from itself. It's `new` in version 2, and `old` in
// the others. Production runs version 1 of both, beside the shop.
fn with_workers(scene: fn()) {
  with_shop(() => {
    for service in ["w", "x"] {
      for number in 1..=6 {
        field = if number == 2 { "new" } else { "old" }
        publish(service, "{number}", sends: [field], reads: ["{service}.{field}"])
      }
    }

    expect deploy(`"w":"1","x":"1"`).status() == 200
    scene()
  })
}

fn overlap_breaks(plan: Reply) -> List<Text> { breaks_in(plan, "overlap_breaks") }

test "a rolling plan names the fields that a rollout would break, in the order of the steps" {
  with_workers(() => {
    plan = ask_rolling_plan(`"x":"2","w":"2"`)
    expect plan.text_at("verdict") == "safe" and plan.int_at("order.size") == 2
    expect plan.json_at("breaks") == "[]" and plan.json_at("at_once") == `["x","w"]`
    expect overlap_breaks(plan) == [
      "x 1 old not_sent by 2",
      "x 2 new not_sent by 1",
      "w 1 old not_sent by 2",
      "w 2 new not_sent by 1",
    ]
    expect ask_rolling_plan(`"w":"2"`).json_at("overlap_breaks")
      == deploy(`"w":["1","2"]`).json_at("breaks")

    plain = ask_plan(`"x":"2","w":"2"`)
    expect not plain.body.contains("at_once") and not plain.body.contains("overlap_breaks")
  })
}

test "there are no overlap_breaks if the overlap is offered, or if the plan isn't safe" {
  with_workers(() => {
    offered = ask_rolling_plan(`"w":"3"`)
    expect offered.int_at("order.size") == 2

    blocked = ask_rolling_plan(`"w":"2","orders":null`)
    expect blocked.text_at("verdict") == "breaks_consumers"
    for plan in [offered, blocked] {
      expect plan.json_at("at_once") == "[]" and plan.json_at("overlap_breaks") == "[]"
    }
  })
}

test "overlap_breaks tell a harmful change from a harmless one, even with over four versions" {
  with_workers(() => {
    expect deploy(`"w":["1","3","4","5"]`).status() == 200
    harmless = ask_rolling_plan(`"w":"6"`)
    expect harmless.json_at("at_once") == `["w"]` and overlap_breaks(harmless) == []

    harmful = ask_rolling_plan(`"w":"2"`)
    expect harmful.json_at("at_once") == `["w"]`
    expect overlap_breaks(harmful) == [
      "w 1 old not_sent by 2",
      "w 2 new not_sent by 1",
      "w 3 old not_sent by 2",
      "w 4 old not_sent by 2",
      "w 5 old not_sent by 2",
    ]
  })
}

test "eight versions are judged side by side, and only on what they read from each other" {
  with_workers(() => {
    // Version 10 sorts second, and is the only one that doesn't send `old`.
    publish("w", "10", sends: ["new"], reads: ["orders.id"])
    for version in ["11", "12", "13"] { publish("w", version, sends: ["old"], reads: ["x.old"]) }
    expect deploy(`"w":["1","3","4","5"]`).status() == 200
    expect overlap_breaks(ask_rolling_plan(`"w":["13","12","11","10"]`))
      == ["1", "3", "4", "5"].map(version => "w {version} old not_sent by 10")
  })
}

test "widening a field that a service reads from itself breaks only its old version" {
  with_server(() => {
    publish("w", "1", sends: ["n:integer"], reads: ["w.n:integer"])
    publish("w", "2", sends: ["n:number"], reads: ["w.n:number"])
    expect deploy(`"w":"1"`).status() == 200
    plan = ask_rolling_plan(`"w":"2"`)
    expect plan.text_at("verdict") == "safe" and plan.json_at("at_once") == `["w"]`
    expect overlap_breaks(plan) == ["w 1 n wrong_type by 2"]
    expect plan.text_at("overlap_breaks.0.detail")
      == "it's read as integer, but would be sent as number"
  })
}
