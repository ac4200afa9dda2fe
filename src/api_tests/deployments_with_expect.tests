// Deployments that say what they expect to be running.
import tasks
import server/scenarios { Reply }
import ../test_helpers/scenes { deploy, engineer, proposal, publish, running, unused, with_server }
import ../test_helpers/shop { with_canary, with_shop_contracts }

with scenarios

const with_the_canary = `{"billing":["1","2"],"orders":"1"}`

fn expect_mismatch(reply: Reply, running_now: Str = with_the_canary) {
  expect reply.status() == 409
  expect reply.body
    == `{"error":"not_as_expected","message":"Nothing was recorded.","running":` + running_now + "}"
}

test "expect may have null for a service that doesn't run, and a list for one version" {
  with_shop_contracts(() => {
    nothing = `{"orders":null,"billing":null}`
    expect deploy(`"orders":"1","billing":"1"`, expected: nothing).status() == 200
    expect deploy(`"billing":["1","2"]`, expected: `{"billing":["1"]}`).status() == 200
    expect running() == with_the_canary
  })
}

test "a step of an older plan doesn't take a canary off the record" {
  with_canary(() => {
    // The plan was made while billing 2 ran alone. Its step would leave `fax` unused.
    publish("billing", "4", reads: ["orders.id"])
    expect_mismatch(deploy(`"billing":["2","4"]`, expected: `{"billing":"2"}`))
    expect running() == with_the_canary and unused("production") == ["note"]
  })
}

test "a mismatch may be of any service, and comes before 422 and breaks_consumers" {
  with_canary(() => {
    expect_mismatch(deploy(`"orders":"2"`, expected: `{"billing":"1"}`))
    expect_mismatch(deploy(`"orders":"9"`, expected: `{"billing":null}`))
    expect_mismatch(deploy("", expected: `{"orders":"9"}`))
    expect_mismatch(deploy("", expected: `{"orders":"1","billing":["1","2","3"]}`))
    expect_mismatch(deploy("", "testing", expected: `{"orders":"1"}`), "\{}")
  })
}

test "a mismatch comes after 403 and 400, even when nothing runs" {
  with_server(() => {
    publish("a", "1")
    expected = `{"a":"1"}`
    path = "/environments/production/deployments"
    expect engineer().post(path, proposal("", expected: expected)).status() == 403

    malformed = deploy(`"a":[]`, expected: expected)
    expect malformed.status() == 400
    expect malformed.text_at("error") == "bad_request" and malformed.text_at("field") == "changes.a"

    expect_mismatch(deploy(`"nobody":null`, expected: expected), `{}`)
    stopped = deploy(`"a":null`)
    expect stopped.status() == 200 and stopped.body == `{"running":{}}`
  })
}

test "if what's expected runs, a deployment is answered as any other is" {
  with_canary(() => {
    publish("billing", "4", reads: ["orders.id"])
    expected = `{"billing":["2","1"],"unknown":null}`
    for (changes, status) in [(`"orders":"2"`, 409), (`"orders":"9"`, 422)] {
      reply = deploy(changes, expected: expected)
      expect reply.status() == status and reply.body == deploy(changes).body
    }

    expect deploy(`"billing":["1","2","4"]`, expected: expected).status() == 200
    expect running() == `{"billing":["1","2","4"],"orders":"1"}`
  })
}

fn race_expecting_the_same(count: Size) {
  with_canary(() => {
    rivals = List.filled_by(count, at => "\"billing\":\"{1 + at % 2}\"")
    replies = simulate(
      only: [],
      () => tasks.map(rivals, changes => deploy(changes, expected: `{"billing":["1","2"]}`)),
    )
    winner = replies.find_where(reply => reply.status() == 200) else panic("none was recorded")
    expect running() == "\{{rivals[winner]},\"orders\":\"1\"}"
    for at, reply in replies {
      if at != winner { expect_mismatch(reply, running()) }
    }
  })
}

test "of twenty deployments at once that expect the same, just one is recorded" {
  race_expecting_the_same(20)
}

// This race is short, so it's tried in many more orders.
test "of two deployments at once that expect the same, just one is recorded" {
  race_expecting_the_same(2)
}
