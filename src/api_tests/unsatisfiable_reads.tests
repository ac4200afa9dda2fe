// Contracts with a read that no producer could satisfy.
import json
import server/scenarios { Reply }
import ../test_helpers/model { Declared, Read, Sent }
import ../test_helpers/samples { contract_json }
import ../test_helpers/scenes { ask_plan, deploy, engineer, register, remove, with_server }

with scenarios

const mail_1 = "/services/mail/versions/1"
const contradiction = `"handles":["paid"],"needs":["refunded"]`
const corrected = `"handles":["paid","refunded"],"needs":["refunded"]`

// A contract that reads `id`, and then `status` with these JSON members.
fn reading_status(members: Str) -> Text {
  contract_json(reads: ["orders.id", "orders.status {members}"], message: "OrderPlaced")
}

fn expect_refused(reply: Reply, field: Str) {
  expect reply.status() == 400
  expect reply.text_at("error") == "bad_request" and reply.text_at("field") == field
}

test "a read that no producer could satisfy is refused, and leaves the version's name free" {
  with_server(() => {
    for members in [contradiction, `"handles":[]`, `"handles":[],"optional":true`] {
      expect_refused(register("mail", "1", reading_status(members)), "reads[1]")
      expect engineer().get(mail_1).status() == 404
    }

    expect register("mail", "1", reading_status(corrected)).status() == 201
    expect register("mail", "2", reading_status(`"needs":["refunded"]`)).status() == 201
    expect register("mail", "3", reading_status(`"handles":["paid"],"needs":[]`)).status() == 201
  })
}

const choice_lists: List<List<Text>?> = [
  none,
  [],
  ["a"],
  ["b"],
  ["c"],
  ["a", "b"],
  ["c", "a"],
  ["b", "c"],
  ["c", "b", "a"],
]

test "a read is accepted exactly when the model finds a way to send its field" {
  with_server(() => {
    plain = Read { producer: "orders", message: "OrderPlaced", field: "status", type: "string" }

    // A producer can't register empty choices.
    shapes = choice_lists
      .filter(choices => choices?.size != 0)
      .map(choices => Sent { type: "string", choices })
    for row, handles in choice_lists {
      for column, needs in choice_lists {
        read = Read { ..plain, handles, needs }
        reply = register("mail", "{row}.{column}", json.encode(Declared { reads: [read] }))
        if shapes.any(shape => model.satisfies(shape, read)) {
          expect reply.status() == 201
        } else {
          expect_refused(reply, "reads[0]")
        }
      }
    }
  })
}

// A store from a build that accepted `reading_status(contradiction)` as mail 1, without its
// padding.
const store_with_unsatisfiable_read = embed "../../test/store-with-unsatisfiable-read/"

test "such a contract in saved data is shown, listed, judged and removed, but not taken again" {
  scenes.with_saved_data(store_with_unsatisfiable_read, () => {
    read = `{"producer":"orders","message":"OrderPlaced","field":`
    expect engineer().get(mail_1).body
      == `{"sends":{},"reads":[`
        + read
        + `"id","type":"string","optional":false},`
        + read
        + `"status","type":"string","optional":false,`
        + contradiction
        + "}]}"
    expect engineer().get("/versions").json_at("versions") == `[{"service":"mail","version":"1"}]`

    orders = contract_json(sends: ["id", `status "choices":["paid"]`], message: "OrderPlaced")
    expect register("orders", "1", orders).status() == 201
    plan = ask_plan(`"orders":"1","mail":"1"`)
    expect plan.text_at("verdict") == "breaks_consumers" and plan.int_at("breaks.size") == 1
    expect plan.text_at("breaks.0.problem") == "missing_choice"
    expect deploy(`"orders":"1","mail":"1"`).status() == 409

    expect_refused(register("mail", "1", reading_status(contradiction)), "reads[1]")
    expect register("mail", "1", reading_status(corrected)).text_at("error") == "version_taken"
    expect remove("mail", "1").status() == 204
    expect register("mail", "1", reading_status(corrected)).status() == 201
  })
}
