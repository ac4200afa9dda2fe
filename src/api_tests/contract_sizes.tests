// How large a contract may be, as it's sent and as it's shown.
import json
import random { Rng }
import server/scenarios { Reply }
import ../test_helpers/draws
import ../test_helpers/model { Declared, Sent }
import ../test_helpers/samples { contract_json }
import ../test_helpers/scenes { engineer, manager, register, with_server }

with scenarios

const contract_limit = 327_680
const other_limit = 262_144

// Sends 1,000 fields with names of this size, and reads as many. It has no spaces and no defaults.
fn wide_contract(name_size: Size) -> Text {
  names = List.filled_by(1_000, at => "f{at.zero_pad(4)}".pad_end(name_size, 'x'))
  contract_json(sends: names, reads: names.map(name => "p.{name}"))
}

fn show(version: Str) -> Reply { engineer().get("/services/a/versions/{version}") }

fn expect_too_large(reply: Reply) {
  expect reply.status() == 413 and reply.text_at("error") == "too_large"
}

test "a large contract can be sent back as it's shown" {
  (name_size, sent_size, shown_size) = each((75, 229_027, 263_027), (107, 293_027, 327_027))
  with_server(() => {
    contract = wide_contract(name_size)
    expect contract.size == sent_size and register("a", "1", contract).status() == 201
    shown = show("1").body
    expect shown.size == shown_size
    expect register("a", "1", shown).status() == 200 and register("a", "2", shown).status() == 201
  })
}

test "a contract that would be shown in over 320 KiB is refused, and isn't saved" {
  with_server(() => {
    contract = wide_contract(108)
    expect contract.size == 295_027
    expect_too_large(register("a", "1", contract))
    expect show("1").status() == 404
  })
}

test "413 comes before 409 for a taken version, and before 400 for an unsatisfiable read" {
  with_server(() => {
    expect register("a", "1", `{}`).status() == 201
    contract = wide_contract(108)
    expect_too_large(register("a", "1", contract))
    expect show("1").body == `{"sends":{},"reads":[]}`

    first_read = `"reads":[{`
    unsatisfiable = contract.replace(first_read, first_read + `"handles":[],`)
    expect unsatisfiable != contract
    expect_too_large(register("a", "2", unsatisfiable))
  })
}

test "a contract may be sent in 320 KiB, and any other body in 256 KiB" {
  with_server(() => {
    expect_too_large(register("a", "1", "\{}".pad_end(contract_limit + 1)))
    expect show("1").status() == 404
    expect register("a", "1", "\{}".pad_end(contract_limit)).status() == 201

    for route in ["plan", "deployments"] {
      path = "/environments/production/{route}"
      expect manager().post(path, scenes.proposal("").pad_end(other_limit)).status() == 200
      for size in [other_limit + 1, 300_000] {
        expect_too_large(manager().post(path, scenes.proposal("").pad_end(size)))
      }
    }
  })
}

// JSON writes these in one to six bytes each.
const odd_characters = [
  "x",
  "/",
  "<",
  "\u{7f}",
  "\"",
  "\\",
  "\n",
  "\u{8}",
  "é",
  "\u{2028}",
  "😀",
  "\u{1}",
]

// Adds a field whose choices bring the contract to just this size, with its defaults written out.
fn grown_to(edit rng: Rng, take declared: Declared, size: Int) -> Declared {
  var choices: List<Text> = ["", "last"]
  padding = Sent { type: "string", choices }
  declared.sends["Padding"] = Map.of_pairs([("padding", padding)])
  var room = size - json.encode(declared).size
  while room > 190 {
    character = odd_characters[rng.below(odd_characters.size)]
    choice = "{choices.size}:" + character.repeat(1 + rng.below(30))
    room -= json.encode(choice).size + 1
    choices.push(choice)
  }

  choices[1] += "x".repeat(room)
  declared.sends["Padding"]["padding"] = Sent { ..padding, choices }
  declared
}

test "a contract is accepted exactly when it would be shown in 320 KiB, and then again as shown" (
  seed: u64,
) {
  set_time_limit(5m)
  with_server(() => {
    var rng = random.new(seed)
    declared = draws.draw_catalog(edit rng)[("a", "1")]
    edge = if rng.below(4) == 0 { other_limit } else { contract_limit }
    for size in [edge - rng.below(2), edge + 1] {
      written_out = json.encode(grown_to(edit rng, declared, size))
      reply = register("a", "{size}", written_out.replace(`,"optional":false`, ""))
      shown = show("{size}")
      if size > contract_limit {
        expect_too_large(reply)
        expect shown.status() == 404
      } else {
        expect reply.status() == 201 and shown.body == written_out and shown.body.size == size
        expect register("a", "{size}", shown.body).status() == 200
      }
    }
  })
}

test "a contract of 256 KiB is accepted, with the most defaults and whatever its characters" {
  with_server(() => {
    for at, character in odd_characters {
      escaped = json.encode(character).trim_prefix(`"`).trim_suffix(`"`)
      narrow = wide_contract(5)
      count = (other_limit - narrow.size) / (2_000 * escaped.size)
      contract = narrow.replace(`"f0`, `"` + escaped.repeat(count) + "f0")
      padding = " ".repeat(other_limit - contract.size)
      expect register("a", "{at}", contract + padding).status() == 201
    }
  })
}
