// How large a contract may be, as it's sent and as it's shown.
import server/scenarios { Reply }
import ./scenes { engineer, manager, register, with_server }

with scenarios

const contract_limit = 327_680
const other_limit = 262_144

// Sends 1,000 fields with names of this size, and reads as many. It has no spaces and no defaults.
fn wide_contract(name_size: Size) -> Text {
  names = List.filled_by(1_000, at => "f{at.zero_pad(4)}".pad_end(name_size, 'x'))
  sends = names.map(name => `"` + name + `":{"type":"string"}`)
  reads = names.map(name => `{"producer":"p","message":"M","field":"` + name + `","type":"string"}`)
  `{"sends":{"M":{` + sends.join(",") + `}},"reads":[` + reads.join(",") + "]}"
}

fn show(version: Str) -> Reply { engineer().get("/services/a/versions/{version}") }

fn expect_too_large(reply: Reply) {
  expect reply.status() == 413 and reply.text_at("error") == "too_large"
}

test "a large contract can be sent back as it's shown" {
  (name_size, sent_size, shown_size) = each((75, 229_027, 263_027), (107, 293_027, 327_027))
  with_server(() => {
    contract = wide_contract(name_size)
    expect contract.size == sent_size and register("a", "1", contract).status() == 201
    shown = show("1").body
    expect shown.size == shown_size
    expect register("a", "1", shown).status() == 200 and register("a", "2", shown).status() == 201
  })
}

test "a contract that would be shown in over 320 KiB is refused, and isn't saved" {
  with_server(() => {
    contract = wide_contract(108)
    expect contract.size == 295_027
    expect_too_large(register("a", "1", contract))
    expect show("1").status() == 404
  })
}

test "a contract may be sent in 320 KiB, and any other body in 256 KiB" {
  with_server(() => {
    expect_too_large(register("a", "1", "\{}".pad_end(contract_limit + 1)))
    expect show("1").status() == 404
    expect register("a", "1", "\{}".pad_end(contract_limit)).status() == 201

    for route in ["plan", "deployments"] {
      path = "/environments/production/{route}"
      expect manager().post(path, scenes.proposal("").pad_end(other_limit)).status() == 200
      for size in [other_limit + 1, 300_000] {
        expect_too_large(manager().post(path, scenes.proposal("").pad_end(size)))
      }
    }
  })
}
