// The routes for registering what each version of a service sends and reads.
import error
import json { Json }
import server/http { Request, Response, SignedIn, Staff }
import server/verbs { Verbs }
import ./compatibility { can_be_met, is_satisfiable }
import ./contract { Contract, Name, max_contract_bytes }
import ./state { database }

pub fn add_routes(edit router: http.Router<Text>) {
  router.with(http.Options { max_body: max_contract_bytes }, contracts => {
    // allow(mass-assignment): the whole contract is its sender's to declare.
    contracts.write("PUT /services/:service/versions/:version", register)
  })

  router.write("DELETE /services/:service/versions/:version", remove)
  router.read("GET /services/:service/versions/:version", show)
  router.read("GET /versions", list)
}

// All that a new contract has to pass, beyond its types. This is apart from `register` because
// `State.rules` can't be proved of a write whose function also encodes JSON first.
fn check_new(contract: Contract) {
  claim if succeeds {
    every read in contract.reads { is_satisfiable(read) }
  }

  if not contract.can_be_sent_as_shown() {
    fail error.new(413, "With its defaults written out, that's too large.", code: "too_large")
  }

  // This isn't a `where` on Read, because saved contracts that break it still have to open.
  if contract.reads.find_where(read => not can_be_met(read)) is some(at) {
    fail error.with_field(
      error.bad_request("handles can't be empty, and has to have every value in needs"),
      "reads[{at}]",
    )
  }
}

// Sending the same contract again succeeds, so that a build can be rerun.
fn register(
  caller: SignedIn<Text>,
  request: Request,
  service: Name,
  version: Name,
  contract: Contract,
) -> Response {
  check_new(contract)
  database.write(request, caller, (state, _) => {
    if state.contracts.get((service, version)) is some(registered) {
      if not registered.value.declares_the_same(contract) {
        fail error.conflict(
          "That version has another contract. Register a new version.",
          code: "version_taken",
        )
      }

      return http.json_of(200, contract)
    }

    state.contracts.insert((service, version), Frozen.of(contract))
    http.json_of(201, contract)
  })
}

fn remove(caller: Staff<Text>, request: Request, service: Name, version: Name) -> Response {
  database.write(request, caller, (state, _) => {
    if not state.contracts.has((service, version)) { fail error.not_found() }
    if state.is_running(service, version) {
      fail error.conflict("That version is running.", code: "version_running")
    }

    state.contracts.remove((service, version))
    http.empty(204)
  })
}

fn show(_: SignedIn<Text>, request: Request, service: Name, version: Name) -> Contract {
  error.found(database.read(request, state => state.contracts.get((service, version)))).value
}

type PageSize = Int where 1 <= it <= 1_000
data Wanted is http.Query { service: Name? = none, from: Text = "", limit: PageSize = 200 }

data Listed { service: Text, version: Text }
data Listing { versions: List<Listed>, next: Text? }
Listing is Json { writes_null = true }

fn list(_: SignedIn<Text>, request: Request, wanted: Wanted) -> Listing {
  database.read(request, state => {
    var rows = state.contracts.all()
    if wanted.service is some(only) { rows = rows.under(only) }
    page =
      rows.page(wanted.from, wanted.limit, ((service, version), _) => Listed { service, version })
    Listing { versions: page.items, next: page.next }
  })
}
