// The routes for registering what each version of a service sends and reads.
import error
import server/http { Request, Response, SignedIn }
import server/verbs { Verbs }
import ./contract { Contract, Name }
import ./state { database }

pub fn add_routes(edit router: http.Router<Text>) {
  // allow(mass-assignment): the whole contract is its sender's to declare.
  router.write("PUT /services/:service/versions/:version", register)
}

// Sending the same contract again succeeds, so that a build can be rerun.
fn register(
  caller: SignedIn<Text>,
  request: Request,
  service: Name,
  version: Name,
  contract: Contract,
) -> Response {
  database.write(request, caller, (state, _) => {
    if state.contracts.get((service, version)) is some(registered) {
      if registered.value != contract {
        fail error.conflict(
          "That version has another contract. Register a new version.",
          code: "version_taken",
        )
      }

      return http.json_of(200, contract)
    }

    state.contracts.insert((service, version), Frozen.of(contract))
    http.json_of(201, contract)
  })
}
