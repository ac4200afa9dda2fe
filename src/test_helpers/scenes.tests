// Helpers for tests that run the real server on a simulated network, disk and clock.
import server/scenarios { Reply, TestClient, as_user }
import ../main
import ./replies { unused_in }
import ./samples

pub fn with_server(scene: fn()) { with_saved_data([], scene) }

// The server starts with these files in its data folder.
pub fn with_saved_data(saved: [(Str, [u8])], scene: fn()) {
  tokens = ["ENGINEER_TOKENS=eve:eve-token-0123456789", "MANAGER_TOKENS=max:max-token-0123456789"]
  paths = saved.map(((name, _)) => "data/{name}")
  files = List.filled_by(saved.size, at => (paths[at][..], saved[at].1))
  scenarios.run(main.main, settings: tokens, files: files, scene)
}

fn signed_in(name: Str) -> TestClient {
  as_user(name).with_header("authorization", "Bearer {name}-token-0123456789")
}

pub fn engineer() -> TestClient { signed_in("eve") }
pub fn manager() -> TestClient { signed_in("max") }

pub fn register(service: Str, version: Str, contract: Str) -> Reply {
  engineer().put("/services/{service}/versions/{version}", contract)
}

// samples.tests says how the fields are written.
pub fn publish(service: Str, version: Str, sends: [Text] = [], reads: [Text] = []) {
  expect register(service, version, samples.contract_json(sends, reads)).status() == 201
}

pub fn remove(service: Str, version: Str) -> Reply {
  manager().delete("/services/{service}/versions/{version}")
}

// `changes` are the members of a JSON object, as in `"orders":"2","legacy":null`. The others are
// JSON values.
pub fn proposal(changes: Str, expected: Str? = none, rolling: Str? = none) -> Text {
  var body = `{"changes":{` + changes + "}"
  if expected is some(value) { body += `,"expect":` + value }
  if rolling is some(value) { body += `,"rolling":` + value }
  body + "}"
}

pub fn deploy(changes: Str, environment: Str = "production", expected: Str? = none) -> Reply {
  manager().post("/environments/{environment}/deployments", proposal(changes, expected))
}

pub fn ask_plan(changes: Str, environment: Str = "production", rolling: Str? = none) -> Reply {
  engineer().post("/environments/{environment}/plan", proposal(changes, rolling: rolling))
}

pub fn ask_rolling_plan(changes: Str, environment: Str = "production") -> Reply {
  ask_plan(changes, environment, rolling: "true")
}

pub fn running(environment: Str = "production") -> Text {
  engineer().get("/environments/{environment}").json_at("running")
}

// Asks who reads this field of orders.
pub fn ask_readers(field: Str, environment: Str = "production") -> Reply {
  engineer().get("/environments/{environment}/readers?producer=orders&message=M&field={field}")
}

pub fn unused(environment: Str) -> List<Text> {
  unused_in(engineer().get("/environments/{environment}/unused"))
}
