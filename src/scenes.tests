// Helpers for tests that run the real server on a simulated network, disk and clock.
import server/scenarios { Reply, TestClient, as_user }
import ./main

pub fn with_server(scene: fn()) {
  tokens = ["ENGINEER_TOKENS=eve:eve-token-0123456789", "MANAGER_TOKENS=max:max-token-0123456789"]
  scenarios.run(main.main, settings: tokens, scene)
}

fn signed_in(name: Str) -> TestClient {
  as_user(name).with_header("authorization", "Bearer {name}-token-0123456789")
}

pub fn engineer() -> TestClient { signed_in("eve") }
pub fn manager() -> TestClient { signed_in("max") }

pub fn register(service: Str, version: Str, contract: Str) -> Reply {
  engineer().put("/services/{service}/versions/{version}", contract)
}
