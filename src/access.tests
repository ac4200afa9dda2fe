// Which tokens the server starts with, and the role that each gets.
import server/scenarios { as_user }
import ./main
import ./test_helpers/scenes { proposal }

with scenarios

const token = "one-token-0123456789"
const other_token = "other-token-0123456789"

// A scene makes the usual data folder itself.
const new_folder = "DATA=registry"

fn has_data_folder() -> Bool {
  scenarios.main_host().edit_disk(disk => disk.is_folder("registry"))
}

test "the server doesn't start with a token that's both an engineer's and a manager's" {
  (engineers, managers) = each(
    ("eve:{token}", "max:{token}"),
    ("eve:{token}", "eve:{token}"),
    ("ann:{other_token},eve:{token}", "mia:mia-token-0123456789,max:{token}"),
    ("\{\"{token}\":\"eve\"}", "max:{token}"),
  )
  (first, second) = ("ENGINEER_TOKENS={engineers}", "MANAGER_TOKENS={managers}")
  scenarios.run(main.main, autostart: false, settings: [first, second, new_folder], () => {
    process = scenarios.start_command("")
    expect process.wait_for_exit(10s) == 2
    said = process.stdout() + process.stderr()
    expect said.contains("ENGINEER_TOKENS") and said.contains("MANAGER_TOKENS")
    expect not said.contains(token)
    expect not has_data_folder()
  })
}

test "one name may have a different token in each list" {
  (first, second) = ("ENGINEER_TOKENS=eve:{token}", "MANAGER_TOKENS=eve:{other_token}")
  scenarios.run(main.main, settings: [first, second, new_folder], () => {
    expect has_data_folder()
    for (given, status) in [(token, 403), (other_token, 200)] {
      eve = as_user("eve").with_header("authorization", "Bearer {given}")
      expect eve.post("/environments/production/deployments", proposal("")).status() == status
    }
  })
}
