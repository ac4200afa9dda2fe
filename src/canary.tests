// Several versions of a service that run side by side.
import server/scenarios
import ./scenes { running }

with scenarios

// A store from a build that recorded one version of each service, without its padding.
const old_data = embed "../test/one-version-data/"

test "data that was saved with one version of each service still opens" {
  scenes.with_saved_data(old_data, () => {
    expect running() == `{"billing":"1","orders":"1"}` and running("testing") == `{"orders":"2"}`
  })
}
