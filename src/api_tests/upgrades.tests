// Data that an earlier build saved in another form.
import server/scenarios { power_loss, start }
import ../test_helpers/scenes { deploy, remove, running, with_saved_data }

with scenarios

// A store from a build that recorded one version of each service, without its padding. Production
// runs orders 1 and billing 1, and testing runs orders 2. Billing 2 is registered too.
const store_with_single_versions = embed "../../test/store-with-single-versions/"

test "data that was saved with one version of each service still opens, and can take several" {
  with_saved_data(store_with_single_versions, () => {
    expect running() == `{"billing":"1","orders":"1"}` and running("testing") == `{"orders":"2"}`
    expect deploy(`"billing":["1","2"]`).status() == 200
    power_loss()
    start([])
    expect running() == `{"billing":["1","2"],"orders":"1"}`
    expect running("testing") == `{"orders":"2"}`
    expect deploy(`"billing":"2"`).status() == 200 and remove("billing", "1").status() == 204
  })
}
