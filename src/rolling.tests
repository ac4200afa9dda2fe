// How `rollout_of` takes a single step. Whole plans are in api_tests/rolling_plans.tests.
import json
import ./test_helpers/samples { contract_of }

// Versions "a" and "b" of jobs each send and read the field of that name. Version "ab" sends both
// and reads "a", and "ba" sends both and reads "b". The numbered versions send and read nothing.
fn rollout(running: Str, proposed: Str) -> Text {
  var state = State {}
  for version in ["1", "2", "3", "4", "10"] {
    state.contracts.put(("jobs", version), Frozen.of(contract_of()))
  }

  for (version, contract) in [
    ("a", contract_of(sends: ["a"], reads: ["jobs.a"])),
    ("b", contract_of(sends: ["b"], reads: ["jobs.b"])),
    ("ab", contract_of(sends: ["a", "b"], reads: ["jobs.a"])),
    ("ba", contract_of(sends: ["a", "b"], reads: ["jobs.b"])),
  ] {
    state.contracts.put(("jobs", version), Frozen.of(contract))
  }

  if json.decode<VersionSet?>(running) is some(versions) {
    state.running.put(("production", "jobs"), versions)
  }

  step = Step { service: "jobs", version: json.decode<VersionSet?>(proposed) }
  match rollout_of(state, :production, step) {
    :simple => "simple"
    :overlap(both) => json.encode(both)
    :at_once(_) => "at once"
  }
}

test "a change that doesn't both start a version and stop one has no overlap" {
  (one, other) = each((`null`, `null`), (`null`, `"1"`), (`"1"`, `"1"`), (`"1"`, `["1","2"]`))
  expect rollout(one, other) == "simple" and rollout(other, one) == "simple"
}

test "an overlap has each version that runs or is proposed, if there are at most four" {
  expect rollout(`"2"`, `"10"`) == `["10","2"]`
  expect rollout(`["1","2","3"]`, `["2","3","4"]`) == `["1","2","3","4"]`
  expect rollout(`["1","2","3"]`, `["3","4","10"]`) == "at once"
}

test "there's no overlap if an old version would break a new one, or a new one an old one" {
  (one, other) = each((`"a"`, `"b"`), (`"a"`, `"ba"`), (`"a"`, `"1"`))
  expect rollout(one, other) == "at once" and rollout(other, one) == "at once"
}

test "a service that reads its own messages can roll a rename in three releases" {
  expect rollout(`"a"`, `"ab"`) == `["a","ab"]`
  expect rollout(`"ab"`, `"ba"`) == `["ab","ba"]`
  expect rollout(`"ba"`, `"b"`) == `["b","ba"]`
}
