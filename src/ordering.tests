// Each step is written as its letter, and then the letters of those that it waits for.
fn order_of(steps: [Str]) -> Text {
  var waits = Waits()
  for step in steps {
    edit firsts = waits.get_or_insert(step[..1], Set())
    for at in 1..step.size { firsts.add(step[at..at + 1]) }
  }

  in_order(waits).join("")
}

expect order_of([]) == ""
expect order_of(["c", "a", "d", "b"]) == "cadb"
expect order_of(["abc", "bd", "cd", "d"]) == "dbca"
expect order_of(["ab", "ba", "ca", "d"]) == "d"

// Everything that a step waits for, directly or not, and the step itself.
fn waited_for(waits: Waits, step: Name) -> Set<Name> {
  var found = Set.of([step])
  for _ in 0..waits.size {
    for known in found.keys() { found.add_all(waits[known]) }
  }

  found
}

// The proof of the conflicts takes `cycles` on trust.
test "steps share a cycle exactly when each waits for the other, however four steps wait" {
  steps: List<Name> = ["c", "a", "d", "b"]
  pairs = steps.flat_map(step => steps.filter(first => first != step).map(first => (step, first)))
  for chosen in 0..1 << pairs.size {
    var waits = Map.of(steps, step => (step, Set<Name>()))
    for bit, (step, first) in pairs {
      if ((chosen >> bit) & 1) == 1 { waits[step].add(first) }
    }

    found = cycles(waits)
    for (one, other) in pairs {
      expect (found[one] == found[other])
        == (waited_for(waits, one).has(other) and waited_for(waits, other).has(one))
    }
  }
}
