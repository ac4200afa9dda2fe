// Each step is written as its letter, and then the letters of those that it waits for.
fn order_of(steps: [Str]) -> Text {
  var waits = Waits()
  for step in steps {
    edit firsts = waits.get_or_insert(step[..1], Set())
    for at in 1..step.size { firsts.add(step[at..at + 1]) }
  }

  in_order(waits).join("")
}

expect order_of([]) == ""
expect order_of(["c", "a", "d", "b"]) == "cadb"
expect order_of(["abc", "bd", "cd", "d"]) == "dbca"
expect order_of(["ab", "ba", "ca", "d"]) == "d"
