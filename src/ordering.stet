// Puts steps in an order in which each comes after those that it waits for.
import graph
import ./contract { Name }

// For each step, the steps that have to come before it.
pub type Waits = Map<Name, Set<Name>>

// Returns as many steps as can be taken. Those that are left out wait on a cycle. Of the steps that
// are ready, the one that's listed first goes first.
pub fn in_order(waits: Waits) -> List<Name> {
  claim every at, step in result { waits.has(step) and not result[..at].has(step) }
  claim every at, step in result {
    every first in waits[step] { result[..at].has(first) }
  }

  claim every step, firsts in waits {
    result.has(step) or any first in firsts { not result.has(first) }
  }

  claim every at, step in result { is_next(waits, result[..at], step) }

  var left = copy waits, done = List<Name>()
  loop {
    invariant every at, step in done { is_next(waits, done[..at], step) }
    invariant keeps_order(left, waits)
    invariant every at, step in done { waits.has(step) and not done[..at].has(step) }
    invariant every at, step in done {
      every first in waits[step] { done[..at].has(first) }
    }

    invariant every step: Name { left.has(step) == (waits.has(step) and not done.has(step)) }
    invariant every step, firsts in left {
      every first: Name {
        firsts.has(first) == (waits[step].has(first) and not done.has(first))
      }
    }

    step = first_ready(left) else return done
    prove is_next(waits, done, step)
    cross_off(edit left, step)
    done.push(step)
  }
}

// Whether each step that's listed before this one is done, or still waits.
pub spec fn is_next(waits: Waits, done: [Name], step: Name) -> Bool {
  every other, firsts in waits {
    if is_listed_before(waits, other, step) {
      done.has(other) or any first in firsts { not done.has(first) }
    }
  }
}

pub spec fn is_listed_before<V>(steps: Map<Name, V>, one: Name, other: Name) -> Bool {
  steps.position(one) is some(earlier) and steps.position(other) is some(later) and earlier < later
}

fn first_ready(waits: Waits) -> Name? {
  claim if result is some(step) {
    every other, firsts in waits {
      if is_listed_before(waits, other, step) { not firsts.is_empty() }
    }
  }

  claim if result is some(step) { waits.has(step) and waits[step].is_empty() }
  claim if result is none {
    every _, firsts in waits { not firsts.is_empty() }
  }

  for step, firsts in waits {
    if firsts.is_empty() { return step }
  }

  none
}

spec fn keeps_order(part: Waits, whole: Waits) -> Bool {
  every one, _ in part {
    every other, _ in part {
      is_listed_before(part, one, other) == is_listed_before(whole, one, other)
    }
  }
}

fn cross_off(edit waits: Waits, done: Name) {
  claim keeps_order(waits, old waits)
  claim every step: Name { waits.has(step) == ((old waits).has(step) and step != done) }
  claim every step, firsts in waits {
    every first: Name {
      firsts.has(first) == ((old waits)[step].has(first) and first != done)
    }
  }

  waits.retain((step, _) => step != done)
  for _, edit firsts in waits { firsts.swap_remove(done) }
}

// A number for each step. Two steps have the same one if each waits for the other, directly or not.
pub type Cycles = Map<Name, Int>

pub fn cycles(waits: Waits) -> Cycles {
  var edges = List<(Int, Int)>()
  for step, firsts in waits {
    for first in firsts { edges.push((position(waits, step), position(waits, first))) }
  }

  var found = Cycles()
  steps = List.filled_by(waits.size, at => at)
  for cycle, members in graph.strongly_connected_components(steps, edges) {
    for member in members { found[waits.key_at(member)] = cycle }
  }

  found
}

fn position(waits: Waits, step: Name) -> Int {
  waits.position(step) else panic("only steps are waited for")
}
