// Finds an order for a set of changes in which no step breaks a running consumer.
//
// A read involves just two services, its consumer and its producer. If all is well before and after
// the changes, it can only go unmet while one of the two has changed and the other hasn't. So each
// read says at most which of a pair goes first, and an order is safe exactly when it follows them
// all. That's as true of services that run several versions, since one step replaces them together.
import ./contract { Name }
import ./fleet {
  Break, Changes, Fleet, Releases, are_the_breaks, breaks_between, changed, is_met, is_satisfied,
}
import ./ordering { Cycles, Waits, is_listed_before, is_next }

pub type Plan =
  | ordered(List<Name>)
  | blocked(List<Break>)        // These consumers break once every change is made.
  | deadlocked(List<Conflict>)  // All is well at the end, but some steps wait for each other.

// Taking `step` before `first` causes the break.
pub data Conflict { step: Name, first: Name, reason: Break }

pub fn make(before: Fleet, changes: Changes) -> Plan {
  require fleet.breaks(before).is_empty()

  spec goal = changed(before, changes)
  claim (result is :blocked(_)) == not is_satisfied(goal)
  claim if result is :blocked(found) { are_the_breaks(found, goal, goal) }
  claim if result is :ordered(order) {
    has_each_once(order, changes) and is_safe_order(before, goal, order)
  }

  claim if result is :ordered(order) { keeps_proposed_order(before, goal, changes, order) }
  claim if result is :deadlocked(_) {
    every order: List<Name> {
      not (has_each_once(order, changes) and is_safe_order(before, goal, order))
    }
  }

  claim if result is :deadlocked(found) {
    are_the_conflicts(found, before, goal, ordering.cycles(waits_between(before, goal, changes)))
  }

  after = changed(before, changes)
  found = fleet.breaks(after)
  if not found.is_empty() { return :blocked(found) }

  waits = waits_between(before, after, changes)
  order = ordering.in_order(waits)
  if changes.all((service, _) => order.has(service)) {
    proof following_waits_is_safe(before, after, changes, waits, order)
    proof only_waiting_steps_are_passed(before, after, changes, waits, order)
    return :ordered(order)
  }

  prove every other: List<Name> {
    not (has_each_once(other, changes) and is_safe_order(before, after, other))
  } by {
    stuck_steps_have_no_order(before, after, changes, waits, order, other)
  }

  :deadlocked(conflicts(before, after, ordering.cycles(waits)))
}

// Explains a deadlock by the waits that are on a cycle, and not those that are merely held up by
// one.
fn conflicts(before: Fleet, after: Fleet, cycles: Cycles) -> List<Conflict> {
  claim are_the_conflicts(result, before, after, cycles)

  var found = conflicts_of(:consumer, after, before, cycles)
  found.append(conflicts_of(:producer, before, after, cycles))
  found
}

// Which of a read's two services is deployed too soon.
type Early = consumer | producer

fn conflicts_of(
  early: Early,
  consumers: Fleet,
  producers: Fleet,
  cycles: Cycles,
) -> List<Conflict> {
  claim every each in result {
    each.is_real(early, consumers, producers) and share_a_cycle(cycles, each.step, each.first)
  }

  claim result.all_distinct(each => each.reason.subject())
  claim names_every_field(result, early, consumers, producers, cycles)

  var found = List<Conflict>()
  reasons = breaks_between(consumers, producers)
  spec all_reasons = reasons
  for at, reason in take reasons {
    invariant every each in found {
      each.is_real(early, consumers, producers) and share_a_cycle(cycles, each.step, each.first)
    }

    invariant every each in found {
      any done in all_reasons[..at] { identical(done, each.reason) }
    }

    invariant every done in all_reasons[..at] {
      if share_a_cycle(cycles, done.consumer, done.producer()) {
        any each in found { identical(done, each.reason) }
      }
    }

    invariant found.all_distinct(each => each.reason.subject())

    (consumer, producer) = (reason.consumer, reason.read().producer)
    if consumer == producer or cycles[consumer] != cycles[producer] { continue }
    found.push(match early {
      :consumer => Conflict { step: consumer, first: producer, reason }
      :producer => Conflict { step: producer, first: consumer, reason }
    })
  }

  found
}

fn waits_between(before: Fleet, after: Fleet, changes: Changes) -> Waits {
  claim are_the_waits(result, before, after, changes)
  claim identical(result.keys(), changes.keys())

  new_consumers = clashing_pairs(after, before)
  old_consumers = clashing_pairs(before, after)
  var waits = Waits()
  for step, _ in changes {
    invariant identical(waits.keys() + _rest.keys(), changes.keys())
    invariant every each: Name {
      waits.has(each) == (changes.has(each) and not _rest.has(each))
    }

    invariant every each, firsts in waits {
      every first: Name {
        firsts.has(first) == (changes.has(first) and must_wait(before, after, each, first))
      }
    }

    var firsts = Set<Name>()
    for first, _ in changes {
      invariant every each: Name {
        firsts.has(each)
          == (changes.has(each) and not _rest.has(each) and must_wait(before, after, step, each))
      }

      is_clash = new_consumers.has((step, first)) or old_consumers.has((first, step))

      // A service that reads its own messages changes on both sides at once.
      if is_clash and first != step { firsts.add(first) }
    }

    waits[step] = firsts
  }

  waits
}

// Each of `consumers`, paired with each of `producers` that would break it.
fn clashing_pairs(consumers: Fleet, producers: Fleet) -> Set<(Name, Name)> {
  claim every consumer: Name {
    every producer: Name {
      result.has((consumer, producer)) == clashes(consumers, consumer, producers, producer)
    }
  }

  Set.of(breaks_between(consumers, producers).map(found => (found.consumer, found.read().producer)))
}

spec fn has_each_once(order: [Name], changes: Changes) -> Bool {
  (every at, service in order { changes.has(service) and not order[..at].has(service) })
    and every service, _ in changes { order.has(service) }
}

pub spec fn is_safe_order(before: Fleet, after: Fleet, order: [Name]) -> Bool {
  every count in 0..=order.size { is_safe_midway(before, after, order[..count]) }
}

// Whether a step goes ahead of one that was proposed before it only when taking that one instead
// would break a consumer.
spec fn keeps_proposed_order(before: Fleet, after: Fleet, changes: Changes, order: [Name]) -> Bool {
  every at, step in order {
    every other, _ in changes {
      if is_listed_before(changes, other, step) and not order[..at].has(other) {
        not is_safe_midway(before, after, order[..at] + [other])
      }
    }
  }
}

// Whether every running consumer is satisfied when only the services in `done` have changed.
pub spec fn is_safe_midway(before: Fleet, after: Fleet, done: [Name]) -> Bool {
  every consumer: Name {
    if midway(before, after, done, consumer) is some(releases) {
      every release in releases {
        every read in release.contract.reads {
          is_met(read, midway(before, after, done, read.producer))
        }
      }
    }
  }
}

pub spec fn midway(before: Fleet, after: Fleet, done: [Name], service: Name) -> Releases? {
  if done.has(service) { after.get(service) } else { before.get(service) }
}

// Whether `found` has each field that makes a step wait for another on its cycle, once, and nothing
// else.
spec fn are_the_conflicts(found: [Conflict], before: Fleet, after: Fleet, cycles: Cycles) -> Bool {
  (every each in found {
    each.is_real(:consumer, after, before) or each.is_real(:producer, before, after)
  })
    and (every each in found { share_a_cycle(cycles, each.step, each.first) })
    and found.all_distinct(each => (each.step, each.reason.subject()))
    and names_every_field(found, :consumer, after, before, cycles)
    and names_every_field(found, :producer, before, after, cycles)
}

// Whether the break is between the two steps, and `step` is the one that's early.
spec fn Conflict.is_real(self, early: Early, consumers: Fleet, producers: Fleet) -> Bool {
  @reason.is_real(consumers, producers) and match early {
    :consumer => @step == @reason.consumer and @first == @reason.producer()
    :producer => @step == @reason.producer() and @first == @reason.consumer
  }
}

spec fn names_every_field(
  found: [Conflict],
  early: Early,
  consumers: Fleet,
  producers: Fleet,
  cycles: Cycles,
) -> Bool {
  every consumer, releases in consumers {
    every release in releases {
      every index, read in release.contract.reads {
        if share_a_cycle(cycles, consumer, read.producer)
            and not is_met(read, producers.get(read.producer)) {
          any each in found {
            each.is_real(early, consumers, producers)
              and each.reason.is_about(consumer, release.version, index)
          }
        }
      }
    }
  }
}

spec fn share_a_cycle(cycles: Cycles, one: Name, other: Name) -> Bool {
  one != other and cycles.has(one) and cycles.get(one) == cycles.get(other)
}

// Whether `consumer`, as it is in `consumers`, would be broken by `producer`, as it is in
// `producers`.
spec fn clashes(consumers: Fleet, consumer: Name, producers: Fleet, producer: Name) -> Bool {
  consumers.get(consumer) is some(releases) and any release in releases {
    any read in release.contract.reads {
      read.producer == producer and not is_met(read, producers.get(producer))
    }
  }
}

spec fn must_wait(before: Fleet, after: Fleet, step: Name, first: Name) -> Bool {
  step != first and (clashes(after, step, before, first) or clashes(before, first, after, step))
}

spec fn are_the_waits(waits: Waits, before: Fleet, after: Fleet, changes: Changes) -> Bool {
  (every step: Name { waits.has(step) == changes.has(step) }) and every step, firsts in waits {
    every first: Name {
      firsts.has(first) == (changes.has(first) and must_wait(before, after, step, first))
    }
  }
}

proof fn following_waits_is_safe(
  before: Fleet,
  after: Fleet,
  changes: Changes,
  waits: Waits,
  order: [Name],
) {
  require is_satisfied(before), is_satisfied(after), are_the_waits(waits, before, after, changes)
  require every service: Name {
    changes.has(service) or identical(after.get(service), before.get(service))
  }

  require every at, step in order {
    waits.has(step) and every first in waits[step] { order[..at].has(first) }
  }

  claim is_safe_order(before, after, order)

  prove every count in 0..=order.size { is_safe_midway(before, after, order[..count]) } by {
    prove every at in 0..count {
      every first in waits[order[at]] { order[..count].has(first) }
    }

    safe_if_nobody_waits(before, after, changes, order[..count])
  }
}

proof fn safe_if_nobody_waits(before: Fleet, after: Fleet, changes: Changes, done: [Name]) {
  require is_satisfied(before), is_satisfied(after)
  require every service: Name {
    changes.has(service) or identical(after.get(service), before.get(service))
  }

  require every step in done {
    every first, _ in changes { done.has(first) or not must_wait(before, after, step, first) }
  }

  claim is_safe_midway(before, after, done)
}

proof fn only_waiting_steps_are_passed(
  before: Fleet,
  after: Fleet,
  changes: Changes,
  waits: Waits,
  order: [Name],
) {
  require are_the_waits(waits, before, after, changes), identical(waits.keys(), changes.keys())
  require every at, step in order { is_next(waits, order[..at], step) }

  claim keeps_proposed_order(before, after, changes, order)

  prove every at, step in order {
    every other, _ in changes {
      if is_listed_before(changes, other, step) and not order[..at].has(other) {
        not is_safe_midway(before, after, order[..at] + [other])
      }
    }
  } by {
    prove is_listed_before(waits, other, step)
    prove every first in waits[other] {
      order[..at].has(first) or not is_safe_midway(before, after, order[..at] + [other])
    } by {
      unsafe_if_somebody_waits(before, after, order[..at] + [other], other, first)
    }
  }
}

// In any order, the first of the stuck steps goes ahead of one that it waits for.
proof fn stuck_steps_have_no_order(
  before: Fleet,
  after: Fleet,
  changes: Changes,
  waits: Waits,
  free: [Name],
  order: [Name],
) {
  require are_the_waits(waits, before, after, changes)
  require any step, _ in changes { not free.has(step) }
  require every step, firsts in waits {
    free.has(step) or any first in firsts { not free.has(first) }
  }

  claim not (has_each_once(order, changes) and is_safe_order(before, after, order))

  if has_each_once(order, changes) and order.find_where(step => not free.has(step)) is some(at) {
    prove every first in waits[order[at]] {
      free.has(first) or not is_safe_midway(before, after, order[..at + 1])
    } by {
      unsafe_if_somebody_waits(before, after, order[..at + 1], order[at], first)
    }
  }
}

proof fn unsafe_if_somebody_waits(
  before: Fleet,
  after: Fleet,
  done: [Name],
  step: Name,
  first: Name,
) {
  claim if must_wait(before, after, step, first) and done.has(step) and not done.has(first) {
    not is_safe_midway(before, after, done)
  }
}
