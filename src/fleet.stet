// The versions that run together in one environment, and which of them break which.
import ./compatibility { Problem, is_first_problem, mismatch, suits }
import ./contract { Contract, FieldId, Name, Need, Shape }

pub data Release { version: Name, contract: Frozen<Contract> }

// What runs, by service.
pub type Fleet = Map<Name, Release>

// For each service that changes, the release to deploy, or none to stop it.
pub type Changes = Map<Name, Release?>

pub fn changed(fleet: Fleet, changes: Changes) -> Fleet {
  claim every service: Name {
    identical(
      result.get(service),
      if changes.has(service) { changes[service] } else { fleet.get(service) },
    )
  }

  var after = copy fleet
  for service, change in changes {
    if change is some(release) { after[service] = release } else { after.swap_remove(service) }
  }

  after
}

// `producer` is the release of `need.producer` that runs, if any does.
pub spec fn is_met(need: Need, producer: Release?) -> Bool {
  producer is some(release)
    and release.contract.sends.get(need.message) is some(fields)
    and fields.get(need.field) is some(shape)
    and suits(shape, need)
}

pub spec fn is_satisfied(fleet: Fleet) -> Bool {
  every _, consumer in fleet {
    every need in consumer.contract.reads { is_met(need, fleet.get(need.producer)) }
  }
}

// Whether this is the problem to report for a need.
spec fn explains(problem: Problem, need: Need, producer: Release?) -> Bool {
  release = producer else return problem is :producer_not_running
  fields = release.contract.sends.get(need.message) else return problem is :not_sent
  shape = fields.get(need.field) else return problem is :not_sent
  is_first_problem(problem, shape, need)
}

fn problem_with(need: Need, producers: Fleet) -> Problem? {
  claim (result is none) == is_met(need, producers.get(need.producer))
  claim if result is some(problem) { explains(problem, need, producers.get(need.producer)) }

  release = producers.get(need.producer) else return :producer_not_running
  fields = release.contract.sends.get(need.message) else return :not_sent
  shape = fields.get(need.field) else return :not_sent
  mismatch(shape, need)
}

// A need that isn't met. It shares its consumer's contract, since one change can break many.
pub data Break { consumer: Name, release: Release, need_index: Size, problem: Problem }
  where need_index < release.contract.reads.size

pub fn Break.need(self) -> read Need { @release.contract.reads[@need_index] }

// Whether `found` has the needs of this consumer that `producers` don't meet.
pub spec fn covers(found: [Break], consumer: Str, release: Release, producers: Fleet) -> Bool {
  every index, need in release.contract.reads {
    is_met(need, producers.get(need.producer))
      or any each in found { each.consumer == consumer and each.need_index == index }
  }
}

// Whether `found` has every need of `consumers` that `producers` don't meet, and nothing else. No
// consumer has two breaks for one field.
pub spec fn are_the_breaks(found: [Break], consumers: Fleet, producers: Fleet) -> Bool {
  (every each in found { each.is_real(consumers, producers) })
    and (every consumer, release in consumers { covers(found, consumer, release, producers) })
    and found.all_distinct(each => each.subject())
}

pub spec fn Break.producer(self) -> Name { @release.contract.reads[@need_index].producer }

pub spec fn Break.subject(self) -> (Name, FieldId) {
  (@consumer, @release.contract.reads[@need_index].field_id())
}

pub spec fn Break.is_real(self, consumers: Fleet, producers: Fleet) -> Bool {
  identical(consumers.get(@consumer), some(@release)) and @is_unmet(producers)
}

// Whether the need is unmet, for the reason that's given.
spec fn Break.is_unmet(self, producers: Fleet) -> Bool {
  need = @release.contract.reads[@need_index]
  producer = producers.get(need.producer)
  not is_met(need, producer) and explains(@problem, need, producer)
}

fn unmet_needs_of(consumer: Name, release: Release, producers: Fleet) -> List<Break> {
  claim every each in result {
    each.consumer == consumer and identical(each.release, release) and each.is_unmet(producers)
  }

  claim covers(result, consumer, release, producers)
  claim result.all_distinct(each => each.subject())

  proof contract.each_field_is_read_once(release.contract.reads)
  var found = List<Break>()
  for need_index, need in release.contract.reads {
    invariant every each in found {
      each.consumer == consumer
        and identical(each.release, release)
        and each.need_index < need_index
    }

    invariant found.all_distinct(each => each.subject())

    problem = problem_with(need, producers) else continue
    found.push(Break { consumer, release, need_index, problem })
  }

  found
}

pub fn unmet_needs(consumers: Fleet, producers: Fleet) -> List<Break> {
  claim are_the_breaks(result, consumers, producers)

  var found = List<Break>()
  for consumer, release in consumers {
    invariant every each in found { each.is_real(consumers, producers) }
    invariant every each in found { not _rest.has(each.consumer) }
    invariant found.all_distinct(each => each.subject())
    invariant every name, done in consumers {
      _rest.has(name) or covers(found, name, done, producers)
    }

    found.append(unmet_needs_of(consumer, release, producers))
  }

  found
}

pub fn breaks(fleet: Fleet) -> List<Break> {
  claim are_the_breaks(result, fleet, fleet)
  claim result.is_empty() == is_satisfied(fleet)

  unmet_needs(fleet, fleet)
}
