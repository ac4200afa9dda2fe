// The versions that run together in one environment, and which of them break which.
import ./compatibility { Problem, is_first_problem, mismatch, suits }
import ./contract { Contract, FieldId, Name, Read, Shape }
import ./version_set { VersionSet, max_versions }

pub data Release { version: Name, contract: Frozen<Contract> }

// The releases of one service that run side by side, in the order of their versions.
pub type Releases = List<Release>
  where 1 <= it.size <= max_versions and every later in 0..it.size {
    every earlier in 0..later { it[earlier].version < it[later].version }
  }

pub fn versions_of(releases: Releases) -> VersionSet {
  claim are_versions_of(result, releases)

  VersionSet { names: releases.map(release => release.version) }
}

pub spec fn are_versions_of(versions: VersionSet?, releases: Releases?) -> Bool {
  listed = versions else return releases is none
  releases is some(all)
    and all.size == listed.names.size
    and every at, release in all { release.version == listed.names[at] }
}

// What runs, by service.
pub type Fleet = Map<Name, Releases>

pub fn versions_by_service(fleet: Fleet) -> Map<Name, VersionSet> {
  claim every service: Name { are_versions_of(result.get(service), fleet.get(service)) }

  var found = Map<Name, VersionSet>()
  for service, releases in fleet { found[service] = versions_of(releases) }
  found
}

// For each service that changes, the releases that replace all that run, or none to stop it.
pub type Changes = Map<Name, Releases?>

pub fn changed(fleet: Fleet, changes: Changes) -> Fleet {
  claim every service: Name {
    identical(
      result.get(service),
      if changes.has(service) { changes[service] } else { fleet.get(service) },
    )
  }

  var after = copy fleet
  for service, change in changes {
    if change is some(releases) { after[service] = releases } else { after.swap_remove(service) }
  }

  after
}

pub spec fn is_met_by(read: Read, producer: Frozen<Contract>) -> Bool {
  producer.sends.get(read.message) is some(fields)
    and fields.get(read.field) is some(shape)
    and suits(shape, read)
}

// `producer` is the releases of `read.producer` that run, if any do. A message may come from any of
// them.
pub spec fn is_met(read: Read, producer: Releases?) -> Bool {
  producer is some(releases) and every release in releases { is_met_by(read, release.contract) }
}

pub spec fn is_satisfied(fleet: Fleet) -> Bool {
  every _, releases in fleet {
    every consumer in releases {
      every read in consumer.contract.reads { is_met(read, fleet.get(read.producer)) }
    }
  }
}

// Whether this is the problem to report for a read.
spec fn explains(problem: Problem, read: Read, producer: Frozen<Contract>) -> Bool {
  fields = producer.sends.get(read.message) else return problem is :not_sent
  shape = fields.get(read.field) else return problem is :not_sent
  is_first_problem(problem, shape, read)
}

fn problem_with(read: Read, producer: Frozen<Contract>) -> Problem? {
  claim (result is none) == is_met_by(read, producer)
  claim if result is some(problem) { explains(problem, read, producer) }

  fields = producer.sends.get(read.message) else return :not_sent
  shape = fields.get(read.field) else return :not_sent
  mismatch(shape, read)
}

// Why a read isn't met. The producer's version is given only if it runs several.
pub data Cause { problem: Problem, producer_version: Name? = none }

// Whether the cause is about the first of the producer's releases that fails the read.
spec fn Cause.is_first(self, read: Read, producer: Releases?) -> Bool {
  releases = producer else return @problem is :producer_not_running and @producer_version is none
  @is_first_among(read, releases)
}

spec fn Cause.is_first_among(self, read: Read, releases: [Release]) -> Bool {
  any at, release in releases {
    (every earlier in 0..at { is_met_by(read, releases[earlier].contract) })
      and not is_met_by(read, release.contract)
      and explains(@problem, read, release.contract)
      and @producer_version == if releases.size == 1 { none } else { some(release.version) }
  }
}

fn first_cause(read: Read, producers: Fleet) -> Cause? {
  claim (result is none) == is_met(read, producers.get(read.producer))
  claim if result is some(cause) { cause.is_first(read, producers.get(read.producer)) }

  releases = producers.get(read.producer) else return Cause { problem: :producer_not_running }
  first_cause_among(read, releases)
}

fn first_cause_among(read: Read, releases: [Release]) -> Cause? {
  claim (result is none) == every release in releases { is_met_by(read, release.contract) }
  claim if result is some(cause) { cause.is_first_among(read, releases) }

  for release in releases {
    problem = problem_with(read, release.contract) else continue
    if releases.size == 1 { return Cause { problem } }
    return Cause { problem, producer_version: release.version }
  }

  none
}

// A read that isn't met. It shares its consumer's contract, since one change can break many.
pub data Break { consumer: Name, release: Release, read_index: Size, cause: Cause }
  where read_index < release.contract.reads.size

pub fn Break.read(self) -> read Read { @release.contract.reads[@read_index] }

// Whether `found` has the reads of this release of a consumer that `producers` don't meet.
pub spec fn covers(found: [Break], consumer: Str, release: Release, producers: Fleet) -> Bool {
  every index, read in release.contract.reads {
    is_met(read, producers.get(read.producer))
      or any each in found { each.is_about(consumer, release.version, index) }
  }
}

// Whether `found` has every read of `consumers` that `producers` don't meet, and nothing else. No
// version of a consumer has two breaks for one field.
pub spec fn are_the_breaks(found: [Break], consumers: Fleet, producers: Fleet) -> Bool {
  (every each in found { each.is_real(consumers, producers) })
    and (every consumer, releases in consumers {
      every release in releases { covers(found, consumer, release, producers) }
    })
    and found.all_distinct(each => each.subject())
}

pub spec fn Break.producer(self) -> Name { @release.contract.reads[@read_index].producer }

pub spec fn Break.subject(self) -> (Name, Name, FieldId) {
  (@consumer, @release.version, @release.contract.reads[@read_index].field_id())
}

pub spec fn Break.is_about(self, consumer: Str, version: Str, read_index: Int) -> Bool {
  @consumer == consumer and @release.version == version and @read_index == read_index
}

pub spec fn Break.is_real(self, consumers: Fleet, producers: Fleet) -> Bool {
  consumers.get(@consumer) is some(releases) and @is_among(releases) and @is_unmet(producers)
}

spec fn Break.is_among(self, releases: [Release]) -> Bool {
  any release in releases { identical(release, @release) }
}

// Whether the read is unmet, for the reason that's given.
spec fn Break.is_unmet(self, producers: Fleet) -> Bool {
  read = @release.contract.reads[@read_index]
  producer = producers.get(read.producer)
  not is_met(read, producer) and @cause.is_first(read, producer)
}

// The breaks of one release of a consumer. `cause_of` says why a read isn't met, or none if it is.
fn breaks_of_release(
  consumer: Name,
  release: Release,
  cause_of: fn(Read) -> Cause?,
) -> List<Break> {
  claim every each in result {
    each.consumer == consumer
      and identical(each.release, release)
      and cause_of(release.contract.reads[each.read_index]) == some(each.cause)
  }

  claim every index, read in release.contract.reads {
    cause_of(read) is none or any each in result { each.read_index == index }
  }

  claim result.all_distinct(each => each.subject())

  proof contract.each_field_is_read_once(release.contract.reads)
  var found = List<Break>()
  for read_index, read in release.contract.reads {
    invariant every each in found {
      each.consumer == consumer
        and identical(each.release, release)
        and each.read_index < read_index
    }

    invariant found.all_distinct(each => each.subject())

    cause = cause_of(read) else continue
    found.push(Break { consumer, release, read_index, cause })
  }

  found
}

// The breaks of all the releases of one consumer.
fn breaks_of_service(consumer: Name, releases: Releases, producers: Fleet) -> List<Break> {
  claim every each in result {
    each.consumer == consumer and each.is_among(releases) and each.is_unmet(producers)
  }

  claim every release in releases { covers(result, consumer, release, producers) }
  claim result.all_distinct(each => each.subject())

  var found = List<Break>()
  for release in releases {
    found.append(breaks_of_release(consumer, release, read => first_cause(read, producers)))
  }

  found
}

// The breaks of all of `consumers`, if their messages came from `producers`. To find which step has
// to wait for which, a plan takes one of the two from before its changes and the other from after.
pub fn breaks_between(consumers: Fleet, producers: Fleet) -> List<Break> {
  claim are_the_breaks(result, consumers, producers)

  var found = List<Break>()
  for consumer, releases in consumers {
    invariant every each in found { each.is_real(consumers, producers) }
    invariant every each in found { not _rest.has(each.consumer) }
    invariant found.all_distinct(each => each.subject())
    invariant every name, done in consumers {
      _rest.has(name) or every release in done { covers(found, name, release, producers) }
    }

    found.append(breaks_of_service(consumer, releases, producers))
  }

  found
}

pub fn breaks(fleet: Fleet) -> List<Break> {
  claim are_the_breaks(result, fleet, fleet)
  claim result.is_empty() == is_satisfied(fleet)

  breaks_between(fleet, fleet)
}

// The breaks that one service's releases would cause each other. This doesn't take a Fleet, since
// there may be more of them than can be recorded as running.
pub fn breaks_among(service: Name, releases: [Release]) -> List<Break> {
  claim every each in result {
    each.consumer == service
      and each.producer() == service
      and each.is_among(releases)
      and each.cause.is_first_among(each.release.contract.reads[each.read_index], releases)
  }

  claim every release in releases {
    every index, read in release.contract.reads {
      if read.producer == service
          and any other in releases { not is_met_by(read, other.contract) } {
        any each in result {
          identical(each.release, release) and each.read_index == index
        }
      }
    }
  }

  var found = List<Break>()
  for release in releases {
    found.append(breaks_of_release(service, release, read => {
      if read.producer == service { first_cause_among(read, releases) } else { none }
    }))
  }

  found
}
