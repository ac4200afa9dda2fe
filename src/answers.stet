// What the routes that ask about an environment reply. The claims here tie each reply to the stored
// rows.
import ./contract { FieldId, Name }
import ./fleet { Fleet }
import ./state { Environment, State }
import ./usage { declares, lists }

pub fn versions(releases: Fleet) -> Map<Name, Name> {
  claim every service: Name { result.get(service) == releases.get(service)?.version }

  var found = Map<Name, Name>()
  for service, release in releases { found[service] = release.version }
  found
}

pub fn running(state: State, environment: Environment) -> Map<Name, Name> {
  claim every service: Name {
    result.get(service) == state.version_in(environment, service)
  }

  versions(state.running_in(environment))
}

pub data Reader { consumer: Name, version: Name }

pub fn readers(state: State, environment: Environment, id: FieldId) -> List<Reader>? {
  claim (result is not none) == is_sent(state, environment, id)
  claim if result is some(found) {
    every service: Name {
      (any reader in found { reader.consumer == service }) == reads(state, environment, service, id)
    }
  }

  claim if result is some(found) {
    found.all_distinct(reader => reader.consumer) and every reader in found {
      state.version_in(environment, reader.consumer) == reader.version
    }
  }

  releases = state.running_in(environment)
  consumers = try usage.readers(releases, id)
  consumers.map(consumer => Reader { consumer, version: releases[consumer].version })
}

pub fn unused(state: State, environment: Environment) -> List<FieldId> {
  claim every id: FieldId {
    result.has(id) == (is_sent(state, environment, id) and not is_read(state, environment, id))
  }

  claim result.all_distinct(id => id)

  releases = state.running_in(environment)
  usage.unused(releases, releases)
}

spec fn is_sent(state: State, environment: Environment, id: FieldId) -> Bool {
  state.release_in(environment, id.producer) is some(release) and lists(release.contract.sends, id)
}

spec fn reads(state: State, environment: Environment, service: Name, id: FieldId) -> Bool {
  state.release_in(environment, service) is some(release) and declares(release.contract.reads, id)
}

spec fn is_read(state: State, environment: Environment, id: FieldId) -> Bool {
  any service: Name { reads(state, environment, service, id) }
}
