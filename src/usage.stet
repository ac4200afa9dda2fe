// Who reads a field, and which fields nobody reads.
import ./contract { FieldId, Name, Read, Sends }
import ./fleet { Fleet, Releases }

// The fields that `producers` send, and that no consumer in any of `fleets` declares.
pub fn unused(producers: Fleet, fleets: [Fleet]) -> List<FieldId> {
  claim every id: FieldId {
    result.has(id) == (is_sent(producers, id) and not any each in fleets { is_read(each, id) })
  }

  claim result.all_distinct(id => id)

  declared = fleets.map(fields_read)
  var ids = fields_sent(producers)
  ids.retain(id => not declared.any(each => each.has(id)))
  ids
}

pub data Reader { consumer: Name, version: Name }

// The running versions that declare a field, or none if nothing that runs sends it. Otherwise a
// misspelled field would seem to have no readers.
pub fn readers(running: Fleet, id: FieldId) -> List<Reader>? {
  claim (result is not none) == is_sent(running, id)
  claim if result is some(found) {
    every reader: Reader { found.has(reader) == reader.reads(running, id) }
  }

  claim if result is some(found) { found.all_distinct(reader => reader) }

  producer = try running.get(id.producer)
  if not producer.any(release => has_field(release.contract.sends, id)) { return none }

  var found = List<Reader>()
  for consumer, releases in running {
    invariant every reader: Reader {
      found.has(reader) == (reader.reads(running, id) and not _rest.has(reader.consumer))
    }

    invariant found.all_distinct(reader => reader)

    found.append(readers_among(consumer, releases, id))
  }

  found
}

fn readers_among(consumer: Name, releases: Releases, id: FieldId) -> List<Reader> {
  claim every reader: Reader {
    result.has(reader)
      == (reader.consumer == consumer and any release in releases {
        release.version == reader.version and declares(release.contract.reads, id)
      })
  }

  claim result.all_distinct(reader => reader)

  releases
    .filter(release => release.contract.reads.any(read => read.field_id() == id))
    .map(release => Reader { consumer, version: release.version })
}

fn has_field(sends: Sends, id: FieldId) -> Bool {
  claim result == lists(sends, id)

  fields = sends.get(id.message) else return false
  fields.has(id.field)
}

fn fields_sent(running: Fleet) -> List<FieldId> {
  claim every id: FieldId { result.has(id) == is_sent(running, id) }
  claim result.all_distinct(id => id)

  var ids = List<FieldId>()
  for producer, releases in running {
    invariant every id: FieldId {
      ids.has(id) == (is_sent(running, id) and not _rest.has(id.producer))
    }

    ids.append(fields_sent_by_any(producer, releases))
  }

  ids
}

fn fields_sent_by_any(producer: Name, releases: Releases) -> List<FieldId> {
  claim every id: FieldId {
    result.has(id)
      == (id.producer == producer and any release in releases { lists(release.contract.sends, id) })
  }

  claim result.all_distinct(id => id)

  var ids = List<FieldId>()
  for at, release in releases {
    var added = fields_sent_by(producer, release.contract.sends)
    added.retain(id => not releases[..at].any(earlier => has_field(earlier.contract.sends, id)))
    ids.append(added)
  }

  ids
}

fn fields_sent_by(producer: Name, sends: Sends) -> List<FieldId> {
  claim every id: FieldId {
    result.has(id) == (id.producer == producer and lists(sends, id))
  }

  claim result.all_distinct(id => id)

  var ids = List<FieldId>()
  for message, fields in sends {
    invariant every id: FieldId {
      ids.has(id) == (id.producer == producer and lists(sends, id) and not _rest.has(id.message))
    }

    ids.append(fields.keys().map(field => FieldId { producer, message, field }))
  }

  ids
}

fn fields_read(running: Fleet) -> Set<FieldId> {
  claim every id: FieldId { result.has(id) == is_read(running, id) }

  var ids = Set<FieldId>()
  for _, releases in running {
    invariant every id: FieldId {
      ids.has(id) == any consumer, done in running {
        not _rest.has(consumer) and any release in done { declares(release.contract.reads, id) }
      }
    }

    add_fields_read(edit ids, releases)
  }

  ids
}

fn add_fields_read(edit ids: Set<FieldId>, releases: Releases) {
  claim every id: FieldId {
    ids.has(id)
      == ((old ids).has(id) or any release in releases { declares(release.contract.reads, id) })
  }

  for at, release in releases {
    invariant every id: FieldId {
      ids.has(id)
        == ((old ids).has(id) or any done in releases[..at] { declares(done.contract.reads, id) })
    }

    ids.extend(release.contract.reads.map(read => read.field_id()))
  }
}

pub spec fn is_sent(running: Fleet, id: FieldId) -> Bool {
  running.get(id.producer) is some(releases)
    and any release in releases { lists(release.contract.sends, id) }
}

pub spec fn lists(sends: Sends, id: FieldId) -> Bool {
  sends.get(id.message) is some(fields) and fields.has(id.field)
}

pub spec fn is_read(running: Fleet, id: FieldId) -> Bool {
  any _, releases in running {
    any release in releases { declares(release.contract.reads, id) }
  }
}

pub spec fn Reader.reads(self, running: Fleet, id: FieldId) -> Bool {
  running.get(@consumer) is some(releases) and any release in releases {
    release.version == @version and declares(release.contract.reads, id)
  }
}

pub spec fn declares(reads: [Read], id: FieldId) -> Bool {
  any read in reads {
    read.producer == id.producer and read.message == id.message and read.field == id.field
  }
}
