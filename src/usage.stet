// Who reads a field, and which fields nobody reads.
import ./contract { FieldId, Name, Need, Sends }
import ./fleet { Fleet }

// The fields that `producers` send, and that no consumer in any of `fleets` declares.
pub fn unused(producers: Fleet, fleets: [Fleet]) -> List<FieldId> {
  claim every id: FieldId {
    result.has(id) == (is_sent(producers, id) and not any each in fleets { is_read(each, id) })
  }

  claim result.all_distinct(id => id)

  declared = fleets.map(fields_read)
  var ids = fields_sent(producers)
  ids.retain(id => not declared.any(each => each.has(id)))
  ids
}

// The running consumers that declare a field, or none if nothing that runs sends it. Otherwise a
// misspelled field would seem to have no readers.
pub fn readers(running: Fleet, id: FieldId) -> List<Name>? {
  claim (result is not none) == is_sent(running, id)
  claim if result is some(found) {
    every service: Name {
      found.has(service)
        == (running.get(service) is some(release) and declares(release.contract.reads, id))
    }
  }

  claim if result is some(found) { found.all_distinct(service => service) }

  producer = try running.get(id.producer)
  fields = try producer.contract.sends.get(id.message)
  if not fields.has(id.field) { return none }

  running.keys()
    .filter(service => running[service].contract.reads.any(need => need.field_id() == id))
}

fn fields_sent(running: Fleet) -> List<FieldId> {
  claim every id: FieldId { result.has(id) == is_sent(running, id) }
  claim result.all_distinct(id => id)

  var ids = List<FieldId>()
  for producer, release in running {
    invariant every id: FieldId {
      ids.has(id) == (is_sent(running, id) and not _rest.has(id.producer))
    }

    ids.append(fields_sent_by(producer, release.contract.sends))
  }

  ids
}

fn fields_sent_by(producer: Name, sends: Sends) -> List<FieldId> {
  claim every id: FieldId {
    result.has(id) == (id.producer == producer and lists(sends, id))
  }

  claim result.all_distinct(id => id)

  var ids = List<FieldId>()
  for message, fields in sends {
    invariant every id: FieldId {
      ids.has(id) == (id.producer == producer and lists(sends, id) and not _rest.has(id.message))
    }

    ids.append(fields.keys().map(field => FieldId { producer, message, field }))
  }

  ids
}

fn fields_read(running: Fleet) -> Set<FieldId> {
  claim every id: FieldId { result.has(id) == is_read(running, id) }

  var ids = Set<FieldId>()
  for _, release in running {
    invariant every id: FieldId {
      ids.has(id) == any consumer, done in running {
        not _rest.has(consumer) and declares(done.contract.reads, id)
      }
    }

    ids.extend(release.contract.reads.map(need => need.field_id()))
  }

  ids
}

pub spec fn is_sent(running: Fleet, id: FieldId) -> Bool {
  running.get(id.producer) is some(release) and lists(release.contract.sends, id)
}

pub spec fn lists(sends: Sends, id: FieldId) -> Bool {
  sends.get(id.message) is some(fields) and fields.has(id.field)
}

pub spec fn is_read(running: Fleet, id: FieldId) -> Bool {
  any _, release in running { declares(release.contract.reads, id) }
}

pub spec fn declares(reads: [Need], id: FieldId) -> Bool {
  any need in reads {
    need.producer == id.producer and need.message == id.message and need.field == id.field
  }
}
