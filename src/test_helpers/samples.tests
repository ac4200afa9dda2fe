// Short ways to write releases in tests. Every field is a string in a message called Event.
import ../contract { Contract, FieldName, Need, Shape }
import ../fleet { Release }

// `reads` are written as "producer.field".
pub fn contract_of(sends: [Str] = [], reads: [Str] = []) -> Contract {
  var fields = Map<FieldName, Shape>()
  for field in sends { fields[field] = Shape { type: :string } }
  needs = reads.map(path => {
    (producer, field) = path.cut('.')
    Need { producer, message: "Event", field: field else panic("no field"), type: :string }
  })

  Contract { sends: Map.of_pairs([("Event", fields)]), reads: needs }
}

pub fn release(version: Str, sends: [Str] = [], reads: [Str] = []) -> Release {
  Release { version, contract: Frozen.of(contract_of(sends, reads)) }
}
