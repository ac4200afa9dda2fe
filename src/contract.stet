// What one version of a service declares: the fields that it sends, and those that it reads.
import json { Json }

const name_characters =
  ascii_set_where(c => c.is_letter() or c.is_digit() or c is '.' | '_' | '-' | '+')

// The name of a service, a version or a message. It can go in a URL's path as it is.
pub type Name = Text
  where is_name(it), "must be 1 to 100 letters, digits or ._-+, and start with a letter or digit"

fn is_name(text: Str) -> Bool {
  first = text.get(0) else return false
  text.size <= 100
    and (first.is_letter() or first.is_digit())
    and text.bytes.all(c => name_characters.has(c))
}

// A nested field is named by its path, as in "customer.email" or "items[].price".
pub type FieldName = Text where 1 <= it.size <= 200
pub type Choice = Text where it.size <= 200

// An `object` is one whose contents aren't described.
pub type FieldType = string | integer | number | boolean | object

// A field as its producer sends it.
pub data Shape {
  type: FieldType,
  optional: Bool = false,        // It may be absent or null.
  choices: Set<Choice>? = none,  // It's always one of these.
}
  where choices is none or (type is :string and choices?.size != 0),
    "choices need the type string, and can't be empty"

// A field as a consumer reads it.
pub data Read {
  producer: Name,
  message: Name,
  field: FieldName,
  type: FieldType,
  optional: Bool = false,        // The consumer copes if it's absent or null.
  handles: Set<Choice>? = none,  // Any other value would break the consumer.
  needs: Set<Choice>? = none,    // Each of these has to remain a possible value.
}
  where type is :string or (handles is none and needs is none),
    "handles and needs are for the type string"

// The same field, whichever version sends or reads it.
pub data FieldId { producer: Name, message: Name, field: FieldName }

pub fn Read.field_id(self) -> FieldId {
  FieldId { producer: @producer, message: @message, field: @field }
}

// If "customer" could be listed beside "customer.email", it might count as unused while a consumer
// reads part of it.
pub type Fields = Map<FieldName, Shape>
  where has_only_leaves(it), "can't list a field as well as one that's inside it"

fn has_only_leaves(fields: Map<FieldName, Shape>) -> Bool {
  for path, _ in fields {
    for at, byte in path.bytes {
      if byte is '.' | '[' and fields.has(path[..at]) { return false }
    }
  }

  true
}

const max_fields = 1_000

pub type Sends = Map<Name, Fields>
  where it.values().sum(fields => fields.size) <= max_fields, "can have at most 1,000 fields"

pub type Reads = List<Read>
  where it.size <= max_fields and Set.of(it.map(read => read.field_id())).size == it.size,
    "can have at most 1,000 fields, each listed once"

pub proof fn each_field_is_read_once(reads: Reads) {
  claim reads.all_distinct(read => read.field_id())
}

pub data Contract { sends: Sends = Map(), reads: Reads = [] }
pub Contract is Json
pub Shape is Json
pub Read is Json

// The limit on a contract's JSON, both as it's sent and as it's shown.
pub const max_contract_bytes = 320 << 10

// A contract is shown with its defaults written out, so that may take more than was sent.
pub fn Contract.can_be_sent_as_shown(self) -> Bool { json.encode(self).size <= max_contract_bytes }

// Unlike `==`, this ignores the order of the reads, which means nothing.
pub fn Contract.declares_the_same(self, other: Contract) -> Bool {
  @sends == other.sends and by_field(@reads) == by_field(other.reads)
}

fn by_field(reads: Reads) -> Map<FieldId, Read> { Map.of(reads, read => (read.field_id(), read)) }
