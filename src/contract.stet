// What one version of a service declares: the fields that it sends, and those that it reads.
import json { Json }

const name_characters =
  ascii_set_where(c => c.is_letter() or c.is_digit() or c is '.' | '_' | '-' | '+')

// The name of a service, a version or a message. It can go in a URL as it is.
pub type Name = Text
  where is_name(it), "must be 1 to 100 letters, digits or ._-+, and start with a letter or digit"

fn is_name(text: Str) -> Bool {
  first = text.get(0) else return false
  text.size <= 100
    and (first.is_letter() or first.is_digit())
    and text.bytes.all(c => name_characters.has(c))
}

// A nested field is named by its path, as in "customer.email" or "items[].price".
pub type FieldName = Text where 1 <= it.size <= 200
pub type Choice = Text where it.size <= 200

// An `object` is one whose contents aren't described.
pub type FieldType = string | integer | number | boolean | object

// A field as its producer sends it.
pub data Shape {
  type: FieldType,
  optional: Bool = false,        // It may be absent or null.
  choices: Set<Choice>? = none,  // It's always one of these.
}
  where choices is none or (type is :string and choices?.size != 0),
    "choices need the type string, and can't be empty"

// A field as a consumer relies on it.
pub data Need {
  producer: Name,
  message: Name,
  field: FieldName,
  type: FieldType,
  optional: Bool = false,        // The consumer copes if it's absent or null.
  handles: Set<Choice>? = none,  // Any other value would break the consumer.
  needs: Set<Choice>? = none,    // Each of these has to remain a possible value.
}
  where type is :string or (handles is none and needs is none),
    "handles and needs are for the type string"

pub type Fields = Map<FieldName, Shape>

pub data Contract { sends: Map<Name, Fields> = Map(), reads: List<Need> = [] }
pub Contract is Json
