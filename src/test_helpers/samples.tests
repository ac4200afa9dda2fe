// Short ways to write contracts in tests.
//
// A field that's sent is written as its name, and one that's read as "producer.name". It's a string
// unless a type follows, as in "total:number". Any other JSON members come after a space, as in
// `fax "optional":true`.
import json
import ../contract { Contract }
import ../fleet { Release }

// All the fields are in one message. The JSON has no spaces, and no defaults written out.
pub fn contract_json(sends: [Text] = [], reads: [Text] = [], message: Str = "M") -> Text {
  var parts = List<Text>()
  if not sends.is_empty() {
    fields = sends.map(field => sent_json(field)).join(",")
    parts.push(`"sends":{"` + message + `":{` + fields + "}}")
  }

  if not reads.is_empty() {
    parts.push(`"reads":[` + reads.map(field => read_json(field, message)).join(",") + "]")
  }

  "\{" + parts.join(",") + "}"
}

fn sent_json(field: Str) -> Text {
  (name, members) = name_and_members(field)
  `"` + name + `":{` + members + "}"
}

pub fn read_json(field: Str, message: Str = "M") -> Text {
  (path, members) = name_and_members(field)
  (producer, some(name)) = path.cut('.') else panic("a read names its producer")
  "\{\"producer\":\"{producer}\",\"message\":\"{message}\",\"field\":\"{name}\",{members}}"
}

fn name_and_members(field: Str) -> (Text, Text) {
  (head, others) = field.cut(' ')
  (name, type) = head.cut(':')
  var members = `"type":"` + (type else "string") + `"`
  if others is some(text) { members += "," + text }
  (name, members)
}

pub fn contract_of(sends: [Text] = [], reads: [Text] = []) -> Contract {
  json.try_decode<Contract>(contract_json(sends, reads)) else panic("that isn't a valid contract")
}

pub fn release(version: Str, sends: [Text] = [], reads: [Text] = []) -> Release {
  Release { version, contract: Frozen.of(contract_of(sends, reads)) }
}
