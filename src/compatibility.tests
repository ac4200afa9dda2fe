import json

// Both are given as the JSON after `"type":`.
fn judge(sent: Str, wanted: Str) -> Problem? {
  field = `{"producer":"orders","message":"Order","field":"status","type":`
  mismatch(json.decode<Shape>(`{"type":` + sent + "}"), json.decode<Read>(field + wanted + "}"))
}

test "an integer is a number, but no other type stands in for another" {
  expect judge(`"integer"`, `"number"`) is none
  expect judge(`"number"`, `"integer"`) == :wrong_type(:number)
  expect judge(`"integer"`, `"string"`) == :wrong_type(:integer)
}

test "an optional field needs a consumer that copes without it" {
  expect judge(`"string","optional":true`, `"string"`) == :may_be_absent
  expect judge(`"string","optional":true`, `"string","optional":true`) is none
  expect judge(`"string"`, `"string","optional":true`) is none
}

test "a new choice breaks only a consumer that lists what it handles" {
  sent = `"string","choices":["new","paid"]`
  expect judge(sent, `"string"`) is none
  expect judge(sent, `"string","handles":["paid","lost","new"]`) is none
  expect judge(sent, `"string","handles":["new"]`) == :unhandled_choice("paid")
  expect judge(`"string"`, `"string","handles":["new"]`) == :any_text
}

test "a dropped choice breaks only a consumer that needs it" {
  sent = `"string","choices":["new"]`
  expect judge(sent, `"string","needs":["new"]`) is none
  expect judge(sent, `"string","needs":["new","paid"]`) == :missing_choice("paid")
  expect judge(`"string"`, `"string","needs":["paid"]`) is none
}
