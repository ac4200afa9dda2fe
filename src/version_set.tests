fn rewritten(text: Str) -> Text { json.encode(json.decode<VersionSet>(text)) }

test "one version is written as a string, and several as a list in the order of their bytes" {
  expect rewritten(`"1"`) == `"1"` and rewritten(`["1"]`) == `"1"`
  expect rewritten(`["3","2","10","1"]`) == `["1","10","2","3"]`
  expect rewritten(`["a","B","1.0","1+0"]`) == `["1+0","1.0","B","a"]`
}

test "a list has one to four different versions" {
  text = each(`[]`, `["1","1"]`, `["1","2","1"]`, `["1","2","3","4","5"]`)
  expect rewritten(text) fails json.Error { .. }
}

test "each version is a name" {
  text =
    each(`["1",null]`, `["1",2]`, `[["1"]]`, `["1",""]`, `["a b"]`, `""`, `1`, `{"names":["1"]}`)
  expect rewritten(text) fails json.Error { .. }
}
