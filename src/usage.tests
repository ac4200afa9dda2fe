import ./test_helpers/samples { release }

test "a field is sent or read if any version sends or reads it" {
  var running = Fleet()
  running["orders"] = [
    release("1", sends: ["id", "fax", "note"]),
    release("2", sends: ["email", "note", "fax", "id"]),
  ]
  running["billing"] = [
    release("1", reads: ["orders.id"]),
    release("2", reads: ["orders.id", "orders.fax"]),
  ]
  expect unused(running, [running]).map(id => id.field) == ["note", "email"]

  id = FieldId { producer: "orders", message: "M", field: "id" }
  expect readers(running, id) is some(found) and found.map(reader => reader.version) == ["1", "2"]
  expect readers(running, FieldId { ..id, field: "email" }) is some([])
}
