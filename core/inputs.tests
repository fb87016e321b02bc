import ./fields { Field }

fn schema() -> Schema {
  Schema.new([
    Field.private("ill", ["yes", "no"], keep_plausible: 2),
    Field.public("amount", ["small", "large"]),
    Field.private("income", ["low", "middle", "high"], keep_plausible: 2),
  ])
}

test "private values are read in any order" {
  (ill, income) = (each("yes", "no"), each("low", "middle", "high"))
  combination = combination_of(schema(), [("income", income), ("ill", ill)])
  expect schema().private_fields.map(field => field.value_in(combination)) == [ill, income]
}

test "a subject has one listed value for each private field, and nothing else" {
  expect combination_of(schema(), [("ill", "no")]) fails :missing("income")
  expect combination_of(schema(), [("ill", "no"), ("ill", "yes")]) fails :given_twice("ill")
  expect combination_of(schema(), [("ill", "low")]) fails :unknown_value("ill")
  expect combination_of(schema(), [("amount", "small")]) fails :not_a_private_field("amount")
  expect combination_of(schema(), [("age", "old")]) fails :unknown_field(0)
}

test "a request has one listed value for each public field, and nothing else" {
  check_request(schema(), [("amount", "small")])
  expect check_request(schema(), []) fails :missing("amount")
  expect check_request(schema(), [("amount", "huge")]) fails :unknown_value("amount")
  expect check_request(schema(), [("ill", "no")]) fails :not_a_public_field("ill")
  expect check_request(schema(), [("amount", "small"), ("age", "old")]) fails :unknown_field(1)
}

test "the message for a bad input names its field, and none of the values" {
  expect message([("ill", "cancer")]) == "the value for ill isn't one that the field lists"
  expect message([("ill", "yes"), ("ill", "yes")]) == "ill is given twice"
  expect message([("ill", "yes")]) == "income has no value"
  expect message([("amount", "small")]) == "amount isn't a private field"
}

test "a value that's given in place of its field's name isn't shown" {
  expect message([("ill", "no"), ("middle", "income")]) == "the name in inputs[1] isn't a field"
}

fn message(values: [Input]) -> Text {
  _ = combination_of(schema(), values) catch problem { return "{problem}" }
  "accepted"
}
