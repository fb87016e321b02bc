import ./fields { Field, Schema }

// The combinations are ill and well on a low income, then on a middle one, then on a high one.
fn secrets() -> List<Secret> {
  Schema.new([
    Field.private("ill", ["yes", "no"], keep_plausible: 2),
    Field.private("income", ["low", "middle", "high"], keep_plausible: 2),
  ]).secrets
}

test "a value is listed once, in the field's order, if any combination has it" {
  expect plausible_values(secrets()[1], [5, 0, 4]) == ["low", "high"]
  expect plausible_values(secrets()[1], []).is_empty()
}

test "each field is measured by its own values, and not by the number of combinations" {
  expect exposed_fields(secrets(), [0, 2, 4]) == ["ill"]
  expect exposed_fields(secrets(), [2, 3]) == ["income"]
  expect exposed_fields(secrets(), [3]) == ["ill", "income"]
  expect exposed_fields(secrets(), [0, 3]).is_empty()
}
