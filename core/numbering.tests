import ./fields { Field, Schema }

test "each combination of private values has one number" {
  schema = Schema.new([
    Field.private("ill", ["yes", "no"], keep_plausible: 2),
    Field.public("amount", ["small", "large"]),
    Field.private("income", ["low", "middle", "high"], keep_plausible: 2),
  ])

  combinations = List.filled_by(schema.combination_count, combination => {
    schema.private_fields.map(field => field.value_in(combination)).join(" ")
  })

  expect combinations == ["yes low", "no low", "yes middle", "no middle", "yes high", "no high"]
}
