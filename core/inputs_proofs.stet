// Why a subject's values settle their combination.

part of inputs

// Only one combination stands for a subject's values.
internal proof fn values_have_one_number(
  schema: Schema,
  values: [Input],
  one: Combination,
  other: Combination,
) {
  require one < schema.combination_count and other < schema.combination_count
  require values.all_distinct(input => input.0) and stands_for(other, schema.private_fields, values)
  claim stands_for(one, schema.private_fields, values) == (one == other)

  if stands_for(one, schema.private_fields, values) {
    prove every field in schema.private_fields {
      field.position_in(one) == field.position_in(other)
    }

    digits_settle_a_number(
      schema.private_fields, schema.combination_count, schema.private_fields.size, one, other,
    )
  }
}
