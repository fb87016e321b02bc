// The definitions that the claims about positions and regions use, and why those claims hold.

part of alternatives

spec fn are_positions_of(positions: [Positions], fields: [PrivateField]) -> Bool {
  positions.size == fields.size
    and every at, field in fields { are_positions_in(positions[at], field) }
}

spec fn are_positions_in(positions: Positions, field: PrivateField) -> Bool {
  (every at, value in field.values { positions.get(value) == at })
    and every value, at in positions { field.values.get(at) == value }
}

spec fn allows(allowed: Set<Size>?, position: Size) -> Bool {
  if allowed is some(set) { set.has(position) }
}

spec fn is_within_field(allowed: Set<Size>?, field: PrivateField) -> Bool {
  if allowed is some(set) {
    every position in set { position < field.values.size }
  }
}

spec fn is_allowed_by(allowed: Set<Size>?, conditions: [Condition], field: PrivateField) -> Bool {
  is_within_field(allowed, field) and every at, value in field.values {
    allows(allowed, at) == all_list(conditions, field.name, value)
  }
}

// Each condition on the field lists the value.
spec fn all_list(conditions: [Condition], field: Str, value: Str) -> Bool {
  every condition in conditions {
    if condition.field == field { condition.values.has(value) }
  }
}

spec fn Region.suits(self, fields: [PrivateField]) -> Bool {
  @allowed.size == fields.size
    and every at, field in fields { is_within_field(@allowed[at], field) }
}

// A combination's values for the first few fields are allowed.
spec fn Region.allows_first(
  self,
  count: Int,
  fields: [PrivateField],
  combination: Combination,
) -> Bool {
  0 <= count <= fields.size == @allowed.size
    and every at in 0..count { allows(@allowed[at], fields[at].position_in(combination)) }
}

// The members are just the allowed combinations of the first few fields.
spec fn Region.are_listed(
  self,
  members: [Combination],
  count: Int,
  fields: [PrivateField],
) -> Bool {
  0 <= count <= fields.size and every each: Combination {
    members.has(each)
      == (each < combinations_of_first(fields, count) and @allows_first(count, fields, each))
  }
}

proof fn one_more_field_is_listed(
  region: Region,
  schema: Schema,
  at: Int,
  digits: [Size],
  shorter: [Combination],
  longer: [Combination],
) {
  require 0 <= at < schema.private_fields.size, region.suits(schema.private_fields)
  require region.are_listed(shorter, at, schema.private_fields)
  require every digit: Size {
    digits.has(digit)
      == (digit < schema.private_fields[at].values.size and allows(region.allowed[at], digit))
  }

  require are_extended(longer, shorter, digits, schema.private_fields[at].stride)
  claim region.are_listed(longer, at + 1, schema.private_fields)

  (fields, stride) = (schema.private_fields, schema.private_fields[at].stride)
  prove every each: Combination {
    longer.has(each)
      == (each < combinations_of_first(fields, at + 1)
        and region.allows_first(at + 1, fields, each))
  } by {
    if each < combinations_of_first(fields, at + 1) {
      top_digit_splits_off(fields, schema.combination_count, at, each)
      prove fields[at].position_in(each) == each / stride
      prove region.allows_first(at, fields, each) == region.allows_first(at, fields, each % stride)
    }
  }
}

proof fn one_more_alternative(
  alternatives: Alternatives,
  done: Int,
  fields: [PrivateField],
  each: Combination,
) {
  require 0 <= done < alternatives.size
  claim one_holds(alternatives[..done + 1], fields, each)
    == (one_holds(alternatives[..done], fields, each)
      or every condition in alternatives[done] { condition.holds(fields, [], each) })
}

proof fn conditions_go_by_field(conditions: [Condition], schema: Schema, each: Combination) {
  require every condition in conditions { condition.is_about(private_among(schema.fields)) }
  claim (every condition in conditions { condition.holds(schema.private_fields, [], each) })
    == every field in schema.private_fields {
      all_list(conditions, field.name, field.value_in(each))
    }

  prove every field in schema.private_fields {
    every other in schema.private_fields {
      if field.name == other.name { field == other }
    }
  }
}
