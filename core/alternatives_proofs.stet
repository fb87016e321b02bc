// The definitions that the claims in alternatives.stet use, and why those claims hold.

part of alternatives

internal spec fn are_positions_of(positions: [Positions], secrets: [Secret]) -> Bool {
  positions.size == secrets.size
    and every at, secret in secrets { are_positions_in(positions[at], secret) }
}

spec fn are_positions_in(positions: Positions, secret: Secret) -> Bool {
  (every at, value in secret.values { positions.get(value) == at })
    and every value, at in positions { secret.values.get(at) == value }
}

spec fn allows(allowed: Set<Size>?, position: Size) -> Bool {
  if allowed is some(set) { set.has(position) }
}

spec fn is_within_field(allowed: Set<Size>?, secret: Secret) -> Bool {
  if allowed is some(set) {
    every position in set { position < secret.values.size }
  }
}

spec fn is_allowed_by(allowed: Set<Size>?, conditions: [Condition], secret: Secret) -> Bool {
  is_within_field(allowed, secret) and every at, value in secret.values {
    allows(allowed, at) == all_list(conditions, secret.name, value)
  }
}

// Each condition on the field lists the value.
spec fn all_list(conditions: [Condition], field: Str, value: Str) -> Bool {
  every condition in conditions {
    if condition.field == field { condition.values.has(value) }
  }
}

spec fn Region.suits(self, secrets: [Secret]) -> Bool {
  @allowed.size == secrets.size
    and every at, secret in secrets { is_within_field(@allowed[at], secret) }
}

// A combination's values for the first few fields are allowed.
spec fn Region.allows_first(self, count: Int, secrets: [Secret], combination: Combination) -> Bool {
  0 <= count <= secrets.size == @allowed.size
    and every at in 0..count { allows(@allowed[at], secrets[at].position_in(combination)) }
}

// The members are just the allowed combinations of the first few fields.
spec fn Region.are_listed(self, members: [Combination], count: Int, secrets: [Secret]) -> Bool {
  0 <= count <= secrets.size and every each: Combination {
    members.has(each)
      == (each < combinations_of_first(secrets, count) and @allows_first(count, secrets, each))
  }
}

spec fn are_extended(
  longer: [Combination],
  shorter: [Combination],
  digits: [Size],
  stride: Size,
) -> Bool {
  stride > 0 and every each: Combination {
    longer.has(each) == (shorter.has(each % stride) and digits.has(each / stride))
  }
}

proof fn one_more_field_is_listed(
  region: Region,
  schema: Schema,
  at: Int,
  digits: [Size],
  shorter: [Combination],
  longer: [Combination],
) {
  require 0 <= at < schema.secrets.size, region.suits(schema.secrets)
  require region.are_listed(shorter, at, schema.secrets)
  require every digit: Size {
    digits.has(digit)
      == (digit < schema.secrets[at].values.size and allows(region.allowed[at], digit))
  }

  require are_extended(longer, shorter, digits, schema.secrets[at].stride)
  claim region.are_listed(longer, at + 1, schema.secrets)

  (secrets, stride) = (schema.secrets, schema.secrets[at].stride)
  prove every each: Combination {
    longer.has(each)
      == (each < combinations_of_first(secrets, at + 1)
        and region.allows_first(at + 1, secrets, each))
  } by {
    if each < combinations_of_first(secrets, at + 1) {
      top_digit_splits_off(secrets, schema.combination_count, at, each)
      prove secrets[at].position_in(each) == each / stride
      prove region.allows_first(at, secrets, each)
        == region.allows_first(at, secrets, each % stride)
    }
  }
}

proof fn one_more_alternative(
  alternatives: [List<Condition>],
  done: Int,
  secrets: [Secret],
  each: Combination,
) {
  require 0 <= done < alternatives.size
  claim one_holds(alternatives[..done + 1], secrets, each)
    == (one_holds(alternatives[..done], secrets, each)
      or every condition in alternatives[done] { condition.holds(secrets, [], each) })
}

proof fn conditions_go_by_field(conditions: [Condition], schema: Schema, each: Combination) {
  require every condition in conditions { condition.is_about(private_fields(schema.fields)) }
  claim (every condition in conditions { condition.holds(schema.secrets, [], each) })
    == every secret in schema.secrets { all_list(conditions, secret.name, secret.value_in(each)) }

  prove every secret in schema.secrets {
    every other in schema.secrets {
      if secret.name == other.name { secret == other }
    }
  } by {
    secrets_have_distinct_names(schema)
  }
}
