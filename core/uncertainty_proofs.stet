// How uncertainty changes as combinations are added.

part of uncertainty

// More combinations never leave a field or a fact less uncertain.
internal proof fn more_is_safer(secrets: Secrets, fewer: [Combination], more: [Combination]) {
  require every combination in fewer { more.has(combination) }
  claim if combinations_are_safe(secrets, fewer) { combinations_are_safe(secrets, more) }

  prove every field in secrets.fields {
    values_left(field, fewer).size <= values_left(field, more).size
  } by {
    more_leaves_more(field, fewer, more)
  }
}

internal proof fn more_leaves_more(field: PrivateField, fewer: [Combination], more: [Combination]) {
  require every one in fewer {
    any other in more { field.position_in(other) == field.position_in(one) }
  }

  claim values_left(field, fewer).size <= values_left(field, more).size

  weaker_filter_keeps_more(
    field.values,
    value => fewer.any(combination => field.value_in(combination) == value),
    value => more.any(combination => field.value_in(combination) == value),
  )
}

internal proof fn same_digits_leave_as_many(
  one: PrivateField,
  other: PrivateField,
  combinations: [Combination],
) {
  require one.values == other.values and one.stride == other.stride
  claim values_left(one, combinations).size == values_left(other, combinations).size

  weaker_filter_keeps_more(
    one.values,
    value => combinations.any(combination => one.value_in(combination) == value),
    value => combinations.any(combination => other.value_in(combination) == value),
  )
  weaker_filter_keeps_more(
    one.values,
    value => combinations.any(combination => other.value_in(combination) == value),
    value => combinations.any(combination => one.value_in(combination) == value),
  )
}

internal proof fn new_value_counts(
  field: PrivateField,
  earlier: [Combination],
  added: Combination,
) {
  claim if every each in earlier { field.position_in(each) != field.position_in(added) } {
    values_left(field, earlier).size < values_left(field, earlier + [added]).size
  }

  weaker_filter_keeps_more(
    field.values,
    value => earlier.any(combination => field.value_in(combination) == value),
    value => (earlier + [added]).any(combination => field.value_in(combination) == value),
  )
}

proof fn weaker_filter_keeps_more(
  values: [Text],
  strong: fn(Text) -> Bool,
  weak: fn(Text) -> Bool,
) {
  require every value in values {
    if strong(value) { weak(value) }
  }

  claim values.filter(strong).size <= values.filter(weak).size
  claim if any value in values { weak(value) and not strong(value) } {
    values.filter(strong).size < values.filter(weak).size
  }
}
