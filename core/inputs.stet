// Reads the values that a caller gives for a request's public fields or a subject's private ones.

import ./fields { Combination, Field, PrivateField, Schema, combinations_of_first, is_numbered }

// A field's name, and its value.
pub type Input = (Text, Text)

// No case holds a value, which may be private and could reach a log. A name that the schema doesn't
// have may be a misplaced value, so it's given by its position in the inputs, counted from 0.
pub type InputError =
  | unknown_field(position: Size)
  | not_a_public_field(Text)
  | not_a_private_field(Text)
  | unknown_value(Text)
  | given_twice(Text)
  | missing(Text)

pub InputError is Shown {
  fn text(self) -> Text {
    match self {
      :unknown_field(position) => "the name in inputs[{position}] isn't a field"
      :not_a_public_field(name) => "{name} isn't a public field"
      :not_a_private_field(name) => "{name} isn't a private field"
      :unknown_value(name) => "the value for {name} isn't one that the field lists"
      :given_twice(name) => "{name} is given twice"
      :missing(name) => "{name} has no value"
    }
  }
}

// Fails unless a request gives one listed value for each public field, and nothing else.
internal fn check_request(schema: Schema, request: [Input]) fails InputError {
  claim succeeds == are_valid(request, schema.fields, are_public: true)

  check_inputs(schema, request, are_public: true)
}

// Returns the number of the combination that has these private values.
internal fn combination_of(schema: Schema, values: [Input]) -> Combination fails InputError {
  claim succeeds == are_valid(values, schema.fields, are_public: false)
  claim if fails problem { problem.holds_no_input(schema.fields) }
  claim if succeeds {
    result < schema.combination_count and stands_for(result, schema.private_fields, values)
  }

  check_inputs(schema, values, are_public: false)

  var combination: Combination = 0
  for at, field in schema.private_fields {
    invariant combination < combinations_of_first(schema.private_fields, at)
    invariant stands_for(combination, schema.private_fields[..at], values)

    position = field.values.find_where(value => values.has((field.name, value)))
      else panic("each private field was checked to have a listed value")

    prove every earlier in 0..at {
      digit(combination + position * field.stride, schema.private_fields[earlier])
        == digit(combination, schema.private_fields[earlier])
    } by {
      higher_digits_are_ignored(
        schema.private_fields, schema.combination_count, earlier, at, combination, position,
      )
    }

    prove digit(combination + position * field.stride, field) == position
    combination += position * field.stride
  }

  combination
}

fn check_inputs(schema: Schema, inputs: [Input], are_public: Bool) fails InputError {
  claim succeeds == are_valid(inputs, schema.fields, are_public)
  claim if fails problem { problem.holds_no_input(schema.fields) }

  var given = Set<Text>()
  for done, (name, value) in inputs {
    // `given` holds just the names so far, so a name that's already there has been given twice.
    invariant every each in given {
      any earlier in 0..done { inputs[earlier].0 == each }
    }

    invariant every earlier in 0..done { given.has(inputs[earlier].0) }

    field = schema.field(name) else fail :unknown_field(done)
    if are_public and field.privacy is not :public { fail :not_a_public_field(name) }
    if not are_public and field.privacy is :public { fail :not_a_private_field(name) }
    if not field.values.has(value) { fail :unknown_value(name) }
    if not given.add(name) { fail :given_twice(name) }
  }

  for field in schema.fields {
    if (field.privacy is :public) == are_public and not given.has(field.name) {
      fail :missing(field.name)
    }
  }
}

// Whether the inputs give one listed value for each public field, or else for each private one, and
// nothing more.
internal spec fn are_valid(inputs: [Input], fields: [Field], are_public: Bool) -> Bool {
  inputs.all_distinct(input => input.0)
    and (every input in inputs {
      any field in fields {
        field.name == input.0
          and (field.privacy is :public) == are_public
          and field.values.has(input.1)
      }
    })
    and every field in fields {
      if (field.privacy is :public) == are_public {
        any input in inputs { input.0 == field.name }
      }
    }
}

// Whether the only text that an error holds is the name of one of the schema's fields.
internal spec fn InputError.holds_no_input(self, fields: [Field]) -> Bool {
  match self {
    :unknown_field(_) => true
    :not_a_public_field(name)
      | :not_a_private_field(name)
      | :unknown_value(name)
      | :given_twice(name)
      | :missing(name) => any field in fields { field.name == name }
  }
}

// Whether a combination has, for each private field, the value that was given for it.
internal spec fn stands_for(
  combination: Combination,
  fields: [PrivateField],
  values: [Input],
) -> Bool {
  every field in fields {
    values.has((field.name, field.values[field.position_in(combination)]))
  }
}

spec fn digit(number: Int, field: PrivateField) -> Int { number / field.stride % field.values.size }

// Only one combination stands for a subject's values.
internal proof fn values_have_one_number(
  schema: Schema,
  values: [Input],
  one: Combination,
  other: Combination,
) {
  require one < schema.combination_count and other < schema.combination_count
  require values.all_distinct(input => input.0) and stands_for(other, schema.private_fields, values)
  claim stands_for(one, schema.private_fields, values) == (one == other)

  if stands_for(one, schema.private_fields, values) {
    prove every field in schema.private_fields {
      field.position_in(one) == field.position_in(other)
    }

    digits_settle_a_number(
      schema.private_fields, schema.combination_count, schema.private_fields.size, one, other,
    )
  }
}

proof fn digits_settle_a_number(
  fields: [PrivateField],
  count: Int,
  places: Int,
  one: Int,
  other: Int,
) {
  require is_numbered(fields, count), 0 <= places <= fields.size
  require 0 <= one < combinations_of_first(fields, places)
  require 0 <= other < combinations_of_first(fields, places)
  require every at in 0..places { digit(one, fields[at]) == digit(other, fields[at]) }
  claim one == other
  decreases places

  if places > 0 {
    stride = fields[places - 1].stride
    top_digit_splits_off(fields, count, places - 1, one)
    top_digit_splits_off(fields, count, places - 1, other)
    digits_settle_a_number(fields, count, places - 1, one % stride, other % stride)
  }
}

// A number is its highest digit's share, plus a remainder that has all of its other digits.
internal proof fn top_digit_splits_off(fields: [PrivateField], count: Int, top: Int, number: Int) {
  require is_numbered(fields, count), 0 <= top < fields.size
  require 0 <= number < combinations_of_first(fields, top + 1)

  spec (stride, rest) = (fields[top].stride, number % fields[top].stride)
  claim number == rest + digit(number, fields[top]) * stride
  claim every at in 0..top { digit(rest, fields[at]) == digit(number, fields[at]) }

  prove every at in 0..top { digit(rest, fields[at]) == digit(number, fields[at]) } by {
    higher_digits_are_ignored(fields, count, at, top, rest, number / stride)
  }
}

internal proof fn higher_digits_are_ignored(
  fields: [PrivateField],
  count: Int,
  low: Int,
  high: Int,
  number: Int,
  added: Int,
) {
  require is_numbered(fields, count), 0 <= low < high < fields.size, number >= 0, added >= 0
  claim digit(number + added * fields[high].stride, fields[low]) == digit(number, fields[low])
  decreases high

  below = fields[high - 1]
  carried = added * below.values.size
  if low < high - 1 {
    higher_digits_are_ignored(fields, count, low, high - 1, number, carried)
  } else {
    prove (number + carried * below.stride) / below.stride == number / below.stride + carried
    multiples_leave_no_remainder(number / below.stride, added, below.values.size)
  }
}

proof fn multiples_leave_no_remainder(number: Int, times: Int, divisor: Int) {
  require number >= 0, times >= 0, divisor > 0
  claim (number + times * divisor) % divisor == number % divisor
}
