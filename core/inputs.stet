// Reads the values that a caller gives for a request's public fields or a subject's private ones.

part inputs_proofs

import ./fields { Field, Schema, private_among }
import ./numbering {
  Combination, PrivateField, combinations_of_first, digits_settle_a_number, with_digit,
}

// A field's name, and its value.
pub type Input = (Text, Text)

// No case holds a value, which may be private and could reach a log. A name that the schema doesn't
// have may be a misplaced value, so it's given by its position in the inputs, counted from 0.
pub type InputError =
  | unknown_field(position: Size)
  | not_a_public_field(Text)
  | not_a_private_field(Text)
  | unknown_value(Text)
  | given_twice(Text)
  | missing(Text)

pub InputError is Shown {
  fn text(self) -> Text {
    match self {
      :unknown_field(position) => "the name in inputs[{position}] isn't a field"
      :not_a_public_field(name) => "{name} isn't a public field"
      :not_a_private_field(name) => "{name} isn't a private field"
      :unknown_value(name) => "the value for {name} isn't one that the field lists"
      :given_twice(name) => "{name} is given twice"
      :missing(name) => "{name} has no value"
    }
  }
}

// Fails unless a request gives one listed value for each public field, and nothing else.
internal fn check_request(schema: Schema, request: [Input]) fails InputError {
  claim succeeds == are_valid(request, schema.fields, are_public: true)

  check_inputs(schema, request, are_public: true)
}

// Returns the number of the combination that has these private values.
internal fn combination_of(schema: Schema, values: [Input]) -> Combination fails InputError {
  claim succeeds == are_valid(values, schema.fields, are_public: false)
  claim if fails problem { problem.holds_no_input(schema.fields) }
  claim if succeeds {
    result < schema.combination_count and stands_for(result, schema.private_fields, values)
  }

  check_inputs(schema, values, are_public: false)

  var combination: Combination = 0
  for at, field in schema.private_fields {
    // The combination so far has a digit for each earlier field, and it's the given value's.
    invariant combination < combinations_of_first(schema.private_fields, at)
    invariant stands_for(combination, schema.private_fields[..at], values)

    prove private_among(schema.fields)[at].name == field.name
    position = field.values.find_where(value => values.has((field.name, value)))
      else panic("each private field was checked to have a listed value")

    combination = with_digit(combination, position, schema.private_fields, at)
  }

  combination
}

fn check_inputs(schema: Schema, inputs: [Input], are_public: Bool) fails InputError {
  claim succeeds == are_valid(inputs, schema.fields, are_public)
  claim if fails problem { problem.holds_no_input(schema.fields) }

  var given = Set<Text>()
  for done, (name, value) in inputs {
    // `given` holds just the names so far, so a name that's already there has been given twice.
    invariant every each in given {
      any earlier in 0..done { inputs[earlier].0 == each }
    }

    invariant every earlier in 0..done { given.has(inputs[earlier].0) }

    field = schema.field(name) else fail :unknown_field(done)
    if are_public and field.privacy is not :public { fail :not_a_public_field(name) }
    if not are_public and field.privacy is :public { fail :not_a_private_field(name) }
    if not field.values.has(value) { fail :unknown_value(name) }
    if not given.add(name) { fail :given_twice(name) }
  }

  for field in schema.fields {
    if (field.privacy is :public) == are_public and not given.has(field.name) {
      fail :missing(field.name)
    }
  }
}

// Whether the inputs give one listed value for each public field, or else for each private one, and
// nothing more.
internal spec fn are_valid(inputs: [Input], fields: [Field], are_public: Bool) -> Bool {
  inputs.all_distinct(input => input.0)
    and (every input in inputs {
      any field in fields {
        field.name == input.0
          and (field.privacy is :public) == are_public
          and field.values.has(input.1)
      }
    })
    and every field in fields {
      if (field.privacy is :public) == are_public {
        any input in inputs { input.0 == field.name }
      }
    }
}

// Whether the only text that an error holds is the name of one of the schema's fields.
internal spec fn InputError.holds_no_input(self, fields: [Field]) -> Bool {
  match self {
    :unknown_field(_) => true
    :not_a_public_field(name)
      | :not_a_private_field(name)
      | :unknown_value(name)
      | :given_twice(name)
      | :missing(name) => any field in fields { field.name == name }
  }
}

// Whether a combination has, for each private field, the value that was given for it.
internal spec fn stands_for(
  combination: Combination,
  fields: [PrivateField],
  values: [Input],
) -> Bool {
  every field in fields {
    values.has((field.name, field.values[field.position_in(combination)]))
  }
}
