// Alternatives, which facts and statements are both written as: what they mean, what can be wrong
// with them, and which combinations they're true of.

part alternatives_regions, alternatives_proofs

import ./conditions { Condition }
import ./fields { Field, Schema, private_among }
import ./numbering {
  Combination, PrivateField, are_extended, combinations_of_first, top_digit_splits_off,
  with_each_digit,
}

// True if all the conditions of one of the lists hold. Callers know this type as `Statement`.
pub type Alternatives = List<List<Condition>>

// What's wrong with a fact, or with a statement. A statement can only have a `public_field`, an
// `unknown_field` or an `unknown_value`. As in an InputError, a name or a value that the schema
// doesn't have may be a subject's own, so it's given by its position, counted from 0.
pub type FactError =
  | name_of_a_field
  | name_of_another_fact
  | public_field(Text)
  | unknown_field(alternative: Size, condition: Size)
  | unknown_value(alternative: Size, condition: Size, value: Size)
  | always_true
  | never_true

pub FactError is Shown {
  fn text(self) -> Text {
    match self {
      :name_of_a_field => "a field has the same name"
      :name_of_another_fact => "another fact has the same name"
      :public_field(field) => "it tests {field}, which is a public field"
      :unknown_field(alternative, condition) =>
        "the name in alternatives[{alternative}][{condition}] isn't a field"
      :unknown_value(alternative, condition, value) =>
        "alternatives[{alternative}][{condition}].values[{value}] isn't one that the field lists"
      :always_true => "it's true of every combination"
      :never_true => "it's true of no combination"
    }
  }
}

// Where each of a field's values is in its list.
type Positions = Map<Text, Size>

// Checks and evaluates alternatives for one schema. Making one lists every private value, so a
// caller with several facts should keep it for them all.
internal type Evaluator { internal readonly schema: read Schema, positions: List<Positions> }
  claim are_positions_of(@positions, @schema.private_fields)

internal fn Evaluator.new(schema: Schema) -> Evaluator {
  claim result.schema == schema

  Evaluator { schema, positions: schema.private_fields.map(positions_in) }
}

fn positions_in(field: PrivateField) -> Positions {
  claim are_positions_in(result, field)

  var positions = Positions()
  positions.reserve(field.values.size)
  for at, value in field.values { positions[value] = at }
  positions
}

// Returns whether the alternatives are true of each combination, by its number. Only the entries
// for the wanted ones can be relied on. Fails on the first bad condition.
internal fn Evaluator.truth_table(
  self,
  alternatives: Alternatives,
  wanted: [Combination],
) -> List<Bool> fails FactError {
  proved require every each in wanted { each < @schema.combination_count }
  claim succeeds == are_about(alternatives, private_among(@schema.fields))
  claim if fails problem { problem.holds_no_input(@schema.fields) }
  claim if succeeds {
    result.size == @schema.combination_count and every each in wanted {
      result[each] == one_holds(alternatives, @schema.private_fields, each)
    }
  }

  if @bad_condition(alternatives) is some(problem) { fail problem }
  truth_by_regions(alternatives, @schema, @positions, wanted)
}

// Says what's wrong with the first condition that isn't on listed values of a private field.
fn Evaluator.bad_condition(self, alternatives: Alternatives) -> FactError? {
  claim (result is none) == are_about(alternatives, private_among(@schema.fields))
  claim if result is some(problem) { problem.holds_no_input(@schema.fields) }

  for alternative, conditions in alternatives {
    for at, condition in conditions {
      if @schema.field(condition.field) is none { return :unknown_field(alternative, at) }
      place = @schema.private_fields.find_where(field => field.name == condition.field)
        else return :public_field(condition.field)

      if condition.values.find_where(value => not @positions[place].has(value)) is some(value) {
        return :unknown_value(alternative, at, value)
      }

      prove every value in condition.values { @schema.private_fields[place].values.has(value) }
      prove private_among(@schema.fields)[place].name == condition.field
      prove condition.is_about(private_among(@schema.fields))
    }
  }

  none
}

// What alternatives mean, in terms of the names that their author wrote.

internal spec fn are_about(alternatives: Alternatives, fields: [Field]) -> Bool {
  every conditions in alternatives {
    every condition in conditions { condition.is_about(fields) }
  }
}

// All the conditions of some alternative hold.
internal spec fn one_holds(
  alternatives: Alternatives,
  fields: [PrivateField],
  combination: Combination,
) -> Bool {
  any conditions in alternatives {
    every condition in conditions { condition.holds(fields, [], combination) }
  }
}

// Whether the only text that an error holds is the name of one of the schema's fields.
internal spec fn FactError.holds_no_input(self, fields: [Field]) -> Bool {
  if self is :public_field(name) {
    any field in fields { field.name == name }
  }
}
