// What a recipient has learned elsewhere about the private fields.

import ./alternatives { Alternatives, Evaluator, FactError, are_about, one_holds }
import ./fields { Schema, private_among }
import ./numbering { Combination }

// A list of alternatives, each a list of conditions. It's true if all the conditions of one hold.
pub type Statement = Alternatives

pub type StatementError =
  // The statement is refused, and changes nothing. The problem is a `public_field`, an
  // `unknown_field` or an `unknown_value`.
  | bad_condition(problem: FactError)
  // The statement has been counted as false, and these are the names of all that's now exposed.
  // Unlike any other error, this one depends on the subject's values.
  | false_of_subject(exposed: List<Text>)

pub StatementError is Shown {
  fn text(self) -> Text {
    match self {
      :bad_condition(problem) => "the statement can't be recorded, since {problem}"
      :false_of_subject(_) => "the statement is false of the subject, and has been counted as false"
    }
  }
}

// Returns whether a statement is true of each plausible combination, by its number. Fails on the
// first condition that isn't on listed values of a private field.
internal fn truth_table_of(
  schema: Schema,
  statement: Statement,
  plausible: [Combination],
) -> List<Bool> fails StatementError {
  proved require every each in plausible { each < schema.combination_count }
  claim succeeds == are_about(statement, private_among(schema.fields))
  claim if fails error {
    error is :bad_condition(problem) and problem.holds_no_input(schema.fields)
  }

  claim if succeeds {
    result.size == schema.combination_count and every each in plausible {
      result[each] == one_holds(statement, schema.private_fields, each)
    }
  }

  Evaluator.new(schema).truth_table(statement, plausible) catch problem {
    fail :bad_condition(problem)
  }
}
