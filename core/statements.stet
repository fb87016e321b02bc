// What a recipient has learned elsewhere about the private fields.

import ./conditions { Condition, are_about }
import ./facts { FactError, bad_condition, listed_values }
import ./fields { Schema, private_fields }

// A list of alternatives. It's true if all the conditions of one of them hold.
pub type Statement = List<List<Condition>>

pub type StatementError =
  // The problem is a `public_field`, an `unknown_field` or an `unknown_value`.
  | bad_condition(problem: FactError)
  // Counting it would rule out the subject's true values. Unlike any other error, this one depends
  // on those values, so it isn't for the recipient to see.
  | false_of_subject

pub StatementError is Shown {
  fn text(self) -> Text {
    match self {
      :bad_condition(problem) => "the statement can't be recorded, since {problem}"
      :false_of_subject => "the statement can't be recorded, since it's false of the subject"
    }
  }
}

// Fails on the first condition that isn't on listed values of a private field.
internal fn check_statement(schema: Schema, statement: Statement) fails StatementError {
  claim succeeds == are_about(statement, private_fields(schema.fields))
  claim if fails error {
    error is :bad_condition(problem) and problem.holds_no_input(schema.fields)
  }

  listed = listed_values(schema)
  if bad_condition(statement, schema, listed) is some(problem) { fail :bad_condition(problem) }
}
