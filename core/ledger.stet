// Answers requests about one subject, and keeps track of what the recipient has learned, from those
// answers or elsewhere.

part ledger_laws

import ./alternatives { Alternatives, FactError, are_about, one_holds }
import ./choice { Answer }
import ./fields { Schema, private_among }
import ./inputs { Input, InputError, are_valid, combination_of, stands_for, values_have_one_number }
import ./knowledge { DifferentPrivateFields, Disclosure, Knowledge, UntrackedFact, can_ask }
import ./moves {
  MoveError, are_numbered_alike, check_move, is_as_strict, moves_keep_subjects,
  stricter_is_no_safer,
}
import ./numbering { Combination }
import ./rules { Table }
import ./statements { Statement, StatementError, truth_table_of }
import ./uncertainty { combinations_are_safe, keeps_fact, more_is_safer, values_left }

// One subject's private values, and what one recipient knows of them. It can't be copied, since an
// answer from a copy would go uncounted in the original.
pub unique type Ledger { subject: Combination, pub readonly knowledge: Knowledge }
  // The true values are always plausible.
  claim @knowledge.plausible.has(@subject)

pub fn Ledger.new(take schema: Schema, private_values: [Input]) -> Ledger fails InputError {
  claim never panics
  claim terminates
  claim succeeds == are_valid(private_values, schema.fields, are_public: false)
  claim if fails problem { problem.holds_no_input(schema.fields) }
  claim if succeeds {
    stands_for(result.subject, schema.private_fields, private_values)
  }

  claim if succeeds { result.knowledge == Knowledge.new(schema) }

  Ledger { subject: combination_of(schema, private_values), knowledge: Knowledge.new(schema) }
}

// Decides a request, which has a value for each public field, and counts the answer as heard, even
// if it's a warning. To find out beforehand whether it could be one, ask `knowledge.forecast`.
pub fn Ledger.answer(edit self, table: Table, request: [Input]) -> Answer
    fails InputError | DifferentPrivateFields | UntrackedFact {
  claim never panics
  claim terminates
  claim @subject == old @subject
  claim if fails { @knowledge == old @knowledge }

  // Each valid request is answered, whoever the subject is and whatever is known by now.
  claim succeeds == can_ask(table, request, @knowledge.schema)

  // The plausible set never grows.
  claim @knowledge.is_within(old @knowledge)

  // The subject's values only pick one entry from a forecast that was made without them.
  claim if succeeds {
    (old @knowledge).forecast(table, request)
      .has(Disclosure { answer: result, knowledge: @knowledge })
  }

  // The answer is never false, and the table reads the subject's values as they were given.
  claim if succeeds {
    table.schema.private_fields == @knowledge.schema.private_fields
  }

  claim if succeeds {
    any at, rule in table.rules {
      table.is_first_match(at, request, @subject) and result.is_true_of(rule)
    }
  }

  // Nothing is given away without a warning, and there's no false alarm.
  claim if succeeds {
    result.is_warning()
      == not combinations_are_safe(@knowledge.schema.secrets(), @knowledge.plausible)
  }

  var forecast = @knowledge.forecast(table, request)
  at = forecast.find_where(each => each.knowledge.plausible.has(@subject))
    else panic("a forecast covers every plausible combination")

  Disclosure { answer, knowledge } = forecast.swap_remove(at)
  @knowledge = knowledge
  answer
}

// Counts something that the recipient has learned elsewhere, even if it exposes a field or a fact.
// Returns the names of all that's now exposed, in a warning's order.
//
// If it's false of the subject, that counts too, and the call fails with those names. Later answers
// depend on which it was, so the recipient has to be taken to know.
pub fn Ledger.record_statement(edit self, statement: Statement) -> List<Text> fails StatementError {
  spec schema = (old @knowledge).schema
  spec is_well_formed = are_about(statement, private_among(schema.fields))
  spec is_so = one_holds(statement, schema.private_fields, old @subject)

  claim never panics
  claim terminates
  claim @subject == old @subject
  claim succeeds == (is_well_formed and is_so)

  // Nothing becomes plausible again. Each valid statement is counted, whatever is known by now, and
  // rules out just what differs from the subject in whether it's true.
  claim @knowledge.is_within(old @knowledge)
  claim if is_well_formed {
    @knowledge.plausible == (old @knowledge).plausible.filter(
      each => one_holds(statement, schema.private_fields, each) == is_so
    )
  } else {
    @knowledge == old @knowledge
  }

  // Nothing is exposed without being reported, and there's no false alarm.
  claim if succeeds { @knowledge.is_reported_by(result) }
  claim if fails error {
    match error {
      :bad_condition(problem) => not is_well_formed and problem.holds_no_input(schema.fields)
      :false_of_subject(names) => is_well_formed and @knowledge.is_reported_by(names)
    }
  }

  truth = truth_table_of(@knowledge.schema, statement, @knowledge.plausible)
  is_true = truth[@subject]
  @knowledge = @knowledge.given(truth, is_true)

  exposed = @knowledge.exposed()
  if not is_true { fail :false_of_subject(exposed) }
  exposed
}

// Goes by a stricter schema from now on, even if that exposes a field or a fact. It may add facts,
// raise minimums and have other public fields. Returns the names of all that's now exposed, in a
// warning's order.
pub fn Ledger.move_to(edit self, take schema: Schema) -> List<Text> fails MoveError {
  claim never panics
  claim terminates
  claim @subject == old @subject
  claim succeeds == is_as_strict(schema, (old @knowledge).schema)
  claim if fails { @knowledge == old @knowledge }

  // The same combinations are plausible, and they stand for the same values.
  claim @knowledge.plausible == (old @knowledge).plausible
  claim are_numbered_alike(@knowledge.schema, (old @knowledge).schema)

  claim if succeeds {
    @knowledge.schema.value == schema and @knowledge.is_reported_by(result)
  }

  check_move(@knowledge.schema, schema)
  @knowledge.move_to(schema)
  @knowledge.exposed()
}
