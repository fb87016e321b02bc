// Worked cases of counting what a recipient has learned elsewhere, through the calls that a user
// has.

import giveaway {
  Condition, FactError, FactStatus, Field, Ledger, Schema, Statement, StatementError, Table,
}
import /fixtures/building { approval, approved, refusal, refused }
import /fixtures/credit {
  bad_credit, credit_table, ledger_with, record_field, record_is, records, records_left,
}

test "a value that the recipient has ruled out is no longer cover" {
  var uninformed = ledger_with([]), informed = ledger_with([])
  expect uninformed.answer(credit_table(), []) == refused(:full("serious arrears"))

  not_default: List<Text> = ["excellent", "clean", "thin", "late", "bankrupt"]
  expect informed.record_statement([[record_is(not_default)]]) == []
  expect records_left(informed) == not_default
  expect informed.answer(credit_table(), []) == refused(:general("credit history"))
  expect records_left(informed) == ["thin", "late", "bankrupt"]
}

test "a fact's status and a forecast start from what a statement leaves" {
  var ledger = ledger_with([bad_credit()])
  expect ledger.record_statement([[record_is(["excellent", "clean", "default", "bankrupt"])]]) == []
  expect ledger.knowledge.fact("bad credit") == FactStatus { certainty: :open, true_of: 2 }
  expect ledger.knowledge.combination_count() == 4

  forecast = ledger.knowledge.forecast(credit_table(), [])
  expect forecast.map(entry => (entry.answer, entry.knowledge.combination_count()))
    == [(refused(:tells_too_much(["bad credit"])), 2), (approved(:full("passed")), 2)]
}

test "a statement adds to earlier answers, and counts even if it exposes something" {
  var ledger = ledger_with([bad_credit()])
  expect ledger.answer(credit_table(), []) == refused(:general("credit history"))

  expect ledger.record_statement([[record_is(["clean", "default", "bankrupt"])]]) == ["bad credit"]
  expect records_left(ledger) == ["default", "bankrupt"]
  expect ledger.knowledge.fact("bad credit") == FactStatus { certainty: :known_true, true_of: 2 }

  expect ledger.record_statement([[record_is(["thin", "bankrupt"])]]) == ["record", "bad credit"]
  expect records_left(ledger) == ["bankrupt"]
  expect ledger.answer(credit_table(), []) == refused(:tells_too_much(["record", "bad credit"]))
}

test "a statement that rules out a fact that's hidden both ways exposes it" {
  var ledger = ledger_with([bad_credit(:hidden_both_ways)], "clean")
  expect ledger.record_statement([[record_is(["excellent", "clean", "thin"])]]) == ["bad credit"]
  expect records_left(ledger) == ["excellent", "clean", "thin"]
  expect ledger.knowledge.fact("bad credit") == FactStatus { certainty: :known_false, true_of: 0 }
}

fn age_and_job() -> Schema {
  Schema.new([
    Field.private("age", ["young", "middle", "old"], keep_plausible: 2),
    Field.private("job", ["working", "retired", "none"], keep_plausible: 1),
  ])
}

fn means_test() -> Table {
  Table.new(age_and_job(), [
    refusal([Condition("job", ["retired"])], "retired", "means"),
    refusal([Condition("job", ["none"])], "no job", "means"),
    approval(),
  ])
}

fn only_the_old_retire() -> Statement {
  [[Condition("job", ["working", "none"])], [Condition("age", ["old"])]]
}

test "a statement may tie one field to another, and repeating it changes nothing" {
  subject: List<(Text, Text)> = [("age", "old"), ("job", "retired")]
  var uninformed = Ledger.new(age_and_job(), subject), informed = Ledger.new(age_and_job(), subject)
  expect uninformed.answer(means_test(), []) == refused(:full("retired"))

  for _ in 0..2 {
    expect informed.record_statement(only_the_old_retire()) == []
    expect informed.knowledge.combination_count() == 7
  }

  expect informed.answer(means_test(), []) == refused(:general("means"))
  expect informed.knowledge.combination_count() == 4
}

test "a statement that's true of everyone is accepted, and changes nothing" {
  always_true: List<Statement> = [[[record_is(records)]], [[]]]
  var ledger = ledger_with([bad_credit()])
  expect ledger.record_statement(each(always_true)) == []
  expect records_left(ledger) == records
}

test "a statement that rules out nothing still returns what an answer exposed" {
  var ledger = ledger_with([bad_credit(:hidden_both_ways)], "clean")
  expect ledger.answer(credit_table(), []).explanation == :tells_too_much(["bad credit"])
  expect ledger.record_statement([[]]) == ["bad credit"]
  expect records_left(ledger) == ["excellent", "clean"]
}

test "a bad statement is refused by its first bad condition, whoever the subject is" {
  (bankrupt, small, low) =
    (record_is(["bankrupt"]), Condition("loan", ["small"]), Condition("income", ["low"]))
  bad: List<(Statement, FactError)> = [
    ([[bankrupt, small]], :public_field("loan")),
    ([[bankrupt, low]], :unknown_field(0, 1)),
    ([[record_is(["bankrupt", "poor"])]], :unknown_value(0, 0, 1)),
    ([[bankrupt], [record_is(["poor"])]], :unknown_value(1, 0, 0)),
    ([[], [bankrupt, low, small], [small]], :unknown_field(1, 1)),
    ([[Condition("bankrupt", ["record"])]], :unknown_field(0, 0)),
    ([[Condition("loan", ["poor"])]], :public_field("loan")),
  ]

  (statement, problem) = each(bad)
  schema = Schema.new([record_field(), Field.public("loan", ["small", "large"])])
  var ledger = Ledger.new(schema, [("record", each(records))])
  error = error_from(edit ledger, statement)
  expect error == :bad_condition(problem)
  expect "{error}" == "the statement can't be recorded, since {problem}"
  for word in ["bankrupt", "income", "poor"] { expect not "{error}".contains(word) }
  expect records_left(ledger) == records
}

test "a statement that's false of the subject leaves just those whom it's false of" {
  // The last three are false of all that's still plausible.
  all_four: List<Text> = ["thin", "late", "default", "bankrupt"]
  untrue: List<(Statement, List<Text>, List<Text>)> = [
    ([[record_is(["thin", "late", "default"])]], ["record", "bad credit"], ["bankrupt"]),
    ([[record_is(["clean"])]], [], all_four),
    ([[record_is(["bankrupt"]), record_is([])]], [], all_four),
    ([], [], all_four),
  ]

  var ledger = ledger_with([bad_credit()])
  expect ledger.answer(credit_table(), []) == refused(:general("credit history"))

  (statement, exposed, left) = each(untrue)
  error = error_from(edit ledger, statement)
  expect error == :false_of_subject(exposed)
  expect "{error}" == "the statement is false of the subject, and has been counted as false"
  expect records_left(ledger) == left
}

fn error_from(edit ledger: Ledger, statement: Statement) -> StatementError {
  _ = ledger.record_statement(statement) catch problem { return problem }
  panic("the statement was reported as true")
}

test "the one subject whom a statement is false of is warned that their answer identifies them" {
  var ledger = ledger_with([], "default")
  not_default: List<Text> = ["excellent", "clean", "thin", "late", "bankrupt"]
  expect error_from(edit ledger, [[record_is(not_default)]]) == :false_of_subject(["record"])
  expect records_left(ledger) == ["default"]
  expect ledger.answer(credit_table(), []) == refused(:tells_too_much(["record"]))
  expect records_left(ledger) == ["default"]
}

test "a statement's exceptions get a full reason if there are enough of them" {
  var ledger = Ledger.new(age_and_job(), [("age", "young"), ("job", "retired")])
  expect error_from(edit ledger, only_the_old_retire()) == :false_of_subject([])
  expect ledger.knowledge.combination_count() == 2
  expect ledger.knowledge.is_plausible([("age", each("young", "middle")), ("job", "retired")])

  before = ledger.knowledge
  expect ledger.answer(means_test(), []) == refused(:full("retired"))
  expect ledger.knowledge == before
}

test "a false statement and a true one expose a fact together, in either order" {
  good: Statement = [[record_is(["excellent", "clean"])]]
  clean_or_bad: Statement = [[record_is(["clean", "default", "bankrupt"])]]

  var ledger = ledger_with([bad_credit()], "default")
  expect error_from(edit ledger, []) == :false_of_subject([])
  expect records_left(ledger) == records
  expect error_from(edit ledger, good) == :false_of_subject([])
  expect records_left(ledger) == ["thin", "late", "default", "bankrupt"]
  expect ledger.record_statement(clean_or_bad) == ["bad credit"]
  expect records_left(ledger) == ["default", "bankrupt"]

  var reversed = ledger_with([bad_credit()], "default")
  expect reversed.record_statement(clean_or_bad) == []
  expect records_left(reversed) == ["clean", "default", "bankrupt"]
  expect error_from(edit reversed, good) == :false_of_subject(["bad credit"])
  expect records_left(reversed) == ["default", "bankrupt"]
}
