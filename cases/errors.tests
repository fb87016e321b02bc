// Worked cases of the errors for a bad schema, table or request, through the calls that a user has.

import giveaway { Condition, Field, Ledger, Rule, Schema, Table }
import /fixtures/building { approval, plain_rule, refused }
import /fixtures/credit {
  credit_rules, credit_table, ledger_with, record_field, record_is, records_left, schema_with,
}

test "the message for a bad schema says what's wrong with its fields" {
  bad: List<(List<Field>, Text)> = [
    ([record_field(), record_field()], "there's more than one field called record"),
    ([Field.private("record", [], 2)], "the field record has no values"),
    (
      [Field.private("record", ["thin", "late", "thin"], 2)],
      "the field record lists a value twice",
    ),
    (
      [record_field(keep_plausible: 7)],
      "keep_plausible for record has to be from 1 to the number of its values",
    ),
    (
      List.filled_by(20, at => Field.private("field {at}", ["yes", "no"], 2)),
      "the private fields have more than 1000000 combinations, which is max_combinations",
    ),
  ]

  (fields, message) = each(bad)
  expect Schema.new(fields) fails error and "{error}" == message
}

test "the message for a bad table says which rule is wrong" {
  bad: List<(List<Rule>, Text)> = [
    (
      [plain_rule([Condition("age", ["old"])]), approval()],
      "rules[0] tests age, which isn't a field",
    ),
    (
      [plain_rule([record_is(["thin"])]), plain_rule([record_is(["poor"])]), approval()],
      "rules[1] tests for poor, which isn't a value of record",
    ),
    ([plain_rule([record_is(["thin"])])], "a table has to end with a rule that has no conditions"),
  ]

  (rules, message) = each(bad)
  expect Table.new(schema_with([]), rules) fails error and "{error}" == message
}

test "a table with a lower minimum than the ledger's is refused" {
  var ledger = Ledger.new(schema_with([], keep_plausible: 3), [("record", "bankrupt")])
  expect ledger.answer(credit_table(), []) fails error
    and "{error}" == "the table's private fields aren't the ones that are being tracked"
}

test "a request goes by the table's public fields, and a statement by the ledger's" {
  with_loan = Schema.new([record_field(), Field.public("loan", ["small", "large"])])
  loans = Table.new(with_loan, credit_rules())
  var ledger = ledger_with([], "bankrupt")
  expect ledger.answer(loans, []) fails error and "{error}" == "loan has no value"
  expect ledger.answer(loans, [("loan", "small")]) == refused(:full("serious arrears"))

  is_small = Condition("loan", ["small"])
  expect ledger.record_statement([[is_small]]) fails :bad_condition(:unknown_field(0, 0))
  expect records_left(ledger) == ["default", "bankrupt"]
}
