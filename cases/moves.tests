// Worked cases of taking a ledger to a stricter schema, through the calls that a user has.

import giveaway {
  Condition, DifferentPrivateFields, Fact, FactStatus, Field, Ledger, MoveError, Schema, Table,
}
import /fixtures/building { approved, refusal, refused, table_of }
import /fixtures/credit {
  bad_credit, credit_table, ledger_with, record_field, record_is, records, records_left,
  schema_with,
}

fn itemized() -> Table {
  table_of(schema_with([]), [
    refusal([record_is(["bankrupt"])], "bankruptcy", "credit history"),
    refusal([record_is(["default"])], "a default", "credit history"),
    refusal([record_is(["thin", "late"])], "weak file", "credit history"),
  ])
}

fn register(schema: Schema) -> Table {
  table_of(schema, [refusal([record_is(["late", "bankrupt"])], "on the register", "listed")])
}

fn after_itemized() -> Ledger {
  var ledger = ledger_with([])
  expect ledger.answer(itemized(), []) == refused(:general("credit history"))
  expect records_left(ledger) == ["default", "bankrupt"]
  ledger
}

test "a fact that's added after an answer doesn't lose what the recipient knows" {
  var ledger = after_itemized()
  stricter = schema_with([bad_credit()])
  expect ledger.move_to(stricter) == ["bad credit"]
  expect ledger.knowledge.fact("bad credit") == FactStatus { certainty: :known_true, true_of: 2 }
  expect ledger.knowledge.combination_count() == 2

  expect ledger.answer(register(stricter), []) == refused(:tells_too_much(["record", "bad credit"]))
  expect records_left(ledger) == ["bankrupt"]
}

test "nor does a higher minimum, which tables then have to have too" {
  var ledger = after_itemized()
  stricter = schema_with([], keep_plausible: 3)
  expect ledger.move_to(stricter) == ["record"]
  expect records_left(ledger) == ["default", "bankrupt"]

  expect ledger.answer(itemized(), []) fails DifferentPrivateFields {}
  expect ledger.answer(Table.new(stricter, itemized().rules), [])
    == refused(:tells_too_much(["record"]))
}

test "a move keeps a statement, and later answers go by the new fact, which can't be dropped" {
  var ledger = ledger_with([])
  expect ledger.record_statement([[record_is(copy records[1..])]]) == []

  stricter = schema_with([bad_credit()])
  expect ledger.move_to(stricter) == []
  expect ledger.knowledge.fact("bad credit") == FactStatus { certainty: :open, true_of: 2 }
  expect ledger.knowledge.combination_count() == 5

  moved = ledger.knowledge
  expect ledger.move_to(stricter) == []
  expect ledger.knowledge == moved

  loans = each(credit_table([bad_credit()]), credit_table())
  expect ledger.answer(loans, []) == refused(:general("credit history"))
  expect records_left(ledger) == ["thin", "late", "default", "bankrupt"]

  answered = ledger.knowledge
  reversed = Schema.new([Field.private("record", records.reversed(), 2)], facts: [bad_credit()])
  expect ledger.move_to(schema_with([])) fails :missing_fact("bad credit")
  expect ledger.move_to(schema_with([bad_credit()], 1)) fails :lower_minimum("record")
  expect ledger.move_to(reversed) fails :different_private_fields
  expect ledger.knowledge == answered
}

test "a schema that's nearly stricter is refused by its first fault, whoever the subject is" {
  (record, ill) = (record_field(), Field.private("ill", ["yes", "no"], 1))
  (lower, fact) = (record_field(keep_plausible: 1), bad_credit())
  reworded = Fact.deniable("bad credit", [[record_is(["bankrupt", "default"])]])
  near_misses: List<(List<Field>, List<Fact>, MoveError)> = [
    ([ill, record], [fact], :different_private_fields),
    ([record], [fact], :different_private_fields),
    ([record, ill, Field.private("debt", ill.values, 1)], [fact], :different_private_fields),
    ([record, Field.public("ill", ill.values)], [fact], :different_private_fields),
    ([record, Field.private("ill", ["yes", "no", "maybe"], 1)], [fact], :different_private_fields),
    ([lower, Field.private("sick", ill.values, 1)], [], :different_private_fields),
    ([lower, Field.private("ill", ill.values, 2)], [], :lower_minimum("record")),
    ([record, ill], [reworded], :missing_fact("bad credit")),
    ([record, ill], [Fact { ..fact, kind: :hidden_both_ways }], :missing_fact("bad credit")),
    ([record, ill], [Fact { ..fact, name: "poor credit" }], :missing_fact("bad credit")),
  ]

  (fields, facts, problem) = each(near_misses)
  schema = Schema.new([record, ill], facts: [fact])
  var ledger = Ledger.new(schema, [("record", each(records)), ("ill", "no")])
  before = ledger.knowledge
  expect ledger.move_to(Schema.new(fields, facts: facts)) fails error and error == problem
  expect ledger.knowledge == before
}

test "after a move, names come in the new schema's order, and its public fields are the ones" {
  bankrupt = Fact.deniable("is bankrupt", [[record_is(["bankrupt"])]])
  var ledger = ledger_with([bad_credit()])
  expect ledger.record_statement([[record_is(["bankrupt"])]]) == ["record", "bad credit"]

  fields = [Field.public("loan", ["small", "large"]), record_field()]
  expect ledger.move_to(Schema.new(fields, facts: [bankrupt, bad_credit()]))
    == ["record", "is bankrupt", "bad credit"]
  expect ledger.record_statement([[Condition("loan", ["small"])]]) fails :bad_condition(
    :public_field("loan")
  )
}

test "a move may add a deniable fact again under another name, hidden both ways" {
  var ledger = ledger_with([bad_credit()], "clean")
  expect ledger.answer(credit_table(), []) == approved(:full("passed"))

  either_way = Fact.hidden_both_ways("credit either way", bad_credit().alternatives)
  expect ledger.move_to(schema_with([bad_credit(), either_way])) == ["credit either way"]
  expect records_left(ledger) == ["excellent", "clean"]
  expect ledger.answer(credit_table(), []) == approved(:tells_too_much(["credit either way"]))
}

fn job_field(keep_plausible: Int = 2) -> Field {
  Field.private("job", ["working", "retired", "none"], keep_plausible)
}

test "the message for a refused move gives its first fault" {
  facts: List<Fact> = [bad_credit(), Fact.deniable("thin file", [[record_is(["thin"])]])]
  (next, ending) = each(
    (Schema.new([record_field(1), job_field(1)]), "its keep_plausible for record is lower"),
    (
      Schema.new([record_field(), job_field()]),
      "it lacks the fact bad credit, or writes it differently",
    ),
    (
      Schema.new([job_field(), record_field()], facts: facts),
      "its private fields aren't the ones that are being tracked",
    ),
  )

  schema = Schema.new([record_field(), job_field()], facts: facts)
  var ledger = Ledger.new(schema, [("record", each(records)), ("job", "working")])
  expect ledger.move_to(next) fails error
    and "{error}" == "the ledger can't move to that schema, since {ending}"
  expect ledger.knowledge.combination_count() == 18
}

expect "{MoveError.lower_minimum("record")}"
  == "the ledger can't move to that schema, since its keep_plausible for record is lower"
