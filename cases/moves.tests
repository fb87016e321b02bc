// Worked cases of taking a ledger to a stricter schema, through the calls that a user has.

import giveaway {
  Answer, Condition, DifferentPrivateFields, Explanation, Fact, FactStatus, Field, Ledger,
  MoveError, Rule, Schema, Table,
}

const records: List<Text> = ["excellent", "clean", "thin", "late", "default", "bankrupt"]

fn schema_with(facts: [Fact], keep_plausible: Int = 2) -> Schema {
  Schema.new([Field.private("record", records, keep_plausible)], facts: facts)
}

fn record_is(take values: List<Text>) -> Condition { Condition("record", values) }

fn bad_credit() -> Fact {
  Fact.deniable("bad credit", [[record_is(["default", "bankrupt"])]])
}

fn records_left(ledger: Ledger) -> List<Text> {
  ledger.knowledge.plausible_values("record") else panic("record is a private field")
}

fn refusal(take values: List<Text>, reason: Str, general_reason: Str = "credit history") -> Rule {
  Rule { when: [record_is(values)], outcome: "refused", reason, general_reason }
}

fn table_of(schema: Schema, refusals: [Rule]) -> Table {
  approval = Rule { when: [], outcome: "approved", reason: "passed", general_reason: "fine" }
  Table.new(schema, refusals + [approval])
}

fn itemized() -> Table {
  table_of(schema_with([]), [
    refusal(["bankrupt"], "bankruptcy"),
    refusal(["default"], "a default"),
    refusal(["thin", "late"], "weak file"),
  ])
}

fn register(schema: Schema) -> Table {
  table_of(schema, [refusal(["late", "bankrupt"], "on the register", "listed")])
}

fn refused(take explanation: Explanation) -> Answer { Answer { outcome: "refused", explanation } }

fn after_itemized() -> Ledger {
  var ledger = Ledger.new(schema_with([]), [("record", "bankrupt")])
  expect ledger.answer(itemized(), []) == refused(:general("credit history"))
  expect records_left(ledger) == ["default", "bankrupt"]
  ledger
}

test "a fact that's added after an answer doesn't lose what the recipient knows" {
  var ledger = after_itemized()
  stricter = schema_with([bad_credit()])
  expect ledger.move_to(stricter) == ["bad credit"]
  expect ledger.knowledge.fact("bad credit") == FactStatus { certainty: :known_true, true_of: 2 }
  expect ledger.knowledge.combination_count() == 2

  expect ledger.answer(register(stricter), []) == refused(:tells_too_much(["record", "bad credit"]))
  expect records_left(ledger) == ["bankrupt"]
}

test "nor does a higher minimum, which tables then have to have too" {
  var ledger = after_itemized()
  stricter = schema_with([], keep_plausible: 3)
  expect ledger.move_to(stricter) == ["record"]
  expect records_left(ledger) == ["default", "bankrupt"]

  expect ledger.answer(itemized(), []) fails DifferentPrivateFields {}
  expect ledger.answer(Table.new(stricter, itemized().rules), [])
    == refused(:tells_too_much(["record"]))
}

test "a move keeps a statement, and later answers go by the new fact, which can't be dropped" {
  var ledger = Ledger.new(schema_with([]), [("record", "bankrupt")])
  expect ledger.record_statement([[record_is(copy records[1..])]]) == []

  stricter = schema_with([bad_credit()])
  expect ledger.move_to(stricter) == []
  expect ledger.knowledge.fact("bad credit") == FactStatus { certainty: :open, true_of: 2 }
  expect ledger.knowledge.combination_count() == 5

  moved = ledger.knowledge
  expect ledger.move_to(stricter) == []
  expect ledger.knowledge == moved

  loans = table_of(each(stricter, schema_with([])), [
    refusal(["default", "bankrupt"], "serious arrears"),
    refusal(["thin", "late"], "weak file"),
  ])

  expect ledger.answer(loans, []) == refused(:general("credit history"))
  expect records_left(ledger) == ["thin", "late", "default", "bankrupt"]

  answered = ledger.knowledge
  reversed = Schema.new([Field.private("record", records.reversed(), 2)], facts: [bad_credit()])
  expect ledger.move_to(schema_with([])) fails :missing_fact("bad credit")
  expect ledger.move_to(schema_with([bad_credit()], 1)) fails :lower_minimum("record")
  expect ledger.move_to(reversed) fails :different_private_fields
  expect ledger.knowledge == answered
}

test "a schema that's nearly stricter is refused by its first fault, whoever the subject is" {
  (record, ill) = (Field.private("record", records, 2), Field.private("ill", ["yes", "no"], 1))
  (lower, fact) = (Field.private("record", records, 1), bad_credit())
  reworded = Fact.deniable("bad credit", [[record_is(["bankrupt", "default"])]])
  near_misses: List<(List<Field>, List<Fact>, MoveError)> = [
    ([ill, record], [fact], :different_private_fields),
    ([record], [fact], :different_private_fields),
    ([record, ill, Field.private("debt", ill.values, 1)], [fact], :different_private_fields),
    ([record, Field.public("ill", ill.values)], [fact], :different_private_fields),
    ([record, Field.private("ill", ["yes", "no", "maybe"], 1)], [fact], :different_private_fields),
    ([lower, Field.private("sick", ill.values, 1)], [], :different_private_fields),
    ([lower, Field.private("ill", ill.values, 2)], [], :lower_minimum("record")),
    ([record, ill], [reworded], :missing_fact("bad credit")),
    ([record, ill], [Fact { ..fact, kind: :hidden_both_ways }], :missing_fact("bad credit")),
    ([record, ill], [Fact { ..fact, name: "poor credit" }], :missing_fact("bad credit")),
  ]

  (fields, facts, problem) = each(near_misses)
  schema = Schema.new([record, ill], facts: [fact])
  var ledger = Ledger.new(schema, [("record", each(records)), ("ill", "no")])
  before = ledger.knowledge
  expect ledger.move_to(Schema.new(fields, facts: facts)) fails error and error == problem
  expect ledger.knowledge == before
}

test "after a move, names come in the new schema's order, and its public fields are the ones" {
  bankrupt = Fact.deniable("is bankrupt", [[record_is(["bankrupt"])]])
  var ledger = Ledger.new(schema_with([bad_credit()]), [("record", "bankrupt")])
  expect ledger.record_statement([[record_is(["bankrupt"])]]) == ["record", "bad credit"]

  fields = [Field.public("loan", ["small", "large"]), Field.private("record", records, 2)]
  expect ledger.move_to(Schema.new(fields, facts: [bankrupt, bad_credit()]))
    == ["record", "is bankrupt", "bad credit"]
  expect ledger.record_statement([[Condition("loan", ["small"])]]) fails :bad_condition(
    :public_field("loan")
  )
}

expect "{MoveError.lower_minimum("record")}"
  == "the ledger can't move to that schema, since its keep_plausible for record is lower"
