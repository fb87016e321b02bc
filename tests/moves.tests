// Worked cases of taking a ledger to a stricter schema, through the calls that a user has.

import giveaway { Answer, Condition, Explanation, Fact, Field, Ledger, Rule, Schema, Table }

const records: List<Text> = ["excellent", "clean", "thin", "late", "default", "bankrupt"]

fn schema_with(facts: [Fact], keep_plausible: Int = 2) -> Schema {
  Schema.new([Field.private("record", records, keep_plausible)], facts: facts)
}

fn record_is(take values: List<Text>) -> Condition { Condition("record", values) }

fn bad_credit() -> Fact {
  Fact.deniable("bad credit", [[record_is(["default", "bankrupt"])]])
}

fn records_left(ledger: Ledger) -> List<Text> {
  ledger.knowledge.plausible_values("record") else panic("record is a private field")
}

fn refusal(take values: List<Text>, reason: Str, general_reason: Str = "credit history") -> Rule {
  Rule { when: [record_is(values)], outcome: "refused", reason, general_reason }
}

fn table_of(schema: Schema, refusals: [Rule]) -> Table {
  approval = Rule { when: [], outcome: "approved", reason: "passed", general_reason: "fine" }
  Table.new(schema, refusals + [approval])
}

fn itemized() -> Table {
  table_of(schema_with([]), [
    refusal(["bankrupt"], "bankruptcy"),
    refusal(["default"], "a default"),
    refusal(["thin", "late"], "weak file"),
  ])
}

fn register(schema: Schema) -> Table {
  table_of(schema, [refusal(["late", "bankrupt"], "on the register", "listed")])
}

fn refused(take explanation: Explanation) -> Answer { Answer { outcome: "refused", explanation } }

test "a fact that's added after an answer doesn't lose what the recipient knows" {
  var ledger = Ledger.new(schema_with([]), [("record", "bankrupt")])
  expect ledger.answer(itemized(), []) == refused(:general("credit history"))
  expect records_left(ledger) == ["default", "bankrupt"]

  // A replay is the only way to a new schema, and this one passes README.md's check.
  stricter = schema_with([bad_credit()])
  ledger = Ledger.new(stricter, [("record", "bankrupt")])
  expect ledger.answer(itemized(), []) == refused(:general("credit history"))

  expect ledger.answer(register(stricter), []) == refused(:tells_too_much(["record", "bad credit"]))
  expect records_left(ledger) == ["bankrupt"]
}
