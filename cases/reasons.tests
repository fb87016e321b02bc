// Worked cases of which reasons are told, through the calls that a user has.

import giveaway { Answer, Condition, Field, Knowledge, Ledger, Schema, Table }
import /fixtures/building { approved, refusal, refused, table_of }
import /fixtures/credit { record_is, schema_with }

fn cause_is(take causes: List<Text>) -> Condition { Condition("cause", causes) }

test "a full reason that two general reasons share is told, and so are those that covered for it" {
  causes: List<Text> = ["a", "b", "c", "d", "e", "f", "g", "h"]
  schema = Schema.new([Field.private("cause", causes, keep_plausible: 2)])
  refusals = table_of(schema, [
    refusal([cause_is(["a"])], "debt", "money"),
    refusal([cause_is(["b"])], "debt", "history"),
    refusal([cause_is(["c", "d"])], "income", "money"),
    refusal([cause_is(["e", "f"])], "late", "history"),
  ])

  at = each(0..8)
  var ledger = Ledger.new(schema, [("cause", causes[at])])
  expect ledger.answer(refusals, []).explanation
    == :full(["debt", "income", "late", "passed"][at / 2])
  expect ledger.knowledge.combination_count() == 2
}

// Each answer in a table's first forecast, and the values that it leaves a field.
fn forecast_of(rule_table: Table, field: Str) -> List<(Answer, List<Text>)> {
  Knowledge.new(rule_table.schema).forecast(rule_table, []).map(entry => {
    (entry.answer, entry.knowledge.plausible_values(field) else panic("{field} is a private field"))
  })
}

test "a full reason and a general one are different answers, even in the same words" {
  refusals = table_of(schema_with([]), [
    refusal([record_is(["bankrupt"])], "bankruptcy", "credit history"),
    refusal([record_is(["default"])], "a default", "credit history"),
    refusal([record_is(["thin", "late"])], "credit history", "credit history"),
  ])

  expect forecast_of(refusals, "record") == [
    (refused(:general("credit history")), ["default", "bankrupt"]),
    (refused(:full("credit history")), ["thin", "late"]),
    (approved(:full("passed")), ["excellent", "clean"]),
  ]
}

test "a reason that isn't safe by itself is skipped, though its full reason could be told" {
  // "history" fits only b. Trying it would lead to telling "late" to b and e, and not "debt".
  schema = Schema.new([Field.private("cause", ["a", "b", "c", "d", "e", "f"], keep_plausible: 2)])
  refusals = Table.new(schema, [
    refusal([cause_is(["a"])], "debt", "money"),
    refusal([cause_is(["b"])], "late", "history"),
    refusal([cause_is(["c"])], "income", "money"),
    refusal([cause_is(["d"])], "debt", "tenancy"),
    refusal([cause_is(["e"])], "late", "money"),
    refusal([], "illness", "health"),
  ])

  expect forecast_of(refusals, "cause") == [
    (refused(:full("debt")), ["a", "d"]),
    (refused(:outcome_only), ["b", "f"]),
    (refused(:general("money")), ["c", "e"]),
  ]
}

test "a forecast is in the order of the rules, counting one that decides nothing" {
  refusals = table_of(schema_with([]), [
    refusal([record_is([])], "weak file", "credit history"),
    refusal([record_is(["default", "bankrupt"])], "serious arrears", "credit history"),
    refusal([record_is(["thin", "late"])], "weak file", "credit history"),
  ])

  expect forecast_of(refusals, "record") == [
    (refused(:full("weak file")), ["thin", "late"]),
    (refused(:full("serious arrears")), ["default", "bankrupt"]),
    (approved(:full("passed")), ["excellent", "clean"]),
  ]
}
