// Worked cases of which reasons are told, through the calls that a user has.

import giveaway { Condition, Field, Ledger, Schema }
import /fixtures/building { refusal, table_of }

fn cause_is(take causes: List<Text>) -> Condition { Condition("cause", causes) }

test "a full reason that two general reasons share is told, and so are those that covered for it" {
  causes: List<Text> = ["a", "b", "c", "d", "e", "f", "g", "h"]
  schema = Schema.new([Field.private("cause", causes, keep_plausible: 2)])
  refusals = table_of(schema, [
    refusal([cause_is(["a"])], "debt", "money"),
    refusal([cause_is(["b"])], "debt", "history"),
    refusal([cause_is(["c", "d"])], "income", "money"),
    refusal([cause_is(["e", "f"])], "late", "history"),
  ])

  at = each(0..8)
  var ledger = Ledger.new(schema, [("cause", causes[at])])
  expect ledger.answer(refusals, []).explanation
    == :full(["debt", "income", "late", "passed"][at / 2])
  expect ledger.knowledge.combination_count() == 2
}
