// Times an answer from a lookup table with a rule for each of 40,000 postcodes, at six
// combinations.

import giveaway { Answer, Condition, Field, Ledger, Rule, Schema, Table }

const postcode_count = 40_000
const records: List<Text> = ["excellent", "clean", "thin", "late", "default", "bankrupt"]

fn main() -> u8 {
  postcodes = List.filled_by(postcode_count, number => "{number}")
  schema = Schema.new([Field.private("record", records, 2), Field.public("postcode", postcodes)])
  refusals = postcodes.map(postcode => Rule {
    when: [Condition("postcode", [postcode]), Condition("record", ["default", "bankrupt"])],
    outcome: "refused",
    reason: "arrears in area {postcode}",
    general_reason: "credit history",
  })

  approval = Rule { when: [], outcome: "approved", reason: "passed", general_reason: "fine" }
  lookup = Table.new(schema, refusals + [approval])
  var ledger = Ledger.new(schema, [("record", "bankrupt")])
  start = Clock.monotonic()
  answer = ledger.answer(lookup, [("postcode", "0")])
  elapsed = Clock.monotonic() - start

  Console.print("{answer} in {elapsed}")
  is_right = answer == Answer { outcome: "refused", explanation: :full("arrears in area 0") }
    and ledger.knowledge.plausible_values("record") == ["default", "bankrupt"]
  if is_right and elapsed < 1s { 0 } else { 1 }
}
