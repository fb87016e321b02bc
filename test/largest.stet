// Answers requests at the default limit of a million combinations, with a table of 101 rules.

import giveaway { Condition, Explanation, Field, Ledger, Rule, Schema, Table }

fn main() -> u8 {
  // A full reason for each rule would tell too much. One that's shared by a rule from each diagonal
  // wouldn't, but can only be told together with others.
  is_general = answers_with(:general("diagonal 9"), at => "rule {at}")
  is_full = answers_with(:full("line 4"), at => "line {(at / 10 + 2 * (at % 10)) % 10}")
  if is_general and is_full { 0 } else { 1 }
}

fn answers_with(expected: Explanation, reason_of: fn(Int) -> Text) -> Bool {
  digits = List.filled_by(10, digit => "{digit}")
  schema =
    Schema.new(List.filled_by(6, at => Field.private("digit {at}", digits, keep_plausible: 2)))

  // Each rule pins down two digits, so it isn't safe by itself.
  var rules = List.filled_by(100, at => Rule {
    when: [
      Condition("digit 4", [digits[at / 10]]),
      Condition("digit 5", [digits[at % 10]]),
      Condition("digit 0", digits[..5]),
    ],
    outcome: "refused",
    reason: reason_of(at),
    general_reason: "diagonal {(at / 10 + at % 10) % 10}",
  })

  rules.push(Rule {
    when: [],
    outcome: "approved",
    reason: "no rule objects",
    general_reason: "fine",
  })

  var ledger = Ledger.new(schema, List.filled_by(6, at => ("digit {at}", "{at}")))
  before = ledger.knowledge.combination_count()
  answer = ledger.answer(Table.new(schema, rules), [])
  after = ledger.knowledge.combination_count()

  Console.print("{answer} leaves {after} of {before} combinations")
  answer.explanation == expected and (before, after) == (1_000_000, 50_000)
}
