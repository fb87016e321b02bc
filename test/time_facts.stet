// Times an answer with and without ten facts, at a million combinations and 100 rules.

import giveaway { Condition, Fact, Field, Ledger, Rule, Schema, Table }
import /fixtures/building { refusal, table_of }

const digits: List<Text> = ["0", "1", "2", "3", "4", "5", "6", "7", "8", "9"]

fn main() -> u8 {
  // Each rule decides a hundredth, and shares its full reason with one from each general reason.
  even = List.filled_by(100, at => {
    refusal([digit(1, at / 10), digit(2, at % 10)], "column {at % 10}", "row {at / 10}")
  })

  // The first rule decides nearly everything, so the table costs little and the facts stand out.
  var lopsided = copy even
  lopsided[0].when = [Condition("digit 1", digits[..9])]

  is_even_fast = is_at_most_twice_as_slow("even", even)
  is_lopsided_fast = is_at_most_twice_as_slow("lopsided", lopsided)
  if is_even_fast and is_lopsided_fast { 0 } else { 1 }
}

fn is_at_most_twice_as_slow(name: Str, refusals: [Rule]) -> Bool {
  fields = List.filled_by(6, at => Field.private("digit {at}", digits, keep_plausible: 1))
  (plain, with_facts) = (Schema.new(fields), Schema.new(fields, facts: rare_facts()))
  rule_table = table_of(plain, refusals)

  // The best of a few turns leaves out most of the noise from other work on the machine.
  var without = 1h, including = 1h
  for _ in 0..5 {
    without = min(without, time_answer(plain, rule_table))
    including = min(including, time_answer(with_facts, rule_table))
  }

  Console.print("{name}: {without} without facts, and {including} with them")
  including <= without * 2
}

// Each is true only of some of the last combinations, so the search for one is as long as can be.
fn rare_facts() -> List<Fact> {
  List.filled_by(10, at => Fact.hidden_both_ways("fact {at}", [
    [digit(0, at), digit(4, 9), digit(5, 9)],
    [digit(3, at), digit(4, 8), digit(5, 9)],
  ]))
}

fn time_answer(schema: Schema, rule_table: Table) -> Duration {
  var ledger = Ledger.new(schema, List.filled_by(6, at => ("digit {at}", "{at}")))
  start = Clock.monotonic()
  answer = ledger.answer(rule_table, [])
  if answer.explanation is not :full(_) { panic("each full reason is safe, but got {answer}") }
  Clock.monotonic() - start
}

fn digit(place: Int, value: Int) -> Condition { Condition("digit {place}", [digits[value]]) }
