// Times a statement that lists a register's 30,000 rows, at a million combinations.

import giveaway { Condition, Field, Input, Ledger, Schema, Statement }
import tasks

const row_count = 30_000
const limits = tasks.Limits { cpu: :total(10s), memory: 1 << 30 }

fn main() -> u8 {
  if tasks.isolated(limits, () => leaves_just_its_pairs()) { 0 } else { 1 }
}

fn leaves_just_its_pairs() -> Bool {
  values = numbers(1_000)
  schema = Schema.new([Field.private("a", values, 2), Field.private("b", values, 2)])
  register: Statement = List.filled_by(row_count, row => [
    Condition("a", [values[row % 1_000]]),
    Condition("b", [values[(row / 1_000 + 7 * row) % 1_000]]),
  ])

  var ledger = Ledger.new(schema, [("a", "0"), ("b", "0")])
  ledger.record_statement(register).is_empty() and ledger.knowledge.combination_count() == row_count
}

fn numbers(count: Size) -> List<Text> { List.filled_by(count, number => "{number}") }
