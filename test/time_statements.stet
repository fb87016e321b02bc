// Times a statement of a few conditions against an answer from 100 rules, for several ways of
// spreading a million combinations over fields.

import giveaway { Condition, Field, Input, Ledger, Schema, Statement, Table }
import /fixtures/building { numbers, refusal }

fn main() -> u8 {
  // The sizes of a public field, and of the private ones.
  shapes: List<(Size, List<Size>)> = [
    (1, [10, 10, 10, 10, 10, 10]),
    (1, [1_000, 1_000]),
    (1, [1_000_000]),
    (1, [500_000, 2]),
    (1_000_000, [500_000, 2]),
  ]

  var are_fast = true
  for (public_size, private_sizes) in shapes {
    Console.print("a public field of {public_size}, and private ones of {private_sizes}")
    if not is_faster_than_an_answer(public_size, private_sizes) { are_fast = false }
  }

  if are_fast { 0 } else { 1 }
}

fn is_faster_than_an_answer(public_size: Size, private_sizes: [Size]) -> Bool {
  secrets = List.filled_by(private_sizes.size, at => {
    Field.private("secret {at}", numbers(private_sizes[at]), keep_plausible: 1)
  })

  schema = Schema.new(secrets + [Field.public("office", numbers(public_size))])
  subject: List<Input> = secrets.map(field => (field.name, field.values[0]))
  (first, last) = (secrets[0], secrets[secrets.size - 1])

  // The table is a cheap one, since each rule tests just one value of the narrowest field.
  rules = List.filled_by(99, at => {
    refusal([value_of(last, at % last.values.size)], "rule {at}", "policy")
  })

  rule_table = Table.new(schema, rules + [refusal([], "none of them", "policy")])

  // The statement is a costly one, since it tests the widest field and then rules nothing out.
  statement: Statement = [
    [value_of(first, 1), value_of(last, 0)],
    [value_of(first, first.values.size - 1), value_of(last, 1)],
    [],
  ]

  // The best of a few turns leaves out most of the noise from other work on the machine.
  var recording = 1h, answering = 1h
  for _ in 0..3 {
    var ledger = Ledger.new(schema, subject)
    start = Clock.monotonic()
    exposed = ledger.record_statement(statement)
    recorded = Clock.monotonic()
    if not exposed.is_empty() or ledger.knowledge.combination_count() != 1_000_000 {
      panic("the statement rules nothing out")
    }

    _ = ledger.answer(rule_table, [("office", "000000")])
    answering = min(answering, Clock.monotonic() - recorded)
    recording = min(recording, recorded - start)
  }

  Console.print("  {recording} for the statement, and {answering} for the answer")
  recording < answering
}

fn value_of(field: Field, at: Int) -> Condition { Condition(field.name, [field.values[at]]) }
