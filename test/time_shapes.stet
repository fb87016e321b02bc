// Answers a request for each way of spreading a million values or combinations over fields, with
// 100 rules that between them list every value of a field. No shape may cost far more than another.

import giveaway { Condition, Field, Input, Ledger, Rule, Schema }
import tasks
import /fixtures/building { numbers, refusal, table_of }

// The costliest shape takes under a tenth of this time, and under half of this memory.
const limits = tasks.Limits { cpu: :total(40s), memory: 1 << 30 }

fn main() -> u8 {
  // The sizes of a public field, and of the private ones.
  shapes: List<(Size, List<Size>)> = [
    (1, [1_000_000]),
    (1, [100_000, 10]),
    (1, [1_000, 1_000]),
    (1, [200, 2, 2, 2, 5, 5, 5, 5]),
    (1_000_000, [200]),
  ]

  for (public_size, private_sizes) in shapes {
    Console.print("a public field of {public_size}, and private ones of {private_sizes}")
    if not tasks.isolated(limits, () => is_answered(public_size, private_sizes)) { return 1 }
  }

  0
}

fn is_answered(public_size: Size, private_sizes: [Size]) -> Bool {
  offices = numbers(public_size)
  secrets = List.filled_by(private_sizes.size, at => {
    Field.private("secret {at}", numbers(private_sizes[at]), keep_plausible: 2)
  })

  schema = Schema.new(secrets + [Field.public("office", offices)])

  // Each rule takes a hundredth of the first private field, once the last office is let through.
  band = private_sizes[0] / 100
  var rules: List<Rule> = [
    refusal([Condition("office", offices[..public_size - 1])], "closed", "policy"),
  ]
  for at in 0..100 {
    in_band = Condition("secret 0", secrets[0].values[at * band..][..band])
    rules.push(refusal([in_band], "band {at}", "policy"))
  }

  subject: List<Input> = secrets.map(field => (field.name, field.values[field.values.size - 1]))
  var ledger = Ledger.new(schema, subject)
  answer = ledger.answer(table_of(schema, rules), [("office", offices[public_size - 1])])
  answer.explanation == :full("band 99")
    and ledger.knowledge.combination_count() == schema.combination_count / 100
}
