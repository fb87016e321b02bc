// Times statements and facts that list a register's 30,000 rows, for several ways of spreading a
// million combinations over fields.

import giveaway { Condition, Fact, Field, Input, Knowledge, Ledger, Schema, Statement }
import random
import tasks
import /fixtures/building { numbers }

const row_count = 30_000
const limits = tasks.Limits { cpu: :total(10s), memory: 1 << 30 }

// The sizes of the private fields, and the chance in 100 that a row leaves each one open.
data Shape { sizes: List<Size>, open_chances: List<Int> }

type Use = true_statement | false_statement | fact

fn main() -> u8 {
  if not tasks.isolated(limits, () => leaves_just_its_pairs()) { return 1 }

  shapes: List<Shape> = [
    Shape { sizes: [1_000_000], open_chances: [0] },
    Shape { sizes: [2, 500_000], open_chances: [100, 0] },
    Shape { sizes: [100_000, 10], open_chances: [0, 50] },
    Shape { sizes: [1_000, 10, 100], open_chances: [0, 100, 0] },
    Shape { sizes: [10, 10, 10, 10, 10, 10], open_chances: [0, 0, 0, 0, 0, 0] },
    Shape { sizes: [10, 10, 10, 10, 10, 10], open_chances: [5, 5, 5, 5, 5, 5] },
    Shape { sizes: List.filled(19, 2), open_chances: List.filled(19, 10) },
  ]

  for shape in shapes {
    for use in Use.all {
      Console.print("{use}, for {shape}")
      if not tasks.isolated(limits, () => is_counted(shape, use)) { return 1 }
    }
  }

  0
}

fn leaves_just_its_pairs() -> Bool {
  values = numbers(1_000)
  schema = Schema.new([Field.private("a", values, 2), Field.private("b", values, 2)])
  register: Statement = List.filled_by(row_count, row => [
    Condition("a", [values[row % 1_000]]),
    Condition("b", [values[(row / 1_000 + 7 * row) % 1_000]]),
  ])

  var ledger = Ledger.new(schema, [("a", values[0]), ("b", values[0])])
  ledger.record_statement(register).is_empty() and ledger.knowledge.combination_count() == row_count
}

fn is_counted(shape: Shape, use: Use) -> Bool {
  fields = List.filled_by(shape.sizes.size, at => {
    Field.private("field {at}", numbers(shape.sizes[at]), keep_plausible: 1)
  })

  var rng = random.new(1), register: Statement = [], listed = Set<Int>()
  for _ in 0..row_count {
    var row = List<Condition>(), members: List<Int> = [0]
    for at, size in shape.sizes {
      var positions: List<Int> = [rng.below(size)]
      if rng.below(100) < shape.open_chances[at] {
        positions = List.filled_by(size, position => position)
      } else {
        row.push(Condition(fields[at].name, [fields[at].values[positions[0]]]))
      }

      members = members.flat_map(member => positions.map(position => member * size + position))
    }

    register.push(row)
    listed.extend(members)
  }

  if use is :fact {
    schema = Schema.new(fields, facts: [Fact.deniable("listed", register)])
    return Knowledge.new(schema).fact("listed")?.true_of == listed.size
  }

  var number = 0
  while listed.has(number) != (use is :true_statement) { number += 1 }
  var ledger = Ledger.new(Schema.new(fields), subject_numbered(number, fields))
  count = ledger.knowledge.combination_count()
  _ = ledger.record_statement(register) catch :false_of_subject(_) {
    return use is :false_statement and ledger.knowledge.combination_count() == count - listed.size
  }

  use is :true_statement and ledger.knowledge.combination_count() == listed.size
}

fn subject_numbered(number: Int, fields: [Field]) -> List<Input> {
  var subject = List<Input>(), left = number
  for field in reverse fields {
    subject.push((field.name, field.values[left % field.values.size]))
    left /= field.values.size
  }

  subject
}
