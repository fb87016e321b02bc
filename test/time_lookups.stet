// Times answers from lookup tables with rules for each of 40,000 postcodes, at six combinations.
// However the rules share their words, no answer may take time that grows with their square.

import giveaway { Answer, Condition, Field, Ledger, Rule, Schema, Table }
import tasks
import /fixtures/building { numbers, table_of }
import /fixtures/credit { bad_credit, in_arrears, record_field, records_left }

const postcodes = numbers(40_000)
const limits = tasks.Limits { cpu: :total(1s) }

// Which postcodes have the same outcome, full reason or general reason.
type Sharing = everywhere | pairs | each_alone

data Shape { outcomes: Sharing, reasons: Sharing, general_reasons: Sharing }

fn main() -> u8 {
  fields: List<Field> = [record_field(), Field.public("postcode", postcodes)]
  schema = Schema.new(fields)
  with_fact = Schema.new(fields, facts: [bad_credit()])

  for outcomes in Sharing.all {
    for reasons in Sharing.all {
      for general_reasons in Sharing.all {
        shape = Shape { outcomes, reasons, general_reasons }
        Console.print("{shape}")
        if not are_answers_right(shape, schema, with_fact) { return 1 }
      }
    }
  }

  0
}

fn are_answers_right(shape: Shape, schema: Schema, with_fact: Schema) -> Bool {
  refusals = List.filled_by(postcodes.size, postcode => Rule {
    when: [Condition("postcode", [postcodes[postcode]]), in_arrears()],
    outcome: "refused" + suffix(shape.outcomes, postcode),
    reason: "arrears" + suffix(shape.reasons, postcode),
    general_reason: "credit history" + suffix(shape.general_reasons, postcode),
  })

  lookup = table_of(schema, refusals)
  [0, postcodes.size - 1].all(postcode => {
    Rule { outcome, reason, .. } = refusals[postcode]
    is_answered(schema, lookup, postcode, Answer { outcome, explanation: :full(reason) })
      and is_answered(with_fact, lookup, postcode, Answer {
        outcome,
        explanation: :tells_too_much(["bad credit"]),
      })
  })
}

fn is_answered(schema: Schema, lookup: Table, postcode: Int, expected: Answer) -> Bool {
  tasks.isolated(limits, () => {
    var ledger = Ledger.new(schema, [("record", "bankrupt")])
    ledger.answer(lookup, [("postcode", postcodes[postcode])]) == expected
      and records_left(ledger) == ["default", "bankrupt"]
  })
}

fn suffix(sharing: Sharing, postcode: Int) -> Text {
  match sharing {
    :everywhere => ""
    :pairs => " in district {postcode / 2}"
    :each_alone => " in area {postcode}"
  }
}
