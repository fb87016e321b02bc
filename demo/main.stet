// A letting agent asks a screening service whether Ada may rent some flats. The agent knows the
// rules, and mustn't be able to work out Ada's income or her record from the answers, or be sure
// that she has been in arrears or bankrupt.

import giveaway { Answer, Condition, Fact, Field, Input, Knowledge, Ledger, Rule, Schema, Table }

const bad_record = "in arrears or bankrupt"

fn screening_rules() -> Table {
  fields: List<Field> = [
    Field.public("flat", ["studio", "family", "penthouse", "subsidized"]),
    Field.private("income", ["very low", "low", "middle", "high"], keep_plausible: 2),
    Field.private("record", ["clean", "arrears", "bankrupt"], keep_plausible: 2),
  ]

  // Two records are enough for the field's minimum, but not if both of them are bad.
  fact = Fact.deniable(bad_record, [[Condition("record", ["arrears", "bankrupt"])]])
  schema = Schema.new(fields, facts: [fact])

  Table.new(schema, [
    Rule {
      when: [Condition("flat", ["penthouse"]), Condition("record", ["bankrupt"])],
      outcome: "refused",
      reason: "the applicant has been bankrupt",
      general_reason: "the financial checks weren't passed",
    },
    Rule {
      when: [Condition("flat", ["penthouse"]), Condition("income", ["very low", "low"])],
      outcome: "refused",
      reason: "the income is too low for this flat",
      general_reason: "the financial checks weren't passed",
    },
    Rule {
      when: [
        Condition("flat", ["family"]),
        Condition("income", ["very low", "low"]),
        Condition("record", ["arrears", "bankrupt"]),
      ],
      outcome: "refused",
      reason: "a lower income needs a clean record",
      general_reason: "the financial checks weren't passed",
    },
    Rule {
      when: [Condition("flat", ["subsidized"]), Condition("income", ["low", "middle", "high"])],
      outcome: "refused",
      reason: "the income is too high for a subsidy",
      general_reason: "the financial checks weren't passed",
    },
    Rule {
      when: [],
      outcome: "accepted",
      reason: "every check was passed",
      general_reason: "no objection",
    },
  ])
}

fn print_knowledge(knowledge: Knowledge) {
  for field in ["income", "record"] {
    values = knowledge.plausible_values(field) else panic("{field} is a private field")
    Console.print("  {field} may be: {values.join(", ")}")
  }

  status = knowledge.fact(bad_record) else panic("{bad_record} is a fact")
  certainty = match status.certainty {
    :known_true => "known to be true"
    :known_false => "known to be false"
    :open => "still open"
  }

  count = knowledge.combination_count()
  Console.print("  {bad_record}: {certainty}, and true of {status.true_of} of {count} combinations")
}

fn describe(answer: Answer) -> Text {
  match answer.explanation {
    :full(reason) => "{answer.outcome}, as {reason} (the full reason)"
    :general(reason) => "{answer.outcome}, as {reason} (a general reason)"
    :outcome_only => answer.outcome
    :tells_too_much(names) => "{answer.outcome}, which tells too much about: {names.join("; ")}"
  }
}

fn main() {
  rules = screening_rules()
  var ada = Ledger.new(rules.schema, [("income", "low"), ("record", "arrears")])
  for flat in ["studio", "penthouse", "family", "subsidized"] {
    request: List<Input> = [("flat", flat)]

    // Hiding an answer after seeing its warning would tell the agent which one it was. The forecast
    // doesn't look at Ada's values, so declining because of it tells nothing.
    forecast = ada.knowledge.forecast(rules, request)
    if forecast.first_where(each => each.answer.is_warning()) is some(risk) {
      Console.print("{flat}: not answered, since it might be {describe(risk.answer)}")
      continue
    }

    Console.print("{flat}: {describe(ada.answer(rules, request))}")
    print_knowledge(ada.knowledge)
  }
}
