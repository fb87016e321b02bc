import /fixtures/income { income_schema, loans }
import ./conditions { Condition }
import ./facts { Fact }

fn incomes_left(forecast: [Disclosure]) -> List<Text> {
  forecast.map(
    each => "{each.answer.outcome}: {each.knowledge.plausible_values("income") else panic("no income")}"
  )
}

test "before any answer, everything is plausible" {
  knowledge = Knowledge.new(income_schema())
  expect knowledge.combination_count() == 4
  expect knowledge.plausible_values("income") == ["none", "low", "middle", "high"]
  expect knowledge.is_plausible([("income", "low")])
  expect knowledge.plausible_values("amount") is none
}

test "an outcome tells that earlier rules didn't match" {
  forecast = Knowledge.new(income_schema()).forecast(loans(), [("amount", "large")])
  expect incomes_left(forecast) == [`refused: ["none", "low"]`, `approved: ["middle", "high"]`]
  expect not forecast[1].knowledge.is_plausible([("income", "low")])
}

test "an outcome that leaves too few values comes with a warning" {
  forecast = Knowledge.new(income_schema()).forecast(loans(), [("amount", "small")])
  expect forecast[0].answer
    == Answer { outcome: "refused", explanation: :tells_too_much(["income"]) }
  expect forecast[1].answer.explanation is not :tells_too_much(_)
}

test "an answer that nobody plausible would get isn't listed" {
  approved = Knowledge.new(income_schema()).forecast(loans(), [("amount", "large")])[1].knowledge
  expect incomes_left(approved.forecast(loans(), [("amount", "small")]))
    == [`approved: ["middle", "high"]`]
}

test "a bad request, or a table for other private fields, is refused" {
  expect Knowledge.new(income_schema()).forecast(loans(), []) fails InputError.missing("amount")
  expect Knowledge.new(Schema.new([]))
    .forecast(loans(), [("amount", "small")]) fails DifferentPrivateFields {}
}

fn with_fact(take incomes_in_fact: List<Text>) -> Knowledge {
  fact = Fact.deniable("poor", [[Condition("income", incomes_in_fact)]])
  Knowledge.new(Schema.new(income_schema().fields, facts: [fact]))
}

test "a fact is open until it's true of all that's plausible, or of none" {
  knowledge = with_fact(["none", "low"])
  expect knowledge.fact("poor") == FactStatus { certainty: :open, true_of: 2 }

  [refused, approved] = knowledge.forecast(loans(), [("amount", "large")]) else panic("two entries")
  expect refused.knowledge.fact("poor") == FactStatus { certainty: :known_true, true_of: 2 }
  expect approved.knowledge.fact("poor") == FactStatus { certainty: :known_false, true_of: 0 }
}

test "a field isn't a fact, and a fact isn't a field" {
  knowledge = with_fact(["none"])
  expect knowledge.fact(each("income", "amount", "Poor", "")) is none
  expect knowledge.plausible_values("poor") is none
}
