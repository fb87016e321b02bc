import ./conditions { Condition }
import ./facts { Fact }
import ./fields { Field }
import ./rules { Rule }

fn schema() -> Schema {
  Schema.new([
    Field.public("amount", ["small", "large"]),
    Field.private("income", ["none", "low", "middle", "high"], keep_plausible: 2),
  ])
}

fn rule(take when: List<Condition>, outcome: Str) -> Rule {
  Rule { when, outcome, reason: "full", general_reason: "general" }
}

fn loans() -> Table {
  Table.new(schema(), [
    rule([Condition("income", ["none"])], "refused"),
    rule([Condition("amount", ["large"]), Condition("income", ["none", "low"])], "refused"),
    rule([], "approved"),
  ])
}

fn incomes(forecast: [Disclosure]) -> List<Text> {
  forecast.map(
    each => "{each.answer.outcome}: {each.knowledge.plausible_values("income") else panic("no income")}"
  )
}

test "before any answer, everything is plausible" {
  knowledge = Knowledge.new(schema())
  expect knowledge.combination_count() == 4
  expect knowledge.plausible_values("income") == ["none", "low", "middle", "high"]
  expect knowledge.is_plausible([("income", "low")])
  expect knowledge.plausible_values("amount") is none
}

test "an outcome tells that earlier rules didn't match" {
  forecast = Knowledge.new(schema()).forecast(loans(), [("amount", "large")])
  expect incomes(forecast) == [`refused: ["none", "low"]`, `approved: ["middle", "high"]`]
  expect not forecast[1].knowledge.is_plausible([("income", "low")])
}

test "an outcome that leaves too few values comes with a warning" {
  forecast = Knowledge.new(schema()).forecast(loans(), [("amount", "small")])
  expect forecast[0].answer
    == Answer { outcome: "refused", explanation: :tells_too_much(["income"]) }
  expect forecast[1].answer.explanation is not :tells_too_much(_)
}

test "an answer that nobody plausible would get isn't listed" {
  approved = Knowledge.new(schema()).forecast(loans(), [("amount", "large")])[1].knowledge
  expect incomes(approved.forecast(loans(), [("amount", "small")]))
    == [`approved: ["middle", "high"]`]
}

test "a bad request, or a table for other private fields, is refused" {
  expect Knowledge.new(schema()).forecast(loans(), []) fails InputError.missing("amount")
  expect Knowledge.new(Schema.new([]))
    .forecast(loans(), [("amount", "small")]) fails DifferentPrivateFields {}
}

fn with_fact(take incomes_in_fact: List<Text>) -> Knowledge {
  fact = Fact.deniable("poor", [[Condition("income", incomes_in_fact)]])
  Knowledge.new(Schema.new(schema().fields, facts: [fact]))
}

test "a fact is open until it's true of all that's plausible, or of none" {
  knowledge = with_fact(["none", "low"])
  expect knowledge.fact("poor") == FactStatus { certainty: :open, true_of: 2 }

  [refused, approved] = knowledge.forecast(loans(), [("amount", "large")]) else panic("two entries")
  expect refused.knowledge.fact("poor") == FactStatus { certainty: :known_true, true_of: 2 }
  expect approved.knowledge.fact("poor") == FactStatus { certainty: :known_false, true_of: 0 }
}

test "a field isn't a fact, and a fact isn't a field" {
  knowledge = with_fact(["none"])
  expect knowledge.fact(each("income", "amount", "Poor", "")) is none
  expect knowledge.plausible_values("poor") is none
}
