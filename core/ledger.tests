import tasks
import /fixtures/building { numbers, plain_rule, refusal, table_of }
import /fixtures/income { income_schema, incomes, loans }
import ./conditions { Condition }
import ./fields { Field }

test "two answers that are each harmless can tell too much together" {
  var ledger = Ledger.new(income_schema(), [("income", "low")])
  expect not ledger.answer(loans(), [("amount", "small")]).is_warning()
  expect ledger.knowledge.plausible_values("income") == ["low", "middle", "high"]

  expect ledger.answer(loans(), [("amount", "large")])
    == Answer { outcome: "refused", explanation: :tells_too_much(["income"]) }

  expect ledger.knowledge.plausible_values("income") == ["low"]

  // What's out stays out.
  expect ledger.answer(loans(), [("amount", "small")]).is_warning()
}

test "answers from different tables add up" {
  discounts = Table.new(Schema.new([Field.private("income", incomes, keep_plausible: 2)]), [
    plain_rule([Condition("income", ["high"])], "full price"),
    plain_rule([], "discount"),
  ])

  var ledger = Ledger.new(income_schema(), [("income", "middle")])
  expect ledger.answer(loans(), [("amount", "small")]).outcome == "approved"
  expect ledger.answer(discounts, []).outcome == "discount"
  expect ledger.knowledge.plausible_values("income") == ["low", "middle"]
}

test "a bad request tells nothing" {
  var ledger = Ledger.new(income_schema(), [("income", each(incomes))])
  expect ledger.answer(loans(), [("amount", "huge")]) fails InputError.unknown_value("amount")
  expect ledger.knowledge.combination_count() == 4
}

test "a table is refused unless its private fields are exactly the ledger's" {
  (income, ill) = (Field.private("income", incomes, 2), Field.private("ill", ["yes", "no"], 1))
  near_misses: List<List<Field>> = [
    [ill, income],
    [income],
    [income, ill, Field.private("debt", ["yes", "no"], 1)],
    [income, Field.private("sick", ill.values, 1)],
    [income, Field.public("ill", ill.values)],
    [income, Field.private("ill", ["no", "yes"], 1)],
    [income, Field.private("ill", ill.values, 2)],
  ]

  other = Table.new(Schema.new(each(near_misses)), [plain_rule([], "approved")])
  var ledger = Ledger.new(Schema.new([income, ill]), [("income", each(incomes)), ("ill", "no")])
  expect ledger.answer(other, []) fails DifferentPrivateFields {}
  expect ledger.knowledge.combination_count() == 8
}

test "the choice of a vaguer explanation counts as information" {
  refusals = Table.new(income_schema(), [
    refusal([Condition("income", ["none"])], "no income", "policy"),
    refusal([Condition("income", ["high"])], "too rich", "policy"),
    refusal([], "no funds left", "policy"),
  ])

  var ledger = Ledger.new(income_schema(), [("income", "none")])
  expect ledger.answer(refusals, [("amount", "small")]).explanation == :general("policy")

  // The general reason is true of every income, but the others would have got the full one.
  expect ledger.knowledge.plausible_values("income") == ["none", "high"]
}

// Refuses `count` postcodes, with a rule for each region of `region_size`, and asks about the last.
fn ask_by_postcode(count: Size, region_size: Size) -> Answer {
  postcodes = numbers(count)
  by_postcode = Schema.new([Field.private("postcode", postcodes, keep_plausible: 2)])
  regions = List.filled_by(count / region_size, at => {
    in_region = Condition("postcode", postcodes[at * region_size..][..region_size])
    refusal([in_region], "region {at}", "not served")
  })

  var ledger = Ledger.new(by_postcode, [("postcode", postcodes[count - 1])])
  ledger.answer(table_of(by_postcode, regions), [])
}

test "rules that list 60,000 postcodes are checked and answered in seconds" {
  set_time_limit(120s)
  answer = tasks.isolated(limits: tasks.Limits { cpu: :total(10s) }, () => {
    ask_by_postcode(60_000, region_size: 30_000)
  })

  expect answer.explanation == :full("region 1")
}

test "500 rules over 5,000 postcodes are answered in a few megabytes" {
  set_time_limit(120s)
  answer = tasks.isolated(limits: tasks.Limits { memory: 32 << 20 }, () => {
    ask_by_postcode(5_000, region_size: 10)
  })

  expect answer.explanation == :full("region 499")
}
