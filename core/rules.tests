import /fixtures/building { plain_rule }
import ./fields { Field }

fn schema() -> Schema {
  Schema.new([
    Field.public("amount", ["small", "large"]),
    Field.private("ill", ["yes", "no"], keep_plausible: 1),
    Field.private("income", ["low", "middle", "high"], keep_plausible: 2),
  ])
}

test "the first rule whose conditions all hold decides" {
  loans = Table.new(schema(), [
    plain_rule([Condition("amount", ["large"]), Condition("income", ["low", "middle"])]),
    plain_rule([Condition("ill", ["yes"])]),
    plain_rule([]),
  ])

  // The combinations are ill and well on a low income, then on a middle one, then on a high one.
  everyone: List<Combination> = [0, 1, 2, 3, 4, 5]
  expect loans.decide([("amount", "large")], everyone).map(case => case.rule) == [0, 0, 0, 0, 1, 2]
  expect loans.decide([("amount", "small")], everyone).map(case => case.rule) == [1, 2, 1, 2, 1, 2]
}

test "two conditions on one field both have to hold, and one with no values never does" {
  loans = Table.new(schema(), [
    plain_rule([Condition("ill", [])]),
    plain_rule([Condition("income", ["low", "middle"]), Condition("income", ["middle", "high"])]),
    plain_rule([]),
  ])

  expect loans.decide([("amount", "small")], [0, 2, 4]).map(case => case.rule) == [2, 1, 2]
}

test "a misspelled condition is refused" {
  expect Table.new(schema(), [
    plain_rule([]),
    plain_rule([Condition("age", ["old"])]),
  ]) fails :unknown_field(1, "age")
  expect Table.new(schema(), [
    plain_rule([Condition("ill", ["no", "maybe"])]),
    plain_rule([]),
  ]) fails :unknown_value(0, "ill", "maybe")
}

test "a table has to end with a rule that matches everything" {
  expect Table.new(schema(), []) fails :no_catch_all
  expect Table.new(schema(), [plain_rule([Condition("ill", ["yes"])])]) fails :no_catch_all
}
