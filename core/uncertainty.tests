import ./conditions { Condition }
import ./facts { Fact }
import ./fields { Field, Schema }

// The combinations are ill and well on a low income, then on a middle one, then on a high one.
fn schema(facts: [Fact] = []) -> Schema {
  Schema.new(
    [
      Field.private("ill", ["yes", "no"], keep_plausible: 2),
      Field.private("income", ["low", "middle", "high"], keep_plausible: 2),
    ],
    facts: facts,
  )
}

test "a value is listed once, in the field's order, if any combination has it" {
  expect plausible_values(schema().private_fields[1], [5, 0, 4]) == ["low", "high"]
  expect plausible_values(schema().private_fields[1], []).is_empty()
}

test "each field is measured by its own values, and not by the number of combinations" {
  expect exposed_names(schema().secrets(), [0, 2, 4]) == ["ill"]
  expect exposed_names(schema().secrets(), [2, 3]) == ["income"]
  expect exposed_names(schema().secrets(), [3]) == ["ill", "income"]
  expect exposed_names(schema().secrets(), [0, 3]).is_empty()
}

test "a fact is exposed if it's certain, and one that's hidden both ways also if it's ruled out" {
  with_facts = schema([
    Fact.hidden_both_ways("rich", [[Condition("income", ["high"])]]),
    Fact.deniable("not rich", [[Condition("income", ["low", "middle"])]]),
  ])

  secrets = with_facts.secrets()
  expect exposed_names(secrets, [0, 5]).is_empty()
  expect exposed_names(secrets, [0, 3]) == ["rich", "not rich"]
  expect exposed_names(secrets, [4, 5]) == ["income", "rich"]
}
