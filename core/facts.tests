import /fixtures/credit { bad_credit, record_field, record_is }
import ./alternatives { FactError }
import ./conditions { Condition }

fn three_fields_with(facts: [Fact]) -> Schema {
  Schema.new(
    [
      record_field(),
      Field.public("loan", ["small", "large"]),
      Field.private("job", ["working", "sick"], keep_plausible: 1),
    ],
    facts: facts,
  )
}

test "a fact is true where all the conditions of some alternative hold" {
  at_risk = Fact.hidden_both_ways("at risk", [
    [record_is(["bankrupt"])],
    [record_is(["late", "default", "bankrupt"]), Condition("job", ["sick"])],
    [record_is([])],
  ])

  // The combinations are each record while working, and then each one while sick.
  schema = three_fields_with([bad_credit(), at_risk])
  everyone = List.filled_by(12, at => Combination(at))
  expect schema.facts == [bad_credit(), at_risk]
  expect schema.secret_facts.map(fact => everyone.filter(each => fact.is_true_of(each)))
    == [[4, 5, 10, 11], [5, 9, 10, 11]]
}

test "a fact can't have the name of a field, or of another fact" {
  (name, problem) = each(
    ("record", FactError.name_of_a_field),
    ("loan", FactError.name_of_a_field),
    ("bad credit", FactError.name_of_another_fact),
  )

  second = Fact.deniable(name, [[record_is(["thin"])]])
  expect schema_error([bad_credit(), second]) == :bad_fact(name, problem)
}

test "a fact can only test listed values of private fields" {
  (condition, problem) = each(
    (Condition("loan", ["large"]), FactError.public_field("loan")),
    (Condition("age", ["old"]), FactError.unknown_field(1, 0)),
    (Condition("bad credit", []), FactError.unknown_field(1, 0)),
    (record_is(["poor"]), FactError.unknown_value(1, 0, 0)),
    (record_is(["thin", "late", "sick"]), FactError.unknown_value(1, 0, 2)),
  )

  odd = Fact.deniable("odd", [[record_is(["thin"])], [condition]])
  expect schema_error([bad_credit(), odd]) == :bad_fact("odd", problem)
}

test "a fact of either kind can't be true of everyone, or of nobody" {
  (good, bad) =
    (record_is(["excellent", "clean", "thin"]), record_is(["late", "default", "bankrupt"]))
  constants: List<(Alternatives, FactError)> = [
    ([], :never_true),
    ([[record_is(["thin"]), record_is(["late"])]], :never_true),
    ([[record_is([])]], :never_true),
    ([[]], :always_true),
    ([[good], []], :always_true),
    ([[good], [bad]], :always_true),
  ]

  (alternatives, problem) = each(constants)
  expect schema_error([Fact { name: "odd", kind: each(FactKind.all), alternatives }])
    == :bad_fact("odd", problem)
}

test "a bad field is reported before a bad fact, and an earlier fact before a later one" {
  (first, second) = (Fact.deniable("first", []), Fact.deniable("record", [[]]))
  expect Schema.new([Field.public("a", [])], facts: [first]) fails :no_values("a")
  expect schema_error([first, second]) == :bad_fact("first", :never_true)
}

test "the message for a bad fact names it and says what's wrong, but shows no value" {
  (condition, message) = each(
    (Condition("loan", ["large"]), "it tests loan, which is a public field"),
    (Condition("bankrupt", ["record"]), "the name in alternatives[0][0] isn't a field"),
    (record_is(["thin", "sick"]), "alternatives[0][0].values[1] isn't one that the field lists"),
    (record_is([]), "it's true of no combination"),
  )

  expect "{schema_error([Fact.deniable("odd", [[condition]])])}"
    == "the fact odd can't be used, since {message}"
}

fn schema_error(facts: [Fact]) -> SchemaError {
  _ = three_fields_with(facts) catch problem { return problem }
  panic("the schema was accepted")
}
