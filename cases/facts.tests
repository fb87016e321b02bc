// Worked cases of keeping a fact from a recipient, through the calls that a user has.

import giveaway {
  Answer, Certainty, Condition, DifferentPrivateFields, Fact, FactKind, FactStatus, Field,
  InputError, Knowledge, Ledger, Rule, Schema, Table, UntrackedFact,
}
import /fixtures/building { approval, approved, refusal, refused }
import /fixtures/credit {
  bad_credit, credit_rules, credit_table, ledger_with, record_is, records, schema_with,
}

fn status(certainty: Certainty, true_of: Size) -> FactStatus { FactStatus { certainty, true_of } }

// Returns a subject's first answer, and what's known after it.
fn ask(facts: [Fact], record: Str, rules: [Rule] = credit_rules()) -> (Answer, Knowledge) {
  var ledger = ledger_with(facts, record)
  answer = ledger.answer(Table.new(schema_with(facts), rules), [])
  (answer, ledger.knowledge)
}

test "with no fact, two values are enough for the full reason" {
  expect ask([], "bankrupt").0 == refused(:full("serious arrears"))
}

test "a reason that would expose a fact is held back, and so is its cover" {
  (answer, known) = ask([bad_credit(each(FactKind.all))], each("bankrupt", "thin"))
  expect answer == refused(:general("credit history"))
  expect known.fact("bad credit") == status(:open, 2)
  expect known.combination_count() == 4
  expect known.fact("record") is none
}

test "a deniable fact may be known to be false" {
  (answer, known) = ask([bad_credit()], "clean")
  expect answer == approved(:full("passed"))
  expect known.fact("bad credit") == status(:known_false, 0)
}

test "an outcome that rules out a fact that's hidden both ways comes with a warning" {
  expect ask([bad_credit(:hidden_both_ways)], "clean").0
    == approved(:tells_too_much(["bad credit"]))
}

test "an earlier answer from another table counts toward exposing a fact" {
  (_, known) = ask([bad_credit()], "bankrupt")
  strict = Table.new(schema_with([bad_credit()]), [credit_rules()[0], approval()])
  [no, yes] = known.forecast(strict, []) else panic("there are two entries")

  expect no.answer == refused(:tells_too_much(["bad credit"]))
  expect no.knowledge.fact("bad credit") == status(:known_true, 2)
  expect yes.answer == approved(:full("passed"))
  expect yes.knowledge.plausible_values("record") == ["thin", "late"]
}

test "a warning names the exposed fields, and then the exposed facts" {
  (_, known) = ask([bad_credit()], "bankrupt")
  bankrupt = refusal([record_is(["bankrupt"])], "serious arrears", "credit history")
  strict = Table.new(schema_with([bad_credit()]), [bankrupt, approval()])
  [no, yes] = known.forecast(strict, []) else panic("there are two entries")

  expect no.answer == refused(:tells_too_much(["record", "bad credit"]))
  expect yes.answer == approved(:full("passed"))
  expect yes.knowledge.plausible_values("record") == ["thin", "late", "default"]
  expect yes.knowledge.fact("bad credit") == status(:open, 1)
}

test "if even a general reason would expose a fact, the outcome comes alone" {
  var rules = credit_rules()
  rules[1].general_reason = "file"
  expect ask([bad_credit()], each("bankrupt", "thin"), rules).0 == refused(:outcome_only)
}

test "a fact may span fields, and the smallest safe reason covers for it" {
  (sick, jobless) = (Condition("job", ["sick"]), Condition("job", ["none"]))
  no_savings = Condition("savings", ["none"])
  schema = Schema.new(
    [
      Field.private("job", ["working", "retired", "sick", "none"], keep_plausible: 1),
      Field.private("savings", ["none", "low", "high"], keep_plausible: 1),
    ],
    facts: [Fact.deniable("hardship", [[sick], [jobless, no_savings]])],
  )

  means_test = Table.new(schema, [
    refusal([sick], "ill", "means"),
    refusal([Condition("job", ["retired"])], "retired", "means"),
    refusal([jobless, no_savings], "destitute", "means"),
    refusal([no_savings], "no savings", "means"),
    approval(),
  ])

  forecast = Knowledge.new(schema).forecast(means_test, [])
  expect forecast.map(entry => (entry.answer, entry.knowledge.combination_count())) == [
    (refused(:general("means")), 5),
    (refused(:full("retired")), 3),
    (approved(:full("passed")), 4),
  ]

  expect forecast[0].knowledge.fact("hardship") == status(:open, 4)

  var ledger = Ledger.new(schema, [("job", "working"), ("savings", "none")])
  expect ledger.answer(means_test, []) == refused(:general("means"))
}

test "the ledger's facts apply to a table that has none" {
  record = each(records)
  var ledger = ledger_with([bad_credit()], record)
  expect (ledger.answer(credit_table(), []), ledger.knowledge) == ask([bad_credit()], record)
}

test "a table is refused, whoever the subject is, unless its fact is written as the ledger's is" {
  near_misses: List<List<Fact>> = [
    [],
    [bad_credit(:hidden_both_ways)],
    [Fact { ..bad_credit(), name: "poor credit" }],
    [Fact.deniable("bad credit", [[record_is(["bankrupt"])]])],
    [Fact.deniable("bad credit", [[record_is(["bankrupt", "default"])]])],
    [Fact.deniable("bad credit", [[record_is(["default"])], [record_is(["bankrupt"])]])],
  ]

  loans = credit_table([bad_credit()])
  var ledger = ledger_with(each(near_misses), each(records))
  expect ledger.answer(loans, []) fails UntrackedFact { name: "bad credit" }
  expect ledger.knowledge.forecast(loans, []) fails UntrackedFact { name: "bad credit" }
  expect ledger.knowledge.combination_count() == 6
}

fn hidden(record: Str) -> Fact {
  Fact.hidden_both_ways("is {record}", [[record_is([record])]])
}

test "a table may list facts in any order, and a warning follows the ledger's" {
  loans = credit_table([hidden("late"), hidden("thin")])
  tracked = schema_with([hidden("thin"), hidden("default"), hidden("clean"), hidden("late")])
  var ledger = Ledger.new(tracked, [("record", "clean")])
  expect ledger.answer(loans, []) == approved(:tells_too_much(["is thin", "is default", "is late"]))
}

test "different fields are reported first, then the first untracked fact, and then a bad request" {
  table_facts: List<Fact> = [bad_credit(), hidden("thin"), hidden("late")]
  loans = credit_table(table_facts)
  bad_request: List<(Text, Text)> = [("loan", "large")]

  other_fields = Knowledge.new(schema_with([], keep_plausible: 1))
  expect other_fields.forecast(loans, bad_request) fails DifferentPrivateFields {}

  fewer_facts = Knowledge.new(schema_with([bad_credit()]))
  expect fewer_facts.forecast(loans, bad_request) fails UntrackedFact { name: "is thin" }

  same_facts = Knowledge.new(schema_with(table_facts))
  expect same_facts.forecast(loans, bad_request) fails InputError.unknown_field(0)
}

expect "{UntrackedFact { name: "bad credit" }}".contains("the table's fact bad credit isn't")
