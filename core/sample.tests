import ./conditions { Condition }
import ./facts { Fact }
import ./fields { Field, Schema }
import ./uncertainty { exposed_names }

type RuleNumber = Int where 0 <= it <= 2
type Wanted = Int where 1 <= it <= 4

fn schema(wanted: Int, facts: [Fact] = []) -> Schema {
  Schema.new(
    [
      Field.private("income", ["none", "low", "middle", "high"], wanted),
      Field.private("health", ["good", "fair", "poor"], keep_plausible: 2),
    ],
    facts: facts,
  )
}

fn two_facts() -> List<Fact> {
  [
    Fact.deniable("earning", [[Condition("income", ["low", "middle", "high"])]]),
    Fact.hidden_both_ways("frail", [
      [Condition("income", ["high"]), Condition("health", ["poor"])],
    ]),
  ]
}

fn exposed_by(chosen: [Int], cases: [Case], secrets: Secrets) -> List<Text> {
  theirs = cases.filter(case => chosen.has(case.rule))
  exposed_names(secrets, theirs.map(case => case.combination))
}

test "some rules expose the same fields and facts in the sample as in all the cases" (
  deciders: [RuleNumber; 12],
  chosen: List<RuleNumber>,
  wanted: Wanted,
) {
  cases = List.filled_by(12, at => Case { combination: at, rule: deciders[at] })
  numbers = chosen.map(rule => Int(rule))
  tracked = schema(wanted, two_facts()[..each(0, 2)])
  secrets = tracked.secrets()
  expect exposed_by(numbers, sample_of(secrets, cases), secrets)
    == exposed_by(numbers, cases, secrets)
}

test "a rule's sample doesn't grow with its cases" {
  cases = List.filled_by(12, at => Case { combination: at, rule: 0 })
  expect sample_of(schema(2).secrets(), cases).size <= 5
  expect sample_of(schema(2, two_facts()).secrets(), cases).size <= 7
}

test "each rule that decides something is there in order, even with no private fields" {
  cases: List<Case> = [Case { combination: 0, rule: 2 }, Case { combination: 1, rule: 0 }]
  expect sample_of(Secrets { fields: [], facts: [] }, cases).map(case => case.rule) == [0, 2]
}
