import ./fields { Field, Schema }
import ./uncertainty { exposed_fields }

type RuleNumber = Int where 0 <= it <= 2
type Wanted = Int where 1 <= it <= 4

fn secrets(wanted: Int) -> List<Secret> {
  Schema.new([
    Field.private("income", ["none", "low", "middle", "high"], wanted),
    Field.private("health", ["good", "fair", "poor"], keep_plausible: 2),
  ]).secrets
}

fn exposed_by(chosen: [Int], cases: [Case], wanted: Int) -> List<Text> {
  theirs = cases.filter(case => chosen.has(case.rule))
  exposed_fields(secrets(wanted), theirs.map(case => case.combination))
}

test "some rules expose the same fields in the sample as in all the cases" (
  deciders: [RuleNumber; 12],
  chosen: List<RuleNumber>,
  wanted: Wanted,
) {
  cases = List.filled_by(12, at => Case { combination: at, rule: deciders[at] })
  numbers = chosen.map(rule => Int(rule))
  expect exposed_by(numbers, sample_of(secrets(wanted), cases), wanted)
    == exposed_by(numbers, cases, wanted)
}

test "a rule's sample doesn't grow with its cases" {
  cases = List.filled_by(12, at => Case { combination: at, rule: 0 })
  expect sample_of(secrets(2), cases).size <= 5
}

test "each rule that decides something is there in order, even with no private fields" {
  cases: List<Case> = [Case { combination: 0, rule: 2 }, Case { combination: 1, rule: 0 }]
  expect sample_of([], cases).map(case => case.rule) == [0, 2]
}
