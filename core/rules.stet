// A first-match table, and which of its rules decides each combination of private values.

import ./conditions { Condition }
import ./fields { Schema }
import ./inputs { Input }
import ./numbering { Combination }

// A rule matches if all of its conditions hold. Rules that have the same outcome and share a reason
// can't be told apart by it, so a general reason hides most when many rules share it.
pub data Rule { when: List<Condition>, outcome: Text, reason: Text, general_reason: Text }

// A `rule` is a position in the table, counted from 0.
pub type TableError =
  | unknown_field(rule: Size, field: Text)
  | unknown_value(rule: Size, field: Text, value: Text)
  | no_catch_all

pub TableError is Shown {
  fn text(self) -> Text {
    match self {
      :unknown_field(rule, field) => "rules[{rule}] tests {field}, which isn't a field"
      :unknown_value(rule, field, value) =>
        "rules[{rule}] tests for {value}, which isn't a value of {field}"
      :no_catch_all => "a table has to end with a rule that has no conditions"
    }
  }
}

pub type Table { pub readonly schema: Schema, pub readonly rules: List<Rule> }
  claim @rules.size > 0 and @rules[@rules.size - 1].when.is_empty()

// The last rule has to match everything, since a request that failed only for some subjects would
// give their values away without being counted.
pub fn Table.new(take schema: Schema, take rules: List<Rule>) -> Table fails TableError {
  claim never panics
  claim succeeds
    == (rules.last() is some(last) and last.when.is_empty() and every rule in rules {
      every condition in rule.when { condition.is_about(schema.fields) }
    })

  claim if succeeds { result.schema == schema and result.rules == rules }

  listed = schema.fields.map(field => Set.of(field.values))
  for at, rule in rules {
    for condition in rule.when {
      position = schema.fields.find_where(field => field.name == condition.field)
        else fail :unknown_field(at, condition.field)

      if condition.values.first_where(value => not listed[position].has(value)) is some(value) {
        fail :unknown_value(at, condition.field, value)
      }
    }
  }

  if not (rules.last() is some(last) and last.when.is_empty()) { fail :no_catch_all }
  Table { schema, rules }
}

// A combination, and the position of the rule that decides it.
internal data Case { combination: Combination, rule: Size }

internal fn Table.decide(self, request: [Input], combinations: [Combination]) -> List<Case> {
  claim result.size == combinations.size
  claim every at, case in result {
    case.combination == combinations[at] and @is_first_match(case.rule, request, case.combination)
  }

  tests =
    @rules.map(rule => rule.when.map(condition => condition.test(@schema.private_fields, request)))
  combinations.map(combination => {
    rule = tests.find_where(row => row.all(test => test.passes(combination)))
      else panic("the last rule has no conditions")

    Case { combination, rule }
  })
}

// What a table means, in terms of the names that its author wrote.

internal spec fn Table.is_first_match(
  self,
  at: Int,
  request: [Input],
  combination: Combination,
) -> Bool {
  0 <= at < @rules.size
    and @rules[at].matches(@schema, request, combination)
    and every earlier in 0..at { not @rules[earlier].matches(@schema, request, combination) }
}

spec fn Rule.matches(self, schema: Schema, request: [Input], combination: Combination) -> Bool {
  every condition in @when { condition.holds(schema.private_fields, request, combination) }
}
