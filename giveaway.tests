// Compares the package with a slow recipient who is written from SPEC.md, works only with names,
// and tries every subject and every choice of reasons.

import random

type Person = List<Input>

const amounts: List<Text> = ["small", "large"]

data Scenario { fields: List<Field>, tables: List<List<Rule>> }

// If reasons are `nested`, each full reason belongs to one general reason.
fn draw_scenario(edit rng: random.Rng, are_nested: Bool) -> Scenario {
  fields: List<Field> = [
    Field.private("income", ["none", "low", "middle", "high"], 1 + rng.below(3)),
    Field.public("amount", amounts),
    Field.private("health", ["good", "fair", "poor"], 1 + rng.below(2)),
    Field.private("debt", ["yes", "no"], 1 + rng.below(2)),
  ]

  var tables = List<List<Rule>>()
  for _ in 0..2 {
    var drawn = List<Rule>()
    for left in reverse 0..1 + rng.below(6) {
      var when = List<Condition>()
      for _ in 0..if left == 0 { 0 } else { 1 + rng.below(2) } {
        field = fields[rng.below(fields.size)]
        when.push(Condition(field.name, field.values.filter(_ => rng.below(2) == 0)))
      }

      reason = rng.below(6)
      general = if are_nested { reason % 2 } else { rng.below(2) }
      outcome = if rng.below(4) == 0 { "approved" } else { "refused" }
      drawn.push(Rule {
        when,
        outcome,
        reason: "full {reason}",
        general_reason: "general {general}",
      })
    }

    tables.push(drawn)
  }

  Scenario { fields, tables }
}

fn everyone(all_fields: [Field]) -> List<Person> {
  var people: List<Person> = [[]]
  for field in all_fields {
    if field.privacy is :public { continue }
    people = people.flat_map(person => field.values.map(value => person + [(field.name, value)]))
  }

  people
}

fn first_match(rows: [Rule], facts: [Input]) -> Rule {
  rows.first_where(
    rule => rule.when.all(test => test.values.any(value => facts.has((test.field, value))))
  ) else panic("no rule matches")
}

fn values_among(people: [Person], field: Field) -> List<Text> {
  field.values.filter(value => people.any(person => person.has((field.name, value))))
}

fn exposed_among(people: [Person], all_fields: [Field]) -> List<Text> {
  all_fields
    .filter(
      field => field.privacy is :private(wanted) and values_among(people, field).size < wanted
    )
    .map(field => field.name)
}

// Someone whom the recipient can't yet rule out, and what they get for the latest request.
data Suspect { person: Person, rule: Rule, answer: Answer }

// Asks the same questions about every possible subject, and calls `check` for each question and
// each set of subjects whose earlier answers were all the same. It also checks that their ledgers
// count just that set as plausible.
fn interrogate<E>(seed: u64, are_nested: Bool, check: fn([Field], [Suspect]) fails E) {
  var rng = random.new(seed)
  scenario = draw_scenario(edit rng, are_nested)
  schema = Schema.new(scenario.fields)
  people = everyone(scenario.fields)
  var ledgers = people.map(person => Ledger.new(schema, person))
  var look_alikes: List<List<Int>> = [List.filled_by(people.size, at => at)]

  for _ in 0..3 {
    rows = scenario.tables[rng.below(2)]
    request: List<Input> = [("amount", amounts[rng.below(2)])]
    rule_table = Table.new(schema, rows)
    var suspects = List<Suspect>()
    for at, person in people {
      answer = ledgers[at].answer(rule_table, request)
      suspects.push(Suspect { person, rule: first_match(rows, person + request), answer })
    }

    for group in look_alikes { check(scenario.fields, group.map(at => suspects[at])) }
    look_alikes = look_alikes.flat_map(group => group.group_by(at => suspects[at].answer).values())
    for group in look_alikes {
      for at in group {
        expect_plausible(ledgers[at].knowledge, scenario.fields, group.map(other => people[other]))
      }
    }
  }
}

fn expect_plausible(known: Knowledge, all_fields: [Field], people: [Person]) {
  expect known.combination_count() == people.size
  for person in people { expect known.is_plausible(person) }
  for field in all_fields {
    if field.privacy is :private(_) {
      expect known.plausible_values(field.name) == values_among(people, field)
    }
  }
}

test "each answer is true, and is safe unless it warns of an outcome that isn't" (seed: u64) {
  interrogate(seed, are_nested: false, (all_fields, suspects) => {
    for suspect in suspects {
      rule = suspect.rule
      expect suspect.answer.outcome == rule.outcome

      same_outcome = suspects.filter(other => other.rule.outcome == rule.outcome)
      exposed = exposed_among(same_outcome.map(other => other.person), all_fields)
      if not exposed.is_empty() {
        expect suspect.answer.explanation == :tells_too_much(exposed)
        continue
      }

      allowed: List<Explanation> = [
        :full(rule.reason),
        :general(rule.general_reason),
        :outcome_only,
      ]
      expect allowed.has(suspect.answer.explanation)
      expect is_harmless(suspects.filter(other => other.answer == suspect.answer), all_fields)
    }
  })
}

fn is_harmless(suspects: [Suspect], all_fields: [Field]) -> Bool {
  exposed_among(suspects.map(suspect => suspect.person), all_fields).is_empty()
}

fn detail(explanation: Explanation) -> Int {
  match explanation {
    :full(_) => 2
    :general(_) => 1
    :outcome_only | :tells_too_much(_) => 0
  }
}

fn subsets(texts: [Text]) -> List<List<Text>> {
  var all: List<List<Text>> = [[]]
  for text in Set.of(texts) { all = all + all.map(subset => subset + [text]) }
  all
}

fn explained(rule: Rule, told: [Text]) -> Explanation {
  if told.has(rule.reason) { return :full(rule.reason) }
  if told.has(rule.general_reason) { :general(rule.general_reason) } else { :outcome_only }
}

test "no safe choice of reasons tells someone more and nobody less" (seed: u64) {
  interrogate(seed, are_nested: true, (all_fields, suspects) => {
    for _, peers in suspects.group_by(suspect => suspect.rule.outcome) {
      for told in subsets(
        peers.map(peer => peer.rule.reason) + peers.map(peer => peer.rule.general_reason)
      ) {
        gains =
          peers.map(peer => detail(explained(peer.rule, told)) - detail(peer.answer.explanation))
        if gains.any(gain => gain < 0) or gains.all(gain => gain == 0) { continue }

        groups = peers.group_by(peer => explained(peer.rule, told))
        expect groups.any((_, group) => not is_harmless(group, all_fields))
      }
    }
  })
}

test "everyone gets a reason if each general reason is safe" (seed: u64) {
  interrogate(seed, are_nested: false, (all_fields, suspects) => {
    for _, peers in suspects.group_by(suspect => suspect.rule.outcome) {
      groups = peers.group_by(peer => peer.rule.general_reason)
      if groups.all((_, group) => is_harmless(group, all_fields)) {
        expect peers.all(peer => detail(peer.answer.explanation) > 0)
      }
    }
  })
}

test "the drawn scenarios reach every kind of explanation" {
  var counts = [0; 4]
  for seed in 0..40 {
    interrogate(u64(seed), are_nested: true, (_, suspects) => {
      for suspect in suspects {
        counts[
          if suspect.answer.is_warning() { 3 } else { detail(suspect.answer.explanation) }
        ] += 1
      }
    })
  }

  expect counts.all(count => count >= 50)
}
