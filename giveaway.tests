// Compares the package with a slow recipient who is written from SPEC.md and NOTES.md, works only
// with names, and tries every subject and every choice of reasons.

import random
import ./fixtures/building { refusal, table_of }

type Person = List<Input>

const amounts: List<Text> = ["small", "large"]

data Scenario { fields: List<Field>, tables: List<List<Rule>> }

// Small tables have a few broad rules over one schema. Large ones have many narrow rules over any
// schema, and huge ones also have too many reasons to try every choice of them.
type Scale = small | large | huge

// If reasons are `nested`, each full reason belongs to one general reason.
fn draw_scenario(edit rng: random.Rng, scale: Scale, are_nested: Bool) -> Scenario {
  if scale is :small { return draw_small_scenario(edit rng, are_nested) }

  fields = draw_fields(edit rng)
  (rule_limit, reasons, generals) = if scale is :large { (24, 6, 3) } else { (60, 30, 6) }
  var tables = List<List<Rule>>()
  for _ in 0..2 {
    var drawn = List<Rule>()
    for left in reverse 0..1 + rng.below(rule_limit) {
      reason = rng.below(reasons)
      general = if are_nested { reason % generals } else { rng.below(generals) }
      drawn.push(Rule {
        when: if left == 0 { [] } else { draw_narrow_conditions(edit rng, fields) },
        outcome: if rng.below(5) > 0 { "refused" } else { ["approved", "referred"][rng.below(2)] },
        reason: "full {reason}",
        general_reason: "general {general}",
      })
    }

    tables.push(drawn)
  }

  Scenario { fields, tables }
}

// Up to four private fields with at most 48 combinations, and up to two public fields.
fn draw_fields(edit rng: random.Rng) -> List<Field> {
  var drawn = List<Field>(), room = 48
  private_count = [0, 1, 1, 1, 1, 2, 2, 2, 3, 4][rng.below(10)]
  for at in 0..private_count {
    size = 1 + rng.below(if at == private_count - 1 { room } else { min(room, 4) })
    room /= size
    values = List.filled_by(size, value => "value {value}")
    drawn.push(Field.private("private {at}", values, min(size, [1, 2, 2, 3, 4][rng.below(5)])))
  }

  for at in 0..rng.below(3) { drawn.push(Field.public("public {at}", amounts)) }
  rng.shuffle(edit drawn)
  drawn
}

// Each rule takes few subjects, so that there are some left for the later ones.
fn draw_narrow_conditions(edit rng: random.Rng, all_fields: [Field]) -> List<Condition> {
  var when = List<Condition>()
  for field in all_fields {
    if field.values.size <= 4 and rng.below(2) == 0 { continue }
    var values = List<Text>()
    for _ in 0..1 + rng.below(2) { values.push(field.values[rng.below(field.values.size)]) }
    when.push(Condition(field.name, values))
  }

  when
}

fn draw_request(edit rng: random.Rng, all_fields: [Field]) -> List<Input> {
  var request = List<Input>()
  for field in all_fields {
    if field.privacy is :public {
      request.push((field.name, field.values[rng.below(field.values.size)]))
    }
  }

  request
}

fn draw_small_scenario(edit rng: random.Rng, are_nested: Bool) -> Scenario {
  fields: List<Field> = [
    Field.private("income", ["none", "low", "middle", "high"], 1 + rng.below(3)),
    Field.public("amount", amounts),
    Field.private("health", ["good", "fair", "poor"], 1 + rng.below(2)),
    Field.private("debt", ["yes", "no"], 1 + rng.below(2)),
  ]

  var tables = List<List<Rule>>()
  for _ in 0..2 {
    var drawn = List<Rule>()
    for left in reverse 0..1 + rng.below(6) {
      var when = List<Condition>()
      for _ in 0..if left == 0 { 0 } else { 1 + rng.below(2) } {
        field = fields[rng.below(fields.size)]
        when.push(Condition(field.name, field.values.filter(_ => rng.below(2) == 0)))
      }

      reason = rng.below(6)
      general = if are_nested { reason % 2 } else { rng.below(2) }
      outcome = if rng.below(4) == 0 { "approved" } else { "refused" }
      drawn.push(Rule {
        when,
        outcome,
        reason: "full {reason}",
        general_reason: "general {general}",
      })
    }

    tables.push(drawn)
  }

  Scenario { fields, tables }
}

// Up to three facts, without those that turn out to be true of everyone or of nobody.
fn draw_facts(edit rng: random.Rng, all_fields: [Field]) -> List<Fact> {
  if all_fields.all(field => field.privacy is :public) { return [] }

  people = everyone(all_fields)
  var drawn = List<Fact>()
  for at in 0..1 + rng.below(3) {
    alternatives = draw_alternatives(edit rng, all_fields)
    kind: FactKind = if rng.below(3) == 0 { :hidden_both_ways } else { :deniable }
    fact = Fact { name: "fact {at}", kind, alternatives }
    match status_among(people, fact).certainty {
      :open => drawn.push(fact)
      :known_true => expect Schema.new(all_fields, facts: [fact]) fails :bad_fact(_, :always_true)
      :known_false => expect Schema.new(all_fields, facts: [fact]) fails :bad_fact(_, :never_true)
    }
  }

  drawn
}

fn draw_alternatives(edit rng: random.Rng, all_fields: [Field]) -> List<List<Condition>> {
  private = all_fields.filter(field => field.privacy is :private(_))
  if private.is_empty() { return [[]] }

  var alternatives = List<List<Condition>>()
  for _ in 0..1 + rng.below(2) {
    var when = List<Condition>()
    for _ in 0..1 + rng.below(2) {
      field = private[rng.below(private.size)]
      when.push(Condition(field.name, field.values.filter(_ => rng.below(3) > 0)))
    }

    alternatives.push(when)
  }

  alternatives
}

// Raises some minimums, adds up to three facts among those that are there, and may replace the
// public fields.
fn draw_stricter(edit rng: random.Rng, scene: Scene) -> Scene {
  var all_fields = List<Field>()
  for field in scene.fields {
    if field.privacy is :private(wanted) and wanted < field.values.size and rng.below(3) == 0 {
      all_fields.push(Field.private(field.name, field.values, wanted + 1))
    } else {
      all_fields.push(field)
    }
  }

  if rng.below(2) == 0 {
    all_fields.retain(field => field.privacy is :private(_))
    all_fields.insert(rng.below(all_fields.size + 1), Field.public("office", amounts))
  }

  var kept = copy scene.facts
  for fact in draw_facts(edit rng, all_fields) {
    if rng.below(2) == 0 { kept.push(Fact { ..fact, name: "later fact {kept.size}" }) }
  }

  rng.shuffle(edit kept)
  Scene { ..scene, fields: all_fields, facts: kept }
}

fn everyone(all_fields: [Field]) -> List<Person> {
  var people: List<Person> = [[]]
  for field in all_fields {
    if field.privacy is :public { continue }
    people = people.flat_map(person => field.values.map(value => person + [(field.name, value)]))
  }

  people
}

fn all_hold(when: [Condition], inputs: [Input]) -> Bool {
  when.all(test => test.values.any(value => inputs.has((test.field, value))))
}

fn is_true(alternatives: [List<Condition>], person: Person) -> Bool {
  alternatives.any(when => all_hold(when, person))
}

fn first_match(rows: [Rule], inputs: [Input]) -> Rule {
  rows.first_where(rule => all_hold(rule.when, inputs)) else panic("no rule matches")
}

fn status_among(people: [Person], fact: Fact) -> FactStatus {
  truths = people.map(person => is_true(fact.alternatives, person))
  true_of = truths.count(truth => truth)
  if not truths.has(false) { return FactStatus { certainty: :known_true, true_of } }
  FactStatus { certainty: if truths.has(true) { :open } else { :known_false }, true_of }
}

fn values_among(people: [Person], field: Field) -> List<Text> {
  field.values.filter(value => people.any(person => person.has((field.name, value))))
}

fn exposed_among(people: [Person], scene: Scene) -> List<Text> {
  exposed_fields = scene.fields.filter(
    field => field.privacy is :private(wanted) and values_among(people, field).size < wanted
  )

  exposed_facts = scene.facts.filter(fact => match status_among(people, fact).certainty {
    :known_true => true
    :known_false => fact.kind is :hidden_both_ways
    :open => false
  })

  exposed_fields.map(field => field.name) + exposed_facts.map(fact => fact.name)
}

// The ledgers' fields and facts, and the table that the latest request was put to.
data Scene { fields: List<Field>, facts: List<Fact>, rows: List<Rule> }

// Someone whom the recipient can't yet rule out, and what they get for the latest request.
data Suspect { person: Person, rule: Rule, answer: Answer }

// What a scenario has besides fields and tables.
type Extras = nothing_more | with_facts | with_facts_and_statements | with_moves_too

// Asks the same questions about every possible subject, and calls `check` for each question and
// each set of subjects whose earlier answers and statements were all the same. It also checks that
// their ledgers count just that set as plausible.
fn interrogate<E>(
  seed: u64,
  scale: Scale,
  are_nested: Bool,
  extras: Extras,
  check: fn(Scene, [Suspect]) fails E,
) {
  var rng = random.new(seed)
  scenario = draw_scenario(edit rng, scale, are_nested)
  kept: List<Fact> = if extras is :nothing_more {
    []
  } else {
    draw_facts(edit rng, scenario.fields)
  }

  schema = Schema.new(scenario.fields, facts: kept)
  people = everyone(scenario.fields)
  var ledgers = people.map(person => Ledger.new(schema, person))
  var look_alikes: List<List<Int>> = [List.filled_by(people.size, at => at)]
  var scene = Scene { fields: scenario.fields, facts: kept, rows: [] }

  for _ in 0..3 {
    rows = scenario.tables[rng.below(2)]
    request = draw_request(edit rng, scenario.fields)
    scene.rows = rows
    if extras is :with_moves_too and rng.below(2) == 0 {
      scene = draw_stricter(edit rng, scene)
      stricter = Schema.new(scene.fields, facts: scene.facts)
      for group in look_alikes {
        peers = group.map(at => people[at])
        for at in group {
          expect ledgers[at].move_to(stricter) == exposed_among(peers, scene)
          expect_plausible(ledgers[at].knowledge, scene, peers)
        }
      }
    }

    rule_table = Table.new(table_schema(scenario, scene), rows)
    if extras is :with_facts_and_statements | :with_moves_too and rng.below(2) == 0 {
      statement = draw_alternatives(edit rng, scenario.fields)
      look_alikes = look_alikes.flat_map(group => {
        group.group_by(at => is_true(statement, people[at])).values()
      })

      for group in look_alikes {
        peers = group.map(at => people[at])
        for at in group { learn_whether(statement, edit ledgers[at], scene, peers) }
      }
    }

    var suspects = List<Suspect>()
    for at, person in people {
      answer = ledgers[at].answer(rule_table, request)
      suspects.push(Suspect { person, rule: first_match(rows, person + request), answer })
    }

    for group in look_alikes { check(scene, group.map(at => suspects[at])) }

    look_alikes = look_alikes.flat_map(group => group.group_by(at => suspects[at].answer).values())
    for group in look_alikes {
      for at in group {
        expect_plausible(ledgers[at].knowledge, scene, group.map(other => people[other]))
      }
    }
  }
}

// The tables keep their own public fields. They list only some of the ledgers' facts, and in
// another order.
fn table_schema(scenario: Scenario, scene: Scene) -> Schema {
  all_fields = scenario.fields.map(field => {
    if field.privacy is :public { return field }
    scene.fields.first_where(each => each.name == field.name) else panic("no private field is lost")
  })

  Schema.new(all_fields, facts: scene.facts.reversed().filter(fact => fact.name != "fact 0"))
}

// Records a statement, which may be false of the subject. `peers` are those whom that should leave
// plausible.
fn learn_whether(statement: Statement, edit ledger: Ledger, scene: Scene, peers: [Person]) {
  exposed = exposed_among(peers, scene)
  if is_true(statement, peers[0]) {
    expect ledger.record_statement(statement) == exposed
  } else {
    expect ledger.record_statement(statement) fails :false_of_subject(names) and names == exposed
  }

  expect_plausible(ledger.knowledge, scene, peers)
}

fn expect_plausible(known: Knowledge, scene: Scene, people: [Person]) {
  expect known.combination_count() == people.size
  for person in people { expect known.is_plausible(person) }
  for fact in scene.facts { expect known.fact(fact.name) == status_among(people, fact) }
  for field in scene.fields {
    if field.privacy is :private(_) {
      expect known.plausible_values(field.name) == values_among(people, field)
    }
  }
}

test "each answer is true, and is safe unless it warns of an outcome that isn't" (seed: u64) {
  interrogate(
    seed,
    each(Scale.all),
    are_nested: false,
    extras: each(Extras.all),
    (scene, suspects) => {
      for suspect in suspects {
        rule = suspect.rule
        expect suspect.answer.outcome == rule.outcome

        same_outcome = suspects.filter(other => other.rule.outcome == rule.outcome)
        exposed = exposed_among(same_outcome.map(other => other.person), scene)
        if not exposed.is_empty() {
          expect suspect.answer.explanation == :tells_too_much(exposed)
          continue
        }

        allowed: List<Explanation> = [
          :full(rule.reason),
          :general(rule.general_reason),
          :outcome_only,
        ]
        expect allowed.has(suspect.answer.explanation)
        expect is_harmless(suspects.filter(other => other.answer == suspect.answer), scene)
      }
    },
  )
}

fn is_harmless(suspects: [Suspect], scene: Scene) -> Bool {
  exposed_among(suspects.map(suspect => suspect.person), scene).is_empty()
}

fn detail(explanation: Explanation) -> Int {
  match explanation {
    :full(_) => 2
    :general(_) => 1
    :outcome_only | :tells_too_much(_) => 0
  }
}

fn subsets(texts: [Text]) -> List<List<Text>> {
  var all: List<List<Text>> = [[]]
  for text in Set.of(texts) { all = all + all.map(subset => subset + [text]) }
  all
}

fn explained(rule: Rule, told: [Text]) -> Explanation {
  if told.has(rule.reason) { return :full(rule.reason) }
  if told.has(rule.general_reason) { :general(rule.general_reason) } else { :outcome_only }
}

test "no safe choice of reasons tells someone more and nobody less" (seed: u64) {
  interrogate(
    seed,
    each(Scale.small, Scale.large),
    are_nested: each(true, false),
    extras: each(Extras.all),
    (scene, suspects) => {
      for _, peers in suspects.group_by(suspect => suspect.rule.outcome) {
        for told in subsets(
          peers.map(peer => peer.rule.reason) + peers.map(peer => peer.rule.general_reason)
        ) {
          gains =
            peers.map(peer => detail(explained(peer.rule, told)) - detail(peer.answer.explanation))
          if gains.any(gain => gain < 0) or gains.all(gain => gain == 0) { continue }

          groups = peers.group_by(peer => explained(peer.rule, told))
          expect groups.any((_, group) => not is_harmless(group, scene))
        }
      }
    },
  )
}

// The reasons that NOTES.md says are told at one step, to those who so far get the same answer.
fn told_at_step(peers: [Suspect], scene: Scene, reason_of: fn(Rule) -> Text) -> List<Text> {
  groups = peers.group_by(peer => reason_of(peer.rule))
  safe = Set.of(scene.rows.filter(rule => rule.outcome == peers[0].rule.outcome).map(reason_of))
    .keys()
    .filter(reason => groups.get(reason) is some(group) and is_harmless(group, scene))
  rest = peers.filter(peer => not safe.has(reason_of(peer.rule)))
  if rest.is_empty() or is_harmless(rest, scene) { return safe }

  cover = safe.sorted_by(reason => groups[reason].size).first() else return []
  safe.filter(reason => reason != cover)
}

// Pairs each answer with the explanation that settling general reasons and then full ones gives.
fn settle(suspects: [Suspect], scene: Scene) -> List<(Answer, Explanation)> {
  var pairs = List<(Answer, Explanation)>()
  for _, peers in suspects.group_by(suspect => suspect.rule.outcome) {
    if not is_harmless(peers, scene) { continue }
    generals = told_at_step(peers, scene, rule => rule.general_reason)
    for _, group in peers.group_by(peer => explained(peer.rule, generals)) {
      fulls = told_at_step(group, scene, rule => rule.reason)
      for peer in group {
        pairs.push((peer.answer, explained(peer.rule, generals + fulls)))
      }
    }
  }

  pairs
}

test "general reasons are settled and then full ones, with the smallest cover" (seed: u64) {
  interrogate(
    seed,
    each(Scale.all),
    are_nested: true,
    extras: each(Extras.all),
    (scene, suspects) => {
      for (answer, settled) in settle(suspects, scene) { expect answer.explanation == settled }
    },
  )
}

test "a full reason under several general ones is told wherever its part can be" (seed: u64) {
  interrogate(
    seed,
    each(Scale.all),
    are_nested: false,
    extras: each(Extras.all),
    (scene, suspects) => {
      for (answer, settled) in settle(suspects, scene) {
        expect detail(answer.explanation) >= detail(settled)
      }
    },
  )
}

test "everyone gets a reason if each general reason is safe" (seed: u64) {
  interrogate(
    seed,
    each(Scale.all),
    are_nested: false,
    extras: each(Extras.all),
    (scene, suspects) => {
      for _, peers in suspects.group_by(suspect => suspect.rule.outcome) {
        groups = peers.group_by(peer => peer.rule.general_reason)
        if groups.all((_, group) => is_harmless(group, scene)) {
          expect peers.all(peer => detail(peer.answer.explanation) > 0)
        }
      }
    },
  )
}

test "asking again gets the same answer, so no detail was held back for nothing" (seed: u64) {
  var rng = random.new(seed)
  has_facts = each(false, true)
  for _ in 0..20 {
    rule_table = draw_shared_reasons(edit rng)
    all_fields = rule_table.schema.fields
    kept: List<Fact> = if has_facts { draw_facts(edit rng, all_fields) } else { [] }
    for first in Knowledge.new(Schema.new(all_fields, facts: kept)).forecast(rule_table, []) {
      expect first.knowledge.forecast(rule_table, []).map(again => again.answer) == [first.answer]
    }
  }
}

// Each rule decides one or two values, and most full reasons come under several general ones.
fn draw_shared_reasons(edit rng: random.Rng) -> Table {
  var causes = List<Text>(), rows = List<Rule>()
  for at in 0..2 + rng.below(12) {
    decided = List.filled_by(1 + rng.below(2), each => "cause {at}.{each}")
    causes.extend(decided)
    rows.push(
      refusal([Condition("cause", decided)], "full {rng.below(6)}", "general {rng.below(4)}")
    )
  }

  table_of(Schema.new([Field.private("cause", causes, keep_plausible: 2)]), rows)
}

test "the drawn scenarios reach every kind of explanation" {
  (scale, extras) = (each(Scale.all), each(Extras.all))
  var counts = [0; 4]
  for seed in 0..40 {
    interrogate(u64(seed), scale, are_nested: true, extras, (_, suspects) => {
      for suspect in suspects {
        counts[
          if suspect.answer.is_warning() { 3 } else { detail(suspect.answer.explanation) }
        ] += 1
      }
    })
  }

  expect counts.all(count => count >= 50)
}

test "the drawn facts cause warnings, and hold back full reasons that the fields would allow" {
  scale = each(Scale.all)
  var warnings = 0, held_back = 0
  for seed in 0..40 {
    interrogate(u64(seed), scale, are_nested: true, extras: :with_facts, (scene, suspects) => {
      without_facts = Scene { ..scene, facts: [] }
      warnings += suspects.count(suspect => {
        suspect.answer.explanation is :tells_too_much(names) and names[0].starts_with("fact")
      })

      held_back += settle(suspects, without_facts).count(((answer, settled)) => {
        not answer.is_warning() and detail(answer.explanation) < detail(settled)
      })
    })
  }

  expect warnings >= 50 and held_back >= 50
}

test "the drawn statements come before reasons, and before warnings" {
  scale = each(Scale.all)
  var reasons = 0, warnings = 0
  for seed in 0..40 {
    var is_first = true
    interrogate(
      u64(seed),
      scale,
      are_nested: true,
      :with_facts_and_statements,
      (scene, suspects) => {
        // Only a statement can have ruled anyone out before the first question.
        if is_first and suspects.size < everyone(scene.fields).size {
          reasons += suspects.count(suspect => detail(suspect.answer.explanation) > 0)
          warnings += suspects.count(suspect => suspect.answer.is_warning())
        }

        is_first = false
      },
    )
  }

  expect reasons >= 20 and warnings >= 20
}

test "two statements leave the same people plausible in either order, even if false" (seed: u64) {
  var rng = random.new(seed)
  all_fields = draw_fields(edit rng)
  scene = Scene { fields: all_fields, facts: draw_facts(edit rng, all_fields), rows: [] }
  statements = List.filled_by(2, _ => draw_alternatives(edit rng, all_fields))
  people = everyone(all_fields)
  subject = people[rng.below(people.size)]

  var ledger = Ledger.new(Schema.new(all_fields, facts: scene.facts), subject)
  for statement in each(statements, statements.reversed()) {
    _ = ledger.record_statement(statement) catch :false_of_subject(..) { continue }
  }

  left = people.filter(person => {
    statements.all(statement => is_true(statement, person) == is_true(statement, subject))
  })

  expect_plausible(ledger.knowledge, scene, left)
}

test "statements of many alternatives, broad and narrow, leave just those who agree" (seed: u64) {
  var rng = random.new(seed)
  scene = Scene { fields: draw_fields(edit rng), facts: [], rows: [] }
  var people = everyone(scene.fields)
  subject = people[rng.below(people.size)]
  private = scene.fields.filter(field => field.privacy is :private(_))

  var ledger = Ledger.new(Schema.new(scene.fields), subject)
  for _ in 0..3 {
    statement = List.filled_by(rng.below(20), _ => {
      broad = draw_alternatives(edit rng, private)[0]
      if rng.below(4) == 0 { broad } else { broad + draw_narrow_conditions(edit rng, private) }
    })

    people.retain(person => is_true(statement, person) == is_true(statement, subject))
    learn_whether(statement, edit ledger, scene, people)
  }
}

test "the larger tables give full and vaguer reasons from rules past the tenth" {
  (scale, extras) = (each(Scale.large, Scale.huge), each(Extras.all))
  var counts = [0; 2]
  for seed in 0..40 {
    interrogate(u64(seed), scale, are_nested: true, extras, (scene, suspects) => {
      for suspect in suspects {
        if suspect.answer.is_warning() or scene.rows.first_items(10).has(suspect.rule) { continue }
        counts[if suspect.answer.explanation is :full(_) { 0 } else { 1 }] += 1
      }
    })
  }

  expect counts.all(count => count >= 50)
}
