// Draws random fields, rules, facts, statements and requests.

import giveaway { Condition, Fact, FactKind, Field, Input, Rule, Schema, Table }
import random
import /fixtures/building { refusal, table_of }
import ./recipient { everyone, status_among }

const amounts: List<Text> = ["small", "large"]

// Small tables have a few broad rules over one schema. Large ones have many narrow rules over any
// schema, and huge ones also have too many reasons to try every choice of them.
pub table Scale | rule_limit: Int | full_reasons: Int | general_reasons: Int {
  small         | 6               | 6                 | 2
  large         | 24              | 6                 | 3
  huge          | 60              | 30                | 6
}

pub fn draw_rules(
  edit rng: random.Rng,
  fields: [Field],
  scale: Scale,
  are_nested: Bool,
) -> List<Rule> {
  var rules = List<Rule>()
  for left in reverse 0..1 + rng.below(scale.rule_limit) {
    reason = rng.below(scale.full_reasons)
    general = if are_nested {
      reason % scale.general_reasons
    } else {
      rng.below(scale.general_reasons)
    }

    rules.push(Rule {
      when: if left == 0 { [] } else { draw_conditions(edit rng, fields, scale) },
      outcome: draw_outcome(edit rng, scale),
      reason: "full {reason}",
      general_reason: "general {general}",
    })
  }

  rules
}

// Most rules refuse, so that there are many reasons to choose among for one outcome.
fn draw_outcome(edit rng: random.Rng, scale: Scale) -> Text {
  if scale is :small {
    return if rng.below(4) == 0 { "approved" } else { "refused" }
  }

  if rng.below(5) > 0 { "refused" } else { ["approved", "referred"][rng.below(2)] }
}

fn draw_conditions(edit rng: random.Rng, fields: [Field], scale: Scale) -> List<Condition> {
  match scale {
    :small => draw_broad_conditions(edit rng, fields, left_out_one_in: 2)
    :large | :huge => draw_narrow_conditions(edit rng, fields)
  }
}

// One or two conditions, which each list most of a field's values, or about half.
fn draw_broad_conditions(
  edit rng: random.Rng,
  fields: [Field],
  left_out_one_in: Int,
) -> List<Condition> {
  List.filled_by(1 + rng.below(2), _ => {
    field = fields[rng.below(fields.size)]
    Condition(field.name, field.values.filter(_ => rng.below(left_out_one_in) > 0))
  })
}

// Each rule takes few subjects, so that there are some left for the later ones.
pub fn draw_narrow_conditions(edit rng: random.Rng, fields: [Field]) -> List<Condition> {
  var when = List<Condition>()
  for field in fields {
    if field.values.size <= 4 and rng.below(2) == 0 { continue }
    var values = List<Text>()
    for _ in 0..1 + rng.below(2) { values.push(field.values[rng.below(field.values.size)]) }
    when.push(Condition(field.name, values))
  }

  when
}

pub fn draw_fields_at(edit rng: random.Rng, scale: Scale) -> List<Field> {
  if scale is :small { draw_small_fields(edit rng) } else { draw_fields(edit rng) }
}

fn draw_small_fields(edit rng: random.Rng) -> List<Field> {
  [
    Field.private("income", ["none", "low", "middle", "high"], 1 + rng.below(3)),
    Field.public("amount", amounts),
    Field.private("health", ["good", "fair", "poor"], 1 + rng.below(2)),
    Field.private("debt", ["yes", "no"], 1 + rng.below(2)),
  ]
}

// Up to four private fields with at most 48 combinations, and up to two public fields.
pub fn draw_fields(edit rng: random.Rng) -> List<Field> {
  var drawn = List<Field>(), room = 48
  private_count = [0, 1, 1, 1, 1, 2, 2, 2, 3, 4][rng.below(10)]
  for at in 0..private_count {
    size = 1 + rng.below(if at == private_count - 1 { room } else { min(room, 4) })
    room /= size
    values = List.filled_by(size, value => "value {value}")
    drawn.push(Field.private("private {at}", values, min(size, [1, 2, 2, 3, 4][rng.below(5)])))
  }

  for at in 0..rng.below(3) { drawn.push(Field.public("public {at}", amounts)) }
  rng.shuffle(edit drawn)
  drawn
}

pub fn draw_higher_minimums(edit rng: random.Rng, fields: [Field]) -> List<Field> {
  fields.map(field => {
    if field.privacy is :private(wanted) and wanted < field.values.size and rng.below(3) == 0 {
      Field.private(field.name, field.values, wanted + 1)
    } else {
      field
    }
  })
}

pub fn draw_other_public_fields(edit rng: random.Rng, fields: [Field]) -> List<Field> {
  var drawn = fields.filter(field => field.privacy is :private(_))
  drawn.insert(rng.below(drawn.size + 1), Field.public("office", amounts))
  drawn
}

pub fn draw_request(edit rng: random.Rng, fields: [Field]) -> List<Input> {
  var request = List<Input>()
  for field in fields {
    if field.privacy is :public {
      request.push((field.name, field.values[rng.below(field.values.size)]))
    }
  }

  request
}

// Up to three facts, without those that turn out to be true of everyone or of nobody.
pub fn draw_facts(edit rng: random.Rng, fields: [Field]) -> List<Fact> {
  if fields.all(field => field.privacy is :public) { return [] }

  people = everyone(fields)
  List
    .filled_by(1 + rng.below(3), at => draw_fact(edit rng, fields, "fact {at}"))
    .filter(fact => status_among(people, fact).certainty is :open)
}

pub fn draw_fact(edit rng: random.Rng, fields: [Field], name: Str) -> Fact {
  alternatives = draw_alternatives(edit rng, fields)
  kind: FactKind = if rng.below(3) == 0 { :hidden_both_ways } else { :deniable }
  Fact { name, kind, alternatives }
}

// Adds up to three facts among those that are there.
pub fn draw_more_facts(
  edit rng: random.Rng,
  fields: [Field],
  take facts: List<Fact>,
) -> List<Fact> {
  for fact in draw_facts(edit rng, fields) {
    if rng.below(2) == 0 { facts.push(Fact { ..fact, name: "later fact {facts.size}" }) }
  }

  rng.shuffle(edit facts)
  facts
}

// Most of the facts, in any order.
pub fn draw_some_of(edit rng: random.Rng, facts: [Fact]) -> List<Fact> {
  var kept = facts.filter(_ => rng.below(3) > 0)
  rng.shuffle(edit kept)
  kept
}

pub fn draw_alternatives(edit rng: random.Rng, fields: [Field]) -> List<List<Condition>> {
  private = fields.filter(field => field.privacy is :private(_))
  if private.is_empty() { return [[]] }

  List.filled_by(
    1 + rng.below(2),
    _ => draw_broad_conditions(edit rng, private, left_out_one_in: 3),
  )
}

// Each rule decides one or two values, and most full reasons come under several general ones.
pub fn draw_shared_reasons(edit rng: random.Rng) -> Table {
  var causes = List<Text>(), rows = List<Rule>()
  for at in 0..2 + rng.below(12) {
    decided = List.filled_by(1 + rng.below(2), each => "cause {at}.{each}")
    causes.extend(decided)
    rows.push(
      refusal([Condition("cause", decided)], "full {rng.below(6)}", "general {rng.below(4)}")
    )
  }

  table_of(Schema.new([Field.private("cause", causes, keep_plausible: 2)]), rows)
}
