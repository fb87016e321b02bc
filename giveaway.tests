// Compares the package with the slow recipient in model/, on drawn inputs.

import random
import ./model/draw {
  Scale, draw_alternatives, draw_fact, draw_facts, draw_fields, draw_fields_at,
  draw_narrow_conditions, draw_shared_reasons,
}
import ./model/interrogation { expect_plausible, expect_recorded, interrogate, schema_of }
import ./model/recipient {
  Hearing, Policy, detail, everyone, explained, exposed_among, is_harmless, is_true, settle,
  status_among, subsets,
}
import ./model/scenario { Recipe, draw_scenario, each_recipe }

test "each answer is true, and is safe unless it warns of an outcome that isn't" (seed: u64) {
  recipe = each_recipe(each(Scale.all), are_nested: false)
  interrogate(draw_scenario(seed, recipe), hearing => {
    Hearing { policy, suspects, .. } = hearing
    for outcome, peers in suspects.group_by(suspect => suspect.rule.outcome) {
      exposed = exposed_among(peers.map(peer => peer.person), policy)
      for peer in peers {
        allowed: List<Explanation> = if exposed.is_empty() {
          [:full(peer.rule.reason), :general(peer.rule.general_reason), :outcome_only]
        } else {
          [:tells_too_much(exposed)]
        }

        expect peer.answer.outcome == outcome and allowed.has(peer.answer.explanation)
      }
    }

    for answer, peers in suspects.group_by(suspect => suspect.answer) {
      expect answer.explanation is :tells_too_much(_) or is_harmless(peers, policy)
    }
  })
}

test "no safe choice of reasons tells someone more and nobody less" (seed: u64) {
  recipe = each_recipe(each(Scale.small, Scale.large), are_nested: each(true, false))
  interrogate(draw_scenario(seed, recipe), hearing => {
    for _, peers in hearing.suspects.group_by(suspect => suspect.rule.outcome) {
      reasons = peers.map(peer => peer.rule.reason) + peers.map(peer => peer.rule.general_reason)
      for told in subsets(reasons) {
        gains =
          peers.map(peer => detail(explained(peer.rule, told)) - detail(peer.answer.explanation))
        if gains.any(gain => gain < 0) or gains.all(gain => gain == 0) { continue }

        groups = peers.group_by(peer => explained(peer.rule, told))
        expect groups.any((_, group) => not is_harmless(group, hearing.policy))
      }
    }
  })
}

test "general reasons are settled and then full ones, with the smallest cover" (seed: u64) {
  recipe = each_recipe(each(Scale.all), are_nested: true)
  interrogate(draw_scenario(seed, recipe), hearing => {
    for (answer, settled) in settle(hearing) { expect answer.explanation == settled }
  })
}

test "a full reason under several general ones is told wherever its part can be" (seed: u64) {
  recipe = each_recipe(each(Scale.all), are_nested: false)
  interrogate(draw_scenario(seed, recipe), hearing => {
    for (answer, settled) in settle(hearing) {
      expect detail(answer.explanation) >= detail(settled)
    }
  })
}

test "everyone gets a reason if each general reason is safe" (seed: u64) {
  recipe = each_recipe(each(Scale.all), are_nested: false)
  interrogate(draw_scenario(seed, recipe), hearing => {
    for _, peers in hearing.suspects.group_by(suspect => suspect.rule.outcome) {
      groups = peers.group_by(peer => peer.rule.general_reason)
      if groups.all((_, group) => is_harmless(group, hearing.policy)) {
        expect peers.all(peer => detail(peer.answer.explanation) > 0)
      }
    }
  })
}

test "asking again gets the same answer, so no detail was held back for nothing" (seed: u64) {
  var rng = random.new(seed)
  has_facts = each(false, true)
  for _ in 0..20 {
    rule_table = draw_shared_reasons(edit rng)
    all_fields = rule_table.schema.fields
    kept: List<Fact> = if has_facts { draw_facts(edit rng, all_fields) } else { [] }
    for first in Knowledge.new(Schema.new(all_fields, facts: kept)).forecast(rule_table, []) {
      expect first.knowledge.forecast(rule_table, []).map(again => again.answer) == [first.answer]
    }
  }
}

test "a fact is refused just if it's true of everyone, or of nobody" (seed: u64) {
  var rng = random.new(seed)
  all_fields = draw_fields_at(edit rng, each(Scale.small, Scale.large))
  people = everyone(all_fields)
  for _ in 0..50 {
    fact = draw_fact(edit rng, all_fields, "fact")
    match status_among(people, fact).certainty {
      :open => expect Schema.new(all_fields, facts: [fact]).facts == [fact]
      :known_true => expect Schema.new(all_fields, facts: [fact]) fails :bad_fact(_, :always_true)
      :known_false => expect Schema.new(all_fields, facts: [fact]) fails :bad_fact(_, :never_true)
    }
  }
}

test "two statements leave the same people plausible in either order, even if false" (seed: u64) {
  var rng = random.new(seed)
  all_fields = draw_fields(edit rng)
  policy = Policy { fields: all_fields, facts: draw_facts(edit rng, all_fields) }
  statements = List.filled_by(2, _ => draw_alternatives(edit rng, all_fields))
  people = everyone(all_fields)
  subject = people[rng.below(people.size)]

  var ledger = Ledger.new(schema_of(policy), subject)
  for statement in each(statements, statements.reversed()) {
    _ = ledger.record_statement(statement) catch :false_of_subject(..) { continue }
  }

  left = people.filter(person => {
    statements.all(statement => is_true(statement, person) == is_true(statement, subject))
  })

  expect_plausible(ledger.knowledge, policy, left)
}

test "statements of many alternatives, broad and narrow, leave just those who agree" (seed: u64) {
  var rng = random.new(seed)
  policy = Policy { fields: draw_fields(edit rng), facts: [] }
  var people = everyone(policy.fields)
  subject = people[rng.below(people.size)]
  private = policy.fields.filter(field => field.privacy is :private(_))

  var ledger = Ledger.new(schema_of(policy), subject)
  for _ in 0..3 {
    statement = List.filled_by(rng.below(20), _ => {
      broad = draw_alternatives(edit rng, private)[0]
      if rng.below(4) == 0 { broad } else { broad + draw_narrow_conditions(edit rng, private) }
    })

    is_so = is_true(statement, subject)
    people.retain(person => is_true(statement, person) == is_so)
    expect_recorded(edit ledger, statement, is_so, exposed_among(people, policy))
    expect_plausible(ledger.knowledge, policy, people)
  }
}

// The rest check that the drawn scenarios reach what the tests above are meant to try.

test "the drawn scenarios reach every kind of explanation" {
  recipe = each_recipe(each(Scale.all), are_nested: true)
  var counts = [0; 4]
  for seed in 0..40 {
    interrogate(draw_scenario(u64(seed), recipe), hearing => {
      for suspect in hearing.suspects {
        kind = if suspect.answer.is_warning() { 3 } else { detail(suspect.answer.explanation) }
        counts[kind] += 1
      }
    })
  }

  expect counts.all(count => count >= 50)
}

test "the drawn facts cause warnings, and hold back full reasons that the fields would allow" {
  recipe = Recipe { scale: each(Scale.all), are_nested: true, starts_with_facts: true }
  var warnings = 0, held_back = 0
  for seed in 0..40 {
    interrogate(draw_scenario(u64(seed), recipe), hearing => {
      warnings += hearing.suspects.count(suspect => {
        suspect.answer.explanation is :tells_too_much(names) and names[0].starts_with("fact")
      })

      without_facts = Hearing { ..hearing, policy: Policy { ..hearing.policy, facts: [] } }
      held_back += settle(without_facts).count(((answer, settled)) => {
        not answer.is_warning() and detail(answer.explanation) < detail(settled)
      })
    })
  }

  expect warnings >= 50 and held_back >= 50
}

test "the drawn statements come before reasons, and before warnings" {
  scale = each(Scale.all)
  recipe = Recipe { scale, are_nested: true, starts_with_facts: true, has_statements: true }
  var reasons = 0, warnings = 0
  for seed in 0..160 {
    var is_first = true
    interrogate(draw_scenario(u64(seed), recipe), hearing => {
      // Only a statement can have ruled anyone out before the first question.
      Hearing { policy, suspects, .. } = hearing
      if is_first and suspects.size < everyone(policy.fields).size {
        reasons += suspects.count(suspect => detail(suspect.answer.explanation) > 0)
        warnings += suspects.count(suspect => suspect.answer.is_warning())
      }

      is_first = false
    })
  }

  expect reasons >= 80 and warnings >= 80
}

test "the larger tables give full and vaguer reasons from rules past the tenth" {
  recipe = each_recipe(each(Scale.large, Scale.huge), are_nested: true)
  var counts = [0; 2]
  for seed in 0..40 {
    interrogate(draw_scenario(u64(seed), recipe), hearing => {
      for suspect in hearing.suspects {
        if suspect.answer.is_warning() or hearing.rules.first_items(10).has(suspect.rule) {
          continue
        }

        counts[if suspect.answer.explanation is :full(_) { 0 } else { 1 }] += 1
      }
    })
  }

  expect counts.all(count => count >= 50)
}
