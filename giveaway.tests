// Compares the package with the slow recipient in model/, on drawn inputs.

import random
import ./model/draw {
  Scale, draw_alternatives, draw_facts, draw_fields, draw_narrow_conditions, draw_shared_reasons,
}
import ./model/interrogation { Extras, expect_plausible, interrogate, learn_whether }
import ./model/recipient {
  Scene, detail, everyone, explained, exposed_among, is_harmless, is_true, settle, subsets,
}

test "each answer is true, and is safe unless it warns of an outcome that isn't" (seed: u64) {
  interrogate(
    seed,
    each(Scale.all),
    are_nested: false,
    extras: each(Extras.all),
    (scene, suspects) => {
      for suspect in suspects {
        rule = suspect.rule
        expect suspect.answer.outcome == rule.outcome

        same_outcome = suspects.filter(other => other.rule.outcome == rule.outcome)
        exposed = exposed_among(same_outcome.map(other => other.person), scene)
        if not exposed.is_empty() {
          expect suspect.answer.explanation == :tells_too_much(exposed)
          continue
        }

        allowed: List<Explanation> = [
          :full(rule.reason),
          :general(rule.general_reason),
          :outcome_only,
        ]
        expect allowed.has(suspect.answer.explanation)
        expect is_harmless(suspects.filter(other => other.answer == suspect.answer), scene)
      }
    },
  )
}

test "no safe choice of reasons tells someone more and nobody less" (seed: u64) {
  interrogate(
    seed,
    each(Scale.small, Scale.large),
    are_nested: each(true, false),
    extras: each(Extras.all),
    (scene, suspects) => {
      for _, peers in suspects.group_by(suspect => suspect.rule.outcome) {
        for told in subsets(
          peers.map(peer => peer.rule.reason) + peers.map(peer => peer.rule.general_reason)
        ) {
          gains =
            peers.map(peer => detail(explained(peer.rule, told)) - detail(peer.answer.explanation))
          if gains.any(gain => gain < 0) or gains.all(gain => gain == 0) { continue }

          groups = peers.group_by(peer => explained(peer.rule, told))
          expect groups.any((_, group) => not is_harmless(group, scene))
        }
      }
    },
  )
}

test "general reasons are settled and then full ones, with the smallest cover" (seed: u64) {
  interrogate(
    seed,
    each(Scale.all),
    are_nested: true,
    extras: each(Extras.all),
    (scene, suspects) => {
      for (answer, settled) in settle(suspects, scene) { expect answer.explanation == settled }
    },
  )
}

test "a full reason under several general ones is told wherever its part can be" (seed: u64) {
  interrogate(
    seed,
    each(Scale.all),
    are_nested: false,
    extras: each(Extras.all),
    (scene, suspects) => {
      for (answer, settled) in settle(suspects, scene) {
        expect detail(answer.explanation) >= detail(settled)
      }
    },
  )
}

test "everyone gets a reason if each general reason is safe" (seed: u64) {
  interrogate(
    seed,
    each(Scale.all),
    are_nested: false,
    extras: each(Extras.all),
    (scene, suspects) => {
      for _, peers in suspects.group_by(suspect => suspect.rule.outcome) {
        groups = peers.group_by(peer => peer.rule.general_reason)
        if groups.all((_, group) => is_harmless(group, scene)) {
          expect peers.all(peer => detail(peer.answer.explanation) > 0)
        }
      }
    },
  )
}

test "asking again gets the same answer, so no detail was held back for nothing" (seed: u64) {
  var rng = random.new(seed)
  has_facts = each(false, true)
  for _ in 0..20 {
    rule_table = draw_shared_reasons(edit rng)
    all_fields = rule_table.schema.fields
    kept: List<Fact> = if has_facts { draw_facts(edit rng, all_fields) } else { [] }
    for first in Knowledge.new(Schema.new(all_fields, facts: kept)).forecast(rule_table, []) {
      expect first.knowledge.forecast(rule_table, []).map(again => again.answer) == [first.answer]
    }
  }
}

test "the drawn scenarios reach every kind of explanation" {
  (scale, extras) = (each(Scale.all), each(Extras.all))
  var counts = [0; 4]
  for seed in 0..40 {
    interrogate(u64(seed), scale, are_nested: true, extras, (_, suspects) => {
      for suspect in suspects {
        counts[
          if suspect.answer.is_warning() { 3 } else { detail(suspect.answer.explanation) }
        ] += 1
      }
    })
  }

  expect counts.all(count => count >= 50)
}

test "the drawn facts cause warnings, and hold back full reasons that the fields would allow" {
  scale = each(Scale.all)
  var warnings = 0, held_back = 0
  for seed in 0..40 {
    interrogate(u64(seed), scale, are_nested: true, extras: :with_facts, (scene, suspects) => {
      without_facts = Scene { ..scene, facts: [] }
      warnings += suspects.count(suspect => {
        suspect.answer.explanation is :tells_too_much(names) and names[0].starts_with("fact")
      })

      held_back += settle(suspects, without_facts).count(((answer, settled)) => {
        not answer.is_warning() and detail(answer.explanation) < detail(settled)
      })
    })
  }

  expect warnings >= 50 and held_back >= 50
}

test "the drawn statements come before reasons, and before warnings" {
  scale = each(Scale.all)
  var reasons = 0, warnings = 0
  for seed in 0..160 {
    var is_first = true
    interrogate(
      u64(seed),
      scale,
      are_nested: true,
      :with_facts_and_statements,
      (scene, suspects) => {
        // Only a statement can have ruled anyone out before the first question.
        if is_first and suspects.size < everyone(scene.fields).size {
          reasons += suspects.count(suspect => detail(suspect.answer.explanation) > 0)
          warnings += suspects.count(suspect => suspect.answer.is_warning())
        }

        is_first = false
      },
    )
  }

  expect reasons >= 80 and warnings >= 80
}

test "two statements leave the same people plausible in either order, even if false" (seed: u64) {
  var rng = random.new(seed)
  all_fields = draw_fields(edit rng)
  scene = Scene { fields: all_fields, facts: draw_facts(edit rng, all_fields), rows: [] }
  statements = List.filled_by(2, _ => draw_alternatives(edit rng, all_fields))
  people = everyone(all_fields)
  subject = people[rng.below(people.size)]

  var ledger = Ledger.new(Schema.new(all_fields, facts: scene.facts), subject)
  for statement in each(statements, statements.reversed()) {
    _ = ledger.record_statement(statement) catch :false_of_subject(..) { continue }
  }

  left = people.filter(person => {
    statements.all(statement => is_true(statement, person) == is_true(statement, subject))
  })

  expect_plausible(ledger.knowledge, scene, left)
}

test "statements of many alternatives, broad and narrow, leave just those who agree" (seed: u64) {
  var rng = random.new(seed)
  scene = Scene { fields: draw_fields(edit rng), facts: [], rows: [] }
  var people = everyone(scene.fields)
  subject = people[rng.below(people.size)]
  private = scene.fields.filter(field => field.privacy is :private(_))

  var ledger = Ledger.new(Schema.new(scene.fields), subject)
  for _ in 0..3 {
    statement = List.filled_by(rng.below(20), _ => {
      broad = draw_alternatives(edit rng, private)[0]
      if rng.below(4) == 0 { broad } else { broad + draw_narrow_conditions(edit rng, private) }
    })

    people.retain(person => is_true(statement, person) == is_true(statement, subject))
    learn_whether(statement, edit ledger, scene, people)
  }
}

test "the larger tables give full and vaguer reasons from rules past the tenth" {
  (scale, extras) = (each(Scale.large, Scale.huge), each(Extras.all))
  var counts = [0; 2]
  for seed in 0..40 {
    interrogate(u64(seed), scale, are_nested: true, extras, (scene, suspects) => {
      for suspect in suspects {
        if suspect.answer.is_warning() or scene.rows.first_items(10).has(suspect.rule) { continue }
        counts[if suspect.answer.explanation is :full(_) { 0 } else { 1 }] += 1
      }
    })
  }

  expect counts.all(count => count >= 50)
}
