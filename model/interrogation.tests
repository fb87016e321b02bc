// Takes a ledger for every possible subject through the same calls, beside the slow recipient.

import giveaway { Fact, Knowledge, Ledger, Schema, Statement, Table }
import random
import ./draw {
  Scale, Scenario, draw_alternatives, draw_facts, draw_request, draw_scenario, draw_stricter,
}
import ./recipient {
  Person, Scene, Suspect, everyone, exposed_among, first_match, is_true, status_among, values_among,
}

// What a scenario has besides fields and tables.
pub type Extras = nothing_more | with_facts | with_facts_and_statements | with_moves_too

// Asks the same questions about every possible subject, and calls `check` for each question and
// each set of subjects whose earlier answers and statements were all the same. It also checks that
// their ledgers count just that set as plausible.
pub fn interrogate<E>(
  seed: u64,
  scale: Scale,
  are_nested: Bool,
  extras: Extras,
  check: fn(Scene, [Suspect]) fails E,
) {
  var rng = random.new(seed)
  scenario = draw_scenario(edit rng, scale, are_nested)
  kept: List<Fact> = if extras is :nothing_more {
    []
  } else {
    draw_facts(edit rng, scenario.fields)
  }

  schema = Schema.new(scenario.fields, facts: kept)
  people = everyone(scenario.fields)
  var ledgers = people.map(person => Ledger.new(schema, person))
  var look_alikes: List<List<Int>> = [List.filled_by(people.size, at => at)]
  var scene = Scene { fields: scenario.fields, facts: kept, rows: [] }

  for _ in 0..3 {
    rows = scenario.tables[rng.below(2)]
    request = draw_request(edit rng, scenario.fields)
    scene.rows = rows
    if extras is :with_moves_too and rng.below(2) == 0 {
      scene = draw_stricter(edit rng, scene)
      stricter = Schema.new(scene.fields, facts: scene.facts)
      for group in look_alikes {
        peers = group.map(at => people[at])
        for at in group {
          expect ledgers[at].move_to(stricter) == exposed_among(peers, scene)
          expect_plausible(ledgers[at].knowledge, scene, peers)
        }
      }
    }

    rule_table = Table.new(table_schema(scenario, scene), rows)
    if extras is :with_facts_and_statements | :with_moves_too and rng.below(2) == 0 {
      statement = draw_alternatives(edit rng, scenario.fields)
      look_alikes = look_alikes.flat_map(group => {
        group.group_by(at => is_true(statement, people[at])).values()
      })

      for group in look_alikes {
        peers = group.map(at => people[at])
        for at in group { learn_whether(statement, edit ledgers[at], scene, peers) }
      }
    }

    var suspects = List<Suspect>()
    for at, person in people {
      answer = ledgers[at].answer(rule_table, request)
      suspects.push(Suspect { person, rule: first_match(rows, person + request), answer })
    }

    for group in look_alikes { check(scene, group.map(at => suspects[at])) }

    look_alikes = look_alikes.flat_map(group => group.group_by(at => suspects[at].answer).values())
    for group in look_alikes {
      for at in group {
        expect_plausible(ledgers[at].knowledge, scene, group.map(other => people[other]))
      }
    }
  }
}

// The tables keep their own public fields. They list only some of the ledgers' facts, and in
// another order.
fn table_schema(scenario: Scenario, scene: Scene) -> Schema {
  all_fields = scenario.fields.map(field => {
    if field.privacy is :public { return field }
    scene.fields.first_where(each => each.name == field.name) else panic("no private field is lost")
  })

  Schema.new(all_fields, facts: scene.facts.reversed().filter(fact => fact.name != "fact 0"))
}

// Records a statement, which may be false of the subject. `peers` are those whom that should leave
// plausible.
pub fn learn_whether(statement: Statement, edit ledger: Ledger, scene: Scene, peers: [Person]) {
  exposed = exposed_among(peers, scene)
  if is_true(statement, peers[0]) {
    expect ledger.record_statement(statement) == exposed
  } else {
    expect ledger.record_statement(statement) fails :false_of_subject(names) and names == exposed
  }

  expect_plausible(ledger.knowledge, scene, peers)
}

pub fn expect_plausible(known: Knowledge, scene: Scene, people: [Person]) {
  expect known.combination_count() == people.size
  for person in people { expect known.is_plausible(person) }
  for fact in scene.facts { expect known.fact(fact.name) == status_among(people, fact) }
  for field in scene.fields {
    if field.privacy is :private(_) {
      expect known.plausible_values(field.name) == values_among(people, field)
    }
  }
}
