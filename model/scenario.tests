// A scenario is a series of calls to make on a ledger. It's drawn whole, before any is made.

import giveaway { Fact, Input, Rule, Statement }
import random
import ./draw {
  Scale, draw_alternatives, draw_facts, draw_fields_at, draw_higher_minimums, draw_more_facts,
  draw_other_public_fields, draw_request, draw_rules, draw_some_of,
}
import ./recipient { Policy }

// A request, and the table that it's put to.
pub data Question { table_policy: Policy, rules: List<Rule>, request: List<Input> }

pub type Step = move(Policy) | statement(Statement) | question(Question)

pub data Scenario { first_policy: Policy, steps: List<Step> }

// What to put in a scenario. If reasons `are_nested`, each full one belongs to one general one.
pub data Recipe {
  scale: Scale,
  are_nested: Bool,
  starts_with_facts: Bool = false,
  has_statements: Bool = false,
  has_moves: Bool = false,
}

// Runs a test once for each mix of facts, statements and moves.
pub fn each_recipe(scale: Scale, are_nested: Bool) -> Recipe {
  Recipe {
    scale,
    are_nested,
    starts_with_facts: each(false, true),
    has_statements: each(false, true),
    has_moves: each(false, true),
  }
}

// Three questions, each from one of two lists of rules. A move and a statement may come before
// each.
pub fn draw_scenario(seed: u64, recipe: Recipe) -> Scenario {
  var rng = random.new(seed)
  var fields = draw_fields_at(edit rng, recipe.scale)
  tables = List.filled_by(2, _ => draw_rules(edit rng, fields, recipe.scale, recipe.are_nested))
  var facts: List<Fact> = if recipe.starts_with_facts { draw_facts(edit rng, fields) } else { [] }
  first_policy = Policy { fields, facts }

  var steps = List<Step>()
  for _ in 0..3 {
    (rules, request) = (tables[rng.below(2)], draw_request(edit rng, fields))
    if recipe.has_moves and rng.below(2) == 0 {
      fields = draw_higher_minimums(edit rng, fields)

      // The tables keep their public fields, whichever ones the ledger moves to.
      ledger_fields = if rng.below(2) == 0 {
        draw_other_public_fields(edit rng, fields)
      } else {
        fields
      }

      facts = draw_more_facts(edit rng, fields, facts)
      steps.push(:move(Policy { fields: ledger_fields, facts }))
    }

    if recipe.has_statements and rng.below(2) == 0 {
      steps.push(:statement(draw_alternatives(edit rng, fields)))
    }

    table_policy = Policy { fields, facts: draw_some_of(edit rng, facts) }
    steps.push(:question(Question { table_policy, rules, request }))
  }

  Scenario { first_policy, steps }
}
