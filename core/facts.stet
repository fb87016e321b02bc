// Named facts about the private fields, and which combinations each one is true of.

import ./alternatives { Alternatives, Evaluator, are_about, one_holds }
import ./fields { Field, Schema, SchemaError, private_among }
import ./numbering { Combination, PrivateField }

pub type FactKind = deniable | hidden_both_ways

// Each alternative is a list of conditions, and a fact is true if all the conditions of one hold.
pub data Fact { name: Text, kind: FactKind, alternatives: Alternatives }

// A fact that the recipient mustn't be sure of, though they may learn that it's false.
pub fn Fact.deniable(name: Str, take alternatives: Alternatives) -> Fact {
  Fact { name, kind: :deniable, alternatives }
}

// A fact that the recipient mustn't know to be true, or to be false.
pub fn Fact.hidden_both_ways(name: Str, take alternatives: Alternatives) -> Fact {
  Fact { name, kind: :hidden_both_ways, alternatives }
}

// A fact that's been tried once on each combination, since an answer asks about each many times.
internal type SecretFact {
  internal readonly name: Text,
  internal readonly kind: FactKind,
  // Each table and ledger has its own copy of a schema, and they all share this.
  truth: Frozen<List<Bool>>,
}

internal fn SecretFact.is_true_of(self, combination: Combination) -> Bool {
  @truth.get(combination) == true
}

// Checks some facts against a schema's fields, and fails on the first that doesn't suit them.
internal fn check_facts(schema: Schema, facts: [Fact]) -> List<SecretFact> fails SchemaError {
  claim succeeds == suit(facts, schema.fields, schema.private_fields, schema.combination_count)
  claim if succeeds {
    are_tables_of(result, facts, schema.private_fields, schema.combination_count)
  }

  // Listing a wide field's values takes a while, so a schema with no facts is spared it.
  if facts.is_empty() { return [] }
  evaluator = Evaluator.new(schema)
  everyone = List.filled_by(schema.combination_count, combination => Combination(combination))

  var checked = List<SecretFact>(), names = Set<Text>()
  for done, fact in facts {
    // The facts so far have passed each test, and `names` holds just their names.
    invariant suit(facts[..done], schema.fields, schema.private_fields, schema.combination_count)
    invariant are_tables_of(checked, facts[..done], schema.private_fields, schema.combination_count)
    invariant every earlier in facts[..done] { names.has(earlier.name) }
    invariant every name in names {
      any earlier in facts[..done] { earlier.name == name }
    }

    if schema.field(fact.name) is not none { fail :bad_fact(fact.name, :name_of_a_field) }
    if not names.add(fact.name) { fail :bad_fact(fact.name, :name_of_another_fact) }

    truth = evaluator.truth_table(fact.alternatives, everyone) catch problem {
      fail :bad_fact(fact.name, problem)
    }

    if not truth.has(false) { fail :bad_fact(fact.name, :always_true) }
    if not truth.has(true) { fail :bad_fact(fact.name, :never_true) }
    checked.push(SecretFact { name: fact.name, kind: fact.kind, truth: Frozen.of(truth) })
  }

  checked
}

// What a fact means, in terms of the names that its author wrote.

internal spec fn Fact.is_true_of(
  self,
  private_fields: [PrivateField],
  combination: Combination,
) -> Bool {
  one_holds(@alternatives, private_fields, combination)
}

// Each fact has a name of its own, tests only listed values of private fields, and is true of some
// combinations but not of all.
internal spec fn suit(
  facts: [Fact],
  fields: [Field],
  private_fields: [PrivateField],
  count: Size,
) -> Bool {
  facts.all_distinct(fact => fact.name) and every fact in facts {
    (every field in fields { field.name != fact.name })
      and are_about(fact.alternatives, private_among(fields))
      and (any combination in 0..count { fact.is_true_of(private_fields, combination) })
      and any combination in 0..count { not fact.is_true_of(private_fields, combination) }
  }
}

internal spec fn are_tables_of(
  checked: [SecretFact],
  facts: [Fact],
  private_fields: [PrivateField],
  count: Size,
) -> Bool {
  checked.size == facts.size and every at, fact in facts {
    checked[at].name == fact.name
      and checked[at].kind == fact.kind
      and every combination in 0..count {
        checked[at].is_true_of(combination) == fact.is_true_of(private_fields, combination)
      }
  }
}
