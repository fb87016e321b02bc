// Measures how uncertain some combinations leave each private field and each fact.

part uncertainty_proofs

import ./facts { SecretFact }
import ./fields { Secrets }
import ./numbering { Combination, PrivateField }

// The values that a private field has in at least one of the combinations.
internal spec fn values_left(field: PrivateField, combinations: [Combination]) -> [Text] {
  field.values.filter(
    value => combinations.any(combination => field.value_in(combination) == value)
  )
}

// Whether a fact may still be false, and if it's hidden both ways, may also be true.
internal spec fn keeps_fact(fact: SecretFact, combinations: [Combination]) -> Bool {
  (any combination in combinations { not fact.is_true_of(combination) })
    and if fact.kind is :hidden_both_ways {
      any combination in combinations { fact.is_true_of(combination) }
    }
}

// Whether each private field still has as many values as it asks for, and no fact is exposed.
internal spec fn combinations_are_safe(secrets: Secrets, combinations: [Combination]) -> Bool {
  (every field in secrets.fields {
    values_left(field, combinations).size >= field.keep_plausible
  }) and every fact in secrets.facts { keeps_fact(fact, combinations) }
}

internal fn plausible_values(field: PrivateField, combinations: [Combination]) -> List<Text> {
  claim result == values_left(field, combinations)

  var is_seen = List.filled(field.values.size, false)
  for done, combination in combinations {
    invariant every at, seen in is_seen {
      seen == combinations[..done].any(earlier => field.position_in(earlier) == at)
    }

    is_seen[field.position_in(combination)] = true
  }

  var values = List<Text>()
  for at, value in field.values {
    if is_seen[at] { values.push(value) }
  }

  values
}

// Names the private fields that are left with too few values, and then the facts that are exposed.
internal fn exposed_names(secrets: Secrets, combinations: [Combination]) -> List<Text> {
  claim result.is_empty() == combinations_are_safe(secrets, combinations)
  claim result
    == secrets.fields
        .filter(field => values_left(field, combinations).size < field.keep_plausible)
        .map(field => field.name)
      + secrets.facts.filter(fact => not keeps_fact(fact, combinations)).map(fact => fact.name)

  var names = List<Text>()
  for field in secrets.fields {
    if plausible_values(field, combinations).size < field.keep_plausible { names.push(field.name) }
  }

  for fact in secrets.facts {
    if is_exposed(fact, combinations) { names.push(fact.name) }
  }

  names
}

fn is_exposed(fact: SecretFact, combinations: [Combination]) -> Bool {
  claim result == not keeps_fact(fact, combinations)

  is_known_true = combinations.all(combination => fact.is_true_of(combination))
  match fact.kind {
    :deniable => is_known_true
    :hidden_both_ways =>
      is_known_true or not combinations.any(combination => fact.is_true_of(combination))
  }
}
