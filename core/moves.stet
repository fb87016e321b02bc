// Which schemas a ledger may move to.

import ./conditions { Condition, one_holds }
import ./fields { Combination, Field, Schema, private_fields }
import ./inputs { Input, are_valid, stands_for }
import ./uncertainty { keeps_fact, keeps_secrets, same_digits_leave_as_many, values_left }

// Why a schema isn't a stricter one. It depends only on the two schemas.
pub type MoveError =
  // The private fields or their values aren't the ledger's, or are in another order.
  | different_private_fields
  | lower_minimum(field: Text)
  // The ledger has this fact, and the schema doesn't, or writes it differently.
  | missing_fact(name: Text)

pub MoveError is Shown {
  fn text(self) -> Text {
    problem = match self {
      :different_private_fields => "its private fields aren't the ones that are being tracked"
      :lower_minimum(field) => "its keep_plausible for {field} is lower"
      :missing_fact(name) => "it lacks the fact {name}, or writes it differently"
    }

    "the ledger can't move to that schema, since {problem}"
  }
}

// Fails unless the next schema keeps at least as much from the recipient as the current one.
internal fn check_move(current: Schema, next: Schema) fails MoveError {
  claim succeeds == is_as_strict(next, current)

  if next.secrets.size != current.secrets.size { fail :different_private_fields }
  for at, secret in current.secrets {
    if next.secrets[at].name != secret.name or next.secrets[at].values != secret.values {
      fail :different_private_fields
    }
  }

  for at, secret in current.secrets {
    if next.secrets[at].keep_plausible < secret.keep_plausible { fail :lower_minimum(secret.name) }
  }

  if current.facts.first_where(fact => not next.facts.has(fact)) is some(fact) {
    fail :missing_fact(fact.name)
  }
}

// The same private fields and values in the same order, no lower minimum, and all the facts.
internal spec fn is_as_strict(next: Schema, current: Schema) -> Bool {
  (after, before) = (private_fields(next.fields), private_fields(current.fields))
  after.size == before.size
    and (every at, field in before { keeps_as_many(after[at], field) })
    and every fact in current.facts { next.facts.has(fact) }
}

spec fn keeps_as_many(next: Field, current: Field) -> Bool {
  next.name == current.name
    and next.values == current.values
    and next.privacy is :private(after)
    and current.privacy is :private(before)
    and after >= before
}

// Each combination stands for the same values in both schemas.
internal spec fn are_numbered_alike(one: Schema, other: Schema) -> Bool {
  one.combination_count == other.combination_count
    and one.secrets.size == other.secrets.size
    and every at, secret in other.secrets {
      one.secrets[at].name == secret.name
        and one.secrets[at].values == secret.values
        and one.secrets[at].stride == secret.stride
    }
}

internal proof fn moves_keep_numbering(current: Schema, next: Schema) {
  require is_as_strict(next, current)
  claim are_numbered_alike(next, current)

  prove every at in 0..current.secrets.size {
    next.secrets[at].stride == current.secrets[at].stride
  }
}

// A subject's values suit the stricter schema too, and have the same number there.
internal proof fn moves_keep_subjects(
  current: Schema,
  next: Schema,
  subject: Combination,
  values: [Input],
) {
  require is_as_strict(next, current)
  claim if are_valid(values, current.fields, false) { are_valid(values, next.fields, false) }
  claim stands_for(subject, next.secrets, values) == stands_for(subject, current.secrets, values)

  moves_keep_numbering(current, next)
}

// What's exposed stays exposed under a stricter schema.
internal proof fn stricter_is_no_safer(current: Schema, next: Schema, combinations: [Combination]) {
  require is_as_strict(next, current)
  require every combination in combinations { combination < next.combination_count }
  claim if keeps_secrets(next.all_secrets(), combinations) {
    keeps_secrets(current.all_secrets(), combinations)
  }

  moves_keep_numbering(current, next)
  prove every at, secret in current.secrets {
    values_left(secret, combinations).size == values_left(next.secrets[at], combinations).size
      and next.secrets[at].keep_plausible >= secret.keep_plausible
  } by {
    same_digits_leave_as_many(secret, next.secrets[at], combinations)
  }

  prove every fact in current.facts {
    every combination in combinations {
      fact.is_true_of(current.secrets, combination) == fact.is_true_of(next.secrets, combination)
    }
  } by {
    moves_keep_truth(current, next, fact.alternatives, combination)
  }

  prove every at, fact in current.facts {
    every later, same in next.facts {
      if same == fact {
        keeps_fact(current.secret_facts[at], combinations)
          == keeps_fact(next.secret_facts[later], combinations)
      }
    }
  }
}

proof fn moves_keep_truth(
  current: Schema,
  next: Schema,
  alternatives: [List<Condition>],
  combination: Combination,
) {
  require are_numbered_alike(next, current)
  claim one_holds(alternatives, current.secrets, combination)
    == one_holds(alternatives, next.secrets, combination)

  prove every conditions in alternatives {
    every condition in conditions {
      condition.holds(current.secrets, [], combination)
        == condition.holds(next.secrets, [], combination)
    }
  } by {
    moves_keep_conditions(current, next, condition, combination)
  }
}

proof fn moves_keep_conditions(
  current: Schema,
  next: Schema,
  condition: Condition,
  combination: Combination,
) {
  require are_numbered_alike(next, current)
  claim condition.holds(current.secrets, [], combination)
    == condition.holds(next.secrets, [], combination)

  prove every at, secret in current.secrets {
    secret.value_in(combination) == next.secrets[at].value_in(combination)
  }

  prove current.secrets.find_where(secret => secret.name == condition.field)
    == next.secrets.find_where(secret => secret.name == condition.field)
}
