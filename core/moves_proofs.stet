// What a move to a stricter schema keeps as it was.

part of moves

internal proof fn moves_keep_numbering(current: Schema, next: Schema) {
  require is_as_strict(next, current)
  claim are_numbered_alike(next, current)

  prove every at in 0..current.private_fields.size {
    next.private_fields[at].stride == current.private_fields[at].stride
  }
}

// A subject's values suit the stricter schema too, and have the same number there.
internal proof fn moves_keep_subjects(
  current: Schema,
  next: Schema,
  subject: Combination,
  values: [Input],
) {
  require is_as_strict(next, current)
  claim if are_valid(values, current.fields, false) { are_valid(values, next.fields, false) }
  claim stands_for(subject, next.private_fields, values)
    == stands_for(subject, current.private_fields, values)

  moves_keep_numbering(current, next)
}

// What's exposed stays exposed under a stricter schema.
internal proof fn stricter_is_no_safer(current: Schema, next: Schema, combinations: [Combination]) {
  require is_as_strict(next, current)
  require every combination in combinations { combination < next.combination_count }
  claim if combinations_are_safe(next.secrets(), combinations) {
    combinations_are_safe(current.secrets(), combinations)
  }

  moves_keep_numbering(current, next)
  prove every at, field in current.private_fields {
    values_left(field, combinations).size == values_left(next.private_fields[at], combinations).size
      and next.private_fields[at].keep_plausible >= field.keep_plausible
  } by {
    same_digits_leave_as_many(field, next.private_fields[at], combinations)
  }

  prove every fact in current.facts {
    every combination in combinations {
      fact.is_true_of(current.private_fields, combination)
        == fact.is_true_of(next.private_fields, combination)
    }
  } by {
    moves_keep_truth(current, next, fact.alternatives, combination)
  }

  prove every at, fact in current.facts {
    every later, same in next.facts {
      if same == fact {
        keeps_fact(current.secret_facts[at], combinations)
          == keeps_fact(next.secret_facts[later], combinations)
      }
    }
  }
}

proof fn moves_keep_truth(
  current: Schema,
  next: Schema,
  alternatives: Alternatives,
  combination: Combination,
) {
  require are_numbered_alike(next, current)
  claim one_holds(alternatives, current.private_fields, combination)
    == one_holds(alternatives, next.private_fields, combination)

  prove every conditions in alternatives {
    every condition in conditions {
      condition.holds(current.private_fields, [], combination)
        == condition.holds(next.private_fields, [], combination)
    }
  }
}
