// Which schemas a ledger may move to.

part moves_proofs

import ./alternatives { Alternatives, one_holds }
import ./fields { Field, Schema, private_among }
import ./inputs { Input, are_valid, stands_for }
import ./numbering { Combination }
import ./uncertainty { combinations_are_safe, keeps_fact, same_digits_leave_as_many, values_left }

// Why a schema isn't a stricter one. It depends only on the two schemas.
pub type MoveError =
  // The private fields or their values aren't the ledger's, or are in another order.
  | different_private_fields
  | lower_minimum(field: Text)
  // The ledger has this fact, and the schema doesn't, or writes it differently.
  | missing_fact(name: Text)

pub MoveError is Shown {
  fn text(self) -> Text {
    problem = match self {
      :different_private_fields => "its private fields aren't the ones that are being tracked"
      :lower_minimum(field) => "its keep_plausible for {field} is lower"
      :missing_fact(name) => "it lacks the fact {name}, or writes it differently"
    }

    "the ledger can't move to that schema, since {problem}"
  }
}

// Fails unless the next schema keeps at least as much from the recipient as the current one.
internal fn check_move(current: Schema, next: Schema) fails MoveError {
  claim succeeds == is_as_strict(next, current)

  if next.private_fields.size != current.private_fields.size { fail :different_private_fields }
  for at, field in current.private_fields {
    if next.private_fields[at].name != field.name
        or next.private_fields[at].values != field.values {
      fail :different_private_fields
    }
  }

  for at, field in current.private_fields {
    if next.private_fields[at].keep_plausible < field.keep_plausible {
      fail :lower_minimum(field.name)
    }
  }

  if current.first_fact_missing_from(next) is some(fact) { fail :missing_fact(fact.name) }
}

// The same private fields and values in the same order, no lower minimum, and all the facts.
internal spec fn is_as_strict(next: Schema, current: Schema) -> Bool {
  (after, before) = (private_among(next.fields), private_among(current.fields))
  after.size == before.size
    and (every at, field in before { keeps_as_many(after[at], field) })
    and every fact in current.facts { next.facts.has(fact) }
}

spec fn keeps_as_many(next: Field, current: Field) -> Bool {
  next.name == current.name
    and next.values == current.values
    and next.privacy is :private(after)
    and current.privacy is :private(before)
    and after >= before
}

// Each combination stands for the same values in both schemas.
internal spec fn are_numbered_alike(one: Schema, other: Schema) -> Bool {
  one.combination_count == other.combination_count
    and one.private_fields.size == other.private_fields.size
    and every at, field in other.private_fields {
      one.private_fields[at].name == field.name
        and one.private_fields[at].values == field.values
        and one.private_fields[at].stride == field.stride
    }
}
