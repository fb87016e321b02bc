// Picks a few cases that can stand for them all, so that many choices of answers can be tried
// without visiting every combination for each.

part sample_proofs

import ./facts { SecretFact }
import ./fields { Secrets }
import ./numbering { PrivateField }
import ./rules { Case }
import ./uncertainty { combinations_are_safe, more_leaves_more, new_value_counts, values_left }

// Returns some cases of each rule that has any, in the order of the rules. Any set of rules is safe
// among these cases just if it is among them all.
internal fn sample_of(secrets: Secrets, cases: [Case]) -> List<Case> {
  claim is_sample(result, secrets, cases)

  var sample = List<Case>()
  groups = cases.group_by(case => case.rule)
  for _, group in groups {
    invariant every case in cases {
      if not _rest.has(case.rule) { is_represented(case, sample, secrets) }
    }

    spec before = sample
    sample.append(sample_of_rule(secrets, group))
    prove every case in cases {
      if is_represented(case, before, secrets) { is_represented(case, sample, secrets) }
    } by {
      more_represents_more(case, before, sample, secrets)
    }

    prove every case in group { is_represented(case, sample, secrets) } by {
      more_represents_more(case, sample[before.size..], sample, secrets)
    }
  }

  spec unsorted = sample
  sample.sort_by(case => case.rule)
  prove every case in cases { is_represented(case, sample, secrets) } by {
    more_represents_more(case, unsorted, sample, secrets)
  }

  sample
}

fn sample_of_rule(secrets: Secrets, cases: [Case]) -> List<Case> {
  proved require cases.size > 0 and every case in cases { case.rule == cases[0].rule }
  claim is_sample(result, secrets, cases)

  var sample: List<Case> = [cases[0]]
  for done, field in secrets.fields {
    spec before = sample
    found = witnesses(field, cases)
    sample.extend(found)
    prove every earlier in secrets.fields[..done] {
      every case in cases { covers(sample, case, earlier) }
    } by {
      more_covers_more(before, sample, earlier)
    }

    proof more_covers_more(found, sample, field)
  }

  spec for_fields = sample
  for_facts = opposites(secrets.facts, cases[0], cases)
  sample.extend(for_facts)
  prove sample.has(cases[0]) and every each in for_facts { sample.has(each) }
  prove every fact in secrets.facts {
    every case in cases { has_same_side(sample, case, fact) }
  }

  prove sample.filter(each => each.rule == cases[0].rule) == sample
  prove every field in secrets.fields {
    every case in cases { covers(sample, case, field) }
  } by {
    more_covers_more(for_fields, sample, field)
  }

  sample
}

// The first case shows one side of each fact. Returns a case on the other side, where there is one.
fn opposites(facts: [SecretFact], first: Case, cases: [Case]) -> List<Case> {
  claim every case in result { cases.has(case) }
  claim every fact in facts {
    every case in cases {
      has_same_side([first], case, fact) or has_same_side(result, case, fact)
    }
  }

  facts.filter_map(fact => {
    side = fact.is_true_of(first.combination)
    cases.first_where(case => fact.is_true_of(case.combination) != side)
  })
}

// Returns a case for each of a field's values, and stops once there are as many as it has to keep.
fn witnesses(field: PrivateField, cases: [Case]) -> List<Case> {
  claim every case in result { cases.has(case) }
  claim every case in cases { covers(result, case, field) }

  var found = List<Case>(), seen = Set<Size>()
  for case in cases {
    invariant count_left(field, found) >= found.size
    invariant every each in found { seen.has(field.position_in(each.combination)) }
    invariant every position in seen {
      any each in found { field.position_in(each.combination) == position }
    }

    proof new_value_counts(field, found.map(each => each.combination), case.combination)
    if found.size >= field.keep_plausible { break }
    if seen.add(field.position_in(case.combination)) { found.push(case) }
  }

  found
}

// The claims above are written in terms of these definitions.

internal spec fn is_sample(sample: [Case], secrets: Secrets, cases: [Case]) -> Bool {
  (every case in sample { cases.has(case) })
    and every case in cases { is_represented(case, sample, secrets) }
}

// The sample has the case's rule, and for each field, either its value or enough others. For each
// fact, it has a case on the same side.
spec fn is_represented(case: Case, sample: [Case], secrets: Secrets) -> Bool {
  peers = sample.filter(each => each.rule == case.rule)
  not peers.is_empty()
    and (every field in secrets.fields { covers(peers, case, field) })
    and every fact in secrets.facts { has_same_side(peers, case, fact) }
}

spec fn has_same_side(sample: [Case], case: Case, fact: SecretFact) -> Bool {
  any each in sample {
    fact.is_true_of(each.combination) == fact.is_true_of(case.combination)
  }
}

spec fn count_left(field: PrivateField, cases: [Case]) -> Int {
  values_left(field, cases.map(case => case.combination)).size
}

spec fn covers(sample: [Case], case: Case, field: PrivateField) -> Bool {
  count_left(field, sample) >= field.keep_plausible or any each in sample {
    field.position_in(each.combination) == field.position_in(case.combination)
  }
}
