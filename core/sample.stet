// Picks a few cases that can stand for them all, so that many choices of answers can be tried
// without visiting every combination for each.

import ./fields { Secret }
import ./rules { Case }

// Returns some cases of each rule that has any, in the order of the rules. Any set of rules leaves
// enough values among these cases just if it does among them all.
internal fn sample_of(secrets: [Secret], cases: [Case]) -> List<Case> {
  var sample = List<Case>()
  for _, group in cases.group_by(case => case.rule) {
    sample.push(group[0])
    for secret in secrets { sample.append(witnesses(secret, group)) }
  }

  sample.sort_by_int(case => case.rule)
  sample
}

// Returns a case for each of a field's values, and stops once there are as many as it has to keep.
fn witnesses(secret: Secret, cases: [Case]) -> List<Case> {
  var found = List<Case>(), seen = Set<Size>()
  for case in cases {
    if found.size >= secret.keep_plausible { break }
    if seen.add(secret.position_in(case.combination)) { found.push(case) }
  }

  found
}
