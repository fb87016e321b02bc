part of choice

proof fn more_cases_are_safer(secrets: [Secret], fewer: [Case], more: [Case]) {
  require every case in fewer { more.has(case) }
  claim if are_safe(secrets, fewer) { are_safe(secrets, more) }

  more_is_safer(secrets, fewer.map(case => case.combination), more.map(case => case.combination))
}

// A case ends up either with all those who are told its detail or with all the rest, and both of
// those groups are safe.
proof fn refining_is_safe(
  secrets: [Secret],
  cases: [Case],
  vague: [Answer],
  detailed: [Answer],
  refined: [Answer],
  told: [Answer],
  case: Case,
) {
  require vague.size == detailed.size == refined.size,
    cases.has(case),
    every each in cases { each.rule < vague.size }
  require are_safe(secrets, getting(cases, vague, vague[case.rule]))
  require can_tell(secrets, getting(cases, vague, vague[case.rule]), detailed, told)
  require every at, answer in vague {
    if answer == vague[case.rule] {
      refined[at] == if told.has(detailed[at]) { detailed[at] } else { answer }
    }
  }

  claim are_safe(secrets, getting(cases, refined, refined[case.rule]))

  before = getting(cases, vague, vague[case.rule])
  after = getting(cases, refined, refined[case.rule])
  if told.has(detailed[case.rule]) {
    more_cases_are_safer(secrets, getting(before, detailed, detailed[case.rule]), after)
  } else {
    more_cases_are_safer(secrets, getting_none(before, detailed, told), after)
  }
}

proof fn same_details_leave_same_rest(
  cases: [Case],
  detailed: [Answer],
  one: [Answer],
  other: [Answer],
) {
  require every answer in one { other.has(answer) }, every answer in other { one.has(answer) }
  claim getting_none(cases, detailed, one) == getting_none(cases, detailed, other)
}
