part of choice

proof fn more_cases_are_safer(secrets: Secrets, fewer: [Case], more: [Case]) {
  require every case in fewer { more.has(case) }
  claim if cases_are_safe(secrets, fewer) { cases_are_safe(secrets, more) }

  more_is_safer(secrets, fewer.map(case => case.combination), more.map(case => case.combination))
}

// A case ends up either with all those who are told its detail or with all the rest, and both of
// those groups are safe.
proof fn refining_is_safe(
  secrets: Secrets,
  cases: [Case],
  vague: [Answer],
  detailed: [Answer],
  refined: [Answer],
  told: [Answer],
  case: Case,
) {
  require vague.size == detailed.size == refined.size,
    cases.has(case),
    every each in cases { each.rule < vague.size }
  require cases_are_safe(secrets, getting(cases, vague, vague[case.rule]))
  require can_tell(secrets, getting(cases, vague, vague[case.rule]), detailed, told)
  require every at, answer in vague {
    if answer == vague[case.rule] {
      refined[at] == if told.has(detailed[at]) { detailed[at] } else { answer }
    }
  }

  claim cases_are_safe(secrets, getting(cases, refined, refined[case.rule]))

  before = getting(cases, vague, vague[case.rule])
  after = getting(cases, refined, refined[case.rule])
  if told.has(detailed[case.rule]) {
    more_cases_are_safer(secrets, getting(before, detailed, detailed[case.rule]), after)
  } else {
    more_cases_are_safer(secrets, getting_none(before, detailed, told), after)
  }
}

// Those who keep a vague answer are just the ones whose full reasons weren't told.
proof fn the_rest_are_cover(
  secrets: Secrets,
  cases: [Case],
  vague: [Answer],
  full: [Answer],
  refined: [Answer],
  told: [Answer],
  case: Case,
) {
  require vague.size == full.size == refined.size,
    cases.has(case),
    every each in cases { each.rule < vague.size }
  require every answer in full { answer.detail() == 2 }, refined[case.rule].detail() < 2
  require tells_all_but_cover(secrets, getting(cases, vague, vague[case.rule]), full, told)
  require every at, answer in refined { answer == vague[at] or answer == full[at] }
  require every at, answer in vague {
    if answer == vague[case.rule] {
      refined[at] == if told.has(full[at]) { full[at] } else { answer }
    }
  }

  claim must_stay_vague(case, secrets, cases, refined, full)

  reason = full[case.rule]
  before = getting(cases, vague, vague[case.rule])
  peers = getting(cases, refined, refined[case.rule])
  rest = getting_none(peers, full, [reason])
  others = getting_none(before, full, told + [reason])
  prove before.has(case) and not told.has(reason)
  prove every each in peers { before.has(each) and not told.has(full[each.rule]) }
  prove every each in others { rest.has(each) }
  prove if not others.is_empty() { rest.has(others[0]) }
  more_cases_are_safer(secrets, getting(peers, full, reason), getting(before, full, reason))
  more_cases_are_safer(secrets, rest, others)
}

proof fn same_details_leave_same_rest(
  cases: [Case],
  detailed: [Answer],
  one: [Answer],
  other: [Answer],
) {
  require every answer in one { other.has(answer) }, every answer in other { one.has(answer) }
  claim getting_none(cases, detailed, one) == getting_none(cases, detailed, other)
}
