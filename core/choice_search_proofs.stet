// Why the search misses nothing. A rival is any safe way to add reasons to the answers so far. Each
// reason that the search forces is told by every rival that tells the first one, so if the search
// ends with someone exposed, there's no such rival.

part of choice

spec fn is_rival(
  rival: [Answer],
  secrets: Secrets,
  rules: [Rule],
  cases: [Case],
  answers: [Answer],
) -> Bool {
  adds_reasons(rival, answers, rules, cases) and exposes_nobody(secrets, cases, rival)
}

// No rival gives this reason to anyone who doesn't get it already.
spec fn is_final(
  reason: Answer,
  secrets: Secrets,
  rules: [Rule],
  cases: [Case],
  answers: [Answer],
) -> Bool {
  opaque
  every rival: List<Answer> {
    if is_rival(rival, secrets, rules, cases, answers) {
      every case in cases {
        if rival[case.rule] == reason { answers[case.rule] == reason }
      }
    }
  }
}

spec fn is_impossible(
  reason: Answer,
  secrets: Secrets,
  rules: [Rule],
  cases: [Case],
  answers: [Answer],
) -> Bool {
  opaque
  every rival: List<Answer> {
    if is_rival(rival, secrets, rules, cases, answers) {
      not reaches_all(reason, rules, cases, rival)
    }
  }
}

// Every rival that tells the reason goes at least as far as the trial.
spec fn is_forced(
  trial: [Answer],
  reason: Answer,
  secrets: Secrets,
  rules: [Rule],
  cases: [Case],
  answers: [Answer],
) -> Bool {
  opaque
  every rival: List<Answer> {
    if is_rival(rival, secrets, rules, cases, answers)
        and reaches_all(reason, rules, cases, rival) {
      adds_reasons(rival, trial, rules, cases)
    }
  }
}

spec fn is_sound(secrets: Secrets, rules: [Rule], cases: [Case], answers: [Answer]) -> Bool {
  is_sound_except([], secrets, rules, cases, answers)
}

// Only a full reason may be told to just some of those whom it fits, and then it's safe as it is.
spec fn is_sound_except(
  doubtful: [Answer],
  secrets: Secrets,
  rules: [Rule],
  cases: [Case],
  answers: [Answer],
) -> Bool {
  are_true(answers, rules) and warns_of_whole_outcomes(answers) and every case in cases {
    answers.get(case.rule) is some(answer) and {
      is_safe_now = cases_are_safe(secrets, getting(cases, answers, answer))
      (if answer.is_warning() { not is_safe_now } else { is_safe_now or doubtful.has(answer) })
        and (reaches_all(answer, rules, cases, answers) or (answer.detail() == 2 and is_safe_now))
    }
  }
}

spec fn are_true(answers: [Answer], rules: [Rule]) -> Bool {
  answers.size == rules.size and every at, answer in answers { answer.is_true_of(rules[at]) }
}

// These are each rule's general reason, or else each rule's full one.
spec fn are_reasons_of(detailed: [Answer], rules: [Rule]) -> Bool {
  are_true(detailed, rules) and every reason in detailed {
    reason.detail() > 0 and reason.detail() == detailed[0].detail()
  }
}

spec fn is_reason_to_add(reason: Answer, answers: [Answer]) -> Bool {
  reason.detail() > 0 and every answer in answers {
    if answer.outcome == reason.outcome { not answer.is_warning() }
  }
}

spec fn after_telling(reason: Answer, rule: Rule, answer: Answer) -> Answer {
  gains = not answer.is_warning() and answer.detail() < reason.detail() and reason.is_true_of(rule)
  if gains { reason } else { answer }
}

spec fn is_told(reason: Answer, rules: [Rule], before: [Answer], after: [Answer]) -> Bool {
  before.size == after.size == rules.size
    and every at, answer in after { answer == after_telling(reason, rules[at], before[at]) }
}

spec fn doubts_changes(
  reason: Answer,
  before: [Answer],
  after: [Answer],
  doubted: [Answer],
  doubtful: [Answer],
) -> Bool {
  before.size == after.size
    and doubtful.has(reason)
    and (every answer in doubted { doubtful.has(answer) })
    and every at, answer in before { answer == after[at] or doubtful.has(answer) }
}

spec fn detail_left(answers: [Answer]) -> Int { answers.sum(answer => 2 - answer.detail()) }

spec fn loses_no_detail(before: [Answer], after: [Answer]) -> Bool {
  before.size == after.size and every at, answer in after {
    answer == before[at] or answer.detail() > before[at].detail()
  }
}

proof fn more_detail_leaves_less(before: [Answer], after: [Answer]) {
  require loses_no_detail(before, after)
  claim after == before or 0 <= detail_left(after) < detail_left(before)
}

proof fn full_reasons_stay_sound(
  secrets: Secrets,
  rules: [Rule],
  cases: [Case],
  before: [Answer],
  after: [Answer],
) {
  require is_sound(secrets, rules, cases, before), after.size == before.size
  require every at, answer in after { answer == before[at] or answer == full_answer(rules[at]) }
  require warns_where_unsafe(secrets, cases, after), warns_of_whole_outcomes(after)
  claim is_sound(secrets, rules, cases, after) and loses_no_detail(before, after)
}

proof fn telling_leaves_less(
  reason: Answer,
  rules: [Rule],
  before: [Answer],
  after: [Answer],
  changed: Int,
) {
  require is_told(reason, rules, before, after),
    0 <= changed < rules.size,
    after[changed] != before[changed]
  claim 0 <= detail_left(after) < detail_left(before)
}

proof fn additions_add_up(
  last: [Answer],
  middle: [Answer],
  first: [Answer],
  rules: [Rule],
  cases: [Case],
) {
  require adds_reasons(middle, first, rules, cases)
  claim if adds_reasons(last, middle, rules, cases) { adds_reasons(last, first, rules, cases) }
}

proof fn stays_final(
  reason: Answer,
  secrets: Secrets,
  rules: [Rule],
  cases: [Case],
  before: [Answer],
  after: [Answer],
) {
  require adds_reasons(after, before, rules, cases)
  claim if is_final(reason, secrets, rules, cases, before) {
    is_final(reason, secrets, rules, cases, after)
  }

  claim if is_impossible(reason, secrets, rules, cases, before) {
    is_impossible(reason, secrets, rules, cases, after)
  }
}

proof fn told_is_final(
  reason: Answer,
  secrets: Secrets,
  rules: [Rule],
  cases: [Case],
  answers: [Answer],
) {
  require reaches_all(reason, rules, cases, answers)
    or is_impossible(reason, secrets, rules, cases, answers)
  claim is_final(reason, secrets, rules, cases, answers)
}

proof fn only_a_safe_reason_can_be_added(
  reason: Answer,
  secrets: Secrets,
  rules: [Rule],
  cases: [Case],
  answers: [Answer],
  detailed: [Answer],
) {
  require are_true(answers, rules), are_reasons_of(detailed, rules), detailed.has(reason)
  require every case in cases { case.rule < rules.size }
  claim is_final(reason, secrets, rules, cases, answers)
    or (cases_are_safe(secrets, getting(cases, detailed, reason))
      and any case in getting(cases, detailed, reason) {
        not answers[case.rule].is_warning() and answers[case.rule].detail() < reason.detail()
      })

  prove every at, rule in rules { reason.is_true_of(rule) == (detailed[at] == reason) }
  prove every rival: List<Answer> {
    if is_rival(rival, secrets, rules, cases, answers) {
      if cases_are_safe(secrets, getting(cases, rival, reason)) {
        cases_are_safe(secrets, getting(cases, detailed, reason))
      }
    }
  } by {
    more_cases_are_safer(secrets, getting(cases, rival, reason), getting(cases, detailed, reason))
  }
}

proof fn telling_is_sound(
  reason: Answer,
  secrets: Secrets,
  rules: [Rule],
  cases: [Case],
  before: [Answer],
  after: [Answer],
  doubted: [Answer],
  doubtful: [Answer],
) {
  require is_sound_except(doubted, secrets, rules, cases, before), is_reason_to_add(reason, before)
  require is_told(reason, rules, before, after),
    doubts_changes(reason, before, after, doubted, doubtful)
  claim is_sound_except(doubtful, secrets, rules, cases, after)
  claim adds_reasons(after, before, rules, cases) and reaches_all(reason, rules, cases, after)

  prove every answer in before {
    if answer != reason
        and (answer.is_warning() or answer.detail() == 2 or not doubtful.has(answer)) {
      getting(cases, after, answer) == getting(cases, before, answer)
    }
  } by {
    same_rules_get_same_cases(answer, cases, before, after)
  }
}

proof fn same_rules_get_same_cases(answer: Answer, cases: [Case], one: [Answer], other: [Answer]) {
  require one.size == other.size,
    every at, each in one { (each == answer) == (other[at] == answer) }
  claim getting(cases, one, answer) == getting(cases, other, answer)
}

// Every rival that tells the reason tells the next one too.
spec fn forces(
  reason: Answer,
  next: Answer,
  secrets: Secrets,
  rules: [Rule],
  cases: [Case],
  answers: [Answer],
) -> Bool {
  opaque
  every rival: List<Answer> {
    if is_rival(rival, secrets, rules, cases, answers)
        and reaches_all(reason, rules, cases, rival) {
      reaches_all(next, rules, cases, rival)
    }
  }
}

proof fn next_reason_is_forced(
  next: Answer,
  reason: Answer,
  secrets: Secrets,
  rules: [Rule],
  cases: [Case],
  answers: [Answer],
  before: [Answer],
  after: [Answer],
) {
  require is_forced(before, reason, secrets, rules, cases, answers)
  require forces(reason, next, secrets, rules, cases, answers), is_told(next, rules, before, after)
  claim is_forced(after, reason, secrets, rules, cases, answers)
}

proof fn exposure_forces_more(
  exposed: Case,
  reason: Answer,
  secrets: Secrets,
  rules: [Rule],
  cases: [Case],
  answers: [Answer],
  trial: [Answer],
  doubtful: [Answer],
) {
  require is_sound_except(doubtful, secrets, rules, cases, trial), cases.has(exposed)
  require is_forced(trial, reason, secrets, rules, cases, answers)
  require not trial[exposed.rule].is_warning()
  require not cases_are_safe(secrets, getting(cases, trial, trial[exposed.rule]))
  claim if trial[exposed.rule].next(rules[exposed.rule]) is some(next) {
    is_reason_to_add(next, trial)
      and forces(reason, next, secrets, rules, cases, answers)
      and if is_impossible(next, secrets, rules, cases, answers) {
        is_impossible(reason, secrets, rules, cases, answers)
      }
  } else {
    is_impossible(reason, secrets, rules, cases, answers)
  }

  answer = trial[exposed.rule]
  prove every rival: List<Answer> {
    if is_rival(rival, secrets, rules, cases, answers)
        and reaches_all(reason, rules, cases, rival) {
      answer.next(rules[exposed.rule]) is some(next) and reaches_all(next, rules, cases, rival)
    }
  } by {
    rival_tells_next(rival, exposed, secrets, rules, cases, trial)
  }
}

// A rival can only take cases away from an unsafe answer, so it has to take them all.
proof fn rival_tells_next(
  rival: [Answer],
  exposed: Case,
  secrets: Secrets,
  rules: [Rule],
  cases: [Case],
  trial: [Answer],
) {
  require is_rival(rival, secrets, rules, cases, trial), cases.has(exposed)
  require are_true(trial, rules), warns_of_whole_outcomes(trial)
  require not trial[exposed.rule].is_warning(),
    reaches_all(trial[exposed.rule], rules, cases, trial)
  require not cases_are_safe(secrets, getting(cases, trial, trial[exposed.rule]))
  claim trial[exposed.rule].next(rules[exposed.rule]) is some(next)
    and reaches_all(next, rules, cases, rival)

  answer = trial[exposed.rule]
  more_cases_are_safer(secrets, getting(cases, rival, answer), getting(cases, trial, answer))

  // Nobody is left with that answer, so all whom the next reason fits have got at least as far.
  prove every case in cases { rival[case.rule] != answer }
}

proof fn final_reasons_are_most_detailed(
  secrets: Secrets,
  rules: [Rule],
  cases: [Case],
  answers: [Answer],
) {
  require answers.size == rules.size
  require every rule in rules {
    is_final(general_answer(rule), secrets, rules, cases, answers)
      and is_final(full_answer(rule), secrets, rules, cases, answers)
  }

  claim is_most_detailed(secrets, rules, cases, answers)
}

proof fn sample_warns_alike(secrets: Secrets, sample: [Case], cases: [Case], answers: [Answer]) {
  require is_sample(sample, secrets, cases)
  claim warns_where_unsafe(secrets, sample, answers) == warns_where_unsafe(secrets, cases, answers)
  claim exposes_nobody(secrets, sample, answers) == exposes_nobody(secrets, cases, answers)

  prove every answer in answers {
    cases_are_safe(secrets, getting(sample, answers, answer))
      == cases_are_safe(secrets, getting(cases, answers, answer))
  } by {
    more_cases_are_safer(secrets, getting(sample, answers, answer), getting(cases, answers, answer))
    sample_stays_safe(
      secrets,
      sample,
      cases,
      getting(sample, answers, answer),
      getting(cases, answers, answer),
    )
  }
}

proof fn sample_is_as_detailed(
  secrets: Secrets,
  rules: [Rule],
  sample: [Case],
  cases: [Case],
  answers: [Answer],
) {
  require is_sample(sample, secrets, cases), is_most_detailed(secrets, rules, sample, answers)
  claim is_most_detailed(secrets, rules, cases, answers)

  prove every rival: List<Answer> {
    if is_rival(rival, secrets, rules, cases, answers) {
      is_rival(rival, secrets, rules, sample, answers)
    }
  } by {
    sample_warns_alike(secrets, sample, cases, rival)
  }
}
