// Looks for reasons that can still be told once each vague answer has been refined by itself.
//
// Telling one more reason takes cover from those who keep a vaguer answer. If that exposes them,
// the only cure is to tell them more too, which may expose others in turn. Nothing in that chain is
// a free choice, so following it either ends safely or shows that the first reason can't be told.

part of choice

// Tells each of the detailed answers, one for each rule, that can be told to all whom it fits.
fn tell_more(
  secrets: Secrets,
  rules: [Rule],
  cases: [Case],
  settled: [Answer],
  detailed: [Answer],
) -> List<Answer> {
  proved require is_sound(secrets, rules, cases, settled) and are_reasons_of(detailed, rules)
  claim is_sound(secrets, rules, cases, result) and adds_reasons(result, settled, rules, cases)
  claim every reason in detailed { is_final(reason, secrets, rules, cases, result) }
  claim loses_no_detail(settled, result)

  var answers = copy settled
  var ruled_out = Set<Answer>()
  groups = cases.group_by(case => detailed[case.rule])
  prove every reason, group in groups { group == getting(cases, detailed, reason) }
  for reason, group in groups {
    invariant is_sound(secrets, rules, cases, answers)
    invariant adds_reasons(answers, settled, rules, cases) and loses_no_detail(settled, answers)
    invariant every each in ruled_out { is_impossible(each, secrets, rules, cases, answers) }
    invariant every done, _ in groups {
      if not _rest.has(done) { is_final(done, secrets, rules, cases, answers) }
    }

    prove detailed.has(reason)
    proof only_a_safe_reason_can_be_added(reason, secrets, rules, cases, answers, detailed)
    is_held_back = group.any(case => answers[case.rule].could_become(reason))
    if not is_held_back or not compute_cases_are_safe(secrets, group) { continue }

    prove is_reason_to_add(reason, answers)
    if try_telling(secrets, rules, cases, answers, reason, ruled_out) is some(better) {
      proof additions_add_up(better, answers, settled, rules, cases)
      proof told_is_final(reason, secrets, rules, cases, better)
      prove every done, _ in groups {
        if is_final(done, secrets, rules, cases, answers) {
          is_final(done, secrets, rules, cases, better)
        }
      } by {
        stays_final(done, secrets, rules, cases, answers, better)
      }

      prove every each in ruled_out { is_impossible(each, secrets, rules, cases, better) } by {
        stays_final(each, secrets, rules, cases, answers, better)
      }

      answers = better
    } else {
      proof told_is_final(reason, secrets, rules, cases, answers)
      _ = ruled_out.add(reason)
    }
  }

  prove every reason in detailed { is_final(reason, secrets, rules, cases, answers) } by {
    only_a_safe_reason_can_be_added(reason, secrets, rules, cases, answers, detailed)
  }

  answers
}

// Returns the answers after telling a reason and all that it forces, or none if that can't be safe.
// It stops at a reason that's already ruled out, so a long chain isn't followed from each link.
fn try_telling(
  secrets: Secrets,
  rules: [Rule],
  cases: [Case],
  answers: [Answer],
  reason: Answer,
  ruled_out: Set<Answer>,
) -> List<Answer>? {
  proved require is_sound(secrets, rules, cases, answers) and is_reason_to_add(reason, answers)
  proved require every each in ruled_out { is_impossible(each, secrets, rules, cases, answers) }
  claim if result is some(better) {
    is_sound(secrets, rules, cases, better)
      and adds_reasons(better, answers, rules, cases)
      and reaches_all(reason, rules, cases, better)
      and loses_no_detail(answers, better)
  } else {
    is_impossible(reason, secrets, rules, cases, answers)
  }

  // Only an answer that some rule has just gained or lost can be unsafe.
  var trial = copy answers, doubtful = List<Answer>()
  tell(reason, rules, edit trial, edit doubtful)
  proof telling_is_sound(reason, secrets, rules, cases, answers, trial, [], doubtful)
  while not doubtful.is_empty() {
    decreases (detail_left(trial), doubtful.size)
    invariant is_sound_except(doubtful, secrets, rules, cases, trial)
    invariant adds_reasons(trial, answers, rules, cases)
      and reaches_all(reason, rules, cases, trial)
    invariant loses_no_detail(answers, trial)
    invariant every each in doubtful { not each.is_warning() }
    invariant is_forced(trial, reason, secrets, rules, cases, answers)

    spec (before, doubted) = (trial, doubtful)
    if find_exposed(secrets, cases, trial, doubtful[0]) is some(exposed) {
      proof exposure_forces_more(exposed, reason, secrets, rules, cases, answers, trial, doubtful)
      forced = try doubtful[0].next(rules[exposed.rule])
      if ruled_out.has(forced) { return none }
      tell(forced, rules, edit trial, edit doubtful)
      proof telling_is_sound(forced, secrets, rules, cases, before, trial, doubted, doubtful)
      proof telling_leaves_less(forced, rules, before, trial, exposed.rule)
      proof next_reason_is_forced(forced, reason, secrets, rules, cases, answers, before, trial)
    } else {
      _ = doubtful.remove(0)
    }
  }

  trial
}

// Gives a reason to each rule that has it, and whose answer is vaguer.
fn tell(reason: Answer, rules: [Rule], edit answers: List<Answer>, edit doubtful: List<Answer>) {
  proved require answers.size == rules.size and reason.detail() > 0
  claim is_told(reason, rules, old answers, answers)
  claim doubts_changes(reason, old answers, answers, old doubtful, doubtful)
  claim every each in doubtful { (old doubtful).has(each) or not each.is_warning() }

  for at, rule in rules {
    if answers[at].could_become(reason) and reason.is_reason_of(rule) {
      doubtful.push_unique(replace(edit answers[at], reason))
    }
  }

  doubtful.push(reason)
}

// Returns one of the cases that get an answer, if there are some but they aren't safe.
fn find_exposed(secrets: Secrets, cases: [Case], answers: [Answer], answer: Answer) -> Case? {
  proved require every case in cases { case.rule < answers.size }
  claim if result is some(case) {
    cases.has(case)
      and answers[case.rule] == answer
      and not cases_are_safe(secrets, getting(cases, answers, answer))
  } else {
    cases_are_safe(secrets, getting(cases, answers, answer))
      or every case in cases { answers[case.rule] != answer }
  }

  gives_it = answers.map(each => each == answer)
  group = cases.filter(case => gives_it[case.rule])
  if group.is_empty() or compute_cases_are_safe(secrets, group) { none } else { group[0] }
}

// The rule's answer that's one step more detailed than this one, if there is one.
fn Answer.next(self, rule: Rule) -> Answer? {
  match @explanation {
    :outcome_only => general_answer(rule)
    :general(_) => full_answer(rule)
    :full(_) | :tells_too_much(_) => none
  }
}

fn Answer.is_reason_of(self, rule: Rule) -> Bool {
  match @explanation {
    :full(reason) => reason == rule.reason and @outcome == rule.outcome
    :general(reason) => reason == rule.general_reason and @outcome == rule.outcome
    :outcome_only | :tells_too_much(_) => false
  }
}

// Whether this answer is vaguer than a reason. A warning stays as it is.
fn Answer.could_become(self, reason: Answer) -> Bool {
  match @explanation {
    :outcome_only => true
    :general(_) => reason.explanation is :full(_)
    :full(_) | :tells_too_much(_) => false
  }
}
