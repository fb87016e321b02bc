// Looks for reasons that can still be told once each vague answer has been refined by itself.
//
// Telling one more reason takes cover from those who keep a vaguer answer. If that exposes them,
// the only cure is to tell them more too, which may expose others in turn. Nothing in that chain is
// a free choice, so following it either ends safely or shows that the first reason can't be told.

part of choice

// Tells each of the detailed answers, one for each rule, that can be told to all whom it fits.
fn tell_more(
  secrets: [Secret],
  rules: [Rule],
  cases: [Case],
  take answers: List<Answer>,
  detailed: [Answer],
) -> List<Answer> {
  var ruled_out = Set<Answer>()
  for reason, group in cases.group_by(case => detailed[case.rule]) {
    is_held_back = group.any(case => answers[case.rule].could_become(reason))
    if not is_held_back or not is_safe(secrets, group) { continue }
    if try_telling(secrets, rules, cases, answers, reason, ruled_out) is some(better) {
      answers = better
    } else {
      _ = ruled_out.add(reason)
    }
  }

  answers
}

// Returns the answers after telling a reason and all that it forces, or none if that can't be safe.
// It stops at a reason that's already ruled out, so a long chain isn't followed from each link.
fn try_telling(
  secrets: [Secret],
  rules: [Rule],
  cases: [Case],
  answers: [Answer],
  reason: Answer,
  ruled_out: Set<Answer>,
) -> List<Answer>? {
  // Only an answer that some rule has just gained or lost can be unsafe.
  var trial = copy answers, doubtful = List<Answer>()
  tell(reason, rules, edit trial, edit doubtful)
  while not doubtful.is_empty() {
    if find_exposed(secrets, cases, trial, doubtful[0]) is some(exposed) {
      forced = try doubtful[0].next(rules[exposed.rule])
      if ruled_out.has(forced) { return none }
      tell(forced, rules, edit trial, edit doubtful)
    } else {
      _ = doubtful.remove(0)
    }
  }

  trial
}

// Gives a reason to each rule that has it, and whose answer is vaguer.
fn tell(reason: Answer, rules: [Rule], edit answers: List<Answer>, edit doubtful: List<Answer>) {
  for at, rule in rules {
    if answers[at].could_become(reason) and reason.is_reason_of(rule) {
      doubtful.push_unique(replace(edit answers[at], reason))
    }
  }

  doubtful.push(reason)
}

// Returns one of the cases that get an answer, if there are some but they leave too few values.
fn find_exposed(secrets: [Secret], cases: [Case], answers: [Answer], answer: Answer) -> Case? {
  gives_it = answers.map(each => each == answer)
  group = cases.filter(case => gives_it[case.rule])
  if group.is_empty() or is_safe(secrets, group) { none } else { group[0] }
}

// The rule's answer that's one step more detailed than this one, if there is one.
fn Answer.next(self, rule: Rule) -> Answer? {
  match @explanation {
    :outcome_only => general_answer(rule)
    :general(_) => full_answer(rule)
    :full(_) | :tells_too_much(_) => none
  }
}

fn Answer.is_reason_of(self, rule: Rule) -> Bool {
  match @explanation {
    :full(reason) => reason == rule.reason and @outcome == rule.outcome
    :general(reason) => reason == rule.general_reason and @outcome == rule.outcome
    :outcome_only | :tells_too_much(_) => false
  }
}

// Whether this answer is vaguer than a reason. A warning stays as it is.
fn Answer.could_become(self, reason: Answer) -> Bool {
  match @explanation {
    :outcome_only => true
    :general(_) => reason.explanation is :full(_)
    :full(_) | :tells_too_much(_) => false
  }
}
