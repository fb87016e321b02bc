// Chooses the answer that each rule gives. Nothing here is told the subject's values, so the
// recipient could make the same choice, and learns only which of the answers they got.
//
// Every rule starts with its bare outcome, and is then moved on to its general reason and to its
// full one, as far as that's safe both for those who get the detail and for those who are left.
// Those steps weigh each vague answer by itself, so a search then adds the reasons that they miss.

part choice_search, choice_proofs, choice_search_proofs

import ./fields { Secrets }
import ./rules { Case, Rule }
import ./sample { is_sample, sample_of, sample_stays_safe }
import ./uncertainty { combinations_are_safe, exposed_names, more_is_safer }

pub type Explanation =
  | full(Text)
  | general(Text)
  // The outcome is safe to tell, but even a general reason would expose this subject or another.
  | outcome_only
  // A warning that the outcome itself tells too much. It names the private fields that are left
  // with too few plausible values, and then the facts that are exposed.
  | tells_too_much(List<Text>)

pub data Answer { outcome: Text, explanation: Explanation }

// These two print as they would by default, but a program that adds the package can only print a
// type that holds text if it has such a line.
pub Explanation is Shown {
  fn text(self) -> Text {
    match self {
      :full(reason) => "full({quoted(reason)})"
      :general(reason) => "general({quoted(reason)})"
      :outcome_only => "outcome_only"
      :tells_too_much(names) => "tells_too_much({names})"
    }
  }
}

pub Answer is Shown {
  fn text(self) -> Text {
    "Answer \{ outcome: {quoted(@outcome)}, explanation: {@explanation} }"
  }
}

// A list quotes and escapes the text in it.
fn quoted(text: Str) -> Text { "{[text]}".trim_prefix("[").trim_suffix("]") }

pub fn Answer.is_warning(self) -> Bool { @explanation is :tells_too_much(_) }

// Returns an answer for each rule.
internal fn choose_answers(secrets: Secrets, rules: [Rule], cases: [Case]) -> List<Answer> {
  proved require every case in cases { case.rule < rules.size }
  claim result.size == rules.size
  claim every at, answer in result { answer.is_true_of(rules[at]) }
  claim warns_where_unsafe(secrets, cases, result)
  claim warns_of_whole_outcomes(result)
  claim is_most_detailed(secrets, rules, cases, result)
  claim holds_back_only_cover(secrets, cases, result, rules.map(full_answer))

  (general, full) = (rules.map(general_answer), rules.map(full_answer))
  bare = bare_outcomes(secrets, rules, cases)
  var answers = refine(secrets, cases, bare, general)
  sample = sample_of(secrets, cases)

  prove every at, one in answers {
    every other, rule in rules {
      if one.explanation is :general(_) and one.is_true_of(rule) { answers[other].detail() >= 1 }
    }
  } by {
    prove if one.explanation is :general(_) and one.is_true_of(rule) { bare[at] == bare[other] }
  }

  proof sample_warns_alike(secrets, sample, cases, answers)

  // A reason that the search tells no longer needs cover, so full reasons are then weighed again.
  loop {
    invariant is_sound(secrets, rules, sample, answers)
    decreases detail_left(answers)

    spec before = answers
    proof sample_warns_alike(secrets, sample, cases, answers)
    settled = refine(secrets, cases, answers, full)
    proof sample_warns_alike(secrets, sample, cases, settled)
    proof full_reasons_stay_sound(secrets, rules, sample, before, settled)

    with_general = tell_more(secrets, rules, sample, settled, general)
    answers = tell_more(secrets, rules, sample, with_general, full)
    proof more_detail_leaves_less(before, settled)
    proof more_detail_leaves_less(settled, answers)
    if answers != settled { continue }

    prove every reason in general { is_final(reason, secrets, rules, sample, answers) } by {
      stays_final(reason, secrets, rules, sample, with_general, answers)
    }

    proof final_reasons_are_most_detailed(secrets, rules, sample, answers)
    proof sample_is_as_detailed(secrets, rules, sample, cases, answers)
    return answers
  }
}

fn general_answer(rule: Rule) -> Answer {
  Answer { outcome: rule.outcome, explanation: :general(rule.general_reason) }
}

internal fn full_answer(rule: Rule) -> Answer {
  Answer { outcome: rule.outcome, explanation: :full(rule.reason) }
}

// Gives each rule its outcome with no reason, and a warning if even that tells too much.
fn bare_outcomes(secrets: Secrets, rules: [Rule], cases: [Case]) -> List<Answer> {
  proved require every case in cases { case.rule < rules.size }
  claim result.size == rules.size
  claim every at, answer in result { answer.is_true_of(rules[at]) }
  claim warns_where_unsafe(secrets, cases, result)
  claim warns_of_whole_outcomes(result)
  claim every answer in result { answer.detail() == 0 }

  var warnings = Map<Text, Explanation>()
  groups = cases.group_by(case => rules[case.rule].outcome)
  for outcome, group in groups {
    invariant every _, warning in warnings { warning is :tells_too_much(_) }
    invariant every name, members in groups {
      warnings.has(name) == (not _rest.has(name) and not cases_are_safe(secrets, members))
    }

    exposed = exposed_names(secrets, group.map(case => case.combination))
    if not exposed.is_empty() { warnings[outcome] = :tells_too_much(exposed) }
  }

  answers = rules.map(rule => Answer {
    outcome: rule.outcome,
    explanation: warnings.get(rule.outcome) else :outcome_only,
  })

  prove every case in cases {
    answers[case.rule].is_warning()
      == not cases_are_safe(secrets, getting(cases, answers, answers[case.rule]))
  } by {
    prove groups[rules[case.rule].outcome]
      == cases.filter(each => rules[each.rule].outcome == rules[case.rule].outcome)
  }

  answers
}

// Replaces each rule's vague answer with its detailed one, where that's safe.
fn refine(secrets: Secrets, cases: [Case], vague: [Answer], detailed: [Answer]) -> List<Answer> {
  proved require vague.size == detailed.size and every case in cases { case.rule < vague.size }
  proved require every at, answer in detailed {
    not answer.is_warning() and answer.outcome == vague[at].outcome
  }

  proved require warns_where_unsafe(secrets, cases, vague) and warns_of_whole_outcomes(vague)
  claim result.size == vague.size
  claim every at, answer in result { answer == vague[at] or answer == detailed[at] }
  claim warns_where_unsafe(secrets, cases, result)
  claim warns_of_whole_outcomes(result)

  spec are_full = every answer in detailed { answer.detail() == 2 }
  claim if are_full { holds_back_only_cover(secrets, cases, result, detailed) }

  // Rules that were alike, and have the same detail to give, stay alike.
  claim every at, one in result {
    every other, another in result {
      if vague[at] == vague[other] and detailed[at] == detailed[other] { one == another }
    }
  }

  var told = Map<Answer, List<Answer>>()
  groups = cases.group_by(case => vague[case.rule])
  prove every answer, group in groups { group == getting(cases, vague, answer) }
  for answer, group in groups {
    invariant every done, details in told {
      not done.is_warning() and can_tell(secrets, getting(cases, vague, done), detailed, details)
    }

    invariant every done, details in told {
      tells_all_but_cover(secrets, getting(cases, vague, done), detailed, details)
    }

    if not answer.is_warning() { told[answer] = tellable(secrets, group, detailed) }
  }

  refined = List.filled_by(vague.size, at => {
    if told.get(vague[at]) is some(details) and details.has(detailed[at]) {
      detailed[at]
    } else {
      vague[at]
    }
  })

  prove every case in cases {
    refined[case.rule].is_warning()
      == not cases_are_safe(secrets, getting(cases, refined, refined[case.rule]))
  } by {
    if vague[case.rule].is_warning() {
      prove getting(cases, refined, refined[case.rule]) == getting(cases, vague, vague[case.rule])
    } else {
      refining_is_safe(secrets, cases, vague, detailed, refined, told[vague[case.rule]], case)
    }
  }

  prove every case in cases {
    if are_full and refined[case.rule].detail() < 2 and not refined[case.rule].is_warning() {
      must_stay_vague(case, secrets, cases, refined, detailed)
    }
  } by {
    prove refined[case.rule] == vague[case.rule] and told.has(vague[case.rule])
    the_rest_are_cover(secrets, cases, vague, detailed, refined, told[vague[case.rule]], case)
  }

  refined
}

// Returns the detailed answers that can be told to some cases that now share one vague answer.
fn tellable(secrets: Secrets, cases: [Case], detailed: [Answer]) -> List<Answer> {
  proved require every case in cases { case.rule < detailed.size }
  claim can_tell(secrets, cases, detailed, result)
  claim tells_all_but_cover(secrets, cases, detailed, result)

  groups = cases.group_by(case => detailed[case.rule])
  prove every answer, group in groups { group == getting(cases, detailed, answer) }
  safe = Set.of(detailed)
    .keys()
    .filter(answer => groups.get(answer) is some(group) and compute_cases_are_safe(secrets, group))
  prove every answer in safe { cases_are_safe(secrets, getting(cases, detailed, answer)) }
  prove every case in cases {
    if cases_are_safe(secrets, getting(cases, detailed, detailed[case.rule])) {
      safe.has(detailed[case.rule])
    }
  }

  // Whoever isn't told more can deduce that they're among the rest, so the rest must be safe too.
  is_told = detailed.map(answer => safe.has(answer))
  rest = cases.filter(case => not is_told[case.rule])
  prove rest == getting_none(cases, detailed, safe)
  if rest.is_empty() or compute_cases_are_safe(secrets, rest) { return safe }

  // Any one safe group is enough to cover for them, so the smallest gives up its detail.
  cover = safe.min_by(answer => groups[answer].size) else return safe
  told = safe.filter(answer => answer != cover)
  proof same_details_leave_same_rest(cases, detailed, told + [cover], safe)
  proof more_cases_are_safer(
    secrets,
    getting(cases, detailed, cover),
    getting_none(cases, detailed, told),
  )
  told
}

// Works out at run time what `cases_are_safe` defines for the claims.
fn compute_cases_are_safe(secrets: Secrets, cases: [Case]) -> Bool {
  claim result == cases_are_safe(secrets, cases)

  exposed_names(secrets, cases.map(case => case.combination)).is_empty()
}

// The claims above are written in terms of these definitions.

// Whether an answer says nothing but what this rule does.
internal spec fn Answer.is_true_of(self, rule: Rule) -> Bool {
  @outcome == rule.outcome and match @explanation {
    :full(reason) => reason == rule.reason
    :general(reason) => reason == rule.general_reason
    :outcome_only | :tells_too_much(_) => true
  }
}

// The cases that get an answer, given each rule's answer.
internal spec fn getting(cases: [Case], answers: [Answer], answer: Answer) -> [Case] {
  cases.filter(case => answers.get(case.rule) == answer)
}

spec fn getting_none(cases: [Case], answers: [Answer], told: [Answer]) -> [Case] {
  cases.filter(case => answers.get(case.rule) is some(answer) and not told.has(answer))
}

internal spec fn cases_are_safe(secrets: Secrets, cases: [Case]) -> Bool {
  opaque
  combinations_are_safe(secrets, cases.map(case => case.combination))
}

// Telling these details is safe for those who get each one, and for those who get none.
spec fn can_tell(secrets: Secrets, cases: [Case], detailed: [Answer], told: [Answer]) -> Bool {
  rest = getting_none(cases, detailed, told)
  (every answer in told { cases_are_safe(secrets, getting(cases, detailed, answer)) })
    and if cases_are_safe(secrets, cases) { rest.is_empty() or cases_are_safe(secrets, rest) }
}

// A detail that's safe by itself is held back only if the rest would be exposed without it.
spec fn tells_all_but_cover(
  secrets: Secrets,
  cases: [Case],
  detailed: [Answer],
  told: [Answer],
) -> Bool {
  every case in cases {
    detailed.get(case.rule) is some(answer)
      and if not told.has(answer) and cases_are_safe(secrets, getting(cases, detailed, answer)) {
        others = getting_none(cases, detailed, told + [answer])
        not others.is_empty() and not cases_are_safe(secrets, others)
      }
  }
}

// An answer is a warning just if a field or a fact is exposed among all those who get it.
internal spec fn warns_where_unsafe(secrets: Secrets, cases: [Case], answers: [Answer]) -> Bool {
  every case in cases {
    answers.get(case.rule) is some(answer)
      and answer.is_warning() == not cases_are_safe(secrets, getting(cases, answers, answer))
  }
}

internal spec fn warns_of_whole_outcomes(answers: [Answer]) -> Bool {
  every warned in answers {
    every other in answers {
      if warned.is_warning() and other.outcome == warned.outcome { other == warned }
    }
  }
}

// No further reasons could be told, alone or together, without exposing someone.
internal spec fn is_most_detailed(
  secrets: Secrets,
  rules: [Rule],
  cases: [Case],
  answers: [Answer],
) -> Bool {
  answers.size == rules.size and every rival: List<Answer> {
    if adds_reasons(rival, answers, rules, cases) and exposes_nobody(secrets, cases, rival) {
      every case in cases { rival[case.rule] == answers[case.rule] }
    }
  }
}

// Each case gets its full reason or a warning, unless that reason can't be told to its peers.
internal spec fn holds_back_only_cover(
  secrets: Secrets,
  cases: [Case],
  answers: [Answer],
  full: [Answer],
) -> Bool {
  every case in cases {
    answers.get(case.rule) is some(answer)
      and (answer.detail() == 2
        or answer.is_warning()
        or must_stay_vague(case, secrets, cases, answers, full))
  }
}

// Telling a case's full reason to all who share both it and their answer would expose either them
// or the rest of those who get that answer.
spec fn must_stay_vague(
  case: Case,
  secrets: Secrets,
  cases: [Case],
  answers: [Answer],
  full: [Answer],
) -> Bool {
  case.rule < answers.size == full.size and {
    peers = getting(cases, answers, answers[case.rule])
    rest = getting_none(peers, full, [full[case.rule]])
    not cases_are_safe(secrets, getting(peers, full, full[case.rule]))
      or (not rest.is_empty() and not cases_are_safe(secrets, rest))
  }
}

// The rival differs only by true reasons that are more detailed, each told to all whom it fits.
spec fn adds_reasons(rival: [Answer], answers: [Answer], rules: [Rule], cases: [Case]) -> Bool {
  rival.size == answers.size == rules.size and every case in cases {
    case.rule < rules.size and {
      (before, after) = (answers[case.rule], rival[case.rule])
      after == before
        or (not before.is_warning()
          and after.detail() > before.detail()
          and after.is_true_of(rules[case.rule])
          and reaches_all(after, rules, cases, rival))
    }
  }
}

// Everyone whom a reason fits gets it, or one that's more detailed.
spec fn reaches_all(reason: Answer, rules: [Rule], cases: [Case], answers: [Answer]) -> Bool {
  answers.size == rules.size and every case in cases {
    case.rule < rules.size
      and if reason.is_true_of(rules[case.rule]) { answers[case.rule].detail() >= reason.detail() }
  }
}

spec fn exposes_nobody(secrets: Secrets, cases: [Case], answers: [Answer]) -> Bool {
  every case in cases {
    answers.get(case.rule) is some(answer)
      and (answer.is_warning() or cases_are_safe(secrets, getting(cases, answers, answer)))
  }
}

spec fn Answer.detail(self) -> Int {
  match @explanation {
    :full(_) => 2
    :general(_) => 1
    :outcome_only | :tells_too_much(_) => 0
  }
}
