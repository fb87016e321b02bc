// Chooses the answer that each rule gives. Nothing here is told the subject's values, so the
// recipient could make the same choice, and learns only which of the answers they got.

import ./fields { Combination, Secret }
import ./rules { Case, Rule }
import ./uncertainty { exposed_fields, keeps_secrets, more_is_safer }

pub type Explanation =
  // No reason is given.
  | outcome_only
  // A warning that the outcome itself leaves these private fields with too few plausible values.
  | tells_too_much(List<Text>)

pub data Answer { outcome: Text, explanation: Explanation }

pub fn Answer.is_warning(self) -> Bool { @explanation is :tells_too_much(_) }

// Whether an answer says nothing but what this rule does.
internal spec fn Answer.is_true_of(self, rule: Rule) -> Bool { @outcome == rule.outcome }

// The combinations that lead to an answer, given each rule's answer.
internal spec fn with_answer(cases: [Case], answers: [Answer], answer: Answer) -> [Combination] {
  cases.filter(case => answers.get(case.rule) == answer).map(case => case.combination)
}

// Returns an answer for each rule.
internal fn choose_answers(secrets: [Secret], rules: [Rule], cases: [Case]) -> List<Answer> {
  proved require every case in cases { case.rule < rules.size }
  claim result.size == rules.size
  claim every at, answer in result { answer.is_true_of(rules[at]) }

  claim every case in cases {
    answer = result[case.rule]
    answer.is_warning() == not keeps_secrets(secrets, with_answer(cases, result, answer))
  }

  claim every warned in result {
    every other in result {
      if warned.is_warning() and other.outcome == warned.outcome { other == warned }
    }
  }

  var policies = Map<Text, Policy>()
  for done, rule in rules {
    invariant every earlier in rules[..done] { policies.has(earlier.outcome) }
    invariant every outcome, policy in policies {
      policy.is_sound(secrets, with_outcome(cases, rules, outcome))
    }

    if policies.has(rule.outcome) { continue }
    same_outcome = cases.filter(case => rules[case.rule].outcome == rule.outcome)
    prove same_outcome == with_outcome(cases, rules, rule.outcome)
    policies[rule.outcome] = Policy.choose(secrets, same_outcome)
  }

  answers = rules.map(rule => Answer {
    outcome: rule.outcome,
    explanation: policies[rule.outcome].explain(),
  })

  prove every case in cases {
    answer = answers[case.rule]
    answer.is_warning() == not keeps_secrets(secrets, with_answer(cases, answers, answer))
  } by {
    sound_policy_is_safe(secrets, rules, cases, answers, policies[rules[case.rule].outcome], case)
  }

  answers
}

// What may be said about one outcome.
type Policy { exposed: List<Text> }

// The cases are all those that lead to the outcome.
fn Policy.choose(secrets: [Secret], cases: [Case]) -> Policy {
  claim result.is_sound(secrets, cases)

  Policy { exposed: exposed_fields(secrets, cases.map(case => case.combination)) }
}

fn Policy.explain(self) -> Explanation {
  if @exposed.is_empty() { :outcome_only } else { :tells_too_much(@exposed) }
}

spec fn Policy.is_sound(self, secrets: [Secret], cases: [Case]) -> Bool {
  @exposed.is_empty() == keeps_secrets(secrets, cases.map(case => case.combination))
}

spec fn with_outcome(cases: [Case], rules: [Rule], outcome: Text) -> [Case] {
  cases.filter(case => rules.get(case.rule)?.outcome == outcome)
}

proof fn sound_policy_is_safe(
  secrets: [Secret],
  rules: [Rule],
  cases: [Case],
  answers: [Answer],
  policy: Policy,
  case: Case,
) {
  require answers.size == rules.size,
    cases.has(case),
    every each in cases { each.rule < rules.size }
  require policy.is_sound(secrets, with_outcome(cases, rules, rules[case.rule].outcome))
  require every at, rule in rules {
    answers[at].outcome == rule.outcome
      and if rule.outcome == rules[case.rule].outcome {
        answers[at].explanation == policy.explain()
      }
  }

  claim answers[case.rule].is_warning()
    == not keeps_secrets(secrets, with_answer(cases, answers, answers[case.rule]))

  prove cases.filter(each => answers.get(each.rule) == answers[case.rule])
    == with_outcome(cases, rules, rules[case.rule].outcome)
}
