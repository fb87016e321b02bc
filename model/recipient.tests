// A slow recipient who is written from SPEC.md, README.md and NOTES.md, works only with names, and
// tries every subject. It uses the package's plain data, and must never call the code that it
// checks.

import giveaway { Answer, Condition, Explanation, Fact, FactStatus, Field, Input, Rule }

pub type Person = List<Input>

// The fields and facts that a schema is made from.
pub data Policy { fields: List<Field>, facts: List<Fact> }

// Someone whom the recipient can't yet rule out, and what they get for the latest request.
pub data Suspect { person: Person, rule: Rule, answer: Answer }

// One request, as it went for some suspects whom the recipient couldn't tell apart before it.
pub data Hearing { policy: Policy, rules: List<Rule>, suspects: List<Suspect> }

pub fn everyone(fields: [Field]) -> List<Person> {
  var people: List<Person> = [[]]
  for field in fields {
    if field.privacy is :public { continue }
    people = people.flat_map(person => field.values.map(value => person + [(field.name, value)]))
  }

  people
}

fn all_hold(when: [Condition], inputs: [Input]) -> Bool {
  when.all(test => test.values.any(value => inputs.has((test.field, value))))
}

pub fn is_true(alternatives: [List<Condition>], person: Person) -> Bool {
  alternatives.any(when => all_hold(when, person))
}

pub fn first_match(rules: [Rule], inputs: [Input]) -> Rule {
  rules.first_where(rule => all_hold(rule.when, inputs)) else panic("no rule matches")
}

pub fn status_among(people: [Person], fact: Fact) -> FactStatus {
  truths = people.map(person => is_true(fact.alternatives, person))
  true_of = truths.count(truth => truth)
  if not truths.has(false) { return FactStatus { certainty: :known_true, true_of } }
  FactStatus { certainty: if truths.has(true) { :open } else { :known_false }, true_of }
}

pub fn values_among(people: [Person], field: Field) -> List<Text> {
  field.values.filter(value => people.any(person => person.has((field.name, value))))
}

pub fn exposed_among(people: [Person], policy: Policy) -> List<Text> {
  exposed_fields = policy.fields.filter(
    field => field.privacy is :private(wanted) and values_among(people, field).size < wanted
  )

  exposed_facts = policy.facts.filter(fact => match status_among(people, fact).certainty {
    :known_true => true
    :known_false => fact.kind is :hidden_both_ways
    :open => false
  })

  exposed_fields.map(field => field.name) + exposed_facts.map(fact => fact.name)
}

pub fn is_harmless(suspects: [Suspect], policy: Policy) -> Bool {
  exposed_among(suspects.map(suspect => suspect.person), policy).is_empty()
}

pub fn detail(explanation: Explanation) -> Int {
  match explanation {
    :full(_) => 2
    :general(_) => 1
    :outcome_only | :tells_too_much(_) => 0
  }
}

pub fn subsets(texts: [Text]) -> List<List<Text>> {
  var all: List<List<Text>> = [[]]
  for text in Set.of(texts) { all = all + all.map(subset => subset + [text]) }
  all
}

pub fn explained(rule: Rule, told: [Text]) -> Explanation {
  if told.has(rule.reason) { return :full(rule.reason) }
  if told.has(rule.general_reason) { :general(rule.general_reason) } else { :outcome_only }
}

// The reasons that NOTES.md says are told at one step, to those who so far get the same answer.
fn told_at_step(peers: [Suspect], hearing: Hearing, reason_of: fn(Rule) -> Text) -> List<Text> {
  Hearing { policy, rules, .. } = hearing
  groups = peers.group_by(peer => reason_of(peer.rule))
  safe = Set.of(rules.filter(rule => rule.outcome == peers[0].rule.outcome).map(reason_of))
    .keys()
    .filter(reason => groups.get(reason) is some(group) and is_harmless(group, policy))
  rest = peers.filter(peer => not safe.has(reason_of(peer.rule)))
  if rest.is_empty() or is_harmless(rest, policy) { return safe }

  cover = safe.sorted_by(reason => groups[reason].size).first() else return []
  safe.filter(reason => reason != cover)
}

// Pairs each answer with the explanation that settling general reasons and then full ones gives.
pub fn settle(hearing: Hearing) -> List<(Answer, Explanation)> {
  var pairs = List<(Answer, Explanation)>()
  for _, peers in hearing.suspects.group_by(suspect => suspect.rule.outcome) {
    if not is_harmless(peers, hearing.policy) { continue }
    generals = told_at_step(peers, hearing, rule => rule.general_reason)
    for _, group in peers.group_by(peer => explained(peer.rule, generals)) {
      fulls = told_at_step(group, hearing, rule => rule.reason)
      for peer in group {
        pairs.push((peer.answer, explained(peer.rule, generals + fulls)))
      }
    }
  }

  pairs
}
