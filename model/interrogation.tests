// Takes a ledger for every possible subject through a scenario, beside the slow recipient.

import giveaway { Knowledge, Ledger, Schema, Statement, Table }
import ./recipient {
  Hearing, Person, Policy, Suspect, everyone, exposed_among, first_match, is_true, status_among,
  values_among,
}
import ./scenario { Question, Scenario }

// Calls `check` for each question and each set of subjects whom the recipient can't yet tell apart.
// After each step, it also checks that their ledgers count just that set as plausible.
pub fn interrogate<E>(scenario: Scenario, check: fn(Hearing) fails E) {
  var crowd = Crowd.new(scenario.first_policy)
  for step in scenario.steps {
    match step {
      :move(policy) => crowd.move_to(policy)
      :statement(statement) => crowd.learn_whether(statement)
      :question(question) => for hearing in crowd.ask(question) { check(hearing) }
    }

    crowd.expect_look_alikes_plausible()
  }
}

// Every possible subject, each with a ledger at the same position.
type Crowd {
  policy: Policy,
  people: List<Person>,
  ledgers: List<Ledger>,
  // The positions of those who have so far had all the same answers and statements.
  look_alikes: List<List<Int>>,
}

fn Crowd.new(policy: Policy) -> Crowd {
  (schema, people) = (schema_of(policy), everyone(policy.fields))
  Crowd {
    policy,
    people,
    ledgers: people.map(person => Ledger.new(schema, person)),
    look_alikes: [List.filled_by(people.size, at => at)],
  }
}

fn Crowd.people_in(self, group: [Int]) -> List<Person> { group.map(at => @people[at]) }

fn Crowd.move_to(edit self, policy: Policy) {
  @policy = policy
  schema = schema_of(policy)
  for group in @look_alikes {
    exposed = exposed_among(@people_in(group), policy)
    for at in group { expect @ledgers[at].move_to(schema) == exposed }
  }
}

fn Crowd.learn_whether(edit self, statement: Statement) {
  truths = @people.map(person => is_true(statement, person))
  @look_alikes = split_by(@look_alikes, truths)
  for group in @look_alikes {
    exposed = exposed_among(@people_in(group), @policy)
    for at in group {
      expect_recorded(edit @ledgers[at], statement, truths[at], exposed)
    }
  }
}

fn Crowd.ask(edit self, question: Question) -> List<Hearing> {
  Question { table_policy, rules, request } = question
  rule_table = Table.new(schema_of(table_policy), rules)
  var suspects = List<Suspect>()
  for at, person in @people {
    answer = @ledgers[at].answer(rule_table, request)
    suspects.push(Suspect { person, rule: first_match(rules, person + request), answer })
  }

  hearings = @look_alikes.map(group => Hearing {
    policy: @policy,
    rules,
    suspects: group.map(at => suspects[at]),
  })

  @look_alikes = split_by(@look_alikes, suspects.map(suspect => suspect.answer))
  hearings
}

fn Crowd.expect_look_alikes_plausible(self) {
  for group in @look_alikes {
    // One ledger is compared with the slow recipient, and the others have to know just what it
    // does.
    known = @ledgers[group[0]].knowledge
    expect_plausible(known, @policy, @people_in(group))
    for at in group { expect @ledgers[at].knowledge == known }
  }
}

// Keeps together only those who have the same key at their position.
fn split_by<K: Key + Copy>(groups: [List<Int>], keys: [K]) -> List<List<Int>> {
  groups.flat_map(group => group.group_by(at => keys[at]).values())
}

pub fn schema_of(policy: Policy) -> Schema { Schema.new(policy.fields, facts: policy.facts) }

// Records a statement, which has to give the exposed names whether or not it's true of the subject.
pub fn expect_recorded(edit ledger: Ledger, statement: Statement, is_so: Bool, exposed: [Text]) {
  if is_so {
    expect ledger.record_statement(statement) == exposed
  } else {
    expect ledger.record_statement(statement) fails :false_of_subject(names) and names == exposed
  }
}

pub fn expect_plausible(known: Knowledge, policy: Policy, people: [Person]) {
  expect known.combination_count() == people.size
  for person in people { expect known.is_plausible(person) }
  for fact in policy.facts { expect known.fact(fact.name) == status_among(people, fact) }
  for field in policy.fields {
    if field.privacy is :private(_) {
      expect known.plausible_values(field.name) == values_among(people, field)
    }
  }
}
