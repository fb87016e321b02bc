// What a recipient who knows the rules can deduce, and what each answer would add to that.

import ./choice {
  Answer, choose_answers, full_answer, getting, holds_back_only_cover, is_most_detailed,
}
import ./facts { Fact }
import ./fields { Schema, numbering_follows_fields, private_among }
import ./inputs {
  Input, InputError, are_valid, check_request, combination_of, stands_for, values_have_one_number,
}
import ./moves { are_numbered_alike, is_as_strict, moves_keep_numbering }
import ./numbering { Combination, private_field_named }
import ./rules { Case, Table }
import ./uncertainty { combinations_are_safe, exposed_names, values_left }

// The combinations of private values that a recipient can't rule out.
pub type Knowledge {
  // A forecast has a Knowledge for each answer, and they all share one schema.
  internal readonly schema: Frozen<Schema>,
  internal readonly plausible: List<Combination>,
}
  claim not @plausible.is_empty()
  claim every combination in @plausible { combination < @schema.combination_count }

// An answer that may be given, and what the recipient would know after it.
pub data Disclosure { answer: Answer, knowledge: Knowledge }

pub type Certainty = known_true | known_false | open

// What's known of a fact, and how many of the plausible combinations it's true of.
pub data FactStatus { certainty: Certainty, true_of: Size }

// The table was written for other private fields than the ones that are being tracked.
pub data DifferentPrivateFields {}

pub DifferentPrivateFields is Shown {
  fn text(self) -> Text {
    "the table's private fields aren't the ones that are being tracked"
  }
}

// The table's schema has this fact, but it isn't being tracked, or not as it's written there.
pub data UntrackedFact { name: Text }

pub UntrackedFact is Shown {
  fn text(self) -> Text {
    "the table's fact {@name} isn't one of those that are being tracked, or is written differently"
  }
}

// What a recipient knows before any answer, which is nothing.
pub fn Knowledge.new(take schema: Schema) -> Knowledge {
  claim result.schema.value == schema
  claim every combination in 0..result.schema.combination_count {
    result.plausible.has(combination)
  }

  plausible = List.filled_by(schema.combination_count, combination => Combination(combination))
  Knowledge { schema: Frozen.of(schema), plausible }
}

pub fn Knowledge.combination_count(self) -> Size { @plausible.size }

// Returns the values that a private field may still have, or none if there's no such field.
pub fn Knowledge.plausible_values(self, field: Str) -> List<Text>? {
  claim if private_field_named(@schema.private_fields, field) is some(private) {
    result is some(values) and values == values_left(private, @plausible)
  } else {
    result is none
  }

  uncertainty.plausible_values(try private_field_named(@schema.private_fields, field), @plausible)
}

// Says what the recipient knows of a fact, or returns none if there's no such fact.
pub fn Knowledge.fact(self, name: Str) -> FactStatus? {
  claim never panics
  claim (result is none) == every fact in @schema.facts { fact.name != name }
  claim every fact in @schema.facts {
    if fact.name == name { result is some(status) and status.describes(fact, self) }
  }

  fact = try @schema.secret_facts.first_where(each => each.name == name)
  true_of = @plausible.count(combination => fact.is_true_of(combination))
  certainty: Certainty = if true_of == 0 {
    :known_false
  } else if true_of == @plausible.size {
    :known_true
  } else {
    :open
  }

  FactStatus { certainty, true_of }
}

// Whether the subject may have all of these values, which are one for each private field.
pub fn Knowledge.is_plausible(self, values: [Input]) -> Bool fails InputError {
  claim succeeds == are_valid(values, @schema.fields, are_public: false)
  claim if fails problem { problem.holds_no_input(@schema.fields) }
  claim if succeeds {
    result == any each in @plausible { stands_for(each, @schema.private_fields, values) }
  }

  combination = combination_of(@schema, values)
  prove every each in @plausible {
    if stands_for(each, @schema.private_fields, values) { each == combination }
  } by {
    values_have_one_number(@schema, values, each, combination)
  }

  @plausible.has(combination)
}

// Returns the names of all that's exposed, in a warning's order.
internal fn Knowledge.exposed(self) -> List<Text> {
  claim @is_reported_by(result)

  exposed_names(@schema.secrets(), @plausible)
}

// Returns what's known once it's known whether a statement is true. `truth` says which combinations
// it's true of, by their numbers.
internal fn Knowledge.given(self, truth: [Bool], is_true: Bool) -> Knowledge {
  proved require truth.size == @schema.combination_count
  proved require any each in @plausible { truth[each] == is_true }
  claim result.schema == @schema
  claim result.plausible == @plausible.filter(each => truth[each] == is_true)

  Knowledge { schema: @schema, plausible: @plausible.filter(each => truth[each] == is_true) }
}

// Has the same combinations judged by a stricter schema.
internal fn Knowledge.move_to(edit self, take schema: Schema) {
  proved require is_as_strict(schema, @schema)
  claim @schema.value == schema and are_numbered_alike(schema, old @schema)
  claim @plausible == old @plausible

  proof moves_keep_numbering(@schema, schema)
  @schema = Frozen.of(schema)
}

// Lists each answer that a request may get, in the order of the table's rules. It's the same for
// all who are still plausible, so acting on it, as by turning the request away, gives away nothing
// that isn't counted already.
pub fn Knowledge.forecast(self, table: Table, request: [Input]) -> List<Disclosure>
    fails InputError | DifferentPrivateFields | UntrackedFact {
  claim never panics
  claim terminates
  claim succeeds == can_ask(table, request, @schema)
  claim if succeeds { table.schema.private_fields == @schema.private_fields }

  // Each plausible combination gets exactly one answer, and no two entries look alike.
  claim if succeeds { is_divided(@plausible, result) }
  claim if succeeds {
    every each in result { each.knowledge.is_within(self) }
  }

  claim if succeeds {
    every each in result { each.is_truthful(table, request) }
  }

  claim if succeeds {
    every each in result { each.warns_if_unsafe() }
  }

  // A warning is never down to a reason, since all who get its outcome get the same answer.
  claim if succeeds {
    every warned in result {
      every other in result {
        if warned.answer.is_warning() and other.answer.outcome == warned.answer.outcome {
          other.answer == warned.answer
        }
      }
    }
  }

  // No explanation is vaguer than it needs to be.
  claim if succeeds {
    decided = table.decide(request, @plausible)
    any chosen: List<Answer> {
      is_most_detailed(@schema.secrets(), table.rules, decided, chosen)
        and holds_back_only_cover(@schema.secrets(), decided, chosen, table.rules.map(full_answer))
        and gives_answers(result, decided, chosen)
    }
  }

  proof numbering_follows_fields(table.schema, @schema)
  if table.schema.private_fields != @schema.private_fields { fail DifferentPrivateFields {} }
  if table.schema.first_fact_missing_from(@schema) is some(fact) {
    fail UntrackedFact { name: fact.name }
  }

  check_request(table.schema, request)

  cases = table.decide(request, @plausible)
  answers = choose_answers(@schema.secrets(), table.rules, cases)
  disclosures = divide(@schema, cases, answers)

  prove every each in disclosures {
    every combination in each.knowledge.plausible {
      any case in cases {
        case.combination == combination and answers[case.rule] == each.answer
      }
    }
  }

  // A combination has only one first match, which is why it can't get two answers.
  prove every one in cases {
    every other in cases {
      if one.combination == other.combination { one.rule == other.rule }
    }
  }

  disclosures
}

// Groups the cases by the answer that they get, in the order of the first rule that gives each.
fn divide(schema: Frozen<Schema>, cases: [Case], answers: [Answer]) -> List<Disclosure> {
  proved require every case in cases {
    case.rule < answers.size and case.combination < schema.combination_count
  }

  claim result.all_distinct(each => each.answer)
  claim every case in cases {
    any each in result {
      each.answer == answers[case.rule] and each.knowledge.plausible.has(case.combination)
    }
  }

  claim every each in result {
    each.knowledge.schema == schema
      and each.knowledge.plausible
        == getting(cases, answers, each.answer).map(case => case.combination)
      and any case in cases { answers[case.rule] == each.answer }
  }

  var groups = combinations_by_answer(cases, answers)
  spec all_groups = groups
  var disclosures = List<Disclosure>()
  for done, answer in answers {
    // Each group is either still waiting, or has become one of the disclosures.
    invariant every each, group in groups {
      all_groups.get(each) == group and not answers[..done].has(each)
    }

    invariant every each, _ in all_groups {
      groups.has(each) or any listed in disclosures { listed.answer == each }
    }

    invariant every each in disclosures {
      each.knowledge.schema == schema
        and all_groups.get(each.answer) == each.knowledge.plausible
        and not groups.has(each.answer)
    }

    var plausible = groups.swap_remove(answer) else continue
    plausible.shrink_to_fit()  // A ledger may keep this for a long time.
    disclosures.push(Disclosure { answer, knowledge: Knowledge { schema, plausible } })
  }

  disclosures
}

// Either the cases or the rules may be far more than the other. So a rule's answer is looked up
// only for the first case that it decides.
fn combinations_by_answer(cases: [Case], answers: [Answer]) -> Map<Answer, List<Combination>> {
  proved require every case in cases { case.rule < answers.size }
  claim every case in cases { result.has(answers[case.rule]) }
  claim every answer, group in result {
    not group.is_empty() and group == getting(cases, answers, answer).map(case => case.combination)
  }

  var groups = Map<Answer, List<Combination>>()
  var places: List<Int?> = List.filled(answers.size, none)
  for done, case in cases {
    invariant every rule, known in places {
      if known is some(at) { 0 <= at < groups.size and groups.key_at(at) == answers[rule] }
    }

    invariant every earlier in cases[..done] { groups.has(answers[earlier.rule]) }
    invariant every answer, group in groups {
      not group.is_empty()
        and group == getting(cases[..done], answers, answer).map(each => each.combination)
    }

    place = places[case.rule] else groups.position_or_insert(answers[case.rule], [])
    places[case.rule] = place
    groups.value_at(place).push(case.combination)
  }

  groups
}

// The claims above are written in terms of these definitions.

// The table has the private fields that are being tracked, and no facts but tracked ones, and the
// request suits its public fields.
internal spec fn can_ask(table: Table, request: [Input], tracked: Schema) -> Bool {
  private_among(table.schema.fields) == private_among(tracked.fields)
    and (every fact in table.schema.facts { tracked.facts.has(fact) })
    and are_valid(request, table.schema.fields, are_public: true)
}

spec fn FactStatus.describes(self, fact: Fact, knowledge: Knowledge) -> Bool {
  (private_fields, plausible) = (knowledge.schema.private_fields, knowledge.plausible)
  @true_of == plausible.count(combination => fact.is_true_of(private_fields, combination))
    and (@certainty is :known_true)
      == (every combination in plausible { fact.is_true_of(private_fields, combination) })
    and (@certainty is :known_false)
      == (every combination in plausible { not fact.is_true_of(private_fields, combination) })
}

internal spec fn Knowledge.is_within(self, earlier: Knowledge) -> Bool {
  @schema == earlier.schema
    and @plausible.size <= earlier.plausible.size
    and every combination in @plausible { earlier.plausible.has(combination) }
}

// As `is_within`, but the schema may have become stricter.
internal spec fn Knowledge.follows(self, earlier: Knowledge) -> Bool {
  is_as_strict(@schema, earlier.schema)
    and every combination in @plausible { earlier.plausible.has(combination) }
}

// These are the names of all that's exposed, so there are none just if what's plausible is safe.
internal spec fn Knowledge.is_reported_by(self, names: [Text]) -> Bool {
  names == exposed_names(@schema.secrets(), @plausible)
    and names.is_empty() == combinations_are_safe(@schema.secrets(), @plausible)
}

internal spec fn is_divided(plausible: [Combination], disclosures: [Disclosure]) -> Bool {
  disclosures.all_distinct(each => each.answer)
    and (every combination in plausible {
      any each in disclosures { each.knowledge.plausible.has(combination) }
    })
    and every one in disclosures {
      every other in disclosures {
        every combination in one.knowledge.plausible {
          if other.knowledge.plausible.has(combination) { one.answer == other.answer }
        }
      }
    }
}

// Each case is listed under its rule's answer.
spec fn gives_answers(disclosures: [Disclosure], cases: [Case], answers: [Answer]) -> Bool {
  every case in cases {
    any each in disclosures {
      answers.get(case.rule) == each.answer and each.knowledge.plausible.has(case.combination)
    }
  }
}

// The answer is that of the first matching rule, for everyone who would get it.
internal spec fn Disclosure.is_truthful(self, table: Table, request: [Input]) -> Bool {
  every combination in @knowledge.plausible {
    any at, rule in table.rules {
      table.is_first_match(at, request, combination) and @answer.is_true_of(rule)
    }
  }
}

internal spec fn Disclosure.warns_if_unsafe(self) -> Bool {
  @answer.is_warning()
    == not combinations_are_safe(@knowledge.schema.secrets(), @knowledge.plausible)
}
