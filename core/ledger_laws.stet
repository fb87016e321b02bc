// Laws about a whole series of answers. Each is a function that makes the calls.

part of ledger

internal data Question { table: Table, request: List<Input> }

// After any answers, each private field's true value is among those reported as plausible.
internal fn truth_stays_plausible(
  schema: Schema,
  values: [Input],
  questions: [Question],
) -> Knowledge {
  claim if succeeds {
    every secret in schema.secrets {
      any value in values_left(secret, result.plausible) { values.has((secret.name, value)) }
    }
  }

  var ledger = Ledger.new(schema, values)
  for question in questions {
    _ = ledger.answer(question.table, question.request) catch _ { continue }
  }

  ledger.knowledge
}

// After any answers with no warning, even none, no fact is known true, and one that's hidden both
// ways isn't known false either. Returns none if there was a warning.
internal fn facts_stay_unexposed(
  schema: Schema,
  values: [Input],
  questions: [Question],
) -> Knowledge? {
  claim if succeeds and result is some(known) {
    every fact in schema.facts {
      known.fact(fact.name) is some(status) and match fact.kind {
        :deniable => status.certainty is :open | :known_false
        :hidden_both_ways => status.certainty is :open
      }
    }
  }

  var ledger = Ledger.new(schema, values)
  for question in questions {
    invariant ledger.knowledge.schema == schema
    invariant every fact in schema.secret_facts { keeps_fact(fact, ledger.knowledge.plausible) }

    answer = ledger.answer(question.table, question.request) catch _ { continue }
    if answer.is_warning() { return none }
  }

  ledger.knowledge
}

// After any answers, a fact that's reported as known true, or known false, is so of the subject.
internal fn known_facts_are_so(
  schema: Schema,
  values: [Input],
  questions: [Question],
) -> Knowledge {
  claim if succeeds {
    every fact in schema.facts {
      result.fact(fact.name) is some(status) and match status.certainty {
        :known_true => is_so(fact, values)
        :known_false => not is_so(fact, values)
        :open => true
      }
    }
  }

  var ledger = Ledger.new(schema, values)
  for question in questions {
    _ = ledger.answer(question.table, question.request) catch _ { continue }
  }

  prove every fact in schema.facts {
    fact.is_true_of(schema.secrets, ledger.subject) == is_so(fact, values)
  } by {
    fact_reads_values(fact, schema, values, ledger.subject)
  }

  ledger.knowledge
}

// Whether a fact is true of someone, going only by the names and values that were given for them.
spec fn is_so(fact: Fact, values: [Input]) -> Bool {
  any conditions in fact.alternatives {
    every condition in conditions {
      any value in condition.values { values.has((condition.field, value)) }
    }
  }
}

proof fn fact_reads_values(fact: Fact, schema: Schema, values: [Input], subject: Combination) {
  require schema.facts.has(fact), are_valid(values, schema.fields, are_public: false)
  require stands_for(subject, schema.secrets, values)
  claim fact.is_true_of(schema.secrets, subject) == is_so(fact, values)
}

// Another subject's values count as plausible just if that subject gets all the same answers. A
// failed call tells nothing, since it fails in the same way for both, even once they've parted.
internal fn plausible_means_same_answers(
  schema: Schema,
  mine: [Input],
  theirs: [Input],
  questions: [Question],
) -> Bool {
  claim if are_valid(mine, schema.fields, false) and are_valid(theirs, schema.fields, false) {
    succeeds and result
  }

  var my = Ledger.new(schema, mine), their = Ledger.new(schema, theirs), are_same = true
  for question in questions {
    invariant my.knowledge.schema == schema and their.knowledge.schema == schema
    invariant if are_same {
      identical(my.knowledge, their.knowledge)
    } else {
      not my.knowledge.plausible.has(their.subject)
    }

    (my_reply, their_reply) = (my.reply_to(question), their.reply_to(question))
    if my_reply == their_reply { continue }
    if my_reply is not :answered(_) or their_reply is not :answered(_) { return false }
    are_same = false
  }

  my.knowledge.is_plausible(theirs) == are_same
}

// All that a caller gets back from `answer`.
type Reply = answered(Answer) | bad_request(InputError) | wrong_table | untracked_fact(Text)

fn Ledger.reply_to(edit self, question: Question) -> Reply fails nothing {
  answer = @answer(question.table, question.request) catch problem {
    return match problem {
      InputError(error) => :bad_request(error)
      DifferentPrivateFields(_) => :wrong_table
      UntrackedFact(error) => :untracked_fact(error.name)
    }
  }

  :answered(answer)
}
