// Laws about a whole series of answers, statements and moves. Each is a function that makes the
// calls.

part of ledger

internal type Event = asked(table: Table, request: List<Input>) | learned(Statement) | moved(Schema)

// After any events, each private field's true value is among those reported as plausible.
internal fn truth_stays_plausible(schema: Schema, values: [Input], events: [Event]) -> Knowledge {
  claim if succeeds {
    every field in result.schema.private_fields {
      any value in values_left(field, result.plausible) { values.has((field.name, value)) }
    }
  }

  ledger_after(schema, values, events).knowledge
}

// Whatever the events, a ledger's subject has the values that were given, and its schema keeps at
// least as much from the recipient as the first one did.
fn ledger_after(schema: Schema, values: [Input], events: [Event]) -> Ledger fails InputError {
  claim if succeeds {
    is_as_strict(result.knowledge.schema, schema)
      and are_valid(values, result.knowledge.schema.fields, are_public: false)
      and stands_for(result.subject, result.knowledge.schema.private_fields, values)
  }

  var ledger = Ledger.new(schema, values)
  for event in events {
    invariant is_as_strict(ledger.knowledge.schema, schema)

    _ = ledger.reply_to(event)
  }

  proof moves_keep_subjects(schema, ledger.knowledge.schema, ledger.subject, values)
  ledger
}

// After any events, even none, no fact is known true, and one that's hidden both ways isn't known
// false either. Returns none if there was a warning, or a statement or a move gave a name.
internal fn facts_stay_unexposed(schema: Schema, values: [Input], events: [Event]) -> Knowledge? {
  claim if succeeds and result is some(known) {
    every fact in known.schema.facts {
      known.fact(fact.name) is some(status) and match fact.kind {
        :deniable => status.certainty is :open | :known_false
        :hidden_both_ways => status.certainty is :open
      }
    }
  }

  var ledger = Ledger.new(schema, values)
  for event in events {
    invariant every fact in ledger.knowledge.schema.secret_facts {
      keeps_fact(fact, ledger.knowledge.plausible)
    }

    if ledger.reply_to(event).is_alarm() { return none }
  }

  ledger.knowledge
}

// After any events, a fact that's reported as known true, or known false, is so of the subject.
internal fn known_facts_are_so(schema: Schema, values: [Input], events: [Event]) -> Knowledge {
  claim if succeeds {
    every fact in result.schema.facts {
      result.fact(fact.name) is some(status) and match status.certainty {
        :known_true => is_so(fact.alternatives, values)
        :known_false => not is_so(fact.alternatives, values)
        :open => true
      }
    }
  }

  ledger = ledger_after(schema, values, events)
  spec last = ledger.knowledge.schema
  prove every fact in last.facts {
    fact.is_true_of(last.private_fields, ledger.subject) == is_so(fact.alternatives, values)
  } by {
    conditions_read_values(fact.alternatives, last, values, ledger.subject)
  }

  ledger.knowledge
}

// Whether a fact or a statement is true of someone, going only by the names and values that were
// given for them.
spec fn is_so(alternatives: Alternatives, values: [Input]) -> Bool {
  any conditions in alternatives {
    every condition in conditions {
      any value in condition.values { values.has((condition.field, value)) }
    }
  }
}

proof fn conditions_read_values(
  alternatives: Alternatives,
  schema: Schema,
  values: [Input],
  subject: Combination,
) {
  require are_about(alternatives, private_among(schema.fields))
  require are_valid(values, schema.fields, are_public: false)
  require stands_for(subject, schema.private_fields, values)
  claim one_holds(alternatives, schema.private_fields, subject) == is_so(alternatives, values)
}

// After any events, a valid statement is reported as true just if it's so of the subject.
internal fn true_statements_are_reported_so(
  schema: Schema,
  values: [Input],
  events: [Event],
  statement: Statement,
) -> Bool {
  claim if succeeds {
    result == (are_about(statement, private_among(schema.fields)) and is_so(statement, values))
  }

  var ledger = ledger_after(schema, values, events)
  spec last = ledger.knowledge.schema
  prove if are_about(statement, private_among(last.fields)) {
    one_holds(statement, last.private_fields, ledger.subject) == is_so(statement, values)
  } by {
    conditions_read_values(statement, last, values, ledger.subject)
  }

  ledger.reply_to(:learned(statement)) is :recorded(true, _)
}

// Two statements leave the same combinations plausible in either order, even if one is false or
// refused.
internal fn statements_commute(
  edit one: Ledger,
  edit other: Ledger,
  first: Statement,
  second: Statement,
) {
  require one.subject == other.subject and one.knowledge == other.knowledge
  claim every combination: Combination {
    one.knowledge.plausible.has(combination) == other.knowledge.plausible.has(combination)
  }

  _ = one.reply_to(:learned(first))
  _ = one.reply_to(:learned(second))
  _ = other.reply_to(:learned(second))
  _ = other.reply_to(:learned(first))
}

// Once something is exposed, each later answer is a warning, and each statement or move gives a
// name.
internal fn exposure_is_never_forgotten(edit ledger: Ledger, events: [Event]) -> Bool {
  spec start = (old ledger).knowledge

  claim if not combinations_are_safe(start.schema.secrets(), start.plausible) { result }

  for event in events {
    invariant ledger.knowledge.follows(start)

    reply = ledger.reply_to(event)
    proof stricter_is_no_safer(start.schema, ledger.knowledge.schema, ledger.knowledge.plausible)
    proof more_is_safer(start.schema.secrets(), ledger.knowledge.plausible, start.plausible)
    if not reply.is_refusal() and not reply.is_alarm() { return false }
  }

  true
}

// When two subjects go through the same calls, whatever those are, one counts as plausible for the
// other just if every call has had the same reply for both. A refused call tells nothing, since it
// fails in the same way for both, even once they've parted.
internal fn plausible_means_same_answers(
  schema: Schema,
  mine: [Input],
  theirs: [Input],
  events: [Event],
) -> Bool {
  claim if are_valid(mine, schema.fields, false) and are_valid(theirs, schema.fields, false) {
    succeeds and result
  }

  var my = Ledger.new(schema, mine), their = Ledger.new(schema, theirs), are_same = true
  for event in events {
    invariant if are_same {
      identical(my.knowledge, their.knowledge)
    } else {
      not my.knowledge.plausible.has(their.subject)
    }

    (my_reply, their_reply) = put_to_both(edit my, edit their, event)
    if my_reply == their_reply { continue }
    if my_reply.is_refusal() or their_reply.is_refusal() { return false }
    are_same = false
  }

  spec last = my.knowledge.schema
  proof moves_keep_subjects(schema, last, their.subject, theirs)
  prove every each in my.knowledge.plausible {
    if stands_for(each, last.private_fields, theirs) { each == their.subject }
  } by {
    values_have_one_number(last, theirs, each, their.subject)
  }

  my.knowledge.is_plausible(theirs) == are_same
}

// One step of that law. Ledgers that know the same go on doing so until their replies differ.
fn put_to_both(edit my: Ledger, edit their: Ledger, event: Event) -> (Reply, Reply) {
  proved require my.knowledge.schema == their.knowledge.schema
  claim my.subject == (old my).subject and their.subject == (old their).subject
  claim my.knowledge.follows((old my).knowledge) and my.knowledge.schema == their.knowledge.schema
  claim if result.0.is_refusal() or result.1.is_refusal() { result.0 == result.1 }
  claim if identical((old my).knowledge, (old their).knowledge) {
    if result.0 == result.1 {
      identical(my.knowledge, their.knowledge)
    } else {
      not my.knowledge.plausible.has(their.subject)
    }
  } by {
    cases event
  }

  (my.reply_to(event), their.reply_to(event))
}

// All that a caller gets back from `answer`, `record_statement` or `move_to`.
type Reply =
  | answered(Answer)
  | bad_request(InputError)
  | wrong_table
  | untracked_fact(Text)
  | recorded(is_true: Bool, exposed: List<Text>)
  | bad_statement(FactError)
  | moved(exposed: List<Text>)
  | bad_move(MoveError)

fn Reply.is_alarm(self) -> Bool {
  match self {
    :answered(answer) => answer.is_warning()
    :recorded(_, names) | :moved(names) => not names.is_empty()
    :bad_request(_) | :wrong_table | :untracked_fact(_) | :bad_statement(_) | :bad_move(_) => false
  }
}

fn Reply.is_refusal(self) -> Bool {
  match self {
    :answered(_) | :recorded(_, _) | :moved(_) => false
    :bad_request(_) | :wrong_table | :untracked_fact(_) | :bad_statement(_) | :bad_move(_) => true
  }
}

fn Ledger.reply_to(edit self, event: Event) -> Reply fails nothing {
  match event {
    :asked(rule_table, request) => :answered(@answer(rule_table, request) catch problem {
      return match problem {
        InputError(error) => :bad_request(error)
        DifferentPrivateFields(_) => :wrong_table
        UntrackedFact(error) => :untracked_fact(error.name)
      }
    })
    :learned(statement) => :recorded(true, @record_statement(statement) catch error {
      return match error {
        :bad_condition(problem) => :bad_statement(problem)
        :false_of_subject(names) => :recorded(false, names)
      }
    })
    :moved(schema) => :moved(@move_to(schema) catch error { return :bad_move(error) })
  }
}
