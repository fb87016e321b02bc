// Laws about a whole series of answers. Each is a function that makes the calls.

part of ledger

internal data Question { table: Table, request: List<Input> }

// After any answers, each private field's true value is among those reported as plausible.
internal fn truth_stays_plausible(
  schema: Schema,
  values: [Input],
  questions: [Question],
) -> Knowledge {
  claim if succeeds {
    every secret in schema.secrets {
      any value in values_left(secret, result.plausible) { values.has((secret.name, value)) }
    }
  }

  var ledger = Ledger.new(schema, values)
  for question in questions {
    _ = ledger.answer(question.table, question.request) catch _ { continue }
  }

  ledger.knowledge
}

// Another subject's values count as plausible just if that subject gets all the same answers. A
// failed call tells nothing, since it fails in the same way for both, even once they've parted.
internal fn plausible_means_same_answers(
  schema: Schema,
  mine: [Input],
  theirs: [Input],
  questions: [Question],
) -> Bool {
  claim if are_valid(mine, schema.fields, false) and are_valid(theirs, schema.fields, false) {
    succeeds and result
  }

  var my = Ledger.new(schema, mine), their = Ledger.new(schema, theirs), are_same = true
  for question in questions {
    invariant my.knowledge.schema == schema and their.knowledge.schema == schema
    invariant if are_same {
      identical(my.knowledge, their.knowledge)
    } else {
      not my.knowledge.plausible.has(their.subject)
    }

    (my_reply, their_reply) = (my.reply_to(question), their.reply_to(question))
    if my_reply == their_reply { continue }
    if my_reply is not :answered(_) or their_reply is not :answered(_) { return false }
    are_same = false
  }

  my.knowledge.is_plausible(theirs) == are_same
}

// All that a caller gets back from `answer`.
type Reply = answered(Answer) | bad_request(InputError) | wrong_table | untracked_fact(Text)

fn Ledger.reply_to(edit self, question: Question) -> Reply fails nothing {
  answer = @answer(question.table, question.request) catch problem {
    return match problem {
      InputError(error) => :bad_request(error)
      DifferentPrivateFields(_) => :wrong_table
      UntrackedFact(error) => :untracked_fact(error.name)
    }
  }

  :answered(answer)
}
