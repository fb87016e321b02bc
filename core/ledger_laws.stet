// Laws about a whole series of answers. Each is a function that makes the calls.

part of ledger

internal data Question { table: Table, request: List<Input> }

// After any answers, each private field's true value is among those reported as plausible.
internal fn truth_stays_plausible(
  schema: Schema,
  values: [Input],
  questions: [Question],
) -> Knowledge {
  claim if succeeds {
    every secret in schema.secrets {
      any value in values_left(secret, result.plausible) { values.has((secret.name, value)) }
    }
  }

  var ledger = Ledger.new(schema, values)
  for question in questions {
    _ = ledger.answer(question.table, question.request) catch _ { continue }
  }

  ledger.knowledge
}

// Another subject's values count as plausible just if that subject gets all the same answers.
internal fn plausible_means_same_answers(
  schema: Schema,
  mine: [Input],
  theirs: [Input],
  questions: [Question],
) -> Bool {
  claim if succeeds { result }

  var my = Ledger.new(schema, mine), their = Ledger.new(schema, theirs), are_same = true
  for question in questions {
    invariant my.knowledge.schema == schema and their.subject == combination_of(schema, theirs)
    invariant if are_same {
      identical(my.knowledge, their.knowledge)
    } else {
      not my.knowledge.plausible.has(their.subject)
    }

    my_answer = my.answer(question.table, question.request)
    their_answer = their.answer(question.table, question.request)
    if my_answer != their_answer { are_same = false }
  }

  my.knowledge.is_plausible(theirs) == are_same
}
