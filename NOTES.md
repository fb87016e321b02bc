# Notes
README.md explains the terms that are used here.

## Rules that must always hold
1. The subject's true private values are always plausible. So a fact that's reported as known true,
   or known false, really is so of the subject.
2. Nobody is told anything false: the outcome, and any reason, are those of the first rule that
   matches.
3. What's plausible is exactly what agrees with the subject on whether each recorded statement is
   true, and would have led to the same answers. So earlier rules not matching counts as
   information, as does the choice of a vaguer explanation, and the order of two statements in a row
   doesn't matter. If two subjects go through the same calls, whatever those are, and one's ledger
   counts the other as plausible, then they've had all the same answers.
4. No answer, statement or move enlarges the plausible set. A move keeps it exactly as it was, and
   never lowers a minimum or drops a fact.
5. Nothing is exposed without being reported, and there's no false alarm. What's plausible starts
   out safe, and an answer with no warning leaves it safe. There's a warning only if the bare
   outcome wouldn't be safe. The list from a statement, true or false, or from a move, is empty
   exactly if what's then plausible is safe.
6. An explanation is no vaguer than rule 5 needs it to be: no further reasons could be told, alone
   or together, to all whom they fit. Nor could the subject's full reason be told to all who share
   both it and the subject's answer. So asking the same thing twice in a row gets the same answer.
7. A valid request is always answered. Whether `answer` fails, and how, never depends on the
   subject, and no error holds one of the subject's values.

## Other rules
### Answers
- If the outcome is safe but even a general reason isn't, the outcome comes with no reason. That
  can't come up if all the rules with one outcome share one general reason.
- A warning lists its fields, and its facts, in the order that the ledger's schema declares them.
- The minimum is for each private field, and not for all of them together. So a recipient may learn
  that two values don't go together, unless a fact keeps that from them.
- A reason isn't split for more detail. If "debt" fits three values and is held back to cover for a
  fourth, none of them hears it, though two safely could.
- A full reason and a general one are different answers, even in the same words.
- A forecast lists its answers in the order of the first rule that would give each one, even if that
  rule decides no plausible combination.

### Choosing a reason
- General reasons are settled first, and then full ones. So everyone gets a reason if each general
  reason is safe.
- At each of those steps, the reasons that are safe by themselves are told. If that would leave the
  rest too easy to identify, one is held back as cover: the one that the fewest plausible
  combinations lead to, or the earliest in the table if there's a tie.
- Rules with the same outcome and the same full reason count as one for that reason, and likewise
  for a general one. If they share a full reason but not a general one, those steps weigh each
  general reason's part by itself, and may tell one part and not another. Otherwise a reason is
  never told to just some of the subjects that it fits.
- Next, each reason that's still held back is tried. General reasons are tried before full ones,
  each in the order of the first rule that has it and decides a plausible combination.
  - A reason that isn't safe by itself, among all the plausible combinations that it fits, is
    skipped. That's so even if they could all safely go on to their full reasons.
  - Any other is told to all whom it fits. Anyone whom that exposes is told more too, and so on. If
    that leaves someone exposed who can be told no more, none of it is told.
- If that told anything, some cover may no longer be needed. So full reasons are settled again, and
  both steps repeat until nothing changes.

### Facts, statements and moves
- A fact is written the same way in two schemas if it has the same name, kind and alternatives, down
  to the order of the alternatives, their conditions and their values. So a move can't turn a
  deniable fact into one that's hidden both ways, though it can add that under another name. The
  order of the facts doesn't matter, to a table or to a move.
- A statement with no alternatives is false of everyone. One that rules out nothing new is still
  counted, and changes nothing, even if it's always true.
- A ledger may move to the schema that it already has.

### Tables and requests
- A ledger takes a table whose private fields are its own, in the same order and with the same
  values and minimums. So after a move raises a minimum, a table with the old one fails with
  `DifferentPrivateFields`.
- A request gives each of its table's public fields exactly once, even if no rule tests it.

### Which error is given
- A schema's fields are checked before its facts. The error names the first bad fact, with its first
  fault in this order: it has a field's name; it has another fact's name; one of its conditions,
  taken as they're written, tests a public field, an unknown field or an unlisted value; it's true
  of all combinations, or of none.
- A statement's conditions go by the ledger's schema, and are all checked before whether it's true
  of the subject.
- A move reports different private fields first, then the first lower minimum, and then the first of
  the ledger's facts that the schema lacks.
- An answer or a forecast reports different private fields first, then the first of the table's
  facts that the ledger lacks, and then a bad request.
- An error in a request, a subject's values, a fact or a statement gives a name or a value that the
  schema doesn't have by its position or its field, since it may be one of the subject's values.
- The message for a false statement leaves out the names that it exposes, since it may reach a log.
