# Notes

## Open questions
- **After a move that raises a minimum, should the ledger still take tables with the old one?** The
  ticket says that later calls go by the new schema, and a table has always had to have its ledger's
  minimums. So for now such a table fails with `DifferentPrivateFields`, and has to be made again on
  the new schema. Taking it would be safe, since only the ledger's minimums are used.

## Rules that must always hold
1. My true private values are always among those counted as plausible.
2. Nobody is told anything false: the outcome, and any reason, are those of the first rule that
   matches.
3. What counts as plausible is exactly what agrees with me on whether each recorded statement is
   true, and would have led to the same answers. So earlier rules not matching counts as
   information, and so does the choice of a vaguer explanation. If someone else goes through the
   same calls, whatever those are, and my ledger counts them as plausible, then we've had all the
   same answers.
4. A further answer, statement or move never enlarges the plausible set.
5. After any series of answers with no warning, and statements and moves that give no names, what's
   plausible is *safe*: each of my private fields keeps as many values as was asked for, and none of
   my facts is exposed. A deniable fact is exposed if it's true of every plausible combination, and
   one that's hidden both ways also if it's true of none. There's a warning only if the bare outcome
   wouldn't be safe.
6. An explanation is no vaguer than rule 5 needs it to be: no further reasons could be told, alone
   or together, to all whom they fit. Nor could my full reason be told to all who share both it and
   my answer. So if I ask the same thing twice in a row, I get the same answer.
7. A valid request is always answered. Whether `answer` fails, and how, never depends on me, and no
   error holds one of my values.
8. A fact that's reported as known true, or known false, really is so of me.
9. The list that I get back from a statement, true or false, or from a move, is empty exactly if
   what's then plausible is safe.
10. Two statements in a row leave the same combinations plausible in either order.
11. A move keeps exactly the combinations that were plausible, and never lowers a minimum or drops
    a fact.

## Other rules
### Answers
- If the outcome is safe but even a general reason isn't, the outcome comes with no reason. That
  can't come up if all the rules with one outcome share one general reason.
- An outcome that comes with a warning counts as heard. Nothing can be unlearned, so every later
  answer about that subject is a warning as well.
- A warning has one list of names: the exposed fields, and then the exposed facts, each in the order
  that the ledger's schema declares them.
- The minimum is for each private field, and not for all of them together. So a recipient may learn
  that two values don't go together, unless a fact keeps that from them.
- A reason isn't split for more detail. If "debt" fits three values and is held back to cover for a
  fourth, none of them hears it, though two safely could.
- A full reason and a general one are different answers, even in the same words.

### Choosing a reason
- General reasons are settled first, and then full ones. So everyone gets a reason if each general
  reason is safe.
- At each of those steps, the reasons that are safe by themselves are told. If that would leave the
  rest too easy to identify, one is held back as cover: the one that the fewest plausible
  combinations lead to, or the earliest in the table if there's a tie.
- Rules with the same outcome and the same full reason count as one for that reason, and likewise
  for a general one. If they share a full reason but not a general one, those steps weigh each
  general reason's part by itself, and may tell one part and not another. Otherwise a reason is
  never told to just some of the subjects that it fits.
- Next, each reason that's still held back is told to all whom it fits, if that's safe once anyone
  whom it would expose has been told more too. General reasons are tried before full ones, each in
  the order of the first rule that has it and decides a plausible combination.
- If that told anything, some cover may no longer be needed. So full reasons are settled again, and
  both steps repeat until nothing changes.

### Facts
- A fact is true of a combination if all the conditions of one of its alternatives hold.
- A schema is refused if a fact has the name of a field or of another fact, if it tests a public
  field, an unknown field or an unlisted value, or if it's true of all combinations or of none.
  The fields are checked first. The error then names the first bad fact, with its first fault in
  the order given here, and its conditions are checked as they're written.
- The facts that apply are the ledger's, or for a forecast the knowledge's, and never the table's.

### Statements
- A statement is written as a fact's alternatives are, and is true of a combination in the same way.
  So one with no alternatives is false of everyone, and rules out nothing.
- Recording one, true or false, gives the names of all that's now exposed, whatever exposed it, in a
  warning's order. A statement that exposes something still counts, and every later answer is a
  warning.
- The message for a false statement leaves those names out, since it may reach a log.
- A statement that rules out nothing new is accepted and changes nothing, even if it's always true.
- A statement is refused, and changes nothing, if it tests a public field, an unknown field or an
  unlisted value. The error gives the first such condition as a bad fact's does, going by the
  ledger's schema. All the conditions are checked before whether the statement is true of me.

### Moves
- A schema that's the same as the ledger's counts as stricter. The order of its facts doesn't
  matter, but each has to be written as a table's does, so a deniable fact can't become one that's
  hidden both ways. Add that under another name.
- Different private fields are reported first, then the first lower minimum, and then the first of
  the ledger's facts that the schema lacks.

### Tables and requests
- A ledger takes a table whose private fields are its own, in the same order and with the same
  values and `keep_plausible`. Public fields may differ.
- Each fact in the table's schema has to be one of the ledger's too, with the same name, kind and
  alternatives, down to the order of the alternatives, their conditions and their values. The order
  of the facts doesn't matter. Otherwise the call fails, and names the first that the ledger lacks.
- Different private fields are reported first, then a fact that the ledger lacks, and then a bad
  request.
- An error in a request, a subject's values, a fact or a statement gives a name or a value that the
  schema doesn't have by its position or its field, since it may be one of my values.
- A request gives each public field exactly once, even if no rule tests it.
