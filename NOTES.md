# Notes

## Open questions
- **What if a general reason tells too much, though the outcome doesn't?** SPEC.md lists three
  answers, and none of them is both safe and true there. The package gives a fourth: the outcome
  with no reason. It can't come up if all the rules with one outcome share one general reason.
- **Does the recipient hear an outcome that comes with a warning?** The package assumes so, since a
  decision is hard to hide and silence would tell something too. Nothing can be unlearned, so every
  later answer about that subject is a warning as well.
- **Is "how many values must remain plausible" for each field, or for all of them together?** It's
  taken to be for each private field. So a recipient may learn that two values don't go together.
- **Does "the most detailed explanation" ask for a reason to be split?** Rule 6 is taken to be about
  whole reasons. If "debt" fits three values and is held back to cover for a fourth, two of the
  three could safely hear it, but none does. Finding such splits is a much larger search, and would
  give different explanations to subjects whom the same rule decided.
- **Can the recipient tell a full reason from a general one with the same words?** The package
  assumes so, though README.md's example prints them alike. If "not eligible" is one rule's full
  reason and others' general one, a recipient who only sees words knows less than the ledger says.
  That leaks nothing, but a reason may be held back, or a warning given, with no need. The
  alternative is to count the same words as one answer.

## Rules that must always hold
1. My true private values are always among those counted as plausible.
2. Nobody is told anything false: the outcome, and any reason, are those of the first rule that
   matches.
3. What counts as plausible is exactly what would have led to the same answers. So earlier rules
   not matching counts as information, and so does the choice of a vaguer explanation.
4. A further answer about me never enlarges the plausible set.
5. Unless there's a warning, each of my private fields keeps as many plausible values as was asked
   for. There's a warning only if the bare outcome would leave too few.
6. An explanation is no vaguer than rule 5 needs it to be: no further reasons could be told, alone
   or together, to all whom they fit. Nor could my full reason be told to all who share both it and
   my answer. So if I ask the same thing twice in a row, I get the same answer.
7. A valid request is always answered. Whether `answer` fails, and how, never depends on me, and no
   error holds one of my values.

## Other rules
- General reasons are settled first, and then full ones. So everyone gets a reason if each general
  reason is safe.
- At each of those steps, the reasons that are safe by themselves are told. If that would leave the
  rest too easy to identify, one is held back as cover: the one that the fewest plausible
  combinations lead to, or the earliest in the table if there's a tie.
- Rules with the same outcome and the same full reason count as one for that reason, and likewise
  for a general one. If they share a full reason but not a general one, those steps weigh each
  general reason's part by itself, and may tell one part and not another. Otherwise a reason is
  never told to just some of the subjects that it fits.
- Next, each reason that's still held back is told to all whom it fits, if that's safe once anyone
  whom it would expose has been told more too. General reasons are tried before full ones, each in
  the order of the first rule that has it and decides a plausible combination.
- If that told anything, some cover may no longer be needed. So full reasons are settled again, and
  both steps repeat until nothing changes.
- A ledger takes any table whose private fields are its own, in the same order and with the same
  values and `keep_plausible`. Public fields may differ.
- An error gives a name that the schema doesn't have by its position, since it may be a value.
- A request gives each public field exactly once, even if no rule tests it.
