# Notes

## Open questions
- **What if a general reason tells too much, though the outcome doesn't?** SPEC.md lists three
  answers, and none of them is both safe and true there. The package gives a fourth: the outcome
  with no reason. It can't come up if all the rules with one outcome share one general reason.
- **Does the recipient hear an outcome that comes with a warning?** The package assumes so, since a
  decision is hard to hide and silence would tell something too. Nothing can be unlearned, so every
  later answer about that subject is a warning as well.
- **Is "how many values must remain plausible" for each field, or for all of them together?** It's
  taken to be for each private field. So a recipient may learn that two values don't go together.

## Rules that must always hold
1. My true private values are always among those counted as plausible.
2. Nobody is told anything false: the outcome, and any reason, are those of the first rule that
   matches.
3. What counts as plausible is exactly what would have led to the same answers. So earlier rules
   not matching counts as information, and so does the choice of a vaguer explanation.
4. A further answer about me never enlarges the plausible set.
5. Unless there's a warning, each of my private fields keeps as many plausible values as was asked
   for. There's a warning only if the bare outcome would leave too few.
6. An explanation is no vaguer than rule 5 needs it to be.
