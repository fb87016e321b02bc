# Reviews

## 2027-01-09, of b219a77
I tried README.md's examples from a separate program that adds the package, and the demo. I ran
60,000 random series of statements and answers, with facts, many ties, empty and look-alike text,
and the same words for full and general reasons. Each was checked against a list of subjects, against
the same schema in reverse order, and by asking twice, and none went wrong. I also ran one series of
calls for every subject and compared their answers, and timed some 40 shapes of schema, table and
statement, most at a million combinations.

Below, `record` and table A are the ticket's. `record` keeps 2 plausible of excellent, clean, thin,
late, default and bankrupt. Table A refuses default and bankrupt ("serious arrears") and thin and
late ("weak file"), both under the general reason "credit history", and approves the rest.

### Bugs
**1. After a statement is refused as `false_of_subject`, the next answer can identify the subject,
with no warning.**
- Input: the ticket's case 1, with the same calls for each of the six subjects. Record that `record`
  is excellent, clean, thin, late or bankrupt, as a service would for an agent who believes that of
  all applicants. Keep any error from the recipient, as README.md says to. Then ask table A.
- Right answer: one that at least two subjects get, or a warning. SPEC.md counts the choice of an
  explanation as information, and NOTES.md's rule 3 counts as plausible only what would have led to
  the same answers.
- What it did: default alone hears "serious arrears", so a recipient who knows the rules and the
  statement knows their record. Their forecast has no warning either, and their ledger still counts
  bankrupt as plausible, though bankrupt hears something else.

  | Subject | Statement | Answer | Counted as plausible |
  |-|-|-|-|
  | excellent, clean | accepted | approved, full "passed" | excellent, clean |
  | thin, late, bankrupt | accepted | refused, general "credit history" | thin, late, bankrupt |
  | default | `false_of_subject` | refused, full "serious arrears" | default, bankrupt |

  NOTES.md's open question says that false beliefs aren't modeled, but takes hiding the error to be
  enough. It isn't, and going silent for just that subject would single them out too. Any general
  belief that has exceptions, such as "only old people retire", gets this error for them.

**2. Two of README.md's three examples don't compile in a program that adds the package.**
- Input: in a new project, run `stet add PATH local/giveaway` as README.md says. Then build the
  example under "Facts", or the one under "What the recipient has learned elsewhere", unchanged.
- Right answer: the output that README.md shows. The package is for other programs to import, and
  the ticket asks for statements to be shown there.
- What it did: both stop at `Console.print("{answer.outcome}: {answer.explanation}")`, with
  ``not-printable: A `local/giveaway.…` can't be interpolated``. They do run from a folder inside
  this project, with `import giveaway`. The first example runs in both places.

**3. A statement that lists the rows of a register takes minutes.**
- Input: two private fields of 1,000 values each. The recipient knows that the subject is one of
  30,000 pairs, so the statement has an alternative of two conditions for each pair. Row j, from 0,
  is (j % 1000, (j / 1000 + 7j) % 1000), and the subject is (0, 0).
- Right answer: the 30,000 combinations, in seconds. The same pairs take 3.2 s if they're grouped
  into an alternative for each value of the first field. The ticket sets a time only for a few
  conditions, but nothing limits the alternatives or warns of their cost.
- What it did: it left the right number, after 335 s. With 10,000 pairs it took 33 to 43 s.

### For the owner to decide
- **A statement that's news to the recipient can identify the subject.** Record case 1's statement
  only for the bankrupt subject, say from their own file, and ask table A about all six. That subject
  alone hears "credit history", with no warning. README.md says not to do this, and the package
  can't check it.
- **A replay that misplaces a statement gives a wrong ledger, with no error.** Thin hears "weak file"
  if case 1's statement comes after table A, and "credit history" if it comes before. Bankrupt then
  counts as cover, though the recipient has ruled it out. README.md leaves that check to the caller.
- **README.md's costs for a million values of one field aren't upper limits.**
  - It gives 400 MB for 100 rules. With three conditions on that field in each rule they took 506 MB,
    and with five, 710 MB. A statement of 1,000 alternatives took 5 s and 1.2 GB.
  - It gives 2 s, except for a chain of hundreds of general reasons. A chain of 50, in 100 rules,
    took 5 s with a `keep_plausible` of 9,802.
  - A statement of four conditions, each with a quarter of the values, took 140 to 180 ms. An answer
    from 100 rules that test only a public field took 110 to 135 ms, and the ticket wants the
    statement to be the faster.

README.md also says that a call's time varies with the subject. With one rule and a million
combinations, I couldn't tell the first subject from the last.

## 2027-01-09, of 56a6474
The code is as the review above found it, so its three bugs still stand. I looked elsewhere, mostly
from a separate program that adds the package:
- **Which reason is chosen.** I wrote a model from NOTES.md's "Choosing a reason", and compared every
  subject's answers and counts in 10,200 random series of five requests. They had facts, ties, rules
  that never match, and full reasons under several general ones. All agreed, given one reading (the
  last point below), and asking twice always got the same answer.
- **A service's life.** I tried adding a fact, raising a minimum, keeping thousands of ledgers, and
  200,000 ledgers on several cores that share one schema and two tables.
- **Sizes:** tables of up to 200,000 rules, and reasons of 2,000 characters.
- **The edges** of `max_combinations` and `keep_plausible`, a schema with no fields, printing and
  telling apart the errors, the demo for all 12 subjects, and `stet release`, which passes. The
  compiler refuses to copy or print a ledger, read its subject or replace its knowledge.

`record` is the same field as above.

### Bugs
**1. A ledger that's rebuilt to take a new fact can pass README.md's check and be wrong. The next
answer then identifies the subject, with no warning.**
- Input: the subject is bankrupt, and there's no fact yet. Both tables end by approving everyone else.
  1. Table B refuses bankrupt ("bankruptcy"), default ("a default"), and thin or late ("weak file"),
     all under the general reason "credit history". The subject hears "credit history", which leaves
     default and bankrupt.
  2. The owner adds the deniable fact "bad credit" (default or bankrupt) to the schema. Table C, on
     that schema, refuses late or bankrupt ("on the register").
  3. The ledger fails on table C with `UntrackedFact`, and no call gives a ledger a fact. So rebuild
     it on the new schema as README.md says: replay table B, and check that the answer is the one
     that was given. It is. Then ask table C.
- Right answer: a warning, or a check that fails in step 3. Only bankrupt fits both answers that the
  recipient heard, and SPEC.md says that the package tracks what they could deduce. The first ledger
  does warn, if table C is written without the fact.
- What it did: the rebuilt ledger counted thin, late, default and bankrupt, and called "bad credit"
  open, though the recipient knew it. Table C's forecast had no warning, and its answer was the full
  reason "on the register", with late and bankrupt counted as plausible.

  Raising `keep_plausible` to 3 does the same, with a table C that refuses thin, late or bankrupt.
  No proof is broken, since each is about one ledger. But README.md doesn't say that a replay needs
  the same schema, or how to carry what's known to a new one. Its check is also its only safeguard
  for a new version of the package, and the same answer doesn't mean the same plausible set.

**2. Ten times the rules take 60 to 90 times as long, in a plain lookup table.**
- Input: `record`, and a public field `postcode` of n values. Rule i refuses if `postcode` is i and
  `record` is default or bankrupt. Its full reason is "arrears in area i", and its general reason is
  "credit history". A last rule approves. Ask about the bankrupt subject, for postcode 0.
- Right answer: "arrears in area 0", in well under a second. There are six combinations, and just
  two rules decide any. README.md says that ten times the rules usually take about ten times as
  long, and its one exception needs hundreds of general reasons. If all the refusals have the same
  full reason, 100,000 rules take 0.1 s.
- What it did: it gave that answer, in these times.

  | Rules | 1,000 | 10,000 | 100,000 | 200,000 |
  |-|-|-|-|-|
  | One answer | 7 ms | 0.6 s | 35 to 46 s | 139 s |

### For the owner to decide
- **Each ledger's memory grows with the public fields' values.** With `record` and a public field of
  40,000 postcodes, 5,000 ledgers took 7.7 GB and 9 s, at six combinations each. On a schema without
  the public field they took 13 MB and 18 ms, and still answered from the same table. README.md's
  first example and the demo give a ledger the table's schema, and nothing says what that costs.
- **NOTES.md can be read as trying a reason that isn't safe by itself.** It says that a held-back
  reason is told "if that's safe once anyone whom it would expose has been told more too". Read that
  way, an unsafe general reason is tried, and all whom it fits get their full ones. The package skips
  it, which gave other answers in 2% of my series. Both are safe, so only the wording is at issue.
