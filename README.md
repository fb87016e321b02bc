# giveaway
Telling someone why a request was refused can reveal a fact that was meant to stay private. This Stet package decides requests by your rules, tracks what someone who knows those rules could deduce from a series of answers, and picks the most detailed explanation that still leaves them uncertain enough.

## Terms
- The **subject** is the person whose private values the rules test, such as someone who applies for a loan.
- The **recipient** is whoever hears the answers, such as a broker. They're taken to know your rules, but not the subject's values.
- A **schema** lists the fields that rules may test, and the values that each can have. A *public* field is one that the recipient knows, and each request gives its value. A *private* field belongs to the subject, and stays the same.
- A **combination** is one value for each private field. Two private fields with 5 and 3 values have 15 combinations, and one of those is the subject's.
- A combination is **plausible** if the recipient can't yet rule it out, and a value is plausible if some plausible combination has it.
- Each private field has a **minimum**, `keep_plausible`, which is how many of its values have to stay plausible. A field with fewer left is **exposed**, and what the recipient knows is **safe** if nothing is exposed.
- A **table** is a list of rules, of which the first that matches decides. Each rule has an outcome, a full reason and a vaguer general reason.
- A **ledger** holds one subject's values, and keeps track of what one recipient has learned about them.

## Answering a request
To use the package, run `stet add PATH/TO/THIS/FOLDER local/giveaway` in your project. Then make a schema, a table and a ledger, and ask the ledger for each answer. Save this example as src/main.stet, and `stet run src/main.stet` prints the text below it.

```stet
import local/giveaway { Condition, Field, Ledger, Rule, Schema, Table }

fn main() {
  schema = Schema.new([
    Field.public("loan", ["small", "large"]),
    Field.private("credit", ["bankrupt", "poor", "fair", "good", "excellent"], keep_plausible: 2),
  ])

  // The first rule that matches decides, and the last one has to match everything.
  loans = Table.new(schema, [
    Rule {
      when: [Condition("credit", ["bankrupt"])],
      outcome: "refused",
      reason: "a bankruptcy is on file",
      general_reason: "the credit check failed",
    },
    Rule {
      when: [Condition("loan", ["large"]), Condition("credit", ["poor", "fair"])],
      outcome: "refused",
      reason: "a large loan needs good credit",
      general_reason: "the credit check failed",
    },
    Rule { when: [], outcome: "approved", reason: "every check passed", general_reason: "no objection" },
  ])

  var ledger = Ledger.new(schema, [("credit", "bankrupt")])
  for loan in ["large", "small"] {
    answer = ledger.answer(loans, [("loan", loan)])
    match answer.explanation {
      :full(reason) | :general(reason) => Console.print("{answer.outcome}: {reason}")
      :outcome_only => Console.print(answer.outcome)
      :tells_too_much(names) => Console.print("warning: the outcome reveals {names.join(", ")}")
    }

    credit = ledger.knowledge.plausible_values("credit") else panic("credit is a private field")
    Console.print("  still plausible: {credit}")
  }
}
```
```text
refused: the credit check failed
  still plausible: ["bankrupt", "poor", "fair"]
warning: the outcome reveals credit
  still plausible: ["bankrupt"]
```
Someone with poor credit would get the same general reason for the large loan, though their full reason is harmless by itself. If they got that, the general one could only mean "bankrupt". The small loan is refused only to those who are bankrupt, so that outcome tells too much by itself.

Each answer has the rule's outcome, and one of four explanations:

| `Explanation` | What it means |
|-|-|
| `:full(reason)` | The rule's full reason is safe to tell. |
| `:general(reason)` | The full reason is held back, and the general one is safe to tell. |
| `:outcome_only` | The outcome is safe to tell, but both reasons are held back. |
| `:tells_too_much(names)` | This is a **warning** that even the outcome isn't safe, and it names what's exposed. The outcome still counts as heard, so every later answer is a warning too. |

Before you pass answers on to anyone, read [What you have to do to stay safe](#what-you-have-to-do-to-stay-safe).

## Facts
A count of values doesn't always protect what matters: "default or bankrupt" is two values, and both are bad news. So a schema may name facts about its private fields. A fact is true if all the conditions of one of its alternatives hold, and facts may overlap and span fields.

| Kind | It's exposed if it's true of |
|-|-|
| `Fact.deniable(name, alternatives)` | Every plausible combination. The recipient may learn that it's false. |
| `Fact.hidden_both_ways(name, alternatives)` | Every plausible combination, or none. |

With facts, an answer is safe only if each private field keeps its minimum and no fact is exposed. A warning names the exposed fields, and then the exposed facts.

```stet
import local/giveaway { Condition, Fact, Field, Ledger, Rule, Schema, Table }

fn main() {
  record = Field.private("record", ["excellent", "clean", "thin", "late", "default", "bankrupt"], 2)
  in_arrears = Condition("record", ["default", "bankrupt"])
  loans = Table.new(Schema.new([record]), [
    Rule { when: [in_arrears], outcome: "refused", reason: "serious arrears", general_reason: "credit history" },
    Rule { when: [Condition("record", ["thin", "late"])], outcome: "refused", reason: "weak file", general_reason: "credit history" },
    Rule { when: [], outcome: "approved", reason: "passed", general_reason: "fine" },
  ])

  // This fact has one alternative, with one condition.
  schema = Schema.new([record], facts: [Fact.deniable("bad credit", [[in_arrears]])])
  for value in ["bankrupt", "clean"] {
    var ledger = Ledger.new(schema, [("record", value)])
    answer = ledger.answer(loans, [])
    status = ledger.knowledge.fact("bad credit") else panic("bad credit is a fact")
    Console.print("{answer.outcome}: {answer.explanation}")
    Console.print("  bad credit is {status.certainty}, and true of {status.true_of} of {ledger.knowledge.combination_count()}")
  }
}
```
```text
refused: general("credit history")
  bad credit is open, and true of 2 of 4
approved: full("passed")
  bad credit is known_false, and true of 0 of 2
```
Without the fact, the first subject would have been told "serious arrears".

The facts that apply are the ledger's, or for a forecast the knowledge's, and never the table's. So one table can serve recipients from whom different things are kept. If a table's own schema lists a fact, a ledger has to have it too, written the same way, or the call fails with `UntrackedFact`.

## What the recipient has learned elsewhere
A recipient may have seen a payslip, or know that only old people retire. Values that they've ruled out are no cover, so record what they know as a *statement*, before the first answer or between any two. It's written as a fact's alternatives are. If it's true of the subject, it leaves plausible only the combinations that it's true of, and otherwise only those that it's false of.

```stet
import local/giveaway { Condition, Field, Ledger, Rule, Schema, Table }

fn main() {
  schema = Schema.new([
    Field.private("age", ["young", "middle", "old"], keep_plausible: 2),
    Field.private("job", ["working", "retired", "none"], keep_plausible: 1),
  ])

  flats = Table.new(schema, [
    Rule { when: [Condition("job", ["retired"])], outcome: "refused", reason: "retired", general_reason: "means" },
    Rule { when: [Condition("job", ["none"])], outcome: "refused", reason: "no job", general_reason: "means" },
    Rule { when: [], outcome: "approved", reason: "passed", general_reason: "fine" },
  ])

  var ledger = Ledger.new(schema, [("age", "old"), ("job", "retired")])

  // The agent knows that only old people retire: either the subject isn't retired, or they're old.
  exposed = ledger.record_statement([[Condition("job", ["working", "none"])], [Condition("age", ["old"])]])
  Console.print("exposed: {exposed}, with {ledger.knowledge.combination_count()} combinations left")

  answer = ledger.answer(flats, [])
  Console.print("{answer.outcome}: {answer.explanation}")

  // Then the agent sees a pension slip.
  Console.print("exposed: {ledger.record_statement([[Condition("job", ["retired"])]])}")
}
```
```text
exposed: [], with 7 combinations left
refused: general("means")
exposed: ["age"]
```
Without the first statement, the subject would have been told "retired", and the agent would have known their age.

`record_statement` returns the names of all that's now exposed, whatever exposed it, in a warning's order. A statement that exposes something still counts, and every later answer is then a warning. The call can fail in two ways:

| `StatementError` | The statement |
|-|-|
| `:bad_condition(problem)` | Tests a public field, an unknown field or an unlisted value. It's refused, and changes nothing. The problem is the `FactError` for the first such condition. |
| `:false_of_subject(exposed)` | Isn't true of the subject. **It has still been counted,** as false, and `exposed` is the list that a true one returns. This error depends on the subject's values. |

A statement's exceptions may hear other reasons than everyone else, so the recipient is taken to know who they are, even if you hide the error. **Where the exceptions are too few, the package can only warn,** and declining their requests may itself single them out.

## Moving to a stricter schema
To add a fact or raise a minimum, move the ledger. A stricter schema has the same private fields and values in the same order, no lower minimum, and each of the ledger's facts written the same way. Its public fields may differ.

```stet
import local/giveaway { Condition, Fact, Field, Ledger, Rule, Schema, Table }

fn main() {
  record = Field.private("record", ["excellent", "clean", "thin", "late", "default", "bankrupt"], 2)
  approval = Rule { when: [], outcome: "approved", reason: "passed", general_reason: "fine" }
  schema = Schema.new([record])
  loans = Table.new(schema, [
    Rule { when: [Condition("record", ["bankrupt"])], outcome: "refused", reason: "bankruptcy", general_reason: "credit history" },
    Rule { when: [Condition("record", ["default"])], outcome: "refused", reason: "a default", general_reason: "credit history" },
    Rule { when: [Condition("record", ["thin", "late"])], outcome: "refused", reason: "weak file", general_reason: "credit history" },
    approval,
  ])

  var ledger = Ledger.new(schema, [("record", "bankrupt")])
  Console.print("{ledger.answer(loans, []).explanation}")

  // Thin and late would have heard "weak file", so the recipient knows this fact already.
  bad_credit = Fact.deniable("bad credit", [[Condition("record", ["default", "bankrupt"])]])
  stricter = Schema.new([record], facts: [bad_credit])
  Console.print("exposed: {ledger.move_to(stricter)}")

  register = Table.new(stricter, [
    Rule { when: [Condition("record", ["late", "bankrupt"])], outcome: "refused", reason: "on the register", general_reason: "listed" },
    approval,
  ])

  Console.print("{ledger.answer(register, []).explanation}")
}
```
```text
general("credit history")
exposed: ["bad credit"]
tells_too_much(["record", "bad credit"])
```
A move keeps exactly the combinations that were plausible, and returns the names of all that's now exposed, in a warning's order. It counts even if it exposes something. Later calls go by the new schema, so after a minimum is raised, a table with the old one is refused.

Any other schema is refused, and changes nothing. The `MoveError` is `:different_private_fields`, `:lower_minimum(field)` or `:missing_fact(name)`.

## Calls
| Call | What it does |
|-|-|
| `Schema.new(fields)`, `Schema.new(fields, facts: facts)` | Checks the fields and any facts. It refuses more than a million combinations, unless you raise its `max_combinations`. |
| `Table.new(schema, rules)` | Checks a first-match table. |
| `Ledger.new(schema, private_values)` | Starts tracking what one recipient knows about one subject. |
| `ledger.answer(table, request)` | Returns the outcome with an explanation or a warning, and counts it as heard. The table has to have the ledger's private fields, but its public ones may differ. |
| `ledger.record_statement(alternatives)` | Counts something that the recipient has learned elsewhere, and gives the names of all that's now exposed. It also counts one that's false of the subject, and then fails. |
| `ledger.move_to(schema)` | Goes by a stricter schema from now on, and returns the names of all that's now exposed. |
| `ledger.knowledge`, `Knowledge.new(schema)` | What the recipient knows now, or before any answer. |
| `knowledge.plausible_values(field)`, `is_plausible(values)`, `combination_count()` | Say what's still plausible. |
| `knowledge.fact(name)` | Says whether a fact is `:known_true`, `:known_false` or `:open`, and how many plausible combinations it's true of. It's none for any other name. |
| `knowledge.forecast(table, request)` | Lists each answer that a request could get, with what would be known after it. It needs no subject, so it can also audit a table. |

## What you have to do to stay safe
The package can't check any of these for you.

- **Look at the forecast before you answer.** To avoid a leak, and not just be warned of it, decline a request if any answer in its forecast is a warning, as demo/main.stet does. Hiding an answer only after it came with a warning tells the recipient which kind it was. Declining can't protect what's exposed already, as it may be after a statement or a move.
- **Use one ledger** for all recipients who may compare notes, and for all the tables that they hear from.
- **Record all that the recipient knows.** They're taken to know nothing about the private fields but their answers and the statements that you record. "Plausible" means possible, and not likely.
- **Record only what the recipient knows.** A statement changes which reasons are chosen, so one that's news to them could be worked out from the answers.
- **Don't choose a ledger's facts, or when it moves, by its subject's values.** The recipient is taken to know your facts, as they know your rules. Keeping "bankrupt" deniable only for those who are bankrupt gives it away.
- **Make each reason describe its rule.** The words are yours, and the package only sees to it that they're given for that rule.
- **Rebuild a ledger from its original schema.** A ledger lives in memory. To rebuild one, replay its requests, its statements, true or false, and its moves, each in its place, and check that each answer is the one that was given. That check can't prove a replay right: on another schema, or with another version of this package, the same answer can leave other values plausible, and the ledger then isn't what the recipient knows.

## What it costs
These figures are measurements of particular inputs, and not upper limits. Another table or another machine may take more, so time your own.

**An answer** tries the rules on every plausible combination. Each condition on a private field also goes through all of that field's values.

| Input | What it took |
|-|-|
| A million combinations in six fields, and 100 rules (test/largest.stet) | It took about 0.5 s and 60 MB. |
| A million values of one field, and 100 rules of one condition on it | It took 1.2 s and 440 MB. |
| A million values of one field, and 100 rules of five conditions on it | It took 3.7 s and 817 MB, reading the input included. A run whose conditions each listed 10,000 values took 1.1 GB. |
| Six combinations, and a rule for each of a *public* field's 40,000 values | It took under 0.1 s. Ten times the rules took about ten times as long. |
| A rule for each of a *private* field's 20,000 values | It took 3.9 s and 397 MB, which is four times as much as for 10,000. |
| A chain of general reasons that each share a full reason with the next | One such chain took 4 s with 1,000 rules, and 35 s with 2,000. At a million values of one field, with a minimum of 9,802, a chain of 50 took 5 s. |

**A ledger** keeps a list of its plausible combinations and its own copy of its schema, with the public fields' values. With a public field of 40,000 postcodes, 500 ledgers took 773 MB. A ledger whose schema leaves that field out can answer from the same table, and 500 of those took under 15 MB.

**Facts** are worked out once, by `Schema.new`. It keeps a byte for each fact and combination, which all copies of the schema share. At a million combinations, working out ten facts took about 50 ms, or 0.5 s with all the values in one field. They added up to a third to the time of an answer (test/time_facts.stet), and about doubled it with all the values in one field.

**A statement** of a few conditions took 10 to 40 ms at a million combinations, and up to 0.2 s with all the values in one field (test/time_statements.stet). Each alternative of a statement or a fact costs about as much as the combinations that it's true of. So a register of 30,000 rows took about 0.1 s, but 30,000 overlapping alternatives that were each true of a tenth of a million took 13 s. On a million values of one field, a statement of 1,000 alternatives took 5 s and 1.2 GB.

## What's proved
These hold for every table, and every series of requests, statements and moves.

**What's plausible**
- The subject's true private values are always plausible.
- Other values are plausible exactly if a subject who had them, and went through the same calls, would have got all the same answers and the same reply to each statement and move. So earlier rules not matching counts as information, and so does the choice of a vaguer explanation.
- No answer, statement or move ever enlarges the plausible set, and a call that's refused leaves it as it was.
- A fact is reported as known true exactly if it's true of all the plausible combinations, and as known false exactly if it's true of none. Either way, it really is so of the subject. `fact` returns none only for a name that isn't a fact's.

**Answers**
- The outcome, and any reason, are those of the first rule that matches.
- An answer with no warning is safe: each private field keeps at least `keep_plausible` plausible values, and no fact is exposed. No fact starts out exposed, either.
- A warning means that some field has too few values left, or some fact is exposed. Every plausible subject with that outcome would have got the same warning.
- Once anything is exposed, every later answer is a warning, and every later statement or move that isn't refused gives a name.
- No further reasons could be told, alone or together, without making someone's safe answer unsafe. Telling a reason here means telling it to everyone whom it fits, unless they get a more detailed one.
- Unless there's a warning, a full reason is held back only if it has to be. Telling it to all who have that reason and got the same answer would expose either them or the others who got that answer.

**Statements**
- A statement counts exactly if it tests only listed values of private fields. If it's true of the subject, it leaves just the plausible combinations that it's true of. Otherwise it's reported as false, and leaves just those that it's false of.
- Two statements in a row leave the same combinations in either order, even if one is false or refused.
- The list from a statement, true or false, names the exposed fields and then the exposed facts, in the schema's order. It's empty exactly if what's then plausible is safe.

**Moves**
- A move is accepted exactly if the schema is a stricter one, as defined above. The ledger then has that schema, and the same combinations are plausible.
- The list that a move returns is as a statement's, going by the new schema. It's empty exactly if what's then plausible is safe.

**Inputs and errors**
- A request is answered exactly if it gives one listed value for each public field and nothing else, and its table has the ledger's private fields and no fact that the ledger lacks. Otherwise it fails, with the same error for every subject.
- `Ledger.new` and `is_plausible` accept exactly one listed value for each private field. Their errors, and a refused statement's, hold no text but the name of one of the schema's fields.
- `Schema.new` accepts well-formed fields and facts that are within `max_combinations`, and refuses ill-formed ones. Each needs a name of its own. A field lists at least one value and none twice, and any `keep_plausible` is from 1 to the number of its values. A fact tests only listed values of private fields, and is true of some combinations but not all.
- `Table.new` accepts rules exactly if they test only listed values and end with a catch-all.
- `answer`, `forecast`, `record_statement` and `move_to` never panic, and always end.

The claims are in core/ledger.stet, core/ledger_laws.stet and core/knowledge.stet, and on `Schema`, `Schema.new` and `Table.new`. `is_as_strict` in core/moves.stet defines a stricter schema. `is_most_detailed` and `holds_back_only_cover` in core/choice.stet define the two about detail.

### Where the proofs stop
- More detail could sometimes be given by telling a reason to only some of those whom it fits, or by telling one subject less so that others can be told more. The proofs don't rule that out, and the package doesn't look for every such choice.
- They say nothing of running out of memory, or of how long a call takes, which varies with the subject.
- They cover what the package returns. What you pass on to the recipient is up to you.

## What's only tested
These have tests, but no proof.
- That where there's a choice of reasons, it's made as NOTES.md describes, and that everyone gets a reason if each general reason is safe.
- That a forecast lists its answers in the order of the rules.
- That asking the same thing twice in a row gets the same answer.
- That a warning names the right fields and facts, in the right order.
- That a Knowledge's `combination_count`, and a fact's `true_of`, count each combination just once.
- That a bad input, fact, table or move gets the right error, that a bad statement's error gives the right condition, and that more than `max_combinations` is refused.
- That `Field.public`, `Field.private`, `Fact.deniable`, `Fact.hidden_both_ways` and `Condition` hold what they're given, and that the message for a bad fact, a refused or false statement or a subject's bad input shows no value.
- That each example here runs as shown, in a new program that adds the package (test/readme.sh).

giveaway.tests compares the package with a slow recipient who tries every subject, on up to four private fields, three facts and 60 rules, with and without statements and moves. On tables of up to 24 rules, that recipient also tries every choice of reasons.

## Working on the package
Run `stet test` as you work, and `sh .ci/run` to prove the claims and run every test and script. NOTES.md has the rules that must always hold, and the finer ones that this page leaves out.

| Where | What's there |
|-|-|
| giveaway.stet | It lists the public names. |
| core/ | It holds the code, starting from ledger.stet. A module's own tests are in its .tests file, and its lemmas in its _proofs part. |
| cases/ | It holds worked cases, which use only the public calls. |
| giveaway.tests, model/ | The tests in the first use the second, which draws inputs and has the slow recipient. |
| test/ | It holds the scripts that `stet test --scripts` runs. They time large inputs, and run this page's examples. |
| fixtures/ | It holds the helpers that tests and scripts share. |
| demo/ | It holds a small program that declines requests by their forecasts. |
