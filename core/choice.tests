import ./fields { Field, Schema }

// One private field has a value for each combination. A row gives a rule's general reason, its full
// reason and how many of those values it decides, and every rule has the same outcome.
fn explain(rows: [(Str, Str, Size)], keep_plausible: Int = 2) -> List<Explanation> {
  var rules = List<Rule>(), cases = List<Case>()
  for at, (general_reason, reason, size) in rows {
    rules.push(Rule { when: [], outcome: "refused", reason, general_reason })
    for _ in 0..size { cases.push(Case { combination: cases.size, rule: at }) }
  }

  schema =
    Schema.new([Field.private("cause", cases.map(case => "{case.combination}"), keep_plausible)])
  choose_answers(schema.secrets(), rules, cases).map(answer => answer.explanation)
}

test "full reasons are given when each leaves enough values" {
  expect explain([("money", "debt", 2), ("money", "income", 3)]) == [:full("debt"), :full("income")]
}

test "rules that would each tell too much hide each other" {
  expect explain([("money", "debt", 1), ("money", "arrears", 1), ("money", "income", 2)])
    == [:general("money"), :general("money"), :full("income")]
}

test "a safe reason is held back if the vaguer one would otherwise point to one rule" {
  expect explain([("money", "debt", 3), ("money", "arrears", 1), ("money", "income", 2)])
    == [:full("debt"), :general("money"), :general("money")]
}

test "of two safe reasons that are equally common, the earlier is held back" {
  expect explain([("money", "debt", 2), ("money", "arrears", 1), ("money", "income", 2)])
    == [:general("money"), :general("money"), :full("income")]
}

test "cover is found under the same general reason, though a smaller one is elsewhere" {
  expect explain([("money", "arrears", 1), ("money", "income", 3), ("health", "age", 2)])
    == [:general("money"), :general("money"), :full("age")]
}

test "rules that share a full reason count as one" {
  expect explain([("money", "debt", 1), ("money", "debt", 1)]) == [:full("debt"), :full("debt")]
}

test "a rule that decides nothing needs no cover" {
  expect explain([("money", "arrears", 0), ("money", "income", 2)])[1] == :full("income")
}

test "a general reason that tells too much is dropped, with no more cover than it needs" {
  expect explain([("health", "illness", 1), ("money", "debt", 3), ("money", "income", 2)])
    == [:outcome_only, :full("debt"), :outcome_only]
}

test "a field that may be given away gets every full reason" {
  expect explain([("money", "debt", 1), ("health", "illness", 1)], keep_plausible: 1)
    == [:full("debt"), :full("illness")]
}

test "a full reason is told if it's safe only across general reasons" {
  expect explain([
    ("money", "debt", 1),
    ("history", "debt", 1),
    ("money", "income", 2),
    ("history", "late", 2),
  ]) == [:full("debt"), :full("debt"), :full("income"), :full("late")]
}

test "reasons that are only safe if they're all told are all told" {
  expect explain([
    ("money", "debt", 1),
    ("history", "debt", 1),
    ("history", "late", 1),
    ("tenancy", "late", 1),
    ("tenancy", "arrears", 1),
    ("money", "arrears", 1),
  ]).all(explanation => explanation is :full(_))
}

test "a shared reason is held back if it would expose someone, however indirectly" {
  expect explain([
    ("money", "debt", 1),
    ("history", "debt", 1),
    ("history", "late", 1),
    ("tenancy", "late", 1),
    ("tenancy", "eviction", 1),
    ("money", "income", 2),
  ]).all(explanation => explanation is :general(_))
}

test "a rule that decides nothing doesn't hold a shared reason back" {
  expect explain([
    ("money", "debt", 1),
    ("history", "debt", 1),
    ("money", "income", 2),
    ("history", "late", 2),
    ("money", "arrears", 0),
  ])[..4].all(explanation => explanation is :full(_))
}

test "a general reason that's no longer needed as cover is told" {
  expect explain([
    ("health", "absent", 1),
    ("money", "absent", 1),
    ("money", "debt", 1),
    ("money", "arrears", 1),
  ]) == [:full("absent"), :full("absent"), :general("money"), :general("money")]
}

test "of two shared reasons that can't both be told, the earlier is" {
  expect explain([
    ("money", "debt", 1),
    ("history", "late", 1),
    ("money", "late", 1),
    ("history", "debt", 1),
    ("money", "income", 1),
    ("history", "eviction", 1),
  ]).map(explanation => explanation is :full(_)) == [true, false, false, true, false, false]
}

test "a full reason is told under one general reason, though it can't be under another" {
  expect explain([("money", "debt", 2), ("history", "debt", 1), ("history", "late", 1)])
    == [:full("debt"), :general("history"), :general("history")]
}

test "a general reason that isn't safe is no obstacle if its full reasons are" {
  explanations = explain([
    ("health", "absent", 1),
    ("money", "debt", 1),
    ("money", "arrears", 1),
    ("history", "absent", 1),
    ("history", "late", 1),
    ("history", "eviction", 1),
    ("history", "noise", 1),
  ])

  expect explanations[..4]
    == [:full("absent"), :general("money"), :general("money"), :full("absent")]
}

test "a full reason stops being cover once the one that it covered for is told" {
  // "late" covers for "debt" under "history", until "debt" is told. It can't be told to all whom it
  // fits, since under "tenancy" it's a single value that "eviction" needs.
  expect explain([
    ("money", "debt", 1),
    ("history", "debt", 1),
    ("history", "late", 2),
    ("tenancy", "late", 1),
    ("tenancy", "eviction", 1),
    ("money", "income", 2),
  ])[..3] == [:full("debt"), :full("debt"), :full("late")]
}

test "an answer prints with its text quoted, so that no reason can pass for more of it" {
  printed: List<(Explanation, Text)> = [
    (:full("a \"debt\"\n"), `full("a \"debt\"\n")`),
    (:general("[money]"), `general("[money]")`),
    (:outcome_only, "outcome_only"),
    (:tells_too_much(["record", "bad credit"]), `tells_too_much(["record", "bad credit"])`),
  ]

  (explanation, text) = each(printed)
  expect "{Answer { outcome: "refused", explanation }}"
    == `Answer { outcome: "refused", explanation: ` + text + " }"
}
