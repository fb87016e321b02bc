// The fields that rules are written over, and the schema that checks them.

part fields_proofs

import ./alternatives { FactError }
import ./facts { Fact, SecretFact, are_tables_of, check_facts, suit }
import ./numbering { PrivateField, is_numbered }

// How many combinations of private values a schema may have, unless its author asks for more. Each
// subject keeps a list of them, and each answer visits that list.
pub const default_max_combinations = 1_000_000

// A private field says how many of its values have to remain plausible.
pub type Privacy = public | private(Int)

pub data Field { name: Text, values: List<Text>, privacy: Privacy }

// A field whose value the recipient knows, and which may differ from one request to the next.
pub fn Field.public(name: Str, take values: List<Text>) -> Field {
  Field { name, values, privacy: :public }
}

// A field that the recipient isn't told, and which stays the same for one subject. With a
// `keep_plausible` of 1, it's tracked but may be given away.
pub fn Field.private(name: Str, take values: List<Text>, keep_plausible: Int) -> Field {
  Field { name, values, privacy: :private(keep_plausible) }
}

pub type SchemaError =
  | repeated_field(Text)
  | no_values(Text)
  | repeated_value(Text)
  | keep_plausible_out_of_range(Text)
  | too_many_combinations(Size)
  | bad_fact(name: Text, problem: FactError)

pub SchemaError is Shown {
  fn text(self) -> Text {
    match self {
      :repeated_field(name) => "there's more than one field called {name}"
      :no_values(name) => "the field {name} has no values"
      :repeated_value(name) => "the field {name} lists a value twice"
      :keep_plausible_out_of_range(name) =>
        "keep_plausible for {name} has to be from 1 to the number of its values"
      :too_many_combinations(limit) =>
        "the private fields have more than {limit} combinations, which is max_combinations"
      :bad_fact(name, problem) => "the fact {name} can't be used, since {problem}"
    }
  }
}

// A checked list of fields, and of facts. Its combinations are the numbers below
// `combination_count`.
pub type Schema {
  pub readonly fields: List<Field>,
  internal readonly private_fields: List<PrivateField>,
  pub readonly combination_count: Size,
  pub readonly facts: List<Fact>,
  internal readonly secret_facts: List<SecretFact>,
}
  claim is_numbered(@private_fields, @combination_count)
  claim @fields.all_distinct(field => field.name)
  // No private field or minimum is lost or changed, and nothing else is treated as private.
  claim are_declared_as(@private_fields, private_among(@fields))
  claim suit(@facts, @fields, @private_fields, @combination_count)
  claim are_tables_of(@secret_facts, @facts, @private_fields, @combination_count)

// All that's being kept from a recipient: the private fields' values, and the facts about them.
internal data Secrets { fields: [PrivateField], facts: [SecretFact] }

internal fn Schema.secrets(self) -> Secrets {
  Secrets { fields: @private_fields, facts: @secret_facts }
}

internal spec fn private_among(fields: [Field]) -> [Field] {
  fields.filter(field => field.privacy is :private(_))
}

spec fn are_declared_as(private_fields: [PrivateField], fields: [Field]) -> Bool {
  private_fields.size == fields.size and every at, private in private_fields {
    fields[at].name == private.name
      and fields[at].values == private.values
      and fields[at].privacy == :private(private.keep_plausible)
  }
}

pub fn Schema.new(
  fields: [Field],
  max_combinations: Size = default_max_combinations,
  facts: [Fact] = [],
) -> Schema fails SchemaError {
  // The fields settle how combinations are numbered, so any schema that has them will do here.
  spec facts_suit = every schema: Schema {
    if schema.fields == fields {
      suit(facts, fields, schema.private_fields, schema.combination_count)
    }
  }

  claim never panics
  claim if are_well_formed(fields)
      and count_combinations(fields) <= max_combinations
      and facts_suit {
    succeeds
  }

  claim if succeeds {
    are_well_formed(fields)
      and result.fields == fields
      and result.facts == facts
      and result.combination_count == count_combinations(fields)
  }

  var names = Set<Text>(), private_fields = List<PrivateField>(), count: Size = 1
  for done, field in fields {
    // The fields so far have passed each test, and `names` holds just their names.
    invariant are_well_formed(fields[..done])
    invariant every earlier in fields[..done] { names.has(earlier.name) }
    invariant every name in names {
      any earlier in fields[..done] { earlier.name == name }
    }

    invariant count == count_combinations(fields[..done])

    proof combinations_only_grow(fields, done + 1)
    (name, values) = (field.name, field.values)
    if not names.add(name) { fail :repeated_field(name) }
    if values.is_empty() { fail :no_values(name) }
    if Set.of(values).size < values.size { fail :repeated_value(name) }

    :private(keep_plausible) = field.privacy else continue
    if not 1 <= keep_plausible <= values.size { fail :keep_plausible_out_of_range(name) }
    if count > max_combinations / values.size { fail :too_many_combinations(max_combinations) }
    private_fields.push(PrivateField.new(name, values, keep_plausible, stride: count))
    count *= values.size
  }

  plain = Schema { fields, private_fields, combination_count: count, facts: [], secret_facts: [] }
  secret_facts = check_facts(plain, facts)
  Schema { ..plain, facts, secret_facts }
}

spec fn are_well_formed(fields: [Field]) -> Bool {
  fields.all_distinct(field => field.name) and every field in fields {
    field.values.size > 0
      and field.values.all_distinct(value => value)
      and if field.privacy is :private(wanted) { 1 <= wanted <= field.values.size }
  }
}

spec fn count_combinations(fields: [Field]) -> Int {
  claim result >= 0

  last = fields.last() else return 1
  count_combinations(fields[..fields.size - 1])
    * if last.privacy is :public { 1 } else { last.values.size }
}

internal fn Schema.field(self, name: Str) -> read Field? {
  @fields.first_where(field => field.name == name)
}

// Returns the first of this schema's facts that the other doesn't have, written the same way.
internal fn Schema.first_fact_missing_from(self, other: Schema) -> read Fact? {
  claim (result is none) == every fact in @facts { other.facts.has(fact) }

  @facts.first_where(fact => not other.facts.has(fact))
}
