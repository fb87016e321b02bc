// Conditions on fields, and whether they hold of a combination of private values.

import ./fields { Field }
import ./inputs { Input }
import ./numbering { Combination, PrivateField, private_field_named }

// Holds if the field has one of these values.
pub data Condition { field: Text, values: List<Text> }

pub fn Condition.new(field: Str, take values: List<Text>) -> Condition {
  Condition { field, values }
}

// A rule's condition with its names looked up once, since it's then tried on every combination.
//
// It may be on a public field, which the request settles. Otherwise it has a Bool for each of the
// field's values, which is the quickest to try. That's too much to build for each of a statement's
// or a fact's alternatives, which may be thousands of narrow ones, so those use a `Region`.
internal type Test = settled(Bool) | on_field(FieldTest)

internal type FieldTest { field: read PrivateField, allowed: List<Bool> }
  where allowed.size == field.values.size

internal fn Condition.test(self, fields: [PrivateField], request: [Input]) -> Test {
  claim every combination: Combination {
    result.passes(combination) == @holds(fields, request, combination)
  }

  field = private_field_named(fields, @field)
    else return :settled(@values.any(value => request.has((@field, value))))
  listed = Set.of(@values)
  :on_field(FieldTest { field, allowed: field.values.map(value => listed.has(value)) })
}

internal fn Test.passes(self, combination: Combination) -> Bool {
  match self {
    :settled(holds) => holds
    :on_field(test) => test.allowed[test.field.position_in(combination)]
  }
}

// What conditions mean, in terms of the names that their author wrote.

// The condition's field is one of these, and lists each of its values.
internal spec fn Condition.is_about(self, fields: [Field]) -> Bool {
  any field in fields {
    field.name == @field and every value in @values { field.values.has(value) }
  }
}

internal spec fn Condition.holds(
  self,
  fields: [PrivateField],
  request: [Input],
  combination: Combination,
) -> Bool {
  if private_field_named(fields, @field) is some(field) {
    @values.has(field.value_in(combination))
  } else {
    any value in @values { request.has((@field, value)) }
  }
}
