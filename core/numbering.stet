// Numbers the combinations of private values, so that each one is a single integer.
//
// The number has a digit for each private field, which is the position of its value in the field's
// list. The first field has the lowest digit. So with fields of 2 and 3 values, the second value of
// the first and the third of the second are combination 1 + 2 * 2.

part numbering_proofs

// A value for each private field, as one number that has a digit for each.
internal type Combination = Size

// A private field, with the place value of its digit in a Combination.
internal type PrivateField {
  internal readonly name: Text,
  internal readonly values: List<Text>,
  internal readonly keep_plausible: Int,
  internal readonly stride: Size,
} where stride >= 1 and 1 <= keep_plausible <= values.size
  // Otherwise one value could be counted as two.
  claim @values.all_distinct(value => value)

internal fn PrivateField.new(
  name: Str,
  take values: List<Text>,
  keep_plausible: Int,
  stride: Size,
) -> PrivateField {
  proved require stride >= 1 and 1 <= keep_plausible <= values.size
  proved require values.all_distinct(value => value)

  PrivateField { name, values, keep_plausible, stride }
}

internal fn PrivateField.position_in(self, combination: Combination) -> Size {
  claim result < @values.size

  combination / @stride % @values.size
}

internal fn PrivateField.value_in(self, combination: Combination) -> Str {
  @values[@position_in(combination)]
}

internal fn private_field_named(fields: [PrivateField], name: Str) -> read PrivateField? {
  claim (result is not none) == fields.any(field => field.name == name)
  claim if result is some(field) { field.name == name and fields.has(field) }

  fields.first_where(field => field.name == name)
}

// Gives a combination of the fields before `at` a digit for that field too.
internal fn with_digit(
  shorter: Combination,
  position: Size,
  fields: [PrivateField],
  at: Size,
) -> Combination {
  spec count = combinations_of_first(fields, fields.size)

  proved require is_numbered(fields, count) and count <= 1 << 56 and at < fields.size
  proved require shorter < fields[at].stride and position < fields[at].values.size
  claim result < combinations_of_first(fields, at + 1)
  claim fields[at].position_in(result) == position
  claim every field in fields[..at] { field.position_in(result) == field.position_in(shorter) }

  longer = shorter + position * fields[at].stride
  prove every earlier in 0..at {
    digit(longer, fields[earlier]) == digit(shorter, fields[earlier])
  } by {
    higher_digits_are_ignored(fields, count, earlier, at, shorter, position)
  }

  longer
}

// Gives some combinations of the earlier fields each of these positions in one more field.
internal fn with_each_digit(
  shorter: [Combination],
  digits: [Size],
  field: PrivateField,
) -> List<Combination> {
  proved require every each in shorter { each < field.stride }
  proved require every digit in digits { digit < field.values.size }
  proved require field.stride * field.values.size <= 1 << 56
  claim result.size == shorter.size * digits.size
  claim are_extended(result, shorter, digits, field.stride)

  var longer = List<Combination>()
  for digit in digits {
    longer.append(shorter.map(each => Combination(each + digit * field.stride)))
  }

  longer
}

// The claims about numbering are written in terms of these definitions.

// Each digit's place value is the number of combinations of the fields before it.
internal spec fn is_numbered(fields: [PrivateField], count: Int) -> Bool {
  count == combinations_of_first(fields, fields.size)
    and every at, field in fields { field.stride == combinations_of_first(fields, at) }
}

internal spec fn combinations_of_first(fields: [PrivateField], count: Int) -> Int {
  require 0 <= count <= fields.size

  if count == 0 { 1 } else { fields[count - 1].stride * fields[count - 1].values.size }
}

internal spec fn are_extended(
  longer: [Combination],
  shorter: [Combination],
  digits: [Size],
  stride: Size,
) -> Bool {
  stride > 0 and every each: Combination {
    longer.has(each) == (shorter.has(each % stride) and digits.has(each / stride))
  }
}
