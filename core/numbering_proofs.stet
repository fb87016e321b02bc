// The arithmetic of a combination's digits.

part of numbering

spec fn digit(number: Int, field: PrivateField) -> Int { number / field.stride % field.values.size }

internal proof fn digits_settle_a_number(
  fields: [PrivateField],
  count: Int,
  places: Int,
  one: Int,
  other: Int,
) {
  require is_numbered(fields, count), 0 <= places <= fields.size
  require 0 <= one < combinations_of_first(fields, places)
  require 0 <= other < combinations_of_first(fields, places)
  require every at in 0..places { digit(one, fields[at]) == digit(other, fields[at]) }
  claim one == other
  decreases places

  if places > 0 {
    stride = fields[places - 1].stride
    top_digit_splits_off(fields, count, places - 1, one)
    top_digit_splits_off(fields, count, places - 1, other)
    digits_settle_a_number(fields, count, places - 1, one % stride, other % stride)
  }
}

// A number is its highest digit's share, plus a remainder that has all of its other digits.
internal proof fn top_digit_splits_off(fields: [PrivateField], count: Int, top: Int, number: Int) {
  require is_numbered(fields, count), 0 <= top < fields.size
  require 0 <= number < combinations_of_first(fields, top + 1)

  spec (stride, rest) = (fields[top].stride, number % fields[top].stride)
  claim number == rest + digit(number, fields[top]) * stride
  claim every at in 0..top { digit(rest, fields[at]) == digit(number, fields[at]) }

  prove every at in 0..top { digit(rest, fields[at]) == digit(number, fields[at]) } by {
    higher_digits_are_ignored(fields, count, at, top, rest, number / stride)
  }
}

proof fn higher_digits_are_ignored(
  fields: [PrivateField],
  count: Int,
  low: Int,
  high: Int,
  number: Int,
  added: Int,
) {
  require is_numbered(fields, count), 0 <= low < high < fields.size, number >= 0, added >= 0
  claim digit(number + added * fields[high].stride, fields[low]) == digit(number, fields[low])
  decreases high

  below = fields[high - 1]
  carried = added * below.values.size
  if low < high - 1 {
    higher_digits_are_ignored(fields, count, low, high - 1, number, carried)
  } else {
    prove (number + carried * below.stride) / below.stride == number / below.stride + carried
    multiples_leave_no_remainder(number / below.stride, added, below.values.size)
  }
}

proof fn multiples_leave_no_remainder(number: Int, times: Int, divisor: Int) {
  require number >= 0, times >= 0, divisor > 0
  claim (number + times * divisor) % divisor == number % divisor
}
