fn yes_or_no(name: Str) -> Field { Field.private(name, ["yes", "no"], keep_plausible: 2) }

test "with no private fields, there's one combination" {
  expect Schema.new([]).combination_count == 1
}

test "fields that make no sense are refused" {
  expect Schema.new([yes_or_no("a"), Field.public("a", ["x"])]) fails :repeated_field("a")
  expect Schema.new([Field.public("a", [])]) fails :no_values("a")
  expect Schema.new([Field.private("a", ["x", "y", "x"], 3)]) fails :repeated_value("a")

  wanted = each(Int.min_value(), 0, 3)
  expect Schema.new([Field.private("a", ["x", "y"], wanted)]) fails :keep_plausible_out_of_range(
    "a"
  )
}

test "the limit on combinations is exact, and can be raised" {
  fields = List.filled_by(70, at => yes_or_no("field {at}"))
  expect Schema.new(fields[..3], max_combinations: 8).combination_count == 8
  expect Schema.new(fields[..3], max_combinations: 7) fails :too_many_combinations(7)
  expect Schema.new(fields[..20]) fails :too_many_combinations(1_000_000)
  expect Schema.new(fields[..20], max_combinations: 1 << 20).combination_count == 1 << 20
  expect Schema.new(fields, max_combinations: 1 << 56) fails :too_many_combinations(_)
}
