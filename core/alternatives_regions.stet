// Works out which combinations a fact's or a statement's alternatives are true of.
//
// Trying each alternative on each combination is slow for many narrow ones, such as the rows of a
// register. Listing what each one is true of is slow for many broad ones. So alternatives are
// listed until that has cost as much as trying one would, and then one is tried.

part of alternatives

// Returns whether the alternatives are true of each combination, by its number. Only the entries
// for the wanted ones can be relied on.
fn truth_by_regions(
  alternatives: Alternatives,
  schema: Schema,
  positions: [Positions],
  wanted: [Combination],
) -> List<Bool> {
  proved require are_about(alternatives, private_among(schema.fields))
  proved require are_positions_of(positions, schema.private_fields)
  proved require every each in wanted { each < schema.combination_count }
  claim never panics
  claim terminates
  claim result.size == schema.combination_count
  claim every each in wanted {
    result[each] == one_holds(alternatives, schema.private_fields, each)
  }

  var truth = List.filled(schema.combination_count, false)
  var undecided = copy wanted, budget: Size = wanted.size
  for done, conditions in alternatives {
    invariant every each in wanted { truth[each] or undecided.has(each) }
    invariant every each in wanted {
      truth[each] == one_holds(alternatives[..done], schema.private_fields, each)
    }

    if undecided.is_empty() { break }

    region = region_of(conditions, schema, positions)
    if region.members(schema, budget) is some(members) {
      mark(members, edit truth)
      budget -= members.size
    } else {
      region.try_on(edit undecided, schema.private_fields, edit truth)
      budget = undecided.size
    }

    prove every each in wanted {
      truth[each] == one_holds(alternatives[..done + 1], schema.private_fields, each)
    } by {
      one_more_alternative(alternatives, done, schema.private_fields, each)
    }
  }

  truth
}

fn mark(combinations: [Combination], edit truth: List<Bool>) {
  proved require every each in combinations { each < truth.size }
  claim truth.size == (old truth).size
  claim every each, is_true in truth { is_true == ((old truth)[each] or combinations.has(each)) }

  for each in combinations { truth[each] = true }
}

// What one alternative is true of. For each private field, it has the positions of the values that
// are allowed, or none if the field isn't tested.
//
// Unlike a rule's `Test`, it's only as large as the values that were listed, however wide the
// fields are, and its combinations can be listed without trying the others.
type Region { allowed: List<Set<Size>?> }

fn region_of(conditions: [Condition], schema: Schema, positions: [Positions]) -> Region {
  proved require every condition in conditions { condition.is_about(private_among(schema.fields)) }
  proved require are_positions_of(positions, schema.private_fields)
  claim result.suits(schema.private_fields)
  claim every combination: Combination {
    result.allows_first(schema.private_fields.size, schema.private_fields, combination)
      == every condition in conditions { condition.holds(schema.private_fields, [], combination) }
  }

  fields = schema.private_fields
  allowed = List.filled_by(fields.size, at => allowed_by(conditions, fields[at], positions[at]))
  region = Region { allowed }
  prove every combination: Combination {
    region.allows_first(fields.size, fields, combination)
      == every condition in conditions { condition.holds(fields, [], combination) }
  } by {
    conditions_go_by_field(conditions, schema, combination)
  }

  region
}

fn allowed_by(conditions: [Condition], field: PrivateField, positions: Positions) -> Set<Size>? {
  proved require are_positions_in(positions, field)
  claim is_allowed_by(result, conditions, field)

  var allowed: Set<Size>? = none
  for done, condition in conditions {
    invariant is_allowed_by(allowed, conditions[..done], field)

    if condition.field != field.name { continue }
    listed = Set.of(condition.values.filter_map(value => positions.get(value)))
    prove every at, value in field.values { listed.has(at) == condition.values.has(value) }
    allowed = if allowed is some(earlier) { listed.intersection(earlier) } else { listed }
  }

  allowed
}

// Marks the undecided combinations that are in the region, and keeps just those that aren't marked.
fn Region.try_on(
  self,
  edit undecided: List<Combination>,
  fields: [PrivateField],
  edit truth: List<Bool>,
) {
  proved require @suits(fields) and every each in undecided { each < truth.size }
  claim truth.size == (old truth).size
  claim every each, is_true in truth {
    is_true
      == ((old truth)[each]
        or ((old undecided).has(each) and @allows_first(fields.size, fields, each)))
  }

  claim undecided == (old undecided).filter(each => not truth[each])

  var members = List<Combination>()
  for done, combination in undecided {
    invariant every each: Combination {
      members.has(each)
        == (undecided[..done].has(each) and @allows_first(fields.size, fields, each))
    }

    if @has(fields, combination) { members.push(combination) }
  }

  mark(members, edit truth)
  undecided.retain(each => not truth[each])
}

fn Region.has(self, fields: [PrivateField], combination: Combination) -> Bool {
  proved require @suits(fields)
  claim result == @allows_first(fields.size, fields, combination)

  for at, allowed in @allowed {
    if allowed is some(set) and not set.has(fields[at].position_in(combination)) { return false }
  }

  true
}

// Lists a region's combinations, or returns none if there are more than the limit.
fn Region.members(self, schema: Schema, limit: Size) -> List<Combination>? {
  proved require @suits(schema.private_fields)
  claim if result is some(members) {
    members.size <= limit
      and @are_listed(members, schema.private_fields.size, schema.private_fields)
  }

  if @allowed.any(allowed => allowed is some(set) and set.is_empty()) { return [] }
  if limit == 0 { return none }

  var members: List<Combination> = [0]
  for at, field in schema.private_fields {
    invariant members.size <= limit and @are_listed(members, at, schema.private_fields)

    digits = if @allowed[at] is some(set) {
      set.keys()
    } else {
      List.filled_by(field.values.size, position => Size(position))
    }

    if members.size > limit / digits.size { return none }

    spec shorter = members
    members = with_each_digit(members, digits, field)
    proof one_more_field_is_listed(self, schema, at, digits, shorter, members)
  }

  members
}
