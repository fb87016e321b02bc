// What follows from a schema's claims, and a lemma for `Schema.new`.

part of fields

proof fn combinations_only_grow(fields: [Field], count: Int) {
  require 0 <= count <= fields.size
  claim if every field in fields { field.values.size > 0 } {
    count_combinations(fields[..count]) <= count_combinations(fields)
  }
}

// Two schemas number their combinations alike just if they have the same private fields.
internal proof fn numbering_follows_fields(one: Schema, other: Schema) {
  claim (one.private_fields == other.private_fields)
    == (private_among(one.fields) == private_among(other.fields))

  if private_among(one.fields) == private_among(other.fields) {
    prove every at in 0..one.private_fields.size {
      one.private_fields[at].stride == other.private_fields[at].stride
    }
  }
}
