part of sample

proof fn more_covers_more(fewer: [Case], more: [Case], field: PrivateField) {
  require every case in fewer { more.has(case) }
  claim count_left(field, fewer) <= count_left(field, more)
  claim every case: Case {
    if covers(fewer, case, field) { covers(more, case, field) }
  }

  more_leaves_more(field, fewer.map(case => case.combination), more.map(case => case.combination))
}

proof fn more_represents_more(case: Case, fewer: [Case], more: [Case], secrets: Secrets) {
  require every each in fewer { more.has(each) }
  claim if is_represented(case, fewer, secrets) { is_represented(case, more, secrets) }

  few_peers = fewer.filter(each => each.rule == case.rule)
  more_peers = more.filter(each => each.rule == case.rule)
  prove every field in secrets.fields {
    if covers(few_peers, case, field) { covers(more_peers, case, field) }
  } by {
    more_covers_more(few_peers, more_peers, field)
  }
}

// Some rules that are safe among all their cases are also safe among their sampled ones.
internal proof fn sample_stays_safe(
  secrets: Secrets,
  sample: [Case],
  cases: [Case],
  sampled: [Case],
  group: [Case],
) {
  require is_sample(sample, secrets, cases), every case in group { cases.has(case) }
  require every case in group {
    every each in sample {
      if each.rule == case.rule { sampled.has(each) }
    }
  }

  claim if combinations_are_safe(secrets, group.map(case => case.combination)) {
    combinations_are_safe(secrets, sampled.map(case => case.combination))
  }

  prove every field in secrets.fields {
    count_left(field, sampled) >= min(field.keep_plausible, count_left(field, group))
  } by {
    prove every case in group { covers(sampled, case, field) } by {
      more_covers_more(sample.filter(each => each.rule == case.rule), sampled, field)
    }

    if count_left(field, sampled) < field.keep_plausible {
      more_leaves_more(
        field,
        group.map(case => case.combination),
        sampled.map(case => case.combination),
      )
    }
  }
}
