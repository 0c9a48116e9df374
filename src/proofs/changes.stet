part of changes

spec fn partner(event: Event, others: [Event]) -> Event {
  others.first_where(other => is_counterpart(other, event, others)) else event
}

proof fn has_one_counterpart(event: Event, others: [Event]) {
  require are_apart(others)
  claim every other in others {
    if is_counterpart(other, event, others) { partner(event, others) == other }
  }
}

proof fn has_one_fate(event: Event, own: [Event], others: [Event]) {
  require are_apart(own), are_apart(others)
  claim if own.has(event) {
    is_paired(event, own, others)
      != (is_absent(event, own, others) or is_piece_of(event, partner(event, others), own, others))
  }

  claim every whole: Event {
    if is_piece_of(event, whole, own, others) { whole == partner(event, others) }
  }
}

// No two events are paired with the same one.
proof fn as_many_are_paired(own: [Event], others: [Event]) {
  require are_apart(own), are_apart(others)
  claim own.count(it => is_paired(it, own, others))
    <= others.count(it => is_paired(it, others, own))

  mine = own.filter(it => is_paired(it, own, others))
  theirs = others.filter(it => is_paired(it, others, own))
  prove every it in mine {
    theirs.has(partner(it, others)) and partner(partner(it, others), own) == it
  } by {
    has_one_counterpart(it, others)
    has_one_counterpart(partner(it, others), own)
  }

  prove mine.all_distinct(it => it)
  pigeonhole(mine, it => partner(it, others), theirs)
}
