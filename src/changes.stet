// What became of the events when the thresholds changed.
//
// An event's counterpart in the other list is the nearest one that overlaps it in time. Two events
// that are each other's counterparts are the same event if they coincide. All others are listed:
// as part of their counterpart if that still has something of them, and otherwise as lost or
// gained.
import ./causes { slack }
import ./detection { Event, are_apart }

part proofs/changes

pub type Change =
  | gained(Event)
  | lost(Event)
  | split(piece: Event, whole: Event)   // A new event that used to be part of an old one.
  | merged(piece: Event, whole: Event)  // An old event that's now part of a new one.

// The event that came or went.
pub fn Change.event(self) -> Event {
  match self {
    :gained(event) | :lost(event) | :split(event, _) | :merged(event, _) => event
  }
}

// The analyst sees these by their names, and in this order.
pub type Kind = gained | lost | split | merged

pub fn Change.kind(self) -> Kind {
  match self {
    :gained(_) => :gained
    :lost(_) => :lost
    :split(_, _) => :split
    :merged(_, _) => :merged
  }
}

// What becomes of the same event if the thresholds change the other way.
fn Change.undone(self) -> Change {
  match self {
    :gained(event) => :lost(event)
    :lost(event) => :gained(event)
    :split(piece, whole) => :merged(piece, whole)
    :merged(piece, whole) => :split(piece, whole)
  }
}

spec fn overlap(a: Event, b: Event) -> Bool { a.start < b.end and b.start < a.end }

spec fn is_alone(event: Event, others: [Event]) -> Bool {
  every other in others { not overlap(event, other) }
}

// Whether they were detected at about the same time. Overlap doesn't show that, since a truck can
// keep the stations triggered through a later quake.
fn coincide(a: Event, b: Event) -> Bool {
  max(a.start, b.start) - min(a.declared, b.declared) <= slack
}

// Whether `whole` has a trigger that's on when one of the piece's began at the same station, or
// that begins just after.
fn took_in(whole: Event, piece: Event) -> Bool {
  piece.triggers.value.any(own => whole.triggers.value.any(other => {
    other.station == own.station and own.start < other.end and other.start - own.start <= slack
  }))
}

// Overlap doesn't show this either, since quakes at different stations can overlap.
fn lives_on_in(piece: Event, whole: Event) -> Bool {
  coincide(piece, whole) or took_in(whole, piece)
}

// Events that coincide are nearer than any that don't.
fn distance(a: Event, b: Event) -> (Bool, Duration) {
  (not coincide(a, b), (a.start - b.start).abs())
}

// Whether `found` is the event's counterpart. Of two that are equally near, it's the earlier.
spec fn is_counterpart(found: Event, event: Event, others: [Event]) -> Bool {
  others.has(found) and overlap(event, found) and every other in others {
    (near, far) = (distance(event, found), distance(event, other))
    not overlap(event, other) or near < far or (near == far and found.start <= other.start)
  }
}

// Whether one of `own` is still there in `others`.
spec fn is_paired(event: Event, own: [Event], others: [Event]) -> Bool {
  any other in others {
    is_counterpart(other, event, others)
      and is_counterpart(event, other, own)
      and coincide(event, other)
  }
}

// Whether one of `own` has nothing in its place in `others`, or has a different event there.
spec fn is_absent(event: Event, own: [Event], others: [Event]) -> Bool {
  is_alone(event, others) or any other in others {
    is_counterpart(other, event, others)
      and not coincide(event, other)
      and (is_counterpart(event, other, own) or not took_in(other, event))
  }
}

// Whether `piece`, which is one of `own`, lives on in a counterpart that belongs more to another of
// them.
spec fn is_piece_of(piece: Event, whole: Event, own: [Event], others: [Event]) -> Bool {
  own.has(piece)
    and is_counterpart(whole, piece, others)
    and not is_counterpart(piece, whole, own)
    and lives_on_in(piece, whole)
}

spec fn happened(change: Change, before: [Event], after: [Event]) -> Bool {
  match change {
    :lost(event) => before.has(event) and is_absent(event, before, after)
    :gained(event) => after.has(event) and is_absent(event, after, before)
    :merged(piece, whole) => is_piece_of(piece, whole, before, after)
    :split(piece, whole) => is_piece_of(piece, whole, after, before)
  }
}

spec fn went(change: Change) -> Bool { change is :lost(_) | :merged(_, _) }

fn counterpart(event: Event, others: [Event]) -> Event? {
  proved require event.start <= event.declared < event.end and are_apart(others)
  claim (result is none) == is_alone(event, others)
  claim every found: Event { (result == found) == is_counterpart(found, event, others) }

  // Only the events on either side of this one's start can be the nearest.
  next = others.partition_point(other => other.start <= event.start)
  var nearest: Event? = none
  if next > 0 and others[next - 1].end > event.start { nearest = others[next - 1] }
  if next < others.size and others[next].start < event.end {
    is_further =
      nearest is some(earlier) and distance(event, others[next]) >= distance(event, earlier)
    if not is_further { nearest = others[next] }
  }

  nearest
}

// Lists the changes in order of time.
pub fn between(before: [Event], after: [Event]) -> List<Change> {
  proved require are_apart(before) and are_apart(after)
  claim every change: Change { result.has(change) == happened(change, before, after) }

  // An event is lost or gained exactly when it's absent from the other list.
  claim every event in before { result.has(:lost(event)) == is_absent(event, before, after) }
  claim every event in after {
    result.has(:gained(event)) == is_absent(event, after, before)
  }

  // Nothing is listed twice, and the numbers add up.
  claim result.count(it => went(it)) == before.count(event => not is_paired(event, before, after))
  claim before.size - result.count(it => went(it)) == after.size - result.count(it => not went(it))

  gone = departures(before, after)
  came = arrivals(before, after)
  proof as_many_are_paired(before, after)
  proof as_many_are_paired(after, before)

  // One half has only its own kinds of change.
  prove gone.count(it => went(it)) == gone.size and gone.count(it => not went(it)) == 0

  // And so has the other.
  prove came.count(it => not went(it)) == came.size and came.count(it => went(it)) == 0
  in_time_order(gone, came)
}

// Rule 6. An event is listed exactly when it has no pair on the other side.
pub proof fn no_event_comes_or_goes_unlisted(before: [Event], after: [Event], event: Event) {
  require are_apart(before), are_apart(after)

  spec listed = between(before, after)
  claim if before.has(event) {
    is_paired(event, before, after) != any it in listed { went(it) and it.event() == event }
  }

  claim if after.has(event) {
    is_paired(event, after, before) != any it in listed { not went(it) and it.event() == event }
  }

  has_one_fate(event, before, after)
  has_one_fate(event, after, before)
  (newer, older) = (partner(event, after), partner(event, before))

  // These are the only four ways in which the event can be listed.
  prove happened(:lost(event), before, after) == listed.has(:lost(event))
  prove happened(:gained(event), before, after) == listed.has(:gained(event))
  prove happened(:merged(event, newer), before, after) == listed.has(:merged(event, newer))
  prove happened(:split(event, older), before, after) == listed.has(:split(event, older))
}

// Whether stations were coming to agree on one of `events` within 2 s of when they did on `event`.
spec fn is_detected_in(events: [Event], event: Event) -> Bool {
  any it in events {
    event.start - it.declared <= 2s and it.start - event.declared <= 2s
  }
}

// Rule 6, however events are paired. What isn't listed is detected with both sets of thresholds.
pub proof fn an_unlisted_event_is_still_there(before: [Event], after: [Event], event: Event) {
  require are_apart(before), are_apart(after), before.has(event) or after.has(event)
  require every change in between(before, after) { change.event() != event }
  claim if before.has(event) { is_detected_in(after, event) } else { is_detected_in(before, event) }

  no_event_comes_or_goes_unlisted(before, after, event)
}

// An event isn't called lost or gained if the other side detects one while it's being agreed on.
pub proof fn an_absent_event_is_not_detected(event: Event, own: [Event], others: [Event]) {
  require are_apart(own), are_apart(others), own.has(event), is_absent(event, own, others)
  claim every other in others { other.declared < event.start or event.declared < other.start }
}

// A merge takes two old events that share time with one new one, and a split is the reverse.
pub proof fn a_split_or_merge_takes_two(piece: Event, whole: Event, own: [Event], others: [Event]) {
  require is_piece_of(piece, whole, own, others)
  claim others.has(whole) and overlap(piece, whole)
  claim any other in own { other != piece and overlap(other, whole) }
}

// What's listed as merged or split is still there on the other side. It's detected at that time, or
// the event that it's said to be part of has one of its stations triggered within 2 s of when it
// did.
pub proof fn a_piece_is_still_there(before: [Event], after: [Event], piece: Event, whole: Event) {
  require are_apart(before), are_apart(after)
  require between(before, after).has(:merged(piece, whole))
    or between(before, after).has(:split(piece, whole))
  claim is_detected_in([whole], piece)
    or any own in piece.triggers.value, other in whole.triggers.value {
      own.station == other.station and own.start < other.end and other.start - own.start <= 2s
    }
}

// The events of `before` that are lost or merged.
fn departures(before: [Event], after: [Event]) -> List<Change> {
  proved require are_apart(before) and are_apart(after)
  claim every it: Change { result.has(it) == (went(it) and happened(it, before, after)) }
  claim result.size == before.count(event => not is_paired(event, before, after))

  var found = List<Change>()
  for at, event in before {
    invariant found.size == before[..at].count(it => not is_paired(it, before, after))
    invariant every it: Change {
      found.has(it) == (went(it) and happened(it, before, after) and before[..at].has(it.event()))
    }

    match counterpart(event, after) {
      none => found.push(:lost(event))
      some(whole) if counterpart(whole, before) != event and lives_on_in(event, whole) =>
        found.push(:merged(event, whole))
      some(other) => if not coincide(event, other) { found.push(:lost(event)) }
    }
  }

  found
}

// The events that came are those that would go if the change were undone.
fn arrivals(before: [Event], after: [Event]) -> List<Change> {
  proved require are_apart(before) and are_apart(after)
  claim every it: Change {
    result.has(it) == (not went(it) and happened(it, before, after))
  }

  claim result.size == after.count(event => not is_paired(event, after, before))

  undoing = departures(after, before)
  prove every it: Change {
    (not went(it) and happened(it, before, after)) == undoing.has(it.undone())
  }

  undoing.map(change => change.undone())
}

fn in_time_order(gone: List<Change>, came: List<Change>) -> List<Change> {
  claim every change: Change { result.has(change) == (gone.has(change) or came.has(change)) }
  claim is_permutation(result, gone + came)

  (gone + came).sorted_by(change => change.event().start)
}
