// What became of the events when the thresholds changed.
//
// An event's counterpart in the other list is the one that overlaps it in time and starts nearest
// to it. Two events that are each other's counterparts are the same event. All others are listed.
import ./detection { Event }

pub type Change =
  | gained(Event)
  | lost(Event)
  | split(piece: Event, whole: Event)   // A new event that used to be part of an old one.
  | merged(piece: Event, whole: Event)  // An old event that's now part of a new one.

// The event that came or went.
pub fn Change.event(self) -> Event {
  match self {
    :gained(event) | :lost(event) | :split(event, _) | :merged(event, _) => event
  }
}

pub fn Change.word(self) -> Str {
  match self {
    :gained(_) => "gained"
    :lost(_) => "lost"
    :split(_, _) => "split"
    :merged(_, _) => "merged"
  }
}

fn is_in_order(events: [Event]) -> Bool {
  events.all(event => event.start < event.end)
    and every i in 1..events.size { events[i - 1].end <= events[i].start }
}

spec fn overlap(a: Event, b: Event) -> Bool { a.start < b.end and b.start < a.end }

spec fn is_alone(event: Event, others: [Event]) -> Bool {
  every other in others { not overlap(event, other) }
}

spec fn are_apart(events: [Event]) -> Bool {
  (every event in events { event.start < event.end })
    and every i in 0..events.size, j in i + 1..events.size { events[i].end <= events[j].start }
}

fn counterpart(event: Event, others: [Event]) -> Event? {
  proved require event.start < event.end and are_apart(others)
  claim (result is none) == is_alone(event, others)
  claim if result is some(found) { others.has(found) and overlap(event, found) }

  // Only the events on either side of this one's start can be the nearest.
  next = others.partition_point(other => other.start <= event.start)
  var nearest: Event? = none
  if next > 0 and others[next - 1].end > event.start { nearest = others[next - 1] }
  if next < others.size and others[next].start < event.end {
    is_further =
      nearest is some(earlier) and others[next].start - event.start >= event.start - earlier.start
    if not is_further { nearest = others[next] }
  }

  nearest
}

// Lists the changes in order of time.
pub fn between(before: [Event], after: [Event]) -> List<Change> {
  require is_in_order(before), is_in_order(after)

  // An event is lost or gained exactly when the other list has nothing at that time.
  claim every event in before { result.has(:lost(event)) == is_alone(event, after) }
  claim every event in after { result.has(:gained(event)) == is_alone(event, before) }

  in_time_order(departures(before, after), arrivals(before, after))
}

fn departures(before: [Event], after: [Event]) -> List<Change> {
  proved require are_apart(before) and are_apart(after)
  claim every change in result { change is :lost(_) | :merged(_, _) }
  claim every change in result {
    if change is :lost(event) { is_alone(event, after) }
  }

  claim every event in before {
    if is_alone(event, after) { result.has(:lost(event)) }
  }

  var found = List<Change>()
  for event in before {
    match counterpart(event, after) {
      none => found.push(:lost(event))
      some(whole) => if counterpart(whole, before) != event { found.push(:merged(event, whole)) }
    }
  }

  found
}

fn arrivals(before: [Event], after: [Event]) -> List<Change> {
  proved require are_apart(before) and are_apart(after)
  claim every change in result { change is :gained(_) | :split(_, _) }
  claim every change in result {
    if change is :gained(event) { is_alone(event, before) }
  }

  claim every event in after {
    if is_alone(event, before) { result.has(:gained(event)) }
  }

  var found = List<Change>()
  for event in after {
    match counterpart(event, before) {
      none => found.push(:gained(event))
      some(whole) => if counterpart(whole, after) != event { found.push(:split(event, whole)) }
    }
  }

  found
}

fn in_time_order(went: List<Change>, came: List<Change>) -> List<Change> {
  claim every change: Change { result.has(change) == (went.has(change) or came.has(change)) }

  (went + came).sorted_by(change => change.event().start)
}
