// Which of the analyst's marks names each event. Where marks overlap, that's a guess.
import ./detection { Detection, Event }
import ./marks { Mark }

// What the detector found, and the mark that names each of its events.
pub type Named {
  pub readonly detection: Frozen<Detection>,
  pub readonly names: Frozen<List<Mark?>>,
}

pub fn Named.new(take found: Frozen<Detection>, marked: [Mark]) -> Named {
  proved require are_in_order(marked)
  claim identical(result.detection, found)
  claim result.names.value == of_events(found.events, marked)

  names = Frozen.of(of_events(found.events, marked))
  Named { detection: found, names }
}

// The name of one of these events.
pub fn Named.name_of(self, event: Event) -> Mark? { @names.value[@detection.position_of(event)] }

pub spec fn are_in_order(marked: [Mark]) -> Bool {
  every a in 0..marked.size, b in a + 1..marked.size { marked[a].start <= marked[b].start }
}

spec fn can_name(name: Mark?, event: Event, marked: [Mark]) -> Bool {
  match name {
    some(mark) => marked.has(mark) and mark.matches(event)
    none => every mark in marked { not mark.matches(event) }
  }
}

// Whether one of the events that this mark matches is named by a quake mark.
spec fn has_a_quake(mark: Mark, events: [Event], names: [Mark?]) -> Bool {
  any at in 0..min(events.size, names.size) {
    mark.matches(events[at]) and names[at]?.kind == :quake
  }
}

// Marks that haven't named an event yet come first, then quakes that match no later event, and then
// the one that starts first.
pub fn of_events(events: [Event], marked: [Mark]) -> List<Mark?> {
  proved require detection.are_apart(events) and are_in_order(marked)
  claim result.size == events.size

  // An event is named by a mark that matches it, if there's any.
  claim every at, event in events { can_name(result[at], event, marked) }

  // A quake that's caught is never left with only events that are named as noise.
  claim every mark in marked, event in events {
    if mark.kind is :quake and mark.matches(event) { has_a_quake(mark, events, result) }
  }

  var names = List<Mark?>(), has_named = List.filled(marked.size, false)

  // The marks before `next` have begun, and `matching` has those of them that haven't ended.
  var matching = List<Size>(), next = 0
  for at, event in events {
    invariant names.size == at and has_named.size == marked.size and 0 <= next <= marked.size
    invariant every index in matching { index < next }
    invariant every index, mark in marked {
      if mark.kind is :quake and has_named[index] { has_a_quake(mark, events, names) }
    }

    // A quake mark is only passed over while it has another event to come.
    invariant every mark in marked, done in 0..at {
      if mark.kind is :quake and mark.matches(events[done]) {
        has_a_quake(mark, events, names) or (at < events.size and mark.matches(events[at]))
      }
    }

    while next < marked.size and marked[next].judged_from() <= event.declared {
      invariant 0 <= next <= marked.size and every index in matching { index < next }
      invariant every index in 0..next { marked[index].judged_from() <= event.declared }
      invariant every index in 0..next { matching.has(index) or marked[index].end < event.start }

      matching.push(next)
      next += 1
    }

    matching.retain(index => event.start <= marked[index].end)

    // So `matching` now has just the marks that match this event.
    prove every index, mark in marked { matching.has(index) == mark.matches(event) }
    winner = matching.min_by(index => {
      can_wait = marked[index].kind is :noise
        or (at + 1 < events.size and marked[index].matches(events[at + 1]))
      (has_named[index], can_wait, index)
    })

    if winner is some(index) { has_named[index] = true }
    names.push(winner.map(index => marked[index]))
  }

  names
}
