// Puts what the detector did into words. Each report is a summary and then lines of detail.
import ./causes { Finding }
import ./changes { Change }
import ./detection { Detection, Event }
import ./marks { Mark }
import ./recording { Recording }
import ./thresholds { Knob, Thresholds }
import ./times

// An item of one of the lists, or a list that's empty.
pub type Subject = mark(Mark) | event(Size) | change(Change) | no_marks | no_events | no_changes

// Changes are measured from `baseline`. This reads all of the readings that the subject covers.
pub fn about(subject: Subject, readings: Recording, baseline: Detection, found: Detection) -> Text {
  match subject {
    :mark(it) => mark(readings, found, it)
    :event(index) => event(readings, found, index)
    :change(it) => change(readings, it, baseline, found)
    :no_marks => "There are no marks. Press m to mark a quake here, or n for noise."
    :no_events => "The detector found no events."
    :no_changes => no_changes(baseline.limits, found.limits)
  }
}

fn station_line(readings: Recording, index: Size, text: Str) -> Text {
  "\n{readings.stations[index].name.pad_end(7)} {text}"
}

fn event(readings: Recording, found: Detection, index: Size) -> Text {
  it = found.events[index]
  var text = "Event {index + 1} at {times.clock(it.declared)}: "
  text.add(agreement(found, index))
  for at, trigger in it.triggers.value {
    var line = "+{times.seconds(trigger.start - it.start)}, "
    line.add(if trigger.is_cut { "readings stop after " } else { "on for " })
    line.add(times.seconds(trigger.end - trigger.start))
    if at == it.deciding { line.add(", decided it") }
    if it.triggers.value[..at].any(earlier => earlier.station == trigger.station) {
      line.add(", a repeat")
    }

    text.add(station_line(readings, trigger.station, line))
  }

  text
}

fn agreement(found: Detection, index: Size) -> Text {
  it = found.events[index]
  if found.limits.needed == 1 { return "one station is enough." }
  "{found.limits.needed} stations triggered in {times.seconds(it.declared - it.start)}, "
    + "inside the {found.limits.text(:window)} window."
}

fn mark(readings: Recording, found: Detection, it: Mark) -> Text {
  opening = match it.verdict(readings, found) {
    :caught => "Caught."
    :counted => "Noise counted."
    :missed => "Missed:"
    :ignored => "Rightly ignored:"
    :unheard => "Too little data:"
  }

  match causes.event_during(found, it.judged_from(), it.end) {
    some(index) => "{opening} {event(readings, found, index)}"
    none => "{opening} {no_event(readings, found, it.judged_from(), it.end)}"
  }
}

fn changed_knobs(before: Thresholds, after: Thresholds) -> Text {
  Knob.all
    .filter(knob => before.text(knob) != after.text(knob))
    .map(knob => "{knob.title} {before.text(knob)} → {after.text(knob)}")
    .join(", ")
}

fn no_changes(before: Thresholds, after: Thresholds) -> Text {
  if before != after {
    return "With {changed_knobs(before, after)}, the events are the same."
  }

  "Choose a threshold with 1 to 8 and change it with + or -, to see the events that are gained, "
    + "lost, split or merged."
}

fn change(readings: Recording, it: Change, before: Detection, after: Detection) -> Text {
  outcome = match it {
    :gained(_) => "this event is new. Before, {absence(readings, before, it.event())}"
    :lost(_) => "this event is gone: {absence(readings, after, it.event())}"
    :split(_, whole) => "this is split off the event that began at {times.clock(whole.start)}."
    :merged(_, whole) => "this is merged into the event at {times.clock(whole.start)}."
  }

  "With {changed_knobs(before.limits, after.limits)}, {outcome}"
}

// Why `found` lacks this event. A later one that took its place is no part of the reason.
fn absence(readings: Recording, found: Detection, it: Event) -> Text {
  next = found.events.get(found.declared_by(it.start))
  no_event(readings, found, it.start - causes.slack, min(it.end, next?.start else it.end) - 1us)
}

fn no_event(readings: Recording, found: Detection, from: Moment, to: Moment) -> Text {
  limits = found.limits
  var text = match causes.of_no_event(found, from, to) {
    :joined(index) => "triggers here joined the event at {times.clock(found.events[index].start)}"
    :too_far_apart(spread) => "{limits.needed} stations took {times.seconds(spread)} to trigger, "
      + "over the {limits.text(:window)} window"
    :too_few(0) => "no station triggered"
    :too_few(count) => "only {count} of the {limits.needed} stations needed triggered"
  }

  deaf = causes.deaf_count(readings, found, from, to)
  text.add(if deaf > 0 { ", and {deaf} couldn't hear." } else { "." })
  for index in 0..readings.stations.size {
    finding = causes.at_station(readings, found, index, from, to)
    text.add(station_line(readings, index, describe(finding, limits)))
  }

  text
}

fn describe(finding: Finding, limits: Thresholds) -> Text {
  match finding {
    :triggered(trigger) => "triggered at {times.clock(trigger.start)}"
    :still_triggered(trigger, hearing) => "still triggered from {times.clock(trigger.start)}"
      + if hearing is :deaf(:gap) { ", then a GAP" } else { "" }
    :deaf(deafness, peak_if_any) => {
      reason = match deafness {
        :gap => "GAP in the readings"
        :out_of_band => "too few readings a second for the band"
        :warming_up => "warming up"
      }

      if peak_if_any is some(peak) { "{reason}, else peak {ratio(peak)}" } else { Text(reason) }
    }
    :filtered_out(peak, whole) => "peak {ratio(peak)}, but {ratio(whole)} without the band"
    :too_slow(peak) => "peak {ratio(peak)}, long average rose with it"
    :masked(peak) => "peak {ratio(peak)}, just after another trigger"
    :too_weak(peak) => "peak {ratio(peak)}, not above {limits.text(:trigger)}"
  }
}

fn ratio(value: F64) -> Text { "{value.to_fixed(2)}×" }
