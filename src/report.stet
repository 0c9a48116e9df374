// Puts what the detector did into words. Each report is a summary and then lines of detail.
import ./changes { Change }
import ./detection { Detection }
import ./recording { Recording }
import ./thresholds { Knob, Thresholds }
import ./times

fn station_line(readings: Recording, index: Size, text: Str) -> Text {
  "\n{readings.stations[index].name.pad_end(7)} {text}"
}

pub fn event(readings: Recording, found: Detection, index: Size) -> Text {
  (it, group) = (found.events[index], found.grouping.groups[index])
  var text = "Event {index + 1} was declared at {times.clock(it.declared)}: "
  text.add(agreement(found, index))
  for at in group.first..group.end {
    trigger = found.triggers[at]
    var line = "+{times.seconds(trigger.start - it.start)}, "
    line.add(if trigger.is_cut { "readings stop after " } else { "on for " })
    line.add(times.seconds(trigger.end - trigger.start))
    if at == group.deciding { line.add(", decided it") }
    if found.triggers[group.first..at].any(earlier => earlier.station == trigger.station) {
      line.add(", a repeat")
    }

    text.add(station_line(readings, trigger.station, line))
  }

  text
}

fn agreement(found: Detection, index: Size) -> Text {
  it = found.events[index]
  if found.limits.stations == 1 { return "one station is enough." }
  "{found.limits.stations} stations triggered in {times.seconds(it.declared - it.start)}, "
    + "inside the {times.seconds(found.limits.window)} window."
}

fn changed_knobs(before: Thresholds, after: Thresholds) -> Text {
  Knob.all
    .filter(knob => before.text(knob) != after.text(knob))
    .map(knob => "{knob.title} {before.text(knob)} → {after.text(knob)}")
    .join(", ")
}

pub fn no_changes(before: Thresholds, after: Thresholds) -> Text {
  if before != after {
    return "With {changed_knobs(before, after)}, the events are the same."
  }

  "Choose a threshold with 1 to 6 and change it with + or -, to see the events that are gained, "
    + "lost, split or merged."
}

pub fn change(it: Change, before: Thresholds, after: Thresholds) -> Text {
  outcome = match it {
    :gained(_) => "this event is new"
    :lost(_) => "this event is gone"
    :split(_, whole) => "this is split off the event that began at {times.clock(whole.start)}"
    :merged(_, whole) => "this is merged into the event at {times.clock(whole.start)}"
  }

  "With {changed_knobs(before, after)}, {outcome}."
}
