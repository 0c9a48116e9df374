import ./app { App }
import ./detection { Detection, Trigger }
import ./made_up
import ./main { opened }
import ./scenes { Second, at, generated_rows, quick, scene }
import ./screens { type_into }
import ./sheets { Sheet, wave, wave_between }
import ./thresholds { Thresholds }

with main

// An event that's one station's trigger.
fn span(from: Int, to: Int, station: Size = 0) -> Event {
  (start, end) = (Moment.from_seconds(from), Moment.from_seconds(to))
  triggers: List<Trigger> = [Trigger { station, start, end, is_cut: false }]
  Event { start, declared: start, end, triggers: Frozen.of(triggers), deciding: 0 }
}

test "an event that only moves a little hasn't changed" {
  expect between([span(10, 20)], [span(9, 23)]).is_empty()
}

test "events that merely touch are lost and gained" {
  expect between([span(20, 30)], [span(10, 20)]) == [:gained(span(10, 20)), :lost(span(20, 30))]
}

test "a split one way is a merge the other way" {
  (one, three) = ([span(10, 40)], [span(10, 15), span(20, 25), span(30, 35)])
  expect between(one, three) == [:split(three[1], one[0]), :split(three[2], one[0])]
  expect between(three, one) == [:merged(three[1], one[0]), :merged(three[2], one[0])]
}

test "neighbors that overlap a little are both kept" {
  expect between([span(0, 10), span(10, 20)], [span(0, 5), span(9, 20)]).is_empty()
}

// A truck draws near from 4 s, and keeps both stations triggered through a quake at 8 s.
test "a truck that's lost and the quake that it hid are both listed" {
  readings = scene(["....23459....", "....23459...."])
  (low, high) = (quick, Thresholds { ..quick, trigger: 6.0 })
  [truck] = Detection.new(readings, low).events else panic("there's one event")
  [quake] = Detection.new(readings, high).events else panic("there's one event")
  expect truck.declared.seconds() == 4 and quake.declared.seconds() == 8
  expect between([truck], [quake]) == [:lost(truck), :gained(quake)]
  expect between([quake], [truck]) == [:gained(truck), :lost(quake)]
}

test "an event is paired with one that was declared with it, though another starts nearer" {
  slow = Event { ..span(0, 12), declared: Moment.from_seconds(9) }
  expect between([span(8, 14)], [slow, span(12, 14)]) == [:split(span(12, 14), span(8, 14))]
}

// The second event's nearest is the new one, which belongs more to the first.
test "a trigger is taken in by one at its station that's on as it begins, or begins within 2 s" {
  (station, start, end, is_taken_in) = each(
    (1, 11s, 20s + 1us, true),
    (1, 11s, 20s, false),
    (1, 20s, 21s, true),
    (1, 22s, 23s, true),
    (1, 22s + 1us, 23s, false),
    (2, 20s, 21s, false),
  )

  other = Trigger {
    station,
    start: Moment.epoch() + start,
    end: Moment.epoch() + end,
    is_cut: false,
  }

  whole = Event { ..span(10, 30), triggers: Frozen.of(span(10, 30).triggers.value + [other]) }
  piece = Event {
    ..span(20, 25, 3),
    triggers: Frozen.of(span(20, 25, 3).triggers.value + span(20, 25, 1).triggers.value),
  }

  two = [span(10, 15), piece]
  expect between(two, [whole]) == [if is_taken_in { :merged(piece, whole) } else { :lost(piece) }]
  expect between([whole], two) == [if is_taken_in { :split(piece, whole) } else { :gained(piece) }]
}

test "an event that coincides with another is merged into it, whatever their stations" {
  (whole, piece) = (span(10, 30), span(12, 14, 1))
  expect between([span(10, 11), piece], [whole]) == [:merged(piece, whole)]
}

fn in_made_up(before: Thresholds, after: Thresholds) -> List<Text> {
  readings = made_up.recording()
  found = between(Detection.new(readings, before).events, Detection.new(readings, after).events)
  found.map(change => "{change.kind().name} {change.event().start.seconds()}")
}

test "the made-up minutes show each kind of change" {
  expect in_made_up(Thresholds {}, Thresholds { trigger: 3.0 }) == ["gained 70"]
  expect in_made_up(Thresholds {}, Thresholds { window: 4s }) == ["lost 110"]
  expect in_made_up(Thresholds {}, Thresholds { window: 8s }) == ["merged 156"]
  expect in_made_up(Thresholds { window: 8s }, Thresholds {}) == ["split 156"]
}

type Small = Int where 1 <= it <= 3

test "the changes account for every event that came or went" (
  seconds: List<(Second, Second, Second)>,
  one: (Small, Small),
  other: (Small, Small),
) {
  readings = scene(generated_rows(seconds))
  events = [one, other].map(((window, needed)) => {
    limits = Thresholds { short: 500ms, long: 1s, window: 1s * window * window, needed }
    Detection.new(readings, limits).events
  })

  found = between(events[0], events[1])
  came = found.count(change => change is :gained(_) | :split(_, _))
  expect events[1].size == events[0].size + came - (found.size - came)
  if one == other { expect found.is_empty() }
}

// A quake at A, B and C from 54 s overlaps one from 60 s, which is felt at the stations
// `second_at`.
fn write_two_quakes(first_hertz: F64, second_hertz: F64, second_at: Str = "DEF") {
  Sheet { names: "A,B,C,D,E,F" }.write_each((name, time) => {
    first = if "ABC".contains(name) {
      wave_between(54.0, 62.0, 100.0, first_hertz, time)
    } else {
      0.0
    }

    second = if second_at.contains(name) {
      wave_between(60.0, 63.0, 100.0, second_hertz, time)
    } else {
      0.0
    }

    wave(10.0, 8.0, time) + wave(10.0, 1.0, time) + first + second
  })
}

fn changes_after(edit state: App, keys: Str) -> List<(Text, Moment)> {
  _ = type_into(edit state, keys)
  state.differences.value.map(change => (Text(change.kind().name), change.event().start))
}

test "a quake that a band removes is lost, and not merged into the next" {
  run_as_written()
  write_two_quakes(1.0, 8.0)
  var state = opened("post.csv")
  expect state.found().events.map(event => event.start) == [at(54.32), at(60.33)]
  expect changes_after(edit state, "7+++++") == [("lost", at(54.32))]
  for name in ["A", "B", "C"] {
    expect state.explanation.contains("\n{name}       peak 1.08×, but 8.41× without the band")
  }

  expect changes_after(edit state, "k-----") == [("gained", at(54.32))]
}

test "a quake that a band removes is lost even if its stations go on to trigger in the next" {
  run_as_written()
  write_two_quakes(1.0, 8.0, second_at: "ABCDEF")
  var state = opened("post.csv")
  expect changes_after(edit state, "7+++++") == [("lost", at(54.32))]
}

test "a quake that a band removes is lost, and not merged into the one before" {
  run_as_written()
  write_two_quakes(8.0, 1.0)
  var state = opened("post.csv")
  expect changes_after(edit state, "7+++++") == [("lost", at(60.32))]
  expect state.explanation.contains("this event is gone: no station triggered.")
  expect state.explanation.count("without the band") == 3
}

test "a quake whose triggers join an earlier event is merged" {
  run_as_written()
  write_two_quakes(1.0, 8.0)
  var state = opened("post.csv")
  expect changes_after(edit state, "5++++") == [("merged", at(60.33))]
}

test "a quake is merged if an earlier event's triggers stay on through it" {
  run_as_written()
  steps = [(60.0, 10.0), (61.0, 100.0), (66.0, 25.0), (67.0, 400.0)]
  Sheet {}.write(time => wave(steps.first_where(((end, _)) => time < end)?.1 else 10.0, 4.0, time))
  var state = opened("post.csv")
  expect changes_after(edit state, "2-------") == [("merged", at(66.18))]
}
