import ./main { opened, opened_with_marks }
import ./posts
import ./scenes { at, quick, scene }
import ./screens { type_into }
import ./sheets { Sheet, mark_quake_and_truck, quake, wave, write_marks }
import ./thresholds { Thresholds }

with main

fn why_not(rows: [Str], from: F64, to: F64) -> Text {
  readings = scene(rows)
  no_event(readings, Detection.new(readings, quick), at(from), at(to))
}

test "a gap, and the warming up after one, are put as such and not as weak shaking" {
  expect why_not(["...      .", "...  4....", ".........."], 5.5, 7.0) == """
    no station triggered, and 2 couldn't hear.
    S0      GAP in the readings
    S1      warming up
    S2      peak 1.00×, not above 3.5×
    """
}

// The mark is from 7.5 s, and each station's trigger is over by then.
test "a station isn't called still triggered at a mark if it was released or in a gap" {
  lines = why_not([".....4......", ".....4      "], 5.5, 10.0).lines().map(line => Text(line))
  expect lines[1].ends_with("just after another trigger")
  expect lines[2] == "S1      GAP in the readings"
}

test "a station that's still triggered at a mark doesn't hide a gap in it" {
  expect why_not(["....2345    "], 5.5, 10.0).ends_with("from 00:00:04.40, then a GAP")
}

test "a trigger that a gap cut off isn't said to have ended, and a repeat is pointed out" {
  readings = scene(["....46  ....", ".....4......"])
  expect event(readings, Detection.new(readings, quick), 0).contains("S0      +0s, readings stop")

  twice = scene(["....4...6...", "........4..."])
  found = Detection.new(twice, Thresholds { ..quick, window: 5s })
  expect event(twice, found, 0).lines().map(line => line.ends_with(", a repeat"))
    == [false, false, true, false]
}

test "an event that gave way to another is explained by its own triggers" {
  readings = scene([".....23459...", ".....23459..."])
  low = Detection.new(readings, quick)
  high = Detection.new(readings, Thresholds { ..quick, trigger: 6.0 })
  [truck, quake] = changes.between(low.events, high.events)
      .map(it => change(readings, it, low, high))
    else panic("both are listed")
  expect truck.contains("this event is gone: no station triggered.")
  expect quake.contains("this event is new. Before, no station triggered.")
  expect quake.contains("S0      still triggered from 00:00:05.40")
}

fn says_it_was_deaf(line: Str) -> Bool {
  ["GAP", "warming up", "too few readings"].any(reason => line.contains(reason))
}

test "when too few triggered, just the stations whose lines say so couldn't hear" (seed: u64) {
  post = posts.post(seed, has_band: each(false, true))
  (readings, count) = (post.recording(), post.logs.size)
  for needed in 2..=count {
    found = Detection.new(readings, Thresholds { ..post.limits, needed })
    for step, start in post.moments(seed, 12) {
      it = Mark { start, end: start + 1s * (step % 4), kind: :quake, note: "" }
      text = mark(readings, found, it)
      if text.count("triggered at") >= needed or text.starts_with("Caught.") { continue }

      deaf = text.lines()[1..].count(line => says_it_was_deaf(line))
      expect text.starts_with(if count - deaf < needed { "Too little data:" } else { "Missed:" })
      if deaf == 0 {
        expect not text.contains("couldn't hear")
      } else {
        expect text.lines()[0].ends_with(", and {deaf} couldn't hear.")
      }
    }
  }
}

// A and B trigger on the quake, and C falls short. These stations are blank just after.
fn write_weak_at_c(blank: Str) {
  mark_quake_and_truck()
  Sheet {}.write_each((name, time) => {
    if blank.contains(name) and 62.0 <= time < 62.5 { return none }
    if name == "C" and 60.0 <= time < 63.0 { wave(33.0, 4.0, time) } else { quake(time) }
  })
}

test "stations that triggered before their gap aren't blamed for a weak one" {
  run_as_written()
  write_weak_at_c(blank: "AB")
  var state = opened_with_marks()
  expect state.explanation.starts_with("Missed: only 2 of the 3 stations needed triggered.\n")
  expect state.explanation.ends_with("C       peak 3.29×, not above 3.5×")
  expect type_into(edit state, "").contains("00:01:00 MISSED")

  _ = type_into(edit state, "---")
  expect state.count(:changes) == 1
  expect state.explanation.contains("Before, only 2 of the 3 stations needed triggered.\n")
}

test "a weak station with a gap of its own is the only one that couldn't hear" {
  run_as_written()
  write_weak_at_c(blank: "ABC")
  expect opened_with_marks().explanation
    .starts_with("Too little data: only 2 of the 3 stations needed triggered, and 1 couldn't hear.")
}

test "if enough stations triggered, but too far apart, their gaps still count" {
  run_as_written()
  Sheet {}.write_each((name, time) => {
    if name == "C" {
      return wave(if 70.0 <= time < 73.0 { 100.0 } else { 10.0 }, 4.0, time)
    }

    if 62.0 <= time < 62.5 { none } else { quake(time) }
  })

  write_marks("60,73,quake,")
  expect opened_with_marks().explanation.starts_with(
    "Too little data: 3 stations took 10s to trigger, over the 5s window, and 2 couldn't hear."
  )
}

test "an event says so if one station is enough, and an empty list says that it's empty" {
  run_as_written()
  Sheet {}.write(time => quake(time))
  var state = opened("post.csv --need 1")
  expect state.explanation.starts_with("Event 1 at 00:01:00.29: one station is enough.")
  _ = type_into(edit state, "\t\t")
  expect state.explanation == "There are no marks. Press m to mark a quake here, or n for noise."
  expect opened("post.csv --trigger 100").explanation == "The detector found no events."
}
