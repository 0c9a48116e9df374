import ./bands { Band }
import ./model
import ./posts
import ./scenes { Second, at, generated_rows, quick, scene }
import ./thresholds { Thresholds }

fn cause(rows: [Str], from: F64, to: F64) -> Cause {
  of_no_event(Detection.new(scene(rows), quick), at(from), at(to))
}

fn finding(row: Str, from: F64, to: F64) -> Finding {
  readings = scene([row])
  at_station(readings, Detection.new(readings, quick), 0, at(from), at(to))
}

test "one station that triggers twice is too few" {
  expect cause(["....4...4...", "............"], 3.0, 11.0) == :too_few(1)
}

test "stations that are too far apart are timed by their closest triggers" {
  expect cause(["....4...4.....", "...........4.."], 3.0, 13.0) == :too_far_apart(3s)
}

test "a trigger that an earlier event took is put down to that event" {
  expect cause(["....4....", "....4....", "......4.."], 5.5, 8.0) == :joined(0)
}

// Three stations make an event at 4 s, which the fourth joins at 6 s. Only the first triggers at 8
// s.
test "a straggler from an earlier event isn't blamed when too few stations triggered anyway" {
  readings = scene(["....4...6...", "....4.......", "....4.......", "......4....."])
  found = Detection.new(readings, Thresholds { ..quick, needed: 3 })
  expect of_no_event(found, at(6.0), at(10.0)) == :too_few(2)
}

test "each reason for a station's silence is told apart" {
  expect finding(".....4....", 4.0, 8.0) is :triggered(_)
  expect finding("....23456.", 5.5, 8.0) is :still_triggered(_, :throughout)
  expect finding(".....4....", 5.5, 8.0) is :masked(peak) and peak <= 1.5
  expect finding(".....1....", 4.0, 8.0) is :too_weak(peak) and 1.9 < peak < 2.1
  expect finding("....1122334455", 3.5, 13.0) is :too_slow(_)
  expect finding("....5.3...", 5.5, 8.0) is :masked(_)
  expect finding("......  ..", 4.0, 9.0) is :deaf(:gap, some(_))
  expect finding("...      .", 4.0, 8.0) == :deaf(:gap, none)
  expect finding("...  4....", 5.5, 7.0) == :deaf(:warming_up, none)
}

test "the reason given for no event is true" (
  seconds: List<(Second, Second, Second)>,
  start: u8,
  length: u8,
) {
  rows = generated_rows(seconds)
  readings = scene(rows)
  found = Detection.new(readings, quick)
  first = Int(start) % rows[0].size
  last = min(first + length % 8, rows[0].size - 1)
  (from, to) = (at(F64(first)), at(F64(last) + 0.9))
  if event_during(found, from, to) is not none { return }

  match of_no_event(found, from, to) {
    :joined(event) => expect found.events[event].declared < from
    :too_far_apart(spread) => expect spread > quick.window
    :too_few(count) => expect count < quick.needed
  }

  for index, row in rows {
    if at_station(readings, found, index, from, to) is :too_weak(peak)
        | :too_slow(peak)
        | :masked(peak) {
      expect peak < 3.5001 and not row[first..last + 1].contains(" ")
    }
  }
}

// Each number is a second in which a station is shaken. They're close, so that events crowd.
type Shaken = Int where 3 <= it < 13

test "an earlier event is blamed only if it took every trigger, or enough to cost an event" (
  shaken: [(Shaken, Shaken); 4],
) {
  rows = shaken.map(((one, other)) => {
    List
      .filled_by(13, second => if second == one or second == other {
        "{second / 2 + 2}"
      } else {
        "."
      })
      .join("")
  })

  limits = Thresholds { ..quick, long: 1s, needed: 3 }
  found = Detection.new(scene(rows.map(row => row[..])), limits)
  for second in 3..13 {
    (from, to) = (at(F64(second)), at(F64(second + 4)))
    if event_during(found, from, to) is not none { continue }
    here = found.triggers.filter(it => from <= it.start <= to)
    taken = here.filter(
      it => found.events.any(event => event.start <= it.start <= event.start + limits.window)
    )
    is_to_blame =
      not taken.is_empty() and (taken == here or not model.events(here, limits).is_empty())
    match of_no_event(found, from, to) {
      :joined(event) =>
        expect is_to_blame and taken[0].start - found.events[event].start <= limits.window
      :too_far_apart(spread) => expect not is_to_blame and spread > limits.window
      :too_few(count) =>
        expect not is_to_blame and count == Set.of(here.map(it => it.station)).size < limits.needed
    }
  }
}

test "an untidy station is called weak only if it heard everything, and was weak" (seed: u64) {
  post = posts.post(seed, has_band: each(false, true))
  readings = post.recording()
  (found, triggers) = (Detection.new(readings, post.limits), model.triggers(post))
  runs = post.logs.map(log => model.runs(log, post.limits))
  for at, from in post.moments(seed, 20) {
    to = from + 2s + 1s * (at % 3)
    hearings = runs.map(own => model.hearing(own, from, to))
    began = Set.of(triggers.filter(it => from <= it.start <= to).map(it => it.station))
    var could_hear = if began.size < post.limits.needed { copy began } else { Set<Size>() }
    for index, hearing in hearings {
      if hearing is :throughout { could_hear.add(index) }
    }

    expect deaf_count(readings, found, from, to) == hearings.size - could_hear.size
    for index, hearing in hearings {
      during = triggers.filter(it => it.station == index and it.start <= to and from < it.end)
      is_free = during.all(it => it.start < from and it.end <= from + 2s)
      match at_station(readings, found, index, from, to) {
        :triggered(trigger) => expect during.first_where(it => it.start >= from) == trigger
        :still_triggered(trigger, reason) =>
          expect during == [trigger] and trigger.start < from and not is_free and reason == hearing
        :deaf(reason, _) => expect is_free and hearing == :deaf(reason)
        :too_weak(peak) | :too_slow(peak) | :masked(peak) | :filtered_out(peak, _) => {
          expect is_free and hearing is :throughout
          expect peak < post.limits.trigger_as_float() + 0.0001
        }
      }
    }
  }
}

test "the band is blamed exactly when the plain model's peak without it is above the trigger" (
  seed: u64,
) {
  post = posts.post(seed, has_band: true)
  readings = post.recording()
  (found, trigger) = (Detection.new(readings, post.limits), post.limits.trigger_as_float())
  for index, log in post.logs {
    unfiltered = model.runs(log, Thresholds { ..post.limits, band: Band {} })
    for from in post.moments(seed, 20) {
      earlier = found.by_station[index].first_where(it => it.start < from < it.end)
      expected = model.peak(unfiltered, earlier?.end else from, from + 3s)
      match at_station(readings, found, index, from, from + 3s) {
        :filtered_out(_, peak) =>
          expect expected > trigger and (1.0 / peak - 1.0 / expected).abs() < 1e-12
        :too_weak(_) | :too_slow(_) | :masked(_) => expect expected <= trigger
        :triggered(_) | :still_triggered(_, _) | :deaf(_, _) => {}
      }
    }
  }
}
