import random
import ./bands { Band }
import ./made_up
import ./model
import ./posts
import ./scenes { Second, at, generated_rows, quick, scene }
import ./station { billionths }

test "the made-up minutes have four events at the usual thresholds" {
  found = Detection.new(made_up.recording(), Thresholds {})
  expect found.events.map(event => event.start.seconds()) == [25, 110, 150, 156]
  expect found.events.map(event => event.triggers.value.size) == [5, 3, 4, 4]
}

test "an event starts with its first trigger, and is declared at the deciding one" {
  found = Detection.new(scene([".....4.....", "......4...."]), quick)

  // The second station's ratio is about 100 / 62 at 7.1 s, and 70 / 70 at 7.2 s.
  expect found.events == [
    Event {
      start: at(5.0),
      declared: at(6.0),
      end: at(7.2),
      triggers: Frozen.of(found.triggers),
      deciding: 1,
    },
  ]
}

test "coming back from a gap or from filler isn't a trigger" {
  row = each("....      ......", "....======......", "....      444444")
  expect Detection.new(scene([row, row]), quick).triggers.is_empty()
}

// A calm station that rests at 5000 counts, with `filler` in place of its readings from 4 s to 8 s.
// When it comes back, it rests at -3000.
fn filled_with(filler: Int) -> Recording {
  var source = Station.new("A")
  for step in 0..140 {
    calm = (if step < 40 { 5000 } else { -3000 }) + step % 2 * 20
    source.add(at(0.0) + 100ms * step, (if 40 <= step < 80 { filler } else { calm }) * billionths)
  }

  Recording { title: "", stations: [source], start: at(0.0), end: at(13.9) }
}

test "filler far from the resting level is a gap too, and only the jump into it triggers" {
  readings = filled_with(each(0, -2_147_483_648))
  found = Detection.new(readings, quick)
  expect found.triggers.map(trigger => trigger.start) == [at(4.0)]
  expect found.status(readings, 0, at(5.0)) is :no_data
  expect found.status(readings, 0, at(8.0)) is :no_data
  expect found.status(readings, 0, at(10.5)) is :listening(sums) and sums.long() < 20.0
}

// A station at 100 readings a second, whose offset drifts. It's shaken from 100 s.
fn drifting(count_size: Int) -> Recording {
  var source = Station.new("A")
  for step in 0..10_300 {
    shaking = (if step < 10_000 { 15 } else { 90 }) * (step % 2 * 2 - 1)
    source.add(at(0.0) + 10ms * step, (500 + step / 100 + shaking) * count_size)
  }

  Recording { title: "", stations: [source], start: at(0.0), end: at(103.0) }
}

test "a quake is caught in metres a second, as it is in nanometres a second" {
  found = Detection.new(drifting(each(billionths, 1)), Thresholds {})
  expect found.triggers.map(trigger => trigger.start.seconds()) == [100]
}

// A drifting station at 40 readings a second, whose times are rounded to 0.01 s. It's shaken at 60
// s.
fn drifting_with_rounded_times(first_row: Int) -> Recording {
  var source = Station.new("A")
  for step in first_row..2500 {
    shaking = (if 2400 <= step < 2440 { 40 } else { 5 }) * (1 - step % 2 * 2)
    source.add(at(0.0) + 10ms * ((step * 25 + 5) / 10), (step / 4 + shaking) * billionths)
  }

  Recording { title: "", stations: [source], start: at(0.0), end: at(62.5) }
}

test "a drifting station triggers at the same time, whichever row its file starts at" {
  found = Detection.new(drifting_with_rounded_times(each(0, 1)), Thresholds {})
  expect found.triggers.map(trigger => trigger.start) == [at(60.83)]
}

// The jitter is too small to make a gap, whichever spacing comes first.
test "dropping a jittery station's first rows changes no average half a minute later" (
  seed: u64,
  dropped: u8,
) {
  var rng = random.new(seed), whole = Station.new("A"), cut = Station.new("A")
  (interval, drift) = (20ms + 1ms * rng.below(60), rng.below(5))
  for step in 0..40s / interval {
    time = at(0.0) + interval * step + interval * rng.below(20) / 100
    value = (step * drift + rng.below(40)) * billionths
    whole.add(time, value)
    if step > dropped % 10 { cut.add(time, value) }
  }

  readings = Recording { title: "", stations: [whole, cut], start: at(0.0), end: at(40.0) }
  found = Detection.new(readings, quick)
  :listening(mine) = found.status(readings, 0, at(39.0)) else panic("it's calm")
  :listening(theirs) = found.status(readings, 1, at(39.0)) else panic("it's calm")

  // The resting levels may still differ in the last place that's kept.
  expect (mine.short() - theirs.short()).abs() < 1e-8 and (mine.long() - theirs.long()).abs() < 1e-8
}

test "a station has no averages in a gap, or until they've filled again" {
  readings = scene(["....  ......"])
  found = Detection.new(readings, quick)
  expect found.status(readings, 0, at(3.9)) is :listening(_)
  expect found.status(readings, 0, at(4.1)) is :no_data
  expect found.status(readings, 0, at(8.4)) == :warming_up(100ms)
  expect found.status(readings, 0, at(8.5)) is :listening(_)
}

test "a trigger that runs into a gap is cut, and not released" {
  found = Detection.new(scene(["....4  ....", "....4......"]), quick)
  expect found.triggers.map(trigger => trigger.is_cut) == [true, false]
}

// A station at one reading a second is shaken at 5 s. It then sends calm readings at 100 a second
// until 5.4 s, and stops.
fn speeding_up() -> Recording {
  var source = Station.new("A")
  for second, counts in [0, 10, -10, 10, -10, 500] {
    source.add(Moment.from_seconds(second), counts * billionths)
  }

  for step in 1..=40 { source.add(at(5.0) + 10ms * step, step % 2 * billionths) }
  Recording { title: "", stations: [source], start: at(0.0), end: at(6.0) }
}

test "a change of rate ends a trigger, and doesn't hide the gap that follows" {
  readings = speeding_up()
  found = Detection.new(readings, Thresholds { short: 100ms, long: 100ms })
  expect found.hearing(readings, 0, at(4.0), at(5.9)) is :deaf(:gap)
  expect found.status(readings, 0, at(5.3)) is :listening(_)
  expect found.triggers == [Trigger { station: 0, start: at(5.0), end: at(5.01), is_cut: true }]
  expect readings.stations[0].stretches_during(at(5.5), at(6.0)).is_empty()
}

test "the window fills, holds its event, and closes" {
  found = Detection.new(scene([".....4.....", "......4...."]), quick)
  expect found.agreement(at(4.9)) is none
  expect found.agreement(at(5.9)) == Agreement { opened: at(5.0), stations: [0], event: none }
  expect found.agreement(at(7.0)) == Agreement { opened: at(5.0), stations: [0, 1], event: 0 }
  expect found.agreement(at(7.1)) is none
}

fn expect_same_until(now: Moment, whole: Recording, part: Recording, limits: Thresholds) {
  (later, sooner) = (Detection.new(whole, limits), Detection.new(part, limits))

  expect sooner.grouping.onsets == later.grouping.onsets.filter(onset => onset.time <= now)
  expect sooner.events.map(event => (event.start, event.declared))
    == later.events[..later.declared_by(now)].map(event => (event.start, event.declared))
  expect sooner.agreement(now) == later.agreement(now)
  for index in 0..whole.stations.size {
    expect sooner.status(part, index, now) == later.status(whole, index, now)
  }
}

test "stopping the readings at any moment changes nothing up to then" (
  seconds: List<(Second, Second, Second)>,
  stop: u16,
) {
  rows = generated_rows(seconds)
  now = Moment.from_ms(Int(stop) * 70 % (rows[0].size * 1000))
  expect_same_until(now, scene(rows), scene(rows, until: now), quick)
}

test "stopping untidy readings at any moment changes nothing up to then" (seed: u64) {
  post = posts.post(seed, has_band: each(false, true))
  for now in post.moments(seed, 5) {
    expect_same_until(now, post.recording(), post.recording(until: now), post.limits)
  }
}

test "no trigger starts in a gap or while a gap is inside its averages" (
  seconds: List<(Second, Second, Second)>,
) {
  rows = generated_rows(seconds)
  for trigger in Detection.new(scene(rows), quick).triggers {
    (from, to) = ((trigger.start - quick.short - quick.long).seconds(), trigger.start.seconds())
    expect not rows[trigger.station][from..to + 1].contains(" ")
  }
}

test "the open window has an event exactly when it has enough stations" (
  seconds: List<(Second, Second, Second)>,
) {
  found = Detection.new(scene(generated_rows(seconds)), quick)
  for trigger in found.triggers {
    open = found.agreement(trigger.start) else panic("a trigger opens a window")
    expect (open.event is not none) == (open.stations.size >= quick.needed)
  }
}

test "untidy stations give the plain model's triggers and events" (seed: u64) {
  post = posts.post(seed, has_band: each(false, true))
  found = Detection.new(post.recording(), post.limits)
  expect found.triggers == model.triggers(post)
  expect found.events == model.events(found.triggers, post.limits)
}

test "an untidy station's status and hearing are the plain model's" (seed: u64) {
  post = posts.post(seed, has_band: each(false, true))
  readings = post.recording()
  (found, triggers) = (Detection.new(readings, post.limits), model.triggers(post))
  for index, log in post.logs {
    runs = model.runs(log, post.limits)
    for now in post.moments(seed, 30) {
      is_on = triggers.any(it => it.station == index and it.start <= now < it.end)
      run = model.run_at(runs, now)
      expected = if run is some(it) { it.means(it.count_at(now)) } else { none }
      status = found.status(readings, index, now)
      expect (status is :no_data) == (run is none) and (status is :triggered(_)) == is_on
      expect (status is :out_of_band) == (run?.is_out_of_band == true)
      match status {
        :no_data | :out_of_band | :warming_up(_) => expect expected is none
        :listening(sums) | :triggered(sums) => {
          (short, long) = expected else panic("the plain model is still warming up")
          means = [short, long].map(it => F64(it.total) / F64(it.count) / F64(billionths))
          if post.limits.band.is_off() {
            expect (sums.short_total, sums.long_total) == (short.total, long.total)
            expect [sums.short(), sums.long()] == means
          } else {
            // The two filters round differently, and filler is billions of counts.
            expect (sums.short() - means[0]).abs() < 1e-3 and (sums.long() - means[1]).abs() < 1e-3
          }
        }
      }

      for to in [now, now + 300ms, now + 2s] {
        expect found.hearing(readings, index, now, to) == model.hearing(runs, now, to)
      }
    }
  }
}

// Without this, the generator could drift into making posts at which nothing happens.
test "the untidy posts have events, cut triggers, gaps and changes of rate" {
  all_posts = List.filled_by(20, seed => posts.post(u64(seed)))
  found = all_posts.map(post => Detection.new(post.recording(), post.limits))
  expect found.count(it => it.limits.needed > 1 and not it.events.is_empty()) >= 5
  expect found.count(it => it.triggers.any(trigger => trigger.is_cut)) >= 5
  sources = all_posts.flat_map(post => post.recording().stations)
  expect sources.count(it => Set.of(it.stretches.map(stretch => stretch.first_spacing)).size > 1)
    >= 10
}

test "a band adds two periods of its lowest cut to each warm-up, and no gap" {
  readings = scene(["......  ......"])
  band =
    each(Band { low: :at(1.0) }, Band { high: :at(1.0) }, Band { low: :at(1.0), high: :at(4.0) })
  found = Detection.new(readings, Thresholds { ..quick, band })
  for began in [0.0, 8.0] {
    expect found.status(readings, 0, at(began + 0.1)) == :warming_up(4400ms)
    expect found.status(readings, 0, at(began + 4.4)) == :warming_up(100ms)
    expect found.status(readings, 0, at(began + 4.5)) is :listening(_)
  }
}

test "a high cut that passes everything still settles, for each reading that covers any of it" {
  readings = scene(["......"])
  found = Detection.new(readings, Thresholds { ..quick, band: Band { high: :at(8.0) } })
  expect found.status(readings, 0, at(2.7)) == :warming_up(100ms)
  expect found.status(readings, 0, at(2.8)) is :listening(_)
}

test "a station is out of band for a slow stretch, and hears again in a faster one" {
  readings = speeding_up()
  found =
    Detection.new(readings, Thresholds { short: 100ms, long: 100ms, band: Band { low: :at(20.0) } })
  expect found.triggers.is_empty() and found.status(readings, 0, at(5.0)) is :out_of_band
  expect found.hearing(readings, 0, at(2.0), at(5.0)) is :deaf(:out_of_band)
  expect found.hearing(readings, 0, at(2.0), at(5.4)) is :deaf(:gap)
  expect found.status(readings, 0, at(5.4)) is :listening(_)
}

test "the untidy posts with a band have events, and stations that are out of band" {
  all_posts = List.filled_by(20, seed => posts.post(u64(seed), has_band: true))
  expect all_posts.count(post => not Detection.new(post.recording(), post.limits).events.is_empty())
    >= 5
  expect all_posts.count(
    post => model.runs(post.logs[0], post.limits).any(run => run.is_out_of_band)
  ) >= 5
}
