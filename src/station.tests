import ./posts

fn at(ms: Int) -> Moment { Moment.from_ms(ms) }

// A station whose readings at these times keep changing.
fn recorded_at(times_ms: [Int]) -> Station {
  var station = Station.new("A")
  for index, ms in times_ms { station.add(at(ms), index % 2) }
  station
}

fn times(station: Station) -> List<List<Int>> {
  station.stretches.map(stretch => stretch.samples.map(sample => Int(sample.time.ms())))
}

test "one missing reading is a gap" {
  station = recorded_at([0, 10, 20, 30, 50, 60, 70])
  expect times(station) == [[10, 20, 30], [60, 70]]
  expect station.stretch_at(at(45)) is not none and station.stretch_at(at(46)) is none
  expect station.stretch_at(at(9)) is none and station.stretch_at(at(60)) is not none
}

test "rounded times aren't gaps" {
  expect times(recorded_at([0, 3, 5, 8, 10, 13])) == [[3, 5, 8, 10, 13]]
  expect times(recorded_at([0, 2, 5, 7, 10, 12])) == [[2, 5, 7, 10, 12]]
}

test "a gap straight after the first reading doesn't set the rate" {
  expect times(recorded_at([0, 900, 910, 920, 930, 1500])) == [[900], [920, 930]]
}

test "lone readings with long gaps between them aren't a stretch" {
  expect times(recorded_at([0, 30_000, 60_000, 90_000])).is_empty()
}

test "readings over a second apart have a gap between them, even at a slow rate" {
  station = recorded_at([0, 1000, 2000, 3001, 4001])
  expect times(station) == [[1000, 2000], [4001]]
  expect station.stretch_at(at(3000)) is not none and station.stretch_at(at(3001)) is none
}

test "a reading that isn't later than the last one is refused" {
  expect recorded_at([0, 10, each(10, 5)]) fails OutOfOrder {}
}

test "filler is a gap once it has lasted a second" {
  var station = Station.new("A")
  for i in 0..100 {
    station.add(at(i * 100), if 20 <= i < 60 { 0 } else { 1 + i % 2 })
  }

  expect times(station).map(run => (run[0], run[run.size - 1])) == [(100, 2900), (6100, 9900)]
}

test "an offset isn't motion, even if it changes during a gap" {
  var plain = Station.new("A"), shifted = Station.new("A")
  for i in 0..100 {
    if 40 <= i < 50 { continue }
    plain.add(at(i * 100), i * i % 7 * 1000)
    shifted.add(at(i * 100), i * i % 7 * 1000 + if i < 40 { 900_000 } else { -70_000 })
  }

  expect plain.stretches == shifted.stretches
}

fn motions(log: [posts.Entry], count_size: Int) -> List<Int> {
  var station = Station.new("A")
  for entry in log { station.add(entry.time, entry.counts * count_size) }
  station.stretches.flat_map(stretch => stretch.samples.map(sample => Int(sample.motion)))
}

test "motion is the same in any unit, to within two in the last place that's kept" (seed: u64) {
  for log in posts.post(seed).logs {
    in_counts = motions(log, billionths)
    for count_size in [1, 10, 1000] {
      in_other_unit = motions(log, count_size)
      expect in_other_unit.size == in_counts.size
      for index, motion in in_other_unit {
        expect (F64(motion) - F64(in_counts[index]) / F64(billionths / count_size)).abs() <= 2.0
      }
    }
  }
}

test "the largest swings fit" {
  var station = Station.new("A")
  for i in 0..50 {
    station.add(at(i), (if i < 49 { -1 } else { 1 }) * max_reading * billionths)
  }

  expect station.stretches[0].samples[48].motion == 2 * max_reading * billionths
}
