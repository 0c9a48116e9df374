const spans = Spans { short: 2s, long: 4s, first_spacing: 1s }
const limits = Thresholds { trigger: 3.0, release: 1.5 }

fn as_samples(motion: [Int]) -> List<Sample> {
  List.filled_by(motion.size, i => Sample { time: Moment.from_seconds(i), motion: motion[i] })
}

fn found_in(motion: [Int]) -> List<(Size, Size)> {
  find(as_samples(motion), spans, limits).map(burst => (burst.first, burst.end))
}

test "a station triggers above the ratio, and not at it" {
  expect found_in([10, -10, 10, -10, 30, -30]).is_empty()
  expect found_in([10, -10, 10, -10, 30, -31]) == [(5, 6)]
}

test "a station stays triggered until the ratio falls to the release" {
  expect found_in([10, 10, 10, 10, 10, 60, 20, 14, 10, 10]) == [(5, 7)]
  expect found_in([10, 10, 10, 10, 10, 60, 40, 40, 10, 10]) == [(5, 8)]
}

test "nothing triggers while the averages are filling" {
  expect found_in([1, 1, 1, 900, 900]).is_empty()
}

test "a slow swell never triggers" { expect found_in(List.filled_by(200, i => 10 + i)).is_empty() }

test "no motion at all isn't a trigger" { expect found_in([0; 20]).is_empty() }

test "sliding the averages along is the same as starting there" (steps: List<(u8, i16)>) {
  var samples = List<Sample>(), time = Moment.epoch()
  for (delay, motion) in steps {
    time += 250ms * (1 + delay % 8)
    samples.push(Sample { time, motion })
  }

  var sums = Averages { spans }
  for count in 1..=samples.size {
    sums.advance(samples)
    expect sums == Averages.after(samples[..count], spans)
  }
}

test "the averages are shown in the recorder's units" {
  sums = Averages.after(as_samples([9, 2, -2, 2, -2, 4, -6].map(n => n * 1_000_000_000)), spans)
  expect (sums.short(), sums.long(), sums.ratio()) == (5.0, 2.0, 2.5)
}

// How many samples each average has, after twenty seconds of even ones.
fn counts(chosen: Thresholds, interval: Duration) -> (Int, Int) {
  samples =
    List.filled_by(20s / interval, i => Sample { time: Moment.epoch() + interval * i, motion: 0 })
  sums = Averages.after(samples, Spans.new(chosen, interval))
  (sums.count - sums.short_start, sums.short_start - sums.long_start)
}

test "an average covers its span at any rate, and at least one sample" {
  expect counts(Thresholds {}, 10ms) == (100, 1000)
  expect counts(Thresholds {}, 30ms) == (34, 334)
  expect counts(Thresholds { short: 100ms }, 1s) == (1, 10)
}

test "with even readings, the time that's left to warm up is exact" {
  chosen = Spans { short: 1s, long: 2s, first_spacing: 300ms }
  samples = List.filled_by(11, i => Sample { time: Moment.from_ms(300 * i), motion: 0 })
  count = each(1..11)
  expect chosen.are_covered_by(samples) and not chosen.are_covered_by(samples[..count])
  expect chosen.warm_up_left(samples[..count]) == 300ms * (11 - count)
}
