const lengths = Lengths { short: 2, long: 4 }
const limits = Thresholds { trigger: 3.0, release: 1.5 }

fn as_samples(motion: [Int]) -> List<Sample> {
  motion.map(value => Sample { time: Moment.epoch(), motion: value })
}

fn found_in(motion: [Int]) -> List<(Size, Size)> {
  find(as_samples(motion), lengths, limits).map(burst => (burst.first, burst.end))
}

test "a station triggers above the ratio, and not at it" {
  expect found_in([10, -10, 10, -10, 30, -30]).is_empty()
  expect found_in([10, -10, 10, -10, 30, -31]) == [(5, 6)]
}

test "it stays triggered until the ratio falls to the release" {
  expect found_in([10, 10, 10, 10, 10, 60, 20, 14, 10, 10]) == [(5, 7)]
  expect found_in([10, 10, 10, 10, 10, 60, 40, 40, 10, 10]) == [(5, 8)]
}

test "nothing triggers while the averages are filling" {
  expect found_in([1, 1, 1, 900, 900]).is_empty()
}

test "a slow swell never triggers" { expect found_in(List.filled_by(200, i => 10 + i)).is_empty() }

test "no motion at all isn't a trigger" { expect found_in([0; 20]).is_empty() }

test "sliding the averages along is the same as starting there" (motion: List<i16>) {
  samples = as_samples(motion.map(value => Int(value)))
  var sums = Averages { lengths }
  for count in 1..=samples.size {
    sums.advance(samples)
    expect sums == Averages.after(samples[..count], lengths)
  }
}

test "the averages are shown in the recorder's units" {
  sums = Averages.after(as_samples([9, 2, -2, 2, -2, 4, -6].map(n => n * 1_000_000_000)), lengths)
  expect (sums.short(), sums.long(), sums.ratio()) == (5.0, 2.0, 2.5)
}

test "an average covers its span at any rate, and at least one sample" {
  expect Lengths.new(Thresholds {}, 10ms) == Lengths { short: 100, long: 1000 }
  expect Lengths.new(Thresholds { short: 100ms }, 1s) == Lengths { short: 1, long: 10 }
}
