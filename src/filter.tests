import math { tau }
import random
import ./bands { Cut }

const amplitude = 1e12

// A wave's samples at these true times, which are written down to a multiple of `rounding`.
fn wave(
  hertz: F64,
  times: [Duration],
  rounding: Duration = 1us,
  size: F64 = amplitude,
) -> List<Sample> {
  times.map(time => Sample {
    time: Moment.epoch() + time.round_down(rounding),
    motion: (size * (tau * hertz * time.float_seconds()).sin()).round().to_int()
      else panic("it fits"),
  })
}

fn steady(spacing: Duration, length: Duration, from: Duration = 0s) -> List<Duration> {
  List.filled_by(length / spacing, step => from + spacing * step)
}

// The first of these only gives the first spacing, as a stretch's first reading does.
fn through(samples: [Sample], band: Band) -> List<Sample> {
  apply(samples[1..], samples[1].time - samples[0].time, band)
}

fn power(samples: [Sample]) -> F64 { math.sum_of(samples, it => F64(it.motion).powi(2)) }

// How much of the last 400 samples gets through.
fn gain(samples: [Sample], band: Band) -> F64 {
  (power(through(samples, band).last_items(400)) / power(samples.last_items(400))).sqrt()
}

fn each_cut(cut: Cut) -> List<Band> { [Band { low: cut }, Band { high: cut }] }

test "a cut passes half of the power at its corner" {
  (tenths, spacing) = each((1, 25ms), (5, 10ms), (80, 10ms), (490, 10ms), (4, 1s))
  samples = wave(F64(tenths) / 10.0, steady(spacing, 500s))
  band = each(each_cut(:at(Hertz.units(tenths))))
  expect (gain(samples, band).powi(2) - 0.5).abs() < 1e-6
}

test "a decade past its corner, a cut passes a hundredth" {
  times = steady(1ms, 20s)
  expect (gain(wave(2.5, times), Band { low: :at(25.0) }) - 0.01).abs() < 1e-4
  expect (gain(wave(25.0, times), Band { high: :at(2.5) }) - 0.01).abs() < 1e-4
}

test "the corner is in true hertz with rounded times, whichever comes first" {
  (spacing, rounding) = each((25ms, 10ms), (2500us, 1ms), (27_027us, 1ms), (24_390us, 10ms))
  times = steady(spacing, 30s, from: spacing * each(0..4))
  band = each(each_cut(:at(5.0)))
  expect (gain(wave(5.0, times, rounding), band) - gain(wave(5.0, times), band)).abs() < 1e-3
}

test "the corner follows a change of pace that's too small to be a gap" {
  times = steady(10ms, 60s) + steady(12_500us, 10s, from: 60s)
  expect (gain(wave(5.0, times), each(each_cut(:at(5.0)))).powi(2) - 0.5).abs() < 1e-6
}

test "a high cut of half of the rate or more passes everything" {
  (spacing, from, rounding, cut) = each(
    (100ms, 0s, 1us, Cut.at(5.0)),
    (100ms, 0s, 1us, Cut.at(50.0)),
    (25ms, 25ms, 10ms, Cut.at(17.0)),  // The first spacing is 0.03 s.
  )

  samples = wave(4.0, steady(spacing, 20s, from), rounding)
  expect through(samples, Band { high: cut }) == samples[1..]
}

// With uneven times, the rate that's measured wanders to both sides of twice the corner.
test "near half of the rate, a cut neither runs away nor goes silent" (seed: u64) {
  var rng = random.new(seed)
  samples = List.filled_by(1000, step => Sample {
    time: Moment.epoch()
      + if step == 1 { 20ms } else { 25ms * step + 1us * rng.below(min(step, 2000) + 1) },
    motion: rng.below(2_000_001) - 1_000_000,
  })

  for band in each_cut(:at(Hertz.units(198 + rng.below(5)))) {
    expect through(samples, band).all(it => it.motion.abs() < 4_000_000)
    expect 0.001 < gain(samples, band) < 1.1
  }
}

test "shaking that comes out below the last decimal place isn't lost" {
  (times, band) = (steady(10ms, 30s), Band { high: :at(0.5) })
  totals = [20.0, 20e9].map(size => {
    F64(through(wave(4.0, times, size: size), band).last_items(1000).sum(it => it.motion.abs()))
  })

  expect (totals[0] * 1e9 / totals[1] - 1.0).abs() < 0.02
}

test "shaking that comes out above the largest motion isn't lost" {
  totals = [max_motion, max_motion / 1000].map(size => {
    samples = List.filled_by(140, step => Sample {
      time: Moment.from_ms(step * 10),
      motion: if step / 50 == 1 { size } else { -size },
    })

    math.sum_of(through(samples, Band { low: :at(2.0) }), it => F64(it.motion.abs()))
  })

  expect (totals[0] / totals[1] - 1000.0).abs() < 1e-6
}

// The two-pole Butterworth biquad, as textbooks give it. `cycles` is the corner over the rate.
fn biquad(input: [F64], cycles: F64, passes_slow: Bool) -> List<F64> {
  k = (pi * cycles).tan()
  root = F64(2).sqrt()
  a = [1.0 + root * k + k * k, 2.0 * (k * k - 1.0), 1.0 - root * k + k * k]
  b = if passes_slow { [k * k, 2.0 * k * k, k * k] } else { [1.0, -2.0, 1.0] }
  var output = List<F64>()
  for n, value in input {
    var sum = b[0] * value
    for back in 1..=min(n, 2) {
      sum += b[back] * input[n - back] - a[back] * output[n - back]
    }

    output.push(sum / a[0])
  }

  output
}

test "with even times, the cuts are the usual biquads" (motions: List<i32>, band: Band) {
  samples =
    List.filled_by(motions.size, i => Sample { time: Moment.from_ms(i * 8), motion: motions[i] })
  var expected = motions.map(motion => F64(motion))
  for (cut, passes_slow) in [(band.low, false), (band.high, true)] {
    if cut is :at(hertz) {
      expected = biquad(expected, F64(hertz.units) / 1250.0, passes_slow)
    }
  }

  filtered = apply(samples, 8ms, band)
  expect filtered.map(it => it.time) == samples.map(it => it.time)
  for index, sample in filtered { expect (F64(sample.motion) - expected[index]).abs() < 1.01 }
}
