// Passes one stretch's motion through a band's cuts, from rest and forward only.
import math { pi }
import ./bands { Band, Hertz }
import ./station { Spacing, Motion, Sample, max_motion }

// The rate is measured over this many of the latest spacings. That's enough to even out rounded
// times, and few enough to follow a recorder that changes its pace.
const paced_readings = 240

// `count` readings took this long.
data Pace { count: Int, elapsed: Duration }

// The pace at sample `index`. The first sample came `first_spacing` after the reading before it.
fn pace_at(samples: [Sample], first_spacing: Spacing, index: Size) -> Pace {
  now = samples[index].time
  if index < paced_readings {
    return Pace { count: index + 1, elapsed: now - samples[0].time + first_spacing }
  }

  Pace { count: paced_readings, elapsed: now - samples[index - paced_readings].time }
}

// The bilinear transform's step, warped so that the corner is exact. It's none if the corner is at
// least half of the rate.
fn Pace.step_for(self, corner: Hertz) -> F64? {
  cycles = F64(corner.units) * F64(@elapsed.micros()) / (F64(@count) * 1e7)
  if cycles < 0.5 { (pi * cycles).tan() } else { none }
}

// Each cut's step. A low cut that's off is at zero hertz, and a high one is past half of the rate.
data Tuning { low: F64?, high: F64? }

fn Pace.tuning(self, first_spacing: Spacing, band: Band) -> Tuning {
  low: F64? = match band.low {
    :off => 0.0
    :at(_) if not band.can_be_heard(first_spacing) => none
    // The first spacing alone decides that the station can hear, so it's the one to fall back on.
    :at(corner) => @step_for(corner) else Pace { count: 1, elapsed: first_spacing }.step_for(corner)
  }

  high = if band.high is :at(corner) and not band.high.is_too_fast_for(first_spacing) {
    @step_for(corner)
  } else {
    none
  }

  Tuning { low, high }
}

// This is what makes two poles a Butterworth filter.
const damping = F64(2).sqrt()

// A two-pole filter in state-variable form, which splits its input into what's faster than the
// corner, near it and slower. At a steady pace it gives what the usual biquad does. Unlike that, it
// stays stable when its step changes, as it does with uneven times.
data Poles { fast: F64 = 0.0, near: F64 = 0.0, slow: F64 = 0.0 }

// With no step, the corner is too fast for the readings, and so all of the input is slower.
inline fn Poles.next(self, input: F64, step_if_any: F64?) -> Poles {
  step = step_if_any else return Poles { slow: input }
  (near_so_far, slow_so_far) = (@near + step * @fast, @slow + step * @near)
  fast = (input - (damping + step) * near_so_far - slow_so_far) / (1.0 + step * (damping + step))
  near = near_so_far + step * fast
  Poles { fast, near, slow: input - fast - damping * near }
}

// The filter after some samples, of which the last came out as `motion`.
data Filter {
  low: Poles = Poles {},
  high: Poles = Poles {},
  motion: Motion = 0,
  // The shaking that was too fine or too large for a Motion. It's carried to the next sample, so
  // that faint shaking isn't rounded down to still ground.
  left_over: F64 = 0.0,
}

inline fn Filter.next(self, motion: Motion, tuning: Tuning) -> Filter {
  low = @low.next(F64(motion), tuning.low)
  high = @high.next(low.fast, tuning.high)
  passed = high.slow
  due = passed.abs() + @left_over
  size = due.round().to_int_clamped(0, max_motion)
  Filter { low, high, motion: if passed < 0.0 { -size } else { size }, left_over: due - F64(size) }
}

// The size limit is that of any list in the program, and lets this call ordinary code.
spec fn filter_after(heard: [Sample], first_spacing: Spacing, band: Band) -> Filter {
  last = heard.size - 1
  if not 0 <= last < 1 << 48 { return Filter {} }
  filter_after(heard[..last], first_spacing, band)
    .next(heard[last].motion, pace_at(heard, first_spacing, last).tuning(first_spacing, band))
}

// What comes out of the band. Each sample's motion is worked out from just the samples up to it.
pub spec fn output(heard: [Sample], first_spacing: Spacing, band: Band) -> [Sample] {
  claim result.size == heard.size
  claim every i in 0..heard.size { result[i].time == heard[i].time }

  if band.is_off() { return heard }
  latest = heard.last() else return []
  output(heard[..heard.size - 1], first_spacing, band)
    + [Sample { time: latest.time, motion: filter_after(heard, first_spacing, band).motion }]
}

pub proof fn later_samples_change_nothing(
  samples: [Sample],
  first_spacing: Spacing,
  band: Band,
  count: Int,
) {
  require 0 <= count <= samples.size
  claim output(samples, first_spacing, band)[..count]
    == output(samples[..count], first_spacing, band)
}

pub fn apply(samples: [Sample], first_spacing: Spacing, band: Band) -> List<Sample> {
  claim result.size == samples.size
    and every i in 0..samples.size { result[i].time == samples[i].time }
  claim band.is_off() or result == output(samples, first_spacing, band)

  var filtered = List<Sample>(), state = Filter {}
  filtered.reserve(samples.size)
  var pace = Pace { count: 1, elapsed: first_spacing }, tuning = pace.tuning(first_spacing, band)
  for index, sample in samples {
    invariant identical(tuning, pace.tuning(first_spacing, band))
    invariant identical(state, filter_after(samples[..index], first_spacing, band))
    invariant band.is_off() or filtered == output(samples[..index], first_spacing, band)

    // Tuning is most of the work, and with even times the pace soon stops changing.
    latest = pace_at(samples, first_spacing, index)
    if latest != pace {
      (pace, tuning) = (latest, latest.tuning(first_spacing, band))
    }

    state = state.next(sample.motion, tuning)
    filtered.push(Sample { time: sample.time, motion: state.motion })
  }

  filtered
}
