// When a station is triggered, within one stretch of its readings.
import ./averages { Averages, Spans, can_cover_both, are_in_order, long_part, shaking, short_part }
import ./station { Sample }
import ./thresholds { Thresholds }

// The station is triggered from sample `first` until just before sample `end`.
pub data Burst { first: Size, end: Size }

// The rule. It's only given the samples that have been heard since the last gap.
pub spec fn is_triggered(heard: [Sample], spans: Spans, limits: Thresholds) -> Bool {
  if heard.size == 0 or not can_cover_both(heard, spans) { return false }
  was_triggered = is_triggered(heard[..heard.size - 1], spans, limits)
  tenths = if was_triggered { limits.release.units } else { limits.trigger.units }
  (short, long) = (short_part(heard, spans), long_part(heard, spans))
  shaking(short) * long.size * 10 > shaking(long) * short.size * tenths
}

// Whether a new trigger begins at the last sample.
pub spec fn begins(heard: [Sample], spans: Spans, limits: Thresholds) -> Bool {
  is_triggered(heard, spans, limits) and not is_triggered(heard[..heard.size - 1], spans, limits)
}

pub spec fn covers(found: [Burst], index: Int) -> Bool {
  any burst in found { burst.first <= index < burst.end }
}

// Each burst has a sample, and the station is released between one burst and the next.
spec fn are_apart(found: [Burst], size: Int) -> Bool {
  (every burst in found { burst.first < burst.end <= size })
    and every a in 0..found.size, b in a + 1..found.size { found[a].end < found[b].first }
}

pub fn find(samples: [Sample], spans: Spans, limits: Thresholds) -> List<Burst> {
  proved require are_in_order(samples)
  claim every i in 0..samples.size {
    covers(result, i) == is_triggered(samples[..i + 1], spans, limits)
  }

  claim are_apart(result, samples.size)
  claim every i in 0..samples.size {
    (any burst in result { burst.first == i }) == begins(samples[..i + 1], spans, limits)
  }

  // After a gap, a station can't trigger until real readings have filled both averages.
  claim every burst in result { can_cover_both(samples[..burst.first + 1], spans) }

  var found = List<Burst>(), sums = Averages { spans }, was_triggered = false
  for index in 0..samples.size {
    invariant sums.spans == spans and sums.count == index and sums.describes(samples)
    invariant was_triggered == is_triggered(samples[..index], spans, limits)
    invariant was_triggered == (found.size > 0 and found[found.size - 1].end == index)
    invariant are_apart(found, index)
    invariant every i in 0..index {
      covers(found, i) == is_triggered(samples[..i + 1], spans, limits)
    }

    // This one only makes the proof quicker.
    invariant every burst in found { begins(samples[..burst.first + 1], spans, limits) }

    sums.advance(samples)
    threshold = if was_triggered { limits.release } else { limits.trigger }
    is_on = sums.is_ready and sums.is_above(threshold)
    if is_on and was_triggered {
      found[found.size - 1].end = index + 1
    } else if is_on {
      found.push(Burst { first: index, end: index + 1 })
    }

    was_triggered = is_on
  }

  found
}

// Whether a station is triggered at a sample is the same whatever comes after that sample.
pub proof fn later_readings_change_nothing(
  one: [Sample],
  other: [Sample],
  index: Size,
  spans: Spans,
  limits: Thresholds,
) {
  require are_in_order(one), are_in_order(other)
  require index < one.size, index < other.size, one[..index + 1] == other[..index + 1]
  claim covers(find(one, spans, limits), index) == covers(find(other, spans, limits), index)
}
