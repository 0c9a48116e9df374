// When a station is triggered, within one stretch of its readings.
import ./averages { Averages, Lengths, long_sum, short_sum }
import ./station { Sample }
import ./thresholds { Thresholds }

// The station is triggered from sample `first` until just before sample `end`.
pub data Burst { first: Size, end: Size }

// The rule. It's only given the samples that have been heard since the last gap.
pub spec fn is_triggered(heard: [Sample], lengths: Lengths, limits: Thresholds) -> Bool {
  if heard.size < lengths.short + lengths.long { return false }
  was_triggered = is_triggered(heard[..heard.size - 1], lengths, limits)
  tenths = if was_triggered { limits.release.units } else { limits.trigger.units }
  short_sum(heard, lengths) * lengths.long * 10 > long_sum(heard, lengths) * lengths.short * tenths
}

// Whether a new trigger begins at the last sample.
pub spec fn begins(heard: [Sample], lengths: Lengths, limits: Thresholds) -> Bool {
  is_triggered(heard, lengths, limits)
    and not is_triggered(heard[..heard.size - 1], lengths, limits)
}

spec fn covers(found: [Burst], index: Int) -> Bool {
  any burst in found { burst.first <= index < burst.end }
}

// Each burst has a sample, and the station is released between one burst and the next.
spec fn are_apart(found: [Burst], size: Int) -> Bool {
  (every burst in found { burst.first < burst.end <= size })
    and every a in 0..found.size, b in a + 1..found.size { found[a].end < found[b].first }
}

pub fn find(samples: [Sample], lengths: Lengths, limits: Thresholds) -> List<Burst> {
  claim every i in 0..samples.size {
    covers(result, i) == is_triggered(samples[..i + 1], lengths, limits)
  }

  claim are_apart(result, samples.size)
  claim every i in 0..samples.size {
    (any burst in result { burst.first == i }) == begins(samples[..i + 1], lengths, limits)
  }

  // After a gap, a station can't trigger until real readings have filled both averages.
  claim every burst in result { burst.first + 1 >= lengths.short + lengths.long }

  var found = List<Burst>(), sums = Averages { lengths }, was_triggered = false
  for index in 0..samples.size {
    invariant sums.lengths == lengths and sums.count == index and sums.describes(samples)
    invariant was_triggered == is_triggered(samples[..index], lengths, limits)
    invariant was_triggered == (found.size > 0 and found[found.size - 1].end == index)
    invariant are_apart(found, index)
    invariant every i in 0..index {
      covers(found, i) == is_triggered(samples[..i + 1], lengths, limits)
    }

    sums.advance(samples)
    threshold = if was_triggered { limits.release } else { limits.trigger }
    is_on = sums.is_ready() and sums.is_above(threshold)
    if is_on and was_triggered {
      found[found.size - 1].end = index + 1
    } else if is_on {
      found.push(Burst { first: index, end: index + 1 })
    }

    was_triggered = is_on
  }

  found
}

// Whether a station is triggered at a sample is the same whatever comes after that sample.
pub proof fn later_readings_change_nothing(
  one: [Sample],
  other: [Sample],
  index: Size,
  lengths: Lengths,
  limits: Thresholds,
) {
  require index < one.size, index < other.size, one[..index + 1] == other[..index + 1]
  claim covers(find(one, lengths, limits), index) == covers(find(other, lengths, limits), index)
}
