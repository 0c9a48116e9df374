// The short-term and long-term averages of a station's shaking. They're kept as exact sums, so a
// ratio that's just at a threshold is decided the same way however long the recording is.
import ./station { Interval, Sample, Stretch, billionths }
import ./thresholds { Ratio, Span, Thresholds }

type Length = Size where it >= 1

// How many samples each average covers.
pub data Lengths { short: Length, long: Length }

pub fn Lengths.new(limits: Thresholds, interval: Interval) -> Lengths {
  // Each average has the fewest samples that cover its span.
  claim interval * (result.short - 1) < limits.short <= interval * result.short
  claim interval * (result.long - 1) < limits.long <= interval * result.long

  Lengths { short: samples_in(limits.short, interval), long: samples_in(limits.long, interval) }
}

fn samples_in(span: Span, interval: Interval) -> Length {
  span.micros().ceil_div(interval.micros())
}

// How many samples it takes to fill both averages.
pub fn Lengths.warm_up(self) -> Int { @short + @long }

spec fn shaking(samples: [Sample]) -> Int { samples.sum(sample => sample.motion.abs()) }

// `heard` is a stretch's samples up to the present moment.
pub spec fn short_sum(heard: [Sample], lengths: Lengths) -> Int {
  shaking(heard[max(heard.size - lengths.short, 0)..])
}

pub spec fn long_sum(heard: [Sample], lengths: Lengths) -> Int {
  end = max(heard.size - lengths.short, 0)
  shaking(heard[max(end - lengths.long, 0)..end])
}

// The averages after `count` samples of a stretch.
pub data Averages { lengths: Lengths, count: Size = 0, short_total: i128 = 0, long_total: i128 = 0 }

pub spec fn Averages.describes(self, samples: [Sample]) -> Bool {
  @count <= samples.size
    and @short_total == short_sum(samples[..@count], @lengths)
    and @long_total == long_sum(samples[..@count], @lengths)
}

pub fn Averages.after(heard: [Sample], lengths: Lengths) -> Averages {
  claim result.lengths == lengths and result.count == heard.size and result.describes(heard)

  short_start = max(heard.size - lengths.short, 0)
  long_start = max(short_start - lengths.long, 0)
  Averages {
    lengths,
    count: heard.size,
    short_total: total(heard[short_start..]),
    long_total: total(heard[long_start..short_start]),
  }
}

fn total(samples: [Sample]) -> i128 {
  claim result == shaking(samples)

  var sum: i128 = 0
  for sample in samples { sum += sample.motion.abs() }
  sum
}

// Takes in the stretch's next sample.
pub fn Averages.advance(edit self, samples: [Sample]) {
  require @count < samples.size
  claim @lengths == old @lengths and @count == old @count + 1
  claim if (old self).describes(samples) { @describes(samples) }

  @short_total += samples[@count].motion.abs()
  if @count >= @lengths.short {
    passed_on = samples[@count - @lengths.short].motion.abs()
    @short_total -= passed_on
    @long_total += passed_on
  }

  if @count >= @lengths.warm_up() {
    @long_total -= samples[@count - @lengths.warm_up()].motion.abs()
  }

  @count += 1
}

// Until this is true, the averages lack readings, and nothing may be decided or shown from them.
pub fn Averages.is_ready(self) -> Bool { @count >= @lengths.warm_up() }

pub fn Averages.is_above(self, ratio: Ratio) -> Bool {
  @short_total * @lengths.long * 10 > @long_total * @lengths.short * ratio.units
}

// Calls `visit` at each sample from `from` through `to` at which the averages are ready.
pub fn each_during(
  stretch: Stretch,
  lengths: Lengths,
  from: Moment,
  to: Moment,
  visit: fn(Moment, Averages),
) {
  var sums = Averages.after(stretch.samples[..stretch.count_at(from - 1us)], lengths)
  for sample in stretch.during(from, to) {
    sums.advance(stretch.samples)
    if sums.is_ready() { visit(sample.time, sums) }
  }
}

// These are for showing, in the recorder's units. No decision uses them.
pub fn Averages.short(self) -> F64 { F64(@short_total) / F64(@lengths.short) / F64(billionths) }

pub fn Averages.long(self) -> F64 { F64(@long_total) / F64(@lengths.long) / F64(billionths) }

pub fn Averages.ratio(self) -> F64 {
  if @short_total == 0 { 0.0 } else { @short() / @long() }
}
