// The short-term and long-term averages of a station's shaking. They're kept as exact sums, so a
// ratio that's just at a threshold is decided the same way however long the recording is.
import ./station { Spacing, Sample, Stretch, billionths }
import ./thresholds { Ratio, Span, Thresholds }

// How much time each average covers. A sample covers the time since the reading before it, which
// for a stretch's first sample is `first_spacing`. Neither average may cover any of the stretch's
// first `settling`.
pub data Spans {
  short: Span,
  long: Span,
  first_spacing: Spacing,
  settling: Duration = 0s,
  // A stretch that's out of band never has averages.
  is_in_band: Bool = true,
}

pub fn Spans.new(limits: Thresholds, first_spacing: Spacing) -> Spans {
  claim result.short == limits.short
    and result.long == limits.long
    and result.first_spacing == first_spacing
  claim result.settling == limits.band.settling()
  claim result.is_in_band == limits.band.can_be_heard(first_spacing)

  Spans {
    short: limits.short,
    long: limits.long,
    first_spacing,
    settling: limits.band.settling(),
    is_in_band: limits.band.can_be_heard(first_spacing),
  }
}

pub spec fn are_in_order(samples: [Sample]) -> Bool {
  every i in 0..samples.size, j in i + 1..samples.size { samples[i].time < samples[j].time }
}

// Where the fewest latest samples that cover `span` start, or 0 if they can't cover it. `heard` is
// a stretch's samples up to the present moment.
pub spec fn start_of(heard: [Sample], span: Span) -> Int {
  claim 0 <= result <= max(heard.size - 1, 0)
  claim result == 0 or heard[heard.size - 1].time - heard[result - 1].time >= span
  claim every i in result..heard.size { heard[heard.size - 1].time - heard[i].time < span }

  (heard.find_last_where(sample => heard[heard.size - 1].time - sample.time >= span) else -1) + 1
}

pub spec fn short_part(heard: [Sample], spans: Spans) -> [Sample] {
  heard[start_of(heard, spans.short)..]
}

pub spec fn long_part(heard: [Sample], spans: Spans) -> [Sample] {
  before = heard[..start_of(heard, spans.short)]
  before[start_of(before, spans.long)..]
}

pub spec fn shaking(samples: [Sample]) -> Int { samples.sum(sample => sample.motion.abs()) }

// The time that the samples from `from` up to `end` cover together.
spec fn covered(heard: [Sample], spans: Spans, from: Int, end: Int) -> Duration {
  if not 0 <= from < end <= heard.size { return 0s }
  if from == 0 {
    return heard[end - 1].time - heard[0].time + spans.first_spacing
  }

  heard[end - 1].time - heard[from - 1].time
}

pub spec fn can_cover_both(heard: [Sample], spans: Spans) -> Bool {
  split = start_of(heard, spans.short)
  spans.is_in_band
    and covered(heard, spans, 0, split) >= spans.long
    and covered(heard, spans, 0, start_of(heard[..split], spans.long)) >= spans.settling
}

// Rule 9, in its own words. `heard` has nothing from before a gap.
pub proof fn each_average_covers_its_span(heard: [Sample], spans: Spans) {
  require are_in_order(heard)

  spec split = heard.size - short_part(heard, spans).size
  spec first = split - long_part(heard, spans).size
  claim if can_cover_both(heard, spans) {
    covered(heard, spans, split + 1, heard.size)
        < spans.short
        <= covered(heard, spans, split, heard.size)
      and covered(heard, spans, first + 1, split)
        < spans.long
        <= covered(heard, spans, first, split)
  }

  // Neither average has a reading that covers any of the settling, or that's out of band.
  claim if can_cover_both(heard, spans) {
    spans.is_in_band
      and every at in first..heard.size { covered(heard, spans, 0, at) >= spans.settling }
  }

  // Warming up lasts no longer than it has to.
  claim every settled in 0..heard.size, at in 0..heard.size {
    if spans.is_in_band
        and covered(heard, spans, 0, settled) >= spans.settling
        and covered(heard, spans, settled, at) >= spans.long
        and covered(heard, spans, at, heard.size) >= spans.short {
      can_cover_both(heard, spans)
    }
  }
}

fn find_start(heard: [Sample], span: Span) -> Size {
  proved require are_in_order(heard)
  claim result == start_of(heard, span)

  heard.partition_point(sample => heard[heard.size - 1].time - sample.time >= span)
}

// The time that a stretch's first `count` samples cover.
fn Spans.time_in(self, samples: [Sample], count: Size) -> Duration {
  if count == 0 { 0s } else { samples[count - 1].time - samples[0].time + @first_spacing }
}

// Whether averages that start at these samples are full, and have nothing from the settling.
fn Spans.allow(self, samples: [Sample], long_start: Size, short_start: Size) -> Bool {
  @is_in_band
    and @time_in(samples, short_start) >= @long
    and @time_in(samples, long_start) >= @settling
}

pub fn Spans.are_covered_by(self, heard: [Sample]) -> Bool {
  proved require are_in_order(heard)
  claim result == can_cover_both(heard, self)

  short_start = find_start(heard, @short)
  @allow(heard, find_start(heard[..short_start], @long), short_start)
}

// This is only for showing. It's exact if the readings are evenly spaced.
pub fn Spans.warm_up_left(self, heard: [Sample]) -> Duration {
  needed = @settling.round_up(@first_spacing)
    + @long.round_up(@first_spacing)
    + @short.round_up(@first_spacing)
  max(needed - @time_in(heard, heard.size), @first_spacing)
}

// The averages after `count` samples of a stretch. The long-term one has the samples from
// `long_start`, and the short-term one those from `short_start`.
pub data Averages {
  spans: Spans,
  long_start: Size = 0,
  short_start: Size = 0,
  count: Size = 0,
  short_total: i128 = 0,
  long_total: i128 = 0,
  // Until this is true, the averages lack readings, and nothing may be decided or shown from them.
  is_ready: Bool = false,
}

pub spec fn Averages.describes(self, samples: [Sample]) -> Bool {
  @count <= samples.size
    and @short_start == start_of(samples[..@count], @spans.short)
    and @long_start == start_of(samples[..@short_start], @spans.long)
    and @short_total == shaking(samples[@short_start..@count])
    and @long_total == shaking(samples[@long_start..@short_start])
    and @is_ready == can_cover_both(samples[..@count], @spans)
}

pub fn Averages.after(heard: [Sample], spans: Spans) -> Averages {
  proved require are_in_order(heard)
  claim result.spans == spans and result.count == heard.size and result.describes(heard)

  short_start = find_start(heard, spans.short)
  long_start = find_start(heard[..short_start], spans.long)
  Averages {
    spans,
    long_start,
    short_start,
    count: heard.size,
    short_total: total(heard[short_start..]),
    long_total: total(heard[long_start..short_start]),
    is_ready: spans.are_covered_by(heard),
  }
}

fn total(samples: [Sample]) -> i128 {
  claim result == shaking(samples)

  var sum: i128 = 0
  for sample in samples { sum += sample.motion.abs() }
  sum
}

// Takes in the stretch's next sample. This is the detector's inner loop, where comparing
// microseconds is quicker than subtracting Moments.
pub inline fn Averages.advance(edit self, samples: [Sample]) {
  require @count < samples.size
  proved require are_in_order(samples) and @describes(samples)
  claim @spans == old @spans and @count == old @count + 1 and @describes(samples)

  short_edge = samples[@count].time.micros() - @spans.short.micros()
  @short_total += samples[@count].motion.abs()
  @count += 1
  while samples[@short_start].time.micros() <= short_edge {
    invariant old @short_start <= @short_start <= start_of(samples[..@count], @spans.short)
    invariant @short_total == shaking(samples[@short_start..@count])
    invariant @long_total == shaking(samples[@long_start..@short_start])

    passed_on = samples[@short_start].motion.abs()
    @short_total -= passed_on
    @long_total += passed_on
    @short_start += 1
  }

  if @short_start == 0 { return }
  long_edge = samples[@short_start - 1].time.micros() - @spans.long.micros()
  while samples[@long_start].time.micros() <= long_edge {
    invariant @long_start <= start_of(samples[..@short_start], @spans.long)
    invariant @long_total == shaking(samples[@long_start..@short_start])

    @long_total -= samples[@long_start].motion.abs()
    @long_start += 1
  }

  if not @is_ready { @is_ready = @spans.allow(samples, @long_start, @short_start) }
}

fn Averages.short_count(self) -> Int { @count - @short_start }

fn Averages.long_count(self) -> Int { @short_start - @long_start }

pub fn Averages.is_above(self, ratio: Ratio) -> Bool {
  short_weight: Int = @long_count() * 10
  long_weight: Int = @short_count() * ratio.units
  @short_total * short_weight > @long_total * long_weight
}

// Calls `visit` at each sample from `from` through `to` at which the averages are ready.
pub fn each_during(
  stretch: Stretch,
  limits: Thresholds,
  from: Moment,
  to: Moment,
  visit: fn(Moment, Averages),
) {
  spans = Spans.new(limits, stretch.first_spacing)
  var sums = Averages.after(stretch.samples[..stretch.count_at(from - 1us)], spans)
  for sample in stretch.during(from, to) {
    sums.advance(stretch.samples)
    if sums.is_ready { visit(sample.time, sums) }
  }
}

// These are for showing, in the recorder's units. No decision uses them.
pub fn Averages.short(self) -> F64 { F64(@short_total) / F64(@short_count()) / F64(billionths) }

pub fn Averages.long(self) -> F64 { F64(@long_total) / F64(@long_count()) / F64(billionths) }

pub fn Averages.ratio(self) -> F64 {
  if @short_total == 0 { 0.0 } else { @short() / @long() }
}
