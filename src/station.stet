// One station's readings, cut into stretches at every gap. The detector is only ever given one
// stretch at a time, so no average can reach into a gap or across one.
import ./bands { Band }
import ./filter
import ./gaps { Entry, repeats, since_gap }

// Readings are kept in billionths of the recorder's unit. This range holds any count from
// a 32-bit digitizer.
pub const billionths = 1_000_000_000
pub const max_reading = 4_300_000_000
pub type Reading = Int where -max_reading * billionths <= it <= max_reading * billionths

pub fn parse_reading(cell: Str) -> Reading? {
  if cell.to_int() is some(counts) { return Reading.of(try counts.checked_mul(billionths)) }
  Reading.of(try ((try cell.to_float()) * F64(billionths)).round().to_int())
}

pub const not_a_reading: Text = "isn't a number within ±{max_reading}"

// How far a reading is from the station's resting level.
pub type Motion = Int where -max_motion <= it <= max_motion
pub const max_motion = 2 * max_reading * billionths

// Readings that are further apart than this can't show shaking, so they have a gap between them.
const max_spacing = 1s
pub type Spacing = Duration where 0s < it <= max_spacing

// The resting level follows the readings over about this long, which removes offset and drift.
const resting_level_memory = 1s

// Real ground is never perfectly still, so a value that repeats this much is filler or a fault.
const stuck_time = 1s
const stuck_readings = 10

pub data Sample { time: Moment, motion: Motion }

// Readings that arrived at a steady rate, with none missing. `end` is the first moment at which
// it's known to be over: its next reading is overdue, or one has come that doesn't continue it.
pub type Stretch {
  // The time between its first two readings. Later spacings may differ from it.
  pub readonly first_spacing: Spacing,
  pub readonly samples: List<Sample>,
  pub readonly end: Moment,
}
  claim @samples.size > 0
  claim every i in 1..@samples.size {
    0s < @samples[i].time - @samples[i - 1].time <= min(@first_spacing * 3 / 2, 1s)
  }

  claim every i in 0..@samples.size, j in i + 1..@samples.size {
    @samples[i].time < @samples[j].time
  }
  claim @samples[@samples.size - 1].time
    < @end
    <= @samples[@samples.size - 1].time + min(@first_spacing * 3 / 2, 1s) + 1us

pub fn Stretch.start(self) -> Moment {
  claim @samples.any(it => it.time == result) and @samples.all(it => result <= it.time)

  @samples[0].time
}

// The reading before the first sample, which only set the resting level.
pub fn Stretch.first_reading_time(self) -> Moment { @start() - @first_spacing }

pub fn Stretch.last_time(self) -> Moment { @samples[@samples.size - 1].time }

pub spec fn Stretch.is_on_during(self, from: Moment, to: Moment) -> Bool {
  @start() <= to and from < @end
}

// How many samples have arrived by this time.
pub fn Stretch.count_at(self, now: Moment) -> Size {
  claim result <= @samples.size
  claim every i, sample in @samples { (i < result) == (sample.time <= now) }

  @samples.partition_point(sample => sample.time <= now)
}

// The samples from `from` through `to`.
pub fn Stretch.during(self, from: Moment, to: Moment) -> [Sample] {
  heard = @samples[..@count_at(to)]
  heard[heard.partition_point(sample => sample.time < from)..]
}

// What the detector is given of this stretch. Nothing from before its gap has any part in that.
pub spec fn Stretch.heard(self, band: Band) -> [Sample] {
  filter.output(@samples, @first_spacing, band)
}

pub spec fn Stretch.is_through(self, recorded: Stretch, band: Band) -> Bool {
  @samples == recorded.heard(band)
    and @first_spacing == recorded.first_spacing
    and @end == recorded.end
}

pub spec fn are_through(filtered: [Stretch], recorded: [Stretch], band: Band) -> Bool {
  filtered.size == recorded.size
    and every at in 0..filtered.size { filtered[at].is_through(recorded[at], band) }
}

pub fn Stretch.through(self, band: Band) -> Stretch {
  claim band.is_off() or result.is_through(self, band)

  Stretch {
    first_spacing: @first_spacing,
    samples: filter.apply(@samples, @first_spacing, band),
    end: @end,
  }
}

// When the reading after one at `time` is known to be missing. This allows for times that were
// rounded, but not for a reading that was skipped.
fn overdue(time: Moment, first_spacing: Spacing) -> Moment {
  time + min(first_spacing * 3 / 2, max_spacing) + 1us
}

// What the next reading can continue. The first reading after a gap only sets the resting level.
type Link = nothing | first_reading | last_stretch

type Latest { time: Moment, value: Reading, same_since: Moment, same_count: Int }

fn Latest.is_stuck(self) -> Bool {
  @time - @same_since >= stuck_time and @same_count >= stuck_readings
}

pub data OutOfOrder {}

pub type Station {
  pub readonly name: Text,
  pub readonly stretches: List<Stretch> = [],
  latest: Latest? = none,
  link: Link = :nothing,
  resting_level: Reading = 0,
  // The motion that was too small to move the resting level. It's carried to the next reading.
  left_over: Int = 0,
  // How many of the readings since the gap are too old to weigh in the resting level.
  forgotten: Size = 0,
  pub readonly log: ProofOnly<List<Entry>> = proof_only([]),
}
  // The stretch that's being recorded is made from all of the readings since the gap, and no
  // others.
  claim if since_gap(@log).size >= 2 {
    @stretches.size > 0 and is_made_from(@stretches[@stretches.size - 1], since_gap(@log))
  }

  // There's a gap between any two stretches.
  claim every a in 0..@stretches.size, b in a + 1..@stretches.size {
    @stretches[a].end < @stretches[b].start()
  }

  claim if since_gap(@log).size < 2 {
    every stretch in @stretches { @log.size > 0 and stretch.end <= @log[@log.size - 1].time }
  }

  // The other fields stand in for the log, which isn't stored.
  claim if @latest is some(latest) { latest.describes(@log) } else { @log.size == 0 }
  claim (@link is :nothing) == (since_gap(@log).size == 0)
  claim (@link is :first_reading) == (since_gap(@log).size == 1)
  claim @link is :nothing or @resting_level == gaps.rest(since_gap(@log)).level
  claim @link is :nothing or @left_over == gaps.rest(since_gap(@log)).left_over
  claim @link is :nothing or @forgotten == gaps.older(since_gap(@log))

// Each reading but the first is a sample, measured from the resting level of those before it.
spec fn is_made_from(stretch: Stretch, run: [Entry]) -> Bool {
  stretch.samples.size == run.size - 1
    and stretch.first_spacing == run[1].time - run[0].time
    and stretch.end == run[run.size - 1].time + min(stretch.first_spacing * 3 / 2, 1s) + 1us
    and every i, sample in stretch.samples {
      sample.time == run[i + 1].time
        and sample.motion == run[i + 1].value - gaps.rest(run[..i + 1]).level
    }
}

spec fn Latest.describes(self, log: [Entry]) -> Bool {
  log.size > 0
    and @time == log[log.size - 1].time
    and @value == log[log.size - 1].value
    and @same_count == repeats(log)
    and @same_since == log[log.size - repeats(log)].time
}

pub fn Station.new(name: Str) -> Station {
  claim result.log.size == 0 and result.stretches.size == 0

  Station { name }
}

// Whether `after` is `before` with one more sample at `time`, or ended at `time`, or unchanged.
spec fn only_adds(before: [Stretch], after: [Stretch], time: Moment) -> Bool {
  last = after.size - 1
  if after == before { return true }
  if last < 0 { return false }
  samples = after[last].samples
  if last == before.size {
    return after[..last] == before and samples.size == 1 and samples[0].time == time
  }

  after.size == before.size
    and after[..last] == before[..last]
    and after[last].first_spacing == before[last].first_spacing
    and if samples == before[last].samples {
      after[last].end == time and time < before[last].end
    } else {
      samples.last()?.time == time and samples[..samples.size - 1] == before[last].samples
    }
}

// Whether the two stations have the same samples up to `now`, in the same stretches.
pub spec fn agree_until(one: Station, other: Station, now: Moment) -> Bool {
  is_kept_in(one.stretches, other.stretches, now)
    and is_kept_in(other.stretches, one.stretches, now)
}

spec fn is_kept_in(mine: [Stretch], theirs: [Stretch], now: Moment) -> Bool {
  every at, stretch in mine {
    every i, sample in stretch.samples {
      if sample.time <= now {
        at < theirs.size
          and theirs[at].first_spacing == stretch.first_spacing
          and i < theirs[at].samples.size
          and theirs[at].samples[..i + 1] == stretch.samples[..i + 1]
      }
    }
  }
}

// So what `Station.add` claims of one later reading is true of any number of them.
pub proof fn agreement_carries_on(one: Station, next: Station, last: Station, now: Moment) {
  require agree_until(one, next, now), agree_until(next, last, now)
  claim agree_until(one, last, now)
}

// Takes the station's next reading. To record a gap, leave its readings out.
pub fn Station.add(edit self, time: Moment, value: Reading) {
  // A stretch ends after its last reading, so the clock mustn't have run out. No file's time has.
  require time < time + 1us

  // A reading never changes the past, and nothing is made up to fill a gap.
  claim only_adds(old @stretches, @stretches, time)
  claim every now: Moment {
    if now < time { agree_until(old self, self, now) }
  }

  // Only a reading that's out of order is refused.
  claim fails == ((old @log).last() is some(previous) and time <= previous.time)
  claim if fails { identical(self, old self) } else { @log == old @log + [Entry { time, value }] }

  // The second reading after a gap starts a stretch. Until then, the old stretch gets no more.
  claim if succeeds {
    @stretches.size == old @stretches.size + if since_gap(@log).size == 2 { 1 } else { 0 }
  }

  claim if succeeds and since_gap(@log).size < 2 and @stretches.last() is some(stretch) {
    before = (old @stretches)[@stretches.size - 1]
    stretch.samples == before.samples and stretch.end == min(before.end, time)
  }

  var latest = Latest { time, value, same_since: time, same_count: 1 }, spacing = 0s
  if @latest is some(previous) {
    if time <= previous.time { fail OutOfOrder {} }
    spacing = time - previous.time
    if value == previous.value {
      latest.same_since = previous.same_since
      latest.same_count = previous.same_count + 1
    }
  }

  @latest = latest
  @log = proof_only(@log + [Entry { time, value }])
  if latest.is_stuck() {
    end_last(edit @stretches, time)
    @link = :nothing
    return
  }

  sample = Sample { time, motion: value - @resting_level }
  if @link is :first_reading and Spacing.of(spacing) is some(first_spacing) {
    @stretches.push(Stretch { first_spacing, samples: [sample], end: overdue(time, first_spacing) })
  } else if not (@link is :last_stretch and extend_last(edit @stretches, sample, spacing)) {
    end_last(edit @stretches, time)
    @link = :first_reading
    (@resting_level, @left_over, @forgotten) = (value, 0, 0)
    return
  }

  @link = :last_stretch
  stretch = @stretches[@stretches.size - 1]
  spec run = since_gap(@log)
  prove run.size >= 2 and run[..run.size - 1] == since_gap(old @log)
  prove is_made_from(stretch, run)
  @forgotten = stretch.count_forgotten(@forgotten)
  prove every i in 0..run.size { stretch.reading_time(i) == run[i].time }
  prove @forgotten == gaps.older(run)
  (pull, weight) = (sample.motion + @left_over, stretch.samples.size + 1 - @forgotten)
  @resting_level += pull.floor_div(weight)
  @left_over = pull.floor_mod(weight)
}

// How many readings are now too old for the resting level, if `so_far` of them already were. The
// first is the one before the stretch's first sample.
fn Stretch.count_forgotten(self, so_far: Size) -> Size {
  proved require so_far <= @samples.size
  claim so_far <= result <= @samples.size
  claim every i in so_far..result { @last_time() - @reading_time(i) > resting_level_memory }
  claim @last_time() - @reading_time(result) <= resting_level_memory

  var count = so_far
  while @last_time() - @reading_time(count) > resting_level_memory { count += 1 }
  count
}

fn Stretch.reading_time(self, index: Size) -> Moment {
  if index == 0 { @first_reading_time() } else { @samples[index - 1].time }
}

// Returns false if the sample doesn't follow on from the last stretch.
fn extend_last(edit stretches: List<Stretch>, sample: Sample, spacing: Duration) -> Bool {
  proved require sample.time < sample.time + 1us
  proved require stretches.last() is some(last) and spacing == sample.time - last.last_time()
  proved require spacing > 0s

  edit stretch = stretches[stretches.size - 1]
  if spacing < stretch.first_spacing * 2 / 3 or sample.time >= stretch.end { return false }
  stretch.samples.push(sample)
  stretch.end = overdue(sample.time, stretch.first_spacing)
  true
}

// Without this, a slow stretch would outlast the start of a faster one, and cover up its gaps.
fn end_last(edit stretches: List<Stretch>, time: Moment) {
  proved require if stretches.last() is some(stretch) { stretch.last_time() < time }

  if edit stretches.last() is some(stretch) { stretch.end = min(stretch.end, time) }
}

// The stretch that's being recorded at this time, or none in a gap.
pub fn Station.stretch_at(self, now: Moment) -> read Stretch? {
  claim (result is none) == every stretch in @stretches { not stretch.is_on_during(now, now) }
  claim if result is some(found) { @stretches.has(found) and found.is_on_during(now, now) }

  started = @stretches.partition_point(stretch => stretch.start() <= now)
  stretch = try @stretches.get(started - 1)
  if now < stretch.end { stretch } else { none }
}

// The stretches that are being recorded at any time from `from` through `to`.
pub fn Station.stretches_during(self, from: Moment, to: Moment) -> [Stretch] {
  claim every stretch in result { @stretches.has(stretch) and stretch.is_on_during(from, to) }
  claim every stretch in @stretches {
    if stretch.is_on_during(from, to) { result.has(stretch) }
  }

  (first, end) = @positions_during(from, to)
  @stretches[first..end]
}

// Where those stretches start and end in the list of them all.
pub fn Station.positions_during(self, from: Moment, to: Moment) -> (Size, Size) {
  claim result.0 <= result.1 <= @stretches.size
  claim every at, stretch in @stretches {
    (result.0 <= at < result.1) == stretch.is_on_during(from, to)
  }

  end = @stretches.partition_point(stretch => stretch.start() <= to)
  (@stretches[..end].partition_point(stretch => stretch.end <= from), end)
}
