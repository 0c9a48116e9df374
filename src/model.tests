// A slow, plain detector, written from the rules in NOTES.md. It starts from the recorder's own
// readings and shares no code with the real one, so keep it that way.
import math { pi }
import ./bands { Cut }
import ./detection { Event, Hearing, Trigger }
import ./marks { Mark }
import ./posts { Entry, Post }
import ./thresholds { Thresholds }

// The readings between two gaps, without the first, which was at `began`. `end` is when the next
// gap became known.
pub data Run {
  began: Moment,
  times: List<Moment>,
  motions: List<Int>,
  end: Moment,
  limits: Thresholds,
  is_out_of_band: Bool,
}

fn is_filler(log: [Entry]) -> Bool {
  last = log[log.size - 1]
  first = (log.find_last_where(entry => entry.counts != last.counts) else -1) + 1
  log.size - first >= 10 and last.time - log[first].time >= 1s
}

fn can_follow(entries: [Entry], time: Moment) -> Bool {
  spacing = time - entries[entries.size - 1].time
  first_spacing = if entries.size == 1 { spacing } else { entries[1].time - entries[0].time }
  spacing <= 1s and first_spacing * 2 / 3 <= spacing <= first_spacing * 3 / 2
}

pub fn runs(log: [Entry], limits: Thresholds) -> List<Run> {
  var found = List<Run>(), first = 0
  while first < log.size {
    var end = first + 1
    if not is_filler(log[..end]) {
      while end < log.size
          and can_follow(log[first..end], log[end].time)
          and not is_filler(log[..end + 1]) {
        end += 1
      }
    }

    if end - first > 1 {
      found.push(run_of(log[first..end], log.get(end)?.time, limits))
    }

    first = end
  }

  found
}

fn run_of(entries: [Entry], next: Moment?, limits: Thresholds) -> Run {
  first_spacing = entries[1].time - entries[0].time

  // The resting level is the mean of `count` readings. Each that's over a second old is taken out,
  // as if it were at that level.
  var motions = List<Int>(), total = i128(entries[0].counts) * 1_000_000_000, count = 1
  for index, entry in entries[1..] {
    (value, level) = (entry.counts * 1_000_000_000, Int(total.floor_div(count)))
    motions.push(value - level)
    total += value
    count += 1
    while entry.time - entries[index + 2 - count].time > 1s {
      total -= level
      count -= 1
    }
  }

  motions = after_cut(motions, entries, limits.band.low, keeps_slow: false)
  motions = after_cut(motions, entries, limits.band.high, keeps_slow: true)
  overdue = entries[entries.size - 1].time + min(first_spacing * 3 / 2, 1s) + 1us
  Run {
    began: entries[0].time,
    times: entries[1..].map(entry => entry.time),
    motions,
    end: min(overdue, next else overdue),
    limits,
    is_out_of_band: is_too_fast(limits.band.low, entries[..2]),
  }
}

fn hertz_of(cut: Cut) -> F64? {
  if cut is :at(hertz) { F64(hertz.units) / 10.0 } else { none }
}

// Whether the cut is at least half of the rate at which these readings came.
fn is_too_fast(cut: Cut, entries: [Entry]) -> Bool {
  elapsed = entries[entries.size - 1].time - entries[0].time
  cut is :at(hertz) and elapsed * hertz.units * 2 >= 10s * (entries.size - 1)
}

// Solves y'' + √2 y' + y = motion by the trapezoid rule, which is the bilinear transform. The slow
// part of the motion is y, and the fast part is y''.
fn after_cut(motions: [Int], entries: [Entry], cut: Cut, keeps_slow: Bool) -> List<Int> {
  hertz = hertz_of(cut) else return motions
  if is_too_fast(cut, entries[..2]) {
    return motions.map(it => if keeps_slow { it } else { 0 })
  }

  var passed = List<Int>(), y = 0.0, slope = 0.0, last = 0.0
  for index, motion in motions {
    (x, root) = (F64(motion), F64(2).sqrt())
    latest = entries[..index + 2].last_items(241)
    paced = if is_too_fast(cut, latest) { entries[..2] } else { latest }
    spacing = (paced[paced.size - 1].time - paced[0].time).float_seconds() / F64(paced.size - 1)
    h = (pi * hertz * spacing).tan()
    slopes = (2.0 * slope + h * (last + x - 2.0 * y)) / (1.0 + root * h + h * h)
    (y, slope, last) = (y + h * slopes, slopes - slope, x)
    if keeps_slow and is_too_fast(cut, latest) { (y, slope) = (x, 0.0) }
    part = if keeps_slow { y } else { x - root * slope - y }
    passed.push(part.round().to_int() else panic("a post's readings have 32 bits"))
  }

  passed
}

// Whether two periods of every cut have gone by.
fn Run.has_settled_by(self, time: Moment) -> Bool {
  [@limits.band.low, @limits.band.high].all(
    cut => cut is not :at(hertz) or (time - @began) * hertz.units >= 20s
  )
}

pub data Mean { total: i128, count: Int }

// The fewest of the readings before `end` that cover `span`. Each covers the time since the last.
fn Run.mean_before(self, end: Int, span: Duration) -> Mean? {
  var total: i128 = 0, covered = 0s
  for index in reverse 0..end {
    since = @times.get(index - 1) else @began
    total += @motions[index].abs()
    covered += @times[index] - since
    if covered < span { continue }
    return if @has_settled_by(since) { Mean { total, count: end - index } } else { none }
  }

  none
}

// The short-term and long-term averages after `count` readings, once those can cover both.
pub fn Run.means(self, count: Int) -> (Mean, Mean)? {
  if @is_out_of_band { return none }
  short = try @mean_before(count, @limits.short)
  (short, try @mean_before(count - short.count, @limits.long))
}

pub fn Run.count_at(self, now: Moment) -> Int { @times.count(time => time <= now) }

pub fn run_at(all: [Run], now: Moment) -> read Run? {
  all.first_where(run => run.times[0] <= now < run.end)
}

pub fn hearing(all: [Run], from: Moment, to: Moment) -> Hearing {
  run = all.first_where(it => it.times[0] <= from and to < it.end) else return :deaf(:gap)
  if run.is_out_of_band { return :deaf(:out_of_band) }
  if run.means(run.count_at(from)) is none { :deaf(:warming_up) } else { :throughout }
}

// The highest ratio at any reading from `from` through `to`.
pub fn peak(all: [Run], from: Moment, to: Moment) -> F64 {
  var highest = 0.0
  for run in all {
    for index, time in run.times {
      if from <= time <= to and run.means(index + 1) is some((short, long)) and short.total > 0 {
        highest = max(highest, F64(short.total * long.count) / F64(long.total * short.count))
      }
    }
  }

  highest
}

pub fn triggers(post: Post) -> List<Trigger> {
  var found = List<Trigger>()
  for station, log in post.logs {
    for run in runs(log, post.limits) {
      var since: Moment? = none
      for index, time in run.times {
        (short, long) = run.means(index + 1) else continue
        ratio = if since is none { post.limits.trigger } else { post.limits.release }
        if short.total * long.count * 10 > long.total * short.count * ratio.units {
          since = since else time
        } else if since.take() is some(start) {
          found.push(Trigger { station, start, end: time, is_cut: false })
        }
      }

      if since is some(start) {
        found.push(Trigger { station, start, end: run.end, is_cut: true })
      }
    }
  }

  found.sorted_by(trigger => (trigger.start, trigger.station))
}

// Opens a window at each free trigger in turn, and looks ahead to see who's in it.
pub fn events(all: [Trigger], limits: Thresholds) -> List<Event> {
  var found = List<Event>(), first = 0
  while first < all.size {
    start = all[first].start
    inside = all[first..].filter(trigger => trigger.start <= start + limits.window)
    var stations = List<Size>(), deciding: Size? = none, end = start
    for at, trigger in inside {
      stations.push_unique(trigger.station)
      if stations.size >= limits.needed { deciding = deciding else at }
      end = max(end, trigger.end)
    }

    if deciding is some(at) {
      if found.last() is some(last) { found[found.size - 1].end = min(last.end, start) }
      found.push(Event {
        start,
        declared: inside[at].start,
        end,
        triggers: Frozen.of(copy inside),
        deciding: at,
      })

      first += inside.size
    } else {
      first += 1
    }
  }

  found
}

pub fn matches(mark: Mark, event: Event) -> Bool {
  mark.start - 2s <= event.declared and event.start <= mark.end
}

// The mark that names each event.
pub fn names(marked: [Mark], all: [Event]) -> List<Mark?> {
  var winners = List<Size?>()
  for at, event in all {
    matching = List.filled_by(marked.size, it => it).filter(it => matches(marked[it], event))
    unused = matching.filter(it => not winners.has(it))
    rest = if unused.is_empty() { matching } else { unused }
    first = rest.filter(it => {
      marked[it].kind is :quake and not all[at + 1..].any(later => matches(marked[it], later))
    })

    winners.push((if first.is_empty() { rest } else { first }).min_by(it => marked[it].start))
  }

  winners.map(winner => winner.map(it => marked[it]))
}
