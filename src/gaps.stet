// Where a station's gaps fall, and what its resting level is. These are the rules in NOTES.md, for
// the claims in station.stet. They repeat its numbers on purpose, so that one slip can't change
// both.

// A reading as the recorder gave it. A `log` is all of a station's readings so far.
pub data Entry { time: Moment, value: Int }

// How many readings at the end of the log have the same value.
pub spec fn repeats(log: [Entry]) -> Int {
  claim min(log.size, 1) <= result <= log.size

  last = log.size - 1
  if last <= 0 { return log.size }
  if log[last].value == log[last - 1].value { repeats(log[..last]) + 1 } else { 1 }
}

pub spec fn ends_in_filler(log: [Entry]) -> Bool {
  repeats(log) >= 10 and log[log.size - 1].time - log[log.size - repeats(log)].time >= 1s
}

pub spec fn keeps_pace(spacing: Duration, first_spacing: Duration) -> Bool {
  0s < spacing <= 1s and first_spacing * 2 / 3 <= spacing <= first_spacing * 3 / 2
}

// The readings since the last gap, which are called a `run`.
pub spec fn since_gap(log: [Entry]) -> [Entry] {
  claim result.size <= log.size and result == log[log.size - result.size..]
  claim every i in 1..result.size {
    keeps_pace(result[i].time - result[i - 1].time, result[1].time - result[0].time)
  }

  entry = log.last() else return []
  if ends_in_filler(log) { return [] }
  before = since_gap(log[..log.size - 1])
  run = before + [entry]
  if before.size == 0 { return run }
  spacing = entry.time - before[before.size - 1].time
  if keeps_pace(spacing, run[1].time - run[0].time) { run } else { [entry] }
}

pub spec data Rest { level: Int, left_over: Int = 0 }

// How many of a run's readings are over a second older than its last.
pub spec fn older(run: [Entry]) -> Int {
  claim 0 <= result <= max(run.size - 1, 0)
  claim result == 0 or run[run.size - 1].time - run[result - 1].time > 1s
  claim every i in result..run.size { run[run.size - 1].time - run[i].time <= 1s }

  (run.find_last_where(entry => run[run.size - 1].time - entry.time > 1s) else -1) + 1
}

// The resting level starts at the run's first reading, and then follows the last second or so. What
// rounding leaves over is carried on, so that it follows even the smallest drift.
pub spec fn rest(run: [Entry]) -> Rest {
  last = run.size - 1
  if last < 0 { return Rest { level: 0 } }
  if last == 0 { return Rest { level: run[0].value } }
  before = rest(run[..last])
  (pull, weight) = (run[last].value - before.level + before.left_over, run.size - older(run))
  Rest { level: before.level + pull.floor_div(weight), left_over: pull.floor_mod(weight) }
}

// A station that keeps time and never repeats itself has no gap, so none of its readings is
// dropped.
pub proof fn steady_readings_have_no_gap(log: [Entry], interval: Duration) {
  require 0s < interval <= 1s
  require every i in 1..log.size {
    log[i].time - log[i - 1].time == interval and log[i].value != log[i - 1].value
  }

  claim since_gap(log) == log
}

// A sensor's offset moves the resting level by just as much, so it never counts as motion.
pub proof fn an_offset_is_not_motion(plain: [Entry], shifted: [Entry], offset: Int) {
  require plain.size == shifted.size, plain.size > 0
  require every i in 0..plain.size {
    shifted[i].time == plain[i].time and shifted[i].value == plain[i].value + offset
  }

  claim rest(shifted) == Rest { ..rest(plain), level: rest(plain).level + offset }
}
