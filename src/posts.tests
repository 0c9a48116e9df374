// Makes up untidy recordings for tests. Unlike a scene's, these stations each have their own rate,
// clock and offset, and their recorders go wrong in all the ways that real ones do.
import random { Rng }
import ./bands { Band, Cut }
import ./detection { Event }
import ./marks { Kind, Mark }
import ./recording { Recording }
import ./station { Station, billionths }
import ./thresholds { Thresholds }

pub const length = 24s

// A reading as the recorder wrote it, in counts.
pub data Entry { time: Moment, counts: Int }

// `logs` has each station's readings.
pub data Post { logs: List<List<Entry>>, limits: Thresholds }

data Quake { start: Moment, length: Duration, strength: Int }

type Mishap = one_missing | outage | filler | new_rate | early_reading | late_reading

fn pick<T: Copy>(edit rng: Rng, choices: [T]) -> T { choices[rng.below(choices.size)] }

fn up_to(edit rng: Rng, limit: Duration) -> Duration { 1us * rng.below(limit.micros()) }

fn any_interval(edit rng: Rng) -> Duration {
  pick(edit rng, [25ms, 33_333us, 100ms, 100ms, 250ms, 800ms, 1s])
}

fn any_offset(edit rng: Rng) -> Int { pick(edit rng, [0, 40, -2500, 900_000, 2_000_000_000]) }

// At least one cut is on. Some are exactly half of a station's rate.
fn any_band(edit rng: Rng) -> Band {
  cuts: List<Cut> = [
    :at(0.4),
    :at(0.5),
    :at(1.0),
    :at(2.0),
    :at(3.0),
    :at(5.0),
    :at(15.0),
    :at(20.0),
  ]
  slower = rng.below(cuts.size - 1)
  (low, high) = (cuts[slower], pick(edit rng, cuts[slower + 1..]))
  pick(edit rng, [Band { low }, Band { high }, Band { low, high }])
}

pub fn post(seed: u64, has_band: Bool = false) -> Post {
  var rng = random.new(seed)
  quakes = List.filled_by(5, _ => Quake {
    start: Moment.epoch() + up_to(edit rng, length),
    length: 300ms + up_to(edit rng, 2s),
    strength: pick(edit rng, [3, 8, 40]),
  })

  logs = List.filled_by(2 + rng.below(3), _ => record(edit rng, quakes))
  limits = Thresholds {
    trigger: if rng.below(2) == 0 { 2.0 } else { 3.5 },
    release: if rng.below(2) == 0 { 1.2 } else { 2.0 },
    short: pick(edit rng, [100ms, 300ms, 500ms]),
    long: pick(edit rng, [200ms, 1s, 2s]),
    window: pick(edit rng, [500ms, 1s, 3s]),
    needed: 1 + rng.below(min(logs.size, 3)),
    band: if has_band { any_band(edit rng) } else { Band {} },
  }

  Post { logs, limits }
}

fn record(edit rng: Rng, quakes: [Quake]) -> List<Entry> {
  var log = List<Entry>(), interval = any_interval(edit rng), offset = any_offset(edit rng)
  var time = Moment.epoch() + if rng.below(2) == 0 { 0s } else { up_to(edit rng, 2s) }
  var next_mishap = time + up_to(edit rng, 12s), filler = 0, filler_end = time
  (travel, rounding) = (up_to(edit rng, 1s), pick(edit rng, [1us, 1ms]))
  while time < Moment.epoch() + length {
    felt = quakes.filter(quake => quake.start <= time - travel < quake.start + quake.length)
    shaking = (8 + rng.below(5)) * (1 + felt.sum(quake => quake.strength))
    counts = if time < filler_end { filler } else { offset + shaking * (log.size % 2 * 2 - 1) }
    log.push(Entry { time: time.round_down(rounding), counts })

    var step = interval
    if time >= next_mishap {
      next_mishap = time + up_to(edit rng, 8s)
      match pick(edit rng, Mishap.all) {
        :one_missing => step = interval * 2
        :outage => (step, offset) = (interval * 2 + up_to(edit rng, 3s), any_offset(edit rng))
        :filler => {
          filler = pick(edit rng, [0, counts, -2_147_483_648])
          filler_end = time + up_to(edit rng, 4s)
        }
        :new_rate => {
          interval = any_interval(edit rng)
          step = interval
        }
        :early_reading => step = interval * pick(edit rng, [1, 4, 5]) / 6
        :late_reading => step = interval * pick(edit rng, [7, 9, 10]) / 6
      }
    }

    time += step
  }

  log
}

// What would have been loaded if the recorders had stopped just after `until`.
pub fn Post.recording(self, until: Moment = Moment.epoch() + length) -> Recording {
  var stations = List<Station>()
  for index, log in @logs {
    var source = Station.new("S{index}")
    for entry in log {
      if entry.time <= until { source.add(entry.time, entry.counts * billionths) }
    }

    stations.push(source)
  }

  Recording { title: "post", stations, start: Moment.epoch(), end: until }
}

// Times to look at. Most are at a reading or a microsecond from one, where answers change.
pub fn Post.moments(self, seed: u64, count: Size) -> List<Moment> {
  var rng = random.new(seed)
  List.filled_by(count, _ => {
    log = @logs[rng.below(@logs.size)]
    nudge = pick(edit rng, [-1us, 0s, 1us, up_to(edit rng, 1500ms)])
    min(max(pick(edit rng, log).time + nudge, Moment.epoch()), Moment.epoch() + length)
  })
}

// Marks that overlap, in no order, each with its own note. Many only just match one of the events,
// or only just don't.
pub fn marks_around(seed: u64, events: [Event]) -> List<Mark> {
  var rng = random.new(seed)
  List.filled_by(rng.below(9), index => {
    var start = Moment.epoch() + 1s * rng.below(length / 1s)
    var end = start + up_to(edit rng, 10s)
    if events.get(rng.below(events.size * 2 + 1)) is some(event) {
      nudge = pick(edit rng, [0s, 1us])
      if rng.below(2) == 0 {
        start = event.declared + 2s + nudge
      } else {
        end = event.start - nudge
      }
    }

    Mark {
      start: min(start, end),
      end: max(start, end),
      kind: pick(edit rng, Kind.all),
      note: "mark {index}",
    }
  })
}
