// What the analyst can change about the detector.
import ./bands { Band, Cut, Hertz }

pub type Tenths = Decimal(1)

// The short-term average as a multiple of the long-term one.
pub type Ratio = Tenths where 0.1 <= it <= 1000.0
pub type Span = Duration where 100ms <= it <= 1h
pub type StationCount = Int where it >= 1

pub data Thresholds {
  // A station triggers when its ratio rises above `trigger`, until it falls to `release`.
  trigger: Ratio = 3.5,
  release: Ratio = 1.5,
  // The short-term average covers the latest readings, and the long-term one those before them.
  short: Span = 1s,
  long: Span = 10s,
  // An event needs this many different stations to trigger within `window`.
  window: Span = 5s,
  needed: StationCount = 3,
  band: Band = Band {},
} where release <= trigger, "the release ratio can't be above the trigger ratio"

// For drawing and explaining. The detector compares exactly.
pub fn Thresholds.trigger_as_float(self) -> F64 { F64(@trigger.units) / 10.0 }

pub table Knob | title: Str {
  trigger      | "trigger"
  release      | "release"
  short        | "short"
  long         | "long"
  window       | "window"
  needed       | "need"
  low          | "low"
  high         | "high"
}

pub fn Thresholds.text(self, knob: Knob) -> Text {
  match knob {
    :trigger => "{@trigger}×"
    :release => "{@release}×"
    :short => "{@short.float_seconds()}s"
    :long => "{@long.float_seconds()}s"
    :window => "{@window.float_seconds()}s"
    :needed => "{@needed}"
    :low => with_unit(@band.low)
    :high => with_unit(@band.high)
  }
}

fn with_unit(cut: Cut) -> Text {
  if cut is :off { "{cut}" } else { "{cut} Hz" }
}

pub type Direction = up | down

const cut_steps: List<Hertz> = [0.5, 1.0, 2.0, 3.0, 5.0, 8.0, 10.0, 15.0, 20.0]

// The next step from `cut`, if there is one. Off is past the last step in the direction `to_off`.
fn stepped(cut: Cut, direction: Direction, to_off: Direction) -> Cut? {
  if cut is :off and direction == to_off { return none }
  next = match direction {
    :up => cut_steps.first_where(step => cut is not :at(hertz) or step > hertz)
    :down => cut_steps.last_where(step => cut is not :at(hertz) or step < hertz)
  }

  if next is some(step) { :at(step) } else if direction == to_off { :off } else { none }
}

// Returns none if the threshold can't go any further that way.
pub fn Thresholds.turned(self, knob: Knob, direction: Direction) -> Thresholds? {
  sign = if direction is :up { 1 } else { -1 }
  tenth: Tenths = 0.1
  var Thresholds { trigger, release, short, long, window, needed, .. } = self
  var Band { low, high } = @band
  match knob {
    :trigger => trigger = try Ratio.of(trigger + tenth * sign)
    :release => release = try Ratio.of(release + tenth * sign)
    :short => short = try Span.of(short + 100ms * sign)
    :long => long = try Span.of(long + 1s * sign)
    :window => window = try Span.of(window + 500ms * sign)
    :needed => needed = try StationCount.of(needed + sign)
    :low => low = try stepped(low, direction, to_off: :down)
    :high => high = try stepped(high, direction, to_off: :up)
  }

  if release > trigger or not bands.are_in_order(low, high) { return none }
  Thresholds { trigger, release, short, long, window, needed, band: Band { low, high } }
}

test "each knob turns its own threshold, and turns back" {
  (knob, usual) = (each(Knob.all), Thresholds { band: Band { high: :at(20.0) } })
  raised = usual.turned(knob, :up) else panic("there's room")
  expect Knob.all.filter(other => raised.text(other) != usual.text(other)) == [knob]
  expect raised.turned(knob, :down) == usual
}

expect Thresholds { trigger: 1.5 }.turned(:trigger, :down) is none
expect Thresholds { needed: 1 }.turned(:needed, :down) is none
expect Thresholds { short: 150ms }.text(:short) == "0.15s"

// What a knob shows at each turn, until it goes no further.
fn turns(band: Band, knob: Knob, direction: Direction) -> Text {
  var limits = Thresholds { band }, shown = List<Text>()
  while limits.turned(knob, direction) is some(next) {
    limits = next
    shown.push(limits.text(knob).trim_suffix(" Hz"))
  }

  shown.join(" ")
}

test "a cut goes by steps, with off below low's and above high's" {
  expect turns(Band {}, :low, :up) == "0.5 1 2 3 5 8 10 15 20"
  expect turns(Band {}, :high, :down) == "20 15 10 8 5 3 2 1 0.5"
  expect turns(Band { low: :at(2.5) }, :low, :down) == "2 1 0.5 off"
  expect turns(Band { high: :at(9.0) }, :high, :up) == "10 15 20 off"
  expect turns(Band { low: :at(30.0) }, :low, :up) == ""
  expect turns(Band { high: :at(0.3) }, :high, :down) == ""
}

test "a step always leaves low below high" {
  band = Band { low: :at(3.0), high: :at(10.0) }
  expect turns(band, :low, :up) == "5 8" and turns(band, :high, :down) == "8 5"
  expect turns(Band { low: :at(20.0) }, :high, :down) == ""
}
