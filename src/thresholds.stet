// What the analyst can change about the detector.
import ./bands { Band }

pub type Tenths = Decimal(1)

// The short-term average as a multiple of the long-term one.
pub type Ratio = Tenths where 0.1 <= it <= 1000.0
pub type Span = Duration where 100ms <= it <= 1h
pub type StationCount = Int where it >= 1

pub data Thresholds {
  // A station triggers when its ratio rises above `trigger`, until it falls to `release`.
  trigger: Ratio = 3.5,
  release: Ratio = 1.5,
  // The short-term average covers the latest readings, and the long-term one those before them.
  short: Span = 1s,
  long: Span = 10s,
  // An event needs this many different stations to trigger within `window`.
  window: Span = 5s,
  stations: StationCount = 3,
  band: Band = Band {},
} where release <= trigger, "the release ratio can't be above the trigger ratio"

// For drawing and explaining. The detector compares exactly.
pub fn Thresholds.trigger_as_float(self) -> F64 { F64(@trigger.units) / 10.0 }

pub table Knob | title: Str {
  trigger      | "trigger"
  release      | "release"
  short        | "short"
  long         | "long"
  window       | "window"
  stations     | "need"
}

pub fn Thresholds.text(self, knob: Knob) -> Text {
  match knob {
    :trigger => "{@trigger}×"
    :release => "{@release}×"
    :short => "{@short.float_seconds()}s"
    :long => "{@long.float_seconds()}s"
    :window => "{@window.float_seconds()}s"
    :stations => "{@stations}"
  }
}

pub type Direction = up | down

// Returns none if the threshold can't go any further that way.
pub fn Thresholds.turned(self, knob: Knob, direction: Direction) -> Thresholds? {
  sign = if direction is :up { 1 } else { -1 }
  tenth: Tenths = 0.1
  var Thresholds { trigger, release, short, long, window, stations, band } = self
  match knob {
    :trigger => trigger = try Ratio.of(trigger + tenth * sign)
    :release => release = try Ratio.of(release + tenth * sign)
    :short => short = try Span.of(short + 100ms * sign)
    :long => long = try Span.of(long + 1s * sign)
    :window => window = try Span.of(window + 500ms * sign)
    :stations => stations = try StationCount.of(stations + sign)
  }

  if release > trigger { return none }
  Thresholds { trigger, release, short, long, window, stations, band }
}

test "each knob turns its own threshold, and turns back" {
  (knob, usual) = (each(Knob.all), Thresholds {})
  raised = usual.turned(knob, :up) else panic("there's room")
  expect Knob.all.filter(other => raised.text(other) != usual.text(other)) == [knob]
  expect raised.turned(knob, :down) == usual
}

expect Thresholds { trigger: 1.5 }.turned(:trigger, :down) is none
expect Thresholds { stations: 1 }.turned(:stations, :down) is none
expect Thresholds { short: 150ms }.text(:short) == "0.15s"
