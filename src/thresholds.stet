// What the analyst can change about the detector.

// The short-term average as a multiple of the long-term one.
pub type Ratio = Decimal(1) where 0.1 <= it <= 1000.0
pub type Span = Duration where 100ms <= it <= 1h
pub type StationCount = Int where it >= 1

pub data Thresholds {
  // A station triggers when its ratio rises above `trigger`, until it falls to `release`.
  trigger: Ratio = 3.5,
  release: Ratio = 1.5,
  // The short-term average covers the latest readings, and the long-term one those before them.
  short: Span = 1s,
  long: Span = 10s,
  // An event needs this many different stations to trigger within `window`.
  window: Span = 5s,
  stations: StationCount = 3,
} where release <= trigger, "the release ratio can't be above the trigger ratio"
