// The frequencies that the detector hears.
import ./station { Interval }

pub type Hertz = Decimal(1) where 0.1 <= it <= 50.0

pub type Cut = off | at(Hertz)

// `low` cuts slower motion, and `high` cuts faster motion.
pub data Band { low: Cut = :off, high: Cut = :off }
  where are_in_order(low, high), "low must be below high"

pub fn are_in_order(low: Cut, high: Cut) -> Bool {
  if low is :at(slowest) and high is :at(fastest) { slowest < fastest } else { true }
}

pub fn Band.is_off(self) -> Bool { @low is :off and @high is :off }

// Whether the cut is at least half of the rate of readings that are this far apart.
pub fn Cut.is_too_fast_for(self, spacing: Interval) -> Bool {
  self is :at(hertz) and hertz.units * spacing.micros() >= 5_000_000
}
