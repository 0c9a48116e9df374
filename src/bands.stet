// The frequencies that the detector hears.
import ./station { Spacing }
import ./thresholds { Tenths }

pub type Hertz = Tenths where 0.1 <= it <= 50.0

pub type Cut = off | at(Hertz)

pub Cut is Shown {
  fn text(self) -> Text {
    if self is :at(hertz) { hertz.text().without_trailing_zeros() } else { "off" }
  }
}

pub Cut is FromText {
  misfit = "must be off, or hertz from 0.1 to 50.0 in tenths"

  fn read(text: Str) -> Cut? {
    if text == "off" { :off } else { :at(try Hertz.of(try Tenths.read(text))) }
  }
}

// `low` cuts slower motion, and `high` cuts faster motion.
pub data Band { low: Cut = :off, high: Cut = :off }
  where are_in_order(low, high), "low must be below high"

pub fn are_in_order(low: Cut, high: Cut) -> Bool {
  if low is :at(slowest) and high is :at(fastest) { slowest < fastest } else { true }
}

pub fn Band.is_off(self) -> Bool { @low is :off and @high is :off }

// Whether the cut is at least half of the rate of readings that are this far apart.
pub fn Cut.is_too_fast_for(self, spacing: Spacing) -> Bool {
  self is :at(hertz) and hertz.units * spacing.micros() >= 5_000_000
}

// Whether a stretch with this first spacing has enough readings a second to hear any of the band.
pub fn Band.can_be_heard(self, first_spacing: Spacing) -> Bool {
  // Low is below half of the rate if two spacings are less than its period.
  claim result
    == (@low is not :at(hertz) or 2 * first_spacing.micros() * hertz.units < 10s.micros())

  not @low.is_too_fast_for(first_spacing)
}

spec fn has_two_periods(time: Duration, cut: Cut) -> Bool {
  cut is not :at(hertz) or time.micros() * hertz.units >= 20_000_000
}

// Two periods of the lowest cut that's on.
pub fn Band.settling(self) -> Duration {
  claim every time: Duration {
    (time >= result)
      == (time >= 0s and has_two_periods(time, @low) and has_two_periods(time, @high))
  }

  lowest = if @low is :off { @high } else { @low }
  if lowest is :at(hertz) { 1us * 20s.micros().ceil_div(hertz.units) } else { 0s }
}

expect Band {}.settling() == 0s and Band { low: :at(1.0), high: :at(8.0) }.settling() == 2s
expect Band { high: :at(3.0) }.settling() == 666_667us
