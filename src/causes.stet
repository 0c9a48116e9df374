// Works out why the detector did or didn't declare an event between two times.
import ./averages
import ./bands { Band }
import ./detection { Deafness, Detection, Hearing, Trigger }
import ./recording { Recording }
import ./station { Station }
import ./thresholds { Thresholds }

// A time that's picked by eye, or with other thresholds, may be this much after a trigger.
pub const slack = 2s

// The first event whose stations were coming to agree at any time from `from` through `to`.
pub fn event_during(found: Detection, from: Moment, to: Moment) -> Size? {
  claim (result is not none)
    == any event in found.events { from <= event.declared and event.start <= to }

  index = found.events.partition_point(event => event.declared < from)
  if (try found.events.get(index)).start <= to { index } else { none }
}

// How many stations are said not to have heard: those that couldn't have triggered at some moment
// from `from` through `to`. If too few did trigger, those are left out whatever else they missed,
// since the shortfall isn't theirs.
pub fn deaf_count(readings: Recording, found: Detection, from: Moment, to: Moment) -> Size {
  stations = List.filled_by(readings.stations.size, index => index)
  triggered =
    stations.map(index => found.triggers_during(index, from, to).any(it => it.start >= from))
  are_too_few = triggered.count(it => it) < found.limits.needed
  stations.count(index => {
    is_excused = are_too_few and triggered[index]
    not is_excused and found.hearing(readings, index, from, to) is :deaf(_)
  })
}

pub type Cause =
  | joined(event: Size)      // Triggers went to an event that had already been declared.
  | too_far_apart(Duration)  // The shortest time in which enough stations triggered.
  | too_few(triggered: Size)

// Why the triggers that began from `from` through `to` didn't make an event of their own.
pub fn of_no_event(found: Detection, from: Moment, to: Moment) -> Cause {
  var latest = Map<Size, Moment>(), shortest: Duration? = none
  var taken_by: Size? = none, has_free = false
  for index in found.begun_by(from - 1us)..found.begun_by(to) {
    match found.event_of(index) {
      some(event) => taken_by = taken_by else event
      none => has_free = true
    }

    trigger = found.triggers[index]
    latest[trigger.station] = trigger.start
    if latest.values().sorted().get(latest.size - found.limits.needed) is some(earliest) {
      shortest = min(shortest else forever, trigger.start - earliest)
    }
  }

  // A straggler from an earlier event isn't the reason if the stations wouldn't have agreed anyway.
  would_agree = (shortest else forever) <= found.limits.window
  if taken_by is some(event) and (would_agree or not has_free) { return :joined(event) }
  if shortest is some(spread) { :too_far_apart(spread) } else { :too_few(latest.size) }
}

// What one station did. `peak` is its highest ratio. The last four cases say that the shaking
// wasn't enough, so they're only for a station that could hear throughout.
pub type Finding =
  | triggered(Trigger)
  | still_triggered(Trigger, Hearing)
  | deaf(Deafness, peak: F64?)
  | filtered_out(peak: F64, without_band: F64)
  | too_slow(peak: F64)  // It would have triggered if the long-term average had stayed as it was.
  | masked(peak: F64)    // An earlier trigger's shaking was in the long-term average.
  | too_weak(peak: F64)

// The long-term average has to grow this much for a miss to be put down to that.
const slow_growth = 1.5

// `from` is `slack` before the mark or the event that's being explained.
pub fn at_station(
  readings: Recording,
  found: Detection,
  index: Size,
  from: Moment,
  to: Moment,
) -> Finding {
  claim if result is :filtered_out(_, _) | :too_slow(_) | :masked(_) | :too_weak(_) {
    found.hearing(readings, index, from, to) is :throughout
  }

  // A station that's called still triggered was so when the mark began.
  claim if result is :still_triggered(it, _) {
    found.by_station[index].has(it) and it.start < from and min(from + slack, to) < it.end
  }

  // Unless the station triggered anyway, a gap is always reported.
  claim if result is :still_triggered(_, hearing) {
    hearing is :deaf(:gap) or hearing == found.hearing(readings, index, from, to)
  }

  claim if result is :deaf(reason, _) {
    reason is :gap or found.hearing(readings, index, from, to) == :deaf(reason)
  }

  triggers = found.triggers_during(index, from, to)
  if triggers.first_where(it => it.start >= from) is some(first) { return :triggered(first) }

  hearing = found.hearing(readings, index, from, to)
  earlier = triggers.first()
  if earlier is some(it) and min(from + slack, to) < it.end { return :still_triggered(it, hearing) }

  free_from = earlier?.end else from
  measured = levels(readings, found, index, free_from, to)
  if hearing is :deaf(reason) { return :deaf(reason, measured?.peak) }

  // A time that's short enough falls between two readings.
  it = measured else return :deaf(:gap, none)
  limits = found.limits
  if not limits.band.is_off()
      and unfiltered_peak_above_trigger(readings.stations[index], limits, free_from, to)
        is some(peak) {
    return :filtered_out(it.peak, peak)
  }

  if earlier is not none { return :masked(it.peak) }
  if it.long_at_loudest > it.first_long * slow_growth
      and it.loudest > it.first_long * limits.trigger_as_float() {
    return :too_slow(it.peak)
  }

  is_masked = not found.triggers_during(index, from - limits.long, from).is_empty()
  if is_masked { :masked(it.peak) } else { :too_weak(it.peak) }
}

// `loudest` is the highest short-term average.
data Levels { peak: F64, first_long: F64, loudest: F64, long_at_loudest: F64 }

fn levels(readings: Recording, found: Detection, index: Size, from: Moment, to: Moment) -> Levels? {
  var result: Levels? = none
  for stretch in found.filtered.stretches_during(readings, index, from, to) {
    averages.each_during(stretch, found.limits, from, to, (_, sums) => {
      (short, long) = (sums.short(), sums.long())
      var it = result
        else Levels { peak: 0.0, first_long: long, loudest: 0.0, long_at_loudest: long }
      it.peak = max(it.peak, sums.ratio())
      if short > it.loudest { (it.loudest, it.long_at_loudest) = (short, long) }
      result = it
    })
  }

  result
}

// The station's highest ratio with both cuts off, if that's above the trigger.
fn unfiltered_peak_above_trigger(
  source: Station,
  limits: Thresholds,
  from: Moment,
  to: Moment,
) -> F64? {
  var peak: F64? = none
  for stretch in source.stretches_during(from, to) {
    averages.each_during(stretch, Thresholds { ..limits, band: Band {} }, from, to, (_, sums) => {
      if sums.is_above(limits.trigger) { peak = max(peak else 0.0, sums.ratio()) }
    })
  }

  peak
}
