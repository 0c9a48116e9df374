part of rules

proof fn onsets_are_the_stations_own(readings: Recording, found: Detection) {
  require found.is_from(readings)
  claim every onset in found.grouping.onsets {
    onset.station < readings.stations.size
      and begins_at(readings.stations[onset.station], found.limits, onset.time)
  }

  claim every index in 0..readings.stations.size, time: Moment {
    if begins_at(readings.stations[index], found.limits, time) {
      any onset in found.grouping.onsets { onset.station == index and onset.time == time }
    }
  }
}

proof fn is_triggering(
  readings: Recording,
  limits: Thresholds,
  from: Moment,
  to: Moment,
  onset: Onset,
) {
  require onset.station < readings.stations.size, from <= onset.time <= to
  require begins_at(readings.stations[onset.station], limits, onset.time)
  claim triggering(readings, limits, from, to).has(onset.station)

  prove range_list(0, readings.stations.size)[onset.station] == onset.station
}

proof fn hears_only_the_past(source: Station, limits: Thresholds) {
  claim every it in source.stretches, i in 0..it.samples.size {
    it.heard(limits.band)[..i + 1]
      == filter.output(it.samples[..i + 1], it.first_spacing, limits.band)
  } by {
    filter.later_samples_change_nothing(it.samples, it.first_spacing, limits.band, i + 1)
  }
}

proof fn keeps_beginning(
  one: Station,
  other: Station,
  limits: Thresholds,
  time: Moment,
  now: Moment,
) {
  require station.agree_until(one, other, now), time <= now, begins_at(one, limits, time)
  claim begins_at(other, limits, time)

  hears_only_the_past(one, limits)
  hears_only_the_past(other, limits)
}

proof fn keeps_onsets(
  one: Recording,
  other: Recording,
  mine: Detection,
  theirs: Detection,
  now: Moment,
) {
  require mine.is_from(one), theirs.is_from(other), mine.limits == theirs.limits
  require agree_until(one, other, now)
  claim every onset in mine.grouping.onsets {
    if onset.time <= now { theirs.grouping.onsets.has(onset) }
  }

  onsets_are_the_stations_own(one, mine)
  onsets_are_the_stations_own(other, theirs)
  prove every onset in mine.grouping.onsets {
    if onset.time <= now {
      begins_at(other.stations[onset.station], mine.limits, onset.time)
    }
  } by {
    keeps_beginning(
      one.stations[onset.station],
      other.stations[onset.station],
      mine.limits,
      onset.time,
      now,
    )
  }
}
