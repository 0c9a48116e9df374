// The detector's rules from NOTES.md, proved from one end to the other. They speak only of the
// stations' readings and of what `Detection.new` makes of them, which is what `is_from` says.
import ./catalog { Onset, stations_of }
import ./detection { Detection, begins_at }
import ./filter
import ./recording { Recording }
import ./station { Station, Stretch }
import ./thresholds { Thresholds }

part proofs/rules

// The stations at which a trigger begins at any time from `from` through `to`.
pub spec fn triggering(
  readings: Recording,
  limits: Thresholds,
  from: Moment,
  to: Moment,
) -> SpecSet<Int> {
  SpecSet.of(range_list(0, readings.stations.size)).filter(index => {
    0 <= index < readings.stations.size and any time: Moment {
      from <= time <= to and begins_at(readings.stations[index], limits, time)
    }
  })
}

// Rule 1.
pub proof fn an_event_needs_enough_stations(readings: Recording, found: Detection, index: Size) {
  require found.is_from(readings), index < found.events.size

  spec event = found.events[index]
  claim event.declared - event.start <= found.limits.window
  claim triggering(readings, found.limits, event.start, event.declared).size()
    >= found.limits.needed

  onsets_are_the_stations_own(readings, found)
  group = found.grouping.groups[index]
  agreed = stations_of(found.grouping.onsets[group.first..group.deciding + 1])
  all = triggering(readings, found.limits, event.start, event.declared)
  prove every onset in found.grouping.onsets[group.first..group.deciding + 1] {
    all.has(onset.station)
  } by {
    is_triggering(readings, found.limits, event.start, event.declared, onset)
  }

  pigeonhole<Int, Int>(agreed.keys(), key => key, all.keys())
}

// Rule 1, for the stations that are named in the events file.
pub proof fn an_event_names_enough_stations(found: Detection, index: Size) {
  require index < found.events.size
  claim found.events[index].stations().size >= found.limits.needed

  catalog.a_group_has_enough_stations(found.grouping, index)
  group = found.grouping.groups[index]
  prove found.events[index].triggers.value.map(it => it.station)
    == found.grouping.onsets[group.first..group.end].map(it => it.station)
}

// Rule 2. The first of the triggers is in the window of an event, which may have opened earlier.
pub proof fn enough_stations_make_an_event(
  readings: Recording,
  found: Detection,
  from: Moment,
  to: Moment,
) {
  require found.is_from(readings), to - from <= found.limits.window
  require triggering(readings, found.limits, from, to).size() >= found.limits.needed
  claim any event in found.events {
    from - event.start <= found.limits.window and event.declared <= to
  }

  onsets_are_the_stations_own(readings, found)
  onsets = found.grouping.onsets
  first = onsets.partition_point(onset => onset.time < from)
  end = onsets.partition_point(onset => onset.time <= to)
  agreed = triggering(readings, found.limits, from, to)
  prove every index in agreed.keys() {
    any i in first..end { onsets[i].station == index }
  }

  prove first < end
  pigeonhole<Int, Int>(agreed.keys(), key => key, stations_of(onsets[first..end]).keys())
  catalog.declared_by_the_last(found.grouping, first, end - 1)
}

pub spec fn agree_until(one: Recording, other: Recording, now: Moment) -> Bool {
  one.stations.size == other.stations.size and every index in 0..one.stations.size {
    station.agree_until(one.stations[index], other.stations[index], now)
  }
}

// Rule 4. `Station.add` claims that a reading leaves a station in agreement with its former self
// until just before that reading. The two recordings can be swapped, so nothing is made either.
pub proof fn later_readings_change_nothing(
  one: Recording,
  other: Recording,
  mine: Detection,
  theirs: Detection,
  now: Moment,
) {
  require mine.is_from(one), theirs.is_from(other), mine.limits == theirs.limits
  require agree_until(one, other, now)
  claim mine.grouping.onsets[..mine.grouping.count_at(now)]
    == theirs.grouping.onsets[..theirs.grouping.count_at(now)]
  claim every index, event in mine.events {
    if event.declared <= now {
      index < theirs.events.size
        and theirs.events[index].start == event.start
        and theirs.events[index].declared == event.declared
    }
  }

  keeps_onsets(one, other, mine, theirs, now)
  keeps_onsets(other, one, theirs, mine, now)
  count = mine.grouping.count_at(now)
  same_members_sorted(
    mine.grouping.onsets[..count],
    theirs.grouping.onsets[..theirs.grouping.count_at(now)],
    (a, b) => a.time < b.time or (a.time == b.time and a.station < b.station),
  )

  prove every index in 0..mine.events.size {
    catalog.carries_over(mine.grouping, theirs.grouping, count, index)
  } by {
    catalog.later_triggers_change_nothing(mine.grouping, theirs.grouping, count, index)
  }
}

// Rule 5, for triggers. A stretch's first reading is one spacing before its first sample.
pub proof fn a_trigger_needs_a_settled_filter(stretch: Stretch, limits: Thresholds, time: Moment) {
  require detection.begins_in(stretch, limits, time)
  claim limits.band.can_be_heard(stretch.first_spacing)
  claim time - stretch.start() + stretch.first_spacing
    >= limits.band.settling() + limits.long + limits.short
}

// Rule 11. The app's detections are always `is_from` its readings, whichever bands came before.
pub proof fn no_band_changes_nothing(stretch: Stretch, limits: Thresholds) {
  require limits.band.low is :off, limits.band.high is :off
  claim stretch.heard(limits.band) == stretch.samples
  claim limits.band.settling() == 0s and limits.band.can_be_heard(stretch.first_spacing)
}
