// Runs the detector over a whole recording, and says what it knew at any moment.
import ./averages { Averages, Lengths }
import ./bursts
import ./catalog { Catalog, Onset }
import ./recording { Recording }
import ./station { Station }
import ./thresholds { Thresholds }

// A trigger `is_cut` if the readings stopped before the ground calmed down.
pub data Trigger { station: Size, start: Moment, end: Moment, is_cut: Bool }

// An event starts with its first trigger, and is `declared` once enough stations have agreed. It
// lasts until all of its triggers have ended, or the next event starts.
pub data Event { start: Moment, declared: Moment, end: Moment }

// `triggers` lines up with the catalog's onsets, and `events` with its groups.
pub type Detection {
  pub readonly limits: Thresholds,
  pub readonly by_station: List<List<Trigger>>,
  pub readonly triggers: List<Trigger>,
  pub readonly grouping: Catalog,
  pub readonly events: List<Event>,
}

pub fn Detection.new(readings: Recording, limits: Thresholds) -> Detection {
  var by_station = List<List<Trigger>>(), triggers = List<Trigger>()
  for index, source in readings.stations {
    found = triggers_at(source, index, limits)
    triggers.extend(found)
    by_station.push(found)
  }

  triggers.sort_by(trigger => trigger.start)
  var grouping = Catalog.new(limits.window, limits.stations)
  for trigger in triggers {
    grouping.add(Onset { time: trigger.start, station: trigger.station })
  }

  events = List.filled_by(grouping.groups.size, index => event_at(grouping, triggers, index))
  Detection { limits, by_station, triggers, grouping, events }
}

fn triggers_at(source: Station, index: Size, limits: Thresholds) -> List<Trigger> {
  var triggers = List<Trigger>()
  for stretch in source.stretches {
    for burst in bursts.find(stretch.samples, Lengths.new(limits, stretch.interval), limits) {
      is_cut = burst.end == stretch.samples.size
      end = if is_cut { stretch.end } else { stretch.samples[burst.end].time }
      start = stretch.samples[burst.first].time
      triggers.push(Trigger { station: index, start, end, is_cut })
    }
  }

  triggers
}

fn event_at(grouping: Catalog, triggers: [Trigger], index: Size) -> Event {
  group = grouping.groups[index]
  var end = triggers[group.first].end
  for trigger in triggers[group.first..group.end] { end = max(end, trigger.end) }
  if grouping.groups.get(index + 1) is some(next) { end = min(end, triggers[next.first].start) }
  Event { start: triggers[group.first].start, declared: triggers[group.deciding].start, end }
}

// A station's triggers that are on at any time from `from` through `to`.
pub fn Detection.triggers_during(self, index: Size, from: Moment, to: Moment) -> [Trigger] {
  later = @by_station[index][@by_station[index].partition_point(trigger => trigger.end <= from)..]
  later[..later.partition_point(trigger => trigger.start <= to)]
}

pub fn Detection.declared_by(self, now: Moment) -> Size {
  @events.partition_point(event => event.declared <= now)
}

// Only the cases in which a station can hear have averages.
pub type Status = no_data | warming_up(left: Duration) | listening(Averages) | triggered(Averages)

pub fn Detection.status(self, readings: Recording, index: Size, now: Moment) -> Status {
  claim (result is :no_data)
    == every stretch in readings.stations[index].stretches { not stretch.is_on_during(now, now) }

  // The averages that are shown are full, and are of the present stretch's readings up to now.
  claim if result is :listening(sums) | :triggered(sums) {
    any stretch in readings.stations[index].stretches {
      stretch.is_on_during(now, now)
        and sums.lengths == Lengths.new(@limits, stretch.interval)
        and sums.count == stretch.count_at(now)
        and sums.count >= sums.lengths.short + sums.lengths.long
        and sums.describes(stretch.samples)
    }
  }

  stretch = readings.stations[index].stretch_at(now) else return :no_data
  lengths = Lengths.new(@limits, stretch.interval)
  sums = Averages.after(stretch.samples[..stretch.count_at(now)], lengths)
  if not sums.is_ready() {
    return :warming_up(stretch.interval * (lengths.warm_up() - sums.count))
  }

  if @triggers_during(index, now, now).is_empty() { :listening(sums) } else { :triggered(sums) }
}

// The worst state that a station's readings were in over some time.
pub type Hearing = gap | warming_up | throughout

pub fn Detection.hearing(
  self,
  readings: Recording,
  index: Size,
  from: Moment,
  to: Moment,
) -> Hearing {
  // There's no gap only if one stretch covers all of the time.
  claim if from <= to {
    (result is :gap) == every stretch in readings.stations[index].stretches {
      from < stretch.start() or stretch.end <= to
    }
  }

  claim if result is :throughout {
    any stretch in readings.stations[index].stretches {
      to < stretch.end
        and stretch.count_at(from) >= Lengths.new(@limits, stretch.interval).warm_up()
    }
  }

  stretch = readings.stations[index].stretch_at(from) else return :gap
  if to >= stretch.end { return :gap }
  is_ready = stretch.count_at(from) >= Lengths.new(@limits, stretch.interval).warm_up()
  if is_ready { :throughout } else { :warming_up }
}

// The window that's open at some moment: when it opened, the stations that have triggered in it so
// far, and its event if they were enough.
pub data Agreement { opened: Moment, stations: List<Size>, event: Size? }

pub fn Detection.agreement(self, now: Moment) -> Agreement? {
  declared = @declared_by(now)
  var first = @grouping.onsets.partition_point(onset => now - onset.time > @limits.window)
  var event: Size? = none
  if @grouping.groups.get(declared - 1) is some(group) {
    if group.first >= first {
      (first, event) = (group.first, declared - 1)
    } else {
      first = max(first, group.end)
    }
  }

  inside = @grouping.onsets[first..@grouping.count_at(now)]
  opener = try inside.first()
  Agreement {
    opened: opener.time,
    stations: Set.of(inside.map(onset => onset.station)).keys(),
    event,
  }
}
