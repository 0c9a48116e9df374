// Runs the detector over a whole recording, and says what it knew at any moment.
import ./averages { Averages, Spans, can_cover_both }
import ./bursts
import ./catalog { Catalog, Onset }
import ./filtered { Filtered }
import ./recording { Recording }
import ./station { Sample, Station, Stretch }
import ./thresholds { Thresholds }

// A trigger `is_cut` if the readings stopped before the ground calmed down.
pub data Trigger { station: Size, start: Moment, end: Moment, is_cut: Bool }

// An event starts with its first trigger, and is `declared` by the one at `deciding`, with which
// enough stations have agreed. It lasts until all of its triggers have ended, or the next event
// starts. Its triggers are shared, since the list of changes may have it many times.
pub data Event {
  start: Moment,
  declared: Moment,
  end: Moment,
  triggers: Frozen<List<Trigger>>,
  deciding: Size,
}

// Each station that has a trigger in the event, once, in the order of their first triggers.
pub fn Event.stations(self) -> List<Size> {
  spec own = @triggers.value
  claim result.size == SpecSet.of(own.map(it => it.station)).size()
  claim every index: Size {
    result.has(index) == any it in own { it.station == index }
  }

  claim every a in 0..result.size, b in a + 1..result.size, j in 0..own.size {
    if own[j].station == result[b] {
      any i in 0..j { own[i].station == result[a] }
    }
  }

  Set.of(@triggers.value.map(it => it.station)).keys()
}

// Whether these events come one after another, as a detection's do.
pub spec fn are_apart(events: [Event]) -> Bool {
  (every event in events { event.start <= event.declared < event.end })
    and every i in 0..events.size, j in i + 1..events.size { events[i].end <= events[j].start }
}

// Whether the rule for the two averages starts a trigger at this time.
pub spec fn begins_in(stretch: Stretch, limits: Thresholds, time: Moment) -> Bool {
  any i, sample in stretch.samples {
    sample.time == time
      and bursts.begins(
        stretch.heard(limits.band)[..i + 1],
        Spans.new(limits, stretch.first_spacing),
        limits,
      )
  }
}

pub spec fn begins_at(source: Station, limits: Thresholds, time: Moment) -> Bool {
  any stretch in source.stretches { begins_in(stretch, limits, time) }
}

// Whether the rule for the two averages has the station triggered at this time.
spec fn is_on_in(stretch: Stretch, limits: Thresholds, time: Moment) -> Bool {
  heard = stretch.heard(limits.band)[..stretch.count_at(time)]
  stretch.is_on_during(time, time)
    and bursts.is_triggered(heard, Spans.new(limits, stretch.first_spacing), limits)
}

spec fn is_on_at(source: Station, limits: Thresholds, time: Moment) -> Bool {
  any stretch in source.stretches { is_on_in(stretch, limits, time) }
}

spec fn covers(triggers: [Trigger], time: Moment) -> Bool {
  any it in triggers { it.start <= time < it.end }
}

// Whether these are one station's triggers, one after another.
spec fn are_in_turn(triggers: [Trigger], index: Int) -> Bool {
  (every trigger in triggers { trigger.station == index and trigger.start < trigger.end })
    and every a in 0..triggers.size, b in a + 1..triggers.size {
      triggers[a].end <= triggers[b].start
    }
}

spec fn precedes(a: Trigger, b: Trigger) -> Bool {
  a.start < b.start or (a.start == b.start and a.station < b.station)
}

pub type Detection {
  pub readonly limits: Thresholds,
  pub readonly filtered: Filtered,
  pub readonly by_station: List<List<Trigger>>,
  pub readonly triggers: List<Trigger>,
  // How the events were made. Other modules read this only in proofs and tests.
  pub readonly grouping: Catalog,
  pub readonly events: List<Event>,
}
  claim @filtered.band == @limits.band

  // The stations' triggers are all passed on to be grouped, once each, with the chosen thresholds.
  claim every index, own in @by_station { are_in_turn(own, index) }
  claim merges(@triggers, @by_station)
  claim has_onsets(@grouping, @triggers)
  claim @grouping.window == @limits.window and @grouping.needed == @limits.needed

  // Each group is an event.
  claim @events.size == @grouping.groups.size
  claim every index, event in @events {
    event.start == @grouping.onsets[@grouping.groups[index].first].time
      and event.declared == @grouping.onsets[@grouping.groups[index].deciding].time
  }

  claim every index, event in @events {
    event.triggers.value == @triggers[@grouping.groups[index].first..@grouping.groups[index].end]
      and event.deciding == @grouping.groups[index].deciding - @grouping.groups[index].first
  }

  claim every event in @events { event.start <= event.declared < event.end }
  claim every a in 0..@events.size, b in a + 1..@events.size { @events[a].end <= @events[b].start }

spec fn merges(all: [Trigger], by_station: [List<Trigger>]) -> Bool {
  (every trigger in all {
    trigger.station < by_station.size and by_station[trigger.station].has(trigger)
  })
    and (every own in by_station, trigger in own { all.has(trigger) })
    and every a in 0..all.size, b in a + 1..all.size { precedes(all[a], all[b]) }
}

spec fn has_onsets(grouping: Catalog, triggers: [Trigger]) -> Bool {
  grouping.onsets.size == triggers.size and every i, trigger in triggers {
    grouping.onsets[i].time == trigger.start and grouping.onsets[i].station == trigger.station
  }
}

// Whether these triggers begin and end exactly when the station's readings say so.
spec fn are_from(triggers: [Trigger], source: Station, limits: Thresholds) -> Bool {
  every time: Moment {
    (any it in triggers { it.start == time }) == begins_at(source, limits, time)
      and covers(triggers, time) == is_on_at(source, limits, time)
  }
}

pub spec fn Detection.is_from(self, readings: Recording) -> Bool {
  @filtered.is_from(readings)
    and @by_station.size == readings.stations.size
    and every index, source in readings.stations { are_from(@by_station[index], source, @limits) }
}

pub fn Detection.new(readings: Recording, limits: Thresholds) -> Detection {
  claim result.limits == limits and result.is_from(readings)

  Detection.of(readings, Filtered.new(readings, limits.band), limits)
}

// The same, for readings that have already been filtered.
pub fn Detection.of(readings: Recording, take filtered: Filtered, limits: Thresholds) -> Detection {
  proved require filtered.band == limits.band and filtered.is_from(readings)
  claim result.limits == limits and result.is_from(readings)

  var by_station = List<List<Trigger>>()
  for index, source in readings.stations {
    by_station.push(triggers_at(source, filtered.stretches(readings, index), index, limits))
  }

  triggers = sorted_together(by_station)
  grouping = grouped(triggers, limits)
  events = List.filled_by(grouping.groups.size, index => event_at(grouping, triggers, index))
  Detection { limits, filtered, by_station, triggers, grouping, events }
}

fn triggers_at(
  source: Station,
  filtered: [Stretch],
  index: Size,
  limits: Thresholds,
) -> List<Trigger> {
  proved require station.are_through(filtered, source.stretches, limits.band)
  claim are_in_turn(result, index) and are_from(result, source, limits)

  var triggers = List<Trigger>()
  for at, stretch in source.stretches {
    invariant every it in triggers { at > 0 and it.end <= source.stretches[at - 1].end }
    invariant every time: Moment {
      (any it in triggers { it.start == time })
        == any done in source.stretches[..at] { begins_in(done, limits, time) }
    }

    invariant every time: Moment {
      covers(triggers, time) == any done in source.stretches[..at] { is_on_in(done, limits, time) }
    }

    triggers.extend(triggers_in(stretch, filtered[at].samples, index, limits))
  }

  triggers
}

fn triggers_in(
  stretch: Stretch,
  heard: [Sample],
  index: Size,
  limits: Thresholds,
) -> List<Trigger> {
  proved require heard == stretch.heard(limits.band)
  claim are_in_turn(result, index)
  claim every it in result { stretch.start() <= it.start and it.end <= stretch.end }
  claim every time: Moment {
    (any it in result { it.start == time }) == begins_in(stretch, limits, time)
  }

  claim every time: Moment { covers(result, time) == is_on_in(stretch, limits, time) }

  found = bursts.find(heard, Spans.new(limits, stretch.first_spacing), limits)
  triggers = found.map(burst => {
    is_cut = burst.end == stretch.samples.size
    end = if is_cut { stretch.end } else { stretch.samples[burst.end].time }
    Trigger { station: index, start: stretch.samples[burst.first].time, end, is_cut }
  })

  // A trigger is on for just the time in which the latest sample is one of its burst's.
  prove every at in 0..found.size, time: Moment {
    (triggers[at].start <= time < triggers[at].end)
      == (stretch.is_on_during(time, time)
        and found[at].first < stretch.count_at(time) <= found[at].end)
  }

  prove every time: Moment {
    covers(triggers, time)
      == (stretch.is_on_during(time, time) and bursts.covers(found, stretch.count_at(time) - 1))
  }

  triggers
}

fn sorted_together(by_station: [List<Trigger>]) -> List<Trigger> {
  proved require every index, own in by_station { are_in_turn(own, index) }
  claim merges(result, by_station)

  var triggers = List<Trigger>()
  for index, own in by_station {
    invariant every it in triggers { it.station < index and by_station[it.station].has(it) }
    invariant every done in by_station[..index], it in done { triggers.has(it) }
    invariant every a in 0..triggers.size, b in a + 1..triggers.size {
      triggers[a].station != triggers[b].station or triggers[a].start != triggers[b].start
    }

    triggers.extend(own)
  }

  triggers.sort_by(trigger => (trigger.start, trigger.station))
  triggers
}

fn grouped(triggers: [Trigger], limits: Thresholds) -> Catalog {
  claim has_onsets(result, triggers)
  claim result.window == limits.window and result.needed == limits.needed

  var grouping = Catalog.new(limits.window, limits.needed)
  for trigger in triggers {
    grouping.add(Onset { time: trigger.start, station: trigger.station })
  }

  grouping
}

fn event_at(grouping: Catalog, triggers: [Trigger], index: Size) -> Event {
  group = grouping.groups[index]
  own = triggers[group.first..group.end]
  var end = triggers[group.first].end
  for trigger in own { end = max(end, trigger.end) }
  if grouping.groups.get(index + 1) is some(next) { end = min(end, triggers[next.first].start) }
  Event {
    start: triggers[group.first].start,
    declared: triggers[group.deciding].start,
    end,
    triggers: Frozen.of(copy own),
    deciding: group.deciding - group.first,
  }
}

// A station's triggers that are on at any time from `from` through `to`.
pub fn Detection.triggers_during(self, index: Size, from: Moment, to: Moment) -> [Trigger] {
  claim every it in result {
    @by_station[index].has(it) and it.start <= to and from < it.end
  }

  claim every it in @by_station[index] {
    if it.start <= to and from < it.end { result.has(it) }
  }

  later = @by_station[index][@by_station[index].partition_point(trigger => trigger.end <= from)..]
  later[..later.partition_point(trigger => trigger.start <= to)]
}

// How many of the triggers have begun by this time.
pub fn Detection.begun_by(self, now: Moment) -> Size { @grouping.count_at(now) }

// The position of the event that has the trigger at this position, if any does.
pub fn Detection.event_of(self, trigger: Size) -> Size? { @grouping.group_of(trigger) }

// Where one of these events is in the list of them.
pub fn Detection.position_of(self, event: Event) -> Size {
  claim if @events.has(event) { @events.get(result) == event }

  @events.partition_point(it => it.start < event.start)
}

pub fn Detection.declared_by(self, now: Moment) -> Size {
  @events.partition_point(event => event.declared <= now)
}

// Only the cases in which a station can hear have averages.
pub type Status =
  | no_data
  | out_of_band
  | warming_up(left: Duration)
  | listening(Averages)
  | triggered(Averages)

pub fn Detection.status(self, readings: Recording, index: Size, now: Moment) -> Status {
  claim (result is :no_data)
    == every stretch in readings.stations[index].stretches { not stretch.is_on_during(now, now) }

  claim (result is :out_of_band) == any stretch in readings.stations[index].stretches {
    stretch.is_on_during(now, now) and not @limits.band.can_be_heard(stretch.first_spacing)
  }

  claim if @is_from(readings) {
    (result is :triggered(_)) == is_on_at(readings.stations[index], @limits, now)
  }

  // The averages that are shown are full, and are of the present stretch's filtered motion up to
  // now.
  claim if @is_from(readings) and result is :listening(sums) | :triggered(sums) {
    any stretch in readings.stations[index].stretches {
      stretch.is_on_during(now, now)
        and sums.spans == Spans.new(@limits, stretch.first_spacing)
        and sums.count == stretch.count_at(now)
        and sums.is_ready
        and sums.describes(stretch.heard(@limits.band))
    }
  }

  (at, end) = readings.stations[index].positions_during(now, now)
  if at == end { return :no_data }
  stretch = readings.stations[index].stretches[at]
  if not @limits.band.can_be_heard(stretch.first_spacing) { return :out_of_band }
  spans = Spans.new(@limits, stretch.first_spacing)
  heard = @filtered.stretches(readings, index)[at].samples[..stretch.count_at(now)]
  sums = Averages.after(heard, spans)
  if not sums.is_ready { return :warming_up(spans.warm_up_left(heard)) }

  if @triggers_during(index, now, now).is_empty() { :listening(sums) } else { :triggered(sums) }
}

// Why a station couldn't hear. If there are several reasons, the first of these is the one given.
pub type Deafness = gap | out_of_band | warming_up

// Whether a station could have triggered at every moment of some time.
pub type Hearing = throughout | deaf(Deafness)

// The charts, the top row and the explanations all go by this.
pub fn Detection.hearing(
  self,
  readings: Recording,
  index: Size,
  from: Moment,
  to: Moment,
) -> Hearing {
  // There's no gap only if one stretch covers all of the time.
  claim if from <= to {
    (result is :deaf(:gap)) == every stretch in readings.stations[index].stretches {
      from < stretch.start() or stretch.end <= to
    }
  }

  claim if result is :throughout {
    any stretch in readings.stations[index].stretches {
      to < stretch.end
        and can_cover_both(
          stretch.samples[..stretch.count_at(from)],
          Spans.new(@limits, stretch.first_spacing),
        )
    }
  }

  stretch = readings.stations[index].stretch_at(to) else return :deaf(:gap)
  if from < stretch.start() { return :deaf(:gap) }
  if not @limits.band.can_be_heard(stretch.first_spacing) { return :deaf(:out_of_band) }
  heard = stretch.samples[..stretch.count_at(from)]
  if Spans.new(@limits, stretch.first_spacing).are_covered_by(heard) {
    :throughout
  } else {
    :deaf(:warming_up)
  }
}

// The window that's open at some moment: when it opened, the stations that have triggered in it so
// far, and its event if they were enough.
pub data Agreement { opened: Moment, stations: List<Size>, event: Size? }

pub fn Detection.agreement(self, now: Moment) -> Agreement? {
  declared = @declared_by(now)
  var first = @grouping.onsets.partition_point(onset => now - onset.time > @limits.window)
  var event: Size? = none
  if @grouping.groups.get(declared - 1) is some(group) {
    if group.first >= first {
      (first, event) = (group.first, declared - 1)
    } else {
      first = max(first, group.end)
    }
  }

  inside = @grouping.onsets[first..@grouping.count_at(now)]
  opener = try inside.first()
  Agreement {
    opened: opener.time,
    stations: Set.of(inside.map(onset => onset.station)).keys(),
    event,
  }
}
