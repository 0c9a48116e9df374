// Groups the stations' triggers into events. It's told of one trigger at a time, as each begins, so
// it can't look ahead.
import ./thresholds { Span, StationCount }

part proofs/catalog

// The start of a trigger. `station` is a position in the recording's list of stations.
pub data Onset { time: Moment, station: Size }

// The triggers from `first` until just before `end`. The one at `deciding` brought the number of
// stations up to what's needed, and those after it joined before the window closed.
pub data Group { first: Size, deciding: Size, end: Size }

pub spec fn stations_of(onsets: [Onset]) -> SpecSet<Size> {
  SpecSet.of(onsets.map(onset => onset.station))
}

fn station_count(onsets: [Onset]) -> Size {
  claim result == stations_of(onsets).size()

  Set.of(onsets.map(onset => onset.station)).size
}

pub type Catalog {
  pub readonly window: Span,
  pub readonly needed: StationCount,
  pub readonly onsets: List<Onset> = [],
  pub readonly groups: List<Group> = [],
  // The triggers before this one are in an event, or too old to start one.
  waiting: Size = 0,
}
  claim @waiting <= @onsets.size
  claim every i in 0..@onsets.size, j in i..@onsets.size { @onsets[i].time <= @onsets[j].time }
  claim every group in @groups { group.first <= group.deciding < group.end <= @waiting }

  // An event had enough different stations when it was declared, all within the window.
  claim every group in @groups {
    stations_of(@onsets[group.first..group.deciding + 1]).size() >= @needed
      and @onsets[group.end - 1].time - @onsets[group.first].time <= @window
  }

  // It was declared as soon as it had enough, and took every trigger until its window closed.
  claim every group in @groups {
    stations_of(@onsets[group.first..group.deciding]).size() < @needed
      and (group.end == @onsets.size
        or @onsets[group.end].time - @onsets[group.first].time > @window)
  }

  // Each trigger belongs to at most one event.
  claim every a in 0..@groups.size, b in a + 1..@groups.size { @groups[a].end <= @groups[b].first }

  // Whenever enough stations trigger within the window, an event has the first of those triggers.
  claim every i in 0..@onsets.size, j in i..@onsets.size {
    if @onsets[j].time - @onsets[i].time <= @window
        and stations_of(@onsets[i..j + 1]).size() >= @needed {
      any group in @groups { group.first <= i < group.end }
    }
  }

  claim stations_of(@onsets[@waiting..]).size() < @needed

  // A trigger stops waiting only when it's used or its window has closed.
  claim @waiting == 0
    or (@groups.size > 0 and @groups[@groups.size - 1].end == @waiting)
    or @onsets[@onsets.size - 1].time - @onsets[@waiting - 1].time > @window

pub fn Catalog.new(window: Span, needed: StationCount) -> Catalog { Catalog { window, needed } }

pub fn Catalog.add(edit self, onset: Onset) {
  require @onsets.is_empty() or @onsets[@onsets.size - 1].time <= onset.time
  claim @onsets == old @onsets + [onset] and @window == old @window and @needed == old @needed

  // No event is moved or taken back, and a new one is declared at this trigger and not earlier.
  claim @groups.size >= old @groups.size
  claim every index, group in @groups {
    if index < old @groups.size {
      before = (old @groups)[index]
      group.first == before.first and group.deciding == before.deciding and group.end >= before.end
    } else {
      group.deciding == old @onsets.size
    }
  }

  newest = @onsets.size
  @onsets.push(onset)
  if @groups.last() is some(open) and onset.time - @onsets[open.first].time <= @window {
    // An earlier trigger that's still within the window was enough for an event already.
    prove every i in 0..open.first {
      if onset.time - @onsets[i].time <= @window {
        any group in @groups { group.first <= i < group.end }
      }
    } by {
      a_part_has_no_more(old @onsets, i, open.first, open.deciding + 1, open.deciding + 1)
    }

    @groups[@groups.size - 1].end = newest + 1
    @waiting = newest + 1
    return
  }

  while onset.time - @onsets[@waiting].time > @window { @waiting += 1 }
  prove every i in @waiting..@onsets.size {
    stations_of(@onsets[i..]).size() <= stations_of(@onsets[@waiting..]).size()
  } by {
    a_part_has_no_more(@onsets, @waiting, i, @onsets.size, @onsets.size)
  }

  proof a_part_has_no_more(old @onsets, old @waiting, @waiting, newest, newest)

  if station_count(@onsets[@waiting..]) >= @needed {
    @groups.push(Group { first: @waiting, deciding: newest, end: newest + 1 })
    @waiting = newest + 1
  }
}

// How many triggers have begun by this time.
pub fn Catalog.count_at(self, now: Moment) -> Size {
  claim result <= @onsets.size
  claim every i, onset in @onsets { (i < result) == (onset.time <= now) }

  @onsets.partition_point(onset => onset.time <= now)
}

// The position of the event that this trigger ended up in.
pub fn Catalog.group_of(self, trigger: Size) -> Size? {
  index = @groups.partition_point(group => group.end <= trigger)
  if (try @groups.get(index)).first <= trigger { index } else { none }
}

// The triggers that join an event after it's declared don't leave it with fewer stations.
pub proof fn a_group_has_enough_stations(it: Catalog, index: Size) {
  require index < it.groups.size

  spec group = it.groups[index]
  claim stations_of(it.onsets[group.first..group.end]).size() >= it.needed

  a_part_has_no_more(it.onsets, group.first, group.first, group.deciding + 1, group.end)
}

// When enough stations trigger within the window, the event isn't kept waiting.
pub proof fn declared_by_the_last(it: Catalog, first: Int, last: Int) {
  require 0 <= first <= last < it.onsets.size
  require it.onsets[last].time - it.onsets[first].time <= it.window
  require stations_of(it.onsets[first..last + 1]).size() >= it.needed
  claim any group in it.groups { group.first <= first < group.end and group.deciding <= last }

  prove every group in it.groups {
    if group.first <= first { group.deciding <= last }
  } by {
    if group.deciding > last {
      a_part_has_no_more(it.onsets, group.first, first, last + 1, group.deciding)
    }
  }
}

// Whether the two catalogs have the same thresholds, and the same first `count` triggers.
pub spec fn begin_alike(one: Catalog, other: Catalog, count: Int) -> Bool {
  one.window == other.window
    and one.needed == other.needed
    and 0 <= count <= min(one.onsets.size, other.onsets.size)
    and one.onsets[..count] == other.onsets[..count]
}

// Whether the event at `index`, if one of the first `count` triggers declared it, is in `other`
// too.
pub spec fn carries_over(one: Catalog, other: Catalog, count: Int, index: Int) -> Bool {
  if 0 <= index < one.groups.size and one.groups[index].deciding < count {
    index < other.groups.size
      and other.groups[index].first == one.groups[index].first
      and other.groups[index].deciding == one.groups[index].deciding
  } else {
    true
  }
}

// Catalog's claims leave no choice: the triggers so far settle the events so far.
pub proof fn later_triggers_change_nothing(one: Catalog, other: Catalog, count: Int, index: Int) {
  require begin_alike(one, other, count)
  decreases index
  claim carries_over(one, other, count, index) and carries_over(other, one, count, index)

  if index < 0 { return }
  later_triggers_change_nothing(one, other, count, index - 1)
  if index < one.groups.size and one.groups[index].deciding < count {
    declares_no_later(one, other, count, index)
    declares_no_later(other, one, count, index)
  } else if index < other.groups.size and other.groups[index].deciding < count {
    declares_no_later(other, one, count, index)
  }
}
