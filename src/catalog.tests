// Each trigger is a time in seconds and a station.
fn grouped(triggers: [(Int, Size)], needed: StationCount = 3) -> Catalog {
  var result = Catalog.new(5s, needed)
  for (second, station) in triggers {
    result.add(Onset { time: Moment.from_seconds(second), station })
  }

  result
}

test "three stations within the window are an event, even at its very edge" {
  expect grouped([(0, 0), (2, 1), (5, 2)]).groups == [Group { first: 0, deciding: 2, end: 3 }]
  expect grouped([(0, 0), (2, 1), (6, 2)]).groups.is_empty()
}

test "a station that triggers again counts once" {
  expect grouped([(0, 0), (1, 0), (2, 0), (3, 1)]).groups.is_empty()
}

test "a stray trigger beforehand doesn't hide an event" {
  found = grouped([(0, 3), (4, 0), (6, 1), (7, 2)])
  expect found.groups == [Group { first: 1, deciding: 3, end: 4 }]
  expect found.group_of(0) is none and found.group_of(1) == 0
}

test "late stations join until the window closes, and can't be used again" {
  found = grouped([(0, 0), (0, 1), (0, 2), (4, 3), (5, 4), (6, 0)])
  expect found.groups == [Group { first: 0, deciding: 2, end: 5 }]
  expect found.group_of(4) == 0 and found.group_of(5) is none
}

type Pause = Int where 0 <= it <= 6
type FewStations = Int where 1 <= it <= 4

// Opens a window at each free trigger in turn, and looks ahead to see who's in it.
fn model(triggers: [(Int, Size)], needed: Int) -> List<(Int, Int)> {
  var found = List<(Int, Int)>(), first = 0
  while first < triggers.size {
    inside = triggers[first..].filter(trigger => trigger.0 <= triggers[first].0 + 5)
    if [1, 2, 3, 4].count(station => inside.any(trigger => trigger.1 == station)) >= needed {
      found.push((first, first + inside.size))
      first += inside.size
    } else {
      first += 1
    }
  }

  found
}

test "grouping agrees with a plain model" (steps: List<(Pause, FewStations)>, needed: FewStations) {
  var triggers = List<(Int, Size)>(), second = 0
  for (pause, station) in steps {
    second += pause
    triggers.push((second, station))
  }

  groups = grouped(triggers, needed).groups
  expect groups.map(group => (Int(group.first), Int(group.end))) == model(triggers, needed)
}
