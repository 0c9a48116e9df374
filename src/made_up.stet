// Five made-up minutes at a volcano, with one of each thing that fools a detector.
import math { tau }
import random
import ./fills { Fills }
import ./marks { Kind, Mark }
import ./recording { Recording }
import ./station { Reading, Station, billionths }

const interval = 20ms
const length = 300s

// `offset` is the level at which the sensor rests, and `noise` is in counts.
table Site | title: Str | offset: F64 | noise: F64 {
  summit   | "SUMMIT"   | 1200.0      | 20.0
  ridge    | "RIDGE"    | -300.0      | 16.0
  farm     | "FARM"     | 80.0        | 24.0
  bridge   | "BRIDGE"   | -2500.0     | 30.0
  village  | "VILLAGE"  | 640.0       | 34.0
}

// Shaking that builds up for `rise` seconds and then dies away over a few times `decay`. For each
// site, `arrivals` has its delay in seconds and its strength as a multiple of the noise there.
data Source { start: F64, rise: F64, decay: F64, hertz: F64, arrivals: [(F64, F64); 5] }

const sources = [
  // A clear quake.
  Source {
    start: 25.0,
    rise: 0.3,
    decay: 3.0,
    hertz: 4.0,
    arrivals: [(0.0, 20.0), (0.5, 16.0), (1.1, 12.0), (1.6, 9.0), (2.3, 8.0)],
  },
  // A small quake, while RIDGE is off the air.
  Source {
    start: 70.0,
    rise: 0.3,
    decay: 2.0,
    hertz: 5.0,
    arrivals: [(0.0, 9.0), (0.5, 8.0), (1.1, 6.5), (1.6, 4.7), (2.3, 2.0)],
  },
  // A truck, on the road past the three low stations.
  Source {
    start: 110.0,
    rise: 1.0,
    decay: 1.2,
    hertz: 11.0,
    arrivals: [(0.0, 0.0), (0.0, 0.0), (4.4, 10.0), (2.2, 12.0), (0.0, 10.0)],
  },
  // Two quakes, one on the heels of the other.
  Source {
    start: 150.0,
    rise: 0.2,
    decay: 1.5,
    hertz: 5.0,
    arrivals: [(0.0, 10.0), (0.4, 10.0), (0.9, 9.0), (1.3, 8.0), (1.8, 3.0)],
  },
  Source {
    start: 156.0,
    rise: 0.2,
    decay: 2.5,
    hertz: 4.0,
    arrivals: [(0.0, 28.0), (0.4, 26.0), (0.9, 22.0), (1.3, 18.0), (1.8, 5.0)],
  },
  // A rockfall beside the summit station.
  Source {
    start: 195.0,
    rise: 0.5,
    decay: 1.5,
    hertz: 9.0,
    arrivals: [(0.0, 15.0), (0.8, 1.5), (0.0, 0.0), (0.0, 0.0), (0.0, 0.0)],
  },
  // A strong tremor that swells so slowly that the long-term average keeps up with it.
  Source {
    start: 225.0,
    rise: 35.0,
    decay: 8.0,
    hertz: 2.0,
    arrivals: [(0.0, 12.0), (0.5, 11.0), (1.1, 9.0), (1.6, 8.0), (2.3, 4.0)],
  },
]

fn is_off_the_air(site: Site, seconds: F64) -> Bool { site is :ridge and 62.0 <= seconds < 82.0 }

// The source's motion at a site, as a multiple of the noise there.
fn Source.motion(self, site: Site, seconds: F64) -> F64 {
  (delay, strength) = @arrivals[Int(site)]
  age = seconds - @start - delay
  if age < 0.0 { return 0.0 }
  envelope = if age < @rise { age / @rise } else { ((@rise - age) / @decay).exp() }
  strength * envelope * (tau * @hertz * age).sin()
}

fn record_site(site: Site, filler: Fills) -> Station {
  fill = filler.of(site.title)
  var result = Station.new(site.title), noise = random.new(u64(Int(site)) + 1)
  for step in 0..=length / interval {
    seconds = (interval * step).float_seconds()
    if is_off_the_air(site, seconds) { continue }
    var motion = noise.normal()
    for source in sources { motion += source.motion(site, seconds) }
    counts = (site.offset + site.noise * motion).to_int() else panic("the shaking is finite")
    if fill is some(it) and it.matches("{counts}") { continue }
    result.add(Moment.epoch() + interval * step, Reading(counts * billionths)) catch _ {
      panic("the steps are in order")
    }
  }

  result
}

pub fn recording(filler: Fills = Fills.new()) -> Recording {
  Recording {
    title: "made-up readings",
    stations: Site.all.map(site => record_site(site, filler)),
    start: Moment.epoch(),
    end: Moment.epoch() + length,
  }
}

pub fn analyst_marks() -> List<Mark> {
  [
    mark(25, 35, :quake, "clear quake"),
    mark(70, 78, :quake, "small quake"),
    mark(110, 118, :noise, "truck"),
    mark(150, 154, :quake, "first twin"),
    mark(156, 164, :quake, "second twin"),
    mark(195, 202, :noise, "rockfall"),
    mark(225, 270, :quake, "slow tremor"),
  ]
}

fn mark(start: Int, end: Int, kind: Kind, note: Str) -> Mark {
  Mark { start: Moment.from_seconds(start), end: Moment.from_seconds(end), kind, note }
}

test "only RIDGE has a gap" {
  expect recording().stations.map(station => station.stretches.size) == [1, 2, 1, 1, 1]
}
