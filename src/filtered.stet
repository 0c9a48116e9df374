// A recording's motion as it's heard through one band.
import ./bands { Band }
import ./recording { Recording }
import ./station { Stretch, are_through }

// `by_station` is as large as the recording. With both cuts off it's empty, and the recording is
// heard as it is.
pub type Filtered { pub readonly band: Band, by_station: List<Frozen<List<Stretch>>> = [] }

pub spec fn Filtered.is_from(self, readings: Recording) -> Bool {
  if @band.is_off() { return true }
  @by_station.size == readings.stations.size and every index, source in readings.stations {
    are_through(@by_station[index].value, source.stretches, @band)
  }
}

pub fn Filtered.new(readings: Recording, band: Band) -> Filtered {
  claim result.band == band and result.is_from(readings)

  if band.is_off() { return Filtered { band } }

  // While a key is being handled, freezing a value copies it, so this takes a station at a time.
  by_station =
    readings.stations.map(source => Frozen.of(source.stretches.map(it => it.through(band))))
  Filtered { band, by_station }
}

// A station's stretches. They have the times and the gaps of the recorded ones.
pub fn Filtered.stretches(self, readings: Recording, index: Size) -> [Stretch] {
  claim if @is_from(readings) and index < readings.stations.size {
    are_through(result, readings.stations[index].stretches, @band)
  }

  if @band.is_off() { readings.stations[index].stretches } else { @by_station[index].value }
}

pub fn Filtered.stretches_during(
  self,
  readings: Recording,
  index: Size,
  from: Moment,
  to: Moment,
) -> [Stretch] {
  (first, end) = readings.stations[index].positions_during(from, to)
  @stretches(readings, index)[first..end]
}
