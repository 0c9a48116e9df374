// A recording's motion as it's heard through one band.
import ./bands { Band }
import ./recording { Recording }
import ./station { Stretch }

// `by_station` is as large as the recording. With both cuts off it's empty, and the recording is
// heard as it is.
pub type Filtered { pub readonly band: Band, by_station: List<List<Stretch>> = [] }

pub fn Filtered.new(readings: Recording, band: Band) -> Filtered {
  if band.is_off() { return Filtered { band } }
  by_station = readings.stations.map(source => source.stretches.map(it => it.through(band)))
  Filtered { band, by_station }
}

// A station's stretches. They have the times and the gaps of the recorded ones.
pub fn Filtered.stretches(self, readings: Recording, index: Size) -> [Stretch] {
  if @band.is_off() { readings.stations[index].stretches } else { @by_station[index] }
}

pub fn Filtered.stretches_during(
  self,
  readings: Recording,
  index: Size,
  from: Moment,
  to: Moment,
) -> [Stretch] {
  (first, end) = readings.stations[index].positions_during(from, to)
  @stretches(readings, index)[first..end]
}
