// The whole recording in miniature, for the top row.
import ./averages { Spans, can_cover_both }
import ./causes
import ./detection { Detection, Hearing }
import ./recording { Recording }
import ./station { Station }
import ./thresholds { Thresholds }

pub const cell_count = 25

// A cell has the first of these that applies.
pub type Sign = event | gap | out_of_band | warming_up | calm

// The time from `from` through `to`, and what's shown for it.
pub data Cell { from: Moment, to: Moment, sign: Sign }

pub fn of(readings: Recording, found: Detection) -> List<Cell> {
  // Calm is shown only where every station was in band, and had full averages, at every moment.
  claim every cell in result {
    if cell.sign is :calm { can_all_hear(readings, found.limits, cell.from, cell.to) }
  }

  part = (readings.end - readings.start) / cell_count + 1us
  List.filled_by(cell_count, index => {
    from = readings.start + part * index
    to = min(from + part - 1us, readings.end)
    Cell { from, to, sign: sign_for(readings, found, from, to) }
  })
}

fn sign_for(readings: Recording, found: Detection, from: Moment, to: Moment) -> Sign {
  claim if result is :calm { can_all_hear(readings, found.limits, from, to) }

  if causes.event_during(found, from, to) is not none { return :event }

  var sign = Sign.calm
  for index in 0..readings.stations.size {
    match hearing_in_cell(readings, found, index, from, to) {
      :deaf(:gap) => return :gap
      :deaf(:out_of_band) => sign = :out_of_band
      :deaf(:warming_up) => if sign is :calm { sign = :warming_up }
      :throughout => {}
    }
  }

  sign
}

// A stretch's first reading only sets the resting level, so the detector is in a gap until the
// second. No reading is missing then, and calling it a gap here would put one in every first cell.
// So a cell that begins between the two is judged from the second, where the warm-up begins.
fn hearing_in_cell(
  readings: Recording,
  found: Detection,
  index: Size,
  from: Moment,
  to: Moment,
) -> Hearing {
  claim every now: Moment {
    if result is :throughout and from <= now <= to {
      can_hear(readings.stations[index], found.limits, now)
    }
  }

  hearing = found.hearing(readings, index, from, to)
  if hearing is :deaf(:gap)
      and readings.stations[index].stretch_at(to) is some(stretch)
      and stretch.first_reading_time() <= from {
    return found.hearing(readings, index, stretch.start(), to)
  }

  hearing
}

spec fn can_all_hear(readings: Recording, limits: Thresholds, from: Moment, to: Moment) -> Bool {
  every source in readings.stations, now: Moment {
    if from <= now <= to { can_hear(source, limits, now) }
  }
}

spec fn can_hear(source: Station, limits: Thresholds, now: Moment) -> Bool {
  any stretch in source.stretches {
    stretch.is_on_during(now, now)
      and can_cover_both(
        stretch.samples[..stretch.count_at(now)],
        Spans.new(limits, stretch.first_spacing),
      )
  }
}
