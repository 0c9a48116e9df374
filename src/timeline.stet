// The row above the stations: the whole recording in miniature, and the marks over the charts.
import extra/tui { Frame, Style }
import ./app { App }
import ./averages { Spans, can_cover_both }
import ./causes
import ./detection { Detection, Hearing }
import ./palette
import ./recording { Recording }
import ./replay
import ./station { Station }
import ./thresholds { Thresholds }

pub fn draw(edit frame: Frame, state: App) {
  draw_overview(edit frame, state)
  draw_marks(edit frame, state)
}

fn draw_overview(edit frame: Frame, state: App) {
  readings = state.readings.value
  cells = replay.chart_column - 2
  part = (readings.end - readings.start) / cells + 1us
  for cell in 0..cells {
    from = readings.start + part * cell
    to = min(from + part - 1us, readings.end)
    sign = sign_for(readings, state.found(), from, to)
    frame.put(cell, 0, sign.symbol, Style { ..sign.style, reverse: from <= state.now <= to })
  }
}

table Sign    | symbol: Str | style: Style {
  event       | "●"         | palette.alarm
  gap         | "░"         | palette.deaf
  out_of_band | "╳"         | palette.deaf
  warming_up  | "╌"         | palette.deaf
  calm        | "─"         | palette.faint
}

// What the overview shows for the time from `from` through `to`.
fn sign_for(readings: Recording, found: Detection, from: Moment, to: Moment) -> Sign {
  // Calm is shown only where every station was in band, and had full averages, at every moment.
  claim if result is :calm {
    every source in readings.stations, now: Moment {
      if from <= now <= to { can_hear(source, found.limits, now) }
    }
  }

  if causes.event_during(found, from, to) is not none { return :event }

  var sign = Sign.calm
  for index in 0..readings.stations.size {
    match hearing_in_cell(readings, found, index, from, to) {
      :deaf(:gap) => return :gap
      :deaf(:out_of_band) => sign = :out_of_band
      :deaf(:warming_up) => if sign is :calm { sign = :warming_up }
      :throughout => {}
    }
  }

  sign
}

// A stretch's first reading only sets the resting level, so the detector is in a gap until the
// second. No reading is missing then, and calling it a gap here would put one in every first cell.
// So a cell that begins between the two is judged from the second, where the warm-up begins.
fn hearing_in_cell(
  readings: Recording,
  found: Detection,
  index: Size,
  from: Moment,
  to: Moment,
) -> Hearing {
  hearing = found.hearing(readings, index, from, to)
  if hearing is :deaf(:gap)
      and readings.stations[index].stretch_at(to) is some(stretch)
      and stretch.first_reading_time() <= from {
    return found.hearing(readings, index, stretch.start(), to)
  }

  hearing
}

spec fn can_hear(source: Station, limits: Thresholds, now: Moment) -> Bool {
  any stretch in source.stretches {
    stretch.is_on_during(now, now)
      and can_cover_both(
        stretch.samples[..stretch.count_at(now)],
        Spans.new(limits, stretch.first_spacing),
      )
  }
}

fn draw_marks(edit frame: Frame, state: App) {
  axis = replay.axis_for(frame.columns, state)
  for mark in state.marked.value {
    (first, last) = (max(axis.cell_at(mark.start), 0), min(axis.cell_at(mark.end), axis.cells - 1))
    if first > last { continue }
    style = if mark.kind is :quake { palette.quake } else { palette.noise }
    frame.put(axis.left + first, 0, " ".repeat(last - first + 1), style)
    frame.put(axis.left + first, 0, tui.truncate(mark.title(), last - first + 1), style)
  }
}
