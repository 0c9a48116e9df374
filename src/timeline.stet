// The row above the stations: the whole recording in miniature, and the marks over the charts.
import extra/tui { Frame, Style }
import ./app { App }
import ./averages { Spans, can_cover_both }
import ./causes
import ./detection { Detection }
import ./palette
import ./recording { Recording }
import ./replay
import ./station { Station }
import ./thresholds { Thresholds }

pub fn draw(edit frame: Frame, state: App) {
  draw_overview(edit frame, state)
  draw_marks(edit frame, state)
}

fn draw_overview(edit frame: Frame, state: App) {
  readings = state.readings.value
  cells = replay.chart_column - 2
  part = (readings.end - readings.start) / cells + 1us
  for cell in 0..cells {
    from = readings.start + part * cell
    to = min(from + part - 1us, readings.end)
    sign = sign_for(readings, state.found(), from, to)
    frame.put(cell, 0, sign.symbol, Style { ..sign.style, reverse: from <= state.now <= to })
  }
}

table Sign    | symbol: Str | style: Style {
  event       | "●"         | palette.alarm
  gap         | "░"         | palette.deaf
  out_of_band | "╳"         | palette.deaf
  warming_up  | "╌"         | palette.deaf
  calm        | "─"         | palette.faint
}

// What the overview shows for the time from `from` through `to`.
fn sign_for(readings: Recording, found: Detection, from: Moment, to: Moment) -> Sign {
  // Calm is shown only where every station was in band, and had full averages, at every moment.
  claim if result is :calm {
    every source in readings.stations, now: Moment {
      if from <= now <= to { can_hear(source, found.limits, now) }
    }
  }

  if causes.event_during(found, from, to) is not none { return :event }

  hearings = List.filled_by(readings.stations.size, index => {
    found.hearing(readings, index, judged_from(readings.stations[index], from, to), to)
  })

  if hearings.has(:deaf(:gap)) { return :gap }
  if hearings.has(:deaf(:out_of_band)) { return :out_of_band }
  if hearings.has(:deaf(:warming_up)) { :warming_up } else { :calm }
}

// A stretch's first reading only sets the resting level, so the detector is in a gap until the
// second. No reading is missing then, and calling it a gap here would put one in every first cell.
// So a cell that begins between the two is judged from the second, where the warm-up begins.
fn judged_from(source: Station, from: Moment, to: Moment) -> Moment {
  stretch = source.stretch_at(to) else return from
  if stretch.first_reading_time() <= from < stretch.start() { stretch.start() } else { from }
}

spec fn can_hear(source: Station, limits: Thresholds, now: Moment) -> Bool {
  any stretch in source.stretches {
    stretch.is_on_during(now, now)
      and can_cover_both(
        stretch.samples[..stretch.count_at(now)],
        Spans.new(limits, stretch.first_spacing),
      )
  }
}

fn draw_marks(edit frame: Frame, state: App) {
  axis = replay.axis_for(frame.columns, state)
  for mark in state.marked.value {
    (first, last) = (max(axis.cell_at(mark.start), 0), min(axis.cell_at(mark.end), axis.cells - 1))
    if first > last { continue }
    style = if mark.kind is :quake { palette.quake } else { palette.noise }
    frame.put(axis.left + first, 0, " ".repeat(last - first + 1), style)
    frame.put(axis.left + first, 0, tui.truncate(mark.title(), last - first + 1), style)
  }
}
