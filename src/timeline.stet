// The row above the stations: the whole recording in miniature, and the marks over the charts.
import extra/tui { Frame, Style }
import ./app { App }
import ./causes
import ./palette
import ./replay

pub fn draw(edit frame: Frame, state: App) {
  draw_overview(edit frame, state)
  draw_marks(edit frame, state)
}

fn draw_overview(edit frame: Frame, state: App) {
  readings = state.readings.value
  cells = replay.chart_column - 2
  part = (readings.end - readings.start) / cells + 1us
  for cell in 0..cells {
    from = readings.start + part * cell
    to = min(from + part - 1us, readings.end)
    has_gap = readings.stations.any(source => {
      source.stretch_at(to) is not some(stretch) or stretch.start() - stretch.interval > from
    })

    is_out_of_band = readings.stations.any(source => {
      source.stretch_at(to) is some(stretch)
        and not state.found.limits.band.can_be_heard(stretch.interval)
    })

    (symbol, style) = if causes.event_during(state.found.value, from, to) is not none {
      ("●", palette.alarm)
    } else if has_gap {
      ("░", palette.deaf)
    } else if is_out_of_band {
      ("╳", palette.deaf)
    } else {
      ("─", palette.faint)
    }

    frame.put(cell, 0, symbol, Style { ..style, reverse: from <= state.now <= to })
  }
}

fn draw_marks(edit frame: Frame, state: App) {
  axis = replay.axis_for(frame.columns, state)
  for mark in state.marked.value {
    (first, last) = (max(axis.cell_at(mark.start), 0), min(axis.cell_at(mark.end), axis.cells - 1))
    if first > last { continue }
    style = if mark.kind is :quake { palette.quake } else { palette.noise }
    frame.put(axis.left + first, 0, " ".repeat(last - first + 1), style)
    frame.put(axis.left + first, 0, tui.truncate(mark.title(), last - first + 1), style)
  }
}
