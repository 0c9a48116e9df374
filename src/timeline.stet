// The row above the stations: the whole recording in miniature, and the marks over the charts.
import extra/tui { Frame, Style }
import ./app { App }
import ./overview { Sign }
import ./palette
import ./replay

pub fn draw(edit frame: Frame, state: App) {
  draw_overview(edit frame, state)
  draw_marks(edit frame, state)
}

fn draw_overview(edit frame: Frame, state: App) {
  for column, cell in state.overview {
    (symbol, style) = describe(cell.sign)
    frame.put(column, 0, symbol, Style { ..style, reverse: cell.from <= state.now <= cell.to })
  }
}

// The overview ends two columns before the marks begin.
expect overview.cell_count + 2 == replay.chart_column

fn describe(sign: Sign) -> (Str, Style) {
  match sign {
    :event => ("●", palette.alarm)
    :gap => ("░", palette.deaf)
    :out_of_band => ("╳", palette.deaf)
    :warming_up => ("╌", palette.deaf)
    :calm => ("─", palette.faint)
  }
}

fn draw_marks(edit frame: Frame, state: App) {
  axis = replay.axis_for(frame.columns, state)
  for mark in state.marked.value {
    (first, last) = (max(axis.cell_at(mark.start), 0), min(axis.cell_at(mark.end), axis.cells - 1))
    if first > last { continue }
    style = if mark.kind is :quake { palette.quake } else { palette.noise }
    frame.put(axis.left + first, 0, " ".repeat(last - first + 1), style)
    frame.put(axis.left + first, 0, tui.truncate(mark.title(), last - first + 1), style)
  }
}
