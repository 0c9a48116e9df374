// Draws the stations and their agreement as they stood at the replay's moment. Nothing here shows
// what comes after it.
import extra/tui { Frame, Style }
import ./app { App }
import ./averages { Averages }
import ./chart { Axis }
import ./detection { Status }
import ./palette
import ./thresholds { Thresholds }
import ./times

pub const chart_column = 27
const gauge_column = 11
const gauge_cells = 9

// The trigger ratio is at the end of this many cells of a gauge.
const cells_to_trigger = 6

const tick_cells = 10

const min_station_rows = 2
const max_station_rows = 6
const rows_below_stations = 2

// How many stations are drawn in this many rows.
pub fn stations_shown(state: App, rows: Int) -> Int {
  min(max((rows - rows_below_stations) / min_station_rows, 1), state.readings.stations.size)
}

pub fn axis_for(columns: Int, state: App) -> Axis {
  Axis.new(chart_column, max(columns - chart_column, 0), state.now, state.chart_width())
}

pub fn draw(edit frame: Frame, state: App) {
  shown = stations_shown(state, frame.rows)
  height = ((frame.rows - rows_below_stations) / shown).clamp(min_station_rows, max_station_rows)
  first = min(state.first_station, state.readings.stations.size - shown)
  axis = axis_for(frame.columns, state)
  for slot in 0..shown {
    draw_station(edit frame, slot * height, state, first + slot)
    chart.draw(edit frame, axis, slot * height, height, state, first + slot)
  }

  row = shown * height
  draw_agreement(edit frame, row, state)
  draw_windows(edit frame, axis, row, state)
  draw_ticks(edit frame, axis, row + 1, state)
  if shown < state.readings.stations.size {
    scrolled = "[ ] {first + 1}-{first + shown} of {state.readings.stations.size} stations"
    frame.put(0, row + 1, scrolled.pad_end(chart_column), palette.strong)
  } else {
    draw_legend(edit frame, row + 1, state)
  }
}

fn draw_station(edit frame: Frame, top: Int, state: App, index: Size) {
  status = state.found().status(state.readings.value, index, state.now)
  name = tui.truncate(state.readings.stations[index].name, gauge_column - 1)
  frame.put(0, top, name, Style { bold: true, reverse: status is :triggered(_) })
  (word, style) = describe(status)
  frame.put(0, top + 1, word, style)
  match status {
    :no_data => frame.put(gauge_column, top, "░".repeat(gauge_cells), palette.deaf)
    :out_of_band => frame.put(gauge_column, top, "╳".repeat(gauge_cells), palette.deaf)
    :warming_up(left) => frame.put(gauge_column, top, "{times.seconds(left)} to go", palette.deaf)
    :listening(sums) => draw_averages(edit frame, top, sums, state.found().limits, palette.short)
    :triggered(sums) => draw_averages(edit frame, top, sums, state.found().limits, palette.alarm)
  }
}

fn describe(status: Status) -> (Str, Style) {
  match status {
    :no_data => ("NO DATA", palette.deaf)
    :out_of_band => ("OUT OF BAND", palette.deaf)
    :warming_up(_) => ("warming up", palette.deaf)
    :listening(_) => ("listening", palette.faint)
    :triggered(_) => ("TRIGGERED", palette.alarm)
  }
}

// A gauge of the ratio, with the two averages below it.
fn draw_averages(edit frame: Frame, top: Int, sums: Averages, limits: Thresholds, style: Style) {
  share = sums.ratio() / limits.trigger_as_float()
  eighths = (share * F64(cells_to_trigger * 8)).to_int_clamped(0, gauge_cells * 8)
  bar = "█".repeat(eighths / 8) + ["", "▏", "▎", "▍", "▌", "▋", "▊", "▉"][eighths % 8]
  frame.put(gauge_column, top, "·".repeat(gauge_cells), palette.faint)
  frame.put(gauge_column + cells_to_trigger, top, "▏", palette.alarm)
  frame.put(gauge_column, top, bar, style)
  frame.put(gauge_column + gauge_cells, top, ratio_text(sums.ratio()).pad_start(6), style)

  short = amount(sums.short())
  frame.put(gauge_column, top + 1, short, palette.short)
  frame.put(gauge_column + short.size, top + 1, "/", palette.faint)
  frame.put(gauge_column + short.size + 1, top + 1, amount(sums.long()), palette.long)
}

fn ratio_text(ratio: F64) -> Text {
  if ratio < 999.0 { "{ratio.to_fixed(1)}×" } else { ">999×" }
}

// At most seven characters, whatever units the readings are in.
fn amount(value: F64) -> Text {
  if value == 0.0 or 100.0 <= value < 1e6 { return value.to_fixed(0) }
  if 0.1 <= value < 100.0 {
    return value.to_fixed(if value < 10.0 { 2 } else { 1 })
  }

  exponent = value.log10().floor()
  "{(value / F64(10).pow(exponent)).to_fixed(1)}e{exponent}"
}

fn draw_agreement(edit frame: Frame, row: Int, state: App) {
  limits = state.found().limits
  open = state.found().agreement(state.now)
  count = open?.stations.size else 0
  frame.put(0, row, "{count} agree, need {limits.needed}", Style {
    bold: count > 0,
    dim: count == 0,
  })

  window = open else return
  if window.event is some(event) {
    frame.put(17, row, "EVENT {event + 1}", Style { ..palette.alarm, reverse: true })
  } else {
    frame.put(
      17,
      row,
      "{times.seconds(window.opened + limits.window - state.now)} left",
      palette.short,
    )
  }
}

// The windows of past events and the one that's open, with a mark for each trigger.
fn draw_windows(edit frame: Frame, axis: Axis, row: Int, state: App) {
  found = state.found()
  declared = found.events[..found.declared_by(state.now)]
  first = declared.partition_point(event => event.start + found.limits.window < axis.from)
  for event in declared[first..] {
    draw_window(edit frame, axis, row, event.start, found.limits.window, "━┫", palette.alarm)
  }

  if found.agreement(state.now) is some(open) and open.event is none {
    draw_window(edit frame, axis, row, open.opened, found.limits.window, "─┤", palette.short)
  }

  for index in found.begun_by(axis.from)..found.begun_by(state.now) {
    is_used = found.event_of(index) is some(event) and event < declared.size
    (symbol, style) = if is_used { ("●", palette.alarm) } else { ("○", palette.short) }
    axis.put(edit frame, found.triggers[index].start, row, symbol, style)
  }
}

// `symbols` has the character for the window's length, and then the one for its end.
fn draw_window(
  edit frame: Frame,
  axis: Axis,
  row: Int,
  opened: Moment,
  length: Duration,
  symbols: Str,
  style: Style,
) {
  chars = symbols.char_list()
  last = axis.cell_at(opened + length)
  for cell in max(axis.cell_at(opened), 0)..min(last + 1, axis.cells) {
    frame.put(axis.left + cell, row, "{chars[if cell == last { 1 } else { 0 }]}", style)
  }
}

fn draw_ticks(edit frame: Frame, axis: Axis, row: Int, state: App) {
  spacing =
    [2s, 5s, 10s, 30s, 1m, 2m, 5m].first_where(it => it >= axis.dot * 2 * tick_cells) else 10m
  var tick = max(axis.from, state.readings.start).round_up(spacing)
  while axis.cell_at(tick) + tick_cells <= axis.cell_at(state.now) {
    axis.put(edit frame, tick, row, "╵{times.whole_seconds(tick)}", palette.faint)
    tick += spacing
  }

  axis.put(edit frame, state.now, row, "▲ now", palette.strong)
}

fn draw_legend(edit frame: Frame, row: Int, state: App) {
  if state.shows_motion { return frame.put(0, row, "ground motion", palette.motion) }
  frame.put(0, row, "⠒short", palette.short)
  frame.put(7, row, "⠒long", palette.long)
  frame.put(13, row, "⠂⠂trigger", palette.faint)
}

expect [amount(0.0), amount(17.26), amount(4321.0), amount(2.5e-7)]
  == ["0", "17.3", "4321", "2.5e-7"]
