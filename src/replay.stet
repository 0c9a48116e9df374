// Draws the stations and their agreement as they stood at the replay's moment. Nothing here shows
// what comes after it.
import extra/tui { Frame, Style }
import ./app { App }
import ./averages { Averages }
import ./detection { Status }
import ./thresholds { Thresholds }
import ./times

const gauge_column = 10
const gauge_cells = 9

// The trigger ratio is at the end of this many cells of a gauge.
const cells_to_trigger = 6

const min_station_rows = 2
const rows_below_stations = 1

const faint = Style { dim: true }
const alarm = Style { color: :red, bold: true }
const deaf = Style { color: :magenta }
const short_style = Style { color: :yellow }
const long_style = Style { color: :cyan }

// How many stations are drawn in this many rows.
pub fn stations_shown(state: App, rows: Int) -> Int {
  min(max((rows - rows_below_stations) / min_station_rows, 1), state.readings.stations.size)
}

pub fn draw(edit frame: Frame, state: App) {
  shown = stations_shown(state, frame.rows)
  height = max((frame.rows - rows_below_stations) / shown, min_station_rows)
  first = min(state.first_station, state.readings.stations.size - shown)
  for slot in 0..shown { draw_station(edit frame, slot * height, state, first + slot) }
  draw_agreement(edit frame, shown * height, state)
}

fn draw_station(edit frame: Frame, top: Int, state: App, index: Size) {
  status = state.found.status(state.readings.value, index, state.now)
  name = tui.truncate(state.readings.stations[index].name, gauge_column - 1)
  frame.put(0, top, name, Style { bold: true, reverse: status is :triggered(_) })
  (word, style) = describe(status)
  frame.put(0, top + 1, word, style)
  match status {
    :no_data => frame.put(gauge_column, top, "░".repeat(gauge_cells), deaf)
    :warming_up(left) => frame.put(gauge_column, top, "{times.seconds(left)} to go", deaf)
    :listening(sums) => draw_averages(edit frame, top, sums, state.found.limits, short_style)
    :triggered(sums) => draw_averages(edit frame, top, sums, state.found.limits, alarm)
  }
}

fn describe(status: Status) -> (Str, Style) {
  match status {
    :no_data => ("NO DATA", deaf)
    :warming_up(_) => ("warming up", deaf)
    :listening(_) => ("listening", faint)
    :triggered(_) => ("TRIGGERED", alarm)
  }
}

// A gauge of the ratio, with the two averages below it.
fn draw_averages(edit frame: Frame, top: Int, sums: Averages, limits: Thresholds, style: Style) {
  share = sums.ratio() / (F64(limits.trigger.units) / 10.0)
  eighths = (share * F64(cells_to_trigger * 8)).to_int_clamped(0, gauge_cells * 8)
  bar = "█".repeat(eighths / 8) + ["", "▏", "▎", "▍", "▌", "▋", "▊", "▉"][eighths % 8]
  frame.put(gauge_column, top, "·".repeat(gauge_cells), faint)
  frame.put(gauge_column + cells_to_trigger, top, "▏", alarm)
  frame.put(gauge_column, top, bar, style)
  frame.put(gauge_column + gauge_cells, top, ratio_text(sums.ratio()).pad_start(7), style)

  short = amount(sums.short())
  frame.put(gauge_column, top + 1, short, short_style)
  frame.put(gauge_column + short.size, top + 1, "/", faint)
  frame.put(gauge_column + short.size + 1, top + 1, amount(sums.long()), long_style)
}

fn ratio_text(ratio: F64) -> Text {
  if ratio < 999.0 { "{ratio.to_fixed(1)}×" } else { ">999×" }
}

// At most seven characters, whatever units the readings are in.
fn amount(value: F64) -> Text {
  if value == 0.0 or 100.0 <= value < 1e6 { return value.to_fixed(0) }
  if 0.1 <= value < 100.0 {
    return value.to_fixed(if value < 10.0 { 2 } else { 1 })
  }

  exponent = value.log10().floor()
  "{(value / F64(10).pow(exponent)).to_fixed(1)}e{exponent}"
}

fn draw_agreement(edit frame: Frame, row: Int, state: App) {
  limits = state.found.limits
  open = state.found.agreement(state.now)
  count = open?.stations.size else 0
  frame.put(0, row, "{count} of {limits.stations} agree", Style {
    bold: count > 0,
    dim: count == 0,
  })

  window = open else return
  if window.event is some(event) {
    frame.put(15, row, " EVENT {event + 1} ", Style { ..alarm, reverse: true })
  } else {
    frame.put(
      15,
      row,
      "{times.seconds(window.opened + limits.window - state.now)} left",
      short_style,
    )
  }
}

expect [amount(0.0), amount(17.26), amount(4321.0), amount(2.5e-7)]
  == ["0", "17.3", "4321", "2.5e-7"]
