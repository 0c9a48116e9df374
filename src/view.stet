// What the screen shows, and what each key does.
import extra/term_ui as ui
import extra/tui { Key, Mods, Run, Style }
import ./app { App }
import ./dialogs
import ./lists
import ./palette
import ./replay
import ./thresholds { Knob }
import ./timeline
import ./times

const frame_time = 50ms

// This runs again after every key or timer, so it changes the state only inside handlers.
pub fn show(edit state: App) {
  ui.intercept_keys(event => {
    state.dialog is none and event is :key(key, mods) and press(edit state, key, mods)
  })

  if state.is_playing and ui.every("play", frame_time) { state.play_for(frame_time) }

  title_line(state)
  ui.canvas(height: :fixed(1), (edit frame) => timeline.draw(edit frame, state))
  ui.with_size((_, rows) => {
    stations(edit state)
    lists.show(edit state, list_rows(rows))
  })

  ui.with_size(height: :fit, (columns, _) => footer(state, columns))
  dialogs.show(edit state)
}

// A small screen has just enough for a summary and five stations.
fn list_rows(rows: Int) -> Size {
  min(((rows + 1) / 3).clamp(3, 7) + max(rows - 30, 0) / 4, 12)
}

// Returns false if the key means nothing here. x is left to main, which has the files.
fn press(edit state: App, key: Key, mods: Mods) -> Bool {
  if mods.has_ctrl or mods.has_alt { return false }
  state.notices.clear()
  match key {
    :left => state.step(if mods.has_shift { -1s } else { -100ms })
    :right => state.step(if mods.has_shift { 1s } else { 100ms })
    :char(',') => state.step(-1s)
    :char('.') => state.step(1s)
    :char('<') => state.step(-10s)
    :char('>') => state.step(10s)
    :home => state.go_to(state.readings.start)
    :end => state.go_to(state.readings.end)
    :char('t') => state.go_to_next_trigger()
    :char('T') => state.go_to_previous_trigger()
    :char(' ') => state.play_or_pause()
    :char('z') => state.zoom_by(1)
    :char('Z') => state.zoom_by(-1)
    :char('v') => state.shows_motion = not state.shows_motion
    :char(digit) if digit.to_digit(10) is some(n) and 1 <= n <= Knob.all.size =>
      state.knob = Knob.all[n - 1]
    :char('+' | '=') => state.turn_knob(:up)
    :char('-' | '_') => state.turn_knob(:down)
    :char('k') => state.keep_thresholds()
    :char('r') => state.revert_thresholds()
    :char('m') => state.open(:new_mark(:quake))
    :char('n') => state.open(:new_mark(:noise))
    :char('b') => state.move_mark(:start)
    :char('e') => state.move_mark(:end)
    :char('d') => state.ask_to_delete_mark()
    :char('w') => state.open(:details)
    :char('?') => state.open(:help)
    :tab => state.next_tab()
    :enter => state.select(state.selected)
    :char('q') => ui.quit()
    else => return false
  }

  true
}

fn title_line(state: App) {
  ui.row(gap: 2, () => {
    ui.label("Why the Tremor Was Missed", style: palette.strong)
    ui.label(state.readings.title, style: palette.faint, width: :fill)
    ui.label(if state.is_playing { "playing {state.speed()}×" } else { "paused" }, style: Style {
      dim: true,
    })

    ui.label(times.date_and_clock(state.now), style: palette.strong)
  })
}

fn stations(edit state: App) {
  ui.with_size((_, rows) => {
    ui.canvas((edit frame) => replay.draw(edit frame, state))
    hidden = state.readings.stations.size - replay.stations_shown(state, rows)
    first = min(state.first_station, hidden)
    if ui.is_pressed(:char('[')) { state.first_station = max(first - 1, 0) }
    if ui.is_pressed(:char(']')) { state.first_station = min(first + 1, hidden) }
  })
}

// The thresholds that don't fit in the first row share the second with the status. A notice that's
// too long for that goes below them.
fn footer(state: App, columns: Size) {
  var first = List<Run>(), second = List<Run>()
  for knob in Knob.all {
    runs = knob_runs(state, knob)
    edit row = if second.is_empty() and width(first) + width(runs) <= columns {
      first
    } else {
      second
    }

    row.append(runs)
    row.push(Run { text: " " })
  }

  ui.styled_text(first, wraps: false)
  if not second.is_empty() { second.push(Run { text: " " }) }
  room = max(columns - width(second), 0)
  notice = state.notices.text()
  if tui.display_width(notice) <= room {
    return ui.styled_text(second + [status(notice, room)], wraps: false)
  }

  if not second.is_empty() { ui.styled_text(second, wraps: false) }
  ui.text(notice, style: palette.strong)
}

fn width(runs: [Run]) -> Int { runs.sum(run => run.text.char_count()) }

// A threshold that differs from the baseline is underlined.
fn knob_runs(state: App, knob: Knob) -> List<Run> {
  value = state.found().limits.text(knob)
  is_changed = value != state.baseline().limits.text(knob)
  style = Style { reverse: knob == state.knob, underline: is_changed, bold: is_changed }
  [
    Run { text: "{Int(knob) + 1}:", style: palette.faint },
    Run { text: "{knob.title} {value}", style },
  ]
}

const hints: List<Text> = [
  "←→ step  space play  ↑↓ tab lists  w why  1-8 +- thresholds  ? help  q quit",
  "←→ step  space play  ↑↓ tab  w why  1-8 +-  ? help  q quit",
  "←→ step  space play  w why  1-8 +-  ? help  q quit",
]

// The notice, or else the fullest hint that there's room for.
fn status(notice: Str, room: Int) -> Run {
  if not notice.is_empty() { return Run { text: notice, style: palette.strong } }
  Run {
    text: hints.first_where(hint => hint.char_count() <= room) else "? help  q quit",
    style: palette.faint,
  }
}
