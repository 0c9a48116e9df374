// What the screen shows, and what each key does.
import extra/term_ui as ui
import extra/tui { Key, Mods, Style }
import ./app { App }
import ./replay
import ./times

const frame_time = 50ms

// This runs again after every key or timer, so it changes the state only inside handlers.
pub fn show(edit state: App) {
  ui.intercept_keys(event => event is :key(key, mods) and press(edit state, key, mods))
  if state.is_playing and ui.every("play", frame_time) { state.play_for(frame_time) }

  title_line(state)
  stations(edit state)
  ui.label("←→ step  space play  t next trigger  q quit", style: Style { dim: true })
}

// Returns false if the key means nothing.
fn press(edit state: App, key: Key, mods: Mods) -> Bool {
  if mods.has_ctrl or mods.has_alt { return false }
  match key {
    :left => state.step(if mods.has_shift { -1s } else { -100ms })
    :right => state.step(if mods.has_shift { 1s } else { 100ms })
    :char(',') => state.step(-1s)
    :char('.') => state.step(1s)
    :char('<') => state.step(-10s)
    :char('>') => state.step(10s)
    :home => state.go_to(state.readings.start)
    :end => state.go_to(state.readings.end)
    :char('t') => state.go_to_next_trigger()
    :char('T') => state.go_to_previous_trigger()
    :char(' ') => state.play_or_pause()
    :char('z') => state.zoom_by(1)
    :char('Z') => state.zoom_by(-1)
    :char('v') => state.shows_motion = not state.shows_motion
    :char('q') => ui.quit()
    else => return false
  }

  true
}

fn title_line(state: App) {
  ui.row(gap: 2, () => {
    ui.label("Why the Tremor Was Missed", style: Style { bold: true })
    ui.label(state.readings.title, style: Style { dim: true }, width: :fill)
    ui.label(if state.is_playing { "playing {state.speed()}×" } else { "paused" }, style: Style {
      dim: true,
    })

    ui.label(times.date_and_clock(state.now), style: Style { bold: true })
  })
}

fn stations(edit state: App) {
  ui.with_size((_, rows) => {
    ui.canvas((edit frame) => replay.draw(edit frame, state))
    hidden = state.readings.stations.size - replay.stations_shown(state, rows)
    first = min(state.first_station, hidden)
    if ui.is_pressed(:char('[')) { state.first_station = max(first - 1, 0) }
    if ui.is_pressed(:char(']')) { state.first_station = min(first + 1, hidden) }
  })
}
