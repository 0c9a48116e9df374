// Types keys into the view, for tests. A Session runs it with no terminal.
import extra/term_ui as ui
import ./app { App }
import ./made_up
import ./thresholds { Thresholds }
import ./view

pub const left = "\x1b[D"
pub const right = "\x1b[C"
pub const shift_left = "\x1b[1;2D"
pub const shift_right = "\x1b[1;2C"
pub const down = "\x1b[B"
pub const escape = "\x1b"
pub const home = "\x1b[H"
pub const end = "\x1b[F"

pub fn sample_app() -> App {
  App.new(made_up.recording(), made_up.analyst_marks(), Thresholds {})
}

pub fn render(edit session: ui.Session, edit state: App) -> Text {
  session.render((edit provider) => with ui.View = edit provider { view.show(edit state) }).text()
}

// Returns the screen that the keys lead to.
pub fn type_into(edit state: App, keys: Str, size: (Int, Int) = (80, 24)) -> Text {
  var session = ui.Session.new(size)
  session.send_keys(keys)
  render(edit session, edit state)
}

// The same, on the made-up readings as they open.
pub fn screen_after(keys: Str, size: (Int, Int) = (80, 24)) -> Text {
  var state = sample_app()
  type_into(edit state, keys, size)
}
