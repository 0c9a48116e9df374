// A Session runs the view with no terminal.
import ./made_up

test "the screen lists the stations" {
  var app = App.new(made_up.recording()), session = ui.Session.new((80, 24))
  frame = session.render((edit provider) => with ui.View = edit provider { show(edit app) })
  expect frame.text().contains("SUMMIT") and frame.text().contains("VILLAGE")
}
