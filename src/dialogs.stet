// The boxes that open over the screen, and take the keys until they're closed.
import extra/term_ui as ui
import extra/tui { Key }
import ./app { App }
import ./marks { Kind, Mark }
import ./palette
import ./times

const closing_keys: List<Key> = [:escape, :enter, :char('q'), :char('w'), :char('?')]

const help = """
  REPLAY
  ← →  step 0.1 s      , .  step 1 s       < >  step 10 s
  t T  next or previous trigger            Home End
  z Z  zoom out or in, which also sets the speed of play
  Space  play or pause                     [ ]  more stations
  v    show the ground's motion, or the averages

  LISTS
  Tab  marks, events or changes            ↑ ↓ Enter  go to one
  w    the whole explanation
  x    write the events to the --events file

  THRESHOLDS
  1-8  choose one      + -  change it
  k    keep these, and list changes from here     r  go back

  MARKS
  m n  mark a quake, or noise, here        d  delete the mark
  b e  make the selected mark begin or end here

  HOW IT DECIDES
  A station's gauge shows its short-term average of shaking (3) divided by its long-term average (4), which covers the time just before. It triggers when that ratio rises above the trigger (1), and stays triggered until it falls to the release (2). An event is declared when enough different stations (6) begin a trigger within the window (5). Low (7) cuts slower motion, such as swell, and high (8) cuts faster motion, such as trucks.

  ○    a trigger that's in no event        ●    one that is
  ──┤  the open window                     ━━┫  an event's window
  ░    a gap in the readings               ╌    warming up after one
  ╳    too few readings a second for the band
  """

pub fn show(edit state: App) {
  match copy state.dialog {
    none => {}
    some(:new_mark(kind)) => new_mark(edit state, kind)
    some(:delete_mark(mark)) => delete_mark(edit state, mark)
    some(:details) => page(edit state, "Why", state.explanation)
    some(:help) => page(edit state, "Help", help)
  }
}

fn page(edit state: App, title: Str, take text: Text) {
  ui.dialog("page", title, width: :fixed(74), height: :percent(90), () => {
    ui.scroll("text", () => ui.text(text))
    ui.label("↑↓ scroll  esc close", style: palette.faint)
    for key in closing_keys {
      if ui.is_pressed(key) { state.dialog = none }
    }
  })
}

fn delete_mark(edit state: App, mark: Mark) {
  ui.dialog("delete", "Delete this mark?", () => {
    ui.label("{times.clock(mark.start)} {mark.title()}")
    if ui.is_pressed(:char('y'), help: "delete") { state.delete_mark(mark) }
    if ui.is_pressed(:escape, help: "keep") { state.dialog = none }
    ui.key_help()
  })
}

fn new_mark(edit state: App, kind: Kind) {
  ui.dialog("mark", "Mark {kind.name} around {times.clock(state.now)}", () => {
    if ui.text_input("note", edit state.draft_note, placeholder: "A note, and then Enter") {
      state.add_mark(kind)
    }

    if ui.is_pressed(:escape, help: "cancel") { state.dialog = none }
    ui.key_help()
  })
}
