// The boxes that open over the screen, and take the keys until they're closed.
import extra/term_ui as ui
import ./app { App }
import ./marks { Kind, Mark }
import ./times

pub fn show(edit state: App) {
  match copy state.dialog {
    none => {}
    some(:new_mark(kind)) => new_mark(edit state, kind)
    some(:delete_mark(mark)) => delete_mark(edit state, mark)
  }
}

fn delete_mark(edit state: App, mark: Mark) {
  ui.dialog("delete", "Delete this mark?", () => {
    ui.label("{times.clock(mark.start)} {mark.title()}")
    if ui.is_pressed(:char('y'), help: "delete") { state.delete_mark(mark) }
    if ui.is_pressed(:escape, help: "keep") { state.dialog = none }
    ui.key_help()
  })
}

fn new_mark(edit state: App, kind: Kind) {
  ui.dialog("mark", "Mark {kind.name} around {times.clock(state.now)}", () => {
    if ui.text_input("note", edit state.draft_note, placeholder: "A note, and then Enter") {
      state.add_mark(kind)
    }

    if ui.is_pressed(:escape, help: "cancel") { state.dialog = none }
    ui.key_help()
  })
}
