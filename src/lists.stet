// The lists below the replay, and the details of the selected item. Unlike the replay, they cover
// the whole recording.
import extra/term_ui as ui
import extra/tui { Run, Style }
import ./app { App, Tab }
import ./changes
import ./palette
import ./times

const list_columns = 30

pub fn show(edit state: App, rows: Size) {
  ui.row(height: :fixed(1), gap: 1, () => {
    ui.styled_text(Tab.all.map(tab => heading(state, tab)), wraps: false, width: :fit)
    ui.label(change_summary(state), align: :right, width: :fill)
  })

  ui.row(height: :fixed(rows), gap: 1, () => {
    count = state.count(state.tab)
    chosen = ui.list(state.tab.name, count, state.selected, width: :fixed(list_columns), index => {
      (text, style) = item(state, index)
      ui.label(text, style: style)
    })

    if chosen != state.selected { state.select(chosen) }
    ui.text(state.explanation, width: :fill)
  })
}

fn heading(state: App, tab: Tab) -> Run {
  style = Style { reverse: tab == state.tab, bold: tab == state.tab }
  Run { text: " {tab.title} {state.count(tab)} ", style }
}

fn change_summary(state: App) -> Text {
  if state.found().limits == state.baseline().limits { return "" }
  if state.differences.value.is_empty() { return "no events changed" }
  changes.Kind.all
    .filter_map(kind => {
      count = state.differences.value.count(change => change.kind() == kind)
      if count > 0 { "{count} {kind.name}" } else { none }
    })
    .join(", ")
}

// The detector's mistakes stand out.
fn item(state: App, index: Size) -> (Text, Style) {
  match state.tab {
    :marks => {
      mark = state.marked.value[index]
      verdict = mark.verdict(state.readings.value, state.found())
      text = "{times.whole_seconds(mark.start)} {verdict.word.pad_end(7)} {mark.title()}"
      (text, if verdict.is_right { Style {} } else { palette.alarm })
    }
    :events => {
      event = state.found().events[index]
      mark = state.current.names.value[index]
      text = "{times.whole_seconds(event.start)} #{index + 1} {mark?.title() else "unmarked"}"
      (text, if mark?.kind == :noise { palette.alarm } else { Style {} })
    }
    :changes => {
      change = state.differences.value[index]
      title = state.name_of(change)?.title() else "unmarked"
      (
        "{times.whole_seconds(change.event().start)} {change.kind().name.pad_end(6)} {title}",
        Style {},
      )
    }
  }
}
