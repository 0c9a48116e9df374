// The lists below the replay, and the details of the selected item. Unlike the replay, they cover
// the whole recording.
import extra/term_ui as ui
import extra/tui { Run, Style }
import ./app { App, Tab }
import ./changes { Change }
import ./report
import ./times

const list_columns = 32

pub fn show(edit state: App, rows: Size) {
  ui.row(height: :fixed(1), gap: 1, () => {
    ui.styled_text(Tab.all.map(tab => heading(state, tab)), wraps: false, width: :fit)
    ui.label(change_summary(state), align: :right, width: :fill)
  })

  ui.row(height: :fixed(rows), gap: 1, () => {
    count = state.count(state.tab)
    chosen = ui.list(state.tab.name, count, state.selected, width: :fixed(list_columns), index => {
      (text, style) = item(state, index)
      ui.label(text, style: style)
    })

    if chosen != state.selected { state.select(chosen) }
    ui.text(details(state), width: :fill)
  })
}

fn heading(state: App, tab: Tab) -> Run {
  style = Style { reverse: tab == state.tab, bold: tab == state.tab }
  Run { text: " {tab.title} {state.count(tab)} ", style }
}

fn change_summary(state: App) -> Text {
  if state.found.limits == state.baseline.limits { return "" }
  if state.differences.value.is_empty() { return "no events changed" }
  ["gained", "lost", "split", "merged"]
    .filter_map(word => {
      count = state.differences.value.count(change => change.word() == word)
      if count > 0 { "{count} {word}" } else { none }
    })
    .join(", ")
}

fn item(state: App, index: Size) -> (Text, Style) {
  match state.tab {
    :events => {
      event = state.found.events[index]
      stations = event.stations.with_noun("station", "stations")
      ("{times.clock(event.start)} #{index + 1} {stations}", Style {})
    }
    :changes => {
      change = state.differences.value[index]
      ("{times.clock(change.event().start)} {change.word()}", Style {})
    }
  }
}

pub fn details(state: App) -> Text {
  (readings, found) = (state.readings.value, state.found.value)
  match state.tab {
    :events => if found.events.is_empty() {
      "The detector found no events."
    } else {
      report.event(readings, found, state.selected)
    }
    :changes => if state.differences.value.get(state.selected) is some(change) {
      report.change(readings, change, state.baseline.value, found)
    } else {
      report.no_changes(state.baseline.limits, found.limits)
    }
  }
}
