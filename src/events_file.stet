// The list of events as CSV, for the post's bulletin.
import csv
import ./app { App }
import ./detection { Detection }
import ./times

const columns: List<Text> = ["event", "start", "declared", "end", "stations", "kind", "note"]

pub fn format(state: App) -> Text {
  var out = csv.Writer.for_programs(',', line_ending: :lf)
  out.write_row(columns)
  for index, event in state.found.events {
    names = stations_in(state.found.value, index).map(at => state.readings.stations[at].name)
    mark = state.mark_on(event)
    out.write_row([
      "{index + 1}",
      times.exact(event.start),
      times.exact(event.declared),
      times.exact(event.end),
      names.join(";"),
      mark?.kind.name else "",
      mark?.note else "",
    ])
  }

  out.take_text()
}

// The stations that have a trigger in this event, in the order of their first ones.
fn stations_in(found: Detection, index: Size) -> List<Size> {
  group = found.grouping.groups[index]
  Set.of(found.triggers[group.first..group.end].map(trigger => trigger.station)).keys()
}
