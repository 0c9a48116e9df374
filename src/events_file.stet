// The list of events as CSV, for the post's bulletin.
import csv
import file_details
import io
import ./app { App }
import ./detection { Detection }
import ./times

const columns: List<Text> = ["event", "start", "declared", "end", "stations", "kind", "note"]

pub data NotWritten { message: Text }

// Replaces the file, all at once, unless it's one of the analyst's readings or her marks.
pub fn save(state: App, path: Path, readings: [Path], marks_in: Path?) {
  {
    for file in readings {
      if io.is_same_file(path, file) {
        fail NotWritten { message: "{path}: it's a file of readings" }
      }
    }

    if marks_in is some(file) and (io.is_same_file(path, file) or leads_to_same_place(path, file)) {
      fail NotWritten { message: "{path}: it's the marks file" }
    }

    io.save(path, format(state))
  } catch io.Error(problem) {
    fail NotWritten { message: problem.unquoted() }
  }
}

// This holds even for a file that hasn't been made yet, as the marks file may not have.
fn leads_to_same_place(one: Path, other: Path) -> Bool {
  (first, second) = (file_details.resolve_link(one), file_details.resolve_link(other))
  io.is_within(first, second) and io.is_within(second, first)
}

fn format(state: App) -> Text {
  var out = csv.Writer.for_programs(',', line_ending: :lf)
  out.write_row(columns)
  for index, event in state.found.events {
    names = stations_in(state.found.value, index).map(at => state.readings.stations[at].name)
    mark = state.mark_on(event)
    out.write_row([
      "{index + 1}",
      times.exact(event.start),
      times.exact(event.declared),
      times.exact(event.end),
      names.join(";"),
      mark?.kind.name else "",
      mark?.note else "",
    ])
  }

  out.take_text()
}

// The stations that have a trigger in this event, in the order of their first ones.
fn stations_in(found: Detection, index: Size) -> List<Size> {
  group = found.grouping.groups[index]
  Set.of(found.triggers[group.first..group.end].map(trigger => trigger.station)).keys()
}
