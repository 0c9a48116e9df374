// The list of events as CSV, for the post's bulletin.
import csv
import file_details
import io
import system { FileKind }
import ./app { App }
import ./times

const columns: List<Text> = ["event", "start", "declared", "end", "stations", "kind", "note"]
const header_line: Text = columns.join(",")
const byte_order_mark = "\u{feff}"

pub data NotWritten { message: Text }

// Whether a file with these bytes is empty, or has the header as its first line.
fn is_replaceable(contents: [u8]) -> Bool {
  if contents.is_empty() { return true }
  text = contents.strip_prefix(byte_order_mark) else contents
  rest = text.strip_prefix(header_line) else return false
  rest.is_empty() or rest.starts_with("\n") or rest.starts_with("\r\n")
}

// A save to anything else is refused or passes through it, and so replaces nothing.
fn can_hold_data(kind: FileKind) -> Bool { kind is not :folder | :pipe | :socket | :char_device }

// Replaces the file, all at once, unless it's one of the analyst's readings or her marks, or has
// anything but events in it.
pub fn save(state: App, path: Path, readings: [Path], marks_in: Path?) {
  // Nothing is written but this state's events, and only by a save, which is all or nothing.
  claim never uses files except [files.read, io.save]
  claim before io.save(to, bytes, _) { to == path and bytes == format(state).bytes }
  claim if succeeds { io.save returned _ }

  // The readings and the marks are never written over.
  claim before io.save(to, _, _) {
    every file in readings { io.is_same_file(to, file) returned false }
  }

  claim before io.save(to, _, _) {
    if marks_in is some(file) { io.is_same_file(to, file) returned false }
  }

  // Nor is anything else but a file of events, going by what this call found at the path.
  claim before io.save(to, _, _) {
    (any io.stat(at) returned found {
      at == to and (found is not some(it) or not can_hold_data(it.kind))
    })
      or every contents: List<u8> {
        if io.holds(to.display(), contents) { is_replaceable(contents) }
      }
  }

  {
    for file in readings {
      if io.is_same_file(path, file) {
        fail NotWritten { message: "{path}: it's a file of readings" }
      }
    }

    if marks_in is some(file) and (io.is_same_file(path, file) or leads_to_same_place(path, file)) {
      fail NotWritten { message: "{path}: it's the marks file" }
    }

    if not may_replace(path) {
      fail NotWritten { message: "{path}: it isn't a file of events" }
    }

    io.save(path, format(state))
  } catch io.Error(problem) {
    fail NotWritten { message: problem.unquoted() }
  }
}

// Only the start is read, since the file may be days of readings. Reading a pipe would wait.
fn may_replace(path: Path) -> Bool {
  found = io.stat(path) else return true
  if not can_hold_data(found.kind) { return true }
  var start = List.filled(byte_order_mark.size + header_line.size + "\r\n".size, u8(0))
  size = io.open(path).read_at(0, edit start)
  is_replaceable(start[..size])
}

// This holds even for a file that hasn't been made yet, as the marks file may not have.
fn leads_to_same_place(one: Path, other: Path) -> Bool {
  (first, second) = (file_details.resolve_link(one), file_details.resolve_link(other))
  io.is_within(first, second) and io.is_within(second, first)
}

fn format(state: App) -> Text {
  var out = csv.Writer.for_programs(',', line_ending: :lf)
  out.write_row(columns)
  for index, event in state.found().events {
    names = event.stations().map(at => state.readings.stations[at].name)
    mark = state.current.names.value[index]
    out.write_row([
      "{index + 1}",
      times.exact(event.start),
      times.exact(event.declared),
      times.exact(event.end),
      names.join(";"),
      mark?.kind.name else "",
      mark?.note else "",
    ])
  }

  out.take_text()
}
