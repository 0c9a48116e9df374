// The analyst's marks as CSV, which she may also write by hand.
import csv
import ./marks { Kind, Mark }
import ./times

const columns: List<Text> = ["start", "end", "kind", "note"]

// How long a mark is if its end is left out.
const usual_length = 10s

pub data BadMarks { message: Text }

pub fn parse(bytes: [u8]) -> List<Mark> {
  text = bytes.utf8() else fail BadMarks { message: "it isn't UTF-8" }
  var found = List<Mark>()
  if text.is_blank() { return found }
  {
    var rows = csv.named_reader(text, ',')
    rows.rename_columns(name => name.trim().lower_ascii())

    // Saving would drop any other column.
    if not rows.names.has("start") or not rows.names.all(name => columns.has(name)) {
      fail BadMarks { message: "line 1: expected the header {columns.join(",")}" }
    }

    while rows.next() {
      found.push(parse_row(rows) catch e {
        fail BadMarks { message: "line {rows.line}: {e.message}" }
      })
    }
  } catch csv.ParseError(problem) {
    fail BadMarks { message: "{problem}" }
  }

  found
}

fn parse_row(rows: csv.Reader) -> Mark {
  start = parse_time(cell(rows, "start"))
  end = if cell(rows, "end").is_empty() {
    start + usual_length
  } else {
    parse_time(cell(rows, "end"))
  }

  if end < start { fail BadMarks { message: "the mark ends before it starts" } }
  word = cell(rows, "kind")
  kind = Kind.from_name(if word.is_empty() { "quake" } else { word.lower_ascii() })
    else fail BadMarks { message: "the kind is '{word}', and not quake or noise" }
  Mark { start, end, kind, note: cell(rows, "note") }
}

// A column that's left out is the same as a blank one.
fn cell(rows: csv.Reader, name: Str) -> Text { (rows.get(name) else "").trim() }

fn parse_time(text: Str) -> Moment {
  times.parse(text) else fail BadMarks { message: times.complaint(text) }
}

pub fn format(marked: [Mark]) -> Text {
  var out = csv.Writer.for_programs(',', line_ending: :lf)
  out.write_row(columns)
  for mark in marked {
    out.write_row([times.exact(mark.start), times.exact(mark.end), mark.kind.name, mark.note])
  }

  out.take_text()
}

// Applies the edits that turned `loaded` into `mine` to `theirs`, which is what the file holds now.
pub fn merge(loaded: [Mark], mine: [Mark], theirs: [Mark]) -> List<Mark> {
  // A mark goes only if someone deleted it, and a deleted mark doesn't come back.
  claim every mark: Mark {
    result.has(mark)
      == if loaded.has(mark) {
        mine.has(mark) and theirs.has(mark)
      } else {
        mine.has(mark) or theirs.has(mark)
      }
  }

  theirs.filter(mark => mine.has(mark) or not loaded.has(mark))
    + mine.filter(mark => not loaded.has(mark) and not theirs.has(mark))
}
