// Keeps the analyst's marks in their file, which another run or an editor may change too.
import io
import ./marks { Mark }
import ./marks_file { BadMarks }

// How long to wait for another run that's saving the same file.
const turn_time = 2s

// A file that isn't there yet has no marks.
pub fn load(path: Path) -> List<Mark> {
  bytes = io.read(path) catch e {
    if e.reason is :missing { return [] }
    fail BadMarks { message: "{e.reason}" }
  }

  marks_file.parse(bytes)
}

// Saves the edits that turned `loaded` into `mine`, and returns what the file then holds.
pub fn save(path: Path, loaded: [Mark], mine: [Mark]) -> List<Mark> {
  var merged = List<Mark>()
  io.update(path, wait: turn_time, f: had => {
    bytes = had else []
    in_file = marks_file.parse(bytes)

    // A file without even a whole header was removed or cut short, which deletes no marks.
    theirs = if bytes.trim_start().has('\n') { in_file } else { copy loaded }
    merged = marks_file.merge(loaded, mine, theirs).sorted_by(mark => mark.start)
    marks_file.format(merged).into_bytes()
  }) catch io.Error(problem) {
    fail BadMarks { message: "{problem.reason}" }
  }

  merged
}
