import sim
import system { FakeDisk }
import tasks

with Fs, Disk, FileInfo, FileControl = FakeDisk.new()

fn mark(second: Int) -> Mark {
  time = Moment.from_seconds(second)
  Mark { start: time, end: time, kind: :quake, note: "" }
}

test "runs that save at the same time keep each other's edits" {
  run_as_written()
  loaded = save("marks.csv", [], [mark(1), mark(2)])
  edits: List<List<Mark>> = [[mark(2)], [mark(1), mark(2), mark(3)], [mark(1), mark(2), mark(4)]]
  _ = tasks.map(edits, edits.size, mine => save("marks.csv", loaded, mine))
  expect load("marks.csv") == [mark(2), mark(3), mark(4)]
}

test "a file that has been removed is written again in full" {
  run_as_written()
  expect save("marks.csv", [mark(1)], [mark(1), mark(2)]) == [mark(1), mark(2)]
}

test "a file that has been emptied is written again in full" {
  run_as_written()
  Fs.files["marks.csv"] = []
  expect save("marks.csv", [mark(1)], [mark(1), mark(2)]) == [mark(1), mark(2)]
}

test "a file that's cut anywhere in its header loses no marks, unlike one whose rows are deleted" {
  run_as_written()
  header = "{each("", "\n", "\u{feff}")}start,end,kind,note{each("\n", "\r\n")}"
  kept = header.bytes[..each(0..=header.size)]
  Fs.files["marks.csv"] = copy kept
  merged = save("marks.csv", [mark(1)], [mark(1), mark(2)]) catch _ {
    expect Fs.files["marks.csv"] == kept and kept != header
    return
  }

  expect merged == if kept == header { [mark(2)] } else { [mark(1), mark(2)] }
}

test "a file that has been spoiled is left alone" {
  run_as_written()
  Fs.files["marks.csv"] = copy "start\nnoon".bytes
  expect save("marks.csv", [], [mark(1)]) fails BadMarks { .. }
  expect Fs.files["marks.csv"] == "start\nnoon"
}

test "a crash or a failing disk leaves the old marks or the new ones" {
  Fs.files["marks.csv"] = marks_file.format([mark(1)]).into_bytes()
  simulate(() => sim.with_crashes(() => {
    _ = save("marks.csv", [mark(1)], [mark(1), mark(2)]) catch _ { [] }
  }))

  kept = marks_file.parse(Fs.files["marks.csv"])
  expect kept == [mark(1)] or kept == [mark(1), mark(2)]
}
