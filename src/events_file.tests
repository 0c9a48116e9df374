import file_details
import sim
import system { FakeDisk }
import tasks
import ./marks { Mark }
import ./model
import ./posts
import ./scenes { at, quick, scene }
import ./thresholds { Thresholds }

with Fs, Disk, FileInfo, FileControl = FakeDisk.new()

pub const header = "event,start,declared,end,stations,kind,note\n"
pub const last_week = "{header}1,1,2,3,OLD,,\n2,4,5,6,OLD,,\n"

fn one_event(marked: [Mark]) -> App {
  App.new(scene([".....4.....", "......4...."]), marked, quick)
}

test "with no events there's only the header" {
  expect format(App.new(scene(["......", "......"]), [], quick)) == header
}

test "an event has the kind and note of a quake that matches it, or else of the first mark that does" {
  earlier = Mark { start: at(1.0), end: at(2.0), kind: :quake, note: "earlier" }
  bus = Mark { start: at(4.0), end: at(9.0), kind: :noise, note: "bus" }
  felt = Mark { start: at(5.0), end: at(6.0), kind: :quake, note: "felt" }
  expect format(one_event([felt, bus, earlier])) == "{header}1,5,6,7.2,S0;S1,quake,felt\n"
  expect format(one_event([Mark { ..felt, kind: :noise }, bus, earlier]))
    == "{header}1,5,6,7.2,S0;S1,noise,bus\n"
  expect format(one_event([earlier])) == "{header}1,5,6,7.2,S0;S1,,\n"
}

test "any note reads back as it was" (note: Text) {
  state = one_event([Mark { start: at(5.0), end: at(6.0), kind: :quake, note }])
  var rows = csv.named_reader(format(state), ',')
  expect rows.next() and rows.get("note") == note
  expect not rows.next()
}

test "untidy stations have the plain model's events, and its stations in each" (seed: u64) {
  post = posts.post(seed, has_band: each(false, true))
  (readings, triggers) = (post.recording(), model.triggers(post))
  var rows = csv.named_reader(format(App.new(readings, [], post.limits)), ',')
  for index, event in model.events(triggers, post.limits) {
    var firsts = List<(Moment, Size)>()
    for station in 0..readings.stations.size {
      starts = triggers.filter(it => it.station == station).map(it => it.start)
      inside = starts.filter(start => event.start <= start <= event.start + post.limits.window)
      if inside.min() is some(first) { firsts.push((first, station)) }
    }

    expect rows.next() and rows.get("event") == "{index + 1}"
    for (column, time) in [
      ("start", event.start),
      ("declared", event.declared),
      ("end", event.end),
    ] {
      expect times.parse(rows.get(column) else "") == time
    }

    names = firsts.sorted().map(((_, station)) => readings.stations[station].name)
    expect rows.get("stations") == names.join(";")
  }

  expect not rows.next()
}

test "each event has the plain model's mark, and every caught quake is written as one" (seed: u64) {
  post = posts.post(seed, has_band: each(false, true))
  var state = App.new(post.recording(), [], Thresholds { ..post.limits, stations: each(1, 2) })
  marked = posts.marks_around(seed, state.found.events)
  state.set_marks(marked)
  var rows = csv.named_reader(format(state), ','), written = List<(Text, Text)>()
  while rows.next() {
    written.push((rows.get("kind") else "", rows.get("note") else ""))
  }

  for mark in marked {
    if mark.verdict(state.readings.value, state.found.value) is not :caught { continue }
    var kinds = List<Text>()
    for index, event in state.found.events {
      if model.matches(mark, event) { kinds.push(written[index].0) }
    }

    expect kinds.has("quake")
  }

  expect written == model.names(marked, state.found.events)
    .map(mark => (Text(mark?.kind.name else ""), Text(mark?.note else "")))
}

test "the readings and the marks are never replaced, by any name" {
  run_as_written()
  for name in ["one.csv", "two.csv", "marks.csv", "week/out.csv"] { Fs.files[name] = [1] }
  before = copy Fs.files
  (name, reason) =
    each(("two.csv", "it's a file of readings"), ("marks.csv", "it's the marks file"))
  kept: Path = if name == "two.csv" { "two.csv" } else { "marks.csv" }
  file_details.make_symlink(kept, "soft")
  file_details.make_hard_link(kept, "hard")
  path: Path = match each(0..5) {
    0 => kept
    1 => "/here/{name}"
    2 => "week/../{name}"
    3 => "soft"
    else => "hard"
  }

  expect save(one_event([]), path, ["one.csv", "two.csv"], "marks.csv") fails NotWritten {
    message: "{path}: {reason}",
  }

  expect Fs.files == before
}

test "a marks file that's yet to be made keeps its place" {
  run_as_written()
  file_details.make_symlink("marks.csv", "soft")
  file_details.make_symlink(".", "same")
  (path, marks_in): (Path, Path) = match each(0..5) {
    0 => ("marks.csv", "marks.csv")
    1 => ("./marks.csv", "marks.csv")
    2 => ("same/marks.csv", "marks.csv")
    3 => ("soft", "marks.csv")
    else => ("marks.csv", "soft")
  }

  expect save(one_event([]), path, [], marks_in) fails NotWritten {
    message: "{path}: it's the marks file",
  }

  expect not Fs.files.has("marks.csv")
}

test "readings that can't be looked at might be the same file, so the failure names them" {
  run_as_written()
  Fs.files["old/post.csv"] = [1]
  Fs.files["out.csv"] = copy last_week.bytes
  file_details.chmod("old", 0)
  expect save(one_event([]), "out.csv", ["old/post.csv"], none) fails NotWritten {
    message: "old/post.csv: {system.FsError.denied}",
  }

  expect Fs.files["out.csv"] == last_week
}

// A file is made of these, in any order. Its first line is the header only by chance.
const pieces: List<Text> = [
  "event,start,declared,end,stations,kind,note",
  "\n",
  "\r",
  "\u{feff}",
  "event,start",
  ",felt",
  " ",
  "time,A,B,C\n0,1,2,3",
]

test "a file is replaced exactly when it's empty or its first line is the header" (
  choices: List<u8>,
) {
  run_as_written()
  text = each("", "\u{feff}")
    + each("", pieces[0])
    + choices.map(choice => pieces[choice % pieces.size]).join("")
  Fs.files["out.csv"] = copy text.bytes
  state = one_event([])
  (line, rest) = text.trim_prefix("\u{feff}").cut('\n')
  if text.is_empty() or line == pieces[0] or (line == "{pieces[0]}\r" and rest is not none) {
    save(state, "out.csv", [], none)
    expect Fs.files["out.csv"] == format(state)
  } else {
    expect save(state, "out.csv", [], none) fails NotWritten {
      message: "out.csv: it isn't a file of events",
    }

    expect Fs.files["out.csv"] == text
  }
}

test "readings are left alone even if the disk fails as they're looked at" {
  Fs.files["out.csv"] = copy "time,A\n0,1\n".bytes
  simulate(() => {
    save(one_event([]), "out.csv", [], none) catch _ {}
  })

  expect Fs.files["out.csv"] == "time,A\n0,1\n"
}

test "a file that can't be read is left alone, though it could be written" {
  run_as_written()
  Fs.files["out.csv"] = copy last_week.bytes
  file_details.chmod("out.csv", 0o200)
  expect save(one_event([]), "out.csv", [], none) fails NotWritten {
    message: "out.csv: {system.FsError.denied}",
  }

  expect Fs.files["out.csv"] == last_week
}

test "a folder is refused as one" {
  run_as_written()
  io.make_folders("week")
  expect save(one_event([]), "week", [], none) fails NotWritten { message: "week: it's a folder" }
}

test "a full disk leaves the old file, and no other" {
  run_as_written()
  Fs.files["out.csv"] = copy last_week.bytes
  Fs.free_bytes = each(0, header.size)
  expect save(one_event([]), "out.csv", [], none) fails NotWritten { .. }
  expect Fs.files.keys() == ["out.csv"] and Fs.files["out.csv"] == last_week
}

test "a crash or a failing disk leaves the old events or the new ones" {
  Fs.files["out.csv"] = copy last_week.bytes
  state = one_event([])
  simulate(() => sim.with_crashes(() => {
    save(state, "out.csv", ["post.csv"], "marks.csv") catch _ { return }
    expect Fs.files["out.csv"] == format(state)
  }))

  expect Fs.files["out.csv"] == last_week or Fs.files["out.csv"] == format(state)
}

test "so does a power cut at any point" {
  run_as_written()
  io.save("out.csv", last_week)
  state = one_event([])
  Disk.power_loss_after = each(0..10)
  save(state, "out.csv", [], none) catch _ {}
  Disk.restart(each(0..10))
  expect Fs.files["out.csv"] == last_week or Fs.files["out.csv"] == format(state)
}

test "runs that write at the same time leave the whole of one's events" {
  run_as_written()
  states = ["a", "bb", "ccc"].map(note => {
    one_event([Mark { start: at(5.0), end: at(6.0), kind: :quake, note }])
  })

  _ = tasks.map(states, states.size, state => save(state, "out.csv", [], none))
  expect states.any(state => Fs.files["out.csv"] == format(state))
}
