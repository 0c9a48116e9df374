import file_details
import sim
import system
import tasks
import ./main { run_typing, usual_files }
import ./marks { Mark }
import ./model
import ./posts
import ./scenes { at, quick, scene }
import ./screens { home }
import ./sheets { Sheet, mark_quake_and_truck, quake, quake_and_truck, wave, write_marks }
import ./thresholds { Thresholds }

with main

pub const header = "event,start,declared,end,stations,kind,note\n"
pub const last_week = "{header}1,1,2,3,OLD,,\n2,4,5,6,OLD,,\n"

fn one_event(marked: [Mark]) -> App {
  App.new(scene([".....4.....", "......4...."]), marked, quick)
}

test "with no events there's only the header" {
  expect format(App.new(scene(["......", "......"]), [], quick)) == header
}

test "an event has the kind and note of a quake that matches it, or else of the first mark that does" {
  earlier = Mark { start: at(1.0), end: at(2.0), kind: :quake, note: "earlier" }
  bus = Mark { start: at(4.0), end: at(9.0), kind: :noise, note: "bus" }
  felt = Mark { start: at(5.0), end: at(6.0), kind: :quake, note: "felt" }
  expect format(one_event([felt, bus, earlier])) == "{header}1,5,6,7.2,S0;S1,quake,felt\n"
  expect format(one_event([Mark { ..felt, kind: :noise }, bus, earlier]))
    == "{header}1,5,6,7.2,S0;S1,noise,bus\n"
  expect format(one_event([earlier])) == "{header}1,5,6,7.2,S0;S1,,\n"
}

test "any note reads back as it was" (note: Text) {
  state = one_event([Mark { start: at(5.0), end: at(6.0), kind: :quake, note }])
  var rows = csv.named_reader(format(state), ',')
  expect rows.next() and rows.get("note") == note
  expect not rows.next()
}

test "untidy stations have the plain model's events, and its stations in each" (seed: u64) {
  post = posts.post(seed, has_band: each(false, true))
  (readings, triggers) = (post.recording(), model.triggers(post))
  var rows = csv.named_reader(format(App.new(readings, [], post.limits)), ',')
  for index, event in model.events(triggers, post.limits) {
    var firsts = List<(Moment, Size)>()
    for station in 0..readings.stations.size {
      starts = triggers.filter(it => it.station == station).map(it => it.start)
      inside = starts.filter(start => event.start <= start <= event.start + post.limits.window)
      if inside.min() is some(first) { firsts.push((first, station)) }
    }

    expect rows.next() and rows.get("event") == "{index + 1}"
    for (column, time) in [
      ("start", event.start),
      ("declared", event.declared),
      ("end", event.end),
    ] {
      expect times.parse(rows.get(column) else "") == time
    }

    names = firsts.sorted().map(((_, station)) => readings.stations[station].name)
    expect rows.get("stations") == names.join(";")
  }

  expect not rows.next()
}

test "each event has the plain model's mark, and every caught quake is written as one" (seed: u64) {
  post = posts.post(seed, has_band: each(false, true))
  var state = App.new(post.recording(), [], Thresholds { ..post.limits, needed: each(1, 2) })
  marked = posts.marks_around(seed, state.found().events)
  state.set_marks(marked)
  var rows = csv.named_reader(format(state), ','), written = List<(Text, Text)>()
  while rows.next() {
    written.push((rows.get("kind") else "", rows.get("note") else ""))
  }

  for mark in marked {
    if mark.verdict(state.readings.value, state.found()) is not :caught { continue }
    var kinds = List<Text>()
    for index, event in state.found().events {
      if model.matches(mark, event) { kinds.push(written[index].0) }
    }

    expect kinds.has("quake")
  }

  expect written == model.names(marked, state.found().events)
    .map(mark => (Text(mark?.kind.name else ""), Text(mark?.note else "")))
}

test "the readings and the marks are never replaced, by any name" {
  run_as_written()
  for name in ["one.csv", "two.csv", "marks.csv", "week/out.csv"] { Fs.files[name] = [1] }
  before = copy Fs.files
  (name, reason) =
    each(("two.csv", "it's a file of readings"), ("marks.csv", "it's the marks file"))
  kept: Path = if name == "two.csv" { "two.csv" } else { "marks.csv" }
  file_details.make_symlink(kept, "soft")
  file_details.make_hard_link(kept, "hard")
  path: Path = match each(0..5) {
    0 => kept
    1 => "/here/{name}"
    2 => "week/../{name}"
    3 => "soft"
    else => "hard"
  }

  expect save(one_event([]), path, ["one.csv", "two.csv"], "marks.csv") fails NotWritten {
    message: "{path}: {reason}",
  }

  expect Fs.files == before
}

test "a marks file that's yet to be made keeps its place" {
  run_as_written()
  file_details.make_symlink("marks.csv", "soft")
  file_details.make_symlink(".", "same")
  (path, marks_in): (Path, Path) = match each(0..5) {
    0 => ("marks.csv", "marks.csv")
    1 => ("./marks.csv", "marks.csv")
    2 => ("same/marks.csv", "marks.csv")
    3 => ("soft", "marks.csv")
    else => ("marks.csv", "soft")
  }

  expect save(one_event([]), path, [], marks_in) fails NotWritten {
    message: "{path}: it's the marks file",
  }

  expect not Fs.files.has("marks.csv")
}

test "readings that can't be looked at might be the same file, so the failure names them" {
  run_as_written()
  Fs.files["old/post.csv"] = [1]
  Fs.files["out.csv"] = copy last_week.bytes
  file_details.chmod("old", 0)
  expect save(one_event([]), "out.csv", ["old/post.csv"], none) fails NotWritten {
    message: "old/post.csv: {system.FsError.denied}",
  }

  expect Fs.files["out.csv"] == last_week
}

// A file is made of these, in any order. Its first line is the header only by chance.
const pieces: List<Text> = [
  "event,start,declared,end,stations,kind,note",
  "\n",
  "\r",
  "\u{feff}",
  "event,start",
  ",felt",
  " ",
  "time,A,B,C\n0,1,2,3",
]

test "a file is replaced exactly when it's empty or its first line is the header" (
  choices: List<u8>,
) {
  run_as_written()
  text = each("", "\u{feff}")
    + each("", pieces[0])
    + choices.map(choice => pieces[choice % pieces.size]).join("")
  Fs.files["out.csv"] = copy text.bytes
  state = one_event([])
  (line, rest) = text.trim_prefix("\u{feff}").cut('\n')
  if text.is_empty() or line == pieces[0] or (line == "{pieces[0]}\r" and rest is not none) {
    save(state, "out.csv", [], none)
    expect Fs.files["out.csv"] == format(state)
  } else {
    expect save(state, "out.csv", [], none) fails NotWritten {
      message: "out.csv: it isn't a file of events",
    }

    expect Fs.files["out.csv"] == text
  }
}

test "readings are left alone even if the disk fails as they're looked at" {
  Fs.files["out.csv"] = copy "time,A\n0,1\n".bytes
  simulate(() => {
    save(one_event([]), "out.csv", [], none) catch _ {}
  })

  expect Fs.files["out.csv"] == "time,A\n0,1\n"
}

test "a file that can't be read is left alone, though it could be written" {
  run_as_written()
  Fs.files["out.csv"] = copy last_week.bytes
  file_details.chmod("out.csv", 0o200)
  expect save(one_event([]), "out.csv", [], none) fails NotWritten {
    message: "out.csv: {system.FsError.denied}",
  }

  expect Fs.files["out.csv"] == last_week
}

test "a folder is refused, and the failure says that it's a folder" {
  run_as_written()
  io.make_folders("week")
  expect save(one_event([]), "week", [], none) fails NotWritten { message: "week: it's a folder" }
}

test "a full disk leaves the old file, and no other" {
  run_as_written()
  Fs.files["out.csv"] = copy last_week.bytes
  Fs.free_bytes = each(0, header.size)
  expect save(one_event([]), "out.csv", [], none) fails NotWritten { .. }
  expect Fs.files.keys() == ["out.csv"] and Fs.files["out.csv"] == last_week
}

test "a crash or a failing disk leaves the old events or the new ones" {
  Fs.files["out.csv"] = copy last_week.bytes
  state = one_event([])
  simulate(() => sim.with_crashes(() => {
    save(state, "out.csv", ["post.csv"], "marks.csv") catch _ { return }
    expect Fs.files["out.csv"] == format(state)
  }))

  expect Fs.files["out.csv"] == last_week or Fs.files["out.csv"] == format(state)
}

test "a power cut at any point leaves the old events or the new ones" {
  run_as_written()
  io.save("out.csv", last_week)
  state = one_event([])
  Disk.power_loss_after = each(0..10)
  save(state, "out.csv", [], none) catch _ {}
  Disk.restart(each(0..10))
  expect Fs.files["out.csv"] == last_week or Fs.files["out.csv"] == format(state)
}

test "runs that write at the same time leave the whole of one's events" {
  run_as_written()
  states = ["a", "bb", "ccc"].map(note => {
    one_event([Mark { start: at(5.0), end: at(6.0), kind: :quake, note }])
  })

  _ = tasks.map(states, states.size, state => save(state, "out.csv", [], none))
  expect states.any(state => Fs.files["out.csv"] == format(state))
}

// The rest of these tests press x in the whole program.

const both_events =
  header + "1,60.29,60.29,63.56,A;B;C,quake,\"felt, faintly\"\n2,90.23,90.23,93.57,A;B;C,noise,\n"

fn write_post() {
  Sheet {}.write(time => quake_and_truck(time))
  write_marks("60,63,quake,\"felt, faintly\"\n90,93,noise,")
}

test "x writes the events, and leaves the replay and the selection where they are" {
  run_as_written()
  write_post()
  seen = run_typing(usual_files, [home, "x"])
  expect seen[0].written is none and seen[0].screen.contains("00:00:00.00")
  expect seen[1].written == both_events and seen[1].screen.ends_with("Wrote 2 events")
  expect seen[1].screen.lines()[..23] == seen[0].screen.lines()[..23]
}

test "each press writes the events of the present thresholds, even among other keys" {
  run_as_written()
  write_post()
  seen = run_typing(usual_files, ["x8---", "x", "rx"])
  expect seen[0].written == both_events and seen[0].screen.contains("8:high 10 Hz")
  expect seen[1].written == "{header}1,60.31,60.31,63.59,A;B;C,quake,\"felt, faintly\"\n"
  expect seen[1].screen.ends_with("Wrote 1 event") and seen[1].screen.contains("lost   noise")
  expect seen[2].written == both_events
}

test "x and then q at once still writes the events" {
  run_as_written()
  write_post()
  expect run_typing(usual_files, ["x{each("q", "?xqq")}"])[0].written == both_events
}

test "with no events, x still replaces last week's file" {
  run_as_written()
  write_post()
  Fs.files["out.csv"] = copy last_week.bytes
  seen = run_typing("{usual_files} --trigger 100", ["x"])
  expect seen[0].written == header and seen[0].screen.ends_with("Wrote 0 events")
}

test "an event's stations are named once each, by their first triggers, and its dates stay dates" {
  run_as_written()
  loud = [
    ("A", 61.5, 62.5),
    ("B", 60.0, 60.5),
    ("B", 63.5, 64.0),
    ("C", 61.5, 62.5),
    ("D", 64.0, 65.0),
  ]
  Sheet { names: "A,B,C,D,E", times: :dates }.write_each((name, time) => {
    is_loud = loud.any(((station, from, to)) => station == name and from <= time < to)
    wave(if is_loud { 100.0 } else { 10.0 }, 4.0, time)
  })

  expect run_typing("post.csv --events out.csv", ["x"])[0].written
    == header
      + "1,2027-01-06T06:01:00.290Z,2027-01-06T06:01:01.790Z,2027-01-06T06:01:05.820Z,B;A;C;D,,\n"
}

test "an event that a gap cuts off ends where the gap begins" {
  run_as_written()
  Sheet {}.write(time => if 61.0 <= time < 80.0 { none } else { quake(time) })
  [seen] = run_typing("post.csv --events out.csv", ["x"]) else panic("there's one run of keys")
  expect seen.screen.contains("A       +0s, readings stop after 0.8s")
  expect seen.written == "{header}1,60.29,60.29,61.005001,A;B;C,,\n"
}

test "a station's name is written as it is, even if it has a semicolon" {
  run_as_written()
  Sheet { names: "A;Z,B,C" }.write(time => quake(time))
  expect run_typing("post.csv --events out.csv", ["x"])[0].written
    == "{header}1,60.29,60.29,63.56,A;Z;B;C,,\n"
}

test "an x in a note writes nothing, and the new mark is in the next file" {
  run_as_written()
  write_post()
  (note, rest) = each(("mnext to \"x\"\r", "x"), ("mnext to \"x\"", "\rx"))
  seen = run_typing("post.csv --events out.csv", [note, rest])
  expect seen[0].written is none
  expect seen[1].written
    == header
      + "1,60.29,60.29,63.56,A;B;C,quake,\"next to \"\"x\"\"\"\n2,90.23,90.23,93.57,A;B;C,,\n"
}

test "without x, or with one in a dialog, the file is left alone" {
  run_as_written()
  write_post()
  if each(false, true) { Fs.files["out.csv"] = copy last_week.bytes }
  before = copy Fs.files
  _ = run_typing(usual_files, [each("+k", "?xq", "wxq", "dx\x1b")])
  expect Fs.files == before
}

test "Ctrl-X and Alt-X write nothing" {
  run_as_written()
  expect run_typing("--events out.csv", [each("\x18", "\x1bx")])[0].written is none
  expect Fs.files.is_empty()
}

test "without --events, x asks for it" {
  run_as_written()
  expect run_typing("", ["x"])[0].screen.ends_with("Give --events PATH to write them")
  expect Fs.files.is_empty()
}

const not_written = "Events not written: week/out.csv: no such file or folder"

test "events that can't be written say why, and don't change the exit code" {
  run_as_written()
  expect run_typing("--events week/out.csv", ["x"])[0].screen.ends_with(not_written)
}

test "events that can't be written can be tried again" {
  run_as_written()
  write_post()
  arguments = "post.csv --marks marks.csv --events week/out.csv"
  (seen, _) = tasks.all(
    () => run_typing(arguments, ["x", "x"]),
    () => {
      _ = tasks.sleep(1s)
      io.make_folders("week")
    },
  )

  expect seen[0].screen.ends_with(not_written) and seen[1].screen.ends_with("Wrote 2 events")
  expect Fs.files["week/out.csv"] == both_events
}

test "x doesn't write over the readings or the marks" {
  run_as_written()
  write_post()
  before = copy Fs.files
  (file, reason) = each(("./post.csv", "a file of readings"), ("marks.csv", "the marks file"))
  seen = run_typing("post.csv --marks marks.csv --events {file}", ["x"])
  expect seen[0].screen.ends_with("Events not written: {file}: it's {reason}")
  expect Fs.files == before
}

// The path was forgotten in `--events d*.csv`, so the first file of readings is taken for it.
fn write_two_days() {
  mark_quake_and_truck()
  for file in ["d1.csv", "d2.csv"] { Sheet { file }.write(time => quake(time)) }
}

test "x doesn't write over readings or marks that this run wasn't given" {
  run_as_written()
  write_two_days()
  file_details.make_symlink("d1.csv", "link")
  before = copy Fs.files
  file = each("d1.csv", "marks.csv", "link")
  seen = run_typing("--events {file} d2.csv", ["x"])
  expect Fs.files == before
  expect seen[0].screen.ends_with("Events not written: {file}: it isn't a file of events")
}

test "whether x may replace the file is judged at each press" {
  run_as_written()
  write_two_days()
  (seen, _) = tasks.all(
    () => run_typing("--events d1.csv d2.csv", ["x", "x", "x", "x"]),
    () => {
      _ = tasks.sleep(1s)
      io.save("d1.csv", "")
      _ = tasks.sleep(2s)
      io.copy_file("d2.csv", "d1.csv")
    },
  )

  refusal = "Events not written: d1.csv: it isn't a file of events"
  for at, notice in [refusal, "Wrote 1 event", "Wrote 1 event", refusal] {
    expect seen[at].screen.ends_with(notice)
  }

  expect Fs.files["d1.csv"] == Fs.files["d2.csv"]
}

test "last week's events are replaced, even with a byte-order mark and CRLF" {
  run_as_written()
  write_post()
  Fs.files["out.csv"] = "\u{feff}{last_week.replace("\n", "\r\n")}".into_bytes()
  expect run_typing(usual_files, ["x"])[0].written == both_events
}

test "saving a new mark doesn't take away the notice from x, but the next key does" {
  run_as_written()
  write_post()
  seen = run_typing(usual_files, ["{home}mnew\rx", "."])
  expect seen[0].screen.ends_with("Wrote 2 events") and not seen[1].screen.contains("Wrote")
  expect Fs.files["marks.csv"].contains("new")
}

test "why the events weren't written can be read whole, whatever the path's length or letters" {
  run_as_written()
  path = "{each("w", "週").repeat(each(1, 10, 20, 60))}/o"
  shown = run_typing("--events {path}", ["x"])[0].screen.words().list().join("")
  expect shown.ends_with("Eventsnotwritten:{path}:nosuchfileorfolder")
}
