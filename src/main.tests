// Starting, quitting and saving marks, with the real main on a fake machine. The helpers at the top
// are for other modules' tests too.
import tasks
import extra/tui
import ./events_file { header }
import ./scenes { at }
import ./screens { home, type_into }
import ./sheets {
  Sheet, mark_quake_and_truck, quake, quake_and_truck, sign_at, wave, wave_between, write_marks,
}

with main

// The app as it opens with these arguments.
pub fn opened(arguments: Str) -> App {
  Env.arguments = arguments.words().map(word => Text(word))
  start(cli.read<Options>("tremor"))
}

// The app as it opens on post.csv and marks.csv.
pub fn opened_with_marks(options: Str = "") -> App {
  expect Fs.files.has("marks.csv")
  opened("post.csv --marks marks.csv {options}")
}

// Why the app doesn't open with these arguments, if it doesn't.
pub fn refusal(arguments: Str) -> Text? {
  _ = opened(arguments) catch Failure(e) { return e.message }
  none
}

pub fn expect_refusal(arguments: Str, message: Str) {
  Env.arguments = arguments.words().map(word => Text(word))
  expect main() == 2 and Log.lines.any(line => line.contains(message))
}

pub const usual_files = "post.csv --marks marks.csv --events out.csv"

// The screen at 80 by 24, and what out.csv holds.
pub data Seen { screen: Text, written: Text? }

fn seen_after(delay: Duration) -> Seen {
  _ = tasks.sleep(delay)
  var pane = tui.Pane.new(80, 24, 0)
  _ = pane.push(Stdout.out)
  Seen { screen: pane.frame(0).text(), written: Fs.files.get("out.csv")?.utf8_lossy() }
}

// Runs main, types one run of keys each second and then q, and returns what was seen after each.
pub fn run_typing(arguments: Str, keys: [Text]) -> List<Seen> {
  Env.arguments = arguments.words().map(word => Text(word))
  for index, run in keys + ["q"] { Stdin.after(1s * index + 100ms, run) }
  (code, seen) = tasks.all(() => main(), () => keys.map(_ => seen_after(1s)))
  expect code == 0
  seen
}

test "q quits, and the terminal is put back" {
  // If the q were lost, the program would rightly keep running.
  run_as_written()
  Stdin.after(2s, "q")
  expect main() == 0 and Terminal.mode is :normal
  expect Stdout.out.contains("SUMMIT")
}

test "Ctrl-C isn't a success" {
  run_as_written()
  Stdin.after(1s, "\x03")
  expect main() == 130
}

test "the terminal is put back after SIGTERM" {
  run_as_written()  // If the signal were lost, the program would rightly keep running.
  Signals.after(1s, :term)
  _ = main()
  expect Terminal.mode is :normal and Signals.exit_signal == :term
}

test "it says so if there's no terminal" {
  Terminal.attached = false
  expect main() == 1 and Log.lines.any(line => line.contains("can't use the terminal"))
}

// Twenty seconds at two stations, which both shake at 15 s.
fn write_short_post() {
  Sheet {
    names: "NORTH,EAST",
    rate: 10,
    end: 20s,
    times: :seconds(1),
    is_from_spreadsheet: true,
  }.write_cells((_, row) => "{(if 150 <= row < 160 { 100 } else { 10 }) * (row % 2)}")
}

test "readings come from a file, and thresholds from options" {
  run_as_written()
  write_short_post()
  Env.arguments = ["post.csv", "--trigger", "2.5", "--window", "1.5s"]
  Stdin.after(1s, "q")
  expect main() == 0
  for text in ["NORTH", "trigger 2.5×", "window 1.5s", "need 2", "#1 unmarked"] {
    expect Stdout.out.contains(text)
  }
}

test "each option sets its own threshold" {
  run_as_written()
  write_short_post()
  options = "post.csv --trigger 4 --release 2 --short 0.3s --long 7s --window 9s --need 1"
  Env.arguments = options.words().map(word => Text(word))
  Stdin.after(1s, "q")
  expect main() == 0
  for text in ["trigger 4.0×", "release 2.0×", "short 0.3s", "long 7s", "window 9s", "need 1"] {
    expect Stdout.out.contains(text)
  }
}

test "it says what's wrong with a file or an option" {
  run_as_written()
  write_short_post()
  Fs.files["bad.csv"] = copy "time,A\n0,x".bytes
  (arguments, message) = each(
    ("bad.csv", "bad.csv: line 2: A has 'x'"),
    ("absent.csv", "no such file"),
    ("post.csv --need 3", "--need is above the number of stations, 2"),
    ("--trigger 1.2", "--release can't be above --trigger"),
    ("post.csv --marks post.csv", "post.csv: line 1: expected the header"),
    ("--short 0s", "--short"),
  )

  Env.arguments = arguments.words().map(word => Text(word))
  expect main() == 2 and Log.lines.any(line => line.contains(message))
}

test "readings that would pass for marks are never saved over" {
  run_as_written()
  readings = "start,note\n0,5\n0.1,7\n"
  Fs.files["post.csv"] = copy readings.bytes
  Env.arguments = ["post.csv", "--marks", each("post.csv", "./post.csv")]
  Stdin.after(1s, "mx\r")
  Stdin.after(3s, "q")
  code = main()
  expect Fs.files["post.csv"] == readings
  expect code == 2 and Log.lines.any(line => line.contains("is also a file of readings"))
}

test "marks are loaded, and saved however the program ends" {
  run_as_written()
  write_short_post()
  Fs.files["marks.csv"] = copy "start,end,note\n14,16,first".bytes
  Env.arguments = ["post.csv", "--marks", "marks.csv"]
  Stdin.after(1s, "<nbus\r")
  match each("q", "\x03", "signal") {
    "signal" => Signals.after(1010ms, :term)
    key => Stdin.after(1010ms, key)
  }

  _ = main()
  expect Stdout.out.contains("caught  first")
  expect Fs.files["marks.csv"] == "start,end,kind,note\n1,11,noise,bus\n14,16,quake,first\n"
}

fn is_saved_after(delay: Duration) -> Bool {
  _ = tasks.sleep(delay)
  Fs.files.has("marks.csv")
}

test "a mark is saved while the program is still running" {
  run_as_written()
  Env.arguments = ["--marks", "marks.csv"]
  Stdin.after(1s, "{home}mx\r")
  Stdin.after(3s, "q")
  (code, early) = tasks.all(() => main(), () => is_saved_after(2s))

  expect code == 0 and early
}

test "marks that can't be saved are printed" {
  run_as_written()
  Fs.free_bytes = 0
  has_file = each(true, false)
  if has_file { Env.arguments = ["--marks", "marks.csv"] }
  Stdin.after(1s, "{home}mx\r")
  Stdin.after(3s, "q")
  expect main() == if has_file { 1 } else { 0 }
  expect Stdout.out.contains("0,5,quake,x")
  expect Stdout.out.contains("Marks not saved") == has_file
}

test "on a full disk, it says both that the events weren't written and that the marks weren't saved" {
  run_as_written()
  Fs.free_bytes = 0
  Env.arguments = ["--marks", "marks.csv", "--events", "out.csv"]
  Stdin.after(100ms, "mnew\rx")
  Stdin.after(2s, "q")
  (code, seen) = tasks.all(() => main(), () => seen_after(1s))
  why = "{system.FsError.full}"
  expect code == 1 and seen.written is none
  expect seen.screen.words()
    .list()
    .join(" ")
    .ends_with("Events not written: out.csv: {why}. Marks not saved: marks.csv: {why}")
}

// A quake at A, B and C from 54 s overlaps one from 60 s, which is felt at the stations
// `second_at`.
fn write_two_quakes(first_hertz: F64, second_hertz: F64, second_at: Str = "DEF") {
  Sheet { names: "A,B,C,D,E,F" }.write_each((name, time) => {
    first = if "ABC".contains(name) {
      wave_between(54.0, 62.0, 100.0, first_hertz, time)
    } else {
      0.0
    }

    second = if second_at.contains(name) {
      wave_between(60.0, 63.0, 100.0, second_hertz, time)
    } else {
      0.0
    }

    wave(10.0, 8.0, time) + wave(10.0, 1.0, time) + first + second
  })
}

fn changes_after(edit state: App, keys: Str) -> List<(Text, Moment)> {
  _ = type_into(edit state, keys)
  state.differences.value.map(change => (Text(change.word()), change.event().start))
}

test "a quake that a band removes is lost, and not merged into the next" {
  run_as_written()
  write_two_quakes(1.0, 8.0)
  var state = opened("post.csv")
  expect state.found.events.map(event => event.start) == [at(54.32), at(60.33)]
  expect changes_after(edit state, "7+++++") == [("lost", at(54.32))]
  for name in ["A", "B", "C"] {
    expect state.explanation.contains("\n{name}       peak 1.08×, but 8.41× without the band")
  }

  expect changes_after(edit state, "k-----") == [("gained", at(54.32))]
}

test "it's lost even if its stations go on to trigger in the next" {
  run_as_written()
  write_two_quakes(1.0, 8.0, second_at: "ABCDEF")
  var state = opened("post.csv")
  expect changes_after(edit state, "7+++++") == [("lost", at(54.32))]
}

test "a quake that a band removes isn't merged into the one before either" {
  run_as_written()
  write_two_quakes(8.0, 1.0)
  var state = opened("post.csv")
  expect changes_after(edit state, "7+++++") == [("lost", at(60.32))]
  expect state.explanation.contains("this event is gone: no station triggered.")
  expect state.explanation.count("without the band") == 3
}

test "a quake whose triggers join an earlier event is merged" {
  run_as_written()
  write_two_quakes(1.0, 8.0)
  var state = opened("post.csv")
  expect changes_after(edit state, "5++++") == [("merged", at(60.33))]
}

test "so is one through which the earlier triggers stay on" {
  run_as_written()
  steps = [(60.0, 10.0), (61.0, 100.0), (66.0, 25.0), (67.0, 400.0)]
  Sheet {}.write(time => wave(steps.first_where(((end, _)) => time < end)?.1 else 10.0, 4.0, time))
  var state = opened("post.csv")
  expect changes_after(edit state, "2-------") == [("merged", at(66.18))]
}

test "a truck that trips one station just before a marked quake doesn't name its event" {
  run_as_written()
  Sheet { names: "A,B,C,D" }.write_each((name, time) => {
    quake(time) + if name == "A" { wave_between(56.0, 57.0, 150.0, 25.0, time) } else { 0.0 }
  })

  write_marks("56,57,noise,truck\n60,63,quake,felt")
  seen = run_typing(usual_files, ["x", "\t"])
  expect seen[0].written == "{header}1,56.23,60.29,63.56,A;B;C;D,quake,felt\n"
  expect seen[0].screen.contains("COUNTED truck") and seen[0].screen.contains("caught  felt")
  expect seen[1].screen.contains("#1 felt")
}

fn write_twins() {
  Sheet {}.write(
    time => wave(if 60.0 <= time < 61.0 or 66.0 <= time < 67.0 { 100.0 } else { 10.0 }, 4.0, time)
  )
}

test "twin quakes are each named by their own mark, or both by the only one" {
  run_as_written()
  write_twins()
  (rows, first, second) = each(
    ("57,67,quake,one\n61,71,quake,two", "quake,one", "quake,two"),
    ("57,67,noise,one\n61,71,quake,two", "noise,one", "quake,two"),
    ("57,67,quake,one\n61,71,noise,two", "quake,one", "noise,two"),
    ("57,67,quake,one", "quake,one", "quake,one"),
  )

  write_marks(rows)
  [seen] = run_typing(usual_files, ["\tx"]) else panic("there's one run of keys")
  lines = (seen.written else "").lines().map(line => Text(line))
  expect lines[1].starts_with("1,60.29,") and lines[1].ends_with(first)
  expect lines[2].starts_with("2,66.65,") and lines[2].ends_with(second)
  expect seen.screen.contains("#1 one") and seen.screen.contains("#2 {second.last_bytes(3)}")
}

test "twins that are lost or gained have the same names in the list of changes" {
  run_as_written()
  write_twins()
  write_marks("57,67,quake,one\n61,71,quake,two")
  var state = opened_with_marks()
  lost = type_into(edit state, "+".repeat(100))
  expect lost.contains("lost   one") and lost.contains("lost   two")
  gained = type_into(edit state, "k{"-".repeat(100)}")
  expect gained.contains("gained one") and gained.contains("gained two")
}

// A and B trigger on the quake, and C falls short. These stations are blank just after.
fn write_weak_at_c(blank: Str) {
  mark_quake_and_truck()
  Sheet {}.write_each((name, time) => {
    if blank.contains(name) and 62.0 <= time < 62.5 { return none }
    if name == "C" and 60.0 <= time < 63.0 { wave(33.0, 4.0, time) } else { quake(time) }
  })
}

test "stations that triggered before their gap aren't blamed for a weak one" {
  run_as_written()
  write_weak_at_c(blank: "AB")
  var state = opened_with_marks()
  expect state.explanation.starts_with("Missed: only 2 of the 3 stations needed triggered.\n")
  expect state.explanation.ends_with("C       peak 3.29×, not above 3.5×")
  expect type_into(edit state, "").contains("00:01:00 MISSED")

  expect changes_after(edit state, "---").size == 1
  expect state.explanation.contains("Before, only 2 of the 3 stations needed triggered.\n")
}

test "a weak station with a gap of its own is the only one that couldn't hear" {
  run_as_written()
  write_weak_at_c(blank: "ABC")
  expect opened_with_marks().explanation
    .starts_with("Too little data: only 2 of the 3 stations needed triggered, and 1 couldn't hear.")
}

test "if enough stations triggered, but too far apart, their gaps still count" {
  run_as_written()
  Sheet {}.write_each((name, time) => {
    if name == "C" {
      return wave(if 70.0 <= time < 73.0 { 100.0 } else { 10.0 }, 4.0, time)
    }

    if 62.0 <= time < 62.5 { none } else { quake(time) }
  })

  write_marks("60,73,quake,")
  expect opened_with_marks().explanation.starts_with(
    "Too little data: 3 stations took 10s to trigger, over the 5s window, and 2 couldn't hear."
  )
}

test "the top row shows how long a short gap leaves any station deaf" {
  run_as_written()
  (blank, options, row) = each(
    ("ABC", "--low 0.1", "╌╌╌╌╌╌╌──░╌╌╌╌╌╌─────────"),
    ("ABC", "", "╌╌╌──────░╌╌●────────────"),
    ("A", "--need 2", "╌╌╌──────░╌╌●────────────"),
  )

  Sheet {}.write_each((name, time) => {
    if blank.contains(name) and 44.0 <= time < 44.5 { none } else { quake(time) }
  })

  var state = opened("post.csv {options}")
  expect type_into(edit state, "").lines()[1] == row
}
