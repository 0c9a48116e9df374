// Starting, quitting and saving marks, with the real main on a fake machine. The helpers at the top
// are for other modules' tests too.
import tasks
import extra/tui
import ./screens { home }
import ./sheets { Sheet }

with main

// The app as it opens with these arguments.
pub fn opened(arguments: Str) -> App {
  Env.arguments = arguments.words().map(word => Text(word))
  start(cli.read<Options>("tremor"))
}

// The app as it opens on post.csv and marks.csv.
pub fn opened_with_marks(options: Str = "") -> App {
  expect Fs.files.has("marks.csv")
  opened("post.csv --marks marks.csv {options}")
}

// Why the app doesn't open with these arguments, if it doesn't.
pub fn refusal(arguments: Str) -> Text? {
  _ = opened(arguments) catch Failure(e) { return e.message }
  none
}

pub fn expect_refusal(arguments: Str, message: Str) {
  Env.arguments = arguments.words().map(word => Text(word))
  expect main() == 2 and Log.lines.any(line => line.contains(message))
}

pub const usual_files = "post.csv --marks marks.csv --events out.csv"

// The screen at 80 by 24, and what out.csv holds.
pub data Seen { screen: Text, written: Text? }

fn seen_after(delay: Duration) -> Seen {
  _ = tasks.sleep(delay)
  var pane = tui.Pane.new(80, 24, 0)
  _ = pane.push(Stdout.out)
  Seen { screen: pane.frame(0).text(), written: Fs.files.get("out.csv")?.utf8_lossy() }
}

// Runs main, types one run of keys each second and then q, and returns what was seen after each.
pub fn run_typing(arguments: Str, keys: [Text]) -> List<Seen> {
  Env.arguments = arguments.words().map(word => Text(word))
  for index, run in keys + ["q"] { Stdin.after(1s * index + 100ms, run) }
  (code, seen) = tasks.all(() => main(), () => keys.map(_ => seen_after(1s)))
  expect code == 0
  seen
}

test "q quits, and the terminal is put back" {
  // If the q were lost, the program would rightly keep running.
  run_as_written()
  Stdin.after(2s, "q")
  expect main() == 0 and Terminal.mode is :normal
  expect Stdout.out.contains("SUMMIT")
}

test "Ctrl-C isn't a success" {
  run_as_written()
  Stdin.after(1s, "\x03")
  expect main() == 130
}

test "the terminal is put back after SIGTERM" {
  run_as_written()  // If the signal were lost, the program would rightly keep running.
  Signals.after(1s, :term)
  _ = main()
  expect Terminal.mode is :normal and Signals.exit_signal == :term
}

test "it says so if there's no terminal" {
  Terminal.attached = false
  expect main() == 1 and Log.lines.any(line => line.contains("can't use the terminal"))
}

// Twenty seconds at two stations, which both shake at 15 s.
fn write_short_post() {
  Sheet {
    names: "NORTH,EAST",
    rate: 10,
    end: 20s,
    times: :seconds(1),
    is_from_spreadsheet: true,
  }.write_cells((_, row) => "{(if 150 <= row < 160 { 100 } else { 10 }) * (row % 2)}")
}

test "readings come from a file, and thresholds from options" {
  run_as_written()
  write_short_post()
  Env.arguments = ["post.csv", "--trigger", "2.5", "--window", "1.5s"]
  Stdin.after(1s, "q")
  expect main() == 0
  for text in ["NORTH", "trigger 2.5×", "window 1.5s", "need 2", "#1 unmarked"] {
    expect Stdout.out.contains(text)
  }
}

test "each option sets its own threshold" {
  run_as_written()
  write_short_post()
  options = "post.csv --trigger 4 --release 2 --short 0.3s --long 7s --window 9s --need 1"
  Env.arguments = options.words().map(word => Text(word))
  Stdin.after(1s, "q")
  expect main() == 0
  for text in ["trigger 4.0×", "release 2.0×", "short 0.3s", "long 7s", "window 9s", "need 1"] {
    expect Stdout.out.contains(text)
  }
}

test "it says what's wrong with a file or an option" {
  run_as_written()
  write_short_post()
  Fs.files["bad.csv"] = copy "time,A\n0,x".bytes
  (arguments, message) = each(
    ("bad.csv", "bad.csv: line 2: A has 'x'"),
    ("absent.csv", "no such file"),
    ("post.csv --need 3", "--need is above the number of stations, 2"),
    ("--trigger 1.2", "--release can't be above --trigger"),
    ("post.csv --marks post.csv", "post.csv: line 1: expected the header"),
    ("--short 0s", "--short"),
  )

  Env.arguments = arguments.words().map(word => Text(word))
  expect main() == 2 and Log.lines.any(line => line.contains(message))
}

test "readings that would pass for marks are never saved over" {
  run_as_written()
  readings = "start,note\n0,5\n0.1,7\n"
  Fs.files["post.csv"] = copy readings.bytes
  Env.arguments = ["post.csv", "--marks", each("post.csv", "./post.csv")]
  Stdin.after(1s, "mx\r")
  Stdin.after(3s, "q")
  code = main()
  expect Fs.files["post.csv"] == readings
  expect code == 2 and Log.lines.any(line => line.contains("is also a file of readings"))
}

test "marks are loaded, and saved however the program ends" {
  run_as_written()
  write_short_post()
  Fs.files["marks.csv"] = copy "start,end,note\n14,16,first".bytes
  Env.arguments = ["post.csv", "--marks", "marks.csv"]
  Stdin.after(1s, "<nbus\r")
  match each("q", "\x03", "signal") {
    "signal" => Signals.after(1010ms, :term)
    key => Stdin.after(1010ms, key)
  }

  _ = main()
  expect Stdout.out.contains("caught  first")
  expect Fs.files["marks.csv"] == "start,end,kind,note\n1,11,noise,bus\n14,16,quake,first\n"
}

fn is_saved_after(delay: Duration) -> Bool {
  _ = tasks.sleep(delay)
  Fs.files.has("marks.csv")
}

test "a mark is saved while the program is still running" {
  run_as_written()
  Env.arguments = ["--marks", "marks.csv"]
  Stdin.after(1s, "{home}mx\r")
  Stdin.after(3s, "q")
  (code, early) = tasks.all(() => main(), () => is_saved_after(2s))

  expect code == 0 and early
}

test "marks that can't be saved are printed" {
  run_as_written()
  Fs.free_bytes = 0
  has_file = each(true, false)
  if has_file { Env.arguments = ["--marks", "marks.csv"] }
  Stdin.after(1s, "{home}mx\r")
  Stdin.after(3s, "q")
  expect main() == if has_file { 1 } else { 0 }
  expect Stdout.out.contains("0,5,quake,x")
  expect Stdout.out.contains("Marks not saved") == has_file
}

test "on a full disk, it says both that the events weren't written and that the marks weren't saved" {
  run_as_written()
  Fs.free_bytes = 0
  Env.arguments = ["--marks", "marks.csv", "--events", "out.csv"]
  Stdin.after(100ms, "mnew\rx")
  Stdin.after(2s, "q")
  (code, seen) = tasks.all(() => main(), () => seen_after(1s))
  why = "{system.FsError.full}"
  expect code == 1 and seen.written is none
  expect seen.screen.words()
    .list()
    .join(" ")
    .ends_with("Events not written: out.csv: {why}. Marks not saved: marks.csv: {why}")
}
