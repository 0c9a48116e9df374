// These tests run the real main on a fake terminal. Time is simulated, so waiting takes no time.
import sockets { FakeSignals }
import system { FakeDisk, FakeEnv, FakeLog, FakeStdin, FakeStdout }
import tasks
import unix { FakeTerminal }

with Env = FakeEnv.new(),
  Fs, Disk, FileInfo, FileControl = FakeDisk.new(),
  Log = FakeLog.new(),
  Signals = FakeSignals.new(),
  Stdin = FakeStdin { input: [], stays_open: true },
  Stdout, Console = FakeStdout.new(),
  Terminal = FakeTerminal.new()

test "q quits, and the terminal is put back" {
  // If the q were lost, the program would rightly keep running.
  run_as_written()
  Stdin.after(2s, "q")
  expect main() == 0 and Terminal.mode is :normal
  expect Stdout.out.contains("SUMMIT")
}

test "Ctrl-C isn't a success" {
  run_as_written()
  Stdin.after(1s, "\x03")
  expect main() == 130
}

test "the terminal is put back after SIGTERM" {
  run_as_written()  // If the signal were lost, the program would rightly keep running.
  Signals.after(1s, :term)
  _ = main()
  expect Terminal.mode is :normal and Signals.exit_signal == :term
}

test "it says so if there's no terminal" {
  Terminal.attached = false
  expect main() == 1 and Log.lines.any(line => line.contains("can't use the terminal"))
}

// Twenty seconds at two stations, which both shake at 15 s. It's written as a spreadsheet would.
fn write_readings() {
  var text = "\u{feff}time,NORTH,EAST\r\n"
  for step in 0..200 {
    value = (if 150 <= step < 160 { 100 } else { 10 }) * (step % 2)
    text.add("{step / 10}.{step % 10},{value},{value}\r\n")
  }

  Fs.files["post.csv"] = text.into_bytes()
}

test "readings come from a file, and thresholds from options" {
  run_as_written()
  write_readings()
  Env.arguments = ["post.csv", "--trigger", "2.5", "--window", "1.5s"]
  Stdin.after(1s, "q")
  expect main() == 0
  for text in ["NORTH", "trigger 2.5×", "window 1.5s", "need 2", "#1 unmarked"] {
    expect Stdout.out.contains(text)
  }
}

test "each option sets its own threshold" {
  run_as_written()
  write_readings()
  options = "post.csv --trigger 4 --release 2 --short 0.3s --long 7s --window 9s --need 1"
  Env.arguments = options.words().map(word => Text(word))
  Stdin.after(1s, "q")
  expect main() == 0
  for text in ["trigger 4.0×", "release 2.0×", "short 0.3s", "long 7s", "window 9s", "need 1"] {
    expect Stdout.out.contains(text)
  }
}

test "it says what's wrong with a file or an option" {
  run_as_written()
  write_readings()
  Fs.files["bad.csv"] = copy "time,A\n0,x".bytes
  (arguments, message) = each(
    ("bad.csv", "bad.csv: line 2: A has 'x'"),
    ("absent.csv", "no such file"),
    ("post.csv --need 3", "--need is above the number of stations, 2"),
    ("--trigger 1.2", "--release can't be above --trigger"),
    ("post.csv --marks post.csv", "post.csv: line 1: expected the header"),
    ("--short 0s", "--short"),
  )

  Env.arguments = arguments.words().map(word => Text(word))
  expect main() == 2 and Log.lines.any(line => line.contains(message))
}

test "readings that would pass for marks are never saved over" {
  run_as_written()
  readings = "start,note\n0,5\n0.1,7\n"
  Fs.files["post.csv"] = copy readings.bytes
  Env.arguments = ["post.csv", "--marks", each("post.csv", "./post.csv")]
  Stdin.after(1s, "mx\r")
  Stdin.after(3s, "q")
  code = main()
  expect Fs.files["post.csv"] == readings
  expect code == 2 and Log.lines.any(line => line.contains("is also a file of readings"))
}

test "marks are loaded, and saved however the program ends" {
  run_as_written()
  write_readings()
  Fs.files["marks.csv"] = copy "start,end,note\n14,16,first".bytes
  Env.arguments = ["post.csv", "--marks", "marks.csv"]
  Stdin.after(1s, "<nbus\r")
  match each("q", "\x03", "signal") {
    "signal" => Signals.after(1010ms, :term)
    key => Stdin.after(1010ms, key)
  }

  _ = main()
  expect Stdout.out.contains("caught  first")
  expect Fs.files["marks.csv"] == "start,end,kind,note\n1,11,noise,bus\n14,16,quake,first\n"
}

fn is_saved_after(delay: Duration) -> Bool {
  _ = tasks.sleep(delay)
  Fs.files.has("marks.csv")
}

test "a mark is saved while the program is still running" {
  run_as_written()
  Env.arguments = ["--marks", "marks.csv"]
  Stdin.after(1s, "\x1b[Hmx\r")
  Stdin.after(3s, "q")
  (code, early) = tasks.all(() => main(), () => is_saved_after(2s))

  expect code == 0 and early
}

test "marks that can't be saved are printed" {
  run_as_written()
  Fs.free_bytes = 0
  has_file = each(true, false)
  if has_file { Env.arguments = ["--marks", "marks.csv"] }
  Stdin.after(1s, "\x1b[Hmx\r")
  Stdin.after(3s, "q")
  expect main() == if has_file { 1 } else { 0 }
  expect Stdout.out.contains("0,5,quake,x")
  expect Stdout.out.contains("Marks not saved") == has_file
}
