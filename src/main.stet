// tremor [FILE...] [--marks FILE] [--events PATH]
//
// Replays ground vibration readings through an earthquake detector.
import cli
import io
import screen_io { ScreenIo }
import system
import terminal
import extra/term_ui as ui
import ./app { App }
import ./bands { Band, Cut }
import ./events_file
import ./fills { Fills }
import ./keeper
import ./loader { BadReadings, Loader, Source }
import ./made_up
import ./marks { Mark }
import ./marks_file
import ./recording { Recording }
import ./thresholds { Ratio, Span, StationCount, Thresholds }
import ./view

// Replays ground vibration readings through an earthquake detector. Each FILE is a CSV with a time
// column and a column for each station. With no FILE, it uses made-up readings.
data Options {
  files: List<cli.File>,
  marks: cli.File?,                // the CSV that your marks are loaded from and saved in
  events: cli.File?,               // the CSV that the key x writes the events to
  fill: List<Text>,                // a value that means no reading, at all stations or at NAME
  trigger: Ratio = usual.trigger,  // the ratio of the averages above which a station triggers
  release: Ratio = usual.release,  // the ratio at which its trigger ends
  short: Span = usual.short,       // how long the short-term average is
  long: Span = usual.long,         // how long the long-term average is
  window: Span = usual.window,     // the time within which stations must agree
  needed: StationCount?,           // how many must agree: 3, or all of them if there are fewer
  low: Cut = :off,                 // cut motion that's slower than this: 0.1 to 50.0, or off
  high: Cut = :off,                // cut motion that's faster than this
}
  where release <= trigger, "--release can't be above --trigger",
    bands.are_in_order(low, high), "--low must be below --high"

Options is cli.Cli {
  files as "FILE",
  events as "--events PATH",
  fill as "--fill [NAME=]VALUE",
  needed as "--need",
  low as "--low HERTZ",
  high as "--high HERTZ"
}

const usual = Thresholds {}

type Failure { message: Text }

fn load_readings(files: [cli.File], filler: Fills) -> Recording {
  if files.is_empty() { return made_up.recording(filler) }
  var all_files = Loader.new(filler)
  for file in files {
    var source = Source.new()
    {
      io.reader(file.path()).each_line(line => all_files.add_line(edit source, line))
      all_files.end_file(edit source)
    } catch e {
      match e {
        BadReadings(problem) => fail Failure { message: "{file.text()}: {problem.message}" }
        io.Error(problem) => fail Failure { message: "{problem.unquoted()}" }
      }
    }
  }

  title = files.map(file => file.text()).join(" ")
  all_files.finish(title) catch e { fail Failure { message: "{title}: {e.message}" } }
}

fn load_marks(options: Options) -> List<Mark> {
  file = options.marks
    else return if options.files.is_empty() { made_up.analyst_marks() } else { [] }
  keeper.load(file.path()) catch e { fail Failure { message: "{file.text()}: {e.message}" } }
}

// A file of readings can have a header that passes for one of marks, and saving would replace it.
fn refuse_readings_as_marks(marks_in: cli.File, files: [cli.File]) {
  for file in files {
    is_same = io.is_same_file(marks_in.path(), file.path()) catch e {
      fail Failure { message: "{e.unquoted()}" }
    }

    if is_same {
      fail Failure { message: "{marks_in.text()} is also a file of readings" }
    }
  }
}

fn start(options: Options) -> App {
  marked = load_marks(options)
  if options.marks is some(file) { refuse_readings_as_marks(file, options.files) }
  filler = Fills.parse(options.fill) catch e { fail Failure { message: e.message } }
  readings = load_readings(options.files, filler)
  if filler.unknown_name(readings.stations) is some(name) {
    fail Failure { message: "--fill: there's no station named '{name}'" }
  }

  needed = options.needed else min(usual.needed, readings.stations.size)
  if needed > readings.stations.size {
    fail Failure { message: "--need is above the number of stations, {readings.stations.size}" }
  }

  Options { trigger, release, short, long, window, low, high, .. } = options
  band = Band { low, high }
  App.new(readings, marked, Thresholds { trigger, release, short, long, window, needed, band })
}

// `saved` is the marks as they were when they were last loaded or saved.
type State { shown: App, saved: Frozen<List<Mark>> }

fn State.has_unsaved_marks(self) -> Bool { @shown.marked.value != @saved.value }

fn State.save_marks(edit self, file: cli.File) {
  @shown.set_marks(keeper.save(file.path(), @saved.value, @shown.marked.value))
  @saved = @shown.marked
}

const save_interval = 250ms

// After a failure the analyst can carry on, and the save is tried again.
fn autosave(edit state: State, file: cli.File) {
  if state.has_unsaved_marks() and ui.every("save", save_interval) {
    state.shown.notices.withdraw()
    state.save_marks(file) catch e {
      state.shown.notices.show("Marks not saved: {file.text()}: {e.message}")
    }
  }
}

// Marks that can't go in a file are printed, so that they aren't lost.
fn keep_marks(edit state: State, marks_in: cli.File?) {
  if not state.has_unsaved_marks() { return }
  file = marks_in else {
    Log.line("tremor: there's no --marks file, so here are your marks")
    return print_marks(state)
  }

  state.save_marks(file) catch e {
    print_marks(state)
    fail Failure { message: "{file.text()}: {e.message}, so your marks are printed above" }
  }
}

fn print_marks(state: State) {
  Console.print(marks_file.format(state.shown.marked.value).trim_end())
}

// Returns the notice. After a failure the analyst can carry on, and try again.
fn write_events(shown: App, options: Options) -> Text {
  file = options.events else return "Give --events PATH to write them"
  readings = options.files.map(it => it.path())
  events_file.save(shown, file.path(), readings, options.marks?.path()) catch e {
    return "Events not written: {e.message}"
  }

  count = shown.count(:events)
  "Wrote {count} event{if count == 1 { "" } else { "s" }}"
}

// How long the program has to finish after a signal such as SIGTERM.
const time_to_stop = 5s

// Takes over the terminal, runs the view until it ends, and then puts the terminal back.
fn run_on_screen(edit state: State, options: Options) -> ui.Ending {
  (ending, received) = terminal.full_screen(time_to_stop, screen => with ScreenIo = screen.io() {
    ui.run(edit state, (edit draft, edit provider) => with ui.View = edit provider {
      view.show(edit draft.shown)
      if ui.is_pressed(:char('x')) { draft.shown.notices.pin(write_events(draft.shown, options)) }

      if options.marks is some(file) { autosave(edit draft, file) }
    })
  })

  // If a signal stopped the program, it exits by that signal once main has returned.
  if received is some(signal) { Signals.exit_with_signal(signal) }
  ending
}

fn complain(code: u8, message: Str) -> u8 {
  io.report(code, "tremor: {system.unquoted_line(message)}")
}

fn main() -> u8 {
  options = cli.read<Options>("tremor") catch e { return cli.report(e) }
  shown = start(options) catch e { return complain(2, e.message) }
  var state = State { shown, saved: shown.marked }
  code: u8 = match run_on_screen(edit state, options) {
    :quit => 0
    :interrupted => 130  // as a shell reports Ctrl-C
  } catch e {
    complain(1, "can't use the terminal: {e}")
  }

  keep_marks(edit state, options.marks) catch e { return complain(1, e.message) }
  code
}
