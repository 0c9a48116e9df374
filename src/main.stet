// tremor [FILE...]
//
// Replays ground vibration readings through an earthquake detector.
import cli
import io
import screen_io { ScreenIo }
import system
import terminal
import extra/term_ui as ui
import ./app { App }
import ./loader { BadReadings, Loader, Source }
import ./made_up
import ./recording { Recording }
import ./thresholds { Ratio, Span, StationCount, Thresholds }
import ./view

// Replays ground vibration readings through an earthquake detector. Each FILE is a CSV with a time
// column and a column for each station. With no FILE, it uses made-up readings.
data Options {
  files: List<cli.File>,
  trigger: Ratio = usual.trigger,  // the ratio of the averages above which a station triggers
  release: Ratio = usual.release,  // the ratio at which its trigger ends
  short: Span = usual.short,       // how long the short-term average is
  long: Span = usual.long,         // how long the long-term average is
  window: Span = usual.window,     // the time within which stations must agree
  need: StationCount?,             // how many must agree: 3, or all of them if there are fewer
} where release <= trigger, "--release can't be above --trigger"

Options is cli.Cli { files as "FILE" }

const usual = Thresholds {}

type Failure { message: Text }

fn load_readings(files: [cli.File]) -> Recording {
  if files.is_empty() { return made_up.recording() }
  var all_files = Loader.new()
  for file in files {
    var source = Source.new()
    {
      io.reader(file.path()).each_line(line => all_files.add_line(edit source, line))
      all_files.end_file(edit source)
    } catch e {
      match e {
        BadReadings(problem) => fail Failure { message: "{file.text()}: {problem.message}" }
        io.Error(problem) => fail Failure { message: "{problem.unquoted()}" }
      }
    }
  }

  title = files.map(file => file.text()).join(" ")
  all_files.finish(title) catch e { fail Failure { message: "{title}: {e.message}" } }
}

fn start(options: Options) -> App {
  readings = load_readings(options.files)
  stations = options.need else min(usual.stations, readings.stations.size)
  if stations > readings.stations.size {
    fail Failure { message: "--need is above the number of stations, {readings.stations.size}" }
  }

  Options { trigger, release, short, long, window, .. } = options
  marked = if options.files.is_empty() { made_up.analyst_marks() } else { [] }
  App.new(readings, marked, Thresholds { trigger, release, short, long, window, stations })
}

// How long the program has to finish after a signal such as SIGTERM.
const time_to_stop = 5s

// Takes over the terminal, runs the view until it ends, and then puts the terminal back.
fn run_on_screen(edit app: App) -> ui.Ending {
  (ending, received) = terminal.full_screen(time_to_stop, screen => with ScreenIo = screen.io() {
    ui.run(edit app, (edit draft, edit provider) => with ui.View = edit provider {
      view.show(edit draft)
    })
  })

  // If a signal stopped the program, it exits by that signal once main has returned.
  if received is some(signal) { Signals.exit_with_signal(signal) }
  ending
}

fn main() -> u8 {
  options = cli.read<Options>("tremor") catch e { return cli.report(e) }
  var app = start(options) catch e {
    return io.report(2, "tremor: {system.unquoted_line(e.message)}")
  }

  ending = run_on_screen(edit app) catch e {
    return io.report(1, "tremor: can't use the terminal: {e}")
  }

  match ending {
    :quit => 0
    :interrupted => 130  // as a shell reports Ctrl-C
  }
}
