import ./bands { Band }
import ./made_up
import ./marks { Kind, Mark }
import ./model
import ./posts
import ./recording { Recording }
import ./report
import ./scenes { Second, at, generated_rows, quick, scene }
import ./screens {
  down, end, escape, home, left, render, right, sample_app, screen_after, shift_left, shift_right,
  type_into,
}
import ./thresholds { Thresholds }

test "the keys step through the recording, and stop at its ends" {
  expect screen_after("{home}>>.,.{right}{right}{left}").contains("00:00:21.10")
  expect screen_after("{home}<").contains("00:00:00.00")
  expect screen_after("{end}>").contains("00:05:00.00")
}

test "with Shift, an arrow steps a second" {
  expect screen_after("{home}{shift_right.repeat(3)}{shift_left}").contains("00:00:02.00")
}

test "stepping from trigger to trigger fills the window" {
  expect screen_after("{home}t").contains("1 agree, need 3  5s left")
  expect screen_after("{home}tt").count("TRIGGERED") == 2
  expect screen_after("{home}ttt").contains("3 agree, need 3  EVENT 1")
  expect not screen_after("{home}tttT").contains("EVENT")
}

test "a station in a gap says so, and then warms up" {
  expect screen_after("{home}>>>>>>>").count("NO DATA") == 1
  expect screen_after("{home}>>>>>>>>>").count("warming up") == 1
}

test "playing moves on by itself, and stops at the end" {
  var state = sample_app(), session = ui.Session.new((80, 24))
  session.send_keys("{end}{left} ")
  expect render(edit session, edit state).contains("playing")
  for _ in 0..3 {
    session.advance(frame_time)
    _ = render(edit session, edit state)
  }

  expect state.now == state.readings.end and not state.is_playing
}

test "at the end, Space plays again from the start, at a speed that follows the zoom" {
  (zooms, speed) = each(("", 3), ("Z", 1), ("ZZ", 1), ("z", 12), ("zz", 60), ("zzz", 60))
  var state = sample_app()
  expect type_into(edit state, "{end} {zooms}").contains("playing {speed}×")
  expect state.now == state.readings.start
}

test "stations that don't fit can be scrolled to" {
  expect not screen_after(home, (80, 16)).contains("VILLAGE    ░")
  expect screen_after("{home}]]]]]]", (80, 16)).contains("VILLAGE    ░")
}

test "a screen of any size can be drawn" (columns: u8, rows: u8) {
  _ = screen_after("{home}ttt", (Int(columns), Int(rows) / 4))
}

test "the open window is drawn ahead of the present, and then holds its event" {
  expect screen_after("{home}tt").contains("○○───────┤")
  expect screen_after("{home}ttt..").contains("●●●━●●━━━┫")
}

test "a gap is filled in at every zoom, in both kinds of chart" {
  screen = screen_after("{home}>>>>>>>>...{each("Z", "", "z", "zz")}{each("", "v")}")
  expect screen.lines().any(line => line.starts_with("RIDGE") and line.contains("░"))
}

test "a gap that's narrower than a character still shows in the ground's motion" {
  var state = App.new(scene([".".repeat(200) + "     " + ".".repeat(100)]), [], quick)
  var frame = tui.Frame.new((80, 4))
  _ = type_into(edit state, "{end}vzz")
  replay.draw(edit frame, state)
  cell = replay.axis_for(frame.columns, state).cell_at(at(202.0))
  expect frame.text().lines().any(line => line.char_list().get(replay.chart_column + cell) == '░')
}

test "a station that's out of band shows no averages or motion, and doesn't look calm" {
  marked = [Mark { start: at(8.0), end: at(9.0), kind: each(Kind.all), note: "" }]
  var state = App.new(scene(["........6.", "........6."]), marked, Thresholds {
    ..quick,
    band: Band { low: :at(5.0) },
  })

  screen = type_into(edit state, each("", "v"))
  expect screen.count("OUT OF BAND") == 2 and screen.contains("00:00:08 NO DATA")
  expect screen.count("too few readings a second for the band") == 2
  expect screen.lines()[1].starts_with("╳".repeat(25))
  charts =
    screen.lines()[2..12].flat_map(line => line.pad_end(80).char_list()[replay.chart_column..])
  expect Set.of(charts) == Set.of([' ', '░', '╳'])
}

fn replay_text(
  readings: Recording,
  now: Moment,
  shows_motion: Bool,
  limits: Thresholds = quick,
) -> List<List<tui.Run>> {
  var state = App.new(readings, [], limits)
  var frame = tui.Frame.new((70, readings.stations.size * 2 + 2))
  state.go_to(now)
  state.shows_motion = shows_motion
  replay.draw(edit frame, state)
  frame.runs()
}

test "the replay looks the same if the later readings don't exist" (
  seconds: List<(Second, Second, Second)>,
  stop: u16,
  shows_motion: Bool,
) {
  rows = generated_rows(seconds)
  now = Moment.from_ms(Int(stop) * 700 % (rows[0].size * 1000))
  expect replay_text(scene(rows), now, shows_motion)
    == replay_text(scene(rows, until: now), now, shows_motion)
}

test "the replay of untidy stations looks the same without the later readings" (
  seed: u64,
  shows_motion: Bool,
) {
  post = posts.post(seed, has_band: each(false, true))
  for now in post.moments(seed, 2) {
    expect replay_text(post.recording(), now, shows_motion, post.limits)
      == replay_text(post.recording(until: now), now, shows_motion, post.limits)
  }
}

test "every gap in an untidy station's chart is shaded, and nothing else is" (
  seed: u64,
  shows_motion: Bool,
  zoom: i8,
) {
  post = posts.post(seed, has_band: each(false, true))
  var state = App.new(post.recording(), [], post.limits)
  var frame = tui.Frame.new((100, post.logs.size * 2 + 2))
  state.go_to(post.moments(seed, 1)[0])
  state.zoom_by(zoom % 3)
  state.shows_motion = shows_motion
  replay.draw(edit frame, state)
  (axis, screen) = (replay.axis_for(frame.columns, state), frame.text())
  for index, log in post.logs {
    runs = model.runs(log, post.limits)
    rows = [0, 1].map(row => screen.lines()[index * 2 + row].pad_end(frame.columns).char_list())
    for cell in max(axis.cell_at(state.readings.start), 0)..=axis.cell_at(state.now) {
      (from, to) = (axis.cell_start(cell), min(axis.cell_start(cell + 1) - 1us, state.now))
      symbols = rows.map(row => row[axis.left + cell])
      if model.hearing(runs, from, to) is not :deaf(:gap) {
        expect not symbols.has('░')
      } else if runs.any(run => run.times[0] <= to and from < run.end) {
        // The curve of the part that was heard may cover some of the shading.
        expect symbols.has('░') and not symbols.has(' ')
      } else {
        expect symbols.all(symbol => symbol == '░')
      }
    }
  }
}

test "choosing an event goes to the moment it was declared, and lists its triggers" {
  screen = screen_after("{home}\t{down}")
  expect screen.contains("EVENT 2") and screen.contains("Event 2 at 00:01:55")
  expect screen.lines().any(line => line.contains("FARM    +4.") and line.contains("decided it"))
}

test "changing a threshold lists what became of the events" {
  expect screen_after("-----").contains("With trigger 3.5× → 3.0×, this event is new.")
  expect screen_after("5--").contains("With window 5s → 4s, this event is gone:")
  expect screen_after("5++++++").contains("1 merged")
  expect screen_after("5++++++k------").contains("1 split")
  expect screen_after("5--1-----").contains("1 gained, 1 lost")
  expect screen_after("2+").contains("no events changed")
}

test "= and _ change a threshold, as + and - do" {
  expect details_after("=") == ["With trigger 3.5× → 3.6×, the events are the same."]
  expect screen_after("=__").contains("1:trigger 3.4×")
}

test "r goes back to the thresholds that were kept" {
  screen = screen_after("5--k++++r")
  expect screen.contains("window 4s") and screen.contains("Events 3  Changes 0")
}

test "a threshold that can't go further says so" {
  screen = screen_after("6+++")
  expect screen.contains("6:need 5") and screen.contains("There are no more stations.")
  expect screen_after("6---").contains("as far as it goes")
  expect screen_after("-".repeat(21)).contains("The release can't be above the trigger.")
}

fn details_after(keys: Str) -> List<Text> {
  var state = sample_app()
  _ = type_into(edit state, keys)
  state.explanation.lines().map(line => Text(line))
}

test "a lost event and a gained one say what stood in their way" {
  expect details_after("5--")[0].ends_with("3 stations took 4.5s to trigger, over the 4s window.")
  gained = details_after("-----")
  expect gained[0].ends_with("only 2 of the 3 stations needed triggered, and 1 couldn't hear.")
  expect gained[2] == "RIDGE   GAP in the readings"
  expect gained[4].starts_with("BRIDGE  peak 3.") and gained[4].ends_with("not above 3.5×")
}

test "it opens on why the small quake was missed, with a line for every station" {
  screen = screen_after("")
  expect screen.contains("00:01:10 MISSED  small quake") and screen.contains("Missed: only 2 of")
  expect screen.contains("RIDGE   GAP") and screen.contains("VILLAGE peak")
  expect screen.lines()[1].contains("small quake")
}

test "it says why the truck was counted and the tremor wasn't" {
  expect details_after(down)[0].ends_with("3 stations triggered in 4.5s, inside the 5s window.")
  expect details_after(down.repeat(5))[1].ends_with("long average rose with it")
}

test "the verdicts follow the thresholds" {
  screen = screen_after("-----5--\t")
  expect screen.contains("caught  small quake") and screen.contains("ignored truck")
}

// The marks as (start, end, note), with the times in seconds.
fn marks_after(keys: Str) -> List<(Int, Int, Text)> {
  var state = App.new(made_up.recording(), [], Thresholds {})
  _ = type_into(edit state, "{home}{keys}")
  state.marked.value.map(mark => (mark.start.seconds(), mark.end.seconds(), mark.note))
}

test "a mark is made around the replay's moment, and typing its note sets nothing off" {
  expect marks_after(">>mq + d\r<<n\r") == [(0, 5, ""), (15, 25, "q + d")]
  expect marks_after("mno{escape}").is_empty()
  expect screen_after("{home}>>>nbus\r").contains("00:00:25 COUNTED bus")
}

test "a mark's edges move to the replay's moment, but not past each other" {
  expect marks_after(">>mx\r,b>e") == [(19, 29, "x")]
  expect marks_after(">>mx\r>b") == [(15, 25, "x")]
}

test "a mark is deleted only after y, and only while it's shown as selected" {
  expect marks_after("ma\r>>mb\rdy") == [(0, 5, "a")]
  expect marks_after("ma\rd{escape}").size == 1
  expect marks_after("ma\r\tdy").size == 1
}

test "in the list of events, the keys that edit a mark ask for one" {
  screen = screen_after("\t{each("b", "e", "d")}")
  expect screen.ends_with("Choose a mark in the list of marks first.")
}

test "no run of keys breaks the screen or moves the selection off its list" (choices: List<u8>) {
  keys = [left, right, down, home, end, escape]
    + ",.<>tT zZv12345678+-kr\t\rmnbedy[]w?".char_list().map(key => "{key}")
  readings = scene(["....4...4.  ....5..", "....4....3....=====", "  ......4.......4.."])
  var state = App.new(readings, [], quick), session = ui.Session.new((60, 16))
  for choice in choices {
    session.send_keys(keys[choice % keys.size])
    session.advance(frame_time)
    _ = render(edit session, edit state)
    expect state.selected < max(state.count(state.tab), 1)
  }
}

test "after any run of keys, the explanation is of what's selected now" (choices: List<u8>) {
  keys = [down, home, end] + ".>t135678+-kr\t\rmnbedy".char_list().map(key => "{key}")
  marked =
    [4.0, 9.0].map(second => Mark { start: at(second), end: at(11.0), kind: :quake, note: "" })
  var state = App.new(scene(["....4...2.  ..", "....3....3...."]), marked, quick)
  var session = ui.Session.new((60, 16))
  for choice in choices {
    session.send_keys(keys[choice % keys.size])
    _ = render(edit session, edit state)
    subject: report.Subject = match (state.tab, state.count(state.tab)) {
      (:marks, 0) => :no_marks
      (:events, 0) => :no_events
      (:changes, 0) => :no_changes
      (:marks, _) => :mark(state.marked.value[state.selected])
      (:events, _) => :event(state.selected)
      (:changes, _) => :change(state.differences.value[state.selected])
    }

    expect state.explanation
      == report.about(subject, state.readings.value, state.baseline(), state.found())
  }
}

test "the explanation follows a threshold, and a mark's edge" {
  expect details_after("+\t")[5].ends_with("not above 3.6×")
  expect details_after("+\tr")[5].ends_with("not above 3.5×")
  expect details_after(">>>>.....e")[0].starts_with("Caught. Event 2")
}

test "keys that aren't for editing marks leave them alone" (choices: List<u8>) {
  keys = [left, right, down, home, end, escape]
    + ",.<>tT zZv12345678+-kr\tmnd[]w?".char_list().map(key => "{key}")
  marked =
    [4.0, 9.0].map(second => Mark { start: at(second), end: at(9.5), kind: :quake, note: "" })
  var state = App.new(scene(["....4...4.  ..", "....4....3...."]), marked, quick)
  var session = ui.Session.new((60, 16))
  for choice in choices {
    session.send_keys(keys[choice % keys.size])
    session.advance(frame_time)
    _ = render(edit session, edit state)
    expect state.marked.value == marked
  }
}

test "w shows an explanation that the screen had no room for" {
  expect not screen_after("", (80, 16)).contains("VILLAGE peak")
  expect screen_after("w", (80, 16)).contains("VILLAGE peak")
  expect screen_after("w{escape}") == screen_after("")
}

test "the help scrolls to its end, and closes" {
  expect screen_after("?").contains("next or previous trigger")
  expect screen_after("?").contains("x    write the events")
  expect screen_after("?{end}").contains("warming up after one")
  expect screen_after("?q") == screen_after("")
}

test "all eight thresholds can be read at 80 by 24, even when they're long or there's a notice" {
  long = 3599999ms
  widest = Thresholds {
    trigger: 1000.0,
    release: 1000.0,
    short: long,
    long,
    window: long,
    band: Band { low: :at(10.5), high: :at(49.9) },
  }

  limits = each(Thresholds {}, Thresholds { trigger: 1.5 }, widest)
  var state = App.new(made_up.recording(), made_up.analyst_marks(), limits)
  screen = type_into(edit state, each("", "2+", "7-r"))
  for knob in Knob.all {
    expect screen.contains("{Int(knob) + 1}:{knob.title} {state.found().limits.text(knob)}")
  }

  expect screen.words().list().join(" ").contains(state.notices.text())
  expect screen.lines().any(line => line.starts_with("VILLAGE"))
}

test "k and r cover the band" {
  expect screen_after("7++8-").contains("With low off → 1 Hz, high off → 20 Hz,")
  screen = screen_after("7++8-k--7+r")
  expect screen.contains("7:low 1 Hz 8:high 20 Hz") and screen.contains("Changes 0")
}

test "with both cuts off again, the screen is as it was, whichever bands were tried" (
  choices: List<u8>,
) {
  set_time_limit(120s)
  marked = [Mark { start: at(8.0), end: at(11.0), kind: :quake, note: "" }]
  readings = scene(["....4...1.  ..", "....3....3...."])
  tried = choices.map(choice => ["7+", "7+++++", "8-", "8------", "k", "r"][choice % 6]).join("")
  screens = ["", tried].map(keys => {
    var state = App.new(readings, marked, quick)
    type_into(edit state, "{keys}7+{"-".repeat(9)}8{"+".repeat(9)}k\t\r")
  })

  expect screens[0] == screens[1]
}

test "a high cut of 5 Hz gains the made-up small quake, and loses the truck" {
  screen = screen_after("8-----")
  expect screen.contains("8:high 5 Hz") and screen.contains("1 gained, 1 lost")
  expect screen.contains("gained small quake") and screen.contains("lost   truck")
}
