// What the analyst sees with a band. The filter itself is tested in filter.tests.
import math { tau }
import ./app { App }
import ./detection { Status }
import ./main { expect_refusal, opened, opened_with_marks }
import ./report
import ./scenes { at }
import ./screens { type_into }
import ./sheets { Sheet, mark_quake_and_truck, quake, quake_and_truck, wave }

with main

fn swell(time: F64) -> F64 { wave(300.0, 0.2, time) }

fn declarations(state: App) -> List<Moment> { state.found().events.map(event => event.declared) }

fn about_mark(state: App, index: Size) -> Text {
  report.about(
    :mark(state.marked.value[index]),
    state.readings.value,
    state.baseline(),
    state.found(),
  )
}

fn status_at(state: App, station: Size, seconds: F64) -> Status {
  state.found().status(state.readings.value, station, at(seconds))
}

test "a low cut finds the quake under a swell, and a high cut leaves out the truck" {
  run_as_written()
  mark_quake_and_truck()
  Sheet {}.write(time => quake_and_truck(time) + swell(time))
  var state = opened_with_marks()
  expect declarations(state).is_empty() and state.explanation.starts_with("Missed:")
  expect state.explanation.count("peak 1.47×") == 3

  expect type_into(edit state, "7++").contains("2 gained")
    and declarations(state) == [at(60.40), at(90.29)]

  // Before is explained with no band. Its ratio is 1.47 at most during the mark, but reaches 1.48
  // at 63.61 s, just before the first event ends, and a gained event is explained up to its end.
  expect state.found().events[0].end == at(63.62) and state.explanation.count("peak 1.48×") == 3
  state.select(1)
  expect state.explanation.count("peak 1.47×") == 3

  expect type_into(edit state, "8----").contains("1 gained") and declarations(state) == [at(60.43)]
  expect about_mark(state, 1).starts_with("Rightly ignored:")
  expect about_mark(state, 1).count("peak 1.41×, not above") == 3

  expect type_into(edit state, "r").contains("Events 0  Changes 0")
}

test "a truck that a high cut loses is put down to the band" {
  run_as_written()
  mark_quake_and_truck()
  Sheet {}.write(time => quake_and_truck(time))
  expect declarations(opened_with_marks()) == [at(60.29), at(90.23)]

  var state = opened_with_marks("--high 15")
  expect about_mark(state, 1).starts_with("Noise counted. Event 2 at 00:01:30.77")

  expect type_into(edit state, "8-").contains("1 lost") and state.count(:changes) == 1
  expect declarations(state) == [at(60.31)]
  expect about_mark(state, 1).count("peak 1.82×, but 12.29× without the band") == 3
}

test "a quake that's slower than the band is put down to it, and calm isn't" {
  run_as_written()
  mark_quake_and_truck()
  Sheet {}.write(
    time => wave(10.0, 8.0, time) + if 60.0 <= time < 63.0 { wave(100.0, 1.0, time) } else { 0.0 }
  )
  var state = opened_with_marks("--low 5")
  expect state.explanation.starts_with("Missed:")
  expect type_into(edit state, "").count("peak 1.08×, but 9.67× without the band") == 3
  expect about_mark(state, 1).count("peak 1.00×, not above 3.5×") == 3
}

// A high cut leaves nothing at all of a buzz at half of the rate.
test "both kinds of chart show the filtered motion" {
  run_as_written()
  mark_quake_and_truck()
  (options, keys) = (each("", "--high 8"), each("", "v"))
  var charts = List<Text>()
  for buzz in [0.0, 500.0] {
    Sheet {}.write(time => quake(time) + buzz * (tau * 50.0 * time).cos())
    var state = opened_with_marks(options)
    state.go_to(at(65.0))
    charts.push(type_into(edit state, keys).lines()[2..12].join("\n"))
  }

  expect (charts[0] == charts[1]) == (options != "")
}

// The readings are blank from 40 s up to 49 s, and `gain` times as large before that.
fn write_gapped(gain: F64) {
  mark_quake_and_truck()
  Sheet {}.write(time => if 40.0 <= time < 49.0 {
    none
  } else {
    quake_and_truck(time) * if time < 40.0 { gain } else { 1.0 }
  })
}

test "a lower cut takes longer to settle, at the start and after a gap" {
  run_as_written()
  write_gapped(1.0)
  (quick, slow) = (opened_with_marks("--low 2"), opened_with_marks("--low 0.5"))
  for (state, ready) in [(quick, 12.0), (quick, 61.0), (slow, 15.0), (slow, 64.0)] {
    expect status_at(state, 0, ready - 0.01) == :warming_up(10ms)
    expect status_at(state, 0, ready) is :listening(_) | :triggered(_)
  }

  expect declarations(quick)[0] == at(61.0)
  expect slow.explanation.starts_with("Too little data:")
    and slow.explanation.count("warming up") == 3
}

test "settling isn't shaded as a gap" {
  run_as_written()
  write_gapped(1.0)
  var shaded = List<List<List<Bool>>>()
  for options in ["", "--low 0.5"] {
    var state = opened_with_marks(options)
    state.go_to(at(55.0))
    shaded.push(
      type_into(edit state, "")
        .lines()[2..12]
        .map(line => line.pad_end(80).char_list().map(it => it == '░'))
    )
  }

  expect shaded[0] == shaded[1] and shaded[0][0].has(true)
}

test "with a band, readings before a gap change nothing after it" {
  run_as_written()
  options = each("--low 2", "--low 0.5", "--high 10")
  write_gapped(1.0)
  calm = opened_with_marks(options)
  write_gapped(1000.0)
  loud = opened_with_marks(options)
  expect loud.found().triggers == calm.found().triggers
  for mark in 0..2 { expect about_mark(loud, mark) == about_mark(calm, mark) }
  for second in 49..120 {
    expect status_at(loud, 0, F64(second)) == status_at(calm, 0, F64(second))
  }
}

test "a slow station is out of band at half of its rate, where a high cut passes everything" {
  run_as_written()
  mark_quake_and_truck()
  Sheet { names: "A,B" }.write(time => quake_and_truck(time))
  Sheet { file: "slow.csv", names: "C", rate: 10 }.write(time => quake_and_truck(time))
  expect declarations(opened_with_marks("slow.csv --low 3")) == [at(60.40)]
  expect declarations(opened_with_marks("slow.csv --high 5")) == [at(60.33)]

  state = opened_with_marks("slow.csv --low 5")
  expect declarations(state).is_empty() and status_at(state, 2, 61.0) is :out_of_band
  expect state.explanation.starts_with(
    "Too little data: only 2 of the 3 stations needed triggered, and 1 couldn't hear."
  )
  expect state.explanation.ends_with("C       too few readings a second for the band")
}

test "a cut gives the same peak with rounded times, whichever row the file starts at" {
  run_as_written()
  mark_quake_and_truck()
  (places, first_row) = each((3, 0), (2, 0), (2, 1))
  Sheet { rate: 40, times: :seconds(u8(places)), first_row }.write(
    time => quake(time) + swell(time)
  )
  expect opened_with_marks("--low 1 --trigger 100").explanation.count("peak 8.04×") == 3
}

test "it says what's wrong with a cut" {
  run_as_written()
  option = each("--low 0", "--low 0.25", "--high 50.1", "--high fast", "--low -1", "--low nan")
  expect_refusal(option, "off, or hertz from 0.1 to 50.0 in tenths")
}

test "low must be below high" {
  run_as_written()
  expect_refusal("--low 5 --high {each("5", "4.9")}", "--low must be below --high")
}

test "a cut's option is off or any tenth, and the keys go on from there" {
  run_as_written()
  (options, keys, shown) = each(
    ("--low off --high off", "", "7:low off 8:high off"),
    ("--low 0.1 --high 50.0", "", "7:low 0.1 Hz 8:high 50 Hz"),
    ("--low 4 --high 8", "7+", "7:low 5 Hz 8:high 8 Hz"),
    ("--low 4 --high 8", "7++", "7:low 5 Hz 8:high 8 Hz"),
    ("--low 0.3", "7-", "7:low off"),
    ("--high 30", "8+", "8:high off"),
    ("--high 30", "8+-", "8:high 20 Hz"),
  )

  var state = opened(options)
  expect type_into(edit state, keys).contains(shown)
}
