import ./main { expect_refusal, opened, refusal }
import ./sheets { Sheet, sign_at, write_marks }

with main

// Two minutes of calm at 2000, in which the recorder writes `filler` from 50 s up to `end`.
fn write_outage(filler: Str, end: Int = 5050) {
  Sheet { times: :seconds(2) }.write_cells((_, row) => {
    if 5000 <= row < end { Text(filler) } else { "{2000 + 10 * sign_at(row)}" }
  })

  write_marks("50,52,noise,")
}

test "an outage is a gap, and not an event, once its filler is named" {
  run_as_written()
  (filler, end, value) =
    each(("0", 5050, "0"), ("0.0", 5050, "0"), ("0", 7000, "0"), ("-12345", 5050, "-12345"))
  write_outage(filler, end)
  expect opened("post.csv --marks marks.csv").explanation.starts_with("Noise counted.")

  state = opened("post.csv --marks marks.csv --fill {value}")
  expect state.found().events.is_empty() and state.explanation.starts_with("Too little data:")
  expect state.explanation.count("GAP in the readings") == 3
}

test "a station can have a fill value of its own" {
  run_as_written()
  write_outage("0")
  state =
    opened("post.csv --marks marks.csv {each("--fill A=0 --fill B=0", "--fill 0 --fill C=-1")}")
  expect state.found().events.is_empty()
  expect state.explanation == """
    Too little data: only 1 of the 3 stations needed triggered, and 2 couldn't hear.
    A       GAP in the readings, else peak 1.00×
    B       GAP in the readings, else peak 1.00×
    C       triggered at 00:00:50.01
    """
}

test "it says what's wrong with a fill value" {
  run_as_written()
  write_outage("0")
  (options, message) = each(
    ("--fill none", "--fill none: 'none' isn't a number within ±4300000000"),
    ("--fill A=NaN", "--fill A=NaN: 'NaN' isn't a number"),
    ("--fill 1e20", "--fill 1e20: '1e20' isn't a number"),
    ("--fill D=0", "--fill: there's no station named 'D'"),
    ("--fill 0 --fill 1", "--fill 1: there's already a general value"),
    ("--fill A=0 --fill A=1", "--fill A=1: A already has a value"),
  )

  expect_refusal("post.csv {options}", message)
}

test "made-up readings can be named as filler too" {
  run_as_written()
  stations = opened("--fill FARM=80").readings.stations
  expect stations.map(source => source.stretches.size > 2) == [false, false, true, false, false]
  expect_refusal("--fill A=80", "there's no station named 'A'")
}

// Each list has ways to write one number. Some of the numbers differ by less than readings are
// rounded to, or than a float can hold.
const spellings: List<List<Text>> = [
  ["0", "0.0", "-0", "+0e5", ".0"],
  ["3e-10", "0.0000000003"],
  ["1e-400", "10E-401"],
  ["-12345", "-12345.000", "-1.2345e4"],
  ["12345", "+012345"],
  ["-.5", "-0.50", "-5e-1"],
  ["4299999999", "4.299999999e9"],
  ["4299999999.00000001"],
]

type Choice = Int where 0 <= it < 40

fn Choice.number(self) -> Int { self % spellings.size }

fn Choice.written(self) -> Text { spellings[@number()][self % spellings[@number()].size] }

// All that the app is given by these arguments, or else why it's refused.
fn outcome(arguments: Str) -> Text {
  if refusal(arguments) is some(message) { return message }
  readings = opened(arguments).readings.value
  stretches = readings.stations.map(source => source.stretches.map(it => (it.samples, it.end)))
  "{readings.start} {readings.end} {stretches}"
}

// Only B can have a value of its own. It's in both files, and its name has an equals sign.
test "named filler is the same as a blank cell, however either is written" (
  rows: List<(Choice, Choice)>,
  general: Choice?,
  own: Choice?,
) {
  run_as_written()
  var options = ""
  if own is some(value) { options.add(" --fill B=Z={value.written()}") }
  if general is some(value) { options.add(" --fill {value.written()}") }

  half = rows.size.ceil_div(2)
  one = Sheet { file: "one.csv", names: "A,B=Z", rate: 10, end: 100ms * half, times: :seconds(1) }
  two = Sheet { ..one, file: "two.csv", names: "C,B=Z", first_row: half, end: 100ms * rows.size }
  var outcomes = List<Text>()
  for has_blanks in [false, true] {
    for sheet in [one, two] {
      sheet.write_cells((name, row) => {
        (cell, fill) = if name == "B=Z" {
          (rows[row].1, own else general)
        } else {
          (rows[row].0, general)
        }

        if has_blanks and cell.number() == fill?.number() { Text("") } else { cell.written() }
      })
    }

    outcomes.push(outcome("one.csv two.csv{if has_blanks { "" } else { options }}"))
  }

  expect outcomes[0] == outcomes[1]
}
