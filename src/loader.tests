import ./main { expect_refusal, opened, refusal }
import ./posts
import ./sheets { Sheet, sign_at, write_marks }

with main

fn load(files: [Str]) -> Recording {
  var loader = Loader.new(Fills.new())
  for file in files {
    var source = Source.new()
    for line in file.lines() { loader.add_line(edit source, line) }
    loader.end_file(edit source)
  }

  loader.finish("test")
}

fn problem(files: [Str]) -> Text {
  _ = load(files) catch e { return e.message }
  "no problem"
}

// For each station, the times in milliseconds of each of its stretches.
fn stretches(readings: Recording) -> List<List<List<Int>>> {
  readings.stations.map(source => {
    source.stretches.map(stretch => stretch.samples.map(sample => Int(sample.time.ms())))
  })
}

test "a blank cell and a missing row are both gaps" {
  missing = each("", " ", "NaN", "NA")
  readings = load(["time,A,B\n0,1,1\n0.1,2,2\n0.2,{missing},3\n0.3,4,4\n0.4,5,5\n0.6,6,6\n0.7,7,7"])
  expect stretches(readings) == [[[100], [400], [700]], [[100, 200, 300, 400], [700]]]
  expect readings.start.ms() == 0 and readings.end.ms() == 700
}

test "stations can have their own files and rates, and carry on in a later file" {
  readings = load(["t,A\n0,1\n0.5,2", "t,B\n0.2,1\n0.3,2\n0.4,1", "t,A\n1,3"])
  expect readings.stations.map(source => source.name) == ["A", "B"]
  expect stretches(readings) == [[[500, 1000]], [[300, 400]]]
}

test "untidy stations load the same from one file as from a file each" (seed: u64) {
  post = posts.post(seed)
  var rows = Map<Moment, List<Text>>(), files = List<Text>()
  for index, log in post.logs {
    var file = "time,S{index}\n"
    for entry in log {
      file.add("{times.exact(entry.time)},{entry.counts}\n")
      rows.get_or_insert(entry.time, List.filled(post.logs.size, ""))[index] = "{entry.counts}"
    }

    files.push(file)
  }

  expected = post.recording().stations
  var together = "time,{expected.map(source => source.name).join(",")}\n"
  for time in rows.keys().sorted() { together.add("{times.exact(time)},{rows[time].join(",")}\n") }
  for loaded in [load([together]), load(files.map(file => file[..]))] {
    expect loaded.stations.map(it => it.stretches) == expected.map(it => it.stretches)
  }
}

test "times can be dates, and readings can be fractions" {
  readings = load([`"time", A` + "\n2027-01-06T06:00:00Z, 1e-7\n\n2027-01-06 06:00:00.25, -2.5e-7"])
  expect readings.stations[0].stretches[0].samples[0].motion == -350
  expect "{readings.end}" == "2027-01-06T06:00:00.250Z"
}

test "a mistake is reported with its line" {
  expect problem([""]) == "it's empty"
  expect problem(["time,A"]) == "there are no readings"
  expect problem([each("0,1\n1,2", "time;A")]).starts_with("line 1: expected a header")
  expect problem(["time,A,A"]) == "line 1: A has two columns"
  expect problem(["time,A,"]) == "line 1: a station has no name"
  expect problem(["time,A\n0,1,2"]) == "line 2: expected 2 cells, and found 3"
  expect problem(["time,A\n\nnoon,1"]).starts_with("line 3: 'noon' isn't a time")
  expect problem(["time,A\n0,\"1"]).starts_with("line 2: ")
  expect problem(["time,A\n1,1\n1,2"]) == "line 3: A already has a reading at or after this time"
  expect problem(["time,A\n0,1\n10,2\n20,3"]).contains("Times have to be in seconds")
}

test "a reading that's out of range is refused, and not taken for a gap" {
  cell = each("x", "inf", "1e20", "4300000001", "-9223372036854775808")
  expect problem(["time,A\n0,{cell}"]).starts_with("line 2: A has '{cell}', which isn't a number")
}

test "a station is refused only if more than half of its readings are too small" {
  half = "time,A\n0,5e-10\n0.01,1\n0.02,-5e-10\n0.03,0"
  expect problem([half]) == "no problem"
  expect problem(["{half}\n0.04,5e-10"]).starts_with("A has more than half")
}

const too_small = [
  "5e-10", "-0.0000000009", "120e-12", "-1E-400", "1e-99999999999999999999",
  "9.99999999999999999999e-10",
]

const large_enough = ["0", "-0.0", "0e-12", "10e-10", "-0.000000001", "7"]

// B's readings are spread over two files. Each is too small, large enough or missing.
test "a station is refused exactly when most of its readings, over all files, are too small" (
  cells: List<(Bool, u8)?>,
  first_file_rows: u8,
) {
  var files = [Text("time,A,B\n-0.2,1,\n-0.1,2,\n"), Text("time,A,B\n")], balance = 0
  for step, drawn in cells {
    var cell = ""
    if drawn is some((is_small, choice)) {
      cell = if is_small { too_small[choice % 6] } else { large_enough[choice % 6] }
      balance += if is_small { 1 } else { -1 }
    }

    files[if step < first_file_rows % 8 { 0 } else { 1 }].add("{step / 10}.{step % 10},,{cell}\n")
  }

  expected = if balance > 0 { "B has more than half" } else { "no problem" }
  expect problem([files[0], files[1]]).starts_with(expected)
}

// Two minutes of ±6, with ±14 for three seconds from 60 s, all times ten to this power.
fn write_scaled(power: Int) {
  Sheet { times: :seconds(2) }.write_cells((_, row) => {
    "{(if 6000 <= row < 6300 { 14 } else { 6 }) * sign_at(row)}e{power}"
  })

  write_marks("60,62,quake,")
}

test "a quake in too large a unit is refused, and caught in a smaller one" {
  run_as_written()
  arguments = "post.csv --marks marks.csv --trigger 2"
  write_scaled(-8)
  expect opened(arguments).explanation.starts_with("Caught.")

  write_scaled(-10)
  expect (refusal(arguments) else "").contains(
    "A has more than half of its readings smaller than 0.000000001"
  )
  expect_refusal(arguments, "Use a smaller unit, such as nm/s")
}

test "a clear quake is caught or refused in every unit, and is never called weak" {
  run_as_written()
  write_scaled(each(-400, -30, -12, -11, -10, -9, -8, -4, 0, 8))
  arguments = "post.csv --marks marks.csv --trigger 2"
  match refusal(arguments) {
    some(message) => expect message.contains("Use a smaller unit")
    none => expect opened(arguments).explanation.starts_with("Caught.")
  }
}

test "no text crashes the loader" (header: Text, cells: List<(Text, Text)>) {
  rows = cells.map(((time, value)) => "{time},{value}").join("\n")
  _ = problem(["time,A\n{rows}", header])
}
