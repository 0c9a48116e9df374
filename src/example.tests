// The example in README.md.
import ./events_file { header }
import ./main { run_typing }

with main

const readings: [u8] = embed "../example/post.csv"
const marked: [u8] = embed "../example/marks.csv"

test "the example in README.md runs as it's shown" {
  run_as_written()
  Fs.files["example/post.csv"] = copy readings
  Fs.files["example/marks.csv"] = copy marked
  Fs.files["tmp/main"] = []
  arguments = "example/post.csv --marks example/marks.csv --events tmp/events.csv"
  seen = run_typing(arguments, ["", "--", "5--", "x"])
  for line in [
    "00:00:20 caught  felt",
    "00:00:45 MISSED  small one",
    "00:01:10 COUNTED truck",
    "Missed: only 2 of the 3 stations needed",
    "SOUTH   peak 3.36×, not above 3.5×",
  ] {
    expect seen[0].screen.contains(line)
  }

  expect seen[1].screen.contains("trigger 3.3×") and seen[1].screen.contains("gained small one")
  expect seen[2].screen.contains("window 4s") and seen[2].screen.contains("lost   truck")
  expect Fs.files["tmp/events.csv"]
    == header
      + "1,20.3,21.5,23.7,NORTH;EAST;SOUTH,quake,felt\n"
      + "2,45.4,46.9,48.5,NORTH;EAST;SOUTH,quake,small one\n"
  expect Fs.files["example/marks.csv"] == marked
}
