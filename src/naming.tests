// The names that marks give to events. events_file.tests and lists.tests compare them with the
// plain model's.
import ./events_file { header }
import ./main { opened_with_marks, run_typing, usual_files }
import ./screens { type_into }
import ./sheets { Sheet, quake, wave, wave_between, write_marks }

with main

test "a truck that trips one station just before a marked quake doesn't name its event" {
  run_as_written()
  Sheet { names: "A,B,C,D" }.write_each((name, time) => {
    quake(time) + if name == "A" { wave_between(56.0, 57.0, 150.0, 25.0, time) } else { 0.0 }
  })

  write_marks("56,57,noise,truck\n60,63,quake,felt")
  seen = run_typing(usual_files, ["x", "\t"])
  expect seen[0].written == "{header}1,56.23,60.29,63.56,A;B;C;D,quake,felt\n"
  expect seen[0].screen.contains("COUNTED truck") and seen[0].screen.contains("caught  felt")
  expect seen[1].screen.contains("#1 felt")
}

fn write_twins() {
  Sheet {}.write(
    time => wave(if 60.0 <= time < 61.0 or 66.0 <= time < 67.0 { 100.0 } else { 10.0 }, 4.0, time)
  )
}

test "twin quakes are each named by their own mark, or both by the only one" {
  run_as_written()
  write_twins()
  (rows, first, second) = each(
    ("57,67,quake,one\n61,71,quake,two", "quake,one", "quake,two"),
    ("57,67,noise,one\n61,71,quake,two", "noise,one", "quake,two"),
    ("57,67,quake,one\n61,71,noise,two", "quake,one", "noise,two"),
    ("57,67,quake,one", "quake,one", "quake,one"),
  )

  write_marks(rows)
  [seen] = run_typing(usual_files, ["\tx"]) else panic("there's one run of keys")
  lines = (seen.written else "").lines().map(line => Text(line))
  expect lines[1].starts_with("1,60.29,") and lines[1].ends_with(first)
  expect lines[2].starts_with("2,66.65,") and lines[2].ends_with(second)
  expect seen.screen.contains("#1 one") and seen.screen.contains("#2 {second.last_bytes(3)}")
}

test "twins that are lost or gained have the same names in the list of changes" {
  run_as_written()
  write_twins()
  write_marks("57,67,quake,one\n61,71,quake,two")
  var state = opened_with_marks()
  lost = type_into(edit state, "+".repeat(100))
  expect lost.contains("lost   one") and lost.contains("lost   two")
  gained = type_into(edit state, "k{"-".repeat(100)}")
  expect gained.contains("gained one") and gained.contains("gained two")
}

test "a mark is explained by the first event that it matches, even if it names a later one" {
  run_as_written()
  write_twins()
  write_marks("57,67,quake,one\n61,71,quake,two")
  var state = opened_with_marks()
  state.select(1)
  expect state.explanation.starts_with("Caught. Event 1 at 00:01:00.29")
  expect type_into(edit state, "\t").contains("#2 two")
}

test "two marks that are alike each name an event, and are deleted as one" {
  run_as_written()
  write_twins()
  write_marks("57,67,quake,one\n57,67,quake,one\n61,71,quake,two")
  notes = run_typing(usual_files, ["x", "dyx"])
    .map(seen => (seen.written else "").lines()[1..].map(row => Text(row.last_bytes(3))))
  expect notes == [["one", "one"], ["two", "two"]]
  expect Fs.files["marks.csv"] == "start,end,kind,note\n61,71,quake,two\n"
}
