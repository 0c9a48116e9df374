import ./made_up
import ./scenes { at, quick, scene }
import ./thresholds { Thresholds }

fn verdict_on(rows: [Str], kind: Kind, start: F64, end: F64) -> Verdict {
  readings = scene(rows)
  Mark { start: at(start), end: at(end), kind, note: "" }.verdict(
    readings,
    Detection.new(readings, quick),
  )
}

test "the made-up marks show the detector's successes and mistakes" {
  readings = made_up.recording()
  found = Detection.new(readings, Thresholds {})
  expect made_up.analyst_marks().map(mark => mark.verdict(readings, found))
    == [:caught, :missed, :counted, :caught, :caught, :ignored, :missed]
}

test "a mark may be two seconds late, and no more" {
  rows = [".....4.......", ".....4......."]
  expect verdict_on(rows, :quake, 7.0, 9.0) is :caught
  expect verdict_on(rows, :quake, 7.1, 9.0) is :missed
}

test "a mark that too few stations could hear is neither missed nor ignored" {
  expect verdict_on(["..........", "......  .."], each(Kind.all), 6.0, 8.0) is :unheard
  expect verdict_on(["..........", ".........."], each(Kind.all), 60.0, 80.0) is :unheard
}
