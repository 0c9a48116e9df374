fn problem(text: Str) -> Text {
  _ = parse(text) catch e { return e.message }
  "no problem"
}

test "only a mark's start is needed" {
  expect format(parse("\u{feff}Start\r\n12.5\r\n")) == "start,end,kind,note\n12.5,22.5,quake,\n"
  expect parse("").is_empty()
}

test "dates stay dates" {
  text = "start,end,kind,note\n2027-01-06T06:00:00.000Z,2027-01-06T06:00:01.500Z,noise,\"a, b\"\n"
  expect format(parse(text)) == text
}

test "a mistake is reported with its line" {
  expect problem(each("time,NORTH\n0,1", "start,size\n1,2"))
    .starts_with("line 1: expected the header")
  expect problem("start\n1\nsoon").starts_with("line 3: 'soon' isn't a time")
  expect problem("start,end\n5,4") == "line 2: the mark ends before it starts"
  expect problem("start,kind\n5,truck") == "line 2: the kind is 'truck', and not quake or noise"
  expect problem("start,kind\n5").contains("line 2")
}

// In microseconds, from about the year 70 to 3870.
type Micros = Int where -60_000_000_000_000_000 <= it <= 60_000_000_000_000_000

test "marks read back as they were saved" (drawn: List<(Micros, u32, Kind, Text)>) {
  marked = drawn.map(((micros, length, kind, note)) => {
    start = Moment.epoch() + 1us * micros
    Mark { start, end: start + 1us * length, kind, note: note.trim() }
  })

  expect parse(format(marked)) == marked
}
