// The values that the analyst has named as filler, which a recorder writes when it has no reading.
import decimal { Unbounded }
import ./station { Station, not_a_reading, parse_reading }

pub data BadFill { message: Text }

// `rough` is only there to rule out most cells quickly.
pub type Fill { exact: Unbounded, rough: F64 }

fn Fill.parse(text: Str) -> Fill? {
  if parse_reading(text) is none { return none }
  Fill { exact: try Unbounded.read(text), rough: try text.to_float() }
}

// The cell is compared before it's rounded, so that 3e-10 isn't taken for 0.
pub fn Fill.matches(self, cell: Str) -> Bool {
  cell.to_float() == @rough and Unbounded.read(cell) == @exact
}

pub type Fills { general: Fill? = none, own: Map<Text, Fill> = Map() }

pub fn Fills.new() -> Fills { Fills {} }

// Each option is VALUE or NAME=VALUE.
pub fn Fills.parse(options: [Text]) -> Fills {
  var all = Fills {}
  for option in options {
    all.add(option) catch e { fail BadFill { message: "--fill {option}: {e.message}" } }
  }

  all
}

fn Fills.add(edit self, option: Str) {
  (before, after) = option.cut_last('=')
  value = (after else before).trim()
  fill = Fill.parse(value) else fail BadFill { message: "'{value}' {not_a_reading}" }
  if after is none {
    if @general is not none { fail BadFill { message: "there's already a general value" } }
    @general = fill
  } else {
    name = before.trim()
    if @own.has(name) { fail BadFill { message: "{name} already has a value" } }
    @own[name] = fill
  }
}

pub fn Fills.of(self, station_name: Str) -> Fill? { @own.get(station_name) else @general }

// A name that has a value of its own, and isn't one of these stations.
pub fn Fills.unknown_name(self, stations: [Station]) -> Text? {
  @own.keys().first_where(name => not stations.any(source => source.name == name))
}

test "a fill value can be written in any way that a reading can" {
  text = each("7", "+7", "-7", "7.", ".7", "+1.e-3", "1E3", "007", "-4300000000", "1e-400")
  expect Fills.parse([text]).of("A")?.matches(text) == true
}
