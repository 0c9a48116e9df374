// Reads CSV files of readings, a line at a time. The first column is the time, and each of the
// others is a station.
import csv
import decimal
import ./fills { Fill, Fills }
import ./recording { Recording }
import ./station { Station, not_a_reading, parse_reading }
import ./times

pub data BadReadings { message: Text }

// A station that's being loaded.
type Channel { station: Station, fill: Fill?, readings: Size = 0, too_small: Size = 0 }

pub type Loader {
  filler: Fills,
  channels: List<Channel> = [],
  // The times of the earliest and the latest reading.
  extent: (Moment, Moment)? = none,
}

pub fn Loader.new(take filler: Fills) -> Loader { Loader { filler } }

// The file that's being read. `columns` has the position in `channels` of each of its stations.
pub type Source { rows: csv.LineReader, columns: List<Size> = [] }

pub fn Source.new() -> Source {
  var rows = csv.line_reader(',')
  rows.max_row_bytes = Size.largest()
  Source { rows }
}

pub fn Loader.add_line(edit self, edit source: Source, line: [u8]) {
  @take_result(edit source, source.rows.add_line(line))
}

pub fn Loader.end_file(edit self, edit source: Source) {
  @take_result(edit source, source.rows.end())
  if source.columns.is_empty() { fail BadReadings { message: "it's empty" } }
}

fn Loader.take_result(edit self, edit source: Source, result: csv.LineResult) {
  {
    match result {
      :need_input => {}
      :invalid(reason) => fail BadReadings { message: "{reason.message()}" }
      :row if source.columns.is_empty() => source.columns = @add_header(source.rows.row)
      :row => @add_row(source.columns, source.rows.row)
    }
  } catch e {
    fail BadReadings { message: "line {source.rows.line}: {e.message}" }
  }
}

// A station that an earlier file had carries on in this one.
fn Loader.add_header(edit self, cells: [Text]) -> List<Size> {
  if cells.size < 2 or times.parse(cells[0].trim()) is not none {
    fail BadReadings { message: "expected a header with commas, such as time,NORTH,EAST" }
  }

  var columns = List<Size>()
  for cell in cells[1..] {
    name = cell.trim()
    if name.is_empty() { fail BadReadings { message: "a station has no name" } }
    index = @channels.find_where(known => known.station.name == name) else @channels.size
    if columns.has(index) { fail BadReadings { message: "{name} has two columns" } }
    if index == @channels.size {
      @channels.push(Channel { station: Station.new(name), fill: @filler.of(name) })
    }

    columns.push(index)
  }

  columns
}

fn Loader.add_row(edit self, columns: [Size], cells: [Text]) {
  if cells.size != columns.size + 1 {
    fail BadReadings { message: "expected {columns.size + 1} cells, and found {cells.size}" }
  }

  time = times.parse(cells[0].trim()) else fail BadReadings { message: times.complaint(cells[0]) }
  for column, index in columns {
    cell = cells[column + 1].trim()
    edit channel = @channels[index]
    if is_missing(cell) or (channel.fill is some(fill) and fill.matches(cell)) { continue }
    edit target = channel.station
    value = parse_reading(cell)
      else fail BadReadings { message: "{target.name} has '{cell}', which {not_a_reading}" }

    target.add(time, value) catch _ {
      fail BadReadings { message: "{target.name} already has a reading at or after this time" }
    }

    channel.readings += 1
    if value.abs() <= 1 and is_too_small(cell) { channel.too_small += 1 }
    (first, last) = @extent else (time, time)
    @extent = (min(first, time), max(last, time))
  }
}

fn is_missing(cell: Str) -> Bool {
  cell.is_empty() or cell.equals_no_case_ascii("nan") or cell == "NA"
}

// Whether a number's first digit other than 0 is past the ninth decimal place. This goes by how
// it's written, since 5e-10 is rounded up, and 1e-400 is 0 as a float.
fn is_too_small(cell: Str) -> Bool {
  if cell.size < "1e-10".size { return false }  // This keeps a file that's full of zeros quick.
  number = decimal.split(cell) else panic("it was read as a number")
  place = match number.whole.bytes.find_where(digit => digit != '0') {
    some(at) => at + 1 - number.whole.size
    none => (number.fraction.bytes.find_where(digit => digit != '0') else return false) + 1
  }

  place - number.exponent > 9
}

pub fn Loader.finish(take self, title: Str) -> Recording {
  var stations = List<Station>()
  for channel in take @channels {
    if channel.too_small * 2 > channel.readings {
      fail BadReadings {
        message: "{channel.station.name} has more than half of its readings smaller than 0.000000001, "
          + "where digits are lost. Use a smaller unit, such as nm/s",
      }
    }

    stations.push(take channel.station)
  }

  (start, end) = @extent else fail BadReadings { message: "there are no readings" }
  if stations.all(source => source.stretches.is_empty()) {
    fail BadReadings {
      message: "no station has two readings within a second. Times have to be in seconds",
    }
  }

  Recording { title, stations, start, end }
}
