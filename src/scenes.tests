// Builds small recordings for tests, with ten readings a second.
import ./recording { Recording }
import ./station { Station, billionths }
import ./thresholds { Thresholds }

pub const quick = Thresholds { short: 500ms, long: 2s, window: 2s, needed: 2 }

pub fn at(seconds: F64) -> Moment {
  Moment.from_ms((seconds * 1000.0).round().to_int() else panic("the time is finite"))
}

// Each row is a station, and each character is one second of it. A digit n is shaking of 10 * 2^n
// counts, `.` is the same as 0, a space is a gap, and `=` is filler that repeats one value.
pub fn scene(rows: [Str], until: Moment = Moment.from_seconds(1_000_000)) -> Recording {
  var stations = List<Station>(), end = Moment.epoch()
  for index, row in rows {
    var source = Station.new("S{index}")
    for step in 0..row.size * 10 {
      time = Moment.from_ms(step * 100)
      symbol = row[step / 10]
      if time > until { break }
      end = max(end, time)
      if symbol == ' ' { continue }
      counts = if symbol == '=' { 0 } else { 10 << (symbol.to_digit(10) else 0) }
      source.add(time, counts * billionths * if step % 2 == 0 { 1 } else { -1 })
    }

    stations.push(source)
  }

  Recording { title: "scene", stations, start: Moment.epoch(), end }
}

// A second of a generated scene, weighted toward calm so that stations get to warm up.
pub type Second = Int where 0 <= it < 16

pub fn generated_rows(seconds: [(Second, Second, Second)]) -> List<Text> {
  symbols = "...2..4.. ..3.6="
  var rows: List<Text> = ["...", "...", "..."]
  for (a, b, c) in seconds {
    for index, symbol in [a, b, c] { rows[index].add(symbols[symbol..symbol + 1]) }
  }

  rows
}
