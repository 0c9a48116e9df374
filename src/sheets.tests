// Writes readings and marks to the fake disk, for the tests that start from a command line.
import math { tau }
import ./main

with main

// Times are seconds with some decimal places, or dates from 06:00 on 2027-01-06.
pub type Times = seconds(places: u8) | dates

// A file of these stations' readings, at `rate` a second from 0 s up to `end`.
pub data Sheet {
  file: Text = "post.csv",
  names: Text = "A,B,C",
  rate: Int = 100,
  end: Duration = 2m,
  first_row: Int = 0,
  times: Times = :seconds(3),
  // A spreadsheet writes a byte-order mark and CRLF.
  is_from_spreadsheet: Bool = false,
}

// Every station has the same reading at each time. A blank is none.
pub fn Sheet.write(self, reading: fn(F64) -> F64?) { @write_each((_, time) => reading(time)) }

// Each station has its own readings, by its name.
pub fn Sheet.write_each(self, reading: fn(Str, F64) -> F64?) {
  @write_cells((name, row) => reading(name, F64(row) / F64(@rate))?.to_fixed(6) else "")
}

// For when it matters how a cell is spelled. `cell` is given a station's name and a row's number.
pub fn Sheet.write_cells(self, cell: fn(Str, Int) -> Text) {
  var text = "time,{@names}\n"
  for row in @first_row..@end * @rate / 1s {
    text.add("{@time_of(row)},{@names.split(',').map(name => cell(name, row)).join(",")}\n")
  }

  if @is_from_spreadsheet { text = "\u{feff}{text.replace("\n", "\r\n")}" }
  Fs.files[@file] = text.into_bytes()
}

fn Sheet.time_of(self, row: Int) -> Text {
  seconds = F64(row) / F64(@rate)
  match @times {
    // A time that's halfway is rounded up.
    :seconds(places) => (seconds + 1e-9).to_fixed(places)
    :dates => {
      minute = row / @rate / 60
      "2027-01-06T06:{minute.zero_pad(2)}:{(seconds - F64(minute * 60)).to_fixed(2).pad_start(5, '0')}Z"
    }
  }
}

pub fn write_marks(rows: Str) {
  Fs.files["marks.csv"] = "start,end,kind,note\n{rows}\n".into_bytes()
}

pub fn sign_at(row: Int) -> Int { 1 - row % 2 * 2 }

pub fn wave(size: F64, hertz: F64, time: F64) -> F64 { size * (tau * hertz * time).sin() }

pub fn wave_between(from: F64, to: F64, size: F64, hertz: F64, time: F64) -> F64 {
  if from <= time < to { wave(size, hertz, time) } else { 0.0 }
}

// Calm ground, and a quake from 60 s up to 63 s.
pub fn quake(time: F64) -> F64 {
  wave(if 60.0 <= time < 63.0 { 100.0 } else { 10.0 }, 4.0, time)
}

pub fn quake_and_truck(time: F64) -> F64 {
  quake(time) + wave_between(90.0, 93.0, 150.0, 25.0, time)
}

pub fn mark_quake_and_truck() { write_marks("60,63,quake,\n90,93,noise,") }
