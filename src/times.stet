// Times as they're read and shown. They're in UTC, and a file that counts seconds starts at
// 00:00:00.
import time

// Reads a number of seconds, or an RFC 3339 time, whose zone may be left out.
pub fn parse(text: Str) -> Moment? {
  if text.to_float() is some(count) {
    micros = try (count * 1e6).round().to_int()
    if not time.min_millis * 1000 <= micros <= time.max_millis * 1000 { return none }
    return Moment.checked_from_micros(micros)
  }

  time.parse(text) else time.parse("{text.replace(" ", "T")}Z")
}

type Seconds = Decimal(6)

// As `parse` reads it. A time near 1970 came from a file that counts seconds, so it's written so.
pub fn exact(moment: Moment) -> Text {
  if (moment - Moment.epoch()).abs() > 24h * 365 { return time.format(moment) }
  Seconds.units(moment.micros()).text().without_trailing_zeros()
}

pub fn complaint(text: Str) -> Text {
  "'{text}' isn't a time, such as 12.5 (in seconds) or 2027-01-06T06:00:12.5Z"
}

pub fn clock(moment: Moment) -> Text {
  "{whole_seconds(moment)}.{(time.time_of_day(moment).ms / 10).zero_pad(2)}"
}

pub fn whole_seconds(moment: Moment) -> Text {
  day = time.time_of_day(moment)
  "{day.hour.zero_pad(2)}:{day.minute.zero_pad(2)}:{day.second.zero_pad(2)}"
}

pub fn date_and_clock(moment: Moment) -> Text {
  date = time.date(moment)
  if date.day_number() == 0 { clock(moment) } else { "{date} {clock(moment)}" }
}

// This rounds up, so that a time that's just over a limit never looks as if it's within it.
pub fn seconds(length: Duration) -> Text {
  tenths = length.round_up(100ms) / 100ms
  if tenths % 10 == 0 { "{tenths / 10}s" } else { "{tenths / 10}.{tenths % 10}s" }
}

expect date_and_clock(Moment.from_ms(61_239)) == "00:01:01.23"
expect date_and_clock(Moment.from_ms(86_400_050)) == "1970-01-02 00:00:00.05"
expect [seconds(5s), seconds(5001ms), seconds(90s)] == ["5s", "5.1s", "90s"]
expect parse("1.001") == Moment.from_ms(1001) and parse("1970-01-01T01:00:01+01:00") == parse("1")
expect parse("nan") is none and parse("1e12") is none and parse("") is none
