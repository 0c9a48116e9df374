// Times as they're shown. They're in UTC, and a file that counts seconds starts at 00:00:00.
import time

pub fn clock(moment: Moment) -> Text {
  "{whole_seconds(moment)}.{(time.time_of_day(moment).ms / 10).zero_pad(2)}"
}

pub fn whole_seconds(moment: Moment) -> Text {
  day = time.time_of_day(moment)
  "{day.hour.zero_pad(2)}:{day.minute.zero_pad(2)}:{day.second.zero_pad(2)}"
}

pub fn date_and_clock(moment: Moment) -> Text {
  date = time.date(moment)
  if date.day_number() == 0 { clock(moment) } else { "{date} {clock(moment)}" }
}

// This rounds up, so that a time that's just over a limit never looks as if it's within it.
pub fn seconds(length: Duration) -> Text {
  tenths = length.round_up(100ms) / 100ms
  if tenths % 10 == 0 { "{tenths / 10}s" } else { "{tenths / 10}.{tenths % 10}s" }
}

expect date_and_clock(Moment.from_ms(61_239)) == "00:01:01.23"
expect date_and_clock(Moment.from_ms(86_400_050)) == "1970-01-02 00:00:00.05"
expect [seconds(5s), seconds(5001ms), seconds(90s)] == ["5s", "5.1s", "90s"]
