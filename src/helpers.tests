import time { Date }
import ./clocks { Minute }

// Reads a time in UTC, such as "2027-01-06 09:30".
pub fn utc(text: Str) -> Minute {
  clocks.minute_of(time.parse("{text.replace(" ", "T")}:00Z") else panic("not a time: {text}"))
}

pub fn date(text: Str) -> Date { Date.parse(text) else panic("not a date: {text}") }
