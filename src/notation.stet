// How times, days and clock rules are written in the team file.
import time { Date }
import tzdata
import zone { Zone }
import ./clocks { Minute, Nth, Offset, Summer, YearlyChange, day, hour }
import ./diary { Slot }
import ./person { Holiday, Side, Span, Turn }
import ./plan { Length }

// Something in the file that its author has to mend.
pub data Mistake { message: Text }

pub fn expected(wanted: Str, found: Str) -> Mistake {
  if found.is_empty() { return Mistake { message: "expected {wanted}" } }
  Mistake { message: "expected {wanted}, but found \"{found}\"" }
}

const weekday_names: [Str; 7] = [
  "Monday",
  "Tuesday",
  "Wednesday",
  "Thursday",
  "Friday",
  "Saturday",
  "Sunday",
]

// Finds a name that's written in full or as its first three letters.
fn find_name(names: [Str], word: Str) -> Size? {
  names.find_where(name => {
    word.equals_no_case_ascii(name) or word.equals_no_case_ascii(name.first_bytes(3))
  })
}

// Monday is 0.
fn weekday_index(word: Str) -> Size {
  find_name(weekday_names, word.trim()) else fail expected("a day such as Mon", word.trim())
}

fn month(word: Str) -> time.Month {
  1 + (find_name(time.month_names, word) else fail expected("a month such as Mar", word))
}

// Reads 9, 9:30 or 09:30 as minutes, up to 24:00.
fn minutes(text: Str) -> Int? {
  (hours_text, minutes_text) = text.cut(':')
  digits = minutes_text else "00"
  if hours_text.size > 2 or digits.size != 2 { return none }
  (hours, past) = (try hours_text.parse_digits(10), try digits.parse_digits(10))
  total = Int(hours) * hour + Int(past)
  if past < hour and total <= day { total } else { none }
}

pub fn time_of_day(text: Str) -> Int {
  minutes(text) else fail expected("a time such as 17:30", text)
}

// Writes a minute of the week, such as Sat 06:30. It may run on past the end of Sunday.
pub fn week_time(minute: Int) -> Text {
  weekday = weekday_names[minute / day % 7].first_bytes(3)
  "{weekday} {(minute % day / hour).zero_pad(2)}:{(minute % hour).zero_pad(2)}"
}

pub fn date(text: Str) -> Date {
  Date.parse(text.trim()) else fail expected("a date such as 2027-03-01", text.trim())
}

// Reads days such as "Mon, Wed-Fri". A range may wrap round, as Sun-Thu does.
fn weekdays(text: Str) -> List<Int> {
  var indexes = List<Int>()
  for item in text.split(',') {
    (first_name, last_name) = item.cut('-')
    (first, last) = (weekday_index(first_name), weekday_index(last_name else first_name))
    for nth in 0..=(last - first).floor_mod(7) { indexes.push_unique((first + nth) % 7) }
  }

  indexes
}

// Reads "Mon-Fri 09:00-17:00", or "23:00-07:00" for every day. Hours that end before they start
// run on into the next day.
pub fn spans(text: Str) -> List<Span> {
  (days, hours) = match text.cut_last(' ') {
    (before, some(after)) => (before, after)
    (_, none) => ("Mon-Sun", text)
  }

  (from, some(to)) = hours.cut('-') else fail expected("hours such as 09:00-17:30", hours)
  (start, end) = (time_of_day(from), time_of_day(to))
  length = if end >= start { end - start } else { end + day - start }
  if length == 0 { fail Mistake { message: "{hours} ends as it starts" } }
  weekdays(days).map(index => Span { start: (index * day + start) % clocks.week, length })
}

// Reads "2027-03-01", "2027-03-01 to 2027-03-05", or "Dec 25" for every year.
pub fn holiday(text: Str) -> Holiday {
  match text.words().list() {
    [only] => :dates(date(only), date(only))
    [first, "to", last] => {
      if date(last).is_before(date(first)) { fail Mistake { message: "{last} is before {first}" } }
      :dates(date(first), date(last))
    }
    [month_name, number] => {
      leap_year = 2000
      day_of_month = number.to_int() else fail expected("a yearly holiday such as Dec 25", text)
      found = Date.of(leap_year, month(month_name), day_of_month)
        else fail Mistake { message: "there's no {text}" }
      :yearly(found.month, found.day)
    }
    else => fail expected("a date, DATE to DATE, or a yearly holiday such as Dec 25", text)
  }
}

// Reads "45 minutes".
pub fn meeting_length(text: Str) -> Length {
  if text.strip_suffix(" minutes") is some(digits) and digits.to_int() is some(count) {
    if Length.of(count) is some(length) { return length }
  }

  fail expected("a length from 1 to {day} minutes, such as 45 minutes", text)
}

// Reads UTC, UTC+5:30 or UTC-3.
fn offset(text: Str) -> Offset? {
  if text == "UTC" { return 0 }
  if text.strip_prefix("UTC+") is some(ahead) { return Offset.of(try minutes(ahead)) }
  Offset.of(0 - try minutes(try text.strip_prefix("UTC-")))
}

fn required_offset(text: Str) -> Offset {
  offset(text) else fail expected("an offset such as UTC+5:30", text)
}

fn yearly_change(words: [Str]) -> YearlyChange {
  nth = Nth.from_name(words[0]) else fail expected("first, second, third, fourth or last", words[0])
  YearlyChange {
    nth,
    weekday: weekday_index(words[1]) + 1,
    month: month(words[2]),
    minute: time_of_day(words[3]),
  }
}

const summer_example = "UTC+1 summer UTC+2 from last Sun Mar 02:00 to last Sun Oct 03:00"

// Reads a name such as Europe/Berlin, a fixed offset, or rules like those in `summer_example`.
pub fn clock_rules(text: Str) -> Zone {
  words = text.words().list()
  match words {
    [only] if only.starts_with("UTC") => clocks.zone_from_rules(required_offset(only), none)
    [name] => tzdata.load(name) else fail expected("a zone such as Asia/Tokyo or UTC+9", name)
    [standard, "summer", summer, "from", _, _, _, _, "to", _, _, _, _] => {
      (start, end) = (yearly_change(words[4..8]), yearly_change(words[9..]))
      rules = Summer { offset: required_offset(summer), start, end }
      clocks.zone_from_rules(required_offset(standard), rules)
    }
    else => fail expected("a zone, or rules such as {summer_example}", text)
  }
}

// Reads "2027-01-06 21:00 UTC late for Ana Lima", and returns the name too.
pub fn turn(text: Str) -> (Text, Turn) {
  words = text.words().list()
  [on, at, "UTC", side_name, "for", _, ..] =
    words else fail expected("DATE TIME UTC early for NAME, or late for NAME", text)
  side = Side.from_name(side_name) else fail expected("early or late", side_name)
  (words[5..].join(" "), Turn { start: utc_minute(on, at), side })
}

fn utc_minute(on: Str, at: Str) -> Minute { date(on).day_number() * day + time_of_day(at) }

// After this, it may be the year 10000 somewhere, which has no dates.
const last_booking_end = "9999-12-31"

// Reads "2027-01-11 12:00 UTC 60 minutes with Ana Lima, Bo", and returns the names as written.
pub fn booking(text: Str) -> (List<Text>, Slot) {
  words = text.words().list()
  [on, at, "UTC", count, unit, "with", _, ..] =
    words else fail expected("DATE TIME UTC 60 minutes with NAME, NAME", text)
  slot = Slot { start: utc_minute(on, at), length: meeting_length("{count} {unit}") }
  if slot.end() > utc_minute(last_booking_end, "00:00") {
    fail Mistake { message: "a booking has to end by {last_booking_end} 00:00 UTC" }
  }

  (names(words[6..].join(" ")), slot)
}

// Reads "Ana, Bo". A comma that's part of a name is written twice.
fn names(text: Str) -> List<Text> {
  // No name has a #, since that would start a comment.
  text.replace(",,", "#").split(',').map(name => name.trim().replace("#", ","))
}
