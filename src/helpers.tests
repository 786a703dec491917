import time { Date }
import tzdata
import ./clocks { Clocks, Minute, day, hour }
import ./person { Person, Place, Span }

pub const example_team: Str = embed "../example.txt"

// Reads a time in UTC, such as "2027-01-06 09:30".
pub fn utc(text: Str) -> Minute {
  clocks.minute_of(time.parse("{text.replace(" ", "T")}:00Z") else panic("not a time: {text}"))
}

pub fn date(text: Str) -> Date { Date.parse(text) else panic("not a date: {text}") }

// The same hours on each of the first `days` days of the week.
pub fn daily(days: Int, from_hour: Int, hours: Int) -> List<Span> {
  List.filled_by(days, index => Span {
    start: index * day + from_hour * hour,
    length: hours * hour,
  })
}

// Somebody who works from 9 to 5 on weekdays, and sleeps from 11 to 7.
pub fn office_worker(zone_name: Str) -> Person {
  rules = tzdata.load(zone_name) else panic("no such zone: {zone_name}")
  Person {
    name: zone_name,
    place: Frozen.of(Place { name: zone_name, clocks: Clocks(rules) }),
    work: daily(5, 9, 8),
    sleep: daily(7, 23, 8),
  }
}
