import time { Date }
import tzdata
import ./app { App }
import ./clocks { Clocks, Minute, day, hour }
import ./person { Person, Place, Span }
import ./team_file

pub const example_team: Str = embed "../example.txt"

// What `r` adds for João, Oliver and Amara, the trio, at each of these times.
pub fn trio_bookings(starts: [Str], minutes: Int = 60) -> Text {
  starts.map(start => "booking {start} UTC {minutes} minutes with João, Oliver, Amara\n").join("")
}

// That's their first offer as Monday 11 January 2027 begins.
pub const noon_booking: Text = trio_bookings(["2027-01-11 12:00"])

// A booking that has nothing to do with the trio.
pub const other_booking = "booking 2027-01-12 04:00 UTC 60 minutes with Priya, Lachlan\n"

// What `r` adds for Maya and Priya, the pair, if Maya takes their call on this date.
pub fn pair_booking(on: Str) -> Text {
  "booking {on} 04:30 UTC 60 minutes with Maya, Priya\ncall {on} 04:30 UTC late for Maya\n"
}

pub const half_written_notice = "The file may be half written, so nothing was changed. Try again."

// Reads a time in UTC, such as "2027-01-06 09:30".
pub fn utc(text: Str) -> Minute {
  clocks.minute_of(time.parse("{text.replace(" ", "T")}:00Z") else panic("not a time: {text}"))
}

pub fn date(text: Str) -> Date { Date.parse(text) else panic("not a date: {text}") }

// The program's state as it starts, at this time in UTC.
pub fn app_at(at: Str, team: Str = example_team, minutes_later: Int = 0) -> App {
  App(team_file.parse(team), clocks.moment_of(utc(at) + minutes_later))
}

// The same hours on each of the first `days` days of the week.
pub fn daily(days: Int, from_hour: Int, hours: Int) -> List<Span> {
  List.filled_by(days, index => Span {
    start: index * day + from_hour * hour,
    length: hours * hour,
  })
}

// Somebody who works from 9 to 5 on weekdays, and sleeps from 11 to 7.
pub fn office_worker(zone_name: Str) -> Person {
  rules = tzdata.load(zone_name) else panic("no such zone: {zone_name}")
  Person {
    name: zone_name,
    place: Frozen.of(Place { name: zone_name, clocks: Clocks(rules) }),
    work: daily(5, 9, 8),
    sleep: daily(7, 23, 8),
  }
}
