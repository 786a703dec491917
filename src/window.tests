import ./clocks { day }
import ./helpers { daily, date, office_worker, utc }

fn after(people: [Person], from: Str, length: Int = 60) -> Interval? {
  next_window(people, utc(from), utc(from) + 366 * day, length)
}

fn between(start: Str, end: Str) -> Interval { Interval { start: utc(start), end: utc(end) } }

fn london_and(zone_name: Str) -> List<Person> {
  [office_worker("Europe/London"), office_worker(zone_name)]
}

test "a window runs from the last arrival to the first departure" {
  expect after(london_and("America/New_York"), "2027-01-06 08:00")
    == between("2027-01-06 14:00", "2027-01-06 17:00")
}

test "a window that's open counts for as long as enough of it is left" {
  pair = london_and("America/New_York")
  expect after(pair, "2027-01-08 16:00") == between("2027-01-08 16:00", "2027-01-08 17:00")
  expect after(pair, "2027-01-08 16:01") == between("2027-01-11 14:00", "2027-01-11 17:00")
}

test "one person's holiday moves the window" {
  var pair = london_and("America/New_York")
  pair[1].holidays.push(:dates(date("2027-01-06"), date("2027-01-29")))
  expect after(pair, "2027-01-06 08:00")?.start == utc("2027-02-01 14:00")
}

test "a window can be on Friday for one person and Thursday for another" {
  pair = [office_worker("Pacific/Auckland"), office_worker("America/Los_Angeles")]
  expect after(pair, "2027-01-07 12:00") == between("2027-01-07 20:00", "2027-01-08 01:00")
  expect after(pair, "2027-01-08 12:00")?.start == utc("2027-01-11 20:00")
}

test "London and Los Angeles only share an hour between their clock changes" {
  pair = london_and("America/Los_Angeles")
  expect after(pair, "2027-01-06 08:00") == between("2027-03-15 16:00", "2027-03-15 17:00")
  expect after(pair, "2027-03-27 00:00") == between("2027-11-01 16:00", "2027-11-01 17:00")
  expect after(pair, "2027-01-06 08:00", length: 61) is none
}

test "a night shift is an hour shorter when the clocks go forward" {
  nia = Person { ..office_worker("Europe/London"), work: daily(7, 22, 8), sleep: daily(7, 8, 8) }
  expect after([nia], "2027-03-27 12:00") == between("2027-03-27 22:00", "2027-03-28 05:00")
}
