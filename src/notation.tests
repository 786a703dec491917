import ./helpers { daily, utc }

fn offset_minutes(rules: Str, at: Str) -> Int {
  clock_rules(rules).offset_at(clocks.moment_of(utc(at))).seconds / 60
}

test "hours repeat on the days that are listed, or else on every day" {
  expect spans("Mon-Fri 09:00-17:00") == daily(5, 9, 8)
  expect spans("monday, Tue-wed,Tue 9-17") == daily(3, 9, 8)
  expect spans("23:00-07:00") == daily(7, 23, 8)
  expect spans("Mon 00:00-24:00") == daily(1, 0, 24)
  expect spans("Sun-Mon 0:30-1").map(span => span.start) == [6 * day + 30, 30]
  expect spans("Sun 24:00-07:00") == daily(1, 0, 7)
}

test "hours that make no sense are refused" {
  text = each("", "Mon", "9-9", "24-0", "9-24:01", "9:60-17", "9:5-17", "Mo 9-17", "Mon- 9-17")
  expect spans(text) fails Mistake { .. }
}

test "a holiday is a date, a range of dates or a day of every year" {
  expect holiday("2027-03-01") == :dates(date("2027-03-01"), date("2027-03-01"))
  expect holiday("2027-12-30 to 2028-01-02") == :dates(date("2027-12-30"), date("2028-01-02"))
  expect holiday("Feb 29") == :yearly(2, 29)
}

test "a holiday that doesn't exist is refused" {
  text = each("", "2027-02-29", "Feb 30", "25 Dec", "2027-03-02 to 2027-03-01")
  expect holiday(text) fails Mistake { .. }
}

test "clock rules are a name, an offset or a summer time" {
  expect offset_minutes("Asia/Tokyo", "2027-01-01 00:00") == 540
  expect offset_minutes("UTC", "2027-01-01 00:00") == 0
  expect offset_minutes("UTC+5:45", "2027-01-01 00:00") == 345
  expect offset_minutes("UTC-3:30", "2027-01-01 00:00") == -210
  expect offset_minutes(summer_example, "2027-03-28 00:59") == 60
  expect offset_minutes(summer_example, "2027-03-28 01:00") == 120
  expect offset_minutes(summer_example, "2027-10-31 00:59") == 120
  expect offset_minutes(summer_example, "2027-10-31 01:00") == 60
}

test "unknown clock rules are refused" {
  text = each("", "Mars/Olympus", "UTC+24", "UTC5", summer_example.replace("last", "fifth"))
  expect clock_rules(text) fails Mistake { .. }
}

test "no text makes a reader panic" (text: Text) {
  _ = spans(text) catch _ { [] }
  _ = holiday(text) catch _ { :yearly(1, 1) }
  _ = clock_rules(text) catch _ { Zone.new_utc() }
  _ = booking("2027-01-11 12:00 UTC 60 minutes with {text}").0 catch _ { [] }
}

// April 2027 has five Fridays and four Saturdays.
test "each way of naming the day of a yearly change finds it" {
  (nth_weekday, day_of_month) = each(
    ("first Fri", "02"),
    ("second Fri", "09"),
    ("third Fri", "16"),
    ("fourth Fri", "23"),
    ("last Fri", "30"),
    ("last Sat", "24"),
  )
  rules = "UTC summer UTC+1 from {nth_weekday} Apr 02:00 to last Sun Oct 03:00"
  expect offset_minutes(rules, "2027-04-{day_of_month} 01:59") == 0
  expect offset_minutes(rules, "2027-04-{day_of_month} 02:00") == 60
}
