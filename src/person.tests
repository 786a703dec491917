import ./helpers { daily, date, office_worker, utc }

test "hours include their first minute and not their last" {
  ada = office_worker("UTC")
  (time_of_day, expected) = each(
    ("06:59", Activity.asleep),
    ("07:00", Activity.off),
    ("08:59", Activity.off),
    ("09:00", Activity.working),
    ("16:59", Activity.working),
    ("17:00", Activity.off),
    ("23:00", Activity.asleep),
  )
  expect ada.activity(utc("2027-01-06 {time_of_day}")) == expected
}

test "the weekday is the local one" {
  kiri = office_worker("Pacific/Auckland")
  expect kiri.is_working(utc("2027-01-10 21:00"))      // Sunday in UTC, but Monday there
  expect not kiri.is_working(utc("2027-01-08 21:00"))  // Friday in UTC, but Saturday there
}

test "Sunday night's sleep runs on into Monday" {
  expect office_worker("UTC").activity(utc("2027-01-11 03:00")) == :asleep
}

test "a holiday covers the local date, whether it's the person's or the place's" {
  var kiri = office_worker("Pacific/Auckland")
  kiri.holidays.push(:dates(date("2027-01-12"), date("2027-01-13")))
  expect kiri.is_working(utc("2027-01-11 01:00"))
  expect kiri.activity(utc("2027-01-11 21:00")) == :on_holiday
  expect kiri.activity(utc("2027-01-13 01:00")) == :on_holiday
  expect kiri.is_working(utc("2027-01-13 21:00"))

  kiri.place.edit_value(place => place.holidays.push(:yearly(1, 14)))
  expect kiri.activity(utc("2027-01-13 21:00")) == :on_holiday
  expect kiri.activity(utc("2031-01-13 21:00")) == :on_holiday
}

test "a night shift stops at midnight when a holiday begins" {
  nia = Person {
    ..office_worker("UTC"),
    work: daily(5, 22, 8),
    sleep: daily(7, 8, 8),
    holidays: [:yearly(1, 7)],
  }

  expect nia.is_working(utc("2027-01-06 03:00"))
  expect nia.minutes_until_change(utc("2027-01-06 23:00"), day) == 60
}

test "the time until somebody leaves is real time, even as their clocks go back" {
  nia = Person { ..office_worker("Europe/London"), work: daily(7, 22, 8), sleep: daily(7, 8, 8) }
  expect nia.minutes_until_change(utc("2027-10-30 21:00"), day) == 9 * 60
  expect nia.minutes_until_change(utc("2027-10-30 21:00"), 9 * 60 - 1) is none
}
