import tzdata
import ./helpers { date, utc }

fn named(name: Str) -> Clocks { Clocks(tzdata.load(name) else panic("no such zone")) }

fn Clocks.shows(self, utc_time: Str) -> Text {
  local = @local(utc(utc_time))
  "{local.date} {(local.minute / 60).zero_pad(2)}:{(local.minute % 60).zero_pad(2)}"
}

fn sunday(nth: Nth, month: time.Month, at_hour: time.Hour) -> YearlyChange {
  YearlyChange { nth, weekday: 7, month, minute: at_hour * 60 }
}

test "places on either side of the date line are on different dates" {
  expect named("Pacific/Kiritimati").shows("2027-01-06 10:30") == "2027-01-07 00:30"
  expect named("Pacific/Pago_Pago").shows("2027-01-06 10:30") == "2027-01-05 23:30"
  expect named("Asia/Kathmandu").shows("2027-01-06 10:30") == "2027-01-06 16:15"
}

test "each place changes its clocks at its own minute" {
  (new_york, london) = (named("America/New_York"), named("Europe/London"))
  expect new_york.shows("2027-03-14 06:59") == "2027-03-14 01:59"
  expect new_york.shows("2027-03-14 07:00") == "2027-03-14 03:00"
  expect london.shows("2027-03-14 07:00") == "2027-03-14 07:00"
  expect london.shows("2027-03-28 00:59") == "2027-03-28 00:59"
  expect london.shows("2027-03-28 01:00") == "2027-03-28 02:00"
}

test "rules that are written out agree with the tz database" {
  (name, standard, offset, start, end) = each(
    ("America/St_Johns", -210, -150, sunday(:second, 3, 2), sunday(:first, 11, 2)),
    ("Europe/Berlin", 60, 120, sunday(:last, 3, 2), sunday(:last, 10, 3)),
    ("Australia/Lord_Howe", 630, 660, sunday(:first, 10, 2), sunday(:first, 4, 2)),
  )
  written = Clocks(zone_from_rules(standard, Summer { offset, start, end }))
  known = named(name)
  for at in utc("2024-01-01 00:00")..utc("2026-01-01 00:00") by 30 {
    expect written.local(at) == known.local(at) and written.local(at - 1) == known.local(at - 1)
  }
}

test "any rule makes a zone that's on one of its two offsets" (
  standard: Offset,
  summer: Summer?,
  at: u32,
) {
  minute = Int(at) / 2
  local = Clocks(zone_from_rules(standard, summer)).local(minute)
  offset = local.date.day_number() * day + local.minute - minute
  expect offset == standard or offset == summer?.offset
}

test "a change of rules happens when the old clocks show its time" {
  var berlin = named("Europe/Berlin")
  berlin.change(date("2027-07-01"), 3 * hour, zone_from_rules(90, none))
  expect berlin.shows("2027-07-01 00:59") == "2027-07-01 02:59"
  expect berlin.shows("2027-07-01 01:00") == "2027-07-01 02:30"
  expect berlin.shows("2027-12-01 12:00") == "2027-12-01 13:30"

  berlin.change(date("2028-01-01"), 0, zone_from_rules(0, none))
  expect berlin.shows("2027-12-31 22:29") == "2027-12-31 23:59"
  expect berlin.shows("2027-12-31 22:30") == "2027-12-31 22:30"
}

test "a change can't be at a skipped time, or before the last one" {
  var berlin = named("Europe/Berlin")
  expect berlin.change(date("2027-03-28"), 150, Zone.new_utc()) fails :skipped
  berlin.change(date("2027-07-01"), 0, Zone.new_utc())
  expect berlin.change(date("2027-06-01"), 0, Zone.new_utc()) fails :out_of_order
}

test "new rules can start just as the old ones would have moved the clocks" {
  var spring = named("Europe/Berlin")
  spring.change(date("2028-03-26"), 2 * hour, zone_from_rules(60, none))
  expect spring.shows("2028-03-26 01:00") == "2028-03-26 02:00"

  var autumn = named("Europe/Berlin")
  autumn.change(date("2027-10-31"), 3 * hour, zone_from_rules(120, none))
  expect autumn.shows("2027-10-31 01:00") == "2027-10-31 03:00"
}

test "a change can be at either end of the calendar" {
  var berlin = named("Europe/Berlin")
  berlin.change(date("0000-01-01"), 0, zone_from_rules(120, none))
  berlin.change(date("9999-12-31"), day - 1, zone_from_rules(0, none))
  expect berlin.shows("2027-01-06 12:00") == "2027-01-06 14:00"
}
