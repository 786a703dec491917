// Draws places for a team file, along with a slow model of their clocks and calendars. The model is
// written from README.md and NOTES.md, and shares no code with the program or its libraries.
import random { Rng }

// Its years are past, so a newer tz database won't change them.
const first_day = 18_995  // Monday 3 January 2022, counted from the start of 1970
const calendar: List<Day> = count_days(2027)

// Monday is weekday 0.
pub data Day { year: Int, month: Int, day: Int, weekday: Int }

fn days_in(year: Int, month: Int) -> Int {
  [31, if year % 4 == 0 { 29 } else { 28 }, 31, 30, 31, 30, 31, 31, 30, 31, 30, 31][month - 1]
}

fn count_days(last_year: Int) -> List<Day> {
  var days = List<Day>()
  for year in 2022..=last_year {
    for month in 1..=12 {
      for day in 1..=days_in(year, month) {
        if (year, month, day) < (2022, 1, 3) { continue }
        days.push(Day { year, month, day, weekday: days.size % 7 })
      }
    }
  }

  days
}

// `wall` is what a clock shows, in minutes since it showed the start of 1970.
pub fn day_of(wall: Int) -> Day { calendar[wall / 1440 - first_day] }

pub fn Day.text(self) -> Text { "{@year}-{@month.zero_pad(2)}-{@day.zero_pad(2)}" }

pub const weekday_names: List<Text> = "Mon Tue Wed Thu Fri Sat Sun".words().map(name => Text(name))

pub const month_names: List<Text> =
  "Jan Feb Mar Apr May Jun Jul Aug Sep Oct Nov Dec".words().map(name => Text(name))

pub fn time_text(minutes: Int) -> Text { "{minutes / 60}:{(minutes % 60).zero_pad(2)}" }

// Such as 2027-01-04 04:30 UTC, which is how `r` writes a time.
pub fn utc_text(at: Int) -> Text {
  "{day_of(at).text()} {time_text(at % 1440).pad_start(5, '0')} UTC"
}

pub fn offset_text(minutes: Int) -> Text {
  "UTC{if minutes < 0 { "-" } else { "+" }}{time_text(minutes.abs())}"
}

// The minutes in UTC that a test looks at.
pub data Period { start: Int, minutes: Int }

pub fn Period.end(self) -> Int { @start + @minutes }

// Days on which named zones change their clocks, and some that are awkward for a calendar.
const events = "2024-02-29 2024-03-10 2024-03-31 2024-04-07 2024-04-26 2024-10-06 2024-10-27 "
  + "2024-11-03 2025-01-01 2025-03-30 2025-09-28 2026-01-01"

// Most periods have one of those days in them.
pub fn draw_period(edit rng: Rng, days: Int) -> Period {
  dates = events.words().list()
  event = dates[rng.below(dates.size)]
  position = if rng.below(4) == 0 {
    730 + rng.below(730)
  } else {
    calendar.find_where(day => day.text() == event) else panic("no such day")
  }

  Period { start: (first_day + position) * 1440 - rng.below(4 * 1440), minutes: days * 1440 }
}

// A yearly clock change. The fifth of a weekday stands for the last.
data Switch { nth: Int, weekday: Int, month: Int, time: Int }

fn Switch.text(self) -> Text {
  nth = ["first", "second", "third", "fourth", "last"][@nth - 1]
  "{nth} {weekday_names[@weekday]} {month_names[@month - 1]} {time_text(@time)}"
}

fn Switch.falls_on(self, day: Day) -> Bool {
  if day.month != @month or day.weekday != @weekday { return false }
  if @nth == 5 { day.day + 7 > days_in(day.year, day.month) } else { (day.day + 6) / 7 == @nth }
}

// What follows `clock` in the file, and each offset from UTC with the minute at which it starts.
data Rules { text: Text, offsets: List<(Int, Int)> }

fn fixed(offset: Int) -> Rules { Rules { text: offset_text(offset), offsets: [(0, offset)] } }

fn yearly(standard: Int, summer: Int, start: Switch, end: Switch) -> Rules {
  var offsets = List<(Int, Int)>()
  for position, day in calendar {
    midnight = (first_day + position) * 1440
    if start.falls_on(day) { offsets.push((midnight + start.time - standard, summer)) }
    if end.falls_on(day) { offsets.push((midnight + end.time - summer, standard)) }
  }

  text = "{offset_text(standard)} summer {offset_text(summer)} from {start.text()} to {end.text()}"
  Rules { text, offsets }
}

fn Rules.wall(self, at: Int) -> Int {
  at + (@offsets.last_where(entry => entry.0 <= at)?.1 else panic("that's before the calendar"))
}

fn sunday(nth: Int, month: Int, time: Int) -> Switch { Switch { nth, weekday: 6, month, time } }

fn draw_named_zone(edit rng: Rng) -> Rules {
  (text, rules) = match rng.below(12) {
    0 => ("America/Los_Angeles", yearly(-480, -420, sunday(2, 3, 120), sunday(1, 11, 120)))
    1 => ("America/St_Johns", yearly(-210, -150, sunday(2, 3, 120), sunday(1, 11, 120)))
    2 => ("America/Havana", yearly(-300, -240, sunday(2, 3, 0), sunday(1, 11, 60)))
    3 => ("Atlantic/Azores", yearly(-60, 0, sunday(5, 3, 0), sunday(5, 10, 60)))
    4 => ("Europe/Dublin", yearly(0, 60, sunday(5, 3, 60), sunday(5, 10, 120)))
    5 => ("Europe/Berlin", yearly(60, 120, sunday(5, 3, 120), sunday(5, 10, 180)))
    6 => {
      start = Switch { nth: 5, weekday: 4, month: 4, time: 0 }
      (
        "Africa/Cairo",
        yearly(120, 180, start, Switch { nth: 5, weekday: 3, month: 10, time: 1440 }),
      )
    }
    7 => ("Australia/Lord_Howe", yearly(630, 660, sunday(1, 10, 120), sunday(1, 4, 120)))
    8 => ("Pacific/Chatham", yearly(765, 825, sunday(5, 9, 165), sunday(1, 4, 225)))
    9 => ("Asia/Kathmandu", fixed(345))
    10 => ("Pacific/Kiritimati", fixed(840))
    else => ("Pacific/Pago_Pago", fixed(-660))
  }

  Rules { text, offsets: rules.offsets }
}

// One of the two changes falls in the first days of the period.
fn draw_yearly_rules(edit rng: Rng, period: Period) -> Rules {
  day = day_of(period.start + rng.below(5 * 1440))
  is_last = day.day + 7 > days_in(day.year, day.month) and rng.below(2) == 0
  nth = if is_last { 5 } else { (day.day + 6) / 7 }
  time = [0, 120, 1440, rng.below(1440)][rng.below(4)]
  near = Switch { nth, weekday: day.weekday, month: day.month, time }
  month = (day.month + 1 + rng.below(9)) % 12 + 1
  far = Switch { nth: 1 + rng.below(5), weekday: rng.below(7), month, time: rng.below(1441) }
  standard = draw_offset(edit rng)
  summer = standard + [60, 30, 120, -60][rng.below(4)]
  if rng.below(2) == 0 {
    yearly(standard, summer, near, far)
  } else {
    yearly(standard, summer, far, near)
  }
}

fn draw_offset(edit rng: Rng) -> Int { (rng.below(105) - 48) * 15 }

fn draw_rules(edit rng: Rng, period: Period) -> Rules {
  match rng.below(5) {
    0 => fixed(draw_offset(edit rng))
    1 | 2 => draw_named_zone(edit rng)
    else => draw_yearly_rules(edit rng, period)
  }
}

// Some lines of the file, and what the place's clocks show in each minute of the period.
pub data DrawnClocks { lines: Text, wall: List<Int> }

pub fn draw_clocks(edit rng: Rng, period: Period) -> DrawnClocks {
  var rules = draw_rules(edit rng, period)
  var lines = "clock {rules.text}\n", wall = List<Int>()

  // Changes are days apart, so that they're in order however far each one moves the clocks.
  for third in 0..[0, 0, 1, 2][rng.below(4)] {
    from = period.start + 2 * third * period.minutes / 3
    soon = from + rng.below(period.minutes / 3)

    // New rules often start just as the old ones would have moved the clocks.
    coming = rules.offsets.first_where(entry => from <= entry.0 <= soon)?.0
    target = rules.wall((if rng.below(2) == 0 { coming else soon } else { soon }) - 1) + 1
    loop {
      at = period.start + wall.size
      if rules.wall(at - 1) + 1 == target or rules.wall(at) == target { break }
      wall.push(rules.wall(at))
    }

    rules = draw_rules(edit rng, period)
    lines += "change {day_of(target).text()} {time_text(target % 1440)} to {rules.text}\n"
  }

  for at in period.start + wall.size..period.end() { wall.push(rules.wall(at)) }
  DrawnClocks { lines, wall }
}
