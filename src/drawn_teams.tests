// Draws team files with every kind of line, along with a slow model of what each person is doing in
// each minute. The model is written from README.md and NOTES.md, and shares no code with the
// program.
import random { Rng }
import ./drawn_places { Day, Period, day_of, draw_clocks, month_names, time_text, weekday_names }

// A `work` or `sleep` line. `weekdays` are those on which it starts.
data Hours { text: Text, weekdays: List<Int>, from: Int, to: Int }

fn Hours.has(self, weekday: Int, minute: Int) -> Bool {
  if @from < @to { return @weekdays.has(weekday) and @from <= minute < @to }
  (@weekdays.has(weekday) and minute >= @from)
    or (@weekdays.has((weekday + 6) % 7) and minute < @to)
}

// Whether each minute of the week is in any of these lines.
fn week_of(lines: [Hours]) -> List<Bool> {
  List.filled_by(7 * 1440, at => lines.any(hours => hours.has(at / 1440, at % 1440)))
}

// The same hours on `count` days in a row, written as a range, as a list or as every day.
fn draw_hours(edit rng: Rng, first: Int, count: Size, start: Int, end: Int) -> Hours {
  weekdays = List.filled_by(count, nth => (first + nth) % 7)
  names = weekdays.map(weekday => weekday_names[weekday])
  days = match rng.below(3) {
    0 => names.join(", ")
    1 if count == 7 => ""
    else => "{names[0]}-{names[count - 1]}"
  }

  (from, to) = (start % 1440, (end - 1) % 1440 + 1)
  Hours { text: "{days} {time_text(from)}-{time_text(to)}", weekdays, from, to }
}

// Work is in the first 13 hours after `start`, and sleep is in the other 11, so the file is valid.
fn draw_week(edit rng: Rng) -> (List<Hours>, List<Hours>) {
  grain = [60, 30, 15, 1][rng.below(4)]
  start = (if rng.below(3) == 0 { rng.below(1440) } else { rng.between(420, 600) }) / grain * grain
  (first, count) = (if rng.below(2) == 0 { 0 } else { rng.below(7) }, rng.between(3, 7))
  var cuts = List<Int>()
  for (low, high) in [(180, 300), (300, 400), (480, 780), (0, 300), (360, 780)] {
    cuts.push(start + rng.between(low, high) / grain * grain)
  }

  var work = List<Hours>()
  if rng.below(2) == 0 {
    work.push(draw_hours(edit rng, first, count, start, cuts[2]))
  } else {
    work.push(draw_hours(edit rng, first, count, start, cuts[0]))
    work.push(draw_hours(edit rng, first, count, cuts[1], cuts[2]))
  }

  // Some days have other hours, which may overlap the usual ones.
  if rng.below(2) == 0 {
    work.push(draw_hours(edit rng, rng.below(7), rng.between(1, 2), cuts[3], cuts[4]))
  }

  var sleep = List<Hours>()
  (first_night, nights) = (rng.below(7), if rng.below(3) == 0 { 7 } else { rng.between(1, 6) })
  for (weekday, days) in [(first_night, nights), (first_night + nights, 7 - nights)] {
    if days == 0 { continue }
    bedtime = start + 780 + rng.below(150) / grain * grain
    waking = start + 1440 - rng.below(150) / grain * grain

    // A bedtime after midnight goes under the next day, or a night could be left out.
    sleep.push(draw_hours(edit rng, weekday + bedtime / 1440, days, bedtime, waking))
  }

  rng.shuffle(edit work)
  (work, sleep)
}

// A `holiday` line, and the days near the period that it covers.
data DaysOff { text: Text, days: List<Day> }

fn draw_holiday(edit rng: Rng, period: Period) -> DaysOff {
  at = period.start + rng.between(-3 * 1440, period.minutes)
  first = day_of(at)
  match rng.below(5) {
    0 => DaysOff { text: first.text(), days: [first] }
    1 | 2 => {
      days = List.filled_by(rng.between(1, 5), nth => day_of(at + nth * 1440))
      DaysOff { text: "{first.text()} to {days[days.size - 1].text()}", days }
    }
    3 => DaysOff { text: "{month_names[first.month - 1]} {first.day}", days: [first] }

    // The same date in another year, or the same day of another month, isn't a holiday.
    else => {
      (month, day) = ((first.month + 5) % 12, min(first.day, 28))
      text = if rng.below(2) == 0 {
        "2028{first.text()[4..]}"
      } else {
        "{month_names[month]} {day}"
      }

      DaysOff { text, days: [] }
    }
  }
}

fn draw_holidays(edit rng: Rng, period: Period) -> List<DaysOff> {
  List.filled_by([0, 0, 1, 2][rng.below(4)], _ => draw_holiday(edit rng, period))
}

fn holiday_lines(holidays: [DaysOff]) -> Text {
  holidays.map(holiday => "holiday {holiday.text}\n").join("")
}

pub type Doing = working | off | on_holiday | asleep

pub data DrawnPerson {
  name: Text,
  // These three have an item for each minute of the period.
  doing: List<Doing>,
  is_booked: List<Bool>,
  minute_of_week: List<Int>,
  // This has one for each minute of their week.
  is_work: List<Bool>,
  // When each of their recorded calls starts, in any order.
  calls: List<Int>,
}

pub data DrawnTeam { text: Text, people: List<DrawnPerson> }

// Books some of these people, and returns the line. It may overlap anything, or have begun already.
fn draw_booking(edit rng: Rng, period: Period, edit people: [DrawnPerson]) -> Text {
  grain = [30, 1][rng.below(2)]
  start = (period.start + rng.between(-1440, [2, 8][rng.below(2)] * 1440)) / grain * grain
  length = [1, 60, 1440, rng.between(1, 480)][rng.below(4)]
  certain = rng.below(people.size)
  var names = List<Text>()
  for index, edit member in people {
    if index != certain and rng.below(3) > 0 { continue }
    names.push(member.name)
    for at in max(start, period.start)..min(start + length, period.end()) {
      member.is_booked[at - period.start] = true
    }
  }

  rng.shuffle(edit names)
  when = "{day_of(start).text()} {time_text(start % 1440)} UTC"
  "booking {when} {length} minutes with {names.join(", ")}\n"
}

pub fn draw_team(edit rng: Rng, period: Period) -> DrawnTeam {
  var text = "", people = List<DrawnPerson>()
  for place in 0..[1, 2, 2, 2, 3, 3, 3, 4][rng.below(8)] {
    (clocks, shared_holidays) = (draw_clocks(edit rng, period), draw_holidays(edit rng, period))
    text += "place Place {place}\n{clocks.lines}{holiday_lines(shared_holidays)}"
    for _ in 0..[1, 1, 1, 2][rng.below(4)] {
      name = "Person {people.size}"
      ((work, sleep), holidays) = (draw_week(edit rng), draw_holidays(edit rng, period))
      text += "person {name}\nin Place {place}\n{holiday_lines(holidays)}"
      for hours in work { text += "work {hours.text}\n" }
      for hours in sleep { text += "sleep {hours.text}\n" }

      // With so few times, calls are often shared. Some are still to come, in the first week or
      // after it.
      calls = List.filled_by(rng.below(4), _ => period.start + rng.between(-2, 4) * 5000)
      for at in calls {
        text += "call {day_of(at).text()} {time_text(at % 1440)} UTC late for {name}\n"
      }

      (is_work, is_sleep) = (week_of(work), week_of(sleep))
      days_off = (holidays + shared_holidays).flat_map(holiday => holiday.days)
      minute_of_week = clocks.wall.map(wall => day_of(wall).weekday * 1440 + wall % 1440)
      doing = List.filled_by(period.minutes, at => {
        if is_sleep[minute_of_week[at]] { return Doing.asleep }
        if days_off.has(day_of(clocks.wall[at])) { return Doing.on_holiday }
        if is_work[minute_of_week[at]] { Doing.working } else { Doing.off }
      })

      is_booked = List.filled(period.minutes, false)
      people.push(DrawnPerson { name, doing, is_booked, minute_of_week, is_work, calls })
    }
  }

  for _ in 0..[0, 3, 10, 30][rng.below(4)] { text += draw_booking(edit rng, period, edit people) }

  DrawnTeam { text, people }
}
