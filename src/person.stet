// One colleague's week, and what they're doing at any minute.
import time { Date }
import ./clocks { Clocks, Minute, day, week }
import ./diary { Diary }

// Hours that come round every week on the local clock. `start` counts from midnight at the start
// of Monday, and a span may run on past the end of Sunday.
pub data Span { start: Int where 0 <= it < week, length: Int where 1 <= it <= day }

pub fn Span.covers(self, minute_of_week: Int) -> Bool {
  (minute_of_week - @start).floor_mod(week) < @length
}

pub fn Span.overlaps(self, other: Span) -> Bool { @covers(other.start) or other.covers(@start) }

// The minute may be in the week before or after.
spec fn has_sleep_at(sleep: [Span], minute_of_week: Int) -> Bool {
  any span in sleep { (minute_of_week - span.start).floor_mod(week) < span.length }
}

// Whether the usual week never has more than this many minutes on end without sleep.
pub spec fn sleeps_within(sleep: [Span], minutes: Int) -> Bool {
  every start in 0..week {
    any at in start..=start + minutes { has_sleep_at(sleep, at) }
  }
}

// A stretch of the usual week between one sleep and the next. It's counted as a Span is.
pub data Waking { start: Int, length: Int }

fn Span.end(self) -> Int { (@start + @length) % week }

// How long it is from this minute until one that it covers.
fn Span.wait_from(self, minute_of_week: Int) -> Int {
  if @covers(minute_of_week) { 0 } else { (@start - minute_of_week).floor_mod(week) }
}

// Of those that tie, it's the first to start from Monday on. It's none if they never sleep.
pub fn longest_waking(sleep: [Span]) -> Waking? {
  claim (result is none) == sleep.is_empty()

  // They have no sleep in it, and there's no longer stretch without any.
  claim if result is some(found) {
    every at in found.start..found.start + found.length { not has_sleep_at(sleep, at) }
  }

  claim if result is some(found) { sleeps_within(sleep, found.length) }

  var wakings = List<Waking>()
  for span in sleep {
    length = try sleep.map(next => next.wait_from(span.end())).min()
    wakings.push(Waking { start: span.end(), length })
  }

  longest = try wakings.min_by(waking => (-waking.length, waking.start))
  prove every start in 0..week {
    any at in start..=start + longest.length { has_sleep_at(sleep, at) }
  } by {
    sleep_follows(sleep, start, longest.length)
  }

  longest
}

// A minute that's not asleep is in the stretch after whichever span ended last before it.
proof fn sleep_follows(sleep: [Span], start: Int, longest: Int) {
  require not sleep.is_empty() and 0 <= start < week and longest >= 0
  require every span in sleep {
    any next in sleep { next.wait_from(span.end()) <= longest }
  }

  claim any at in start..=start + longest { has_sleep_at(sleep, at) }

  if has_sleep_at(sleep, start) { return }
  if sleep.min_by(span => (start - span.end()).floor_mod(week)) is some(last) {
    if sleep.first_where(next => next.wait_from(last.end()) <= longest) is some(next) {
      spec since = (start - last.end()).floor_mod(week)
      prove since < next.wait_from(last.end())  // The next sleep has yet to begin.
      prove has_sleep_at(sleep, start - since + next.wait_from(last.end()))
    }
  }
}

pub type Holiday = dates(first: Date, last: Date) | yearly(month: time.Month, day: time.Day)

spec fn comes_before(a: Date, b: Date) -> Bool {
  (a.year, a.month, a.day) < (b.year, b.month, b.day)
}

fn Holiday.includes(self, date: Date) -> Bool {
  // A range has both its ends and every date between them, even in another month or year.
  claim result == match self {
    :dates(first, last) => not comes_before(date, first) and not comes_before(last, date)
    :yearly(month, day_of_month) => (date.month, date.day) == (month, day_of_month)
  }

  match self {
    :dates(first, last) => first <= date <= last
    :yearly(month, day_of_month) => date.month == month and date.day == day_of_month
  }
}

// A place's holidays are for everyone who lives there.
pub data Place { name: Text, clocks: Clocks, holidays: List<Holiday> = [] }

pub type Side = early | late

// An early or late call that somebody took, or has agreed to take.
pub data Turn { start: Minute, side: Side }

pub data Person {
  name: Text,
  place: Frozen<Place>,
  work: List<Span>,
  sleep: List<Span>,
  holidays: List<Holiday> = [],
  // All their recorded calls, in the order of the file.
  turns: List<Turn> = [],
  // Being booked doesn't change their `activity`, which scores and the heading go by.
  diary: Diary = Diary([]),
}

pub type Activity = working | off | on_holiday | asleep

pub fn Person.local(self, at: Minute) -> clocks.Local { @place.clocks.local(at) }

fn Person.has_holiday(self, date: Date) -> Bool {
  @holidays.any(holiday => holiday.includes(date))
    or @place.holidays.any(holiday => holiday.includes(date))
}

pub fn Person.activity(self, at: Minute) -> Activity {
  // Nothing overrides sleep.
  claim (result == :asleep) == any span in @sleep { is_within(span, @local(at)) }

  // A holiday of their own or of their place takes the whole of that date on their own calendar.
  claim if result != :asleep {
    (result == :on_holiday)
      == ((any holiday in @holidays { holiday.includes(@local(at).date) })
        or (any holiday in @place.holidays { holiday.includes(@local(at).date) }))
  }

  // Otherwise they work exactly the hours that they gave, read on their own clock.
  claim if result is :working | :off {
    (result == :working) == any span in @work { is_within(span, @local(at)) }
  }

  local = @local(at)
  minute = local.minute_of_week()
  if @sleep.any(span => span.covers(minute)) { return :asleep }
  if @has_holiday(local.date) { return :on_holiday }
  if @work.any(span => span.covers(minute)) { :working } else { :off }
}

// The span began either this week or last week.
spec fn is_within(span: Span, local: clocks.Local) -> Bool {
  minute = (local.date.weekday() - 1) * day + local.minute
  span.start <= minute < span.start + span.length or minute + week < span.start + span.length
}

pub fn Person.is_working(self, at: Minute) -> Bool { @activity(at) == :working }

pub fn Person.is_booked(self, at: Minute) -> Bool { @diary.covers(at) }

// How many minutes it is until they start or stop working, if that's at most `limit`.
pub fn Person.minutes_until_change(self, now: Minute, limit: Int) -> Int? {
  is_working_now = @is_working(now)
  for minutes in 1..=limit {
    if @is_working(now + minutes) != is_working_now { return minutes }
  }

  none
}

// When their latest call starts, of those that start before `end`.
pub fn Person.last_turn_before(self, end: Minute) -> Minute? {
  claim if result is some(last) {
    last < end and any turn in @turns { turn.start == last }
  }

  // A later call hides none of them.
  claim every turn in @turns {
    if turn.start < end { result is some(last) and turn.start <= last }
  }

  @turns.map(turn => turn.start).filter(start => start < end).max()
}

// If the file has it as both early and late, the later line wins.
pub fn Person.turn_at(self, start: Minute) -> Turn? {
  @turns.last_where(turn => turn.start == start)
}
