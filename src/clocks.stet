// What the clocks in one place show at any minute.
import time { Date }
import zone { Zone }

// A moment, in whole minutes since the start of 1970 in UTC. All planning is done in these.
pub type Minute = Int

pub const quarter_hour = 15
pub const hour = 60
pub const day = 24 * hour
pub const week = 7 * day

pub fn minute_of(moment: Moment) -> Minute {
  claim result * 60_000 <= moment.ms() < (result + 1) * 60_000

  moment.seconds().floor_div(60)
}

pub fn moment_of(minute: Minute) -> Moment {
  claim result.ms() == minute * 60_000

  Moment.from_seconds(minute * 60)
}

// Any stretch of time. `end` is the first minute that's outside it.
pub data Interval { start: Minute, end: Minute }

pub type MinuteOfDay = Int where 0 <= it < day

// What a calendar and a clock on the wall show.
pub data Local { date: Date, minute: MinuteOfDay }

// Counts from midnight at the start of Monday.
pub fn Local.minute_of_week(self) -> Int { (@date.weekday() - 1) * day + @minute }

// From `start` on, a place follows this zone.
type Era { start: Minute, rules: Zone }

// A place's clock rules: the zone it starts with, and any that replace it, in order.
pub type Clocks { first: Zone, later: List<Era> }
  claim every index, era in @later {
    every earlier in @later[..index] { earlier.start < era.start }
  }

pub fn Clocks.new(take rules: Zone) -> Clocks { Clocks { first: rules, later: [] } }

// Whether it's the date and the minute that this zone's clocks show then.
spec fn Local.is_shown_by(self, rules: Zone, at: Minute) -> Bool {
  seconds = at * 60 + rules.offset_at(moment_of(at)).seconds
  start = (@date.day_number() * 1440 + @minute) * 60
  start <= seconds < start + 60
}

pub fn Clocks.local(self, at: Minute) -> Local {
  // A place follows its first rules until its first change, and then each change until the next.
  claim if every era in @later { at < era.start } { result.is_shown_by(@first, at) }
  claim every index, era in @later {
    if era.start <= at and (index + 1 == @later.size or at < @later[index + 1].start) {
      result.is_shown_by(era.rules, at)
    }
  }

  offset = if @later.last_where(era => era.start <= at) is some(era) {
    era.rules.offset_at(moment_of(at)).seconds
  } else {
    @first.offset_at(moment_of(at)).seconds
  }

  shown = at + offset.floor_div(60)
  Local { date: Date.from_day_number(shown.floor_div(day)), minute: shown.floor_mod(day) }
}

pub table ChangeProblem | message: Str {
  skipped               | "the clocks there skip that time"
  out_of_order          | "list a place's changes from the earliest to the latest"
}

// When a zone's clocks first show a time, which is counted as if they were on UTC.
fn first_showing(rules: Zone, shown: Minute) -> Minute? {
  match rules.to_moment(Zone.new_utc().to_local(moment_of(shown))) {
    :unique(moment) | :ambiguous(moment, _) => minute_of(moment)
    :skipped(_, _) => none
  }
}

// Switches to other rules when the clocks first reach `minute` on `date`.
pub fn Clocks.change(edit self, date: Date, minute: MinuteOfDay, take rules: Zone) {
  // The earlier rules stay as they were, and the new ones follow them.
  claim identical(@first, old @first)
  claim if succeeds {
    @later.last() is some(era)
      and identical(era.rules, rules)
      and identical(@later, old @later + [era])
  } else {
    identical(@later, old @later)
  }

  current = if @later.last() is some(era) { era.rules } else { @first }
  shown = date.day_number() * day + minute

  // New rules often start just as the old ones would have moved the clocks. Those reach 02:00 then
  // without ever showing it, so look for the minute before.
  start = first_showing(current, shown - 1).map(before => before + 1)
    else first_showing(current, shown)
    else fail ChangeProblem.skipped

  if @later.last() is some(era) and start <= era.start { fail ChangeProblem.out_of_order }
  @later.push(Era { start, rules })
}

// Minutes ahead of UTC.
pub type Offset = Int where -day < it < day

pub table Nth | number: Int {
  first       | 1
  second      | 2
  third       | 3
  fourth      | 4
  last        | 5
}

// A time such as 02:00 on the last Sunday in March, as the clocks show it just before they change.
// Monday is weekday 1.
pub data YearlyChange {
  nth: Nth,
  weekday: Int where 1 <= it <= 7,
  month: time.Month,
  minute: Int where 0 <= it <= day,
}

pub data Summer { offset: Offset, start: YearlyChange, end: YearlyChange }

// Builds a zone from rules that the user wrote out, by way of a POSIX TZ string.
pub fn zone_from_rules(standard: Offset, summer: Summer?) -> Zone {
  // POSIX counts offsets westward.
  var posix = "STD{posix_time(-standard)}"
  if summer is some(Summer { offset, start, end }) {
    posix += "DST{posix_time(-offset)},{posix_change(start)},{posix_change(end)}"
  }

  zone.parse_posix(posix) else panic("every rule that the types allow is valid in POSIX")
}

fn posix_time(minutes: Int) -> Text {
  sign = if minutes < 0 { "-" } else { "" }
  "{sign}{minutes.abs() / hour}:{(minutes.abs() % hour).zero_pad(2)}"
}

fn posix_change(change: YearlyChange) -> Text {
  "M{change.month}.{change.nth.number}.{change.weekday % 7}/{posix_time(change.minute)}"
}
