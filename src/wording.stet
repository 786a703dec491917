// How times and people's states are put into words.
import zone
import ./clocks { Local, Minute, day, hour }
import ./person { Person }

// Somebody leaves or starts "soon" if it's within this many minutes.
const soon = hour

pub type Status =
  | working
  | leaving(minutes: Int)
  | starting(minutes: Int)
  | off
  | on_holiday
  | asleep
  | in_call

pub fn status(member: Person, now: Minute) -> Status {
  if member.is_booked(now) and member.activity(now) is :working | :off { return :in_call }
  status_by_hours(member, now)
}

// What it would be if they had no bookings.
pub fn status_by_hours(member: Person, now: Minute) -> Status {
  match (member.activity(now), member.minutes_until_change(now, soon)) {
    (:working, some(minutes)) => :leaving(minutes)
    (:working, none) => :working
    (:asleep, _) => :asleep
    (_, some(minutes)) => :starting(minutes)
    (:on_holiday, none) => :on_holiday
    (:off, none) => :off
  }
}

pub fn Status.label(self) -> Text {
  match self {
    :working => "working"
    :leaving(minutes) => "leaves in {length(minutes)}"
    :starting(minutes) => "starts in {length(minutes)}"
    :off => "off work"
    :on_holiday => "on holiday"
    :asleep => "asleep"
    :in_call => "in a call"
  }
}

// Such as 45m, 2h, 1h 30m or 3d 4h.
pub fn length(minutes: Int) -> Text {
  parts = [(minutes / day, "d"), (minutes % day / hour, "h"), (minutes % hour, "m")]
  parts.filter(part => part.0 > 0).map(((count, unit)) => "{count}{unit}").join(" ")
}

// Lists a few people, and only counts the rest of a crowd.
pub fn names(people: [Text]) -> Text {
  if people.size <= 4 { return people.join(", ") }
  "{people[..3].join(", ")} and {people.size - 3} others"
}

pub fn local_time(local: Local, pattern: Str = "%a %H:%M") -> Text {
  zone.format(pattern, local.date.start_of_day() + 1m * local.minute)
}

pub fn utc_time(at: Minute) -> Text { zone.format("%a %-d %b %H:%M UTC", clocks.moment_of(at)) }

// What follows the time of a booking that's repeated.
pub fn repeats(weeks: Int) -> Text {
  if weeks == 1 { "" } else { ", weekly {weeks} times" }
}

// Such as 2:05:09 or 3d 2:05:09. It rounds up, so that it reaches zero on time.
pub fn countdown(left: Duration) -> Text {
  seconds = left.micros().ceil_div(1_000_000)
  minutes = seconds / 60
  days = if minutes >= day { "{minutes / day}d " } else { "" }
  "{days}{minutes % day / hour}:{(minutes % hour).zero_pad(2)}:{(seconds % 60).zero_pad(2)}"
}
