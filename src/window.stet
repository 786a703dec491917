// Finds the next stretch of time in which several people are all working, and none is booked.
import ./clocks { Interval, Minute }
import ./person { Person }

pub spec fn is_shared(people: [Person], start: Int, end: Int) -> Bool {
  every at in start..end { all_free(people, at) }
}

pub fn all_free(people: [Person], at: Minute) -> Bool {
  claim result
    == every member in people { member.activity(at) == :working and not member.is_booked(at) }

  people.all(member => member.is_working(at)) and not people.any(member => member.is_booked(at))
}

// Returns the first window of at least `length` minutes between `from` and `until`.
pub fn next_window(people: [Person], from: Minute, until: Minute, length: Int) -> Interval? {
  require length > 0

  // Everyone is free through all of it, it's long enough, and it lasts until somebody isn't.
  claim if result is some(found) {
    is_shared(people, found.start, found.end)
      and from <= found.start
      and found.start + length <= found.end <= until
      and (found.end == until or not all_free(people, found.end))
  }

  // No earlier one is missed.
  claim every start in from..(result?.start else until - length + 1) {
    not is_shared(people, start, start + length)
  }

  var start = from
  while start + length <= until {
    // A gap rules out every start up to it, so the last one lets the search skip furthest.
    gap = last_gap(people, start, start + length)
      else return Interval { start, end: first_gap(people, start + length, until) }
    start = gap + 1
  }

  none
}

// The last minute in which somebody is booked or isn't working.
fn last_gap(people: [Person], start: Minute, end: Minute) -> Minute? {
  claim match result {
    some(gap) => start <= gap < end and not all_free(people, gap)
    none => is_shared(people, start, end)
  }

  for at in reverse start..end {
    if not all_free(people, at) { return at }
  }

  none
}

// The first minute in which somebody is booked or isn't working, or else `end`.
fn first_gap(people: [Person], start: Minute, end: Minute) -> Minute {
  require start <= end

  claim start <= result <= end and is_shared(people, start, result)
  claim result == end or not all_free(people, result)

  for at in start..end {
    if not all_free(people, at) { return at }
  }

  end
}
