// Finds the least awkward time for a call between people who share no working hours.
import ./clocks { Minute, hour, week }
import ./person { Person, Side, Span }

// Calls start on a quarter of an hour.
pub const step = 15

pub spec fn can_attend(people: [Person], start: Int, end: Int) -> Bool {
  every at in start..end { all_reachable(people, at) }
}

pub fn all_reachable(people: [Person], at: Minute) -> Bool {
  claim result == every member in people {
    member.activity(at) != :asleep and member.activity(at) != :on_holiday
  }

  people.all(member => member.activity(at) is :working | :off)
}

// The last minute in which somebody is asleep or on holiday.
fn last_obstacle(people: [Person], start: Minute, end: Minute) -> Minute? {
  claim match result {
    some(at) => start <= at < end and not all_reachable(people, at)
    none => can_attend(people, start, end)
  }

  for at in reverse start..end {
    if not all_reachable(people, at) { return at }
  }

  none
}

// The first time at which a call could start, and end by `until`.
pub fn first_possible(people: [Person], from: Minute, until: Minute, length: Int) -> Minute? {
  require length > 0

  claim if result is some(start) {
    from <= start <= until - length
      and start % step == 0
      and can_attend(people, start, start + length)
  }

  claim every start in from..(result else until - length + 1) {
    start % step != 0 or not can_attend(people, start, start + length)
  }

  var start = from.ceil_div(step) * step
  while start + length <= until {
    obstacle = last_obstacle(people, start, start + length) else return start
    start = (obstacle + 1).ceil_div(step) * step
  }

  none
}

// Names each person who is the only one that can't attend some call from `from` up to `before`.
pub fn could_sit_out(people: [Person], from: Minute, before: Minute, length: Int) -> List<Text> {
  var positions = Set<Size>()
  for start in from.ceil_div(step) * step..before by step {
    if sole_absentee(people, start, start + length) is some(index) { positions.add(index) }
  }

  positions.keys().sorted().map(index => people[index].name)
}

fn sole_absentee(people: [Person], start: Minute, end: Minute) -> Size? {
  var absentee: Size? = none
  for index in 0..people.size {
    if last_obstacle(people[index..index + 1], start, end) is none { continue }
    if absentee is not none { return none }
    absentee = index
  }

  absentee
}

// How a minute outside somebody's working hours sits against the nearest of them.
pub data Stretch { side: Side, minutes: Int where 0 <= it <= week }

fn stretch_from(span: Span, minute_of_week: Int) -> Stretch {
  until_start = (span.start - minute_of_week).floor_mod(week)
  since_end = (minute_of_week - (span.start + span.length - 1)).floor_mod(week)
  side = if until_start < since_end { Side.early } else { Side.late }
  Stretch { side, minutes: min(until_start, since_end) }
}

fn stretch(member: Person, at: Minute) -> Stretch {
  minute = member.local(at).minute_of_week()
  nearest = member.work.min_by(span => stretch_from(span, minute).minutes)
    else panic("the team file gives everyone working hours")
  stretch_from(nearest, minute)
}

// How far a call goes outside somebody's working hours, if it does at all.
pub fn furthest_stretch(member: Person, start: Minute, length: Int) -> Stretch? {
  var furthest: Stretch? = none
  for at in start..start + length {
    if member.is_working(at) { continue }
    current = stretch(member, at)
    if current.minutes > (furthest?.minutes else 0) { furthest = current }
  }

  furthest
}

// Being called outside work at all counts as much as another hour's distance from it, which favors
// calls that disturb fewer people.
const cost_of_disturbing = hour

// How awkward a call is for one person. Each minute counts by how far it is from their work.
pub fn awkwardness(member: Person, start: Minute, length: Int) -> Int {
  var total = 0
  for at in start..start + length {
    if not member.is_working(at) { total += cost_of_disturbing + stretch(member, at).minutes }
  }

  total
}

// `weights` says how heavily each person's awkwardness counts.
pub fn cost(people: [Person], weights: [Int], start: Minute, length: Int) -> Int {
  var total = 0
  for index, member in people { total += weights[index] * awkwardness(member, start, length) }
  total
}

// Of the calls that start from `from` up to `before`, returns the start of the least awkward.
pub fn least_awkward(
  people: [Person],
  weights: [Int],
  from: Minute,
  before: Minute,
  length: Int,
) -> Minute? {
  require length > 0 and before <= Int.max_value() - length

  // It never touches anyone's sleep or holiday.
  claim if result is some(chosen) {
    from <= chosen < before and chosen % step == 0 and can_attend(people, chosen, chosen + length)
  }

  // If any call is possible then one is suggested, and no other costs less.
  claim every other in from..before {
    if other % step == 0 and can_attend(people, other, other + length) {
      result is some(chosen)
        and cost(people, weights, chosen, length) <= cost(people, weights, other, length)
    }
  }

  var best: Minute? = none, best_cost = 0
  for start in from..before {
    invariant if best is some(chosen) { best_cost == cost(people, weights, chosen, length) }

    if start % step != 0 or last_obstacle(people, start, start + length) is not none { continue }
    start_cost = cost(people, weights, start, length)
    if best is none or start_cost < best_cost { (best, best_cost) = (start, start_cost) }
  }

  best
}
