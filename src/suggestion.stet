// Finds the least awkward time for a call between people who share no working hours. Calls start on
// a quarter of an hour.
import ./clocks { Minute, hour, quarter_hour, week }
import ./person { Person, Side, Span }

pub spec fn can_attend(people: [Person], start: Int, end: Int) -> Bool {
  every at in start..end { all_reachable(people, at) }
}

pub fn all_reachable(people: [Person], at: Minute) -> Bool {
  claim result == every member in people {
    member.activity(at) != :asleep
      and member.activity(at) != :on_holiday
      and not member.is_booked(at)
  }

  people.all(member => member.activity(at) is :working | :off)
    and not people.any(member => member.is_booked(at))
}

// The last minute in which somebody is asleep, on holiday or booked.
fn last_obstacle(people: [Person], start: Minute, end: Minute) -> Minute? {
  claim match result {
    some(at) => start <= at < end and not all_reachable(people, at)
    none => can_attend(people, start, end)
  }

  for at in reverse start..end {
    if not all_reachable(people, at) { return at }
  }

  none
}

// The first time at which a call could start, and end by `until`.
pub fn first_possible(people: [Person], from: Minute, until: Minute, length: Int) -> Minute? {
  require length > 0

  claim if result is some(start) {
    from <= start <= until - length
      and start % quarter_hour == 0
      and can_attend(people, start, start + length)
  }

  claim every start in from..(result else until - length + 1) {
    start % quarter_hour != 0 or not can_attend(people, start, start + length)
  }

  var start = from.ceil_div(quarter_hour) * quarter_hour
  while start + length <= until {
    obstacle = last_obstacle(people, start, start + length) else return start
    start = (obstacle + 1).ceil_div(quarter_hour) * quarter_hour
  }

  none
}

spec fn is_absent(people: [Person], index: Int, start: Int, end: Int) -> Bool {
  0 <= index < people.size and not can_attend(people[index..index + 1], start, end)
}

// Whether everyone could attend, apart from the person at this position, who couldn't.
spec fn is_sole_absentee(people: [Person], absentee: Int, start: Int, end: Int) -> Bool {
  is_absent(people, absentee, start, end) and every index in 0..people.size {
    index == absentee or not is_absent(people, index, start, end)
  }
}

// Whether that's so of some call from `from` up to `before`.
pub spec fn is_in_the_way(people: [Person], at: Int, from: Int, before: Int, length: Int) -> Bool {
  any start in from..before {
    start % quarter_hour == 0 and is_sole_absentee(people, at, start, start + length)
  }
}

// Names each person who is the only one that can't attend some call from `from` up to `before`.
pub fn could_sit_out(people: [Person], from: Minute, before: Minute, length: Int) -> List<Text> {
  require length > 0 and before <= Int.max_value() - length

  claim every name in result {
    any index, member in people {
      member.name == name and is_in_the_way(people, index, from, before, length)
    }
  }

  claim every index, member in people {
    if is_in_the_way(people, index, from, before, length) { result.has(member.name) }
  }

  var is_named = List.filled(people.size, false)
  for start in from..before {
    invariant every index in 0..people.size {
      is_named[index] == is_in_the_way(people, index, from, start, length)
    }

    if start % quarter_hour != 0 { continue }
    if sole_absentee(people, start, start + length) is some(index) { is_named[index] = true }
  }

  var names = List<Text>()
  for index, member in people {
    if is_named[index] { names.push(member.name) }
  }

  names
}

fn sole_absentee(people: [Person], start: Minute, end: Minute) -> Size? {
  claim match result {
    some(index) => is_sole_absentee(people, index, start, end)
    none => every index in 0..people.size { not is_sole_absentee(people, index, start, end) }
  }

  var absentee: Size? = none
  for index in 0..people.size {
    invariant if absentee is some(found) { found < index }
    invariant every other in 0..index {
      is_absent(people, other, start, end) == (absentee == other)
    }

    if last_obstacle(people[index..index + 1], start, end) is none { continue }
    prove if absentee is some(found) { is_absent(people, found, start, end) }
    if absentee is not none { return none }
    absentee = index
  }

  absentee
}

// How a minute outside somebody's working hours sits against the nearest of them.
pub data Distance { side: Side, minutes: Int where 0 <= it <= week }

// The nearest comes first, and then a late one before an early one.
fn Distance.rank(self) -> (Int, Bool) { (@minutes, @side == :early) }

fn distance_from(span: Span, minute_of_week: Int) -> Distance {
  until_start = (span.start - minute_of_week).floor_mod(week)
  since_end = (minute_of_week - (span.start + span.length - 1)).floor_mod(week)
  side = if until_start < since_end { Side.early } else { Side.late }
  Distance { side, minutes: min(until_start, since_end) }
}

// Whether their working week has this minute, which may be in the week before or after.
spec fn has_work_at(member: Person, minute_of_week: Int) -> Bool {
  any span in member.work { (minute_of_week - span.start).floor_mod(week) < span.length }
}

fn distance_from_work(member: Person, at: Minute) -> Distance {
  // Their work starts in that many minutes, or ended that many ago, and none is nearer.
  spec now = member.local(at).minute_of_week()
  claim if not has_work_at(member, now) {
    away = result.minutes
    has_work_at(member, if result.side == :early { now + away } else { now - away })
      and every nearer in now - away + 1..now + away { not has_work_at(member, nearer) }
  }

  // Exactly halfway through a break is late, so there's only ever one right answer.
  claim if not has_work_at(member, now) and result.side == :early {
    not has_work_at(member, now - result.minutes)
  }

  minute = member.local(at).minute_of_week()
  nearest = member.work.min_by(span => distance_from(span, minute).rank())
    else panic("the team file gives everyone working hours")
  distance_from(nearest, minute)
}

// How far a call goes outside somebody's working hours, if it does at all.
pub fn furthest_from_work(member: Person, start: Minute, length: Int) -> Distance? {
  claim every at in start..start + length {
    member.is_working(at) or distance_from_work(member, at).minutes <= (result?.minutes else 0)
  }

  claim if result is some(found) {
    any at in start..start + length {
      not member.is_working(at) and distance_from_work(member, at) == found
    }
  }

  // Any of their time off counts, however near it is to their work.
  claim every at in start..start + length {
    if member.activity(at) == :off { result is not none }
  }

  var furthest: Distance? = none
  for at in start..start + length {
    if member.is_working(at) { continue }
    current = distance_from_work(member, at)
    if current.minutes > (furthest?.minutes else 0) { furthest = current }
  }

  furthest
}

// Being called outside work at all counts as much as another hour's distance from it, which favors
// calls that disturb fewer people.
const cost_of_disturbing = hour

// How awkward a call is for one person. Each minute counts by how far it is from their work.
pub fn awkwardness(member: Person, start: Minute, length: Int) -> Int {
  claim if length >= 0 {
    minutes = List.filled_by(length, nth => {
      if member.is_working(start + nth) {
        0
      } else {
        60 + distance_from_work(member, start + nth).minutes
      }
    })

    result == minutes.sum()
  }

  var total = 0
  for at in start..start + length {
    if not member.is_working(at) {
      total += cost_of_disturbing + distance_from_work(member, at).minutes
    }
  }

  total
}

// Turns change neither which calls are possible nor how they score, so the plain call ignores them.
pub proof fn turns_are_ignored(member: Person, turns: List<person.Turn>, at: Minute, length: Size) {
  spec other = Person { ..member, turns }
  claim other.activity(at) == member.activity(at)
  claim awkwardness(other, at, length) == awkwardness(member, at, length)
}

// A time for a call, and how awkward it is for each person.
pub data Call { start: Minute, scores: List<Int> }

// Lists the calls that start from `from` up to `before`, and that everyone can attend.
pub fn possible_calls(people: [Person], from: Minute, before: Minute, length: Int) -> List<Call> {
  require length > 0 and before <= Int.max_value() - length

  // None of them touches anyone's sleep, holiday or booking.
  claim every call in result {
    from <= call.start < before
      and call.start % quarter_hour == 0
      and can_attend(people, call.start, call.start + length)
  }

  claim every call in result {
    call.scores.size == people.size and every index, member in people {
      call.scores[index] == awkwardness(member, call.start, length)
    }
  }

  // None is left out.
  claim every start in from..before {
    if start % quarter_hour == 0 and can_attend(people, start, start + length) {
      any call in result { call.start == start }
    }
  }

  var calls = List<Call>()
  for start in from..before {
    if start % quarter_hour != 0 or last_obstacle(people, start, start + length) is not none {
      continue
    }

    calls.push(Call { start, scores: people.map(member => awkwardness(member, start, length)) })
  }

  calls
}

// Calls are ranked by their total score, and then by how early they are. The lowest wins.
fn Call.plain_rank(self) -> (Int, Minute) { (@scores.sum(), @start) }

// `weights` says how heavily each person's score counts.
pub spec fn Call.weighted_total(self, weights: [Int]) -> Int {
  range_list(0, @scores.size).sum(index => (weights.get(index) else 0) * @scores[index])
}

fn Call.weighted_rank(self, weights: [Int]) -> (Int, Minute) {
  claim result.0 == @weighted_total(weights) and result.1 == @start

  var total = 0
  for index, score in @scores { total += weights[index] * score }
  (total, @start)
}

// The one to suggest if no call had ever been recorded.
pub fn plain_call(calls: [Call]) -> Call? {
  claim match result {
    some(plain) => calls.has(plain)
      and every other in calls { plain.plain_rank() <= other.plain_rank() }
    none => calls.is_empty()
  }

  calls.min_by(call => call.plain_rank())
}

// Whether it's no more awkward than `plain` for anyone who took the last call.
fn Call.spares(self, took_last: [Bool], plain: Call) -> Bool {
  every index, score in @scores { not took_last[index] or score <= plain.scores[index] }
}

// Chooses the call to suggest. Weights alone wouldn't protect somebody who took the last call,
// since the lowest total may favor another person who counts for more too.
pub fn least_awkward(calls: [Call], weights: [Int], took_last: [Bool]) -> Call? {
  require every call in calls { call.scores.size == weights.size == took_last.size }

  // If any call is possible then one is suggested. It spares those who took the last call, and is
  // the best of those that do.
  claim match (result, plain_call(calls)) {
    (some(chosen), some(plain)) => calls.has(chosen)
      and chosen.spares(took_last, plain)
      and every other in calls {
        if other.spares(took_last, plain) {
          (chosen.weighted_total(weights), chosen.start)
            <= (other.weighted_total(weights), other.start)
        }
      }
    else => result is none and calls.is_empty()
  }

  plain = try plain_call(calls)
  prove plain.spares(took_last, plain)  // So the filter always leaves one.
  calls.filter(call => call.spares(took_last, plain)).min_by(call => call.weighted_rank(weights))
}
