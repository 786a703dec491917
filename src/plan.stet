// Decides what to offer some people: their next shared window, or a call outside their hours.
import ./clocks { Interval, Minute, day, quarter_hour, week }
import ./diary { Slot }
import ./person { Person }
import ./suggestion { Call, awkwardness, can_attend }
import ./turns
import ./window { is_shared }

// How many minutes count as enough time together.
pub type Length = Int where 1 <= it <= day

// A year brings round every combination of yearly clock changes.
const year = 366 * day

// There may be both, if the window is a long way off.
pub data Plan {
  window: Interval? = none,
  call: Slot? = none,
  // If there's neither, the others could talk within a week without any one of these people.
  could_sit_out: List<Text> = [],
}

// The one to act on: a call is only suggested if it's sooner than any window.
pub fn Plan.next(self) -> Interval? { @call.map(call => call.interval()) else @window }

// The time to book, given the minute and the length that the plan was made for.
pub fn Plan.offer(self, now: Minute, length: Length) -> Slot? {
  claim (result is none) == (@call is none and @window is none)
  claim if @call is some(call) { result == call }
  claim if @call is none and result is some(slot) { slot.length == length }

  // A window that's open is offered from its first quarter of an hour, if that fits.
  claim if @call is none and @window is some(found) and result is some(slot) {
    quarter = now + (-now).floor_mod(15)
    slot.start
      == if found.start == now and quarter + length <= found.end { quarter } else { found.start }
  }

  if @call is some(call) { return call }
  found = try @window
  quarter = now.ceil_div(quarter_hour) * quarter_hour
  fits_quarter = found.start == now and quarter + length <= found.end
  Slot { start: if fits_quarter { quarter } else { found.start }, length }
}

// Each of their bookings is over by `start`, or doesn't begin before `end`.
pub spec fn avoids_bookings(people: [Person], start: Int, end: Int) -> Bool {
  every member in people {
    every slot in member.diary.slots { slot.start + slot.length <= start or end <= slot.start }
  }
}

// A booking that overlapped would have either its own first minute in there, or `start`.
proof fn unbooked_minutes(people: [Person], start: Minute, end: Minute) {
  require start < end and (is_shared(people, start, end) or can_attend(people, start, end))

  claim avoids_bookings(people, start, end)

  prove every member in people {
    every slot in member.diary.slots { slot.start + slot.length <= start or end <= slot.start }
  } by {
    spec at = max(start, slot.start)
    prove if at < end and is_shared(people, start, end) { window.all_free(people, at) }
    prove if at < end and can_attend(people, start, end) { suggestion.all_reachable(people, at) }
  }
}

// Every call that's possible within a week of the first that is, with each person's score.
spec fn first_week_of_calls(
  people: [Person],
  from: Minute,
  until: Minute,
  length: Length,
) -> [Call] {
  first = suggestion.first_possible(people, from, until, length) else return []
  suggestion.possible_calls(people, first, min(first + week, until - length + 1), length)
}

// The start of the call that would be suggested if no call had ever been recorded.
spec fn plain_start(people: [Person], from: Minute, until: Minute, length: Length) -> Minute? {
  suggestion.plain_call(first_week_of_calls(people, from, until, length))?.start
}

// Whether nobody who took the last call before `end` scores more than they do in the plain call.
spec fn keeps_promise(people: [Person], end: Minute, call: Call, plain: Call) -> Bool {
  every index, member in people {
    if turns.took_the_last_call(member, people, end) { call.scores[index] <= plain.scores[index] }
  }
}

spec fn total(people: [Person], end: Minute, call: Call) -> Int {
  range_list(0, people.size)
    .sum(index => turns.weight_of(people[index], people, end) * call.scores[index])
}

// No call that keeps the promise has a lower total, or the same total and an earlier start.
spec fn is_least_awkward(people: [Person], end: Minute, calls: [Call], start: Minute) -> Bool {
  suggestion.plain_call(calls) is some(plain) and any chosen in calls {
    chosen.start == start and keeps_promise(people, end, chosen, plain) and every other in calls {
      if keeps_promise(people, end, other, plain) {
        (total(people, end, chosen), chosen.start) <= (total(people, end, other), other.start)
      }
    }
  }
}

// Returns the start of the one to suggest, considering the turns that start before `end`.
fn choose(people: [Person], end: Minute, calls: [Call]) -> Minute? {
  require every call in calls { call.scores.size == people.size }

  claim match result {
    some(start) => is_least_awkward(people, end, calls, start)
    none => calls.is_empty()
  }

  claim if every member in people { member.last_turn_before(end) is none } {
    result == suggestion.plain_call(calls)?.start
  }

  weights = turns.weights(people, end)
  prove every call in calls { total(people, end, call) == call.weighted_total(weights) }
  prove if every member in people { member.last_turn_before(end) is none } {
    every call in calls { call.weighted_total(weights) == call.scores.sum() }
  }

  suggestion.least_awkward(calls, weights, turns.took_last(people, end))?.start
}

// A call can't start in a minute that has begun. `now` hasn't, if it's a time that the user has
// stepped on to.
pub fn make(
  people: [Person],
  now: Minute,
  length: Length,
  horizon: Int = year,
  has_begun: Bool = true,
) -> Plan {
  spec soonest = if has_begun { now + 1 } else { now }

  // Nobody is shown a window that isn't wholly in their working hours.
  claim if result.window is some(found) {
    now <= found.start
      and found.start + length <= found.end
      and is_shared(people, found.start, found.end)
  }

  // It lasts until somebody stops working or is booked, so the countdown to its end isn't cut
  // short.
  claim if result.window is some(found) {
    found.end == now + horizon or not window.all_free(people, found.end)
  }

  // No window before the horizon is passed over.
  claim every start in now..(result.window?.start else now + horizon - length + 1) {
    people.is_empty() or not is_shared(people, start, start + length)
  }

  // Nobody is asked to take a call while they're asleep, on holiday or booked.
  claim if result.call is some(call) {
    soonest <= call.start
      and call.length == length
      and can_attend(people, call.start, call.start + length)
  }

  // Neither of them overlaps anyone's booking.
  claim if result.window is some(found) { avoids_bookings(people, found.start, found.end) } by {
    if result.window is some(found) { unbooked_minutes(people, found.start, found.end) }
  }

  claim if result.call is some(call) { avoids_bookings(people, call.start, call.start + length) }

  // It takes two to talk, even once somebody has sat out.
  claim if result.call is not none { people.size >= 2 }
  claim if not result.could_sit_out.is_empty() { people.size >= 3 }

  // The week that's searched starts here, and recorded calls count if they start before it ends.
  spec earliest = suggestion.first_possible(people, soonest, now + horizon, length)

  // Having taken the last call never makes anyone's next one worse than if nobody had taken one.
  claim if result.call is some(call) {
    earliest is some(opening)
      and plain_start(people, soonest, now + horizon, length) is some(plain)
      and every member in people {
        if turns.took_the_last_call(member, people, opening + week) {
          awkwardness(member, call.start, length) <= awkwardness(member, plain, length)
        }
      }
  }

  // The plain call really is what they get if nobody has taken one that counts.
  claim if result.call is some(call) and earliest is some(opening) {
    if every member in people { member.last_turn_before(opening + week) is none } {
      call.start == plain_start(people, soonest, now + horizon, length)
    }
  }

  // A call is suggested just when one is possible, and there's no window in that first week.
  claim (result.call is not none)
    == (people.size >= 2
      and earliest is some(opening)
      and not (result.window is some(found) and found.start < opening + week))

  // So people who could start a call on a quarter of an hour are never left with nothing.
  claim every start in soonest..=now + horizon - length {
    if people.size >= 2 and start % 15 == 0 and can_attend(people, start, start + length) {
      result.window is not none or result.call is not none
    }
  }

  // Nobody is asked to give up their own time if a shared window would come as soon.
  claim if result.call is some(call) {
    every start in now..=call.start { not is_shared(people, start, start + length) }
  }

  // The call is on a quarter of an hour in that week, so this search counts it once it's recorded.
  claim if result.call is some(call) {
    earliest is some(opening) and call.start % 15 == 0 and call.start < opening + week
  }

  // It's the least awkward of that week's possible calls.
  claim if result.call is some(call) {
    earliest is some(opening)
      and is_least_awkward(
        people,
        opening + week,
        first_week_of_calls(people, soonest, now + horizon, length),
        call.start,
      )
  }

  // If a group is offered nothing, it's told just who alone stands in the way of a call this week.
  claim if result.window is none and result.call is none and people.size >= 3 {
    result.could_sit_out == suggestion.could_sit_out(people, soonest, now + week, length)
  } else {
    result.could_sit_out.is_empty()
  }

  if people.is_empty() { return Plan {} }
  until = now + horizon
  shared_time = window.next_window(people, now, until, length)
  if people.size == 1 { return Plan { window: shared_time } }

  // The search covers the first week in which a call is possible at all, which may follow
  // somebody's holiday.
  from = if has_begun { now + 1 } else { now }
  first = suggestion.first_possible(people, from, until, length) else {
    if shared_time is not none or people.size == 2 { return Plan { window: shared_time } }
    return Plan { could_sit_out: suggestion.could_sit_out(people, from, now + week, length) }
  }

  before = min(first + week, until - length + 1)
  if shared_time is some(found) and found.start < before { return Plan { window: shared_time } }

  calls = suggestion.possible_calls(people, first, before, length)
  prove not calls.is_empty()  // Claims say nothing of a call that panics, so rule that one out.
  start = choose(people, first + week, calls) else panic("a call is possible at `first`")
  Plan { window: shared_time, call: Slot { start, length } }
}

// An offer never starts before the minute that's searched from, or overlaps anyone's booking. It
// has the length that was asked for, and is within the window or the call.
pub proof fn offers_are_free(
  people: [Person],
  now: Minute,
  length: Length,
  horizon: Int,
  has_begun: Bool,
) {
  spec found = make(people, now, length, horizon, has_begun)
  claim if found.offer(now, length) is some(slot) {
    now <= slot.start
      and slot.length == length
      and avoids_bookings(people, slot.start, slot.start + length)
      and found.next() is some(whole)
      and whole.start <= slot.start
      and slot.start + length <= whole.end
  }
}

// Whether each person's calls that start before `end` are all in `others` too.
spec fn keeps_calls(people: [Person], others: [Person], end: Int) -> Bool {
  others.size == people.size and every index, member in people {
    every turn in member.turns { turn.start >= end or others[index].turns.has(turn) }
  }
}

// Adding, moving or deleting recorded calls from `end` on never changes which call is chosen.
pub proof fn later_calls_are_ignored(
  people: [Person],
  others: [Person],
  end: Minute,
  calls: [Call],
) {
  require keeps_calls(people, others, end) and keeps_calls(others, people, end)
  require every call in calls { call.scores.size == people.size }

  claim choose(people, end, calls) == choose(others, end, calls)

  same_turns(people, others, end)
}

proof fn same_turns(people: [Person], others: [Person], end: Minute) {
  require keeps_calls(people, others, end) and keeps_calls(others, people, end)

  claim every index, member in people {
    turns.took_the_last_call(member, people, end)
        == turns.took_the_last_call(others[index], others, end)
      and turns.weight_of(member, people, end) == turns.weight_of(others[index], others, end)
  }

  prove every index, member in people {
    member.last_turn_before(end) == others[index].last_turn_before(end)
  }

  prove every index, member in people {
    turns.took_the_last_call(member, people, end)
      == turns.took_the_last_call(others[index], others, end)
  }
}
