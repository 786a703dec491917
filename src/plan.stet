// Decides what to offer some people: their next shared window, or a call outside their hours.
import ./clocks { Minute, day, week }
import ./person { Person }
import ./suggestion { awkwardness, can_attend }
import ./turns
import ./window { Window, is_shared }

// How many minutes count as enough time together.
pub type Length = Int where 1 <= it <= day

// A year brings round every combination of yearly clock changes.
const year = 366 * day

// There may be both, if the window is a long way off.
pub data Plan {
  window: Window? = none,
  call: Window? = none,
  // If there's neither, the others could talk within a week without any one of these people.
  could_sit_out: List<Text> = [],
}

// The one to act on: a call is only suggested if it's sooner than any window.
pub fn Plan.next(self) -> Window? { @call else @window }

// The start of the call that would be suggested if no call had ever been recorded.
spec fn plain_start(people: [Person], now: Minute, length: Length, horizon: Int) -> Minute? {
  first = try suggestion.first_possible(people, now + 1, now + horizon, length)
  before = min(first + week, now + horizon - length + 1)
  suggestion.plain_call(suggestion.possible_calls(people, first, before, length))?.start
}

pub fn make(people: [Person], now: Minute, length: Length, horizon: Int = year) -> Plan {
  // Nobody is shown a window that isn't wholly in their working hours.
  claim if result.window is some(found) {
    now <= found.start
      and found.start + length <= found.end
      and is_shared(people, found.start, found.end)
  }

  // No window before the horizon is passed over.
  claim every start in now..(result.window?.start else now + horizon - length + 1) {
    people.is_empty() or not is_shared(people, start, start + length)
  }

  // Nobody is asked to take a call while they're asleep or on holiday.
  claim if result.call is some(call) {
    now < call.start
      and call.end == call.start + length
      and can_attend(people, call.start, call.end)
  }

  // Having taken the last call never makes anyone's next one worse than if nobody had taken one.
  claim if result.call is some(call) {
    plain_start(people, now, length, horizon) is some(plain) and every member in people {
      if turns.took_the_last_call(member, people) {
        awkwardness(member, call.start, length) <= awkwardness(member, plain, length)
      }
    }
  }

  if people.is_empty() { return Plan {} }
  until = now + horizon
  shared_time = window.next_window(people, now, until, length)

  // The present minute has already begun. After it, the search covers the first week in which a
  // call is possible at all, which may follow somebody's holiday.
  first = suggestion.first_possible(people, now + 1, until, length) else {
    if shared_time is not none or people.size == 1 { return Plan { window: shared_time } }
    return Plan { could_sit_out: suggestion.could_sit_out(people, now + 1, now + week, length) }
  }

  before = min(first + week, until - length + 1)
  if shared_time is some(found) and found.start < before { return Plan { window: shared_time } }

  calls = suggestion.possible_calls(people, first, before, length)
  start = suggestion.least_awkward(calls, turns.weights(people), turns.took_last(people))?.start
    else panic("a call is possible at `first`")
  Plan { window: shared_time, call: Window { start, end: start + length } }
}
