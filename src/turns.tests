import ./clocks { week }
import ./helpers { office_worker, utc }

fn with_turns(starts: [Minute?]) -> List<Person> {
  starts.map(at => Person {
    ..office_worker("UTC"),
    turns: if at is some(start) { [Turn { start, side: :late }] } else { [] },
  })
}

test "the two most recent calls count" {
  expect weights(with_turns([none, none]), end: 31) == [1, 1]
  expect weights(with_turns([10, 30, none, 20]), end: 31) == [1, 4, 1, 2]
  expect weights(with_turns([30, 30, 20]), end: 31) == [4, 4, 2]
  expect weights(with_turns([10, 30, none, 20]), end: 30) == [2, 1, 1, 4]
}

test "a call is taken by whoever it's hardest on" {
  people = ["Europe/Berlin", "Europe/Paris", "Europe/London"].map(name => office_worker(name))
  names = takers(people, utc("2027-01-06 18:00"), 60).map(taker => taker.name)
  expect names == ["Europe/Berlin", "Europe/Paris"]
  expect takers(people, utc("2027-01-06 12:00"), 60).is_empty()
}

test "two people take turns, week after week" {
  var pair = [office_worker("Europe/Berlin"), office_worker("America/Los_Angeles")]
  var history = List<Text>()
  for weeks in 0..5 {
    from = utc("2027-01-04 00:00") + weeks * week
    end = from + week
    calls = suggestion.possible_calls(pair, from, end, 60)
    start = suggestion.least_awkward(calls, weights(pair, end), took_last(pair, end))?.start
      else panic("they have time for a call")
    [taker] = takers(pair, start, 60) else panic("expected one taker")
    edit member = pair.first_where(each => each.name == taker.name) else panic("who?")
    member.turns.push(taker.turn)
    history.push(taker.turn.side.name)
  }

  expect history == ["early", "late", "early", "late", "early"]
}
