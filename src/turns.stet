// Takes turns at early and late calls. Only the calls that start before `end` count as turns.
import ./clocks { Minute }
import ./person { Person, Turn }
import ./suggestion

// When the most recent turn of any of these people is, leaving out `except`.
pub fn latest(people: [Person], end: Minute, except: Minute? = none) -> Minute? {
  people.filter_map(member => member.last_turn_before(end)).filter(start => start != except).max()
}

// When the soonest call that any of these people has agreed to starts, however far off that is.
pub fn next_agreed(people: [Person], now: Minute) -> Minute? {
  claim if result is some(next) {
    now < next and any member in people {
      any turn in member.turns { turn.start == next }
    }
  }

  claim every member in people {
    every turn in member.turns {
      if now < turn.start { result is some(next) and next <= turn.start }
    }
  }

  people
    .filter_map(member => member.turns.map(turn => turn.start).filter(start => now < start).min())
    .min()
}

// Nobody has a more recent turn than theirs, though others may have shared it.
pub spec fn took_the_last_call(member: Person, people: [Person], end: Minute) -> Bool {
  member.last_turn_before(end) is some(own) and every other in people {
    if other.last_turn_before(end) is some(theirs) { theirs <= own }
  }
}

// Whether each person took the last early or late call.
pub fn took_last(people: [Person], end: Minute) -> List<Bool> {
  claim result.size == people.size
  claim every index, member in people { result[index] == took_the_last_call(member, people, end) }

  last = latest(people, end)
  people.map(member => member.last_turn_before(end) is some(start) and start == last)
}

// Only those who took the last call have a more recent one than theirs. They may have several.
spec fn took_the_call_before(member: Person, people: [Person], end: Minute) -> Bool {
  member.last_turn_before(end) is some(own)
    and not took_the_last_call(member, people, end)
    and every other in people {
      if other.last_turn_before(end) is some(theirs) and theirs > own {
        took_the_last_call(other, people, end)
      }
    }
}

pub spec fn weight_of(member: Person, people: [Person], end: Minute) -> Int {
  if took_the_last_call(member, people, end) { return 4 }
  if took_the_call_before(member, people, end) { 2 } else { 1 }
}

// How heavily each person's awkwardness counts: four times for whoever took the last early or late
// call, and twice for whoever else took one most recently, so that the turn goes round a larger
// group.
pub fn weights(people: [Person], end: Minute) -> List<Int> {
  claim result.size == people.size
  claim every index, member in people { result[index] == weight_of(member, people, end) }

  last = latest(people, end)
  previous = latest(people, end, except: last)
  people.map(member => match member.last_turn_before(end) {
    some(start) if start == last => 4
    some(start) if start == previous => 2
    else => 1
  })
}

pub data Taker { name: Text, turn: Turn }

pub fn Taker.is_recorded(self, people: [Person]) -> Bool {
  people.any(member => member.name == @name and member.turn_at(@turn.start) == @turn)
}

spec fn is_hardest_on(member: Person, people: [Person], start: Minute, length: Int) -> Bool {
  every other in people {
    suggestion.awkwardness(other, start, length) <= suggestion.awkwardness(member, start, length)
  }
}

// A call is taken by whoever it's hardest on.
pub fn takers(people: [Person], start: Minute, length: Int) -> List<Taker> {
  // Nobody else gets the credit, and it's early or late as their furthest minute from work is.
  claim every taker in result {
    taker.turn.start == start and any member in people {
      member.name == taker.name
        and is_hardest_on(member, people, start, length)
        and suggestion.furthest_from_work(member, start, length)?.side == taker.turn.side
    }
  }

  // All those who tie get it, if it goes outside their working hours.
  claim every member in people {
    if is_hardest_on(member, people, start, length)
        and suggestion.furthest_from_work(member, start, length) is not none {
      any taker in result { taker.name == member.name }
    }
  }

  worst = people.map(member => suggestion.awkwardness(member, start, length)).max()
  people.filter_map(member => {
    if suggestion.awkwardness(member, start, length) != worst { return none }
    furthest = try suggestion.furthest_from_work(member, start, length)
    Taker { name: member.name, turn: Turn { start, side: furthest.side } }
  })
}
