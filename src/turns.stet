// Takes turns at early and late calls.
import ./clocks { Minute }
import ./person { Person, Turn }
import ./suggestion

// When the most recent early or late call of any of these people is, leaving out `except`.
pub fn latest(people: [Person], except: Minute? = none) -> Minute? {
  people.filter_map(member => member.last_turn?.start).filter(start => start != except).max()
}

// Nobody has a more recent early or late call than theirs, though others may have shared it.
pub spec fn took_the_last_call(member: Person, people: [Person]) -> Bool {
  member.last_turn is some(own) and every other in people {
    if other.last_turn is some(theirs) { theirs.start <= own.start }
  }
}

// Whether each person took the last early or late call.
pub fn took_last(people: [Person]) -> List<Bool> {
  claim result.size == people.size
  claim every index, member in people { result[index] == took_the_last_call(member, people) }

  last = latest(people)
  people.map(member => member.last_turn is some(turn) and turn.start == last)
}

// Only those who took the last call have a more recent one than theirs. They may have several.
spec fn took_the_call_before(member: Person, people: [Person]) -> Bool {
  member.last_turn is some(own)
    and not took_the_last_call(member, people)
    and every other in people {
      if other.last_turn is some(theirs) and theirs.start > own.start {
        took_the_last_call(other, people)
      }
    }
}

pub spec fn weight_of(member: Person, people: [Person]) -> Int {
  if took_the_last_call(member, people) { return 4 }
  if took_the_call_before(member, people) { 2 } else { 1 }
}

// How heavily each person's awkwardness counts: four times for whoever took the last early or late
// call, and twice for whoever else took one most recently, so that the turn goes round a larger
// group.
pub fn weights(people: [Person]) -> List<Int> {
  claim result.size == people.size
  claim every index, member in people { result[index] == weight_of(member, people) }

  last = latest(people)
  previous = latest(people, except: last)
  people.map(member => match member.last_turn {
    some(turn) if turn.start == last => 4
    some(turn) if turn.start == previous => 2
    else => 1
  })
}

pub data Taker { name: Text, turn: Turn }

spec fn is_hardest_on(member: Person, people: [Person], start: Minute, length: Int) -> Bool {
  every other in people {
    suggestion.awkwardness(other, start, length) <= suggestion.awkwardness(member, start, length)
  }
}

// A call is taken by whoever it's hardest on.
pub fn takers(people: [Person], start: Minute, length: Int) -> List<Taker> {
  // Nobody else gets the credit, and it's early or late as their furthest minute from work is.
  claim every taker in result {
    taker.turn.start == start and any member in people {
      member.name == taker.name
        and is_hardest_on(member, people, start, length)
        and suggestion.furthest_stretch(member, start, length)?.side == taker.turn.side
    }
  }

  // All those who tie get it, if it goes outside their working hours.
  claim every member in people {
    if is_hardest_on(member, people, start, length)
        and suggestion.furthest_stretch(member, start, length) is not none {
      any taker in result { taker.name == member.name }
    }
  }

  worst = people.map(member => suggestion.awkwardness(member, start, length)).max()
  people.filter_map(member => {
    if suggestion.awkwardness(member, start, length) != worst { return none }
    furthest = try suggestion.furthest_stretch(member, start, length)
    Taker { name: member.name, turn: Turn { start, side: furthest.side } }
  })
}
