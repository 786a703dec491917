// A time that some people have set aside to talk.
import unicode
import ./clocks { Minute, week }
import ./diary { Slot }
import ./person { Person }

// Each name is spelled as in its `person` line.
pub data Booking { slot: Slot, names: List<Text> }

// This booking, and then the same time in UTC in each of the following weeks.
pub fn Booking.weekly(self, times: Size) -> List<Booking> {
  claim result.size == times
  claim every nth, each in result {
    each.slot.start == @slot.start + nth * 7 * 24 * 60
      and each.slot.length == @slot.length
      and each.names == @names
  }

  // They're only checked against the file, so they mustn't overlap each other.
  claim every nth, each in result {
    every earlier in result[..nth] { earlier.slot.start + earlier.slot.length <= each.slot.start }
  }

  List.filled_by(times, nth => Booking {
    ..self,
    slot: Slot { ..@slot, start: @slot.start + nth * week },
  })
}

spec fn Booking.awaits(self, people: [Person], now: Minute) -> Bool {
  now < @slot.start + @slot.length and any member in people { @names.has(member.name) }
}

// The earliest unfinished booking of any of these people. Of those that tie, it's the first.
pub fn next(bookings: [Booking], people: [Person], now: Minute) -> Booking? {
  claim if result is some(found) { bookings.has(found) and found.awaits(people, now) }
  claim every other in bookings {
    if other.awaits(people, now) {
      result is some(found) and found.slot.start <= other.slot.start
    }
  }

  claim if result is some(found) {
    any index, each in bookings {
      each == found and every earlier in bookings[..index] {
        not earlier.awaits(people, now) or found.slot.start < earlier.slot.start
      }
    }
  }

  names = Set.of(people.map(member => member.name))
  var earliest: Booking? = none
  for each in bookings {
    if each.slot.end() <= now or (earliest is some(found) and found.slot.start <= each.slot.start) {
      continue
    }

    if each.names.any(name => names.has(name)) { earliest = each }
  }

  earliest
}

// Why somebody can't be at a call.
pub table Obstacle | label: Str {
  asleep           | "asleep"
  on_holiday       | "on holiday"
  booked           | "already booked"
}

// Whether a slot touches somebody's sleep, or else their holiday.
pub fn absence(member: Person, slot: Slot) -> Obstacle? {
  claim (result == :asleep) == any at in slot.start..slot.end() { member.activity(at) == :asleep }
  claim (result is none)
    == every at in slot.start..slot.end() { member.activity(at) is :working | :off }

  var found: Obstacle? = none
  for at in slot.start..slot.end() {
    match member.activity(at) {
      :asleep => return :asleep
      :on_holiday => found = :on_holiday
      :working | :off => {}
    }
  }

  found
}

// The same, or else whether it overlaps one of their bookings.
fn obstacle(member: Person, slot: Slot) -> Obstacle? {
  if absence(member, slot) is some(found) { return found }
  if any at in slot.start..slot.end() { member.is_booked(at) } { :booked } else { none }
}

pub data Clash { name: Text, obstacle: Obstacle }

// These people may come from a later version of the file, in which a name has another case.
spec fn Booking.includes(self, member: Person) -> Bool {
  any name in @names { unicode.name_key(name) == unicode.name_key(member.name) }
}

// No minute of it is in an attendee's sleep, holiday or other booking.
pub spec fn Booking.suits(self, people: [Person]) -> Bool {
  every member in people {
    if @includes(member) {
      every at in @slot.start..@slot.start + @slot.length {
        member.activity(at) is :working | :off and not member.is_booked(at)
      }
    }
  }
}

// The position of the first of these people who is named in it, and passes the test.
fn Booking.find_attendee(self, people: [Person], passes: fn(Person) -> Bool) -> Size? {
  claim if result is some(index) {
    index < people.size and @includes(people[index]) and passes(people[index])
  }

  claim every index in 0..(result else people.size) {
    not (@includes(people[index]) and passes(people[index]))
  }

  keys = @names.map(name => unicode.name_key(name))
  people.find_where(member => keys.has(unicode.name_key(member.name)) and passes(member))
}

// The first of these people who is named in it, and can't be there.
pub fn Booking.clash(self, people: [Person]) -> Clash? {
  claim (result is none) == @suits(people)

  member = people[try @find_attendee(people, each => obstacle(each, @slot) is not none)]
  obstacle(member, @slot).map(found => Clash { name: member.name, obstacle: found })
}

// Some minute of it is outside this attendee's working hours.
spec fn Booking.puts_out(self, member: Person) -> Bool {
  @includes(member)
    and any at in @slot.start..@slot.start + @slot.length { member.activity(at) != :working }
}

fn is_outside_hours(member: Person, slot: Slot) -> Bool {
  claim result == any at in slot.start..slot.start + slot.length { member.activity(at) != :working }

  any at in slot.start..slot.end() { not member.is_working(at) }
}

fn Booking.first_put_out(self, people: [Person]) -> Size? {
  claim if result is some(index) { index < people.size and @puts_out(people[index]) }
  claim every index in 0..(result else people.size) { not @puts_out(people[index]) }

  @find_attendee(people, member => is_outside_hours(member, @slot))
}

// A week of a series, counted from 1, that's outside somebody's working hours.
pub data Overtime { week: Int, name: Text }

// The earliest after the first week, and the first of these people in that week.
pub fn first_overtime(series: [Booking], people: [Person]) -> Overtime? {
  claim every nth in 1..series.size {
    every member in people {
      if series[nth].puts_out(member) { result is some(found) and found.week <= nth + 1 }
    }
  }

  claim if result is some(found) {
    2 <= found.week <= series.size and any index, member in people {
      member.name == found.name
        and series[found.week - 1].puts_out(member)
        and every earlier in people[..index] { not series[found.week - 1].puts_out(earlier) }
    }
  }

  for nth in 1..series.size {
    index = series[nth].first_put_out(people) else continue
    return Overtime { week: nth + 1, name: people[index].name }
  }

  none
}
