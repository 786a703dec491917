// A time that some people have set aside to talk.
import ./clocks { Minute }
import ./diary { Slot }
import ./person { Person }

// Each name is spelled as in its `person` line.
pub data Booking { slot: Slot, names: List<Text> }

spec fn Booking.awaits(self, people: [Person], now: Minute) -> Bool {
  now < @slot.start + @slot.length and any member in people { @names.has(member.name) }
}

// The earliest unfinished booking of any of these people. Of those that tie, it's the first.
pub fn next(bookings: [Booking], people: [Person], now: Minute) -> Booking? {
  claim if result is some(found) { bookings.has(found) and found.awaits(people, now) }
  claim every other in bookings {
    if other.awaits(people, now) {
      result is some(found) and found.slot.start <= other.slot.start
    }
  }

  names = Set.of(people.map(member => member.name))
  var earliest: Booking? = none
  for each in bookings {
    if each.slot.end() <= now or (earliest is some(found) and found.slot.start <= each.slot.start) {
      continue
    }

    if each.names.any(name => names.has(name)) { earliest = each }
  }

  earliest
}

// Why somebody can't be at a call.
pub table Absence | label: Str {
  asleep          | "asleep"
  on_holiday      | "on holiday"
}

// Whether a slot touches somebody's sleep, or else their holiday.
pub fn absence(member: Person, slot: Slot) -> Absence? {
  claim (result == :asleep) == any at in slot.start..slot.end() { member.activity(at) == :asleep }
  claim (result is none)
    == every at in slot.start..slot.end() { member.activity(at) is :working | :off }

  var found: Absence? = none
  for at in slot.start..slot.end() {
    match member.activity(at) {
      :asleep => return :asleep
      :on_holiday => found = :on_holiday
      :working | :off => {}
    }
  }

  found
}
