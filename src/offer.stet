// What `r` would book. The screen shows it, the sight compares it and the workspace saves it.
import ./booking { Booking }
import ./diary { Slot }
import ./person { Person }
import ./turns { Taker }

// Each number of weeks has a digit's key.
pub const most_weeks = 9

pub type Weeks = Int where 1 <= it <= most_weeks

// `r` is refused if any field has changed unseen, so a new detail of a booking belongs here.
pub data Offer {
  // It's none if the search found nothing.
  slot: Slot?,
  // The selected people, in the order of the file.
  names: List<Text>,
  weeks: Weeks,
  is_suggested_call: Bool,
}

pub fn Offer.has_enough_people(self) -> Bool { @names.size >= 2 }

// Why `r` books nothing, without even looking at the file.
pub table Refusal | notice: Str {
  cut             | "Not booked: the screen is too short to show the offer."
  unseen          | "Not booked: the offer has just changed. Check it, and press r again."
  too_few         | "Select two or more people to book a call."
  no_slot         | "There's no offer to book."
}

// `is_cut` says that some of its line is off the screen.
pub fn Offer.refusal(self, is_cut: Bool, is_seen: Bool) -> Refusal? {
  if is_cut { return :cut }
  if not is_seen { return :unseen }
  if not @has_enough_people() { return :too_few }
  if @slot is none { :no_slot } else { none }
}

// Its booking in each week.
pub fn Offer.series(self) -> List<Booking> {
  slot = @slot else return []
  Booking { slot, names: @names }.weekly(@weeks)
}

// Whose turn it would be. That follows from these people's hours, and isn't something that the user
// chooses, so an edit that only changes this doesn't make it another offer.
pub fn Offer.takers(self, people: [Person]) -> List<Taker> {
  if @is_suggested_call and @slot is some(slot) {
    turns.takers(people, slot.start, slot.length)
  } else {
    []
  }
}
