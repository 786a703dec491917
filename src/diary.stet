// The times for which one person is booked.
import ./clocks { Interval, Minute, day }

// The time that a booking or a suggested call takes.
pub data Slot { start: Minute where it <= Int.max_value() - day, length: Int where 1 <= it <= day }

// The first minute that's outside it.
pub fn Slot.end(self) -> Minute { @start + @length }

pub fn Slot.interval(self) -> Interval { Interval { start: @start, end: @end() } }

// Searches ask about every minute, and old bookings pile up, so the slots are kept in order.
pub type Diary { pub readonly slots: List<Slot> = [] }
  claim every index, slot in @slots {
    every earlier in @slots[..index] { earlier.start <= slot.start }
  }

pub fn Diary.new(slots: [Slot]) -> Diary {
  claim is_permutation(result.slots, slots)

  Diary { slots: slots.sorted_by(slot => slot.start) }
}

// The slots that could overlap the time from `start` up to `end`, and perhaps some that don't.
pub fn Diary.near(self, start: Minute, end: Minute) -> [Slot] {
  begun = @slots[..@slots.partition_point(slot => slot.start < end)]
  begun[begun.partition_point(slot => slot.start + day <= start)..]
}

pub fn Diary.covers(self, at: Minute) -> Bool {
  claim result == any slot in @slots { slot.start <= at < slot.start + slot.length }

  @near(at, at + 1).any(slot => at < slot.end())
}
