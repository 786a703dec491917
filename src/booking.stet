// A time that some people have set aside to talk.
import ./diary { Slot }

// Each name is spelled as in its `person` line.
pub data Booking { slot: Slot, names: List<Text> }
