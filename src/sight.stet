// Keeps track of which offer the user can have seen. A key may have waited since before an edit or
// a new minute, and was then meant for the screen as it was.
import ./app { App, Choice }

type Seen =
  | present
  // The state without the changes that they may have missed, but with their keys since.
  | earlier(App)
  | unknown

// Between one beat and the next, the screen is drawn and any keys that are waiting are handled.
const beats_to_catch_up = 2

pub type Sight {
  seen: Seen = :present,
  // How many beats there have been since the last change or key.
  quiet_beats: Int = 0,
  // It's new for each beat that's waited for, so that it can name a timer.
  pub readonly wait: Int = 0,
}

pub fn Sight.new() -> Sight { Sight {} }

// Whether this state's offer is sure to be the one that they saw, as changed by their own keys.
pub fn Sight.has_seen(self, state: App) -> Bool {
  match @seen {
    :present => true
    :earlier(before) => before.offer() == state.offer()
    :unknown => false
  }
}

pub fn Sight.is_behind(self) -> Bool { @seen is not :present }

// Call this before anything but the user's own keys changes the state.
pub fn Sight.fall_behind(edit self, state: App) {
  // After two changes, the screen may have shown either of two offers.
  if not @has_seen(state) { return @lose_track() }
  if @seen is :present { @seen = :earlier(state) }
  @start_waiting()
}

pub fn Sight.lose_track(edit self) {
  @seen = :unknown
  @start_waiting()
}

pub fn Sight.follow(edit self, choice: Choice) {
  if edit @seen is :earlier(before) { before.choose(choice) }
}

pub fn Sight.start_waiting(edit self) {
  @quiet_beats = 0
  @wait += 1
}

pub fn Sight.beat(edit self) {
  @quiet_beats += 1
  @wait += 1
  if @quiet_beats == beats_to_catch_up { @seen = :present }
}
