// Keeps track of which offer the user can have seen. A key may have waited since before an edit or
// a new minute, and was then meant for the screen as it was.
import extra/term_ui as ui
import ./app { App, Choice }

type Seen =
  | present
  // The state without the changes that they may have missed, but with their keys since.
  | earlier(App)
  | unknown

// It's long enough to read a key that's waiting, and too short for anyone to read the screen.
const pause = 5ms

// A timer that's due runs before the keys that are waiting, so one pause doesn't show that there
// are none. Between two, the screen is drawn and any such keys are handled.
const pauses_to_catch_up = 2

pub type Sight {
  seen: Seen = :present,
  // How many pauses have ended since the last change or input.
  quiet_pauses: Int = 0,
  // It's part of the name of the pause's timer, so a new number starts a new pause.
  timer_number: Int = 0,
}

pub fn Sight.new() -> Sight { Sight {} }

// Whether this state's offer is sure to be the one that they saw, as changed by their own keys.
pub fn Sight.has_seen(self, state: App) -> Bool {
  match @seen {
    :present => true
    :earlier(before) => before.offer() == state.offer()
    :unknown => false
  }
}

pub fn Sight.is_behind(self) -> Bool { @seen is not :present }

// Call this before anything but the user's own keys changes the state.
pub fn Sight.fall_behind(edit self, state: App) {
  // After two changes, the screen may have shown either of two offers.
  if not @has_seen(state) { return @lose_track() }
  if @seen is :present { @seen = :earlier(state) }
  @start_waiting()
}

pub fn Sight.lose_track(edit self) {
  @seen = :unknown
  @start_waiting()
}

pub fn Sight.follow(edit self, choice: Choice) {
  if edit @seen is :earlier(before) { before.choose(choice) }
}

// Call this from the view whenever it shows the whole offer. That counts as seen once there has
// been no change or input for a moment.
pub fn Sight.catch_up(edit self) {
  if not @is_behind() { return }
  if ui.after("pause {@timer_number}", pause) { @end_pause() }
  ui.on_event(_ => {
    @start_waiting()
    false
  })
}

fn Sight.start_waiting(edit self) {
  @quiet_pauses = 0
  @timer_number += 1
}

fn Sight.end_pause(edit self) {
  @quiet_pauses += 1
  @timer_number += 1
  if @quiet_pauses == pauses_to_catch_up { @seen = :present }
}
