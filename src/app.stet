// What the user is looking at. This module knows nothing about the screen or the disk.
import ./clocks { Minute }
import ./team_file { Team }

pub type App {
  pub readonly team: Frozen<Team>,
  pub readonly now: Moment,
  // The position of the person that the keys act on.
  pub readonly cursor: Size = 0,
  // How many minutes past the present the strips are turned to.
  pub readonly ahead: Int = 0,
}
  claim @cursor < @team.people.size

pub fn App.new(take team: Team, now: Moment) -> App { App { team: Frozen.of(team), now } }

pub fn App.minute(self) -> Minute { clocks.minute_of(@now) }

pub fn App.set_time(edit self, now: Moment) { @now = now }

pub fn App.move_cursor(edit self, rows: Int) {
  @cursor = (@cursor + rows).clamp(0, @team.people.size - 1)
}

pub fn App.look_ahead(edit self, minutes: Int) { @ahead += minutes }

pub fn App.look_at_now(edit self) { @ahead = 0 }
