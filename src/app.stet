// What the user is looking at. This module knows nothing about the screen or the disk.

pub type App { pub readonly now: Moment }

pub fn App.new(now: Moment) -> App { App { now } }

pub fn App.set_time(edit self, now: Moment) { @now = now }
