// Adds `call` lines to a team file's text and takes them back, leaving the rest as it was written.
import time
import zone
import ./clocks
import ./turns { Taker }

// `notation.turn` reads these.
pub fn line(taker: Taker) -> Text {
  start = clocks.moment_of(taker.turn.start)
  "call {time.date(start)} {zone.format("%H:%M", start)} UTC {taker.turn.side.name} for {taker.name}"
}

pub fn add(contents: Str, lines: [Text]) -> Text {
  // All that was in the file is still there.
  claim result.starts_with(contents)

  var added = if contents.ends_with("\n") { "" } else { "\n" }
  for each in lines { added += "{each}\n" }
  contents + added
}

// Removes the last copy of each line. Returns none if one of them has gone.
pub fn remove(contents: Str, lines: [Text]) -> Text? {
  var kept = contents.split('\n').list()
  for each in lines {
    _ = kept.remove(try kept.find_last_where(found => found.trim() == each))
  }

  kept.join("\n")
}
