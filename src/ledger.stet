// Adds `booking` and `call` lines to a team file's text and takes them back, leaving the rest as it
// was written.
import time
import zone
import ./booking { Booking }
import ./clocks { Minute }
import ./turns { Taker }

// `notation.turn` reads these.
pub fn call_line(taker: Taker) -> Text {
  "call {utc_text(taker.turn.start)} {taker.turn.side.name} for {taker.name}"
}

// `notation.booking` reads these.
pub fn booking_line(wanted: Booking) -> Text {
  names = wanted.names.map(name => name.replace(",", ",,")).join(", ")
  "booking {utc_text(wanted.slot.start)} {wanted.slot.length} minutes with {names}"
}

fn utc_text(at: Minute) -> Text {
  moment = clocks.moment_of(at)
  "{time.date(moment)} {zone.format("%H:%M", moment)} UTC"
}

spec fn first_ending(contents: [u8]) -> [u8] {
  if contents.find('\n') is some(at) and at > 0 and contents[at - 1] == '\r' {
    "\r\n"
  } else {
    "\n"
  }
}

// All that was in the file is still there, and then come just these lines, each on its own row.
// Every new ending is like the first line's, and a last line's lone CR is the start of one.
spec fn only_adds(before: [u8], after: [u8], lines: [Text]) -> Bool {
  ending = first_ending(before)
  closing = if before.ends_with("\n") { "" } else if before.ends_with("\r") { "\n" } else { ending }
  after == before + closing + lines.flat_map(each => each + ending)
}

fn add(contents: Str, lines: [Text]) -> Text {
  claim result.starts_with(contents)
  claim only_adds(contents, result, lines)

  (first_line, rest) = contents.cut('\n')
  ending = if rest is not none and first_line.ends_with("\r") { "\r\n" } else { "\n" }
  var added = ""
  if not contents.ends_with("\n") {
    added += if contents.ends_with("\r") { "\n" } else { ending }
  }

  for each in lines { added += "{each}{ending}" }
  contents + added
}

// The rows of a file that aren't one of these lines, with their own spacing and line endings.
spec fn others(rows: [[u8]], lines: [Text]) -> [[u8]] {
  rows.filter(row => not any each in lines { row.trim() == each })
}

spec fn copies(rows: [[u8]], wanted: [u8]) -> Int { rows.count(row => row.trim() == wanted) }

// A line ending belongs to the row before it. So if the file stops at the end of one of these
// lines, an empty row stands after that, and keeps the ending of the row above.
spec fn rows_of(contents: [u8], lines: [Text]) -> [[u8]] {
  rows = contents.parts('\n')
  if any each in lines { rows[rows.size - 1].trim() == each } { rows + [""] } else { rows }
}

// One copy of each line has gone, and every other row is still there, in the same order.
spec fn only_removes(before: [u8], after: [u8], lines: [Text]) -> Bool {
  (rows, left) = (rows_of(before, lines), after.parts('\n'))
  if rows.size == lines.size { return after.size == 0 and others(rows, lines).size == 0 }
  others(left, lines) == others(rows, lines) and every wanted in lines {
    copies(left, wanted) == copies(rows, wanted) - lines.count(each => each == wanted)
  }
}

// Removes the last copy of each line. Returns none if one of them has gone.
fn remove(contents: Str, lines: [Text]) -> Text? {
  spec rows = rows_of(contents, lines)
  claim if result is some(text) { only_removes(contents, text, lines) }
  claim if result is none {
    any wanted in lines { copies(rows, wanted) < lines.count(each => each == wanted) }
  }

  var kept = contents.split('\n').list()
  if lines.any(each => kept[kept.size - 1].trim() == each) { kept.push("") }
  for done, each in lines {
    invariant others(kept, lines) == others(rows, lines) and kept.size == rows.size - done
    invariant every wanted in lines {
      copies(kept, wanted) == copies(rows, wanted) - lines[..done].count(one => one == wanted)
    }

    invariant every row in kept { not row.has('\n') }

    // With these, it's quick to prove that a line which isn't found really has gone.
    prove lines[..done].count(one => one == each) < lines.count(one => one == each)
    prove if not kept.any(found => found.trim() == each) { copies(kept, each) == 0 }
    _ = kept.remove(try kept.find_last_where(found => found.trim() == each))
  }

  kept.join("\n")
}

pub type Change = add | remove

// The file's new text, and the lines that were added or removed. If there are none, it's unchanged.
pub data Changed { text: Text, lines: List<Text> }

spec fn missing(contents: [u8], lines: [Text]) -> [Text] {
  lines.filter(each => copies(contents.parts('\n'), each) == 0)
}

pub fn has_line(contents: [u8], wanted: Str) -> Bool {
  claim result == (copies(contents.parts('\n'), wanted) != 0)

  contents.split('\n').list().any(row => row.trim() == wanted)
}

pub spec fn Change.keeps_the_rest(self, before: [u8], after: [u8], lines: [Text]) -> Bool {
  after == before or match self {
    :add => only_adds(before, after, missing(before, lines))
    :remove => only_removes(before, after, lines)
  }
}

pub fn Change.apply(self, contents: Str, lines: [Text]) -> Changed {
  claim @keeps_the_rest(contents, result.text, lines)

  // It says truly what it did.
  claim if not lines.is_empty() {
    match self {
      _ if result.lines.is_empty() => result.text == contents
      :add => only_adds(contents, result.text, result.lines)
      :remove => result.lines == lines and only_removes(contents, result.text, lines)
    }
  }

  // Undoing knows a line only by its text, so a second copy could make it take somebody else's.
  claim if self == :add { result.lines == missing(contents, lines) }

  unchanged = Changed { text: contents, lines: [] }
  match self {
    :add => {
      added = lines.filter(each => not has_line(contents, each))
      if added.is_empty() {
        unchanged
      } else {
        Changed { text: add(contents, added), lines: added }
      }
    }
    :remove => Changed { text: remove(contents, lines) else return unchanged, lines }
  }
}
