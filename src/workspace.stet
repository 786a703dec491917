// Keeps the app in step with the team file. This is the only module that uses the disk.
import file_details
import io
import ./app { App }
import ./booking { Booking, Overtime }
import ./call_log { Change, Changed }
import ./clocks
import ./person { Person }
import ./sight { Sight }
import ./team_file { Team }
import ./turns
import ./wording

// The screen is frozen while this waits for another copy of the program to finish saving.
const longest_wait = 2s

pub data Unusable { message: Text }

// The file has got shorter, so somebody may still be writing it. A save would lose the rest.
data HalfWritten {}

const half_written = "The file may be half written, so nothing was changed. Try again."

// The lines that one press of `r` added. Once one of them has been seen to go, a line with the same
// text is somebody else's.
data Recorded { lines: List<Text>, was_edited: Bool = false }

pub type Workspace {
  pub state: App,
  pub sight: Sight = Sight(),
  path: Path,
  // The text that `state` was read from.
  contents: Frozen<Text>,
  // How many bytes the file had when it was last read, usable or not, or saved.
  last_size: Size,
  // Why the file as it is now can't be shown.
  pub readonly problem: Text? = none,
  // The calls that this run has recorded, so that it can take them back.
  recorded: List<Recorded> = [],
}

fn read(path: Path) -> List<u8> {
  io.read(path) catch e { fail Unusable { message: e.unquoted() } }
}

// A pipe can only be read once, and to try again could freeze the screen for good.
fn read_again(path: Path) -> List<u8> {
  _ = file_details.open_regular_file(path) catch e { fail Unusable { message: e.unquoted() } }
  read(path)
}

fn decode(path: Path, bytes: [u8]) -> Str {
  bytes.utf8() else fail Unusable { message: io.error(path, :not_utf8).unquoted() }
}

fn parse(path: Path, contents: Str) -> Team {
  team_file.parse(contents) catch e { fail Unusable { message: "{path.display()}: {e}" } }
}

pub fn Workspace.open(take path: Path, now: Moment) -> Workspace {
  bytes = read(path)
  contents = Text(decode(path, bytes))
  state = App(parse(path, contents), now)
  Workspace { state, path, contents: Frozen.of(contents), last_size: bytes.size }
}

pub fn Workspace.set_time(edit self, now: Moment) {
  if clocks.minute_of(now) != @state.minute() { @sight.fall_behind(@state) }
  @state.set_time(now)
}

// Takes up any edits. If the file is unusable, as it may be halfway through one, the team stays.
pub fn Workspace.reload(edit self) {
  @problem = none
  @try_reload() catch e { @problem = e.message }
}

fn Workspace.try_reload(edit self) {
  bytes = read_again(@path)

  // These go by every read, even if the file turns out to be unusable.
  @last_size = bytes.size
  for edit call in @recorded {
    if not call.lines.all(line => call_log.has_line(bytes, line)) { call.was_edited = true }
  }

  contents = decode(@path, bytes)
  if contents != @contents.value {
    team = parse(@path, contents)
    @sight.fall_behind(@state)
    @state.replace_team(team)
    @contents = Frozen.of(Text(contents))
  }
}

// Books the offer in all of its weeks or in none, and writes down who takes it if it's a suggested
// call. Returns what to tell the user.
pub fn Workspace.book_offer(edit self) -> Text {
  claim before Workspace.change_file(_, change, lines, wanted) {
    change == :add
      and (old self).state.offer() is some(offered)
      and wanted
        == Booking {
          slot: offered,
          names: (old self).state.selected().map(member => member.name),
        }.weekly(wanted.size)
      and wanted.size <= lines.size
      and every nth, checked in wanted { lines[nth] == call_log.booking_line(checked) }
  }

  // A window gets a line for each week, and no other. A suggested call is booked once.
  claim before Workspace.change_file(_, _, lines, wanted) {
    if (old self).state.plan.call is none {
      wanted.size == (old self).state.weeks and lines.size == wanted.size
    } else {
      wanted.size == 1
    }
  }

  // The weeks are saved together, so no failure can leave just some of them.
  claim Workspace.change_file.calls.size <= 1

  people = @state.selected()
  if people.size < 2 { return "Select two or more people to book a call." }
  slot = @state.offer() else return "There's no offer to book."
  wanted = Booking { slot, names: people.map(member => member.name) }.weekly(@state.weeks_to_book())
  takers = if @state.plan.call is none { [] } else { turns.takers(people, slot.start, slot.length) }

  var lines = wanted.map(each => call_log.booking_line(each))
  for taker in takers {
    if not taker.is_recorded(people) { lines.push(call_log.line(taker)) }
  }

  added = @change_file(:add, lines, wanted) catch e {
    Unusable(reason) = e else return half_written
    @reload()  // If a colleague has just taken the time, this finds another.
    return "Couldn't book the call: {reason.message}"
  }

  @state.return_to_first_offer()
  @state.weeks = 1
  @recorded.push(Recorded { lines: added.lines })
  if added.overtime is some(Overtime { week, name }) {
    outside = "Week {week} is the first outside {name}'s hours"
    return "Booked {wanted.size} weeks. {outside}. Press u to undo.{added.warning}"
  }

  names = wording.names(takers.map(taker => taker.name))
  turn = if takers.is_empty() { "" } else { " as the turn of {names}" }
  when = wording.utc_time(slot.start) + wording.repeats(wanted.size)
  "Booked {when}{turn}. Press u to undo.{added.warning}"
}

// Takes back the last call that this run recorded, and returns what to tell the user.
pub fn Workspace.undo_call(edit self) -> Text {
  claim before Workspace.change_file(_, change, lines) {
    change == :remove and (old @recorded).last() is some(last) and lines == last.lines
  }

  call = @recorded.last() else return "There's nothing to undo."
  var removed = Saved {}
  if not call.was_edited {
    removed = @change_file(:remove, call.lines, wanted: []) catch e {
      Unusable(reason) = e else return half_written
      @reload()  // The file that it couldn't use may lack a recorded line.
      return "Couldn't undo: {reason.message}"
    }
  }

  _ = @recorded.pop()
  if removed.lines.is_empty() {
    return "That call has been edited in the file, so it was left as it is."
  }

  "The call is no longer recorded.{removed.warning}"
}

// Fails at the first week in which somebody can't be there.
fn check_free(wanted: [Booking], people: [Person]) {
  claim succeeds == every each in wanted { each.suits(people) }

  for nth, each in wanted {
    clash = each.clash(people) else continue
    when = if wanted.size == 1 {
      "then"
    } else {
      "in week {nth + 1}, {wording.utc_time(each.slot.start)}"
    }

    fail Unusable { message: "{clash.name} is {clash.obstacle.label} {when}." }
  }
}

data Saved {
  // Those that were added to the file or removed.
  lines: List<Text> = [],
  // It goes by the working hours in the file as it was saved.
  overtime: Overtime? = none,
  // Any sentence to add to the notice.
  warning: Text = "",
}

// Changes the file as it is now, which others may have edited since it was last read. `wanted`
// has the bookings that the lines make, one for each week.
fn Workspace.change_file(edit self, change: Change, lines: [Text], wanted: [Booking]) -> Saved {
  claim never uses files except [files.read, io.update]

  var tried = Changed { text: "", lines: [] }, warning = ""
  var saved_team: Team? = none, has_unread_edits = false
  io.update(@path, wait: longest_wait, f: found => {
    // What's saved is what was found, apart from the call's lines.
    claim if succeeds {
      found is some(before) and change.keeps_the_rest(before, result, lines)
    }

    // That would allow saving it unchanged, but the change is really made.
    claim if succeeds {
      found is some(before)
        and before.utf8() is some(text)
        and result == change.apply(text, lines).text.bytes
    }

    // Bookings are only saved in a file in which all their people are free, in every week.
    claim if succeeds and not wanted.is_empty() {
      found is some(before)
        and before.utf8() is some(text)
        and every added in wanted { added.suits(parse(@path, text).people) }
    }

    // A file that has got shorter since it was last read or saved is never changed.
    claim if succeeds {
      found is some(before) and (result == before or before.size >= @last_size)
    }

    bytes = found else fail io.error(@path, :missing)
    contents = bytes.utf8() else fail io.error(@path, :not_utf8)
    if not wanted.is_empty() { check_free(wanted, parse(@path, contents).people) }

    changed = change.apply(contents, lines)
    (tried, saved_team, has_unread_edits) = (changed, none, contents != @contents.value)
    if changed.text != contents {
      saved_team = parse(@path, changed.text)  // A name in a new line may just have been removed.
      if bytes.size < @last_size { fail HalfWritten {} }
    }

    changed.text.into_bytes()
  }) catch io.Error(e) {
    // A save's last step can fail after the new file has taken the old one's place.
    if tried.lines.is_empty() or read_again(@path) != tried.text.bytes {
      fail Unusable { message: e.unquoted() }
    }

    warning = " A power cut could still lose this: {e.unquoted()}"
  }

  var saved = Saved { lines: tried.lines, warning }
  if take saved_team is some(team) {
    saved.overtime = booking.first_overtime(wanted, team.people)

    // The user knows what their own key does to the offer, but not along with somebody else's edit.
    if has_unread_edits or @sight.is_behind() { @sight.lose_track() }
    @state.replace_team(team)
    (@contents, @last_size) = (Frozen.of(tried.text), tried.text.size)
  }

  @reload()
  saved
}
