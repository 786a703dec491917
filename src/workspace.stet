// Keeps the app in step with the team file. This is the only module that uses the disk.
import file_details
import io
import ./app { App }
import ./booking { Booking, Overtime }
import ./ledger { Change, Changed }
import ./clocks
import ./person { Person }
import ./sight { Sight }
import ./team_file { Team }
import ./wording

// The screen is frozen while this waits for another copy of the program to finish saving.
const longest_wait = 2s

// The file can't be read, understood or saved.
pub data Unusable { message: Text }

// The file is fine, but somebody can't be there in one of the weeks.
data NotFree { message: Text }

// The file has got shorter, so somebody may still be writing it. A save would lose the rest.
data HalfWritten {}

const half_written = "The file may be half written, so nothing was changed. Try again."

// `r` or `u` left the file as it was, for any of those reasons.
data NotSaved { notice: Text }

// Who made the difference between a new text and the last one.
type Author = others | me | both

// A usable text of the file, and the team that it describes.
data Version { text: Text, team: Team, author: Author }

// The lines that one press of `r` added. Once one of them has been seen to go, a line with the same
// text is somebody else's.
data Undoable { lines: List<Text>, was_edited: Bool = false }

pub type Workspace {
  pub state: App,
  pub sight: Sight = Sight(),
  path: Path,
  // The text that `state` was read from.
  contents: Frozen<Text>,
  // How many bytes the file had when it was last read, usable or not, or saved.
  last_size: Size,
  // Why the file as it is now can't be shown.
  pub readonly problem: Text? = none,
  // What each press of `r` has added in this run, so that `u` can take it back.
  undoable: List<Undoable> = [],
}

fn read(path: Path) -> List<u8> {
  io.read(path) catch e { fail Unusable { message: e.unquoted() } }
}

// A pipe can only be read once, and to try again could freeze the screen for good.
fn read_again(path: Path) -> List<u8> {
  _ = file_details.open_regular_file(path) catch e { fail Unusable { message: e.unquoted() } }
  read(path)
}

fn decode(path: Path, bytes: [u8]) -> Str {
  bytes.utf8() else fail Unusable { message: io.error(path, :not_utf8).unquoted() }
}

fn parse(path: Path, contents: Str) -> Team {
  team_file.parse(contents) catch e { fail Unusable { message: "{path.display()}: {e}" } }
}

pub fn Workspace.open(take path: Path, now: Moment) -> Workspace {
  bytes = read(path)
  contents = Text(decode(path, bytes))
  state = App(parse(path, contents), now)
  Workspace { state, path, contents: Frozen.of(contents), last_size: bytes.size }
}

pub fn Workspace.set_time(edit self, now: Moment) {
  if clocks.minute_of(now) != @state.minute() { @sight.fall_behind(@state) }
  @state.set_time(now)
}

// Takes up any edits. If the file is unusable, as it may be halfway through one, the team stays.
pub fn Workspace.reload(edit self) {
  @problem = none
  @try_reload() catch e { @problem = e.message }
}

fn Workspace.try_reload(edit self) {
  bytes = read_again(@path)

  // These go by every read, even if the file turns out to be unusable.
  @last_size = bytes.size
  for edit added in @undoable {
    if not added.lines.all(line => ledger.has_line(bytes, line)) { added.was_edited = true }
  }

  contents = decode(@path, bytes)
  if contents != @contents.value {
    @take_up(Version { text: contents, team: parse(@path, contents), author: :others })
  }
}

// Shows a new version of the file, whether it has just been read or saved.
fn Workspace.take_up(edit self, take version: Version) {
  match version.author {
    :others => @sight.fall_behind(@state)

    // The user knows what their own key does to the offer, but not along with another change.
    :me => if @sight.is_behind() { @sight.lose_track() }
    :both => @sight.lose_track()
  }

  @last_size = version.text.size
  @state.replace_team(take version.team)
  @contents = Frozen.of(take version.text)
}

// Books the offer in all of its weeks or in none, and writes down who takes it if it's a suggested
// call. `is_cut` says that some of its line is off the screen. Returns what to tell the user.
pub fn Workspace.book_offer(edit self, is_cut: Bool) -> Text {
  claim before Workspace.save(_, update) {
    update is :book(wanted, lines)
      and (old self).state.offer().slot is some(offered)
      and wanted
        == Booking {
          slot: offered,
          names: (old self).state.selected().map(member => member.name),
        }.weekly(wanted.size)
      and wanted.size <= lines.size
      and every nth, checked in wanted { lines[nth] == ledger.booking_line(checked) }
  }

  // A window gets a line for each week, and no other. A suggested call is booked once.
  claim before Workspace.save(_, update) {
    update is :book(wanted, lines)
      and if (old self).state.plan.call is none {
        wanted.size == (old self).state.weeks and lines.size == wanted.size
      } else {
        wanted.size == 1
      }
  }

  // The weeks are saved together, so no failure can leave just some of them.
  claim Workspace.save.calls.size <= 1

  offer = @state.offer()
  if offer.refusal(is_cut, is_seen: @sight.has_seen(@state)) is some(why) { return why.notice }

  people = @state.selected()
  (wanted, takers) = (offer.series(), offer.takers(people))
  var lines = wanted.map(each => ledger.booking_line(each))
  for taker in takers {
    if not taker.is_recorded(people) { lines.push(ledger.call_line(taker)) }
  }

  added = @change_file(:book(wanted, lines)) catch e { return e.notice }

  // This goes by the working hours in the file as it was saved, so it comes before the next read.
  overtime = booking.first_overtime(wanted, @state.team.people)
  @reload()
  @state.return_to_first_offer()
  @state.weeks = 1
  @undoable.push(Undoable { lines: added.lines })
  if overtime is some(Overtime { week, name }) {
    outside = "Week {week} is the first outside {name}'s hours"
    return "Booked {wanted.size} weeks. {outside}. Press u to undo.{added.warning}"
  }

  names = wording.names(takers.map(taker => taker.name))
  turn = if takers.is_empty() { "" } else { " as the turn of {names}" }
  when = wording.utc_time(wanted[0].slot.start) + wording.repeats(wanted.size)
  "Booked {when}{turn}. Press u to undo.{added.warning}"
}

// Takes back all that the last `r` added, and returns what to tell the user.
pub fn Workspace.undo_booking(edit self) -> Text {
  claim before Workspace.save(_, update) {
    (old @undoable).last() is some(last) and update == :undo(last.lines)
  }

  added = @undoable.last() else return "There's nothing to undo."
  var removed = Saved {}
  if not added.was_edited {
    removed = @change_file(:undo(added.lines)) catch e { return e.notice }
    @reload()
  }

  _ = @undoable.pop()
  if removed.lines.is_empty() {
    return "That call has been edited in the file, so it was left as it is."
  }

  "The call is no longer recorded.{removed.warning}"
}

// What `r` or `u` asks to have saved. `series` has the booking that the lines make in each week.
type Update = book(series: List<Booking>, lines: List<Text>) | undo(lines: List<Text>)

fn Update.apply(self, contents: Str) -> Changed {
  match self {
    :book(_, lines) => Change.add.apply(contents, lines)
    :undo(lines) => Change.remove.apply(contents, lines)
  }
}

// The lines that were added to the file or removed, and any sentence to add to the notice.
data Saved { lines: List<Text> = [], warning: Text = "" }

// Saves the update and shows the result, or else fails with what to tell the user.
fn Workspace.change_file(edit self, update: Update) -> Saved {
  (draft, warning) = @save(update) catch e {
    reason = match e {
      Unusable(problem) => problem.message
      NotFree(clash) => clash.message

      // This has to skip the reload, which would note the shorter size. A second press would then
      // save over the file while it's still being written.
      HalfWritten(_) => fail NotSaved { notice: half_written }
    }

    // This finds another offer if the time has just been taken, and sees if a line of ours has
    // gone.
    @reload()
    fail NotSaved {
      notice: match update {
        :book(_, _) => "Couldn't book the call: {reason}"
        :undo(_) => "Couldn't undo: {reason}"
      },
    }
  }

  some(Draft { lines, version }) = take draft else return Saved {}
  @take_up(version)
  Saved { lines, warning }
}

// Changes the file as it is now, which others may have edited since it was last read. Returns the
// draft that was saved, if there was anything to change, and any warning.
fn Workspace.save(self, update: Update) -> (Draft?, Text) {
  claim never uses files except [files.read, io.update]

  var draft: Draft? = none
  io.update(@path, wait: longest_wait, f: found => {
    // What's saved is what was found, apart from the update's lines.
    claim if succeeds {
      found is some(before) and match update {
        :book(_, lines) => Change.add.keeps_the_rest(before, result, lines)
        :undo(lines) => Change.remove.keeps_the_rest(before, result, lines)
      }
    }

    // That would allow saving it unchanged, but the change is really made.
    claim if succeeds {
      found is some(before)
        and before.utf8() is some(text)
        and result == match update {
          :book(_, lines) => Change.add.apply(text, lines).text.bytes
          :undo(lines) => Change.remove.apply(text, lines).text.bytes
        }
    }

    // Bookings are only saved in a file in which all their people are free, in every week.
    claim if succeeds and update is :book(series, _) {
      found is some(before)
        and before.utf8() is some(text)
        and every added in series { added.suits(parse(@path, text).people) }
    }

    // A file that has got shorter since it was last read or saved is never changed.
    claim if succeeds {
      found is some(before) and (result == before or before.size >= @last_size)
    }

    bytes = found else fail io.error(@path, :missing)
    draft = @draft(update, bytes.utf8() else fail io.error(@path, :not_utf8))
    if draft is some(made) { copy made.version.text.bytes } else { copy bytes }
  }) catch io.Error(e) {
    // A save can still fail once the new file has taken the old one's place.
    if draft is some(made) and read_again(@path) == made.version.text.bytes {
      return (draft, " A power cut could still lose this: {e.unquoted()}")
    }

    fail Unusable { message: e.unquoted() }
  }

  (draft, "")
}

// A version that's ready to be saved, and the lines that it adds or removes.
data Draft { lines: List<Text>, version: Version }

// Applies the update to the text that was found, and fails if the result mustn't be saved. Returns
// none if it changes nothing.
fn Workspace.draft(self, update: Update, found: Str) -> Draft? {
  if update is :book(series, _) { check_free(series, parse(@path, found).people) }

  Changed { text, lines } = take update.apply(found)
  if text == found { return none }
  team = parse(@path, text)  // A name in a new line may just have been removed.
  if found.size < @last_size { fail HalfWritten {} }
  author = if found == @contents.value { Author.me } else { Author.both }
  Draft { lines, version: Version { text, team, author } }
}

// Fails at the first week in which somebody can't be there.
fn check_free(wanted: [Booking], people: [Person]) {
  claim succeeds == every each in wanted { each.suits(people) }

  for nth, each in wanted {
    clash = each.clash(people) else continue
    when = if wanted.size == 1 {
      "then"
    } else {
      "in week {nth + 1}, {wording.utc_time(each.slot.start)}"
    }

    fail NotFree { message: "{clash.name} is {clash.obstacle.label} {when}." }
  }
}
