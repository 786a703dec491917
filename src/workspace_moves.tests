// Several copies of the program and an editor take turns at one file.
import io
import system { FakeDisk }
import ./ledger
import ./drawn_places { utc_text }
import ./helpers { example_team, half_written_notice, utc }
import ./team_file
import ./turns
import ./workspace { Workspace, known_text, ledger_rows, open_at, open_pair, press_r, team_text }

with Fs, Disk, FileInfo, FileControl = FakeDisk.new()

// A copy of the program.
type Program = first | second | third

// A kind of line that `r` adds.
type Kind = booking | call

type Move =
  | book(Program)
  | undo(Program)
  | reload(Program)
  | wait_a_week(Program)
  // These are made in an editor.
  | add_note
  | comment_on_last(Kind)
  | delete_last(Kind)
  | switch_line_endings
  | drop_last_line_ending

type Moves = List<Move> where it.size <= 12

fn edited(text: Str, move: Move) -> Text {
  var rows = text.split('\n').map(row => Text(row))
  last = match move {
    :comment_on_last(kind) | :delete_last(kind) =>
      rows.find_last_where(row => row.starts_with("{kind.name} "))
    else => none
  }

  match (move, last) {
    (:add_note, _) => rows.push("  # a note \n")
    (:comment_on_last(_), some(at)) => rows[at] = "{rows[at].trim()} # agreed"
    (:delete_last(_), some(at)) => _ = rows.remove(at)
    (:switch_line_endings, _) => {
      return if text.has('\r') { text.replace("\r", "") } else { text.replace("\n", "\r\n") }
    }
    (:drop_last_line_ending, _) => return text.trim_end()
    else => {}
  }

  rows.join("\n")
}

// Deleting the last row can leave the one above with only the CR of its ending.
fn holds_line(text: Str, line: Str) -> Bool {
  text.split('\n').any(row => row.trim_suffix("\r") == line)
}

// The lines that one `r` added, which `u` should take back unless one has been edited.
data Expected { lines: List<Text>, was_edited: Bool = false }

// Presses `r`, checks what it does to the file, and returns the lines that it added.
fn expect_booked(edit opened: Workspace) -> List<Text> {
  (before, shown) = (team_text(), opened.state.selected())
  call = opened.state.plan.call else panic("these people never have a window")
  var lines: List<Text> = [
    "booking {utc_text(call.start)} 60 minutes with {shown.map(member => member.name).join(", ")}",
  ]
  for taker in turns.takers(shown, call.start, 60) {
    is_known = shown.any(member => member.name == taker.name and member.turns.has(taker.turn))
    if not is_known and not holds_line(before, ledger.call_line(taker)) {
      lines.push(ledger.call_line(taker))
    }
  }

  // Maya is in every booking, and each lasts an hour.
  is_taken = before.lines()
    .filter(row => row.starts_with("booking "))
    .any(row => { (utc(row[8..24]) - call.start).abs() < 60 })

  is_shorter = before.size < known_text(opened).size
  notice = press_r(edit opened)
  if is_taken {
    expect notice.ends_with("Maya is already booked then.") and team_text() == before
    return []
  }

  if is_shorter {
    expect notice == half_written_notice and team_text() == before
    return []
  }

  expect notice.starts_with("Booked")
  ending = if before.cut('\n').0.ends_with("\r") { "\r\n" } else { "\n" }
  kept = if before.ends_with("\n") { Text(before) } else { before.trim_suffix("\r") + ending }
  expect team_text() == "{kept}{lines.join(ending)}{ending}"
  lines
}

// Presses `u`, and checks what it does to the file, given what is left to take back.
fn expect_undone(edit opened: Workspace, edit undoable: List<Expected>) {
  before = team_text()
  is_shorter = before.size < known_text(opened).size
  notice = opened.undo_booking()
  some(Expected { lines, was_edited }) = undoable.pop() else {
    expect notice == "There's nothing to undo." and team_text() == before
    return
  }

  if was_edited or not lines.all(line => holds_line(before, line)) {
    expect notice.contains("has been edited") and team_text() == before
  } else if is_shorter {
    expect notice == half_written_notice and team_text() == before
    undoable.push(Expected { lines })
  } else {
    var rest = Text(before)
    for line in lines {
      rest = rest.replace("{line}\r\n", "").replace("{line}\n", "")
      rest = rest.trim_suffix("{line}\r").trim_suffix(line)
    }

    expect notice == "The call is no longer recorded." and team_text() == rest
  }
}

// There are few enough to try in every order.
fn each_move() -> Move {
  each(
    :book(:first),
    :book(:second),
    :undo(:first),
    :undo(:second),
    :delete_last(:booking),
    :delete_last(:call),
    :comment_on_last(:call),
  )
}

test "recording and undoing change only their own lines, whatever else happens" (moves: Moves) {
  set_time_limit(120s)
  io.save("team.txt", example_team)

  // Two copies plan the same call, and the third one that two people share.
  selections: List<List<Int>> = [[0, 4], [0, 4], [0, 2, 4]]
  var copies = selections.map(positions => open_at("2027-01-04 00:00", positions))
  var undoable = List.filled(3, List<Expected>())

  // Each one ends by undoing, so that every run takes something back.
  opening: List<Move> = [:book(:third), :book(:first)]
  closing = Program.all.map(which => Move.undo(which))
  for move in opening + moves + closing {
    match move {
      :book(which) => {
        lines = expect_booked(edit copies[Int(which)])
        if not lines.is_empty() { undoable[Int(which)].push(Expected { lines }) }
      }
      :undo(which) => expect_undone(edit copies[Int(which)], edit undoable[Int(which)])
      :reload(which) => {
        edit opened = copies[Int(which)]
        opened.reload()
        team = team_file.parse(team_text())
        expect opened.state.team.people.map(member => member.turns)
          == team.people.map(member => member.turns)
        expect opened.state.team.bookings == team.bookings
      }
      :wait_a_week(which) => {
        edit state = copies[Int(which)].state
        state.set_time(state.now + 168h)
      }
      else => io.save("team.txt", edited(team_text(), move))
    }

    // A copy gives up its claim to what one `r` added once it has read the file without a line of
    // it.
    for index, opened in copies {
      for edit added in undoable[index] {
        if added.lines.any(line => not holds_line(known_text(opened), line)) {
          added.was_edited = true
        }
      }
    }
  }
}

test "undo only ever removes rows that the same copy wrote" {
  run_as_written()  // Shorter tests run the same code on damaged files.
  set_time_limit(120s)
  var copies = [open_pair(), open_pair()]

  // Who wrote each `booking` or `call` row that's in the file now. It's none for an editor.
  var authors = Map<Text, Program?>()
  moves: List<Move> = [
    :book(:first),
    each_move(),
    each_move(),
    each_move(),
    :undo(:first),
    :undo(:second),
  ]
  for move in moves {
    var author: Program? = none
    match move {
      :book(who) => {
        _ = press_r(edit copies[Int(who)])
        author = who
      }
      :undo(who) => {
        _ = copies[Int(who)].undo_booking()
        expect authors.all((row, writer) => writer == who or ledger_rows().has(row))
      }
      else => io.save("team.txt", edited(team_text(), move))
    }

    authors.retain((row, _) => ledger_rows().has(row))
    for row in ledger_rows() { _ = authors.get_or_insert(row, author) }

    // A running copy does this every two seconds.
    for edit opened in copies { opened.reload() }
  }
}
