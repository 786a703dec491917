// The files named workspace_*.tests have more tests, and share these helpers.
import system { FakeDisk }
import ./helpers { example_team, noon_booking, pair_booking, trio_bookings, utc }
import ./offer { Weeks }

with Fs, Disk, FileInfo, FileControl = FakeDisk.new()

pub const maya_and_priya = [0, 4]

const trio = [1, 2, 3]

pub fn team_text() -> Text { io.read_text("team.txt") }

// The `booking` and `call` rows of the file.
pub fn ledger_rows() -> List<Text> {
  team_text()
    .lines()
    .filter(row => row.starts_with("booking ") or row.starts_with("call "))
    .map(row => Text(row.trim()))
}

// The last usable text that this copy has read or saved.
pub fn known_text(opened: Workspace) -> Str { opened.contents }

// Starts a copy of the program, and selects the people at these positions in the example team.
pub fn open_at(at: Str, positions: [Int]) -> Workspace {
  var opened = Workspace.open("team.txt", clocks.moment_of(utc(at)))
  for position in positions {
    opened.state.move_cursor(position - opened.state.cursor)
    opened.state.toggle()
  }

  opened
}

fn open_weekly(at: Str, weeks: Weeks) -> Workspace {
  io.save("team.txt", example_team)
  var opened = open_at(at, trio)
  opened.state.weeks = weeks
  opened
}

// These two share their turn, so a call has three rows. They have few to choose from, which is
// quick.
pub fn open_pair() -> Workspace {
  people = "person Ann\nin P\nwork 9-12\nsleep 16-9\nperson Bo\nin P\nwork 16-19\nsleep 19-12\n"
  io.save("team.txt", "meeting 240 minutes\nplace P\nclock UTC\n{people}")
  open_at("2027-01-04 00:00", [0, 1])
}

// Books as a user does who has had time to see the whole offer.
pub fn press_r(edit opened: Workspace) -> Text {
  opened.sight = Sight()
  opened.book_offer(is_cut: false)
}

// Windows

test "a window's offer is booked in the file's order, with no turn, and undone" {
  io.save("team.txt", example_team)
  var opened = open_at("2027-01-11 00:00", [3, 1, 2])
  expect press_r(edit opened) == "Booked Mon 11 Jan 12:00 UTC. Press u to undo."
  expect team_text() == example_team + noon_booking
  expect opened.state.plan.window?.start == utc("2027-01-11 13:00")
  _ = opened.undo_booking()
  expect team_text() == example_team
}

test "nothing is booked for fewer than two, or without an offer" {
  io.save("team.txt", example_team)
  (count, notice) = each((0, "Select two"), (1, "Select two"), (6, "There's no offer"))
  var opened = open_at("2027-01-11 00:00", List.filled_by(count, position => position))
  expect press_r(edit opened).starts_with(notice) and team_text() == example_team
}

test "somebody whose name has a comma can be booked" {
  io.save("team.txt", example_team.replace("Maya", "Maya, Jr"))
  var opened = open_at("2027-01-11 00:00", maya_and_priya)
  _ = press_r(edit opened)
  expect team_text().contains("\nbooking 2027-01-12 04:30 UTC 60 minutes with Maya,, Jr, Priya\n")
  expect open_at("2027-01-11 00:00", []).state.team.bookings.map(each => each.names)
    == [["Maya, Jr", "Priya"]]
}

test "an offer isn't booked over what a colleague has only just added" {
  (from, to, obstacle, next) = each(
    (
      "meeting",
      "booking 2027-01-11 12:45 UTC 30 minutes with Oliver\nmeeting",
      "Oliver is already booked",
      "11 13:15",
    ),
    ("meeting", "{noon_booking}meeting", "João is already booked", "11 13:00"),
    ("2027-02-15 to 2027-02-26", "2027-01-11", "Oliver is on holiday", "12 12:00"),
    ("08:30-17:00\n  sleep 23:00-07:00", "13-17\nsleep 23-12:01", "Oliver is asleep", "11 13:00"),
  )
  io.save("team.txt", example_team)
  var opened = open_at("2027-01-11 00:00", trio)
  theirs = example_team.replace(from, to)
  io.save("team.txt", theirs)
  expect press_r(edit opened) == "Couldn't book the call: {obstacle} then."
  expect team_text() == theirs and opened.state.offer().slot?.start == utc("2027-01-{next}")
  expect opened.undo_booking() == "There's nothing to undo."
}

test "a colleague's booking that's back to back, or with others, doesn't stop mine" {
  io.save("team.txt", example_team)
  var opened = open_at("2027-01-11 00:00", trio)
  added = each(
    "11:00 UTC 60 minutes with Oliver",
    "13:00 UTC 5 minutes with João",
    "12:00 UTC 60 minutes with Priya",
  )
  theirs = "{example_team}booking 2027-01-11 {added}\n"
  io.save("team.txt", theirs)
  expect press_r(edit opened).starts_with("Booked") and team_text() == theirs + noon_booking
}

// Weekly bookings

test "a window is booked for several weeks, which are undone together" {
  var opened = open_weekly("2027-01-11 00:00", 4)
  expect press_r(edit opened) == "Booked Mon 11 Jan 12:00 UTC, weekly 4 times. Press u to undo."
  mondays = ["2027-01-11 12:00", "2027-01-18 12:00", "2027-01-25 12:00", "2027-02-01 12:00"]
  expect team_text() == example_team + trio_bookings(mondays)
  expect opened.state.weeks == 1
  expect opened.undo_booking() == "The call is no longer recorded." and team_text() == example_team
}

test "no week is booked if one runs into a holiday, and fewer can then be" {
  var opened = open_weekly("2027-01-11 00:00", each(6, 9))
  weeks = opened.state.weeks
  expect press_r(edit opened)
    == "Couldn't book the call: Oliver is on holiday in week 6, Mon 15 Feb 12:00 UTC."
  expect team_text() == example_team and opened.state.weeks == weeks
  expect opened.undo_booking() == "There's nothing to undo."

  opened.state.weeks = 5
  expect press_r(edit opened).starts_with("Booked") and team_text().count("\nbooking") == 5
}

test "no week is booked if a colleague has only just taken a minute of any of them" {
  (number, day, when) = each((1, "01-11", "11 Jan"), (2, "01-18", "18 Jan"), (3, "01-25", "25 Jan"))
  var opened = open_weekly("2027-01-11 00:00", 3)
  theirs = "{example_team}booking 2027-{day} 12:59 UTC 30 minutes with Priya, Amara\n"
  io.save("team.txt", theirs)
  expect press_r(edit opened)
    == "Couldn't book the call: Amara is already booked in week {number}, Mon {when} 12:00 UTC."
  expect team_text() == theirs
}

test "a week keeps its time in UTC across a clock change, unless somebody is then asleep" {
  // London's clocks go back on 31 October, so 08:00 UTC becomes an hour before their work.
  waking = each("8", "8:01")
  people = ["Ann", "Bo"].map(name => "person {name}\nin P\nwork 9-17\nsleep 23-{waking}\n")
  contents = "place P\nclock Europe/London\n{people.join("")}"
  io.save("team.txt", contents)
  var opened = open_at("2027-10-25 00:00", [0, 1])
  opened.state.weeks = 2
  notice = press_r(edit opened)
  if waking == "8" {
    rest = "08:00 UTC 60 minutes with Ann, Bo\n"
    expect team_text() == "{contents}booking 2027-10-25 {rest}booking 2027-11-01 {rest}"
  } else {
    expect notice == "Couldn't book the call: Ann is asleep in week 2, Mon 1 Nov 08:00 UTC."
    expect team_text() == contents
  }
}

test "the hours that a series leaves are those in the file as it's saved" {
  (edits, sentence) = each(
    ([("08:00-16:30", "08:00-13:59")], "2 is the first outside Amara"),
    ([("08:00-16:30", "13:01-16:30"), ("Amara", "AMARA")], "2 is the first outside AMARA"),
    ([("08:00-16:30", "08:00-13:59"), ("08:30-17", "12:01-17")], "2 is the first outside Oliver"),
    (
      [
        ("Lagos\n  holiday", "Lagos\nchange 2027-01-16 00:00 to UTC+4\n holiday"),
        ("UTC-3", "UTC-3\nchange 2027-01-23 00:00 to UTC-4"),
      ],
      "2 is the first outside Amara",
    ),
  )
  var opened = open_weekly("2027-01-11 00:00", 3)
  for (from, to) in edits { io.save("team.txt", team_text().replace(from, to)) }
  expect press_r(edit opened) == "Booked 3 weeks. Week {sentence}'s hours. Press u to undo."
}

test "a suggested call is booked once, even if a window follows it" {
  // They share hours in summer, from 29 March on.
  people = "person Ann\nin P\nwork 9-17\nsleep 23-7\nperson Bo\nin Q\nwork 5-9\nsleep 21-4\n"
  io.save("team.txt", "place P\nclock Europe/London\nplace Q\nclock UTC\n{people}")
  var opened = open_at("2027-01-11 00:00", [0, 1])
  opened.state.weeks = 3
  expect opened.state.plan.window is not none
  expect press_r(edit opened).contains(" UTC as the turn of")
  expect team_text().count("\nbooking") == 1 and opened.state.weeks == 1
}

// Turns

test "who takes a call depends on how long it is" {
  // They're only both awake for the half hour between Ann's work and Bo's.
  people =
    "person Ann\nin P\nwork 9-12\nsleep 12:30-9\nperson Bo\nin P\nwork 12:30-17\nsleep 17-12\n"
  (minutes, takers) = each((15, "Bo"), (30, "Ann, Bo"))
  io.save("team.txt", "meeting {minutes} minutes\nplace P\nclock UTC\n{people}")
  var opened = open_at("2027-01-04 00:00", [0, 1])
  expect press_r(edit opened).contains("12:00 UTC as the turn of {takers}.")
}

test "a call isn't recorded twice if its taker has a later one" {
  later = "call 2027-01-17 04:30 UTC late for Maya\ncall 2027-01-17 04:30 UTC late for Priya\n"
  io.save("team.txt", example_team + later)
  var opened = open_at("2027-01-11 00:00", maya_and_priya)
  expect press_r(edit opened).starts_with("Booked")
  once = team_text()

  // Without its booking, the same call is offered again.
  booked = once.lines().first_where(row => row.starts_with("booking ")) else panic("no booking")
  io.save("team.txt", once.replace("{booked}\n", ""))
  opened.reload()
  expect press_r(edit opened).starts_with("Booked")
  expect team_text().lines().sorted() == once.lines().sorted()
}

test "a call with a comment isn't recorded again, though its taker has one in March" {
  calls = "call 2027-01-04 16:30 UTC early for Maya # ok\ncall 2027-01-04 16:30 UTC late for Oliver # ok\n"
  contents = "{example_team}{calls}call 2027-03-02 04:30 UTC late for Maya\n"
  io.save("team.txt", contents)
  var opened = open_at("2027-01-04 00:00", [0, 2])
  _ = press_r(edit opened)
  expect team_text() == "{contents}booking 2027-01-04 16:30 UTC 60 minutes with Maya, Oliver\n"
}

// Undoing

test "undo leaves every week if any one of them has been edited or deleted" {
  var opened = open_weekly("2027-01-11 00:00", 3)
  _ = press_r(edit opened)
  line = trio_bookings(["2027-01-{each(11, 18, 25)} 12:00"])
  by_hand = team_text().replace(line, each("", line.replace("60", "45")))
  io.save("team.txt", by_hand)
  if each(true, false) { opened.reload() }
  expect opened.undo_booking().contains("has been edited") and team_text() == by_hand
}

test "undo leaves the same call that another copy recorded first" {
  io.save("team.txt", example_team)
  var first = open_at("2027-01-06 08:00", maya_and_priya)
  var second = open_at("2027-01-06 08:00", maya_and_priya)
  _ = press_r(edit first)
  _ = press_r(edit second)
  _ = second.undo_booking()
  expect team_text() == example_team + pair_booking("2027-01-07")
}

test "undo leaves a call that was deleted, and then recorded by somebody else" {
  io.save("team.txt", example_team)
  var mine = open_at("2027-01-06 08:00", maya_and_priya)
  _ = press_r(edit mine)
  io.save("team.txt", example_team)
  mine.reload()

  var theirs = open_at("2027-01-06 08:00", maya_and_priya)
  _ = press_r(edit theirs)
  recorded = team_text()
  mine.reload()
  expect mine.undo_booking().contains("has been edited") and team_text() == recorded
}

test "undo leaves the half of a shared turn that was there already" {
  shared_turn =
    "call 2027-01-04 14:30 UTC early for Maya\ncall 2027-01-04 14:30 UTC late for Priya\n"
  io.save("team.txt", example_team)
  var opened = open_at("2027-01-04 00:00", [0, 2, 4])
  by_hand = "{example_team}{shared_turn.lines()[0]}\n"
  io.save("team.txt", by_hand)
  _ = press_r(edit opened)
  booked = "booking 2027-01-04 14:30 UTC 60 minutes with Maya, Oliver, Priya"
  expect team_text() == "{by_hand}{booked}\n{shared_turn.lines()[1]}\n"
  _ = opened.undo_booking()
  expect team_text() == by_hand
}
