import random { Rng }
import system { FakeDisk }
import ./clocks
import ./drawn_places { Period, draw_period, utc_text }
import ./drawn_teams { DrawnPerson, draw_team }
import ./helpers {
  example_team, half_written_notice, noon_booking, pair_booking, trio_bookings, utc,
}
import ./offer { Weeks }
import ./turns

with Fs, Disk, FileInfo, FileControl = FakeDisk.new()

fn team_text() -> Text { io.read_text("team.txt") }

// Starts a copy of the program, and selects the people at these positions in the example team.
fn open_at(at: Str, positions: [Int]) -> Workspace {
  var opened = Workspace.open("team.txt", clocks.moment_of(utc(at)))
  for position in positions {
    opened.state.move_cursor(position - opened.state.cursor)
    opened.state.toggle()
  }

  opened
}

// Books as a user does who has had time to see the whole offer.
fn Workspace.press_r(edit self) -> Text {
  @sight = Sight()
  @book_offer(is_cut: false)
}

const maya_and_priya = [0, 4]

const trio = [1, 2, 3]

test "a window's offer is booked in the file's order, with no turn, and undone" {
  io.save("team.txt", example_team)
  var opened = open_at("2027-01-11 00:00", [3, 1, 2])
  expect opened.press_r() == "Booked Mon 11 Jan 12:00 UTC. Press u to undo."
  expect team_text() == example_team + noon_booking
  expect opened.state.plan.window?.start == utc("2027-01-11 13:00")
  _ = opened.undo_call()
  expect team_text() == example_team
}

test "nothing is booked for fewer than two, or without an offer" {
  io.save("team.txt", example_team)
  (count, notice) = each((0, "Select two"), (1, "Select two"), (6, "There's no offer"))
  var opened = open_at("2027-01-11 00:00", List.filled_by(count, position => position))
  expect opened.press_r().starts_with(notice) and team_text() == example_team
}

test "an offer isn't booked over what a colleague has only just added" {
  (from, to, obstacle, next) = each(
    (
      "meeting",
      "booking 2027-01-11 12:45 UTC 30 minutes with Oliver\nmeeting",
      "Oliver is already booked",
      "11 13:15",
    ),
    ("meeting", "{noon_booking}meeting", "João is already booked", "11 13:00"),
    ("2027-02-15 to 2027-02-26", "2027-01-11", "Oliver is on holiday", "12 12:00"),
    ("08:30-17:00\n  sleep 23:00-07:00", "13-17\nsleep 23-12:01", "Oliver is asleep", "11 13:00"),
  )
  io.save("team.txt", example_team)
  var opened = open_at("2027-01-11 00:00", trio)
  theirs = example_team.replace(from, to)
  io.save("team.txt", theirs)
  expect opened.press_r() == "Couldn't book the call: {obstacle} then."
  expect team_text() == theirs and opened.state.offer().slot?.start == utc("2027-01-{next}")
  expect opened.undo_call() == "There's nothing to undo."
}

test "a colleague's booking that's back to back, or with others, doesn't stop mine" {
  io.save("team.txt", example_team)
  var opened = open_at("2027-01-11 00:00", trio)
  added = each(
    "11:00 UTC 60 minutes with Oliver",
    "13:00 UTC 5 minutes with João",
    "12:00 UTC 60 minutes with Priya",
  )
  theirs = "{example_team}booking 2027-01-11 {added}\n"
  io.save("team.txt", theirs)
  expect opened.press_r().starts_with("Booked") and team_text() == theirs + noon_booking
}

fn open_weekly(at: Str, weeks: Weeks) -> Workspace {
  io.save("team.txt", example_team)
  var opened = open_at(at, trio)
  opened.state.weeks = weeks
  opened
}

test "a window is booked for several weeks, which are undone together" {
  var opened = open_weekly("2027-01-11 00:00", 4)
  expect opened.press_r() == "Booked Mon 11 Jan 12:00 UTC, weekly 4 times. Press u to undo."
  mondays = ["2027-01-11 12:00", "2027-01-18 12:00", "2027-01-25 12:00", "2027-02-01 12:00"]
  expect team_text() == example_team + trio_bookings(mondays)
  expect opened.state.weeks == 1
  expect opened.undo_call() == "The call is no longer recorded." and team_text() == example_team
}

test "no week is booked if one runs into a holiday, and fewer can then be" {
  var opened = open_weekly("2027-01-11 00:00", each(6, 9))
  weeks = opened.state.weeks
  expect opened.press_r()
    == "Couldn't book the call: Oliver is on holiday in week 6, Mon 15 Feb 12:00 UTC."
  expect team_text() == example_team and opened.state.weeks == weeks
  expect opened.undo_call() == "There's nothing to undo."

  opened.state.weeks = 5
  expect opened.press_r().starts_with("Booked") and team_text().count("\nbooking") == 5
}

test "no week is booked if a colleague has only just taken a minute of any of them" {
  (number, day, when) = each((1, "01-11", "11 Jan"), (2, "01-18", "18 Jan"), (3, "01-25", "25 Jan"))
  var opened = open_weekly("2027-01-11 00:00", 3)
  theirs = "{example_team}booking 2027-{day} 12:59 UTC 30 minutes with Priya, Amara\n"
  io.save("team.txt", theirs)
  expect opened.press_r()
    == "Couldn't book the call: Amara is already booked in week {number}, Mon {when} 12:00 UTC."
  expect team_text() == theirs
}

test "a week keeps its time in UTC across a clock change, unless somebody is then asleep" {
  // London's clocks go back on 31 October, so 08:00 UTC becomes an hour before their work.
  waking = each("8", "8:01")
  people = ["Ann", "Bo"].map(name => "person {name}\nin P\nwork 9-17\nsleep 23-{waking}\n")
  contents = "place P\nclock Europe/London\n{people.join("")}"
  io.save("team.txt", contents)
  var opened = open_at("2027-10-25 00:00", [0, 1])
  opened.state.weeks = 2
  notice = opened.press_r()
  if waking == "8" {
    rest = "08:00 UTC 60 minutes with Ann, Bo\n"
    expect team_text() == "{contents}booking 2027-10-25 {rest}booking 2027-11-01 {rest}"
  } else {
    expect notice == "Couldn't book the call: Ann is asleep in week 2, Mon 1 Nov 08:00 UTC."
    expect team_text() == contents
  }
}

test "the hours that a series leaves are those in the file as it's saved" {
  (edits, sentence) = each(
    ([("08:00-16:30", "08:00-13:59")], "2 is the first outside Amara"),
    ([("08:00-16:30", "13:01-16:30"), ("Amara", "AMARA")], "2 is the first outside AMARA"),
    ([("08:00-16:30", "08:00-13:59"), ("08:30-17", "12:01-17")], "2 is the first outside Oliver"),
    (
      [
        ("Lagos\n  holiday", "Lagos\nchange 2027-01-16 00:00 to UTC+4\n holiday"),
        ("UTC-3", "UTC-3\nchange 2027-01-23 00:00 to UTC-4"),
      ],
      "2 is the first outside Amara",
    ),
  )
  var opened = open_weekly("2027-01-11 00:00", 3)
  for (from, to) in edits { io.save("team.txt", team_text().replace(from, to)) }
  expect opened.press_r() == "Booked 3 weeks. Week {sentence}'s hours. Press u to undo."
}

test "undo leaves every week if any one of them has been edited or deleted" {
  var opened = open_weekly("2027-01-11 00:00", 3)
  _ = opened.press_r()
  line = trio_bookings(["2027-01-{each(11, 18, 25)} 12:00"])
  by_hand = team_text().replace(line, each("", line.replace("60", "45")))
  io.save("team.txt", by_hand)
  if each(true, false) { opened.reload() }
  expect opened.undo_call().contains("has been edited") and team_text() == by_hand
}

test "a suggested call is booked once, even if a window follows it" {
  // They share hours in summer, from 29 March on.
  people = "person Ann\nin P\nwork 9-17\nsleep 23-7\nperson Bo\nin Q\nwork 5-9\nsleep 21-4\n"
  io.save("team.txt", "place P\nclock Europe/London\nplace Q\nclock UTC\n{people}")
  var opened = open_at("2027-01-11 00:00", [0, 1])
  opened.state.weeks = 3
  expect opened.state.plan.window is not none
  expect opened.press_r().contains(" UTC as the turn of")
  expect team_text().count("\nbooking") == 1 and opened.state.weeks == 1
}

test "somebody whose name has a comma can be booked" {
  io.save("team.txt", example_team.replace("Maya", "Maya, Jr"))
  var opened = open_at("2027-01-11 00:00", maya_and_priya)
  _ = opened.press_r()
  expect team_text().contains("\nbooking 2027-01-12 04:30 UTC 60 minutes with Maya,, Jr, Priya\n")
  expect open_at("2027-01-11 00:00", []).state.team.bookings.map(each => each.names)
    == [["Maya, Jr", "Priya"]]
}

test "undo leaves the same call that another copy recorded first" {
  io.save("team.txt", example_team)
  var first = open_at("2027-01-06 08:00", maya_and_priya)
  var second = open_at("2027-01-06 08:00", maya_and_priya)
  _ = first.press_r()
  _ = second.press_r()
  _ = second.undo_call()
  expect team_text() == example_team + pair_booking("2027-01-07")
}

test "undo leaves a call that was deleted, and then recorded by somebody else" {
  io.save("team.txt", example_team)
  var mine = open_at("2027-01-06 08:00", maya_and_priya)
  _ = mine.press_r()
  io.save("team.txt", example_team)
  mine.reload()

  var theirs = open_at("2027-01-06 08:00", maya_and_priya)
  _ = theirs.press_r()
  recorded = team_text()
  mine.reload()
  expect mine.undo_call().contains("has been edited") and team_text() == recorded
}

test "a call isn't recorded twice if its taker has a later one" {
  later = "call 2027-01-17 04:30 UTC late for Maya\ncall 2027-01-17 04:30 UTC late for Priya\n"
  io.save("team.txt", example_team + later)
  var opened = open_at("2027-01-11 00:00", maya_and_priya)
  expect opened.press_r().starts_with("Booked")
  once = team_text()

  // Without its booking, the same call is offered again.
  io.save("team.txt", edited(once, :delete_last(:booking)))
  opened.reload()
  expect opened.press_r().starts_with("Booked")
  expect team_text().lines().sorted() == once.lines().sorted()
}

test "a call with a comment isn't recorded again, though its taker has one in March" {
  calls = "call 2027-01-04 16:30 UTC early for Maya # ok\ncall 2027-01-04 16:30 UTC late for Oliver # ok\n"
  contents = "{example_team}{calls}call 2027-03-02 04:30 UTC late for Maya\n"
  io.save("team.txt", contents)
  var opened = open_at("2027-01-04 00:00", [0, 2])
  _ = opened.press_r()
  expect team_text() == "{contents}booking 2027-01-04 16:30 UTC 60 minutes with Maya, Oliver\n"
}

const shared_turn =
  "call 2027-01-04 14:30 UTC early for Maya\ncall 2027-01-04 14:30 UTC late for Priya\n"

test "undo leaves the half of a shared turn that was there already" {
  io.save("team.txt", example_team)
  var opened = open_at("2027-01-04 00:00", [0, 2, 4])
  by_hand = "{example_team}{shared_turn.lines()[0]}\n"
  io.save("team.txt", by_hand)
  _ = opened.press_r()
  booked = "booking 2027-01-04 14:30 UTC 60 minutes with Maya, Oliver, Priya"
  expect team_text() == "{by_hand}{booked}\n{shared_turn.lines()[1]}\n"
  _ = opened.undo_call()
  expect team_text() == by_hand
}

test "who takes a call depends on how long it is" {
  // They're only both awake for the half hour between Ann's work and Bo's.
  people =
    "person Ann\nin P\nwork 9-12\nsleep 12:30-9\nperson Bo\nin P\nwork 12:30-17\nsleep 17-12\n"
  (minutes, takers) = each((15, "Bo"), (30, "Ann, Bo"))
  io.save("team.txt", "meeting {minutes} minutes\nplace P\nclock UTC\n{people}")
  var opened = open_at("2027-01-04 00:00", [0, 1])
  expect opened.press_r().contains("12:00 UTC as the turn of {takers}.")
}

test "a file that's gone or isn't text is left alone, and undo works once it's back" {
  io.save("team.txt", example_team)
  var opened = open_at("2027-01-06 08:00", maya_and_priya)
  _ = opened.press_r()
  recorded = team_text()
  if each(true, false) {
    io.remove("team.txt")
  } else {
    io.save("team.txt", concat([recorded, [0xff]]))
  }

  spoiled = copy Fs.files.get("team.txt")
  expect opened.press_r().starts_with("Couldn't book the call")
  expect opened.undo_call().starts_with("Couldn't undo")
  expect Fs.files.get("team.txt") == spoiled

  io.save("team.txt", recorded)
  opened.reload()
  expect opened.undo_call() == "The call is no longer recorded." and team_text() == example_team
}

test "a file that's edited and then put back is taken up both times" {
  io.save("team.txt", example_team)
  var opened = open_at("2027-01-06 08:00", maya_and_priya)
  for (contents, first_name) in [
    (example_team.replace("Maya", "Maia"), "Maia"),
    (Text(example_team), "Maya"),
  ] {
    io.save("team.txt", contents)
    opened.reload()
    expect opened.state.team.people[0].name == first_name
  }
}

// A copy of the program.
type Program = first | second | third

// A kind of line that `r` adds.
type Kind = booking | call

type Move =
  | book(Program)
  | undo(Program)
  | reload(Program)
  | wait_a_week(Program)
  // These are made in an editor.
  | add_note
  | comment_on_last(Kind)
  | delete_last(Kind)
  | switch_line_endings
  | drop_last_line_ending

type Moves = List<Move> where it.size <= 12

fn edited(text: Str, move: Move) -> Text {
  var rows = text.split('\n').map(row => Text(row))
  last = match move {
    :comment_on_last(kind) | :delete_last(kind) =>
      rows.find_last_where(row => row.starts_with("{kind.name} "))
    else => none
  }

  match (move, last) {
    (:add_note, _) => rows.push("  # a note \n")
    (:comment_on_last(_), some(at)) => rows[at] = "{rows[at].trim()} # agreed"
    (:delete_last(_), some(at)) => _ = rows.remove(at)
    (:switch_line_endings, _) => {
      return if text.has('\r') { text.replace("\r", "") } else { text.replace("\n", "\r\n") }
    }
    (:drop_last_line_ending, _) => return text.trim_end()
    else => {}
  }

  rows.join("\n")
}

// Deleting the last row can leave the one above with only the CR of its ending.
fn holds_line(text: Str, line: Str) -> Bool {
  text.split('\n').any(row => row.trim_suffix("\r") == line)
}

// Presses `r`, checks what it does to the file, and returns the lines that it added.
fn expect_recorded(edit opened: Workspace) -> List<Text> {
  (before, shown) = (team_text(), opened.state.selected())
  call = opened.state.plan.call else panic("these people never have a window")
  var lines: List<Text> = [
    "booking {utc_text(call.start)} 60 minutes with {shown.map(member => member.name).join(", ")}",
  ]
  for taker in turns.takers(shown, call.start, 60) {
    is_known = shown.any(member => member.name == taker.name and member.turns.has(taker.turn))
    if not is_known and not holds_line(before, call_log.line(taker)) {
      lines.push(call_log.line(taker))
    }
  }

  // Maya is in every booking, and each lasts an hour.
  is_taken = before.lines()
    .filter(row => row.starts_with("booking "))
    .any(row => { (utc(row[8..24]) - call.start).abs() < 60 })

  is_shorter = before.size < opened.contents.size
  notice = opened.press_r()
  if is_taken {
    expect notice.ends_with("Maya is already booked then.") and team_text() == before
    return []
  }

  if is_shorter {
    expect notice == half_written_notice and team_text() == before
    return []
  }

  expect notice.starts_with("Booked")
  ending = if before.cut('\n').0.ends_with("\r") { "\r\n" } else { "\n" }
  kept = if before.ends_with("\n") { Text(before) } else { before.trim_suffix("\r") + ending }
  expect team_text() == "{kept}{lines.join(ending)}{ending}"
  lines
}

// Presses `u`, and checks what it does to the file, given the calls that are left to take back.
fn expect_undone(edit opened: Workspace, edit recorded: List<Recorded>) {
  before = team_text()
  is_shorter = before.size < opened.contents.size
  notice = opened.undo_call()
  some(Recorded { lines, was_edited }) = recorded.pop() else {
    expect notice == "There's nothing to undo." and team_text() == before
    return
  }

  if was_edited or not lines.all(line => holds_line(before, line)) {
    expect notice.contains("has been edited") and team_text() == before
  } else if is_shorter {
    expect notice == half_written_notice and team_text() == before
    recorded.push(Recorded { lines })
  } else {
    var rest = Text(before)
    for line in lines {
      rest = rest.replace("{line}\r\n", "").replace("{line}\n", "")
      rest = rest.trim_suffix("{line}\r").trim_suffix(line)
    }

    expect notice == "The call is no longer recorded." and team_text() == rest
  }
}

test "recording and undoing change only their own lines, whatever else happens" (moves: Moves) {
  set_time_limit(120s)
  io.save("team.txt", example_team)

  // Two copies plan the same call, and the third one that two people share.
  selections: List<List<Int>> = [[0, 4], [0, 4], [0, 2, 4]]
  var copies = selections.map(positions => open_at("2027-01-04 00:00", positions))
  var recorded = List.filled(3, List<Recorded>())

  // Each one ends by undoing, so that every run takes something back.
  opening: List<Move> = [:book(:third), :book(:first)]
  closing = Program.all.map(which => Move.undo(which))
  for move in opening + moves + closing {
    match move {
      :book(which) => {
        lines = expect_recorded(edit copies[Int(which)])
        if not lines.is_empty() { recorded[Int(which)].push(Recorded { lines }) }
      }
      :undo(which) => expect_undone(edit copies[Int(which)], edit recorded[Int(which)])
      :reload(which) => {
        edit opened = copies[Int(which)]
        opened.reload()
        team = team_file.parse(team_text())
        expect opened.state.team.people.map(member => member.turns)
          == team.people.map(member => member.turns)
        expect opened.state.team.bookings == team.bookings
      }
      :wait_a_week(which) => {
        edit state = copies[Int(which)].state
        state.set_time(state.now + 168h)
      }
      else => io.save("team.txt", edited(team_text(), move))
    }

    // A copy gives up its claim to a call once it has read the file without it.
    for index, opened in copies {
      for edit call in recorded[index] {
        if call.lines.any(line => not holds_line(opened.contents, line)) { call.was_edited = true }
      }
    }
  }
}

// Two copies of the program on one drawn team, and the slow model of its people. Neither copy reads
// the file between its own presses of `r`.
data Trial { period: Period, people: List<DrawnPerson>, copies: List<Workspace> }

// Each copy selects the first person, and the second or else a drawn one. It's none for a team of
// one.
fn draw_trial(edit rng: Rng, days: Int, draws_partner: Bool) -> Trial? {
  period = draw_period(edit rng, days)
  drawn = draw_team(edit rng, period)
  if drawn.people.size < 2 { return none }
  io.save("team.txt", drawn.text)
  var copies = List.filled_by(2, _ => Workspace.open("team.txt", clocks.moment_of(period.start)))
  for edit opened in copies {
    opened.state.toggle()
    opened.state.move_cursor(if draws_partner { 1 + rng.below(drawn.people.size - 1) } else { 1 })
    opened.state.toggle()
  }

  Trial { period, people: drawn.people, copies }
}

// Draws which copy books next, and sometimes has it step on first.
fn draw_booker(edit rng: Rng, edit copies: [Workspace]) -> Int {
  index = rng.below(copies.size)
  if rng.below(3) == 0 { _ = copies[index].state.step_forward() }
  index
}

data BookingCounts { saved: Int = 0, already_booked: Int = 0 }

// The slow model judges each line that's added.
fn expect_nobody_is_overbooked(seed: Int) -> BookingCounts {
  var rng = random.new(seed), counts = BookingCounts {}
  var trial = draw_trial(edit rng, days: 15, draws_partner: true) else return counts
  period = trial.period
  for _ in 0..5 {
    booker = draw_booker(edit rng, edit trial.copies)
    edit opened = trial.copies[booker]
    (before, notice) = (team_text(), opened.press_r())
    if notice.contains("already booked") { counts.already_booked += 1 }
    row = (team_text().strip_prefix(before) else panic("the file was changed")).lines().first()
      else continue
    start = utc(row[8..24]) - period.start
    expect start >= 0
    counts.saved += 1
    for edit member in trial.people {
      if not row.contains(member.name) { continue }
      for at in start..min(start + 60, period.minutes) {
        expect member.doing[at] is :working | :off and not member.is_booked[at]
        member.is_booked[at] = true
      }
    }
  }

  counts
}

test "nobody is booked twice for a minute, or into their sleep or holiday" (seed: u32) {
  set_time_limit(120s)
  _ = expect_nobody_is_overbooked(seed)
}

test "drawn bookings are saved, and clash" {
  run_as_written()  // Shorter tests run the same code on damaged files.
  set_time_limit(120s)
  counts = List.filled_by(8, seed => expect_nobody_is_overbooked(seed))
  expect counts.sum(each => each.saved) >= 10
  expect counts.sum(each => each.already_booked) >= 2
}

data SeriesCounts { saved: Int = 0, refused_for_later_week: Int = 0, outside_hours: Int = 0 }

// The copies book drawn numbers of weeks. By the slow model, `r` has to add every week if all are
// free, and else nothing. It has to name the first later week that's outside somebody's hours.
fn expect_all_weeks_or_none(seed: Int) -> SeriesCounts {
  var rng = random.new(seed), counts = SeriesCounts {}
  var trial = draw_trial(edit rng, days: 70, draws_partner: false) else return counts
  period = trial.period
  for _ in 0..4 {
    booker = draw_booker(edit rng, edit trial.copies)
    edit opened = trial.copies[booker]
    opened.state.weeks = rng.between(2, 9)
    first = opened.state.offer().slot?.start else continue
    times = if opened.state.plan.call is none { opened.state.weeks } else { 1 }
    starts = List.filled_by(times, nth => first + nth * 7 * 1440)
    minutes = starts.flat_map(start => List.filled_by(60, nth => start + nth - period.start))
    if minutes.any(at => at >= period.minutes) { continue }  // The model ends there.
    blocked = minutes.find_where(at => trial.people[..2].any(member => {
      member.doing[at] is :asleep | :on_holiday or member.is_booked[at]
    }))

    (before, notice) = (team_text(), opened.press_r())
    if blocked is some(position) {
      expect notice.starts_with("Couldn't book") and team_text() == before
      expect times == 1 or notice.contains(" in week {position / 60 + 1}, ")
      if position >= 60 { counts.refused_for_later_week += 1 }
      continue
    }

    added = team_text().strip_prefix(before) else panic("the file was changed")
    expect added.lines().filter(row => not row.starts_with("call ")).map(row => Text(row))
      == starts.map(start => "booking {utc_text(start)} 60 minutes with Person 0, Person 1")

    var outside = List<Text>()
    for nth in 1..times {
      for member in trial.people[..2] {
        if minutes[nth * 60..nth * 60 + 60].any(at => member.doing[at] != :working) {
          outside.push("Week {nth + 1} is the first outside {member.name}'s hours")
        }
      }
    }

    if outside.first() is some(sentence) {
      expect notice == "Booked {times} weeks. {sentence}. Press u to undo."
      counts.outside_hours += 1
    } else {
      expect notice.starts_with("Booked") and not notice.contains("outside")
    }

    if times > 1 { counts.saved += 1 }
    for edit member in trial.people[..2] {
      for at in minutes { member.is_booked[at] = true }
    }
  }

  counts
}

test "every week is booked if all of them are free, and otherwise none is" (seed: u32) {
  set_time_limit(120s)
  _ = expect_all_weeks_or_none(seed)
}

test "drawn weeks are saved, and refused" {
  run_as_written()  // Shorter tests run the same code on damaged files.
  set_time_limit(120s)
  counts = List.filled_by(12, seed => expect_all_weeks_or_none(seed))
  expect counts.sum(each => each.saved) >= 5
  expect counts.sum(each => each.refused_for_later_week) >= 2
  expect counts.sum(each => each.outside_hours) >= 1
}

// These two share their turn, so a call has three rows. They have few to choose from, which is
// quick.
fn open_pair() -> Workspace {
  people = "person Ann\nin P\nwork 9-12\nsleep 16-9\nperson Bo\nin P\nwork 16-19\nsleep 19-12\n"
  io.save("team.txt", "meeting 240 minutes\nplace P\nclock UTC\n{people}")
  open_at("2027-01-04 00:00", [0, 1])
}

fn call_rows() -> List<Text> {
  team_text()
    .lines()
    .filter(row => Kind.all.any(kind => row.starts_with("{kind.name} ")))
    .map(row => Text(row.trim()))
}

// There are few enough to try in every order.
fn each_move() -> Move {
  each(
    :book(:first),
    :book(:second),
    :undo(:first),
    :undo(:second),
    :delete_last(:booking),
    :delete_last(:call),
    :comment_on_last(:call),
  )
}

test "undo only ever removes rows that the same copy wrote" {
  run_as_written()  // Shorter tests run the same code on damaged files.
  set_time_limit(120s)
  var copies = [open_pair(), open_pair()]

  // Who wrote each `booking` or `call` row that's in the file now. It's none for an editor.
  var authors = Map<Text, Program?>()
  moves: List<Move> = [
    :book(:first),
    each_move(),
    each_move(),
    each_move(),
    :undo(:first),
    :undo(:second),
  ]
  for move in moves {
    var author: Program? = none
    match move {
      :book(who) => {
        _ = copies[Int(who)].press_r()
        author = who
      }
      :undo(who) => {
        _ = copies[Int(who)].undo_call()
        expect authors.all((row, writer) => writer == who or call_rows().has(row))
      }
      else => io.save("team.txt", edited(team_text(), move))
    }

    authors.retain((row, _) => call_rows().has(row))
    for row in call_rows() { _ = authors.get_or_insert(row, author) }

    // A running copy does this every two seconds.
    for edit opened in copies { opened.reload() }
  }
}

test "a call that's in the file isn't said to have failed, and can be undone" {
  io.save("team.txt", example_team)
  var opened = open_at("2027-01-06 08:00", maya_and_priya)
  Fs.syncs_before_failure = 1  // The folder's sync comes second, after the file is replaced.
  notice = opened.press_r()
  Fs.syncs_before_failure = none
  expect team_text() != example_team
  expect notice.starts_with("Booked") and notice.contains("A power cut could still lose this")
  expect opened.undo_call() == "The call is no longer recorded." and team_text() == example_team
}

// Recording makes fewer calls to the disk than this, and so does undoing.
const disk_calls = 36

test "whichever call to the disk fails, the notice says what became of the file" {
  set_time_limit(120s)
  var opened = open_pair()
  (before, is_undo) = (team_text(), each(false, true))
  if is_undo { _ = opened.press_r() }
  start = team_text()

  failing = each(0..=disk_calls)
  Fs.failing_calls = [failing]
  notice = if is_undo { opened.undo_call() } else { opened.press_r() }
  if failing == disk_calls { expect not Fs.failing_calls.is_empty() }  // So none was left out.
  Fs.failing_calls = []
  expect notice.starts_with("Couldn't") == (team_text() == start)

  // Whatever happened, one more `u` leaves the file as it began.
  _ = opened.undo_call()
  expect team_text() == before
}

test "wherever the power is cut, the file is whole, and a save that was promised is kept" {
  set_time_limit(120s)
  var opened = open_pair()
  (before, is_undo) = (team_text(), each(false, true))
  _ = opened.press_r()
  recorded = team_text()
  if not is_undo { _ = opened.undo_call() }
  (start, wanted) = if is_undo { (recorded, before) } else { (before, recorded) }

  changes = each(0..=10)
  Disk.power_loss_after = changes
  notice = if is_undo { opened.undo_call() } else { opened.press_r() }
  Disk.restart(each(0..4))
  is_promised = not notice.starts_with("Couldn't") and not notice.contains("power cut")
  if changes == 10 { expect is_promised }  // So no change was left out.
  expect team_text() == wanted or (team_text() == start and not is_promised)
}

// What a colleague adds to the end of the file.
type Addition = note | typo | not_text

fn Addition.bytes(self) -> List<u8> {
  note = "# Zoë's note\n"
  match self {
    :note => concat([note])
    :typo => concat([note, "holday 2027-03-01\n"])
    :not_text => concat([note, [0xff]])
  }
}

test "wherever a slow writer has paused, r and u lose nothing that it's writing" (
  is_undo: Bool,
  addition: Addition?,
  unwritten: u8,
) {
  set_time_limit(120s)
  var opened = open_pair()
  _ = opened.press_r()

  // The file is as the program last saved it, or as it last read it, usable or not.
  if addition is some(added) {
    io.save("team.txt", concat([team_text(), added.bytes()]))
    opened.reload()
  }

  whole = io.read("team.txt")
  pause = whole.size - 1 - unwritten % whole.size
  writer = io.open_to_write("team.txt")
  writer.resize(0)
  writer.add(whole[..pause])
  _ = if is_undo { opened.undo_call() } else { opened.press_r() }
  writer.add(whole[pause..])
  expect io.read("team.txt") == whole
}

test "a shorter file is refused until it has been read, and then counts as any edit does" {
  var opened = open_pair()
  (start, is_undo) = (team_text(), each(false, true))
  io.save("team.txt", "\n{start}")
  _ = opened.press_r()
  shorter = team_text().trim_prefix("\n")
  io.save("team.txt", shorter)
  for _ in 0..2 {
    notice = if is_undo { opened.undo_call() } else { opened.press_r() }
    expect notice == half_written_notice and team_text() == shorter
  }

  opened.reload()
  if not is_undo {
    expect opened.press_r().starts_with("Booked")
    _ = opened.undo_call()
  }

  _ = opened.undo_call()
  expect team_text() == start
}

// Everything that makes the program read the file.
type Reading = reload | book | undo

test "u leaves a call for good once the file has been read without a line of it" {
  run_as_written()  // Shorter tests run the same code on damaged files.
  set_time_limit(120s)
  var opened = open_pair()
  for _ in 0..2 { _ = opened.press_r() }
  (whole, rows) = (team_text(), call_rows())
  gone = each(0..rows.size)
  without = whole.replace(rows[gone], "# {rows[gone]}")
  io.save("team.txt", concat([without, each(Addition.all).bytes()]))
  match each(Reading.all) {
    :reload => opened.reload()
    :book => _ = opened.press_r()
    :undo => _ = opened.undo_call()
  }

  // A colleague mends the file, and writes the same line.
  io.save("team.txt", whole)
  opened.reload()
  for _ in 0..3 { _ = opened.undo_call() }
  first = gone / 3 * 3
  expect rows[first..first + 3].all(row => call_rows().has(row))
}

test "a call can still be undone after an unusable file that had all of its lines" {
  var opened = open_pair()
  start = team_text()
  _ = opened.press_r()
  whole = team_text()
  io.save("team.txt", concat([whole, each(Addition.typo, Addition.not_text).bytes()]))
  opened.reload()
  io.save("team.txt", whole)
  opened.reload()
  expect opened.undo_call() == "The call is no longer recorded." and team_text() == start
}
