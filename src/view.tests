import ./helpers { app_at, example_team, noon_booking, utc }
import ./team_file
import ./clocks
import ./ledger
import ./offer { Refusal }
import ./person { Side, Turn }
import ./turns { Taker }

const mayas_turn = "call 2027-01-05 04:30 UTC late for Maya"

const priyas_turn = "call 2027-01-08 17:00 UTC late for Priya"

// Runs the view for a user who has missed nothing.
fn show_seen(edit state: App, problem: Text?) -> Request? {
  var sight = Sight()
  show(edit state, edit sight, problem)
}

fn render(edit state: App, keys: Str, size: (Int, Int)) -> Text {
  var session = ui.Session.new(size)
  session.send_keys(keys)
  session
    .render((edit provider) => with ui.View = edit provider { _ = show_seen(edit state, none) })
    .text()
}

// Returns the example team's screen at this time in UTC, after these keys are typed. `lines` are
// added to the team file.
fn screen(at: Str, keys: Str = "", size: (Int, Int) = (80, 24), lines: Str = "") -> Text {
  var state = app_at(at, example_team + lines)
  render(edit state, keys, size)
}

// The screen with Maya and Priya selected, as Monday 11 January 2027 begins. Their first possible
// call is at 01:30 UTC.
fn pair_screen(lines: [Str], size: (Int, Int) = (80, 24)) -> Text {
  screen("2027-01-11 00:00", " jjjj ", size, lines.join("\n"))
}

// Whether one row has all of these texts.
fn has_row(text: Str, parts: [Str]) -> Bool {
  text.lines().any(line => parts.all(part => line.contains(part)))
}

// People and their strips

test "it shows who is working, who leaves soon, and everyone's local time" {
  shown = screen("2027-01-06 16:32")
  expect has_row(shown, ["2 of 6 working, 1 leaving soon", "Wed 6 Jan 16:32:00 UTC"])
  expect has_row(shown, ["Maya", "starts in 28m"]) and has_row(shown, ["San Fran", "Wed 08:32"])
  expect has_row(shown, ["João", "working"])
  expect has_row(shown, ["Oliver", "leaves in 28m"])
  expect has_row(shown, ["Amara", "off work"])
  expect has_row(shown, ["Lachlan", "asleep"]) and has_row(shown, ["Sydney", "Thu 03:32"])
  expect has_row(screen("2027-02-15 12:00"), ["Oliver", "on holiday"])
}

test "somebody who is booked is in a call, unless they're asleep or on holiday" {
  booking = "booking 2027-02-15 10:00 UTC 60 minutes with Maya, Oliver, Amara, Lachlan"
  during = screen("2027-02-15 10:20", lines: booking)
  expect has_row(during, ["Amara", "in a call"]) and has_row(during, ["Lachlan", "in a call"])
  expect has_row(during, ["Oliver", "on holiday", "▓"]) and has_row(during, ["Maya", "asleep"])
  expect has_row(screen("2027-02-15 11:00", lines: booking), ["Amara", "working"])
}

test "the heading counts those in a call by their hours" {
  booking = "booking 2027-01-06 16:00 UTC 60 minutes with João, Oliver, Amara"
  expect screen("2027-01-06 16:32", lines: booking).contains("2 of 6 working, 1 leaving soon")
}

// At this width a cell is half an hour. Oliver wakes at 7, and works from 08:30 to 17:00.
test "a day slides left past the line" {
  expect has_row(screen("2027-01-06 12:00"), ["Oliver", "·░░░███████│██████████░"])
  expect has_row(screen("2027-01-06 12:30"), ["Oliver", "░░░████████│█████████░"])
  expect has_row(screen("2027-02-15 12:00"), ["Oliver", "·~~~~~~~~~~│~~~"])
}

test "the hours below a strip skip where that place's clocks do" {
  shown = screen("2027-03-14 06:00", size: (130, 24))
  expect has_row(shown, ["San Fran", "23  Sun 1   3   4"])
  expect has_row(shown, ["São Paulo", "Sun 1   2   │3   4"])
}

test "the hours below a strip stay apart when the clocks go forward" {
  london = screen("2027-03-27 22:00", size: (100, 24))
  expect has_row(london, ["London", "22    Sun", " 4     6 "]) and not london.contains("Sun2")

  var state = app_at("2027-09-25 11:00", example_team.replace("Europe/London", "Pacific/Chatham"))
  expect not render(edit state, "", (120, 24)).contains("34")
}

test "shared time and a suggested call are marked above the strips" {
  // João's lunch divides the time that he shares with Oliver.
  expect has_row(screen("2027-01-06 11:00", "j j "), ["2 selected", " │  ━━━━━━  ━━"])
  expect has_row(screen("2027-01-07 03:00", " jjjj "), ["2 selected", " │   ◆◆"])
}

test "booked time is marked on each attendee's strip, and isn't shared time" {
  shown = screen("2027-01-11 00:00", "j j j ", lines: noon_booking)
  expect has_row(shown, ["João", "░▓▓████░"]) and shown.contains(" ━━━━\n")
  expect has_row(shown, ["Oliver", "█▓▓█"]) and has_row(shown, ["Amara", "█▓▓█"])
  expect shown.count("▓") == 6
}

test "a booking that's shorter than a cell gets just one" {
  (minute, length) = (each(0, 1, 15, 29), each(1, 15, 29))
  booking = "booking 2027-01-11 12:{minute.zero_pad(2)} UTC {length} minutes with Oliver"
  expect screen("2027-01-11 00:00", lines: booking).count("▓") == 1
}

// Moving and looking around

test "the list scrolls with the cursor, which stops at each end" {
  expect has_row(screen("2027-01-06 12:00", "kk", (80, 14)), ["›", "Maya"])
  bottom = screen("2027-01-06 12:00", "jjjjjjjj", (80, 12))
  expect has_row(bottom, ["›", "Lachlan"]) and not bottom.contains("Maya")
}

test "Page Down and Page Up go as far as the list does, and the arrows go by one" {
  (page_down, page_up, up, down) = ("\x1b[6~", "\x1b[5~", "\x1b[A", "\x1b[B")
  var state = app_at("2027-01-11 00:00")
  for (key, name, visible) in [
    ("", "Maya", "1-4 of 6"),
    (page_down, "Lachlan", "3-6 of 6"),
    (up, "Priya", "3-6 of 6"),
    (page_up, "Maya", "1-4 of 6"),
    (down, "João", "1-4 of 6"),
  ] {
    shown = render(edit state, key, (80, 14))
    expect shown.contains("›[ ] {name}") and shown.contains(visible)
  }
}

test "the strips can be turned away from the present, and back" {
  expect has_row(screen("2027-01-06 12:00", "llll"), ["◂ now", "+1d"])
  expect screen("2027-01-06 12:00", "hhhhhhhh").contains("now ▸")
  expect screen("2027-01-06 12:00", "lllln") == screen("2027-01-06 12:00")
}

test "Enter turns the strips to a window that's off the screen" {
  expect not screen("2027-01-09 08:00", "j j ").contains("━")
  expect screen("2027-01-09 08:00", "j j \r").contains(" ━━━━━━  ━━\n")
}

test "looking back stops at the start of the calendar" {
  var state = app_at("0001-01-01 00:00")
  for _ in 0..3000 { state.look_ahead(-3 * hour) }
  expect render(edit state, "h", (80, 24)) == screen("0001-01-01 00:00")
}

test "the strips can be drawn however far they're turned, from any start" (presses: i32) {
  var state = app_at(each("0001-01-01 00:00", "2027-01-06 08:00", "9990-12-31 23:59"))
  state.look_ahead(Int(presses) * 3 * hour)
  expect has_row(render(edit state, "", (80, 24)), ["›", "Maya"])
}

test "? opens the help, which takes the keys until it's closed" {
  expect has_row(screen("2027-01-06 12:00", "?"), ["███ working", "··· asleep"])
  expect screen("2027-01-06 12:00", "?").contains("▓▓▓ booked")
  expect has_row(screen("2027-01-06 12:00", "?"), ["] [", "next offer"])
  expect has_row(screen("2027-01-06 12:00", "?"), ["1-9", "how many weeks"])
  expect has_row(screen("2027-01-06 12:00"), ["[] offer", "r book", "q quit"])
  expect screen("2027-01-06 12:00", "? a?") == screen("2027-01-06 12:00")
}

// Windows and their offers

test "selecting people counts down to their next window, in each one's own time" {
  expect screen("2027-01-06 08:00").contains("Select people")
  shown = screen("2027-01-06 08:00", "j j ")
  expect has_row(shown, ["[x]", "João"]) and has_row(shown, ["[ ]", "Maya"])
  expect shown.contains("Next shared window in 4:00:00 · Wed 6 Jan 12:00 UTC, for 3h")
  expect shown.contains("João Wed 09:00-12:00, Oliver Wed 12:00-15:00")
  expect not shown.contains("awkward")
}

test "an open window counts down to its end" {
  expect screen("2027-01-06 12:20", "j j ").contains("open now, and closes in 2:40:00")
}

test "a window's offer is below its local times, if two or more are selected" {
  expect screen("2027-01-11 00:00", "j j j ").contains("""
    Next shared window in 12:00:00 · Mon 11 Jan 12:00 UTC, for 3h
    João Mon 09:00-12:00, Oliver Mon 12:00-15:00, Amara Mon 13:00-16:00
    Press r to book Mon 11 Jan 12:00 UTC, for 1h
    """)
  expect not screen("2027-01-11 00:00", each("j ", " jjjj ")).contains("Press r")
}

test "an open window is offered from the next quarter hour if that fits, and else from now" {
  (now, minutes, offered) = each(
    ("12:20", 60, "12:30 UTC, for 1h"),
    ("12:30", 60, "12:30 UTC, for 1h"),
    ("13:46", 60, "14:00 UTC, for 1h"),
    ("14:05", 50, "14:05 UTC, for 50m"),
    ("00:00", 50, "12:00 UTC, for 50m"),
  )
  var state = app_at("2027-01-11 {now}", example_team.replace("60 minutes", "{minutes} minutes"))
  expect render(edit state, "j j j ", (80, 24)).contains("Press r to book Mon 11 Jan {offered}")
}

test "a window that's still to come is offered from its start, whatever minute that is" {
  booking = "booking 2027-01-11 12:00 UTC 7 minutes with Oliver"
  expect screen("2027-01-11 00:00", "j j j ", lines: booking).contains("book Mon 11 Jan 12:07 UTC")
}

test "+ and - change how much time is enough" {
  expect screen("2027-01-06 14:15", "j j ").contains("Next shared window in 1:45:00")
  expect screen("2027-01-06 14:15", "j j -").contains("open now, and closes in 0:45:00")
  expect screen("2027-01-06 14:15", "j j +").contains("Thu 7 Jan 12:00 UTC")
  expect screen("2027-01-06 14:15", "------").contains("selected, for 15m")
}

test "= is +, and both it and - go to the next quarter hour, up to a day" {
  (keys, length) = each(("=", "1h"), ("+", "1h"), ("-", "45m"), ("=".repeat(100), "1d"))
  var state = app_at("2027-01-11 00:00", example_team.replace("60 minutes", "50 minutes"))
  expect render(edit state, keys, (80, 24)).contains("0 selected, for {length}  ")
}

// Steps and weeks

test "] steps through the offers, and [ goes back" {
  (keys, offered) = each(
    ("]", "Mon 11 Jan 13:00"),
    ("]]", "Mon 11 Jan 14:00"),
    ("]]]", "Tue 12 Jan 12:00"),
    ("]]][", "Mon 11 Jan 14:00"),
    ("][[]", "Mon 11 Jan 13:00"),
    ("]]  ", "Mon 11 Jan 12:00"),
    ("]]+-", "Mon 11 Jan 12:00"),
  )
  expect screen("2027-01-11 00:00", "j j j {keys}").contains("Press r to book {offered} UTC")
}

test "] steps through suggested calls too" {
  (presses, offered) = each((1, "Wed 13"), (2, "Thu 14"), (3, "Fri 15"), (4, "Tue 19"))
  shown = screen("2027-01-11 00:00", " jjjj " + "]".repeat(presses))
  expect has_row(shown, ["Least awkward call", "{offered} Jan 04:30 UTC"])
}

test "a step into a window is offered from a quarter hour, and counted down to from now" {
  var state = app_at("2027-01-11 00:00", example_team.replace("60 minutes", "50 minutes"))
  shown = render(edit state, "j j j ]", (80, 24))
  expect shown.contains("Next shared window in 12:50:00 · Mon 11 Jan 12:50 UTC, for 2h 10m")
  expect shown.contains("Press r to book Mon 11 Jan 13:00 UTC, for 50m")
}

test "a suggested call can start just as the last offer ends" {
  // They're only both awake for the half hour between Ann's work and Bo's.
  people =
    "person Ann\nin P\nwork 9-12\nsleep 12:30-9\nperson Bo\nin P\nwork 12:30-17\nsleep 17-12\n"
  var state = app_at("2027-01-11 00:00", "meeting 15 minutes\nplace P\nclock UTC\n{people}")
  expect has_row(render(edit state, "a]", (80, 24)), ["Least awkward call", "Mon 11 Jan 12:15"])

  // Once that minute has begun, it's too late.
  state.set_time(clocks.moment_of(utc("2027-01-11 12:15")))
  expect has_row(render(edit state, "", (80, 24)), ["Least awkward call", "Tue 12 Jan 12:00"])
}

test "if there's nothing later, the offer stays" {
  away = "person Zed\nin London\nwork 9-10\nsleep 10-9\nholiday 2027-01-12 to 2028-06-01"
  shown = screen("2027-01-11 00:00", "jj jjjj ]", lines: away)
  expect shown.contains("Press r to book Mon 11 Jan 09:00 UTC") and shown.contains("nothing later")
  expect screen("2027-01-11 00:00", each("]", "a]")).contains("nothing later")
}

test "stepping stops before the calendar does" {
  yearly = "person Zed\nin London\nwork 9-10\nsleep 23-7\n"
    + List.filled_by(10, nth => "holiday {9990 + nth}-01-02 to {9990 + nth}-12-31\n").join("")
  shown = screen("9990-12-31 00:00", "jjjjjj " + "]".repeat(12), lines: yearly)
  expect shown.contains("nothing later") and shown.contains("1 Jan 09:00 UTC")
}

test "a digit says how many weeks the offer is for, and 0 does nothing" {
  weeks = each(2..=9)
  once = screen("2027-01-11 00:00", "j j j ")
  expect screen("2027-01-11 00:00", "j j j {weeks}{each("", "0")}")
    == once.replace("for 1h\n↑", "for 1h, weekly {weeks} times\n↑")
  expect screen("2027-01-11 00:00", "j j j {weeks}1") == once
}

test "the number of weeks stays through a step, or a change of selection or length" {
  keys = each("]", "]][", "  ", "aa kk ", "+", "-")
  once = screen("2027-01-11 00:00", "j j j {keys}")
  expect screen("2027-01-11 00:00", "j j j 3{keys}") == once.replace("\n↑", ", weekly 3 times\n↑")
}

test "the number of weeks isn't shown without a window to book, or changed from the help" {
  (before, after) = each((" jjjj ", ""), ("j ", ""), ("a", ""), ("j j j ?", "?"))
  expect screen("2027-01-11 00:00", "{before}3{after}")
    == screen("2027-01-11 00:00", before + after)
}

// Suggested calls

test "without a window it suggests a call, and says who is put out" {
  shown = screen("2027-01-06 08:00", " jjjj ")
  expect shown.contains("No shared window of 1h in the next year.")
  expect shown.contains("Least awkward call in 20:30:00 · Thu 7 Jan 04:30 UTC, for 1h")
  expect shown.contains("Maya Wed 20:30-21:30 (4h 30m late), Priya Thu 10:00-11:00")
}

test "it suggests nothing if somebody is always asleep" {
  expect screen("2027-01-06 08:00", "a").contains("No call to suggest")
  expect screen("2027-01-06 08:00", "a")
    .contains("could talk this week without Maya or Priya or Lachlan.")
  expect screen("2027-01-06 08:00", "aa").contains("Select people")
}

test "it doesn't say that somebody is always asleep if they're both awake from 07:10 to 08:10" {
  people = "person A\nin P\nwork 9-16\nsleep 23-7:10\nperson B\nin P\nwork 0-7\nsleep 8:10-23\n"
  var state = app_at("2027-01-06 08:00", "place P\nclock UTC\n{people}")
  expect render(edit state, "a", (80, 24))
    .contains("No call to suggest: none starting on a quarter hour avoids sleep and holidays.")
}

test "one person with no window isn't told about calls" {
  shown = screen("2027-01-06 08:00", " " + "+".repeat(32))
  expect shown.contains("No shared window of 9h in the next year.") and not shown.contains("call")
}

// Turns

test "the last turn is above the suggested call, and not between it and its times" {
  shown = screen("2027-01-11 00:00", " jjjj ", lines: "call 2027-01-05 04:30 UTC late for Maya")
  expect shown.contains("""
    No shared window of 1h in the next year.
    Last turn: Maya (late), Tue 5 Jan 04:30 UTC
    Least awkward call in 17:00:00 · Mon 11 Jan 17:00 UTC, for 1h
    Priya Mon 22:30-23:30 (5h late), Maya Mon 09:00-10:00
    """)
}

test "a call that's weeks away doesn't count as the last one" {
  shown = pair_screen([priyas_turn, "call 2027-03-02 04:30 UTC late for Maya"])
  expect has_row(shown, ["Least awkward call", "Tue 12 Jan 04:30 UTC"])
  expect shown.contains("Maya Mon 20:30-21:30 (4h 30m late)")
  expect has_row(shown, ["Agreed call", "Tue 2 Mar 04:30 UTC: Maya (late)"])
}

test "a call that doesn't count yet doesn't hide one that does" {
  shown = pair_screen([
    "call 2027-01-05 04:30 UTC late for Maya",
    "call 2027-03-02 04:30 UTC late for Maya",
    "call 2027-03-08 17:00 UTC late for Priya",
  ])
  expect has_row(shown, ["Least awkward call", "Mon 11 Jan 17:00 UTC"])
  expect has_row(shown, ["Agreed call", "Tue 2 Mar 04:30 UTC: Maya (late)"])
}

test "tomorrow's agreed call is shown, and not the one in March" {
  shown = pair_screen([
    "call 2027-01-12 04:30 UTC late for Maya",
    "call 2027-03-01 17:00 UTC late for Priya",
  ])
  expect has_row(shown, ["Agreed call", "Tue 12 Jan 04:30 UTC: Maya (late)"])
  expect has_row(shown, ["Least awkward call", "Mon 11 Jan 17:00 UTC"])
}

test "a call counts until a week after the first possible one" {
  (start, suggested) = each(("01:29", "Mon 11 Jan 17:00 UTC"), ("01:30", "Tue 12 Jan 04:30 UTC"))
  shown = pair_screen([priyas_turn, "call 2027-01-18 {start} UTC late for Maya"])
  expect has_row(shown, ["Least awkward call", suggested])
}

test "an agreed call is left out just if it starts with the booking that's shown" {
  (start, is_shown) = each(("04:30", false), ("04:29", true))
  shown = pair_screen([
    "booking 2027-01-12 {start} UTC 60 minutes with Maya, Priya",
    "call 2027-01-12 04:30 UTC late for Maya",
    priyas_turn,
  ])
  expect shown.contains("Booked in") and not shown.contains("Last turn")
  expect shown.contains("Agreed call") == is_shown
}

// A recorded call of Maya's, Oliver's or Priya's. With so few times, they're often shared.
data Entry { person: Int where 0 <= it < 3, nth: Int where -3 <= it <= 4, side: Side }

type Entries = List<Entry> where it.size <= 8

fn Entry.name(self) -> Text { Text(["Maya", "Oliver", "Priya"][@person]) }

fn Entry.start(self) -> Int { utc("2027-01-11 00:00") + @nth * 4 * clocks.day }

fn Entry.line(self) -> Text {
  ledger.call_line(Taker { name: @name(), turn: Turn { start: @start(), side: @side } })
}

test "the soonest call to come of those selected is shown, or else their last" (entries: Entries) {
  set_time_limit(120s)
  shown = pair_screen([entries.map(entry => entry.line()).join("\n")])
  theirs = entries.filter(entry => entry.name() != "Oliver").sorted_by(entry => entry.nth)
  chosen = theirs.first_where(entry => entry.nth > 0) else theirs.last() else {
    expect not shown.contains("Agreed call") and not shown.contains("Last turn")
    return
  }

  takers = ["Maya", "Priya"].filter_map(name => {
    own = try theirs.last_where(entry => entry.name() == name and entry.nth == chosen.nth)
    "{name} ({own.side.name})"
  })

  (names, when) = (takers.join(", "), wording.utc_time(chosen.start()))
  if chosen.nth > 0 {
    expect shown.contains("Agreed call in {4 * chosen.nth}d 0:00:00 · {when}: {names}\n")
  } else {
    expect shown.contains("Last turn: {names}, {when}\n")
  }
}

// Somebody to select from the example team, and their turn, which may be past or still to come.
data Pick { position: Int where 0 <= it < 6, turn_in_hours: i8? }

test "local times always come straight after the line of the call or window that they describe" (
  first: Pick,
  second: Pick,
  third: Pick?,
  hours: u16,
) {
  set_time_limit(120s)
  now = utc("2027-01-01 00:00") + Int(hours) * hour
  picks = [some(first), some(second), third].filter_map(pick => pick)
  people = team_file.parse(example_team).people
  calls = picks.filter_map(pick => {
    turn = Turn { start: now + Int(try pick.turn_in_hours) * hour, side: :late }
    ledger.call_line(Taker { name: people[pick.position].name, turn })
  })

  var state = app_at("2027-01-01 00:00", example_team + calls.join("\n"), Int(hours) * hour)
  keys = List.filled_by(6, row => if picks.any(pick => pick.position == row) { " j" } else { "j" })
  lines = render(edit state, keys.join(""), (200, 40)).lines().map(line => "{line}")
  start = state.plan.next()?.start else return
  heading = if state.plan.call is not none { "Least awkward call in" } else { "Next shared window" }
  for member in state.selected() {
    local_start = "{member.name} {wording.local_time(member.local(start))}-"
    row = lines.find_where(line => line.contains(local_start)) else panic("no {local_start}")
    above = lines[row - 1]
    if start == now {
      expect above.starts_with("Shared window open now")
    } else {
      expect above.starts_with(heading) and above.contains(wording.utc_time(start))
    }
  }
}

// The next booking

test "the summary begins with the next booking of anyone selected, and all its attendees" {
  booking = "booking 2027-01-11 12:30 UTC 120 minutes with Amara, Priya"
  expect screen("2027-01-11 00:00", "j j j ", lines: booking).contains("""
    ─
    Booked in 12:30:00 · Mon 11 Jan 12:30 UTC, for 2h
    Amara Mon 13:30-15:30, Priya Mon 18:00-20:00
    Next shared window in 1d 12:00:00 · Tue 12 Jan 12:00 UTC, for 3h
    """)
  expect not screen("2027-01-11 00:00", each("j j ", ""), lines: booking).contains("Booked")
}

test "a booking that has begun counts down to its end, and then goes" {
  booking = "booking 2027-02-15 10:00 UTC 60 minutes with Oliver, Amara"
  expect screen("2027-02-15 10:00", "jjj ", lines: booking).contains("ends in 1:00:00")
  expect screen("2027-02-15 10:20", "jjj ", lines: booking).contains("""
    ─
    Booked now, and ends in 0:40:00
    Oliver Mon 10:00-11:00 (on holiday), Amara Mon 11:00-12:00
    """)
  after = screen("2027-02-15 11:00", "jjj ", lines: booking)
  expect not after.contains("Booked") and not after.contains("Oliver Mon")
}

test "a booking that touches both sleep and a holiday says asleep" {
  (start, times) = each(("06:59", "06:59-07:59 (asleep)\n"), ("22:01", "22:01-23:01 (asleep)\n"))
  booking = "booking 2027-02-15 {start} UTC 60 minutes with Oliver"
  expect screen("2027-02-15 00:00", "jj ", lines: booking).contains("Oliver Mon {times}")
}

test "the earliest booking is shown, and on a tie the first in the file" {
  shown = pair_screen([
    "booking 2027-01-10 23:00 UTC 60 minutes with Maya",
    "booking 2027-01-14 12:00 UTC 10 minutes with Maya",
    "booking 2027-01-13 12:00 UTC 30 minutes with Priya",
    "booking 2027-01-13 12:00 UTC 20 minutes with Maya",
    "booking 2027-01-12 12:00 UTC 40 minutes with Oliver",
  ])
  expect has_row(shown, ["Booked in 2d 12:00:00 · Wed 13 Jan 12:00 UTC, for 30m"])
}

test "a booking is shown even if nothing else is found, or it's the last that can be made" {
  booking = "booking 9999-12-30 00:00 UTC 1440 minutes with Lachlan"
  shown = screen("2027-01-11 00:00", "a", lines: booking)
  expect has_row(shown, ["Booked in", "Thu 30 Dec 00:00 UTC, for 1d"])
  expect shown.contains("none starting on a quarter hour avoids sleep, holidays and")
}

// Screens of any size

test "any keys can be drawn on a screen of any size" (
  choices: List<u8>,
  columns: u8,
  rows: u8,
  at: u16,
) {
  set_time_limit(120s)
  var state = app_at("2027-03-01 00:00", minutes_later: at)
  var session = ui.Session.new((columns, rows % 50))
  for choice in choices.first_items(20) {
    _ = session.render((edit provider) => with ui.View = edit provider {
      _ = show_seen(edit state, none)
    })

    events = session.active_events()
    if events.is_empty() { break }
    session.send_event(events[choice % events.size])
  }
}

test "a small screen keeps some of the team in view" {
  shown = screen("2027-01-06 08:00", " jjjj ", (50, 12))
  expect shown.contains("›[x] Priya") and shown.contains("Least awkward call in 20:30:00")
}

test "a short screen shows the suggested call, and not the last turn" {
  shown = pair_screen([mayas_turn], (80, each(9, 8)))
  expect has_row(shown, ["Least awkward call", "Mon 11 Jan 17:00 UTC"])
  expect not shown.contains("Last turn")
}

test "a suggested call can be drawn with next to no room" {
  expect pair_screen([mayas_turn], each((0, 0), (0, 24), (1, 24), (80, 1))) succeeds
}

test "no warning or notice pushes the cursor's strip off the screen" (
  warning_words: u8,
  notice_words: u8,
  extra_rows: u8,
) {
  var state = app_at("2027-01-06 08:00")
  state.notice = "a notice ".repeat(notice_words)
  warning = "a warning ".repeat(warning_words)
  var session = ui.Session.new((80, 16 + extra_rows % 20))
  frame = session.render((edit provider) => with ui.View = edit provider {
    _ = show_seen(edit state, warning)
  })

  expect has_row(frame.text(), ["›", "Maya", "│"])
}

test "beside a window, the booking gives way first, and the offer last" {
  starts = ["Booked in", "João Mon 09:00-10:00", "Next shared", "João Mon 10:00-12:00", "Press r"]
  (rows, kept) = each((4, ""), (5, "4"), (8, "24"), (11, "234"), (14, "0234"), (17, "01234"))
  var state = app_at("2027-01-11 00:00", example_team + noon_booking)
  _ = render(edit state, "j j j ", (80, 24))
  shown = summary_rows(edit state, (80, rows))
  expect shown.size == kept.size
  for index, digit in kept.bytes { expect shown[index].starts_with(starts[digit - '0']) }
}

test "r can book just when the whole of the offer is on the screen" {
  set_time_limit(120s)
  (keys, offer) = each(
    ("j j j ", "Press r to book Mon 11 Jan 13:00 UTC, for 1h"),
    ("j j j 4", "Press r to book Mon 11 Jan 13:00 UTC, for 1h, weekly 4 times"),
    (" jjjj ", "Least awkward call in 1d 4:30:00 · Tue 12 Jan 04:30 UTC, for 1h"),
  )
  warning = each(none, some("a warning ".repeat(40)))
  var state = app_at("2027-01-11 00:00", example_team + noon_booking)
  _ = render(edit state, keys, (80, 24))
  for columns in [30, 44, 62, 80] {
    for rows in 0..=16 {
      var session = ui.Session.new((columns, rows)), request: Request? = none
      shown = session.render((edit provider) => with ui.View = edit provider {
        _ = show_seen(edit state, warning)
      })

      session.send_keys("r")
      _ = session.render((edit provider) => with ui.View = edit provider {
        request = show_seen(edit state, warning) else request
      })

      is_whole = shown.text().words().list().join(" ").contains(offer)
      some(:book_offer(is_cut)) = request else panic("r wasn't passed on")
      expect state.offer().refusal(is_cut, is_seen: true)
        == if is_whole { none } else { some(Refusal.cut) }
    }
  }
}

// The rows between the separator and the keys.
fn summary_rows(edit state: App, size: (Int, Int)) -> List<Text> {
  rows = render(edit state, "", size).lines().map(row => Text(row))
  separator = rows.find_last_where(row => row.starts_with("──")) else panic("no separator")
  copy rows[separator + 1..rows.size - 1]
}

// Takes rows from a summary's lines, in the order in which they give way, until it fits. A line
// that has lost some ends in an ellipsis.
fn shortened(lines: [List<Text>], columns: Size, room: Int) -> List<Text> {
  var left = copy lines
  (booking, booked_times, window, turn, call, times) = (0, 1, 2, 3, 4, 5)
  for index in [booked_times, booking, turn, times, window, call] {
    while left.sum(rows => rows.size) > room and left[index].pop() is not none {
      if edit left[index].last() is some(row) {
        row = "{row.pad_end(columns).char_list()[..columns - 1].map(c => "{c}").join("")}…"
      }
    }
  }

  left.flat_map(rows => rows)
}

test "on a screen of any size, the summary's lines give way in order, and the call last" {
  set_time_limit(120s)
  (keys, added) = each(
    (" jjjj ", ""),
    (" jjjj ", mayas_turn),
    (" j j j j ", "call 2027-03-02 04:30 UTC late for Maya"),
    (" jjjj ", "{mayas_turn}\nbooking 2027-01-11 12:00 UTC 60 minutes with Lachlan, Priya"),
  )
  var state = app_at("2027-01-11 00:00", example_team + added)
  _ = render(edit state, keys, (80, 24))
  for columns in [20, 30, 39, 40, 60, 61, 80, 200] {
    whole = summary_rows(edit state, (columns, 80))
    call = whole.find_where(row => row.starts_with("Least awkward")) else panic("no call")
    times = call
      + (whole[call..].find_where(
        row => state.selected().any(member => row.starts_with(member.name))
      ) else panic("no local times"))
    window = whole.find_where(row => row.starts_with("No shared")) else panic("no window")
    booked_times = whole.find_where(row => row.starts_with("Lachlan")) else 0
    turn = if added.is_empty() { call } else { call - 1 }
    starts = [0, booked_times, window, turn, call, times, whole.size]
    lines = List.filled_by(6, index => copy whole[starts[index]..starts[index + 1]])

    // The summary has a third of the rows between the heading and the keys.
    for rows in 4..=3 * whole.size + 2 {
      expect summary_rows(edit state, (columns, rows)) == shortened(lines, columns, (rows - 2) / 3)
    }
  }
}
