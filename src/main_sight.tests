// The whole program only books the offer that the user saw.
import server/scenarios { HostProcess, read_file, start_command, write_file }
import ./helpers { example_team, other_booking, trio_bookings }
import ./main { on_machine, press, run_at, run_with_trio, screen }

with scenarios

const offer_changed = "Not booked: the offer has just changed. Check it, and press r again."

// Stops the program while the file is rewritten, some time passes, and then the keys are typed.
fn hold_up(program: HostProcess, contents: Str, time: Duration, keys: Str) {
  program.signal(:stop)
  write_file("team.txt", contents)
  scenarios.wait(time)
  program.type_text(keys)
  program.signal(:cont)
  scenarios.wait(1s)
}

// An offer that changes

test "r doesn't book the offer that an edit has put in the place of the one I saw" {
  run_with_trio(program => {
    taken = "{example_team}booking 2027-01-11 12:00 UTC 180 minutes with Amara\n"
    hold_up(program, taken, 3s, each("r", "rr"))
    expect read_file("team.txt") == taken and screen(program).contains(offer_changed)

    expect screen(program).contains("Press r to book Tue 12 Jan 12:00 UTC, for 1h")
    press(program, "r", "Booked Tue 12 Jan 12:00 UTC.")
    expect read_file("team.txt") == taken + trio_bookings(["2027-01-12 12:00"])
  })
}

test "a weekly offer doesn't turn into one early call that I haven't seen" {
  run_at("2027-02-11T00:00:00Z", program => {
    press(program, "j j j 2", "Press r to book Thu 11 Feb 12:00 UTC, for 1h, weekly 2 times")
    taken = "{example_team}booking 2027-02-11 12:00 UTC 180 minutes with Amara\n"
    hold_up(program, taken, 3s, "r")
    expect read_file("team.txt") == taken and screen(program).contains(offer_changed)
  })
}

test "r is refused behind any number of keys that waited with it" {
  run_with_trio(program => {
    taken = "{example_team}booking 2027-01-11 12:00 UTC 180 minutes with Amara\n"
    wheel = "\x1b[<64;10;10M"
    hold_up(program, taken, 3s, each(wheel, "\x1b[1;5P\x1b[1;5Q").repeat(800) + "r")
    expect read_file("team.txt") == taken and screen(program).contains(offer_changed)
  })
}

// An offer that's hidden

test "r is refused on a screen that's too short for the offer" {
  run_with_trio(program => {
    program.resize(80, 4)
    scenarios.wait(1s)
    press(program, "r", "Not booked: the screen is too short to show the offer.")
    expect read_file("team.txt") == example_team
  })
}

test "an offer that changed while it was hidden isn't booked as it comes into view" {
  run_with_trio(program => {
    is_help = each(true, false)
    if is_help { program.type_text("?") } else { program.resize(80, 4) }
    taken = "{example_team}booking 2027-01-11 12:00 UTC 180 minutes with Amara\n"
    write_file("team.txt", taken)
    scenarios.wait(3s)

    program.resize(80, 24)
    press(program, if is_help { "?r" } else { "r" }, "Not booked")
    expect read_file("team.txt") == taken
    press(program, "r", "Booked Tue 12 Jan 12:00 UTC.")
  })
}

// Typing ahead

test "keys that are typed ahead book the offer that they lead to" {
  run_with_trio(program => {
    contents = example_team + each("", other_booking)
    hold_up(program, contents, each(0s, 3s, 90s), "]r")
    expect read_file("team.txt") == contents + trio_bookings(["2027-01-11 13:00"])
  })
}

test "a second r that's typed ahead books the next offer, unless an edit got in" {
  run_with_trio(program => {
    (taken, booked) = each(("", ["12:00", "13:00"]), ("13:00", ["12:00"]), ("12:00", []))
    theirs = if taken == "" { "" } else { "booking 2027-01-11 {taken} UTC 5 minutes with João\n" }
    write_file("team.txt", example_team + theirs)
    press(program, "rr", if taken == "" { "Booked Mon 11 Jan 13:00" } else { offer_changed })
    lines = booked.map(start => trio_bookings(["2027-01-11 {start}"])).join("")
    expect read_file("team.txt") == example_team + theirs + lines
  })
}

// Generated edits and keys

// Each of these changes the time, the length or the people of an offer that's a key or two away.
table Edit     | from: Str      | to: Str {
  takes_first  | "meeting"      | "booking 2027-01-11 12:30 UTC 60 minutes with Amara\nmeeting"
  takes_second | "meeting"      | "booking 2027-01-11 13:30 UTC 15 minutes with Oliver\nmeeting"
  takes_priya  | "meeting"      | "booking 2027-01-12 12:00 UTC 60 minutes with Priya\nmeeting"
  shortens     | "60 minutes"   | "30 minutes"
  renames      | "Amara"        | "Amina"
  adds_person  | "person Priya" | "person Zed\nin Lagos\nwork 9-17\nsleep 23-7\nperson Priya"
  cuts_hours   | "08:00-16:30"  | "08:00-13:30"
}

table Press    | keys: Str {
  later        | "]"
  earlier      | "["
  longer       | "+"
  shorter      | "-"
  weekly       | "2"
  next_person  | "j "
  person_above | "k "
}

type Presses = List<Press> where it.size <= 3

fn booking_rows(path: Str) -> List<Text> {
  contents = read_file(path) else panic("{path} has gone")
  contents.lines().filter(row => row.starts_with("booking ")).map(row => Text(row))
}

// A second copy shows the same screen and gets the same keys at once, with nothing in between.
test "whatever changes unseen, r books what my keys would have booked, or says why not" (
  change: Edit?,
  presses: Presses,
  is_long: Bool,
) {
  set_time_limit(120s)
  on_machine(() => {
    write_file("calm.txt", example_team)
    programs = ["team.txt", "calm.txt"].map(path => {
      start_command("{path} --at 2027-01-11T12:29:00Z", has_terminal: true)
    })

    for program in programs {
      press(program, "j j j ", "Press r to book Mon 11 Jan 12:30 UTC")
    }

    keys = presses.map(each => each.keys).join("") + "r"
    programs[1].type_text(keys)
    scenarios.wait(1s)
    programs[1].type_text("q")

    edited = if change is some(made) {
      example_team.replace(made.from, made.to)
    } else {
      Text(example_team)
    }

    hold_up(programs[0], edited, if is_long { 2m } else { 3s }, keys)
    if read_file("team.txt") == edited {
      notice = screen(programs[0]).lines()[23]
      expect ["Not booked", "Couldn't book", "no offer", "Select two"].any(
        why => notice.contains(why)
      )
      expect change is not none or is_long or booking_rows("calm.txt").is_empty()
    } else {
      expect booking_rows("team.txt")[edited.count("\nbooking ")..] == booking_rows("calm.txt")
    }
  })
}
