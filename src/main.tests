// These tests run the real main on a simulated machine, where waiting takes no time.
import extra/tui
import server/scenarios {
  HostProcess, becomes_true, read_file, run_command, start_command, write_file,
}
import ./helpers { example_team, half_written_notice, noon_booking, pair_booking, trio_bookings }

with scenarios

fn screen(program: HostProcess) -> Text {
  var pane = tui.Pane.new(80, 24, 0)
  _ = pane.push(program.terminal_output().bytes)
  pane.frame(0).text()
}

// Types the keys, and waits for the screen to show the text.
fn press(program: HostProcess, keys: Str, expected: Str) {
  program.type_text(keys)
  expect becomes_true(5s, () => screen(program).contains(expected))
}

fn start_at(moment: Str) -> HostProcess {
  program = start_command("team.txt --at {moment}", has_terminal: true)
  press(program, "", "Team World Clock")
  program
}

// Runs the scene on a machine whose team.txt has this text.
fn on_machine(team: Str = example_team, scene: fn()) {
  scenarios.run(main, autostart: false, () => {
    write_file("team.txt", team)
    scene()
  })
}

// The same, with one copy of the program already started at this moment.
fn run_at(moment: Str, team: Str = example_team, scene: fn(HostProcess)) {
  on_machine(team, () => scene(start_at(moment)))
}

// The same, with João, Oliver and Amara selected as Monday 11 January 2027 begins.
fn run_with_trio(team: Str = example_team, scene: fn(HostProcess)) {
  run_at("2027-01-11T00:00:00Z", team, program => {
    press(program, "j j j ", "Press r to book Mon 11 Jan 12:00 UTC, for 1h")
    scene(program)
  })
}

test "the clock runs until q is pressed" {
  run_at("2027-01-06T16:31:57Z", program => {
    press(program, "", "leaves in 29m")
    press(program, "", "leaves in 28m")
    program.type_text("q")
    expect program.wait_for_exit(1s) == 0
  })
}

test "Ctrl-C isn't a success" {
  run_at("2027-01-06T12:00:00Z", program => {
    program.type_text("\x03")
    expect program.wait_for_exit(1s) == 130
  })
}

test "the terminal is put back after q, and after SIGTERM" {
  run_at("2027-01-06T12:00:00Z", program => {
    if each(true, false) { program.type_text("q") } else { program.signal(:term) }
    _ = program.wait_for_exit(10s)
    leave_full_screen = "\x1b[?1049l"
    expect program.terminal_output().contains(leave_full_screen)
  })
}

test "it says why it can't start" {
  on_machine(() => {
    write_file("bad.txt", "place Atlantis\n  clock wet\n")
    (arguments, code, message) = each(
      ("missing.txt", 1, "no such file"),
      (
        "bad.txt",
        1,
        `bad.txt: line 2: expected a zone such as Asia/Tokyo or UTC+9, but found "wet"`,
      ),
      ("team.txt --at noon", 2, "--at needs a time"),
      ("team.txt --at 9999-12-31T00:00:00Z", 2, "--at needs a time"),
      ("team.txt", 1, "can't use the terminal"),
    )
    outcome = run_command(arguments)
    expect outcome.exit_code == code and outcome.stderr.contains(message)
  })
}

test "the countdown runs, and the window opens on time" {
  run_at("2027-01-06T11:59:55Z", program => {
    press(program, "j j ", "Next shared window in 0:00:03")
    press(program, "", "open now, and closes in 2:59:59")
  })
}

test "edits to the file are taken up, and the selection stays with its people" {
  run_at("2027-01-06T08:00:00Z", program => {
    press(program, "j j ", "João Wed 09:00-12:00, Oliver Wed 12:00-15:00")

    write_file("team.txt", "person Zed\n{example_team}")
    press(program, "", "Showing the last good version. team.txt: line 1: Zed needs")
    expect screen(program).contains("João Wed 09:00-12:00")

    zed = "person Zed\nin Lagos\nwork 9-17\nsleep 23-7\n"
    write_file("team.txt", zed + example_team.replace("2027-02-15 to 2027-02-26", "2027-01-06"))
    press(program, "", "João Thu 09:00-12:00, Oliver Thu 12:00-15:00")
    expect screen(program).contains("›[x] Oliver") and not screen(program).contains("last good")
  })
}

test "a file that leaves out somebody's nights is refused, at the start or later" {
  weeknights = example_team.replace("sleep 23:00-06:30", "sleep Mon-Fri 23:00-06:30")
  (who, when) = ("team.txt: line 29: Maya goes more than 30 hours", "from Sat 06:30 to Mon 23:00")
  on_machine(weeknights, () => {
    outcome = run_command("team.txt")
    expect outcome.exit_code == 1 and outcome.stderr.contains(who) and outcome.stderr.contains(when)

    write_file("team.txt", example_team)
    program = start_at("2027-01-11T00:00:00Z")
    press(program, "a", "No call to suggest")
    write_file("team.txt", weeknights)
    press(program, "", "Showing the last good version. {who}")
    expect screen(program).contains(when) and screen(program).contains("No call to suggest")
  })
}

test "a window is booked, shown as taken, and given back" {
  run_at("2027-01-11T00:00:00Z", program => {
    press(
      program,
      "j j j r",
      """
        Booked in 11:59:58 · Mon 11 Jan 12:00 UTC, for 1h
        João Mon 09:00-10:00, Oliver Mon 12:00-13:00, Amara Mon 13:00-14:00
        Next shared window in 12:59:58 · Mon 11 Jan 13:00 UTC, for 2h
        """,
    )
    expect read_file("team.txt") == example_team + noon_booking
    press(program, "u", "Mon 11 Jan 12:00 UTC, for 3h")
    expect read_file("team.txt") == example_team and not screen(program).contains("▓")
  })
}

test "a later offer is booked, and the first is then shown again" {
  run_at("2027-01-11T00:00:00Z", program => {
    press(program, "j j j ]]][r", "Mon 11 Jan 12:00 UTC, for 2h")
    expect read_file("team.txt") == example_team + trio_bookings(["2027-01-11 14:00"])
  })
}

test "a suggested call is booked with its turn, and both are undone" {
  run_at("2027-01-11T00:00:00Z", program => {
    press(program, " jjjj r", "Mon 11 Jan 17:00 UTC, for 1h")
    expect read_file("team.txt") == example_team + pair_booking("2027-01-12")
    press(program, "u", "no longer recorded")
    expect read_file("team.txt") == example_team
  })
}

test "4 books four Mondays, and one u takes them all back" {
  run_at("2027-01-11T00:00:00Z", program => {
    press(program, "j j j 4", "Press r to book Mon 11 Jan 12:00 UTC, for 1h, weekly 4 times\n")
    press(program, "r", "Booked Mon 11 Jan 12:00 UTC, weekly 4 times. Press u to undo.")
    mondays = ["2027-01-11 12:00", "2027-01-18 12:00", "2027-01-25 12:00", "2027-02-01 12:00"]
    expect read_file("team.txt") == example_team + trio_bookings(mondays)
    expect screen(program).contains("Press r to book Mon 11 Jan 13:00 UTC, for 1h\n")
    press(program, "u", "no longer recorded")
    expect read_file("team.txt") == example_team
  })
}

test "a later offer is booked weekly, the next only once, and each u undoes one r" {
  run_at("2027-01-11T00:00:00Z", program => {
    press(program, "j j j 2]", "Press r to book Mon 11 Jan 13:00 UTC, for 1h, weekly 2 times\n")
    press(program, "r", "Booked Mon 11 Jan 13:00 UTC, weekly 2 times.")
    weekly = example_team + trio_bookings(["2027-01-11 13:00", "2027-01-18 13:00"])
    expect read_file("team.txt") == weekly
    press(program, "r", "Booked Mon 11 Jan 12:00 UTC. Press u")
    expect read_file("team.txt") == weekly + noon_booking
    press(program, "u", "no longer recorded")
    expect read_file("team.txt") == weekly
    press(program, "u", "Mon 11 Jan 12:00 UTC, for 3h")
    expect read_file("team.txt") == example_team
  })
}

test "0 leaves the number of weeks, and 1 goes back to a single booking" {
  run_at("2027-01-11T00:00:00Z", program => {
    press(program, "j j j 90", "weekly 9 times\n")
    press(program, "1", "Press r to book Mon 11 Jan 12:00 UTC, for 1h\n")
    press(program, "r", "Booked Mon 11 Jan 12:00 UTC. Press u to undo.")
    expect read_file("team.txt") == example_team + noon_booking
  })
}

test "a suggested call is booked once, whatever the number of weeks" {
  run_at("2027-01-11T00:00:00Z", program => {
    press(program, " jjjj 3", "Least awkward call")
    expect not screen(program).contains("weekly")
    press(program, "r", "Booked Tue 12 Jan 04:30 UTC as the turn of Maya. Press u to undo.")
    expect read_file("team.txt") == example_team + pair_booking("2027-01-12")
  })
}

test "the number can come before the selection, and the weeks run into a new year" {
  run_at("2027-12-20T00:00:00Z", program => {
    press(program, "3j jj r", "weekly 3 times. Press u")
    booked = trio_bookings(["2027-12-20 12:00", "2027-12-27 12:00", "2028-01-03 12:00"])
    expect read_file("team.txt") == example_team + booked.replace("Oliver, ", "")
  })
}

test "an open window is booked weekly, and left whole once a week is edited" {
  run_at("2027-01-11T12:20:00Z", program => {
    press(program, "j j j 2--", "Press r to book Mon 11 Jan 12:30 UTC, for 30m, weekly 2 times\n")
    press(program, "r", "Press u to undo")
    first = example_team + trio_bookings(["2027-01-11 12:30"], 30)
    expect read_file("team.txt") == first + trio_bookings(["2027-01-18 12:30"], 30)

    by_hand = first + trio_bookings(["2027-01-18 12:30"], 45)
    write_file("team.txt", by_hand)
    press(program, "u", "That call has been edited")
    expect read_file("team.txt") == by_hand
  })
}

test "of three copies that book somebody's hour at once, only one gets it" {
  set_time_limit(120s)
  on_machine(() => {
    var programs = List<HostProcess>()
    for keys in ["j j ", "j jj ", "j j j "] {
      programs.push(start_at("2027-01-11T00:00:00Z"))
      press(programs[programs.size - 1], keys, "Press r to book Mon 11 Jan 12:00 UTC")
    }

    for program in programs { program.type_text("r") }
    for program in programs { press(program, "", "Press r to book Mon 11 Jan 13:00 UTC") }
    expect programs.count(program => screen(program).contains("Press u to undo")) == 1
    expect programs.count(program => screen(program).contains("João is already booked then")) == 2
    expect (read_file("team.txt") else "").count("\nbooking") == 1
  })
}

test "of two copies whose weeks overlap, one gets all of its own and one none" {
  on_machine(() => {
    programs = [start_at("2027-01-11T00:00:00Z"), start_at("2027-01-18T00:00:00Z")]
    for program in programs { press(program, "j j j 2", "weekly 2 times") }
    first = each(0, 1)
    programs[first].type_text("r")
    programs[1 - first].type_text("r")
    expect becomes_true(5s, () => programs.any(each => screen(each).contains("already booked in")))
    winner = programs.find_where(each => screen(each).contains("Press u")) else panic("none won")
    mondays = ["2027-01-11 12:00", "2027-01-18 12:00", "2027-01-25 12:00"]
    expect read_file("team.txt") == example_team + trio_bookings(mondays[winner..winner + 2])
  })
}

test "a recorded call passes the turn on, even after a restart" {
  run_at("2027-01-06T08:00:00Z", first => {
    press(first, "r", "Select two or more people to book a call.")
    press(first, " jjjj r", "Booked Thu 7 Jan 04:30 UTC as the turn of Maya.")
    expect read_file("team.txt") == example_team + pair_booking("2027-01-07")
    first.signal(:kill)

    second = start_at("2027-01-11T08:00:00Z")
    press(second, " jjjj ", "Last turn: Maya (late), Thu 7 Jan 04:30 UTC")
    expect screen(second).contains("Priya Mon 22:30-23:30 (5h late), Maya Mon 09:00-10:00")
  })
}

test "a call that's just been recorded counts, even if it follows a long holiday" {
  run_at("2027-02-15T00:00:00Z", program => {
    press(program, "jj jjj ", "Mon 1 Mar 08:30 UTC, for 1h")
    press(program, "r", "Mon 1 Mar 21:00 UTC, for 1h")
  })
}

test "a turn that two people shared doesn't make next week's call later" {
  run_at("2027-01-04T00:00:00Z", first => {
    press(first, " jj jj r", "Booked Mon 4 Jan 14:30 UTC as the turn of Maya, Priya.")

    second = start_at("2027-01-11T00:00:00Z")
    press(second, " jj jj ", "3 selected")
    expect screen(second).contains("Mon 11 Jan 14:30 UTC, for 1h")
    expect screen(second).contains("Maya Mon 06:30-07:30")
    expect screen(second).contains("Priya Mon 20:00-21:00")
  })
}

test "two copies record and undo at once, and keep each other's lines" {
  on_machine(() => {
    (first, second) = (start_at("2027-01-06T08:00:00Z"), start_at("2027-01-06T08:00:00Z"))
    press(first, " jjjj ", "Least awkward")
    press(second, "jj jjj ", "Least awkward")
    first.type_text("r")
    press(second, "r", "Press u")
    press(first, "", "Press u")
    both = read_file("team.txt") else ""
    expect both.starts_with(example_team)
      and both.contains(pair_booking("2027-01-07"))
      and both.count("\ncall") == 2
      and both.count("\nbooking") == 2

    write_file("team.txt", both + "# a note\n")
    scenarios.wait(3s)
    first.type_text("u")
    second.type_text("u")

    // The later of the two finds a shorter file, and has to read that before it can undo.
    scenarios.wait(3s)
    (earlier, later) = if screen(first).contains(half_written_notice) {
      (second, first)
    } else {
      (first, second)
    }

    expect screen(earlier).contains("no longer recorded")
      and screen(later).contains(half_written_notice)
    press(later, "u", "no longer recorded")
    expect read_file("team.txt") == example_team + "# a note\n"
    press(first, "u", "nothing to undo")
  })
}

test "a call isn't recorded if that would spoil the file, or the disk is full" {
  run_at("2027-01-06T08:00:00Z", program => {
    press(program, " jjjj ", "Least awkward")
    renamed = example_team.replace("Maya", "Maia")
    write_file("team.txt", renamed)
    press(program, "r", `there's no person called "Maya"`)
    expect read_file("team.txt") == renamed

    press(program, "", "[ ] Maia")
    scenarios.set_disk_fault(:full)
    press(program, "kkkk r", "the disk is full")
    expect read_file("team.txt") == renamed
  })
}

test "a power cut while recording leaves the old file or the new one" {
  run_at("2027-01-06T08:00:00Z", program => {
    press(program, " jjjj ", "Least awkward")
    simulate(() => {
      program.type_text("r")
      scenarios.wait(1s)
    })

    scenarios.power_loss()
    contents = read_file("team.txt")
    expect contents == example_team or contents == example_team + pair_booking("2027-01-07")
  })
}

test "an agreed call is counted down to, and isn't recorded twice" {
  agreed = example_team
    + "call 2027-01-06 16:30 UTC early for Maya\ncall 2027-01-06 16:30 UTC late for Oliver\n"
  run_at("2027-01-06T08:00:00Z", agreed, program => {
    press(
      program,
      " jj ",
      "Agreed call in 8:29:58 · Wed 6 Jan 16:30 UTC: Maya (early), Oliver (late)",
    )
    press(program, "r", "Press u to undo")
    expect read_file("team.txt")
      == "{agreed}booking 2027-01-06 16:30 UTC 60 minutes with Maya, Oliver\n"
  })
}

test "a booked call and the next suggestion each have their own times" {
  run_at("2027-01-04T00:00:00Z", program => {
    press(
      program,
      " jjjj r",
      """
        Booked in 1d 4:29:58 · Tue 5 Jan 04:30 UTC, for 1h
        Maya Mon 20:30-21:30, Priya Tue 10:00-11:00
        No shared window of 1h in the next year.
        Least awkward call in 16:59:58 · Mon 4 Jan 17:00 UTC, for 1h
        Priya Mon 22:30-23:30 (5h late), Maya Mon 09:00-10:00
        """,
    )
  })
}

test "recording a turn that many people share leaves the strips in view" {
  var team = "meeting 30 minutes\nplace P\nclock UTC\n"
  for number in 1..=50 {
    team += "person Ann Andersson {number}\nin P\nwork 9-12\nsleep 12:30-9\n"
    team += "person Bo Bergstrom {number}\nin P\nwork 12:30-17\nsleep 17-12\n"
  }

  run_at("2027-01-04T00:00:00Z", team, program => {
    press(program, "ar", "as the turn of")
    expect screen(program).contains("›[x] Ann") and screen(program).contains("Press u to undo")
  })
}

const their_line = "booking 2027-01-12 04:00 UTC 60 minutes with Priya, Lachlan\n"

test "r leaves a file that's half written, and books once it's whole" {
  whole = example_team + their_line
  run_with_trio(whole, program => {
    half = whole.cut_text("person Priya").0
    write_file("team.txt", half)
    press(program, "r", half_written_notice)
    expect read_file("team.txt") == half

    write_file("team.txt", whole)
    press(program, "r", "Booked Mon 11 Jan 12:00 UTC. Press u to undo.")
    expect read_file("team.txt") == whole + noon_booking
  })
}

test "u leaves a file that's half written, and undoes once it's whole" {
  run_with_trio(program => {
    press(program, "r", "Press u to undo")
    write_file("team.txt", example_team + noon_booking + their_line)
    scenarios.wait(3s)
    write_file("team.txt", example_team + noon_booking)
    press(program, "u", half_written_notice)
    expect read_file("team.txt") == example_team + noon_booking

    write_file("team.txt", example_team + noon_booking + their_line)
    press(program, "u", "no longer recorded")
    expect read_file("team.txt") == example_team + their_line
  })
}

const offer_changed = "Not booked: the offer has just changed. Check it, and press r again."

// Stops the program while the file is rewritten, some time passes, and then the keys are typed.
fn hold_up(program: HostProcess, contents: Str, time: Duration, keys: Str) {
  program.signal(:stop)
  write_file("team.txt", contents)
  scenarios.wait(time)
  program.type_text(keys)
  program.signal(:cont)
  scenarios.wait(1s)
}

test "r doesn't book the offer that an edit has put in the place of the one I saw" {
  run_with_trio(program => {
    taken = "{example_team}booking 2027-01-11 12:00 UTC 180 minutes with Amara\n"
    hold_up(program, taken, 3s, each("r", "rr"))
    expect read_file("team.txt") == taken and screen(program).contains(offer_changed)

    expect screen(program).contains("Press r to book Tue 12 Jan 12:00 UTC, for 1h")
    press(program, "r", "Booked Tue 12 Jan 12:00 UTC.")
    expect read_file("team.txt") == taken + trio_bookings(["2027-01-12 12:00"])
  })
}

test "a weekly offer doesn't turn into one early call that I haven't seen" {
  run_at("2027-02-11T00:00:00Z", program => {
    press(program, "j j j 2", "Press r to book Thu 11 Feb 12:00 UTC, for 1h, weekly 2 times")
    taken = "{example_team}booking 2027-02-11 12:00 UTC 180 minutes with Amara\n"
    hold_up(program, taken, 3s, "r")
    expect read_file("team.txt") == taken and screen(program).contains(offer_changed)
  })
}

test "keys that are typed ahead book the offer that they lead to" {
  run_with_trio(program => {
    contents = example_team + each("", their_line)
    hold_up(program, contents, each(0s, 3s, 90s), "]r")
    expect read_file("team.txt") == contents + trio_bookings(["2027-01-11 13:00"])
  })
}

// Each of these changes the time, the length or the people of an offer that's a key or two away.
table Edit     | from: Str      | to: Str {
  takes_first  | "meeting"      | "booking 2027-01-11 12:30 UTC 60 minutes with Amara\nmeeting"
  takes_second | "meeting"      | "booking 2027-01-11 13:30 UTC 15 minutes with Oliver\nmeeting"
  takes_priya  | "meeting"      | "booking 2027-01-12 12:00 UTC 60 minutes with Priya\nmeeting"
  shortens     | "60 minutes"   | "30 minutes"
  renames      | "Amara"        | "Amina"
  adds_person  | "person Priya" | "person Zed\nin Lagos\nwork 9-17\nsleep 23-7\nperson Priya"
  cuts_hours   | "08:00-16:30"  | "08:00-13:30"
}

table Press    | keys: Str {
  later        | "]"
  earlier      | "["
  longer       | "+"
  shorter      | "-"
  weekly       | "2"
  next_person  | "j "
  person_above | "k "
}

type Presses = List<Press> where it.size <= 3

fn booking_rows(path: Str) -> List<Text> {
  contents = read_file(path) else panic("{path} has gone")
  contents.lines().filter(row => row.starts_with("booking ")).map(row => Text(row))
}

// A second copy shows the same screen and gets the same keys at once, with nothing in between.
test "whatever changes unseen, r books what my keys would have booked, or says why not" (
  change: Edit?,
  presses: Presses,
  is_long: Bool,
) {
  set_time_limit(120s)
  on_machine(() => {
    write_file("calm.txt", example_team)
    programs = ["team.txt", "calm.txt"].map(path => {
      start_command("{path} --at 2027-01-11T12:29:00Z", has_terminal: true)
    })

    for program in programs {
      press(program, "j j j ", "Press r to book Mon 11 Jan 12:30 UTC")
    }

    keys = presses.map(each => each.keys).join("") + "r"
    programs[1].type_text(keys)
    scenarios.wait(1s)
    programs[1].type_text("q")

    edited = if change is some(made) {
      example_team.replace(made.from, made.to)
    } else {
      Text(example_team)
    }

    hold_up(programs[0], edited, if is_long { 2m } else { 3s }, keys)
    if read_file("team.txt") == edited {
      notice = screen(programs[0]).lines()[23]
      expect ["Not booked", "Couldn't book", "no offer", "Select two"].any(
        why => notice.contains(why)
      )
      expect change is not none or is_long or booking_rows("calm.txt").is_empty()
    } else {
      expect booking_rows("team.txt")[edited.count("\nbooking ")..] == booking_rows("calm.txt")
    }
  })
}

test "a second r that's typed ahead books the next offer, unless an edit got in" {
  run_with_trio(program => {
    (taken, booked) = each(("", ["12:00", "13:00"]), ("13:00", ["12:00"]), ("12:00", []))
    theirs = if taken == "" { "" } else { "booking 2027-01-11 {taken} UTC 5 minutes with João\n" }
    write_file("team.txt", example_team + theirs)
    press(program, "rr", if taken == "" { "Booked Mon 11 Jan 13:00" } else { offer_changed })
    lines = booked.map(start => trio_bookings(["2027-01-11 {start}"])).join("")
    expect read_file("team.txt") == example_team + theirs + lines
  })
}

test "an offer that changed while it was hidden isn't booked as it comes into view" {
  run_with_trio(program => {
    is_help = each(true, false)
    if is_help { program.type_text("?") } else { program.resize(80, 4) }
    taken = "{example_team}booking 2027-01-11 12:00 UTC 180 minutes with Amara\n"
    write_file("team.txt", taken)
    scenarios.wait(3s)

    program.resize(80, 24)
    press(program, if is_help { "?r" } else { "r" }, "Not booked")
    expect read_file("team.txt") == taken
    press(program, "r", "Booked Tue 12 Jan 12:00 UTC.")
  })
}

test "r is refused on a screen that's too short for the offer" {
  run_with_trio(program => {
    program.resize(80, 4)
    scenarios.wait(1s)
    press(program, "r", "Not booked: the screen is too short to show the offer.")
    expect read_file("team.txt") == example_team
  })
}

test "r is refused behind any number of keys that waited with it" {
  run_with_trio(program => {
    taken = "{example_team}booking 2027-01-11 12:00 UTC 180 minutes with Amara\n"
    wheel = "\x1b[<64;10;10M"
    hold_up(program, taken, 3s, each(wheel, "\x1b[1;5P\x1b[1;5Q").repeat(800) + "r")
    expect read_file("team.txt") == taken and screen(program).contains(offer_changed)
  })
}

test "a series that leaves somebody's working hours is booked, and says so" {
  (start, keys, rest, weeks, notice) = each(
    (
      "03-15",
      " jj ",
      "16:00 UTC 60 minutes with Maya, Oliver",
      4,
      "4 weeks. Week 3 is the first outside Oliver's hours",
    ),
    (
      "03-15",
      " jj ",
      "16:00 UTC 60 minutes with Maya, Oliver",
      2,
      "Mon 15 Mar 16:00 UTC, weekly 2 times",
    ),
    (
      "03-15",
      "j j j ",
      "12:00 UTC 60 minutes with João, Oliver, Amara",
      4,
      "Mon 15 Mar 12:00 UTC, weekly 4 times",
    ),
    (
      "03-01",
      " jjjjj ",
      "21:00 UTC 60 minutes with Maya, Lachlan",
      9,
      "9 weeks. Week 6 is the first outside Lachlan's hours",
    ),
  )
  run_at("2027-{start}T00:00:00Z", program => {
    press(program, "{keys}{weeks}r", "\nBooked {notice}. Press u to undo.")
    mondays = ["03-01", "03-08", "03-15", "03-22", "03-29", "04-05", "04-12", "04-19", "04-26"]
    lines = mondays.filter(day => day >= start)[..weeks].map(day => "booking 2027-{day} {rest}\n")
    expect read_file("team.txt") == example_team + lines.join("")
    press(program, "u", "no longer recorded")
    expect read_file("team.txt") == example_team
  })
}

test "u leaves a colleague's line, if mine went while the file had a typo" {
  run_with_trio(program => {
    press(program, "r", "Press u to undo")
    write_file("team.txt", "{example_team}holday 2027-03-01\n")
    press(program, "", "Showing the last good version")
    write_file("team.txt", example_team + noon_booking)
    expect becomes_true(5s, () => not screen(program).contains("last good version"))
    press(program, "u", "That call has been edited")
    expect read_file("team.txt") == example_team + noon_booking
  })
}

test "r ends its lines as the file does, and u puts the file back" {
  ending = each("\r\n", "\n")
  whole = example_team.replace("\n", ending)
  run_with_trio(each(whole, Text(whole.trim_end())), program => {
    press(program, "2r", "Press u to undo")
    lines = trio_bookings(["2027-01-11 12:00", "2027-01-18 12:00"])
    expect read_file("team.txt") == whole + lines.replace("\n", ending)
    press(program, "u", "no longer recorded")
    expect read_file("team.txt") == whole
  })
}

test "a length that the keys set lasts until the file's own is changed" {
  run_with_trio(program => {
    offer = "Press r to book Mon 11 Jan 12:00 UTC, for"
    press(program, "+", "{offer} 1h 15m\n")
    write_file("team.txt", "{example_team}# a comment\n")
    scenarios.wait(3s)
    expect screen(program).contains("{offer} 1h 15m\n")
    write_file("team.txt", example_team.replace("60 minutes", "30 minutes"))
    press(program, "", "{offer} 30m\n")
  })
}

test "a notice takes the place of the keys for eight seconds" {
  run_at("2027-01-11T00:00:00Z", program => {
    program.type_text("u")
    scenarios.wait(7s)
    expect screen(program).lines()[23] == "There's nothing to undo."
    scenarios.wait(2s)
    expect screen(program).lines()[23].starts_with("↑↓ move")
  })
}

test "r does nothing in the help, which Esc closes and q quits from" {
  run_with_trio(program => {
    press(program, "?r", "Help (Esc closes it)")
    program.type_text("\x1b")
    expect becomes_true(5s, () => not screen(program).contains("Help"))
    expect screen(program).contains("Press r to book Mon 11 Jan 12:00 UTC")
    program.type_text("?q")
    expect program.wait_for_exit(1s) == 0 and read_file("team.txt") == example_team
  })
}

test "somebody who is renamed, even in case, loses their tick and the cursor" {
  run_with_trio(program => {
    expect screen(program).contains("›[x] Amara")
    renamed = example_team.replace("person Amara", "person AMARA")
    write_file("team.txt", renamed)
    scenarios.wait(3s)
    expect ["›[ ] Maya", "[ ] AMARA", "2 selected"].all(text => screen(program).contains(text))
    press(program, "r", "Press u to undo")
    expect read_file("team.txt")
      == "{renamed}booking 2027-01-11 12:00 UTC 60 minutes with João, Oliver\n"
  })
}

test "a turn that's booked for Friday is the last one for a call on Monday" {
  run_at("2027-01-11T00:00:00Z", program => {
    press(program, " jjjj ]]]rr", "as the turn of Priya")
    expect read_file("team.txt") == example_team + """
      booking 2027-01-15 04:30 UTC 60 minutes with Maya, Priya
      call 2027-01-15 04:30 UTC late for Maya
      booking 2027-01-11 17:00 UTC 60 minutes with Maya, Priya
      call 2027-01-11 17:00 UTC late for Priya

      """
  })
}

test "a holiday at the margin goes to the last person above it" {
  run_with_trio(program => {
    write_file("team.txt", "{example_team}holiday 2027-01-11\n")
    press(program, "", "Lachlan      on holiday")
    expect screen(program).contains("Press r to book Mon 11 Jan 12:00 UTC")
    expect not screen(program).contains("last good version")
  })
}
