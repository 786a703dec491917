// What `r` and `u` do in the whole program, when nobody else touches the file.
import server/scenarios { read_file }
import ./helpers { example_team, noon_booking, pair_booking, trio_bookings }
import ./main { press, run_at, run_with_trio, screen, start_at }

with scenarios

// Windows

test "a window is booked, shown as taken, and given back" {
  run_at("2027-01-11T00:00:00Z", program => {
    press(
      program,
      "j j j r",
      """
        Booked in 11:59:58 · Mon 11 Jan 12:00 UTC, for 1h
        João Mon 09:00-10:00, Oliver Mon 12:00-13:00, Amara Mon 13:00-14:00
        Next shared window in 12:59:58 · Mon 11 Jan 13:00 UTC, for 2h
        """,
    )
    expect read_file("team.txt") == example_team + noon_booking
    press(program, "u", "Mon 11 Jan 12:00 UTC, for 3h")
    expect read_file("team.txt") == example_team and not screen(program).contains("▓")
  })
}

test "a later offer is booked, and the first is then shown again" {
  run_at("2027-01-11T00:00:00Z", program => {
    press(program, "j j j ]]][r", "Mon 11 Jan 12:00 UTC, for 2h")
    expect read_file("team.txt") == example_team + trio_bookings(["2027-01-11 14:00"])
  })
}

test "r ends its lines as the file does, and u puts the file back" {
  ending = each("\r\n", "\n")
  whole = example_team.replace("\n", ending)
  run_with_trio(each(whole, Text(whole.trim_end())), program => {
    press(program, "2r", "Press u to undo")
    lines = trio_bookings(["2027-01-11 12:00", "2027-01-18 12:00"])
    expect read_file("team.txt") == whole + lines.replace("\n", ending)
    press(program, "u", "no longer recorded")
    expect read_file("team.txt") == whole
  })
}

// Weekly bookings

test "4 books four Mondays, and one u takes them all back" {
  run_at("2027-01-11T00:00:00Z", program => {
    press(program, "j j j 4", "Press r to book Mon 11 Jan 12:00 UTC, for 1h, weekly 4 times\n")
    press(program, "r", "Booked Mon 11 Jan 12:00 UTC, weekly 4 times. Press u to undo.")
    mondays = ["2027-01-11 12:00", "2027-01-18 12:00", "2027-01-25 12:00", "2027-02-01 12:00"]
    expect read_file("team.txt") == example_team + trio_bookings(mondays)
    expect screen(program).contains("Press r to book Mon 11 Jan 13:00 UTC, for 1h\n")
    press(program, "u", "no longer recorded")
    expect read_file("team.txt") == example_team
  })
}

test "a later offer is booked weekly, the next only once, and each u undoes one r" {
  run_at("2027-01-11T00:00:00Z", program => {
    press(program, "j j j 2]", "Press r to book Mon 11 Jan 13:00 UTC, for 1h, weekly 2 times\n")
    press(program, "r", "Booked Mon 11 Jan 13:00 UTC, weekly 2 times.")
    weekly = example_team + trio_bookings(["2027-01-11 13:00", "2027-01-18 13:00"])
    expect read_file("team.txt") == weekly
    press(program, "r", "Booked Mon 11 Jan 12:00 UTC. Press u")
    expect read_file("team.txt") == weekly + noon_booking
    press(program, "u", "no longer recorded")
    expect read_file("team.txt") == weekly
    press(program, "u", "Mon 11 Jan 12:00 UTC, for 3h")
    expect read_file("team.txt") == example_team
  })
}

test "0 leaves the number of weeks, and 1 goes back to a single booking" {
  run_at("2027-01-11T00:00:00Z", program => {
    press(program, "j j j 90", "weekly 9 times\n")
    press(program, "1", "Press r to book Mon 11 Jan 12:00 UTC, for 1h\n")
    press(program, "r", "Booked Mon 11 Jan 12:00 UTC. Press u to undo.")
    expect read_file("team.txt") == example_team + noon_booking
  })
}

test "the number can come before the selection, and the weeks run into a new year" {
  run_at("2027-12-20T00:00:00Z", program => {
    press(program, "3j jj r", "weekly 3 times. Press u")
    booked = trio_bookings(["2027-12-20 12:00", "2027-12-27 12:00", "2028-01-03 12:00"])
    expect read_file("team.txt") == example_team + booked.replace("Oliver, ", "")
  })
}

test "a series that leaves somebody's working hours is booked, and says so" {
  (start, keys, rest, weeks, notice) = each(
    (
      "03-15",
      " jj ",
      "16:00 UTC 60 minutes with Maya, Oliver",
      4,
      "4 weeks. Week 3 is the first outside Oliver's hours",
    ),
    (
      "03-15",
      " jj ",
      "16:00 UTC 60 minutes with Maya, Oliver",
      2,
      "Mon 15 Mar 16:00 UTC, weekly 2 times",
    ),
    (
      "03-15",
      "j j j ",
      "12:00 UTC 60 minutes with João, Oliver, Amara",
      4,
      "Mon 15 Mar 12:00 UTC, weekly 4 times",
    ),
    (
      "03-01",
      " jjjjj ",
      "21:00 UTC 60 minutes with Maya, Lachlan",
      9,
      "9 weeks. Week 6 is the first outside Lachlan's hours",
    ),
  )
  run_at("2027-{start}T00:00:00Z", program => {
    press(program, "{keys}{weeks}r", "\nBooked {notice}. Press u to undo.")
    mondays = ["03-01", "03-08", "03-15", "03-22", "03-29", "04-05", "04-12", "04-19", "04-26"]
    lines = mondays.filter(day => day >= start)[..weeks].map(day => "booking 2027-{day} {rest}\n")
    expect read_file("team.txt") == example_team + lines.join("")
    press(program, "u", "no longer recorded")
    expect read_file("team.txt") == example_team
  })
}

test "a suggested call is booked once, whatever the number of weeks" {
  run_at("2027-01-11T00:00:00Z", program => {
    press(program, " jjjj 3", "Least awkward call")
    expect not screen(program).contains("weekly")
    press(program, "r", "Booked Tue 12 Jan 04:30 UTC as the turn of Maya. Press u to undo.")
    expect read_file("team.txt") == example_team + pair_booking("2027-01-12")
  })
}

// Suggested calls and turns

test "a suggested call is booked with its turn, and both are undone" {
  run_at("2027-01-11T00:00:00Z", program => {
    press(program, " jjjj r", "Mon 11 Jan 17:00 UTC, for 1h")
    expect read_file("team.txt") == example_team + pair_booking("2027-01-12")
    press(program, "u", "no longer recorded")
    expect read_file("team.txt") == example_team
  })
}

test "a booked call and the next suggestion each have their own times" {
  run_at("2027-01-04T00:00:00Z", program => {
    press(
      program,
      " jjjj r",
      """
        Booked in 1d 4:29:58 · Tue 5 Jan 04:30 UTC, for 1h
        Maya Mon 20:30-21:30, Priya Tue 10:00-11:00
        No shared window of 1h in the next year.
        Least awkward call in 16:59:58 · Mon 4 Jan 17:00 UTC, for 1h
        Priya Mon 22:30-23:30 (5h late), Maya Mon 09:00-10:00
        """,
    )
  })
}

test "a recorded call passes the turn on, even after a restart" {
  run_at("2027-01-06T08:00:00Z", first => {
    press(first, "r", "Select two or more people to book a call.")
    press(first, " jjjj r", "Booked Thu 7 Jan 04:30 UTC as the turn of Maya.")
    expect read_file("team.txt") == example_team + pair_booking("2027-01-07")
    first.signal(:kill)

    second = start_at("2027-01-11T08:00:00Z")
    press(second, " jjjj ", "Last turn: Maya (late), Thu 7 Jan 04:30 UTC")
    expect screen(second).contains("Priya Mon 22:30-23:30 (5h late), Maya Mon 09:00-10:00")
  })
}

test "a call that's just been recorded counts, even if it follows a long holiday" {
  run_at("2027-02-15T00:00:00Z", program => {
    press(program, "jj jjj ", "Mon 1 Mar 08:30 UTC, for 1h")
    press(program, "r", "Mon 1 Mar 21:00 UTC, for 1h")
  })
}

test "a turn that two people shared doesn't make next week's call later" {
  run_at("2027-01-04T00:00:00Z", first => {
    press(first, " jj jj r", "Booked Mon 4 Jan 14:30 UTC as the turn of Maya, Priya.")

    second = start_at("2027-01-11T00:00:00Z")
    press(second, " jj jj ", "3 selected")
    expect screen(second).contains("Mon 11 Jan 14:30 UTC, for 1h")
    expect screen(second).contains("Maya Mon 06:30-07:30")
    expect screen(second).contains("Priya Mon 20:00-21:00")
  })
}

test "a turn that's booked for Friday is the last one for a call on Monday" {
  run_at("2027-01-11T00:00:00Z", program => {
    press(program, " jjjj ]]]rr", "as the turn of Priya")
    expect read_file("team.txt") == example_team + """
      booking 2027-01-15 04:30 UTC 60 minutes with Maya, Priya
      call 2027-01-15 04:30 UTC late for Maya
      booking 2027-01-11 17:00 UTC 60 minutes with Maya, Priya
      call 2027-01-11 17:00 UTC late for Priya

      """
  })
}

test "an agreed call is counted down to, and isn't recorded twice" {
  agreed = example_team
    + "call 2027-01-06 16:30 UTC early for Maya\ncall 2027-01-06 16:30 UTC late for Oliver\n"
  run_at("2027-01-06T08:00:00Z", agreed, program => {
    press(
      program,
      " jj ",
      "Agreed call in 8:29:58 · Wed 6 Jan 16:30 UTC: Maya (early), Oliver (late)",
    )
    press(program, "r", "Press u to undo")
    expect read_file("team.txt")
      == "{agreed}booking 2027-01-06 16:30 UTC 60 minutes with Maya, Oliver\n"
  })
}

test "recording a turn that many people share leaves the strips in view" {
  var team = "meeting 30 minutes\nplace P\nclock UTC\n"
  for number in 1..=50 {
    team += "person Ann Andersson {number}\nin P\nwork 9-12\nsleep 12:30-9\n"
    team += "person Bo Bergstrom {number}\nin P\nwork 12:30-17\nsleep 17-12\n"
  }

  run_at("2027-01-04T00:00:00Z", team, program => {
    press(program, "ar", "as the turn of")
    expect screen(program).contains("›[x] Ann") and screen(program).contains("Press u to undo")
  })
}
