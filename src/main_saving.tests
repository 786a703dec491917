// What `r` and `u` do in the whole program, among other copies, editors and failures.
import server/scenarios { HostProcess, becomes_true, read_file, write_file }
import ./helpers {
  example_team, half_written_notice, noon_booking, other_booking, pair_booking, trio_bookings,
}
import ./main { on_machine, press, run_at, run_with_trio, screen, start_at }

with scenarios

// Several copies at once

test "of three copies that book somebody's hour at once, only one gets it" {
  set_time_limit(120s)
  on_machine(() => {
    var programs = List<HostProcess>()
    for keys in ["j j ", "j jj ", "j j j "] {
      programs.push(start_at("2027-01-11T00:00:00Z"))
      press(programs[programs.size - 1], keys, "Press r to book Mon 11 Jan 12:00 UTC")
    }

    for program in programs { program.type_text("r") }
    for program in programs { press(program, "", "Press r to book Mon 11 Jan 13:00 UTC") }
    expect programs.count(program => screen(program).contains("Press u to undo")) == 1
    expect programs.count(program => screen(program).contains("João is already booked then")) == 2
    expect (read_file("team.txt") else "").count("\nbooking") == 1
  })
}

test "of two copies whose weeks overlap, one gets all of its own and one none" {
  on_machine(() => {
    programs = [start_at("2027-01-11T00:00:00Z"), start_at("2027-01-18T00:00:00Z")]
    for program in programs { press(program, "j j j 2", "weekly 2 times") }
    first = each(0, 1)
    programs[first].type_text("r")
    programs[1 - first].type_text("r")
    expect becomes_true(5s, () => programs.any(each => screen(each).contains("already booked in")))
    winner = programs.find_where(each => screen(each).contains("Press u")) else panic("none won")
    mondays = ["2027-01-11 12:00", "2027-01-18 12:00", "2027-01-25 12:00"]
    expect read_file("team.txt") == example_team + trio_bookings(mondays[winner..winner + 2])
  })
}

test "two copies record and undo at once, and keep each other's lines" {
  on_machine(() => {
    (first, second) = (start_at("2027-01-06T08:00:00Z"), start_at("2027-01-06T08:00:00Z"))
    press(first, " jjjj ", "Least awkward")
    press(second, "jj jjj ", "Least awkward")
    first.type_text("r")
    press(second, "r", "Press u")
    press(first, "", "Press u")
    both = read_file("team.txt") else ""
    expect both.starts_with(example_team)
      and both.contains(pair_booking("2027-01-07"))
      and both.count("\ncall") == 2
      and both.count("\nbooking") == 2

    write_file("team.txt", both + "# a note\n")
    scenarios.wait(3s)
    first.type_text("u")
    second.type_text("u")

    // The later of the two finds a shorter file, and has to read that before it can undo.
    scenarios.wait(3s)
    (earlier, later) = if screen(first).contains(half_written_notice) {
      (second, first)
    } else {
      (first, second)
    }

    expect screen(earlier).contains("no longer recorded")
      and screen(later).contains(half_written_notice)
    press(later, "u", "no longer recorded")
    expect read_file("team.txt") == example_team + "# a note\n"
    press(first, "u", "nothing to undo")
  })
}

// Editors

test "an open window is booked weekly, and left whole once a week is edited" {
  run_at("2027-01-11T12:20:00Z", program => {
    press(program, "j j j 2--", "Press r to book Mon 11 Jan 12:30 UTC, for 30m, weekly 2 times\n")
    press(program, "r", "Press u to undo")
    first = example_team + trio_bookings(["2027-01-11 12:30"], 30)
    expect read_file("team.txt") == first + trio_bookings(["2027-01-18 12:30"], 30)

    by_hand = first + trio_bookings(["2027-01-18 12:30"], 45)
    write_file("team.txt", by_hand)
    press(program, "u", "That call has been edited")
    expect read_file("team.txt") == by_hand
  })
}

test "u leaves a colleague's line, if mine went while the file had a typo" {
  run_with_trio(program => {
    press(program, "r", "Press u to undo")
    write_file("team.txt", "{example_team}holday 2027-03-01\n")
    press(program, "", "Showing the last good version")
    write_file("team.txt", example_team + noon_booking)
    expect becomes_true(5s, () => not screen(program).contains("last good version"))
    press(program, "u", "That call has been edited")
    expect read_file("team.txt") == example_team + noon_booking
  })
}

test "r leaves a file that's half written, and books once it's whole" {
  whole = example_team + other_booking
  run_with_trio(whole, program => {
    half = whole.cut_text("person Priya").0
    write_file("team.txt", half)
    press(program, "r", half_written_notice)
    expect read_file("team.txt") == half

    write_file("team.txt", whole)
    press(program, "r", "Booked Mon 11 Jan 12:00 UTC. Press u to undo.")
    expect read_file("team.txt") == whole + noon_booking
  })
}

test "u leaves a file that's half written, and undoes once it's whole" {
  run_with_trio(program => {
    press(program, "r", "Press u to undo")
    write_file("team.txt", example_team + noon_booking + other_booking)
    scenarios.wait(3s)
    write_file("team.txt", example_team + noon_booking)
    press(program, "u", half_written_notice)
    expect read_file("team.txt") == example_team + noon_booking

    write_file("team.txt", example_team + noon_booking + other_booking)
    press(program, "u", "no longer recorded")
    expect read_file("team.txt") == example_team + other_booking
  })
}

// Failures

test "a call isn't recorded if that would spoil the file, or the disk is full" {
  run_at("2027-01-06T08:00:00Z", program => {
    press(program, " jjjj ", "Least awkward")
    renamed = example_team.replace("Maya", "Maia")
    write_file("team.txt", renamed)
    press(program, "r", `there's no person called "Maya"`)
    expect read_file("team.txt") == renamed

    press(program, "", "[ ] Maia")
    scenarios.set_disk_fault(:full)
    press(program, "kkkk r", "the disk is full")
    expect read_file("team.txt") == renamed
  })
}

test "a power cut while recording leaves the old file or the new one" {
  run_at("2027-01-06T08:00:00Z", program => {
    press(program, " jjjj ", "Least awkward")
    simulate(() => {
      program.type_text("r")
      scenarios.wait(1s)
    })

    scenarios.power_loss()
    contents = read_file("team.txt")
    expect contents == example_team or contents == example_team + pair_booking("2027-01-07")
  })
}
