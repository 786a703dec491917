// These tests run the real main on a simulated machine, where waiting takes no time. The files
// named main_*.tests have more, and share these helpers.
import extra/tui
import server/scenarios {
  HostProcess, becomes_true, read_file, run_command, start_command, write_file,
}
import ./helpers { example_team }

with scenarios

const readme: Str = embed "../README.md"

pub fn screen(program: HostProcess) -> Text {
  var pane = tui.Pane.new(80, 24, 0)
  _ = pane.push(program.terminal_output().bytes)
  pane.frame(0).text()
}

// Types the keys, and waits for the screen to show the text.
pub fn press(program: HostProcess, keys: Str, expected: Str) {
  program.type_text(keys)
  expect becomes_true(5s, () => screen(program).contains(expected))
}

pub fn start_at(moment: Str) -> HostProcess {
  program = start_command("team.txt --at {moment}", has_terminal: true)
  press(program, "", "Team World Clock")
  program
}

// Runs the scene on a machine whose team.txt has this text.
pub fn on_machine(team: Str = example_team, scene: fn()) {
  scenarios.run(main, autostart: false, () => {
    write_file("team.txt", team)
    scene()
  })
}

// The same, with one copy of the program already started at this moment.
pub fn run_at(moment: Str, team: Str = example_team, scene: fn(HostProcess)) {
  on_machine(team, () => scene(start_at(moment)))
}

// The same, with João, Oliver and Amara selected as Monday 11 January 2027 begins.
pub fn run_with_trio(team: Str = example_team, scene: fn(HostProcess)) {
  run_at("2027-01-11T00:00:00Z", team, program => {
    press(program, "j j j ", "Press r to book Mon 11 Jan 12:00 UTC, for 1h")
    scene(program)
  })
}

// Starting and stopping

test "the example in README.md runs as it's shown" {
  blocks = readme.split_text("```\n").list()
  (commands, picture, added) = (blocks[1], blocks[3], blocks[5])
  run_at(commands.cut_last(' ').1?.trim() else panic("no --at"), program => {
    press(program, "j j j ", "Press r to book")
    expect screen(program).trim() == picture.trim()
    press(program, "r", "Press u to undo")
    expect read_file("team.txt") == example_team + added
  })
}

test "it says why it can't start" {
  on_machine(() => {
    write_file("bad.txt", "place Atlantis\n  clock wet\n")
    (arguments, code, message) = each(
      ("missing.txt", 1, "no such file"),
      (
        "bad.txt",
        1,
        `bad.txt: line 2: expected a zone such as Asia/Tokyo or UTC+9, but found "wet"`,
      ),
      ("team.txt --at noon", 2, "--at needs a time"),
      ("team.txt --at 9999-12-31T00:00:00Z", 2, "--at needs a time"),
      ("team.txt", 1, "can't use the terminal"),
    )
    outcome = run_command(arguments)
    expect outcome.exit_code == code and outcome.stderr.contains(message)
  })
}

test "the clock runs until q is pressed" {
  run_at("2027-01-06T16:31:57Z", program => {
    press(program, "", "leaves in 29m")
    press(program, "", "leaves in 28m")
    program.type_text("q")
    expect program.wait_for_exit(1s) == 0
  })
}

test "Ctrl-C isn't a success" {
  run_at("2027-01-06T12:00:00Z", program => {
    program.type_text("\x03")
    expect program.wait_for_exit(1s) == 130
  })
}

test "the terminal is put back after q, and after SIGTERM" {
  run_at("2027-01-06T12:00:00Z", program => {
    if each(true, false) { program.type_text("q") } else { program.signal(:term) }
    _ = program.wait_for_exit(10s)
    leave_full_screen = "\x1b[?1049l"
    expect program.terminal_output().contains(leave_full_screen)
  })
}

// The clock and the keys

test "the countdown runs, and the window opens on time" {
  run_at("2027-01-06T11:59:55Z", program => {
    press(program, "j j ", "Next shared window in 0:00:03")
    press(program, "", "open now, and closes in 2:59:59")
  })
}

test "a notice takes the place of the keys for eight seconds" {
  run_at("2027-01-11T00:00:00Z", program => {
    program.type_text("u")
    scenarios.wait(7s)
    expect screen(program).lines()[23] == "There's nothing to undo."
    scenarios.wait(2s)
    expect screen(program).lines()[23].starts_with("↑↓ move")
  })
}

test "r does nothing in the help, which Esc closes and q quits from" {
  run_with_trio(program => {
    press(program, "?r", "Help (Esc closes it)")
    program.type_text("\x1b")
    expect becomes_true(5s, () => not screen(program).contains("Help"))
    expect screen(program).contains("Press r to book Mon 11 Jan 12:00 UTC")
    program.type_text("?q")
    expect program.wait_for_exit(1s) == 0 and read_file("team.txt") == example_team
  })
}

// Edits to the file

test "edits to the file are taken up, and the selection stays with its people" {
  run_at("2027-01-06T08:00:00Z", program => {
    press(program, "j j ", "João Wed 09:00-12:00, Oliver Wed 12:00-15:00")

    write_file("team.txt", "person Zed\n{example_team}")
    press(program, "", "Showing the last good version. team.txt: line 1: Zed needs")
    expect screen(program).contains("João Wed 09:00-12:00")

    zed = "person Zed\nin Lagos\nwork 9-17\nsleep 23-7\n"
    write_file("team.txt", zed + example_team.replace("2027-02-15 to 2027-02-26", "2027-01-06"))
    press(program, "", "João Thu 09:00-12:00, Oliver Thu 12:00-15:00")
    expect screen(program).contains("›[x] Oliver") and not screen(program).contains("last good")
  })
}

test "somebody who is renamed, even in case, loses their tick and the cursor" {
  run_with_trio(program => {
    expect screen(program).contains("›[x] Amara")
    renamed = example_team.replace("person Amara", "person AMARA")
    write_file("team.txt", renamed)
    scenarios.wait(3s)
    expect ["›[ ] Maya", "[ ] AMARA", "2 selected"].all(text => screen(program).contains(text))
    press(program, "r", "Press u to undo")
    expect read_file("team.txt")
      == "{renamed}booking 2027-01-11 12:00 UTC 60 minutes with João, Oliver\n"
  })
}

test "a length that the keys set lasts until the file's own is changed" {
  run_with_trio(program => {
    offer = "Press r to book Mon 11 Jan 12:00 UTC, for"
    press(program, "+", "{offer} 1h 15m\n")
    write_file("team.txt", "{example_team}# a comment\n")
    scenarios.wait(3s)
    expect screen(program).contains("{offer} 1h 15m\n")
    write_file("team.txt", example_team.replace("60 minutes", "30 minutes"))
    press(program, "", "{offer} 30m\n")
  })
}

test "a holiday at the margin goes to the last person above it" {
  run_with_trio(program => {
    write_file("team.txt", "{example_team}holiday 2027-01-11\n")
    press(program, "", "Lachlan      on holiday")
    expect screen(program).contains("Press r to book Mon 11 Jan 12:00 UTC")
    expect not screen(program).contains("last good version")
  })
}

test "a file that leaves out somebody's nights is refused, at the start or later" {
  weeknights = example_team.replace("sleep 23:00-06:30", "sleep Mon-Fri 23:00-06:30")
  (who, when) = ("team.txt: line 29: Maya goes more than 30 hours", "from Sat 06:30 to Mon 23:00")
  on_machine(weeknights, () => {
    outcome = run_command("team.txt")
    expect outcome.exit_code == 1 and outcome.stderr.contains(who) and outcome.stderr.contains(when)

    write_file("team.txt", example_team)
    program = start_at("2027-01-11T00:00:00Z")
    press(program, "a", "No call to suggest")
    write_file("team.txt", weeknights)
    press(program, "", "Showing the last good version. {who}")
    expect screen(program).contains(when) and screen(program).contains("No call to suggest")
  })
}
