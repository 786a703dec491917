// These tests run the real main on a simulated machine, where waiting takes no time.
import extra/tui
import server/scenarios { HostProcess, becomes_true, run_command, start_command, write_file }
import ./helpers { example_team }

fn screen(program: HostProcess) -> Text {
  var pane = tui.Pane.new(80, 24, 0)
  _ = pane.push(program.terminal_output().bytes)
  pane.frame(0).text()
}

// Types the keys, and waits for the screen to show the text.
fn press(program: HostProcess, keys: Str, expected: Str) {
  program.type_text(keys)
  expect becomes_true(5s, () => screen(program).contains(expected))
}

fn start_at(moment: Str) -> HostProcess {
  program = start_command("team.txt --at {moment}", has_terminal: true)
  press(program, "", "Team World Clock")
  program
}

test "the clock runs until q is pressed" with scenarios {
  scenarios.run(main, autostart: false, () => {
    write_file("team.txt", example_team)
    program = start_at("2027-01-06T16:31:57Z")
    press(program, "", "leaves in 29m")
    press(program, "", "leaves in 28m")
    program.type_text("q")
    expect program.wait_for_exit(1s) == 0
  })
}

test "Ctrl-C isn't a success" with scenarios {
  scenarios.run(main, autostart: false, () => {
    write_file("team.txt", example_team)
    program = start_at("2027-01-06T12:00:00Z")
    program.type_text("\x03")
    expect program.wait_for_exit(1s) == 130
  })
}

test "the terminal is put back after q, and after SIGTERM" with scenarios {
  scenarios.run(main, autostart: false, () => {
    write_file("team.txt", example_team)
    program = start_at("2027-01-06T12:00:00Z")
    if each(true, false) { program.type_text("q") } else { program.signal(:term) }
    _ = program.wait_for_exit(10s)
    leave_full_screen = "\x1b[?1049l"
    expect program.terminal_output().contains(leave_full_screen)
  })
}

test "it says why it can't start" with scenarios {
  scenarios.run(main, autostart: false, () => {
    write_file("team.txt", example_team)
    write_file("bad.txt", "place Atlantis\n  clock wet\n")
    (arguments, code, message) = each(
      ("missing.txt", 1, "no such file"),
      (
        "bad.txt",
        1,
        `bad.txt: line 2: expected a zone such as Asia/Tokyo or UTC+9, but found "wet"`,
      ),
      ("team.txt --at noon", 2, "--at needs a time"),
      ("team.txt --at 9999-12-31T00:00:00Z", 2, "--at needs a time"),
      ("team.txt", 1, "can't use the terminal"),
    )
    outcome = run_command(arguments)
    expect outcome.exit_code == code and outcome.stderr.contains(message)
  })
}

test "the countdown runs, and the window opens on time" with scenarios {
  scenarios.run(main, autostart: false, () => {
    write_file("team.txt", example_team)
    program = start_at("2027-01-06T11:59:55Z")
    press(program, "j j ", "Next shared window in 0:00:03")
    press(program, "", "open now, and closes in 2:59:59")
  })
}

test "edits to the file are taken up, and the selection stays with its people" with scenarios {
  scenarios.run(main, autostart: false, () => {
    write_file("team.txt", example_team)
    program = start_at("2027-01-06T08:00:00Z")
    press(program, "j j ", "João Wed 09:00-12:00, Oliver Wed 12:00-15:00")

    write_file("team.txt", "person Zed\n{example_team}")
    press(program, "", "Showing the last good version. team.txt: line 1: Zed needs")
    expect screen(program).contains("João Wed 09:00-12:00")

    zed = "person Zed\nin Lagos\nwork 9-17\nsleep 23-7\n"
    write_file("team.txt", zed + example_team.replace("2027-02-15 to 2027-02-26", "2027-01-06"))
    press(program, "", "João Thu 09:00-12:00, Oliver Thu 12:00-15:00")
    expect screen(program).contains("›[x] Oliver") and not screen(program).contains("last good")
  })
}
