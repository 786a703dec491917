import system { FakeDisk }
import ./clocks
import ./helpers { example_team, utc }

with Fs, Disk, FileInfo, FileControl = FakeDisk.new()

fn team_text() -> Text { io.read_text("team.txt") }

// Starts a copy of the program, and selects the people at these positions in the example team.
fn open_at(at: Str, positions: [Int]) -> Workspace {
  var opened = Workspace.open("team.txt", clocks.moment_of(utc(at)))
  for position in positions {
    opened.state.move_cursor(position - opened.state.cursor)
    opened.state.toggle()
  }

  opened
}

const maya_and_priya = [0, 4]

test "undo leaves the same call that another copy recorded first" {
  io.save("team.txt", example_team)
  var first = open_at("2027-01-06 08:00", maya_and_priya)
  var second = open_at("2027-01-06 08:00", maya_and_priya)
  _ = first.record_call()
  _ = second.record_call()

  // Whoever finds the call in the file twice may tidy it.
  recorded = "{example_team}call 2027-01-07 04:30 UTC late for Maya\n"
  io.save("team.txt", recorded)
  _ = second.undo_call()
  expect team_text() == recorded
}

test "a call isn't recorded twice if its taker has a later one" {
  later = "call 2027-02-05 04:30 UTC late for Maya\ncall 2027-02-05 04:30 UTC late for Priya\n"
  io.save("team.txt", example_team + later)
  var opened = open_at("2027-01-11 00:00", maya_and_priya)
  expect opened.record_call().starts_with("Recorded")
  once = team_text()
  expect opened.record_call() == "That call is already recorded."
  expect team_text() == once
}
