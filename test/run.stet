// Types into the built program, PROGRAM, on a terminal of its own, and checks what it draws.
// It runs on the real clock, so it only asks for what's true on any date.
import exec
import file_details
import io
import net
import settings
import tasks
import time
import extra/tui

const example_team: Str = embed "../example.txt"

// Plays the program's output on `screen`, which is a terminal emulator, until that shows `text`.
fn wait_for(terminal: net.Conn, edit screen: tui.Pane, text: Str) {
  // The clock keeps drawing, so a limit on each read wouldn't be enough.
  deadline = Clock.monotonic() + 60s
  while not screen.frame(0).text().contains(text) {
    if Clock.monotonic() > deadline { panic("it didn't show {text}, but {screen.frame(0).text()}") }
    output = tasks.limit_waits(30s, () => terminal.next()) catch _ { none }
    _ = screen.push(output else panic("it didn't show {text}, but {screen.frame(0).text()}"))
  }
}

// What happens once the first exchange is over.
type Upset =
  | nothing
  | becomes_pipe
  // The program is stopped, and gets the second exchange's keys three seconds after this is saved.
  | unseen_edit(Text)

// Runs the program on `team`, and for each exchange types its keys and waits for its text.
fn play(team: Str, exchanges: [(Str, Str)], upset: Upset = :nothing) {
  program = settings.program("PROGRAM") else panic("PROGRAM isn't set")
  options = exec.Start {
    input: :terminal,
    output: :terminal,
    rows: 24,
    columns: 80,
    input_permit: exec.any_input(),
  }

  io.save("team.txt", team)
  :started(child) = exec.start("{program} team.txt", options) else panic("it didn't start")
  terminal = Exec.stream(child, :input) else panic("it has no terminal")
  var screen = tui.Pane.new(80, 24, 0)
  wait_for(terminal, edit screen, "Team World Clock")
  for nth, (keys, expected) in exchanges {
    match upset {
      :becomes_pipe if nth == 1 => {
        io.remove("team.txt")
        file_details.make_pipe("team.txt", 0x180)
        terminal.add(keys.bytes)
      }
      :unseen_edit(edited) if nth == 1 => {
        :done = Exec.signal(child, :stop, false) else panic("it wasn't stopped")
        io.save("team.txt", edited)
        _ = tasks.sleep(3s)
        terminal.add(keys.bytes)
        :done = Exec.signal(child, :cont, false) else panic("it didn't go on")
      }
      else => terminal.add(keys.bytes)
    }

    wait_for(terminal, edit screen, expected)
  }

  terminal.add("q".bytes)

  // Read to the end, since it can't end while the terminal's buffer is full.
  while tasks.limit_waits(30s, () => terminal.next()) is not none {}
  if not exec.wait_for_end(child) is :exited(0) { panic("it didn't end cleanly") }
}

// Only the last person is far away, so every search has to ask all of the others first.
fn large_team(size: Int) -> Text {
  // The offer is days away, since `r` is refused if the clock moves it during a long search.
  holiday = "holiday {time.date(Clock.now() - 24h)} to {time.date(Clock.now() + 48h)}"
  var text = "place Near\nclock Europe/Berlin\n{holiday}\nplace Far\nclock America/Los_Angeles\n"
  for number in 1..=size {
    place = if number == size { "Far" } else { "Near" }
    text += "person P{number}\nin {place}\nwork Mon-Fri 9-17\nsleep 23-7\n"
  }

  text
}

fn main() {
  // Maya and Priya never share working hours.
  play(example_team, [(" jjjj ", "Least awkward call"), ("r", "Press u to undo")])
  saved = io.read_text("team.txt")
  if not saved.starts_with("{example_team}booking ") or not saved.contains("\ncall ") {
    panic("the call wasn't added to {saved}")
  }

  play(example_team, [(" jjjj r", "Press u to undo"), ("u", "no longer recorded")])
  if io.read_text("team.txt") != example_team { panic("undo didn't put the file back") }

  play(large_team(500), [("a", "Least awkward call"), ("r", "Press u to undo")])

  // Every call in the file is kept, however long its history is.
  var history = ""
  for year in 1..=9000 {
    history += "call {year.zero_pad(4)}-01-05 04:30 UTC late for Maya\n"
  }

  play(example_team + history, [(" jjjj ", "Agreed call"), ("r", "Press u to undo")])

  // Thousands of bookings, past and to come, don't hold up a search or a save.
  bookings = history.replace("call", "booking").replace("late for", "60 minutes with Priya,")
  play(example_team + bookings, [(" jjjj ", "Booked"), ("]r", "Press u to undo")])

  // Nine weeks are checked for everyone in a large team, and are taken back together.
  near = large_team(500).replace("in Far", "in Near")
  play(near, [("a9", "weekly 9 times"), ("r", "Press u to undo")])
  if io.read_text("team.txt").count("\nbooking ") != 9 { panic("nine weeks weren't booked") }

  crowded = near + bookings.replace("Priya, Maya", "P1")
  play(crowded, [("a9r", "Press u to undo"), ("u", "no longer recorded")])
  if io.read_text("team.txt") != crowded { panic("undo didn't take back all nine weeks") }

  // This depends on the order in which real timers and keys are handled.
  shorter = example_team.replace("60 minutes", "30 minutes")
  unseen = [(" jjjj ", "Least awkward call"), ("r", "the offer has just changed")]
  play(example_team, unseen, :unseen_edit(shorter))
  if io.read_text("team.txt") != shorter { panic("an offer that wasn't seen was booked") }

  // Nobody writes to the pipe, so a read of it would never end.
  exchanges = [("", "Maya"), ("", "it's a pipe"), (" jjjj r", "Couldn't book")]
  play(example_team, exchanges, :becomes_pipe)
}
