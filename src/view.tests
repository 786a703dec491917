import ./helpers { example_team, utc }
import ./team_file
import ./clocks

// Returns the example team's screen at this time in UTC, after these keys are typed.
fn screen(at: Str, keys: Str = "", size: (Int, Int) = (80, 24)) -> Text {
  var state = App(team_file.parse(example_team), clocks.moment_of(utc(at)))
  var session = ui.Session.new(size)
  session.send_keys(keys)
  session.render((edit provider) => with ui.View = edit provider { show(edit state) }).text()
}

// Whether one row has all of these texts.
fn has_row(text: Str, parts: [Str]) -> Bool {
  text.lines().any(line => parts.all(part => line.contains(part)))
}

test "it shows who is working, who leaves soon, and everyone's local time" {
  shown = screen("2027-01-06 16:32")
  expect has_row(shown, ["2 of 6 working, 1 leaving soon", "Wed 6 Jan 16:32:00 UTC"])
  expect has_row(shown, ["Maya", "starts in 28m"]) and has_row(shown, ["San Fran", "Wed 08:32"])
  expect has_row(shown, ["João", "working"])
  expect has_row(shown, ["Oliver", "leaves in 28m"])
  expect has_row(shown, ["Amara", "off work"])
  expect has_row(shown, ["Lachlan", "asleep"]) and has_row(shown, ["Sydney", "Thu 03:32"])
  expect has_row(screen("2027-02-15 12:00"), ["Oliver", "on holiday"])
}

test "the list scrolls with the cursor, which stops at each end" {
  expect has_row(screen("2027-01-06 12:00", "kk", (80, 14)), ["›", "Maya"])
  bottom = screen("2027-01-06 12:00", "jjjjjjjj", (80, 12))
  expect has_row(bottom, ["›", "Lachlan"]) and not bottom.contains("Maya")
}

// At this width a cell is half an hour. Oliver wakes at 7, and works from 08:30 to 17:00.
test "a day slides left past the line" {
  expect has_row(screen("2027-01-06 12:00"), ["Oliver", "·░░░███████│██████████░"])
  expect has_row(screen("2027-01-06 13:00"), ["Oliver", "·░░░█████████│████████░"])
  expect has_row(screen("2027-02-15 12:00"), ["Oliver", "·~~~~~~~~~~│~~~"])
}

test "the hours below a strip skip where that place's clocks do" {
  shown = screen("2027-03-14 06:00", size: (130, 24))
  expect has_row(shown, ["San Fran", "23  Sun 1   3   4"])
  expect has_row(shown, ["São Paulo", "Sun 1   2   │3   4"])
}

test "the strips can be turned away from the present, and back" {
  expect has_row(screen("2027-01-06 12:00", "llll"), ["◂ now", "+1d"])
  expect screen("2027-01-06 12:00", "hhhhhhhh").contains("now ▸")
  expect screen("2027-01-06 12:00", "lllln") == screen("2027-01-06 12:00")
}
