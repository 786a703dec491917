import ./diary { Slot }
import ./helpers { example_team, utc }
import ./person { Side, Turn }
import ./plan
import ./team_file

test "a recorded call reads back" {
  turn = Turn { start: utc("2027-01-07 04:30"), side: :late }
  contents = add(example_team.trim(), [call_line(Taker { name: "João", turn })])
  expect contents.ends_with("\ncall 2027-01-07 04:30 UTC late for João\n")
  expect team_file.parse(contents).people[1].turns == [turn]
}

test "removing calls keeps what came before them and after" (before: Text, after: Text) {
  lines: List<Text> = [
    "call 2027-01-07 04:30 UTC late for A",
    "call 2027-01-07 04:30 UTC late for B",
  ]
  expect remove(add("{before}\n", lines) + "#{after.replace("\n", "\n#")}", lines)
    == "{before}\n#{after.replace("\n", "\n#")}"
}

expect remove("call one\r\ncall two\r\n", ["call one"]) == "call two\r\n"
expect remove("call one\n", ["call one", "call two"]) is none

test "removing a last line that has no ending leaves the ending of the one above" {
  ending = each("\n", "\r\n")
  expect remove("# a note{ending}call one", ["call one"]) == "# a note{ending}"
}

test "a call reads back for anyone that a file can name, in any year" (
  name: Text,
  year: time.Year,
  minutes: u32,
  side: Side,
) {
  heading = "person A{name.replace("\n", " ")}"
  contents = "place P\nclock UTC\n{heading}\nin P\nwork 9-17\nsleep 23-7"
  new_year = time.Date { year, month: 1, day: 1 }.day_number() * clocks.day
  turn = Turn { start: new_year + Int(minutes) % (365 * clocks.day), side }
  lines = [call_line(Taker { name: team_file.parse(contents).people[0].name, turn })]
  recorded = add(contents, lines)
  expect team_file.parse(recorded).people[0].turns == [turn]
  expect remove(recorded, lines) == "{contents}\n"
}

// A name's commas, spaces and quotes matter most at its ends, so it's drawn from just these.
type Letter = Int where 0 <= it < 5
type Letters = List<Letter> where 1 <= it.size <= 5

test "a booking reads back, whatever commas its names have" (
  names: [Letters; 3],
  other: Text,
  minutes: u32,
  length: plan.Length,
) {
  spelled = names.map(letters => letters.map(index => [",", " ", "\"", "\\", "a"][index]).join(""))
  headings = Set.of(spelled.map(name => name.words().list().join(" ")).filter(name => name != ""))
  var contents = "place P\nclock UTC\n"
  for name in headings.keys() + ["Z{other.replace("\n", " ")}"] {
    contents += "person {name}\nin P\nwork 9-17\nsleep 23-7\n"
  }

  everyone = team_file.parse(contents).people.map(member => member.name)
  wanted = Booking { slot: Slot { start: minutes / 2, length }, names: everyone }
  booked = add(contents, [booking_line(wanted)])
  expect team_file.parse(booked).bookings == [wanted]
  expect remove(booked, [booking_line(wanted)]) == contents
}

test "new endings are like the first line's, whatever the others are" {
  (contents, added) = each(
    ("a\r\nb\n", "c\r\n"),
    ("a\nb\r\n", "c\n"),
    ("\r\nb", "\r\nc\r\n"),
    ("a\r\nb\r", "\nc\r\n"),
    ("a", "\nc\n"),
  )
  expect add(contents, ["c"]) == contents + added
}
