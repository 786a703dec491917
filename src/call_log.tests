import ./helpers { example_team, utc }
import ./person { Turn }
import ./team_file

test "a recorded call reads back" {
  turn = Turn { start: utc("2027-01-07 04:30"), side: :late }
  contents = add(example_team.trim(), [line(Taker { name: "João", turn })])
  expect contents.ends_with("\ncall 2027-01-07 04:30 UTC late for João\n")
  expect team_file.parse(contents).people[1].last_turn == turn
}

test "removing calls keeps what came before them and after" (before: Text, after: Text) {
  lines: List<Text> = [
    "call 2027-01-07 04:30 UTC late for A",
    "call 2027-01-07 04:30 UTC late for B",
  ]
  expect remove(add("{before}\n", lines) + "#{after.replace("\n", "\n#")}", lines)
    == "{before}\n#{after.replace("\n", "\n#")}"
}

expect remove("call one\r\ncall two\r\n", ["call one"]) == "call two\r\n"
expect remove("call one\n", ["call one", "call two"]) is none
