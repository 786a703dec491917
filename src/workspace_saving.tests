// Reads and saves, when the file is unusable or half written, or the disk fails.
import io
import system { FakeDisk }
import ./helpers { example_team, half_written_notice }
import ./workspace { ledger_rows, maya_and_priya, open_at, open_pair, press_r, team_text }

with Fs, Disk, FileInfo, FileControl = FakeDisk.new()

// What a colleague adds to the end of the file.
type Addition = note | typo | not_text

fn Addition.bytes(self) -> List<u8> {
  note = "# Zoë's note\n"
  match self {
    :note => concat([note])
    :typo => concat([note, "holday 2027-03-01\n"])
    :not_text => concat([note, [0xff]])
  }
}

// Everything that makes the program read the file.
type Reading = reload | book | undo

// Booking makes fewer calls to the disk than this, and so does undoing.
const disk_calls = 36

// Edited and unusable files

test "a file that's edited and then put back is taken up both times" {
  io.save("team.txt", example_team)
  var opened = open_at("2027-01-06 08:00", maya_and_priya)
  for (contents, first_name) in [
    (example_team.replace("Maya", "Maia"), "Maia"),
    (Text(example_team), "Maya"),
  ] {
    io.save("team.txt", contents)
    opened.reload()
    expect opened.state.team.people[0].name == first_name
  }
}

test "a file that's gone or isn't text is left alone, and undo works once it's back" {
  io.save("team.txt", example_team)
  var opened = open_at("2027-01-06 08:00", maya_and_priya)
  _ = press_r(edit opened)
  booked = team_text()
  if each(true, false) {
    io.remove("team.txt")
  } else {
    io.save("team.txt", concat([booked, [0xff]]))
  }

  spoiled = copy Fs.files.get("team.txt")
  expect press_r(edit opened).starts_with("Couldn't book the call")
  expect opened.undo_booking().starts_with("Couldn't undo")
  expect Fs.files.get("team.txt") == spoiled

  io.save("team.txt", booked)
  opened.reload()
  expect opened.undo_booking() == "The call is no longer recorded." and team_text() == example_team
}

test "a call can still be undone after an unusable file that had all of its lines" {
  var opened = open_pair()
  start = team_text()
  _ = press_r(edit opened)
  whole = team_text()
  io.save("team.txt", concat([whole, each(Addition.typo, Addition.not_text).bytes()]))
  opened.reload()
  io.save("team.txt", whole)
  opened.reload()
  expect opened.undo_booking() == "The call is no longer recorded." and team_text() == start
}

test "u leaves a call for good once the file has been read without a line of it" {
  run_as_written()  // Shorter tests run the same code on damaged files.
  set_time_limit(120s)
  var opened = open_pair()
  for _ in 0..2 { _ = press_r(edit opened) }
  (whole, rows) = (team_text(), ledger_rows())
  gone = each(0..rows.size)
  without = whole.replace(rows[gone], "# {rows[gone]}")
  io.save("team.txt", concat([without, each(Addition.all).bytes()]))
  match each(Reading.all) {
    :reload => opened.reload()
    :book => _ = press_r(edit opened)
    :undo => _ = opened.undo_booking()
  }

  // A colleague mends the file, and writes the same line.
  io.save("team.txt", whole)
  opened.reload()
  for _ in 0..3 { _ = opened.undo_booking() }
  first = gone / 3 * 3
  expect rows[first..first + 3].all(row => ledger_rows().has(row))
}

// Half-written files

test "a shorter file is refused until it has been read, and then counts as any edit does" {
  var opened = open_pair()
  (start, is_undo) = (team_text(), each(false, true))
  io.save("team.txt", "\n{start}")
  _ = press_r(edit opened)
  shorter = team_text().trim_prefix("\n")
  io.save("team.txt", shorter)
  for _ in 0..2 {
    notice = if is_undo { opened.undo_booking() } else { press_r(edit opened) }
    expect notice == half_written_notice and team_text() == shorter
  }

  opened.reload()
  if not is_undo {
    expect press_r(edit opened).starts_with("Booked")
    _ = opened.undo_booking()
  }

  _ = opened.undo_booking()
  expect team_text() == start
}

test "wherever a slow writer has paused, r and u lose nothing that it's writing" (
  is_undo: Bool,
  addition: Addition?,
  unwritten: u8,
) {
  set_time_limit(120s)
  var opened = open_pair()
  _ = press_r(edit opened)

  // The file is as the program last saved it, or as it last read it, usable or not.
  if addition is some(added) {
    io.save("team.txt", concat([team_text(), added.bytes()]))
    opened.reload()
  }

  whole = io.read("team.txt")
  pause = whole.size - 1 - unwritten % whole.size
  writer = io.open_to_write("team.txt")
  writer.resize(0)
  writer.add(whole[..pause])
  _ = if is_undo { opened.undo_booking() } else { press_r(edit opened) }
  writer.add(whole[pause..])
  expect io.read("team.txt") == whole
}

// A failing disk

test "a call that's in the file isn't said to have failed, and can be undone" {
  io.save("team.txt", example_team)
  var opened = open_at("2027-01-06 08:00", maya_and_priya)
  Fs.syncs_before_failure = 1  // The folder's sync comes second, after the file is replaced.
  notice = press_r(edit opened)
  Fs.syncs_before_failure = none
  expect team_text() != example_team
  expect notice.starts_with("Booked") and notice.contains("A power cut could still lose this")
  expect opened.undo_booking() == "The call is no longer recorded." and team_text() == example_team
}

test "whichever call to the disk fails, the notice says what became of the file" {
  set_time_limit(120s)
  var opened = open_pair()
  (before, is_undo) = (team_text(), each(false, true))
  if is_undo { _ = press_r(edit opened) }
  start = team_text()

  failing = each(0..=disk_calls)
  Fs.failing_calls = [failing]
  notice = if is_undo { opened.undo_booking() } else { press_r(edit opened) }
  if failing == disk_calls { expect not Fs.failing_calls.is_empty() }  // So none was left out.
  Fs.failing_calls = []
  expect notice.starts_with("Couldn't") == (team_text() == start)

  // Whatever happened, one more `u` leaves the file as it began.
  _ = opened.undo_booking()
  expect team_text() == before
}

test "wherever the power is cut, the file is whole, and a save that was promised is kept" {
  set_time_limit(120s)
  var opened = open_pair()
  (before, is_undo) = (team_text(), each(false, true))
  _ = press_r(edit opened)
  booked = team_text()
  if not is_undo { _ = opened.undo_booking() }
  (start, wanted) = if is_undo { (booked, before) } else { (before, booked) }

  changes = each(0..=10)
  Disk.power_loss_after = changes
  notice = if is_undo { opened.undo_booking() } else { press_r(edit opened) }
  Disk.restart(each(0..4))
  is_promised = not notice.starts_with("Couldn't") and not notice.contains("power cut")
  if changes == 10 { expect is_promised }  // So no change was left out.
  expect team_text() == wanted or (team_text() == start and not is_promised)
}
