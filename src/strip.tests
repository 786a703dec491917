import random
import ./drawn_places { day_of, draw_clocks, draw_period, weekday_names }
import ./helpers { utc }
import ./team_file

// The row below the strip of somebody whose place has these lines, without the present's line.
fn labels_row(axis: Axis, clock_lines: Str) -> Text {
  team = team_file.parse("place P\n{clock_lines}person A\nin P\nwork 9-17\nsleep 23-7")
  var frame = Frame.new((axis.right, 2))
  axis.draw_day(edit frame, 0, team.people[0], none)
  frame.text().lines()[1].replace("│", " ")
}

// Each word of a row, and its column.
fn words_of(row: Str) -> List<(Int, Text)> {
  var words = List<(Int, Text)>(), column = 0
  for word in row.split(' ') {
    if not word.is_empty() { words.push((column, Text(word))) }
    column += word.size + 1
  }

  words
}

// `wall` has what the clocks show in each minute from `start` on.
fn expect_labels(axis: Axis, row: Str, start: Int, wall: [Int]) {
  var days = List<(Int, Text)>(), hours = List<(Int, Text)>()
  for cell in axis.cells() {
    (before, local) = (wall[cell.start - axis.scale.cell - start], wall[cell.start - start])
    if local / 1440 != before / 1440 {
      days.push((cell.column, weekday_names[day_of(local).weekday]))
    } else if local / axis.scale.label != before / axis.scale.label {
      hours.push((cell.column, "{local % 1440 / 60}"))
    }
  }

  // Each word is an hour in its own place, or the next day's name. Only the edge can cost a name.
  words = words_of(row)
  names = words.filter(word => not hours.has(word))
  expect names.map(word => word.1) == days.first_items(names.size).map(day => day.1)
  var free = 0
  for nth, (column, _) in days {
    at = max(column, free)
    expect names.get(nth)?.0 == if at + 3 <= axis.right { at } else { none }
    free = at + 4
  }

  // An hour is only left out if it would touch another label, or pass the edge.
  for (column, text) in hours {
    end = column + text.size
    expect end > axis.right or words.any(((at, word)) => at <= end and column <= at + word.size)
  }
}

test "every label is whole and apart, however the clocks change" (seed: u32) {
  set_time_limit(120s)
  var rng = random.new(seed)
  period = draw_period(edit rng, days: 8)
  drawn = draw_clocks(edit rng, period)
  for at in 1440..period.minutes - 2 * 1440 {
    if drawn.wall[at] == drawn.wall[at - 1] + 1 and at != 1440 { continue }
    for columns in [30, 50, 70, 90, 140, 270] {
      axis = Axis(0, columns, period.start + at - rng.below(600), 0)
      expect_labels(axis, labels_row(axis, drawn.lines), period.start, drawn.wall)
    }
  }
}

test "days' names are all kept when the clocks go back over midnight" {
  lines = "clock UTC\nchange 2027-01-12 00:30 to UTC-1\n"
  row = labels_row(Axis(0, 50, utc("2027-01-11 20:00"), 0), lines)
  expect row.contains(" Tue Mon Tue ")
}

test "the ruler's labels stay apart, however far the strips are turned" {
  var frame = Frame.new((270, 1))
  Axis(0, 270, utc("2027-01-11 00:00"), each(0, 400, 40_000, 400_000) * 1440)
    .draw_ruler(edit frame, 0)
  row = frame.text()
  expect row.count("+") >= 8 and row.count("+") == row.count(" +")
}
