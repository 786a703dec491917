// The middle of the screen, which has two rows for each person.
import extra/tui { Frame, Style }
import ./app { App }
import ./person { Person }
import ./strip { Axis }
import ./wording { Status }

const heading_rows = 2
const rows_per_person = 2
const name_column = 5
const status_width = 13

table status_style(status: Status) -> Style {
  :working     => Style { color: :green }
  :leaving(_)  => Style { color: :yellow, bold: true }
  :starting(_) => Style { color: :cyan }
  :off         => Style {}
  :on_holiday  => Style { color: :magenta }
  :asleep      => Style { dim: true }
  :in_call     => Style { color: :red }
}

pub fn draw(edit frame: Frame, state: App) {
  people = state.team.people
  width = details_width(people, frame.columns)
  axis = Axis(width + 1, frame.columns, state.minute(), state.ahead)
  axis.draw_ruler(edit frame, 0)
  draw_together(edit frame, axis, state)

  room = max(frame.rows - heading_rows, 0) / rows_per_person
  (first, end) = visible_people(people.size, state.cursor, room)
  if 0 < end - first < people.size {
    frame.put(name_column, 0, "{first + 1}-{end} of {people.size}", Style { dim: true })
  }

  for index in first..end {
    row = heading_rows + (index - first) * rows_per_person
    if index == state.cursor { frame.put(0, row, "›", Style { bold: true }) }
    frame.put(1, row, if state.is_selected[index] { "[x]" } else { "[ ]" }, Style { color: :cyan })
    draw_details(edit frame, row, width, state, index)
    highlight = if state.is_selected[index] { state.plan.next() } else { none }
    axis.draw_day(edit frame, row, people[index], highlight)
  }
}

fn draw_together(edit frame: Frame, axis: Axis, state: App) {
  row = heading_rows - 1
  people = state.selected()
  frame.put(name_column, row, "{people.size} selected, for {wording.length(state.length)}", Style {
    color: :cyan,
  })

  if people.is_empty() { return axis.draw_line(edit frame, row) }
  axis.draw_together(edit frame, row, people, state.plan)
}

// Names get the room they need, up to a sixth of the screen.
fn details_width(people: [Person], columns: Size) -> Int {
  longest = people.map(member => tui.display_width(member.name)).max() else 0
  name_column + min(max(longest, 9), columns / 6) + 1 + status_width
}

// Scrolls to keep the cursor near the middle.
fn visible_people(count: Size, cursor: Size, room: Int) -> (Int, Int) {
  first = max(min(cursor - room / 2, count - room), 0)
  (first, min(first + room, count))
}

fn draw_details(edit frame: Frame, row: Int, width: Int, state: App, index: Size) {
  member = state.team.people[index]
  status = wording.status(member, state.minute())
  name = tui.Run { text: member.name, style: Style { bold: true, reverse: index == state.cursor } }
  put_ends(edit frame, row, width, name, tui.Run {
    text: status.label(),
    style: status_style(status),
  })

  place = tui.Run { text: member.place.name, style: Style { dim: true } }
  time = tui.Run { text: wording.local_time(member.local(state.minute())) }
  put_ends(edit frame, row + 1, width, place, time)
}

// Puts one text at each end of the details, and shortens the left one if they would meet.
fn put_ends(edit frame: Frame, row: Int, width: Int, left: tui.Run, right: tui.Run) {
  right_column = width - tui.display_width(right.text)
  room = max(right_column - name_column - 1, 0)
  frame.put(name_column, row, tui.truncate(left.text, room), left.style)
  frame.put(right_column, row, right.text, right.style)
}
