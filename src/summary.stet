// The bottom of the screen, which says when the selected people can next talk.
import extra/term_ui as ui
import extra/tui { Style }
import ./app { App }
import ./booking { Booking }
import ./clocks { Interval, Minute }
import ./diary { Slot }
import ./person { Person }
import ./suggestion
import ./turns
import ./wording

const good = Style { color: :cyan, bold: true }
const booked = Style { bold: true }
const awkward = Style { color: :yellow, bold: true }

// What a line is about. On a short screen, the last of these is the first to give way.
type Topic = offer | window | detail | turn | booking

data Line { topic: Topic, text: Text, style: Style = Style {} }

// It has `columns` by `rows` to itself. Returns whether any of the offer's line had to be cut.
pub fn show(state: App, columns: Size, rows: Size) -> Bool {
  people = state.selected()
  next_booking = booking.next(state.team.bookings, people, state.minute())
  var lines = if next_booking is some(found) { booking_lines(state, found) } else { [] }
  lines.append(plan_lines(state, people, next_booking?.slot.start))
  heights = share_rows(lines, columns, rows)
  for index, line in lines {
    ui.column(height: :fixed(heights[index]), () => {
      if line.topic == :turn { ui.label(line.text) } else { ui.text(line.text, style: line.style) }
    })
  }

  offer = lines.find_where(line => line.topic == :offer) else return false
  heights[offer] < lines[offer].rows_needed(columns)
}

fn Line.rows_needed(self, columns: Size) -> Size {
  if @topic == :turn { 1 } else { tui.wrap([tui.Run { text: @text }], columns).size }
}

// Topic by topic, each line takes the rows that it needs, or else all that are left.
fn share_rows(lines: [Line], columns: Size, rows: Size) -> List<Size> {
  var heights = List<Size>.filled(lines.size, 0), room = rows
  for topic in Topic.all {
    for index, line in lines {
      if line.topic != topic { continue }
      heights[index] = min(line.rows_needed(columns), room)
      room -= heights[index]
    }
  }

  heights
}

fn booking_lines(state: App, shown: Booking) -> List<Line> {
  stretch = shown.slot.interval()
  heading = if stretch.start <= state.minute() {
    "Booked now, and ends in {countdown(state, stretch.end)}"
  } else {
    "Booked in {countdown(state, stretch.start)} · {when(stretch.start, shown.slot.length)}"
  }

  times = shown.names.map(name => {
    member = state.team.people.first_where(each => each.name == name)
      else panic("a booking only names people in the team")
    match booking.absence(member, shown.slot) {
      some(absence) => "{local_hours(member, stretch)} ({absence.label})"
      none => local_hours(member, stretch)
    }
  })

  [
    Line { topic: :booking, text: heading, style: booked },
    Line { topic: :booking, text: times.join(", ") },
  ]
}

// `booked_at` is the start of the booking that's shown above these lines.
fn plan_lines(state: App, people: [Person], booked_at: Minute?) -> List<Line> {
  if people.is_empty() {
    return [
      Line { topic: :window, text: "Select people with Space to find their next shared window." },
    ]
  }

  match (state.plan.call, state.plan.window) {
    (some(call), _) => call_lines(state, people, call, booked_at)
    (none, some(found)) => window_lines(state, people, found)
    (none, none) => no_plan_lines(state, people, has_bookings: booked_at is not none)
  }
}

fn window_lines(state: App, people: [Person], found: Interval) -> List<Line> {
  var lines: List<Line> = [
    Line { topic: :window, text: window_line(state), style: good },
    Line { topic: :detail, text: people.map(member => local_hours(member, found)).join(", ") },
  ]

  offer = state.offer()
  if offer.has_enough_people() and offer.slot is some(slot) {
    text = "Press r to book {when(slot.start, slot.length)}{wording.repeats(offer.weeks)}"
    lines.push(Line { topic: :offer, text })
  }

  lines
}

fn no_plan_lines(state: App, people: [Person], has_bookings: Bool) -> List<Line> {
  var lines: List<Line> = [Line { topic: :window, text: window_line(state) }]
  if people.size == 1 { return lines }

  obstacles = if has_bookings { "sleep, holidays and bookings" } else { "sleep and holidays" }
  reason = "none starting on a quarter hour avoids {obstacles}"
  lines.push(Line { topic: :detail, text: "No call to suggest: {reason}.", style: awkward })
  if not state.plan.could_sit_out.is_empty() {
    names = state.plan.could_sit_out.join(" or ")
    lines.push(Line { topic: :detail, text: "The others could talk this week without {names}." })
  }

  lines
}

fn countdown(state: App, to: Minute) -> Text { wording.countdown(clocks.moment_of(to) - state.now) }

fn when(start: Minute, length: Int) -> Text {
  "{wording.utc_time(start)}, for {wording.length(length)}"
}

fn window_line(state: App) -> Text {
  found = state.plan.window
    else return "No shared window of {wording.length(state.length)} in the next year."
  if found.start == state.minute() {
    return "Shared window open now, and closes in {countdown(state, found.end)}"
  }

  length = found.end - found.start
  "Next shared window in {countdown(state, found.start)} · {when(found.start, length)}"
}

fn local_hours(member: Person, stretch: Interval) -> Text {
  from = wording.local_time(member.local(stretch.start))
  "{member.name} {from}-{wording.local_time(member.local(stretch.end), "%H:%M")}"
}

fn call_lines(state: App, people: [Person], call: Slot, booked_at: Minute?) -> List<Line> {
  var lines: List<Line> = [Line { topic: :window, text: window_line(state) }]

  // This is about another call, so it mustn't come between the suggestion and its local times.
  if turn_line(state, people, booked_at) is some(text) { lines.push(Line { topic: :turn, text }) }

  call_line =
    "Least awkward call in {countdown(state, call.start)} · {when(call.start, call.length)}"
  lines.push(Line { topic: :offer, text: call_line, style: awkward })
  lines.push(Line { topic: :detail, text: call_times(people, call) })
  lines
}

fn call_times(people: [Person], call: Slot) -> Text {
  // Those who are most put out come first, in case there's no room for everyone.
  var entries = people.map(
    member => match suggestion.furthest_from_work(member, call.start, call.length) {
      some(away) => (
        away.minutes,
        "{local_hours(member, call.interval())} ({wording.length(away.minutes)} {away.side.name})",
      )
      none => (0, local_hours(member, call.interval()))
    }
  )
  entries.sort_by(entry => -entry.0)
  entries.map(entry => entry.1).join(", ")
}

// The soonest recorded call that's still to come, or else the last.
fn turn_line(state: App, people: [Person], booked_at: Minute?) -> Text? {
  if turns.next_agreed(people, state.minute()) is some(start) {
    if start == booked_at { return none }
    time = "{countdown(state, start)} · {wording.utc_time(start)}"
    return "Agreed call in {time}: {taker_names(people, start)}"
  }

  start = try turns.latest(people, end: state.minute() + 1)
  "Last turn: {taker_names(people, start)}, {wording.utc_time(start)}"
}

fn taker_names(people: [Person], start: Minute) -> Text {
  people
    .filter_map(member => member.turn_at(start).map(turn => "{member.name} ({turn.side.name})"))
    .join(", ")
}
