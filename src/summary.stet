// The bottom of the screen, which says when the selected people can next talk.
import extra/term_ui as ui
import extra/tui { Style }
import ./app { App }
import ./clocks { Minute }
import ./person { Person }
import ./suggestion
import ./turns
import ./window { Window }
import ./wording

const good = Style { color: :cyan, bold: true }
const awkward = Style { color: :yellow, bold: true }

// It has `columns` by `rows` to itself, and whatever runs past the bottom is cut off.
pub fn show(state: App, columns: Size, rows: Size) {
  people = state.selected()
  if people.is_empty() {
    return ui.text("Select people with Space to find their next shared window.")
  }

  match (state.plan.call, state.plan.window) {
    (some(call), _) => show_call(state, people, call, columns, rows)
    (none, some(found)) => {
      ui.text(window_line(state), style: good)
      ui.text(people.map(member => local_hours(member, found)).join(", "))
    }
    (none, none) => {
      ui.text(window_line(state))
      if people.size > 1 { show_no_call(state.plan.could_sit_out) }
    }
  }
}

fn show_no_call(could_sit_out: [Text]) {
  reason = "none starting on a quarter hour avoids sleep and holidays"
  ui.text("No call to suggest: {reason}.", style: awkward)
  if not could_sit_out.is_empty() {
    ui.text("The others could talk this week without {could_sit_out.join(" or ")}.")
  }
}

fn countdown(state: App, to: Minute) -> Text { wording.countdown(clocks.moment_of(to) - state.now) }

fn window_line(state: App) -> Text {
  found = state.plan.window
    else return "No shared window of {wording.length(state.length)} in the next year."
  if found.start == state.minute() {
    return "Shared window open now, and closes in {countdown(state, found.end)}"
  }

  when = "{wording.utc_time(found.start)}, for {wording.length(found.end - found.start)}"
  "Next shared window in {countdown(state, found.start)} · {when}"
}

fn local_hours(member: Person, stretch: Window) -> Text {
  from = wording.local_time(member.local(stretch.start))
  "{member.name} {from}-{wording.local_time(member.local(stretch.end), "%H:%M")}"
}

fn show_call(state: App, people: [Person], call: Window, columns: Size, rows: Size) {
  when = "{wording.utc_time(call.start)}, for {wording.length(state.length)}"
  call_line = "Least awkward call in {countdown(state, call.start)} · {when}"
  (window_text, times) = (window_line(state), call_times(state, people, call))

  // The call gets its rows first, since it's what `r` records. Each line after it has what's left.
  var room = rows
  call_rows = take_rows(edit room, call_line, columns)
  window_rows = take_rows(edit room, window_text, columns)
  times_rows = take_rows(edit room, times, columns)

  ui.column(height: :fixed(window_rows), () => ui.text(window_text))

  // This is about another call, so it mustn't come between the suggestion and its local times.
  if room > 0 and turn_line(state, people) is some(line) { ui.label(line) }
  ui.column(height: :fixed(call_rows), () => ui.text(call_line, style: awkward))
  ui.column(height: :fixed(times_rows), () => ui.text(times))
}

// Takes the rows that the text needs once it's wrapped, or else all that are left.
fn take_rows(edit room: Size, text: Str, columns: Size) -> Size {
  rows = min(tui.wrap([tui.Run { text }], columns).size, room)
  room -= rows
  rows
}

fn call_times(state: App, people: [Person], call: Window) -> Text {
  // Those who are most put out come first, in case there's no room for everyone.
  var entries = people.map(
    member => match suggestion.furthest_stretch(member, call.start, state.length) {
      some(stretch) => (
        stretch.minutes,
        "{local_hours(member, call)} ({wording.length(stretch.minutes)} {stretch.side.name})",
      )
      none => (0, local_hours(member, call))
    }
  )
  entries.sort_by(entry => -entry.0)
  entries.map(entry => entry.1).join(", ")
}

// The soonest recorded call that's still to come, or else the last.
fn turn_line(state: App, people: [Person]) -> Text? {
  if turns.next_agreed(people, state.minute()) is some(start) {
    when = "{countdown(state, start)} · {wording.utc_time(start)}"
    return "Agreed call in {when}: {taker_names(people, start)}"
  }

  start = try turns.latest(people, end: state.minute() + 1)
  "Last turn: {taker_names(people, start)}, {wording.utc_time(start)}"
}

fn taker_names(people: [Person], start: Minute) -> Text {
  people
    .filter_map(member => member.turn_at(start).map(turn => "{member.name} ({turn.side.name})"))
    .join(", ")
}
