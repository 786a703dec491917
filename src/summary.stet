// The bottom of the screen, which says when the selected people can next talk.
import extra/term_ui as ui
import extra/tui { Style }
import ./app { App }
import ./clocks { Minute }
import ./person { Person }
import ./suggestion
import ./turns
import ./window { Window }
import ./wording

const good = Style { color: :cyan, bold: true }
const awkward = Style { color: :yellow, bold: true }

pub fn show(state: App) {
  people = state.selected()
  if people.is_empty() {
    return ui.text("Select people with Space to find their next shared window.")
  }

  if state.plan.window is some(found) {
    ui.text(window_line(state, found), style: if state.plan.call is none { good } else { Style {} })
  } else {
    ui.text("No shared window of {wording.length(state.length)} in the next year.")
  }

  match (state.plan.call, state.plan.window) {
    (some(call), _) => show_call(state, people, call)
    (none, some(found)) => ui.text(people.map(member => local_hours(member, found)).join(", "))
    (none, none) => if people.size > 1 { show_no_call(state.plan.could_sit_out) }
  }
}

fn show_no_call(could_sit_out: [Text]) {
  reason = "none starting on a quarter hour avoids sleep and holidays"
  ui.text("No call to suggest: {reason}.", style: awkward)
  if not could_sit_out.is_empty() {
    ui.text("The others could talk this week without {could_sit_out.join(" or ")}.")
  }
}

fn countdown(state: App, to: Minute) -> Text { wording.countdown(clocks.moment_of(to) - state.now) }

fn window_line(state: App, found: Window) -> Text {
  if found.start == state.minute() {
    return "Shared window open now, and closes in {countdown(state, found.end)}"
  }

  when = "{wording.utc_time(found.start)}, for {wording.length(found.end - found.start)}"
  "Next shared window in {countdown(state, found.start)} · {when}"
}

fn local_hours(member: Person, stretch: Window) -> Text {
  from = wording.local_time(member.local(stretch.start))
  "{member.name} {from}-{wording.local_time(member.local(stretch.end), "%H:%M")}"
}

fn show_call(state: App, people: [Person], call: Window) {
  // This is about another call, so it mustn't come between the suggestion and its local times.
  if turn_line(state, people) is some(line) { ui.label(line) }

  when = "{wording.utc_time(call.start)}, for {wording.length(state.length)}"
  ui.text("Least awkward call in {countdown(state, call.start)} · {when}", style: awkward)

  // Those who are most put out come first, in case there's no room for everyone.
  var entries = people.map(
    member => match suggestion.furthest_stretch(member, call.start, state.length) {
      some(stretch) => (
        stretch.minutes,
        "{local_hours(member, call)} ({wording.length(stretch.minutes)} {stretch.side.name})",
      )
      none => (0, local_hours(member, call))
    }
  )
  entries.sort_by(entry => -entry.0)
  ui.text(entries.map(entry => entry.1).join(", "))
}

// The soonest recorded call that's still to come, or else the last.
fn turn_line(state: App, people: [Person]) -> Text? {
  if turns.next_agreed(people, state.minute()) is some(start) {
    when = "{countdown(state, start)} · {wording.utc_time(start)}"
    return "Agreed call in {when}: {taker_names(people, start)}"
  }

  start = try turns.latest(people, end: state.minute() + 1)
  "Last turn: {taker_names(people, start)}, {wording.utc_time(start)}"
}

fn taker_names(people: [Person], start: Minute) -> Text {
  people
    .filter_map(member => member.turn_at(start).map(turn => "{member.name} ({turn.side.name})"))
    .join(", ")
}
