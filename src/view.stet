// What the screen shows, and what each key does.
import zone
import extra/term_ui as ui
import extra/tui { Style }
import ./app { App, Choice }
import ./board
import ./clocks { hour }
import ./help
import ./offer
import ./sight { Sight }
import ./summary
import ./wording

const notice_time = 8s
const most_message_rows = 4

// What a key asks to have done to the file.
pub type Request = book_offer(is_cut: Bool) | undo_booking

// This runs again after every key or timer, so change the state only inside a handler.
pub fn show(edit state: App, edit sight: Sight, problem: Text?) -> Request? {
  heading(state)
  if problem is some(reason) {
    message("Showing the last good version. {reason}", style: Style { color: :red, bold: true })
  }

  var is_offer_cut = false
  ui.with_size((columns, rows) => {
    ui.canvas((edit frame) => board.draw(edit frame, state))
    ui.separator()

    // The summary of a large selection mustn't push the strips off a small screen.
    room = rows / 3
    ui.column(height: :at_most(room), () => { is_offer_cut = summary.show(state, columns, room) })
  })

  footer(edit state)
  if state.shows_help { state.shows_help = help.show() }
  if not is_offer_cut and not state.shows_help { sight.catch_up() }
  handle_keys(edit state, edit sight)
  if ui.is_pressed(:char('r')) { return :book_offer(is_offer_cut) }
  if ui.is_pressed(:char('u')) { return :undo_booking }
  none
}

// It may quote the file, so it can be of any length.
fn message(text: Str, style: Style) {
  ui.column(height: :at_most(most_message_rows), () => ui.text(text, style: style))
}

fn footer(edit state: App) {
  notice = state.notice else {
    keys = "↑↓ move  Space select  a all  +- mins  ←→ look  [] offer  r book  ? help  q quit"
    return ui.label(keys, style: Style { dim: true })
  }

  message(notice, style: Style { reverse: true })

  // The timer is named after the notice, so that a new one gets its full time.
  if ui.after(notice, notice_time) { state.notice = none }
}

fn heading(state: App) {
  statuses = state.team.people.map(member => wording.status_by_hours(member, state.minute()))
  working = statuses.count(status => status is :working | :leaving(_))
  leaving = statuses.count(status => status is :leaving(_))
  ui.row(gap: 2, () => {
    ui.label("Team World Clock", style: Style { bold: true })
    ui.label("{working} of {statuses.size} working, {leaving} leaving soon", width: :fill)
    ui.label(zone.format("%a %-d %b %H:%M:%S UTC", state.now))
  })
}

fn pressed_choice() -> Choice? {
  var choice: Choice? = none
  if ui.is_pressed(:up) or ui.is_pressed(:char('k')) { choice = :move_cursor(-1) }
  if ui.is_pressed(:down) or ui.is_pressed(:char('j')) { choice = :move_cursor(1) }
  if ui.is_pressed(:page_up) { choice = :move_cursor(-10) }
  if ui.is_pressed(:page_down) { choice = :move_cursor(10) }
  if ui.is_pressed(:char(' ')) { choice = :toggle }
  if ui.is_pressed(:char('a')) { choice = :toggle_all }
  if ui.is_pressed(:char('+')) or ui.is_pressed(:char('=')) { choice = :lengthen }
  if ui.is_pressed(:char('-')) { choice = :shorten }
  if ui.is_pressed(:char(']')) { choice = :step_forward }
  if ui.is_pressed(:char('[')) { choice = :step_back }
  for weeks in 1..=offer.most_weeks {
    if ui.is_pressed(:char(Char(u8('0' + weeks)))) { choice = :weeks(weeks) }
  }

  choice
}

fn handle_keys(edit state: App, edit sight: Sight) {
  if pressed_choice() is some(choice) {
    state.choose(choice)
    sight.follow(choice)
  }

  if ui.is_pressed(:left) or ui.is_pressed(:char('h')) { state.look_ahead(-3 * hour) }
  if ui.is_pressed(:right) or ui.is_pressed(:char('l')) { state.look_ahead(3 * hour) }
  if ui.is_pressed(:enter) { state.look_at_plan() }
  if ui.is_pressed(:char('n')) { state.look_at_now() }
  if ui.is_pressed(:char('?')) { state.shows_help = true }
  if ui.is_pressed(:char('q')) { ui.quit() }
}
