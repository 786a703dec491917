// The dialog that explains the strips and the keys.
import extra/term_ui as ui
import extra/tui { Run, Style }
import ./strip { Look }

const keys: [(Str, Str); 12] = [
  ("↑ ↓  k j", "move between people, or by ten with Page Up and Down"),
  ("Space", "select or deselect a person"),
  ("a", "select everyone, or nobody"),
  ("+ -", "ask for more or less time together"),
  ("← →  h l", "look earlier or later"),
  ("Enter", "look at the next window or the suggested call"),
  ("n", "look at the present again"),
  ("] [", "step on to the next offer, or back"),
  ("1-9", "say how many weeks r books a window for"),
  ("r", "book the offer in the file, with whose turn it is"),
  ("u", "undo that, with all its weeks"),
  ("q", "quit"),
]

// Returns false once it has been closed.
pub fn show() -> Bool {
  var is_open = true
  ui.dialog("help", "Help (Esc closes it)", width: :fixed(68), () => {
    legend([
      (strip.look(:working), "working"),
      (strip.look(:off), "off work"),
      (strip.look(:asleep), "asleep"),
      (strip.look(:on_holiday), "on holiday"),
    ])
    legend([
      (strip.booked_look, "booked"),
      (strip.shared_look, "shared time"),
      (strip.call_look, "suggested call"),
    ])
    ui.label("")
    for (key, action) in keys { ui.label("{key}{" ".repeat(11 - key.char_count())}{action}") }
    if ui.is_pressed(:escape) or ui.is_pressed(:char('?')) { is_open = false }
    if ui.is_pressed(:char('q')) { ui.quit() }
  })

  is_open
}

fn legend(entries: [(Look, Str)]) {
  var runs = List<Run>()
  for (look, meaning) in entries {
    runs.push(Run { text: look.glyph.repeat(3), style: Style { color: look.color } })
    runs.push(Run { text: " {meaning}   " })
  }

  ui.styled_text(runs)
}
