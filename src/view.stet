// What the screen shows, and what each key does.
import zone
import extra/term_ui as ui
import extra/tui { Style }
import ./app { App }

// This runs again after every key or timer, so change the state only inside a handler.
pub fn show(edit app: App) {
  ui.row(() => {
    ui.label("Team World Clock", style: Style { bold: true })
    ui.spacer()
    ui.label(zone.format("%a %-d %b %Y  %H:%M:%S UTC", app.now))
  })

  ui.spacer()
  if ui.is_pressed(:char('q'), help: "quit") { ui.quit() }
  ui.key_help()
}
