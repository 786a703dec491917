// teamclock FILE
//
// Shows the days of the team in FILE on the terminal, until the user quits.
import cli
import io
import screen_io { ScreenIo }
import system
import terminal
import time
import extra/term_ui as ui
import ./view
import ./workspace { Workspace }

// The file is only ever changed to book an offer or undo that, and only in the way that's proved to
// keep the rest of it.
claim never uses files except [files.read, Workspace.save]
claim never uses Workspace.save except [Workspace.book_offer, Workspace.undo_booking]

// Shows who is working, and when a scattered team next shares enough time.
data Options {
  file: cli.File,  // the team's places, people and hours
  at: Text?,       // start the clock at another time, such as 2027-03-15T16:00:00Z
}

Options is cli.Cli { file as "FILE", at as "--at TIME" }

// How long the program has to finish after a signal such as SIGTERM.
const time_to_stop = 5s
const tick = 250ms
const reload_interval = 2s

// Dates end with the year 9999, and searches look some way past the present.
fn parse_start(text: Str) -> Moment? {
  start = try time.parse(text)
  if 1 <= time.date(start).year <= 9990 { start } else { none }
}

// Takes over the terminal, runs the view until it ends, and then puts the terminal back.
fn run_on_screen(edit current: Workspace, clock_shift: Duration) -> ui.Ending {
  (ending, received) = terminal.full_screen(time_to_stop, screen => with ScreenIo = screen.io() {
    ui.run(edit current, (edit draft, edit provider) => with ui.View = edit provider {
      if ui.every("tick", tick) { draft.set_time(Clock.now() + clock_shift) }
      if ui.every("reload", reload_interval) { draft.reload() }
      match view.show(edit draft.state, edit draft.sight, draft.problem) {
        some(:book_offer(is_cut)) => draft.state.notice = draft.book_offer(is_cut)
        some(:undo_booking) => draft.state.notice = draft.undo_booking()
        none => {}
      }
    })
  })

  // If a signal stopped the program, it exits by that signal once main has returned.
  if received is some(signal) { Signals.exit_with_signal(signal) }
  ending
}

fn main() -> u8 {
  options = cli.read<Options>("teamclock") catch e { return cli.report(e) }
  now = Clock.now()
  start = if options.at is some(text) {
    parse_start(text) else return cli.report(
      cli.invalid(
        "teamclock",
        "--at needs a time such as 2027-03-15T16:00:00Z, in the years 1 to 9990",
      )
    )
  } else {
    now
  }

  var current = Workspace.open(options.file.path(), start) catch e {
    return io.report(1, "teamclock: {system.unquoted_line(e.message)}")
  }

  ending = run_on_screen(edit current, start - now) catch e {
    return io.report(1, "teamclock: can't use the terminal: {e}")
  }

  match ending {
    :quit => 0
    :interrupted => 130  // as a shell reports Ctrl-C
  }
}
