// ownership
//
// Shows an outline of companies and shareholdings, with who controls each and who gets its profits.
import cli
import io
import screen_io { ScreenIo }
import terminal
import extra/term_ui as ui
import ./app { App }
import ./outline_file
import ./view { Desk }

// Shows an invented tangle of companies.
data Options is cli.Cli {}

// How long the program has to finish after a signal such as SIGTERM.
const time_to_stop = 5s

// The mouse is left to the terminal, so that reporters can select and copy what they find.
fn screen_options() -> ui.Options { ui.Options { uses_mouse: false, uses_alt: false } }

// Takes over the terminal, runs the view until it ends, and then puts the terminal back.
fn run_on_screen(edit desk: Desk) -> ui.Ending {
  (ending, received) = terminal.full_screen(time_to_stop, screen => with ScreenIo = screen.io() {
    ui.run(
      edit desk,
      screen_options(),
      (edit draft, edit provider) => with ui.View = edit provider { view.show(edit draft) },
    )
  })

  // If a signal stopped the program, it exits by that signal once main has returned.
  if received is some(signal) { Signals.exit_with_signal(signal) }
  ending
}

fn main() -> u8 {
  _ = cli.read<Options>("ownership") catch e { return cli.report(e) }
  var desk = Desk(App(outline_file.practice()))
  ending = run_on_screen(edit desk) catch e {
    return io.report(1, "ownership: can't use the terminal: {e}")
  }

  // Save the user's work however it ended, but act on what they chose only after a quit.
  match ending {
    :quit => 0
    :interrupted => 130  // as a shell reports Ctrl-C
  }
}
