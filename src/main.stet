// ownership [FOLDER]
//
// Shows an outline of companies and shareholdings, with who controls each and who gets its profits.
import cli
import cores
import io
import screen_io { ScreenIo }
import system
import tasks
import terminal
import extra/term_ui as ui
import ./app { App }
import ./comparison_page
import ./outline { Outline, Refusal }
import ./outline_file
import ./register { PartyId }
import ./desk { Desk }
import ./view
import ./workspace { Workspace }

// Traces who controls each company and who gets its profits. The outline is saved in FOLDER. With
// no FOLDER, it opens an invented tangle, and saves your changes in ./practice.
data Options { folder: cli.File? }

Options is cli.Cli { folder as "FOLDER" }

// How long the program has to finish after a signal such as SIGTERM.
const time_to_stop = 5s
const save_delay = 250ms

const practice_hint = "Everyone here is invented. Who controls Kestrel Ports? Go down to the guess at Blue Heron Nominees, and press Space to try another reading. Press ? for help."

type Failure { message: LogLine }
type State { desk: Desk, files: Workspace, saved_revision: Int = 0 }

fn State.has_changed_anything(self) -> Bool { @desk.app.revision != 0 }
fn State.has_unsaved_changes(self) -> Bool { @desk.app.revision != @saved_revision }

fn State.save(edit self) {
  @files.save(@desk.app.outline())
  @saved_revision = @desk.app.revision
  @desk.save_problem.clear()
}

fn State.save_or_rescue(edit self) {
  @save() catch e {
    @desk.save_problem = "{e}"
    name = @files.rescue(@desk.app.outline()) catch _ { return }
    @desk.save_problem.add(". Kept in {name}.")
  }
}

// Saves the outline, and then works something out from it while the screen waits. Returns none if
// a signal or a closed window stops that, so that there's still time for the last save.
fn State.work_out<R: Copy + Owned>(edit self, work: pure fn(Outline) -> R) -> R? {
  if @has_unsaved_changes() { @save_or_rescue() }
  outline = @desk.app.outline()
  cores.compute(() => work(outline))
}

fn State.write_report(edit self) {
  comparisons = @work_out(comparison_page.for_report) else return
  name = @files.write_report(@desk.app.findings.value, comparisons) catch e {
    return @desk.app.tell("The report wasn't written: {e}")
  }

  @desk.app.tell("The conclusions of this reading are in {name}.")
}

fn State.compare(edit self, party: PartyId) {
  lines = @work_out(outline => comparison_page.page_for(outline, party)) else return
  @desk.open_comparison(lines)
}

// After a failure, the reporter can go on working, and the save is tried again.
fn show_and_save(edit state: State) {
  // After a signal or a closed window, keys that were typed ahead mustn't hold up the last save.
  if not tasks.yield_now() { return ui.quit() }

  view.show(edit state.desk)
  if replace(edit state.desk.wants_report, false) { state.write_report() }
  if state.desk.wants_comparison.take() is some(party) { state.compare(party) }
  if state.has_unsaved_changes() and ui.every("save", save_delay) { state.save_or_rescue() }
}

// Takes over the terminal, runs the view until it ends, and then puts the terminal back.
fn run_on_screen(edit state: State) -> ui.Ending {
  (ending, received) = terminal.full_screen(time_to_stop, screen => with ScreenIo = screen.io() {
    ui.run(edit state, view.options(), (edit draft, edit provider) => with ui.View = edit provider {
      show_and_save(edit draft)
    })
  })

  // If a signal stopped the program, it exits by that signal once main has returned.
  if received is some(signal) { Signals.exit_with_signal(signal) }
  ending
}

fn lock_folder(folder: Path) -> io.Lock {
  io.make_folders(folder)
  io.lock("{folder}/", 0s)
}

fn renaming_notice(new_names: [Text]) -> Text {
  if new_names.is_empty() { return "" }
  "{new_names.size.with_noun("name was", "names were")} changed to fit the rules for names: {new_names.join(" · ")}. Press r on one to rename or merge it."
}

fn run(chosen: cli.File?) -> ui.Ending {
  // There's a last try at saving, even if the terminal fails.
  claim after run_on_screen(_) returned _ { save_at_end called }
  claim after run_on_screen(_) failed _ { save_at_end called }

  folder: Path = if chosen is some(named) { named.path() } else { "practice" }
  _lock = lock_folder(folder) catch e {
    if e.reason is :busy {
      fail Failure { message: "that outline is already open in another window" }
    }

    fail Failure { message: "can't use the folder: {e}" }
  }

  (files, saved) = workspace.open(folder) catch e {
    reason: LogLine = match e {
      io.Error(problem) => "{problem}"
      Refusal(refusal) => system.unquoted_line(refusal.message)
    }

    fail Failure { message: "can't read outline.json: {reason}" }
  }

  outline = saved?.outline else if chosen is none { outline_file.practice() } else { Outline.new() }
  var state = State { desk: Desk(App(outline)), files }
  if chosen is none and saved is none { state.desk.app.tell(practice_hint) }
  if saved is some(decoded) { state.desk.app.tell(renaming_notice(decoded.new_names)) }
  ending = run_on_screen(edit state) catch e {
    save_at_end(edit state)
    fail Failure { message: "can't use the terminal: {e}" }
  }

  save_at_end(edit state)
  ending
}

fn save_at_end(edit state: State) {
  // A run's work is saved or rescued, and it's printed only if neither can be done.
  claim if (old state).has_changed_anything() {
    if succeeds {
      Workspace.save returned _
    } else {
      Workspace.rescue returned _ or Console.print called
    }
  }

  claim before Console.print(_) { Workspace.save failed _ and Workspace.rescue failed _ }
  claim if not (old state).has_changed_anything() {
    Workspace.save never called and Workspace.rescue never called
  }

  // Even work that was saved may have been replaced or deleted since.
  if not state.has_changed_anything() { return }
  state.save() catch e {
    name = state.files.rescue(state.desk.app.outline(), is_last_try: true) catch _ {
      Console.print(outline_file.encode(state.desk.app.outline()))
      fail Failure { message: "can't save the outline, so it's printed above: {e}" }
    }

    fail Failure {
      message: "can't save the outline, so it's kept in {system.unquoted_line(name)}: {e}",
    }
  }
}

fn main() -> u8 {
  options = cli.read<Options>("ownership") catch e { return cli.report(e) }
  ending = run(options.folder) catch failure { return io.report(1, "ownership: {failure.message}") }
  match ending {
    :quit => 0
    :interrupted => 130  // as a shell reports Ctrl-C
  }
}
