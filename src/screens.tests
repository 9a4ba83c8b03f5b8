// Runs the view with no terminal.
import extra/term_ui as ui
import extra/tui { Frame }
import ./app { App }
import ./comparison_page
import ./outline { Outline }
import ./outline_file
import ./desk { Desk }
import ./view

pub const up = "\x1b[A"
pub const down = "\x1b[B"
pub const right = "\x1b[C"
pub const left = "\x1b[D"
pub const escape = "\x1b"
pub const clear_field = "\x15"

pub data Screen { desk: Desk, session: ui.Session }

pub fn Screen.new(take outline: Outline, size: (Int, Int) = (80, 24)) -> Screen {
  Screen { desk: Desk(App(outline)), session: ui.Session.new(size) }
}

pub fn Screen.practice() -> Screen { Screen(outline_file.practice()) }

pub fn Screen.frame(edit self) -> Frame {
  @session.render((edit provider) => with ui.View = edit provider {
    view.show(edit @desk)
    if @desk.wants_comparison.take() is some(party) {
      @desk.open_comparison(comparison_page.page_for(@desk.app.outline(), party))
    }
  })
}

// Types the keys, and returns what's then on the screen.
pub fn Screen.press(edit self, keys: Str) -> ignorable Text {
  @session.send_keys(keys, uses_alt: view.options().uses_alt)
  @frame().text()
}

pub fn Screen.selection(edit self) -> Text { ui.highlighted_text(@frame()) }

// Starts again from what would be saved.
pub fn Screen.reopen(edit self) {
  self = Screen(outline_file.decode(outline_file.encode(@desk.app.outline())).outline)
}
