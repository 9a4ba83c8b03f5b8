// The dialog that shows a comparison, and goes to the reading that's chosen in it.
import extra/term_ui as ui
import unicode/wrapping
import ./app { App }
import ./page { Line }
import ./styles { draw_line, style_of }

// A list scrolls by whole items, so a longer line is split, or its middle could never be read.
const max_item_chars = 500.0

// A comparison's lines, of which one is selected.
pub type Chooser { lines: Frozen<List<Line>>, selected: Size = 0 }

pub fn Chooser.new(lines: [Line]) -> Chooser {
  pieces = lines.flat_map(line => {
    texts = wrapping.at_spaces(line.text, max_item_chars, word => F64(word.char_count()))
    texts.map(text => Line { ..line, text })
  })

  Chooser { lines: Frozen.of(pieces) }
}

// Returns true once it's closed. Every line can be selected, so that ↑ and ↓ scroll to all of them.
pub fn Chooser.show(edit self, edit app: App) -> Bool {
  var is_closed = false

  // The "Not saved" line stays in sight above it.
  ui.dialog("comparison", "All the readings", width: :fill, height: :percent(85), () => {
    @selected = ui.list("lines", @lines.size, @selected, at => draw_line(@lines.value[at]))
    moves = @lines.value[@selected].moves
    if moves is some(chosen) and ui.is_pressed(:enter) {
      app.attempt(:move_all(chosen))
      is_closed = true
    }

    if ui.is_pressed(:escape) { is_closed = true }
    action = if moves is none { "↑ ↓ choose a move" } else { "Enter goes to that reading" }
    ui.label("{action} · Esc closes", style: style_of(:muted))
  })

  is_closed
}
