// How tones and a page's lines look on the screen.
import extra/term_ui as ui
import extra/tui { Style }
import ./page { Line, Tone }

pub table style_of(tone: Tone) -> Style {
  :heading  => Style { bold: true }
  :plain    => Style {}
  :guess    => Style { color: :yellow }
  :circular => Style { color: :magenta }
  :muted    => Style { dim: true }
}

pub fn draw_line(line: Line) {
  ui.row(() => {
    ui.label("", width: :fixed(2 * line.depth))
    ui.text(line.text, style: style_of(line.tone), width: :fill)
  })
}
