// The dialog that explains the keys and the marks.
import extra/term_ui as ui
import extra/tui { Style }

const guide = """
  ↑ ↓     choose a row                ← →     fold, or go to its holdings
  Tab     scroll the findings         .       pin the findings while you move
  p  c    add a person or a company   a       add a holding under this row
  e       edit this holding           r       rename
  g       mark or confirm a guess     d       delete
  m       move a guess to an owner    Space   try a guess's next candidate
  u  U    undo or redo                /       find by name
  w       write the report            q       quit, with everything saved
  r, y    merge two spellings of a name, by renaming one to the other
  v       compare all the readings. A count of readings isn't a probability,
          and the true owner may be none of the candidates.

  Profits are multiplied along each chain. Control takes over half the
  votes, counting those of companies that are already controlled.

  ?           This conclusion depends on a guess.
  (circular)  This holding leads back to its owner, and is left unresolved.
  →           After a company: its holdings are under another of its rows.
  [1]         The source is at the end of the findings.
  """

// Returns true once it's closed.
pub fn show() -> Bool {
  var is_closed = false
  ui.dialog("help", "Keys and marks", width: :fixed(80), () => {
    ui.text(guide)
    if ui.is_pressed(:escape) or ui.is_pressed(:char('?')) or ui.is_pressed(:char('q')) {
      is_closed = true
    }

    ui.label("Esc closes", style: Style { dim: true })
  })

  is_closed
}
