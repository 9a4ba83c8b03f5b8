// The panel that draws the outline's rows.
import extra/term_ui as ui
import extra/tui { Run }
import ./app { App }
import ./outline { Outline }
import ./page { Tone }
import ./register { Terms }
import ./rows { Place, Row }
import ./styles { style_of }

// However deep it is, the selected row shows at least this much of its name.
const min_name_columns = 20
const columns_per_level = 3

// A narrower list is indented as if it were this wide, or a tiny screen would hide the guides of
// even a shallow outline. No screen of 80 columns or more has a narrower list.
const min_list_columns = 68

pub fn show(edit app: App) {
  ui.panel("Outline", width: :fill, height: :fill, () => {
    if app.rows.is_empty() { ui.text("Press p to add a person, or c to add a company.") }
    ui.with_size((columns, _) => outline_list(edit app, columns))
    if ui.is_pressed(:left) { app.go_out() }
    if ui.is_pressed(:right) { app.go_in() }
  })
}

fn outline_list(edit app: App, columns: Size) {
  current: read Row? = app.rows.value.get(app.selected)
  fit = current.map(row => keep_in_sight(app.outline(), row, columns)) else Fit {}
  selected = ui.list("outline", app.rows.size, app.selected, at => {
    row = app.rows.value[at]
    guides = guides_run(row, fit.hidden_levels)
    (share, rest) = (share_run(app.outline(), row.place), name_and_details(app.outline(), row))
    if at == app.selected and fit.needs_two_lines {
      ui.styled_text([guides, share])
      ui.styled_text([run("   ", :plain)] + rest, wraps: false)
    } else {
      ui.styled_text([guides, share] + rest, wraps: false)
    }
  })

  app.select(selected)

  // The panel shrinks while the findings have the focus, which could hide the selection.
  if ui.has_changed("focus", "{ui.has_focus("outline")}") { ui.scroll_to("outline", selected) }
}

// What it takes to show the selected row's share and name.
type Fit {
  // Every row loses this many outer levels, so that those near the selected one still nest truly.
  hidden_levels: Size = 0,
  // The share leaves no room for even one level, so the name goes below it.
  needs_two_lines: Bool = false,
}

fn keep_in_sight(outline: Outline, row: Row, columns: Size) -> Fit {
  share = share_run(outline, row.place).text.char_count()

  // A wide character may reach one column further.
  name = min(tui.display_width(outline.name(row.place.party())), min_name_columns + 1)
  ellipsis_and_scroll_bar = 2
  room = max(columns, min_list_columns) - share - name - ellipsis_and_scroll_bar

  // One level always stays, so that a holding never looks like a row at the top level.
  shown_levels = max(room / columns_per_level, 1)
  Fit {
    hidden_levels: max(row.depth() - shown_levels, 0),
    needs_two_lines: room < columns_per_level,
  }
}

// If any levels are hidden, an ellipsis takes the place of the next one.
fn guides_run(row: Row, hidden_levels: Size) -> Run {
  is_cut = hidden_levels > 0 and row.depth() > 0
  var text = if is_cut { "…  " } else { "" }
  for level, guide in row.guides {
    if not is_cut or level > hidden_levels { text.add(guide.text) }
  }

  run(text, :muted)
}

fn run(text: Str, tone: Tone) -> Run { Run { text, style: style_of(tone) } }

fn tone_of(terms: Terms) -> Tone {
  if terms.is_guess { :guess } else { :plain }
}

fn share_run(outline: Outline, place: Place) -> Run {
  :holding(holding) = place else return run("", :plain)
  terms = outline.stake(holding).terms
  run("{page.shares_text(terms.profits, terms.votes())} ", tone_of(terms))
}

fn name_and_details(outline: Outline, row: Row) -> List<Run> {
  party = outline.party(row.place.party())
  var runs = List<Run>()
  match row.place {
    :top(_) => runs.push(run(party.name, :heading))
    :holding(holding) => {
      terms = outline.stake(holding).terms
      runs.push(run(party.name, tone_of(terms)))
      if row.is_circular { runs.push(run(page.circular_flag, :circular)) }
      if terms.is_guess {
        runs.push(run(" ({page.guess_label(outline, holding)})", :guess))
      }
    }
  }

  match row.branch {
    :folded => runs.push(run(" [+]", :heading))
    :elsewhere => runs.push(run(" →", :plain))
    :leaf | :open => {}
  }

  // A company's remainder is shown once, at its home.
  if party.kind is :company and party.register.has_remainder() and row.is_home {
    runs.push(run(" · {page.remainder_text(party.register)}", :plain))
  }

  if row.place is :holding(holding) {
    runs.push(run(" · {outline.stake(holding).terms.source}", :muted))
  }

  runs
}
