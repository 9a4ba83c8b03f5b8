// The panel that draws the outline's rows.
import extra/term_ui as ui
import extra/tui { Run }
import ./app { App }
import ./network { Network }
import ./outline { Outline }
import ./page { Tone }
import ./register { Terms }
import ./rows { Place, Row }
import ./styles { style_of }

// The selected row shows at least this much of its name, on a screen of 80 columns or more. Of
// those, the first with its panels side by side has the narrowest list.
const min_name_columns = 20
const min_list_columns = 68

pub fn show(edit app: App) {
  ui.panel("Outline", width: :fill, height: :fill, () => {
    if app.rows.is_empty() { ui.text("Press p to add a person, or c to add a company.") }
    ui.with_size((columns, _) => outline_list(edit app, max(columns, min_list_columns)))
    if ui.is_pressed(:left) { app.go_out() }
    if ui.is_pressed(:right) { app.go_in() }
  })
}

// Every row loses the same levels of guides, so that those near the selected one still nest truly.
fn outline_list(edit app: App, columns: Size) {
  current = app.rows.value.get(app.selected)
  room = current.map(row => room_for_guides(app.outline(), row.place, columns)) else columns
  hidden_levels = current?.levels_beyond(room) else 0
  selected = ui.list("outline", app.rows.size, app.selected, at => {
    row = app.rows.value[at]
    guides = run(row.guides_without(hidden_levels), :muted)
    (share, rest) = (share_run(app.outline(), row.place), name_and_details(app.network(), row))
    if at == app.selected and guides.text.char_count() > room and row.place is :holding(_) {
      // The share alone leaves too little room, so the name goes below it.
      ui.styled_text([guides, share])
      ui.styled_text([run("   ", :plain)] + rest, wraps: false)
    } else {
      ui.styled_text([guides, share] + rest, wraps: false)
    }
  })

  app.select(selected)

  // The panel shrinks while the findings have the focus, which could hide the selection.
  if ui.has_changed("focus", "{ui.has_focus("outline")}") { ui.scroll_to("outline", selected) }
}

fn room_for_guides(outline: Outline, place: Place, columns: Size) -> Int {
  // A wide character may reach one column further.
  name = min(tui.display_width(outline.name(place.party())), min_name_columns + 1)
  ellipsis_and_scroll_bar = 2
  columns - share_run(outline, place).text.char_count() - name - ellipsis_and_scroll_bar
}

fn run(text: Str, tone: Tone) -> Run { Run { text, style: style_of(tone) } }

fn tone_of(terms: Terms) -> Tone {
  if terms.is_guess { :guess } else { :plain }
}

fn share_run(outline: Outline, place: Place) -> Run {
  :holding(holding) = place else return run("", :plain)
  terms = outline.stake(holding).terms
  run("{page.shares_text(terms.profits, terms.votes())} ", tone_of(terms))
}

fn name_and_details(network: Network, row: Row) -> List<Run> {
  party = network.outline.party(row.place.party())
  var runs = List<Run>()
  match row.place {
    :top(_) => runs.push(run(party.name, :heading))
    :holding(holding) => {
      terms = network.outline.stake(holding).terms
      runs.push(run(party.name, tone_of(terms)))
      if network.is_circular(holding) { runs.push(run(" (circular)", :circular)) }
      if terms.is_guess {
        runs.push(run(" ({page.guess_label(network.outline.value, holding)})", :guess))
      }
    }
  }

  match row.branch {
    :folded => runs.push(run(" [+]", :heading))
    :elsewhere => runs.push(run(" →", :plain))
    :leaf | :open => {}
  }

  // A company's remainder is shown once, at its home.
  if party.kind is :company
      and party.register.has_remainder()
      and row.place == rows.home_of(network, row.place.party()) {
    unknown = page.shares_text(party.register.unknown_profits, party.register.unknown_votes)
    runs.push(run(" · {unknown} unknown", :plain))
  }

  if row.place is :holding(holding) {
    runs.push(run(" · {network.outline.stake(holding).terms.source}", :muted))
  }

  runs
}
