// What the screen shows, and what each key does.
import extra/term_ui as ui
import extra/tui { Run, Style }
import ./app { App }
import ./network { Network }
import ./page { Tone }
import ./percent
import ./report
import ./rows { Row }

// On a narrower screen, the findings go below the outline.
const side_by_side_columns = 140

table style_of(tone: Tone) -> Style {
  :heading  => Style { bold: true }
  :plain    => Style {}
  :guess    => Style { color: :yellow }
  :circular => Style { color: :magenta }
  :muted    => Style { dim: true }
}

// This runs again after every key, so the state changes only inside a handler.
pub fn show(edit app: App) {
  ui.with_size((columns, _) => if columns >= side_by_side_columns {
    ui.row(() => {
      outline_panel(edit app)
      findings_panel(app, :fill)
    })
  } else {
    outline_panel(edit app)
    findings_panel(app, if ui.has_focus("findings") { :weighted(4) } else { :fill })
  })

  if ui.is_pressed(:char('.')) { app.toggle_pin() }
  if ui.is_pressed(:char('q'), help: "quit") { ui.quit() }
  ui.key_help()
}

fn outline_panel(edit app: App) {
  ui.panel("Outline", width: :fill, height: :fill, () => {
    selected = ui.list("outline", app.rows.size, app.selected, at => {
      ui.styled_text(row_runs(app.network(), app.rows.value[at]), wraps: false)
    })

    app.select(selected)

    // The panel shrinks while the findings have the focus, which could hide the selection.
    if ui.has_changed("focus", "{ui.has_focus("outline")}") { ui.scroll_to("outline", selected) }

    if ui.is_pressed(:left) { app.go_out() }
    if ui.is_pressed(:right) { app.go_in() }
  })
}

fn run(text: Str, tone: Tone) -> Run { Run { text, style: style_of(tone) } }

fn row_runs(network: Network, row: Row) -> List<Run> {
  party = network.outline.party(row.place.party())
  var runs: List<Run> = [run(row.guides, :muted)]
  match row.place {
    :top(_) => runs.push(run(party.name, :heading))
    :holding(holding) => {
      terms = network.outline.stake(holding).terms
      shares = report.shares_text(terms.profits, terms.votes)
      runs.push(run("{shares} {party.name}", if terms.is_guess { :guess } else { :plain }))
      if network.is_circular(holding) { runs.push(run(" (circular)", :circular)) }
      if terms.is_guess {
        runs.push(run(" ({page.guess_label(network, holding)})", :guess))
      }
    }
  }

  match row.branch {
    :folded => runs.push(run(" [+]", :heading))
    :elsewhere => runs.push(run(" →", :plain))
    :leaf | :open => {}
  }

  // A company's remainder is shown once, at its home.
  unknown = party.register.unknown_profits
  if party.kind is :company
      and not unknown.is_zero()
      and row.place == rows.home_of(network, row.place.party()) {
    runs.push(run(" · {percent.text(unknown)} unknown", :plain))
  }

  if row.place is :holding(holding) {
    runs.push(run(" · {network.outline.stake(holding).terms.source}", :muted))
  }

  runs
}

fn findings_panel(app: App, height: ui.Length) {
  var title = if app.subject is some(party) { Text(app.outline().name(party)) } else { "Findings" }
  if app.is_pinned { title.add(" (pinned)") }

  ui.panel(title, width: :fill, height: height, () => {
    if ui.has_changed("subject", "{Int(app.subject else -1)}") { ui.scroll_to("findings", 0) }
    ui.scroll_list("findings", app.page.size, at => {
      line = app.page.value[at]
      ui.row(() => {
        ui.label("", width: :fixed(2 * line.depth))
        ui.text(line.text, style: style_of(line.tone), width: :fill)
      })
    })
  })
}
