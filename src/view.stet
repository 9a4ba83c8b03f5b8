// The layout of the screen.
import extra/term_ui as ui
import extra/tui { Style }
import ./app { App }
import ./desk { Desk }
import ./help
import ./keys
import ./outline_panel
import ./styles { draw_line }

// On a narrower screen, the findings go below the outline.
const side_by_side_columns = 140

// The mouse is left to the terminal, so that reporters can select and copy what they find.
pub fn options() -> ui.Options { ui.Options { uses_mouse: false } }

// This runs again after every key, so the state changes only inside a handler.
pub fn show(edit desk: Desk) {
  // A notice stays until the next key.
  ui.intercept_keys(_ => {
    desk.app.tell("")
    false
  })

  if not desk.save_problem.is_empty() {
    ui.text("Not saved: {desk.save_problem}", style: Style { color: :red, bold: true })
  }

  panels(edit desk.app)
  keys.handle(edit desk)
  ui.column(height: :fixed(2), () => if desk.app.notice.is_empty() {
    ui.key_help()
  } else {
    ui.text(desk.app.notice, style: Style { color: :cyan, bold: true })
  })

  edit dialog = desk.dialog else return
  is_finished = match edit dialog {
    :name(form) => form.show(edit desk.app)
    :holding(form) => form.show(edit desk.app)
    :picker(picker) => picker.show(edit desk.app)
    :help => help.show()
    :comparison(chooser) => chooser.show(edit desk.app)
  }

  if is_finished { desk.dialog = none }
}

fn panels(edit app: App) {
  ui.with_size((columns, _) => if columns >= side_by_side_columns {
    ui.row(() => {
      outline_panel.show(edit app)
      findings_panel(app, :fill)
    })
  } else {
    outline_panel.show(edit app)
    findings_panel(app, if ui.has_focus("findings") { :weighted(4) } else { :fill })
  })
}

fn findings_panel(app: App, height: ui.Length) {
  var title = if app.subject is some(party) { Text(app.outline().name(party)) } else { "Findings" }
  if app.is_pinned { title.add(" (pinned)") }

  ui.panel(title, width: :fill, height: height, () => {
    if ui.has_changed("subject", "{Int(app.subject else -1)}") { ui.scroll_to("findings", 0) }
    ui.scroll_list("findings", app.page.size, at => draw_line(app.page.value[at]))
  })
}
