// What each key does outside a dialog. The arrows are left to the panel that has the focus.
import extra/term_ui as ui
import ./desk { Desk }
import ./forms { HoldingForm, NameForm }
import ./outline { HoldingId }
import ./picker { Picker }
import ./register { Terms }

// The keys are listed at the foot of the screen in the order that they're asked for here.
pub fn handle(edit desk: Desk) {
  editing_keys(edit desk)
  general_keys(edit desk)
}

fn editing_keys(edit desk: Desk) {
  place = desk.app.place() else return
  party = place.party()
  if ui.is_pressed(:char('a'), help: "add holding") {
    desk.dialog = :holding(HoldingForm { target: :new_under(party) })
  }

  if place is :holding(holding) {
    if ui.is_pressed(:char('e'), help: "edit") or ui.is_pressed(:enter) {
      desk.dialog = :holding(HoldingForm.editing(desk.app.outline(), holding))
    }

    terms = copy desk.app.outline().stake(holding).terms
    if ui.is_pressed(:char('g'), help: if terms.is_guess { "confirm" } else { "guess" }) {
      desk.app.attempt(:amend(holding, Terms { ..terms, is_guess: not terms.is_guess }))
    }

    moving_keys(edit desk, holding)
  }

  if ui.is_pressed(:char('r')) {
    desk.dialog = :name(NameForm { named: :existing(party), name: desk.app.outline().name(party) })
  }

  if ui.is_pressed(:char('d'), help: "delete") { desk.app.attempt(:remove(place)) }
}

fn moving_keys(edit desk: Desk, holding: HoldingId) {
  stake = copy desk.app.outline().stake(holding)
  if not stake.terms.is_guess {
    if ui.is_pressed(:char(' ')) or ui.is_pressed(:char('m')) {
      desk.app.tell("This stake is from the filings. To move it, first make it a guess with g.")
    }

    return
  }

  if stake.rivals.first() is some(next) and ui.is_pressed(:char(' '), help: "next candidate") {
    desk.app.attempt(:move(holding, next))
  }

  // With no other candidate yet, Space asks for one.
  if ui.is_pressed(:char('m'), help: "move") or ui.is_pressed(:char(' ')) {
    desk.dialog = :picker(Picker { purpose: :move(holding) })
  }
}

fn general_keys(edit desk: Desk) {
  if ui.is_pressed(:char('p'), help: "person") {
    desk.dialog = :name(NameForm { named: :new_party(:person) })
  }

  if ui.is_pressed(:char('c'), help: "company") {
    desk.dialog = :name(NameForm { named: :new_party(:company) })
  }

  if ui.is_pressed(:char('/'), help: "find") { desk.dialog = :picker(Picker { purpose: :find }) }
  if ui.is_pressed(:char('u'), help: "undo") { desk.app.undo() }
  if ui.is_pressed(:char('U')) { desk.app.redo() }
  if ui.is_pressed(:char('.')) { desk.app.toggle_pin() }
  if desk.app.subject is some(party) and ui.is_pressed(:char('v'), help: "compare") {
    desk.wants_comparison = party
  }

  if ui.is_pressed(:char('w'), help: "write report") { desk.wants_report = true }
  if ui.is_pressed(:char('?'), help: "help") { desk.dialog = :help }
  if ui.is_pressed(:char('q'), help: "quit") { ui.quit() }
}
