// The dialog for choosing a party by part of its name, either to go to it or to give it a stake.
import extra/term_ui as ui
import extra/tui { Style }
import ./app { App }
import ./forms
import ./names
import ./outline { HoldingId, Kind, Outline }
import ./register { PartyId }

pub type Purpose = find | move(HoldingId)
pub data Picker { purpose: Purpose, typed: Text = "", selected: Size = 0 }

// `newcomer` adds a party with the name that's typed.
type Choice = candidate(PartyId) | other(PartyId) | newcomer(Kind)

// Returns true once it's finished.
pub fn Picker.show(edit self, edit app: App) -> Bool {
  (title, keys): (Text, Str) = match @purpose {
    :find => ("Find", "Enter goes there · Esc cancels")
    :move(holding) => (
      "Who else might hold this stake in {app.outline().name(holding.company)}?",
      "Enter moves it · Ctrl-X rules a candidate out · Esc cancels",
    )
  }

  var is_finished = false
  ui.dialog("picker", title, width: forms.dialog_width, () => {
    is_entered = forms.field("Name", edit @typed, "type any part of it")
    if ui.has_changed("typed", @typed) { @selected = 0 }

    choices = @choices(app.outline())
    @selected = ui.list(
      "choices",
      choices.size,
      @selected,
      takes_focus: false,
      height: :fixed(8),
      at => { @draw(app.outline(), choices[at]) },
    )

    if choices.get(@selected) is some(choice) {
      if is_entered {
        @choose(edit app, choice) catch e { app.tell(e.message) }
        is_finished = true
      }

      if @purpose is :move(holding)
          and choice is :candidate(party)
          and ui.is_pressed(:char('x'), mods: :ctrl) {
        app.attempt(:rule_out(holding, party))
      }
    }

    if ui.is_pressed(:escape) { is_finished = true }
    forms.footer("", keys)
  })

  is_finished
}

// The party with exactly the name that's typed comes first, and then the stake's candidates.
fn Picker.choices(self, outline: Outline) -> List<Choice> {
  exact = outline.find(@typed)
  var parties = outline.search(@typed)
  var candidates = List<PartyId>()
  if @purpose is :move(holding) {
    candidates = outline.stake(holding).rivals
    parties.retain(party => party != outline.stake(holding).owner)
  }

  parties.sort_by(party => (party != exact, not candidates.has(party)))
  var choices = parties.map(party => if candidates.has(party) {
    Choice.candidate(party)
  } else {
    Choice.other(party)
  })

  if @purpose is :move(_) and not names.is_blank(@typed) and exact is none {
    for kind in Kind.all { choices.push(:newcomer(kind)) }
  }

  choices
}

fn Picker.draw(self, outline: Outline, choice: Choice) {
  match choice {
    :candidate(party) =>
      ui.label("{outline.name(party)} (candidate)", style: Style { color: :yellow })
    :other(party) => ui.label(outline.name(party))
    :newcomer(kind) => ui.label("{@typed} (new {kind.name})")
  }
}

fn Picker.choose(self, edit app: App, choice: Choice) {
  party = match choice {
    :candidate(known) | :other(known) => known
    :newcomer(kind) => {
      app.apply(:add_party(@typed, kind))
      app.outline().find(@typed) else panic("the party was just added")
    }
  }

  match @purpose {
    :find => app.go_to_party(party)
    :move(holding) => app.apply(:move(holding, party))
  }
}
