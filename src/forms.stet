// The dialogs for typing a name or a holding. Each one's `show` returns true once it's finished.
import extra/term_ui as ui
import extra/tui { Style }
import ./app { App }
import ./fraction { Fraction }
import ./names
import ./outline { HoldingId, Kind, Outline, Refusal }
import ./page
import ./percent
import ./register { Merge, PartyId, Terms }

pub const dialog_width: ui.Length = :fixed(76)

pub type Named = new_party(Kind) | existing(PartyId)

// `question` is a merge that's waiting for the reporter's answer.
pub data NameForm { named: Named, name: Text = "", problem: Text = "", question: Merge? = none }

pub fn NameForm.show(edit self, edit app: App) -> Bool {
  if @question is some(merge) { return ask_to_merge(edit app, merge) }

  title: Text = match @named {
    :new_party(kind) => "New {kind.name}"
    :existing(_) => "Rename"
  }

  var is_finished = false
  ui.dialog("name", title, width: dialog_width, () => {
    if field("Name", edit @name, "") {
      is_finished = @submit(edit app) catch e {
        @problem = e.message
        false
      }
    }

    if ui.is_pressed(:escape) { is_finished = true }
    footer(@problem, "Enter saves · Esc cancels")
  })

  is_finished
}

// Returns false if there's a question to ask first.
fn NameForm.submit(edit self, edit app: App) -> Bool {
  match @named {
    :new_party(kind) => app.apply(:add_party(@name, kind))
    :existing(party) => {
      @question = app.outline().merge_for(party, @name)
      if @question is not none { return false }
      app.apply(:rename(party, @name))
    }
  }

  true
}

// Enter isn't an answer, so that pressing it twice can't merge by mistake.
fn ask_to_merge(edit app: App, merge: Merge) -> Bool {
  var is_finished = false
  ui.dialog("merge", "Merge", width: dialog_width, () => {
    ui.text("Merge {app.outline().name(merge.gone)} into {app.outline().name(merge.kept)}?")
    if ui.is_pressed(:char('y')) {
      app.attempt(:merge(merge))
      is_finished = true
    }

    if ui.is_pressed(:escape) { is_finished = true }
    footer("", "y merges · Esc cancels")
  })

  is_finished
}

pub type Target = new_under(PartyId) | existing(HoldingId)

pub data HoldingForm {
  target: Target,
  company: Text = "",
  profits: Text = "",
  votes: Text = "",
  source: Text = "",
  is_guess: Bool = false,
  problem: Text = "",
}

pub fn HoldingForm.editing(outline: Outline, holding: HoldingId) -> HoldingForm {
  terms = outline.stake(holding).terms
  HoldingForm {
    target: :existing(holding),
    company: outline.name(holding.company),
    profits: percent.text(terms.profits),
    votes: terms.entered_votes.map(percent.text) else "",
    source: terms.source,
    is_guess: terms.is_guess,
  }
}

pub fn HoldingForm.show(edit self, edit app: App) -> Bool {
  title = match @target {
    :new_under(owner) => "New holding of {app.outline().name(owner)}"
    :existing(holding) => "{app.outline().name(app.outline().stake(holding).owner)} in {@company}"
  }

  var is_finished = false
  ui.dialog("holding", title, width: dialog_width, () => {
    var is_entered = false
    if @target is :new_under(_) {
      if field("Company", edit @company, "") { is_entered = true }
      ui.label("         {company_hint(app.outline(), @company)}", style: Style { dim: true })
    }

    if field("Profits", edit @profits, "such as 25, 12.5%, 33 1/3% or 1/3") { is_entered = true }
    if field("Votes", edit @votes, "the same as the profits") { is_entered = true }
    if field("Source", edit @source, "the filing, or why you think so") { is_entered = true }
    ui.checkbox("guess", "This is a guess (Space ticks it)", edit @is_guess)

    if is_entered or ui.is_pressed(:enter) { is_finished = @enter(edit app) }
    if ui.is_pressed(:escape) { is_finished = true }
    footer(@problem, "Tab next field · Enter saves · Esc cancels")
  })

  is_finished
}

// Enter goes to the first field that's still needed, so a new holding can be typed straight
// through.
fn HoldingForm.enter(edit self, edit app: App) -> Bool {
  @problem.clear()
  for (name, value) in [("Company", @company), ("Profits", @profits), ("Source", @source)] {
    if not value.is_blank() { continue }
    if ui.has_focus(name) { @problem = "{name} has to be filled in." }
    ui.focus(name)
    return false
  }

  @submit(edit app) catch e { @problem = e.message }
  @problem.is_empty()
}

fn HoldingForm.submit(self, edit app: App) {
  profits = typed_share(@profits)
  entered_votes: Fraction? = if @votes.is_blank() { none } else { typed_share(@votes) }
  terms = Terms { profits, entered_votes, source: @source, is_guess: @is_guess }
  app.apply(match @target {
    :new_under(owner) => :add_holding(owner, @company, terms)
    :existing(holding) => :amend(holding, terms)
  })
}

fn typed_share(text: Str) -> Fraction {
  percent.parse(text)
    else fail Refusal { message: "\"{text}\" isn't a share. Try 25, 12.5% or 1/3." }
}

// A slip in a name would make a second company, so this says which one the name means.
fn company_hint(outline: Outline, typed: Str) -> Text {
  if names.is_blank(typed) { return "one that's in the outline, or a new one" }
  if names.is_reserved(typed) { return "a name that isn't allowed" }
  if outline.find(typed) is some(id) {
    party = outline.party(id)
    if party.kind is :person { return "a person" }
    return "in the outline, with {page.remainder_text(party.register)}"
  }

  companies = outline.search(typed).filter(id => outline.party(id).kind is :company)
  similar = companies.map(id => Text(outline.name(id)))
  if similar.is_empty() { "a new company" } else { "a new company, and not {similar.join(" or ")}" }
}

// Returns true when Enter is pressed in it.
pub fn field(title: Str, edit value: Text, placeholder: Str) -> Bool {
  var is_entered = false
  ui.row(() => {
    ui.label(title, style: Style { bold: ui.has_focus(title) }, width: :fixed(9))
    is_entered = ui.text_input(title, edit value, placeholder: placeholder)
  })

  is_entered
}

pub fn footer(problem: Str, keys: Str) {
  ui.text(problem, style: Style { color: :red, bold: true })
  ui.label(keys, style: Style { dim: true })
}
