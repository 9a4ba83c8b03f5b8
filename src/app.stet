// The state of the interface, and what a reporter can do to it. It knows nothing about the
// terminal.
//
// Findings and pages can take any length of time, so they're worked out where a signal or a closed
// window can stop that. The outline then has every change, but the rest is unfit to be shown.
import cores
import ./findings { Findings }
import ./network { Network }
import ./outline { HoldingId, Kind, Move, Outline }
import ./page { Line }
import ./register { Merge, PartyId, Terms }
import ./report
import ./rows { Place, Row }

pub type Change =
  | add_party(Text, Kind)
  | rename(PartyId, Text)
  | merge(Merge)
  | add_holding(PartyId, Text, Terms)
  | amend(HoldingId, Terms)
  | remove(Place)
  | move(HoldingId, PartyId)
  | move_all(List<Move>)
  | rule_out(HoldingId, PartyId)

// What a change does to the screen, once it's made.
type Effect {
  // The row to select. With none, it's whichever row moves up into the selected one's position.
  place: Place?,
  // What to tell the reporter, ahead of any changes of control.
  notice: Text = "",
  // The merge that pinned findings have to follow, if any.
  merge: Merge? = none,
}

fn Change.make(self, edit draft: Outline, selected: Place?) -> Effect {
  match self {
    :add_party(name, kind) => Effect { place: :top(draft.add_party(name, kind)) }
    :rename(party, name) => {
      draft.rename(party, name)
      Effect { place: selected }
    }
    :merge(merge) => {
      draft.merge(merge)
      Effect { place: :top(merge.kept), notice: with_undo_hint("Merged."), merge }
    }
    :add_holding(owner, company, terms) => Effect {
      place: :holding(draft.add_holding(owner, company, terms)),
    }
    :amend(holding, terms) => {
      drops_candidates = not terms.is_guess and not draft.stake(holding).rivals.is_empty()
      draft.amend(holding, terms)
      warning = with_undo_hint("Confirmed, so its other candidates are dropped.")
      Effect { place: selected, notice: if drops_candidates { warning } else { "" } }
    }
    :remove(place) => {
      match place {
        :top(party) => draft.remove_party(party)
        :holding(holding) => draft.remove_holding(holding)
      }

      Effect { place: none, notice: with_undo_hint("Deleted.") }
    }
    :move(holding, owner) => {
      draft.move_holding(holding, owner)
      Effect { place: :holding(holding), notice: "Moved to {draft.name(owner)}." }
    }
    :move_all(moves) => {
      for move in moves { draft.move_holding(move.holding, move.owner) }
      count = moves.size.with_noun("guess", "guesses")
      Effect { place: selected, notice: with_undo_hint("Moved {count}.") }
    }
    :rule_out(holding, candidate) => {
      draft.rule_out(holding, candidate)
      Effect { place: selected }
    }
  }
}

fn with_undo_hint(notice: Str) -> Text { "{notice} Press u to undo." }

// An outline to go back to, and the row that was selected in it.
type Version {
  outline: Frozen<Outline>,
  place: Place?,
  // The merge that going there makes or undoes, if any.
  merge: Merge? = none,
}

// The large parts are Frozen, because the state is copied for each key.
pub type App {
  latest: Frozen<Outline>,
  pub readonly findings: Frozen<Findings>,
  pub readonly rows: Frozen<List<Row>> = Frozen.of([]),
  pub readonly selected: Size = 0,
  // The findings about `subject`, which is the selected party unless another is pinned.
  pub readonly page: Frozen<List<Line>> = Frozen.of([]),
  pub readonly subject: PartyId? = none,
  pub readonly is_pinned: Bool = false,
  // This goes up whenever the outline changes.
  pub readonly revision: Int = 0,
  // What the last key did, or why it couldn't.
  pub notice: Text = "",
  folded: Set<PartyId> = Set(),
  past: List<Version> = [],
  undone: List<Version> = [],
}

pub fn App.new(take outline: Outline) -> App {
  latest = Frozen.of(outline)
  var app = App { latest, findings: Frozen.of(Findings(latest)) }
  app.lay_out()
  app.turn_page()
  app
}

// This is the outline to show, save and work from. The one inside `findings` is an older one once
// work has been stopped.
pub fn App.outline(self) -> read Outline { @latest.value }

fn App.network(self) -> read Network { @findings.network }

// There's none only in an empty outline.
pub fn App.place(self) -> Place? { @rows.value.get(@selected)?.place }

pub fn App.select(edit self, row: Size) {
  @selected = row
  if not @is_pinned and @place()?.party() != @subject { @turn_page() }
}

fn App.go_to(edit self, place: Place) { @select(@uncover(place)) }
pub fn App.go_to_party(edit self, party: PartyId) { @go_to(rows.home_of(@network(), party)) }

// Unfolds whatever hides a place, and returns its row.
fn App.uncover(edit self, place: Place) -> Size {
  var above = rows.parent_of(@network(), place)
  while above is some(parent) {
    _ = @folded.swap_remove(parent.party())
    above = rows.parent_of(@network(), parent)
  }

  @lay_out()
  @rows.value.find_where(row => row.place == place) else panic("every place has a row")
}

// Folds the selected row, or else goes up to its owner.
pub fn App.go_out(edit self) {
  row = @rows.value.get(@selected) else return
  if row.branch is :open {
    @folded.add(row.place.party())
    @lay_out()
  } else if rows.parent_of(@network(), row.place) is some(parent) {
    @go_to(parent)
  }
}

// Goes to the first holding of the selected party, wherever those are listed.
pub fn App.go_in(edit self) {
  place = @place() else return
  first = @network().held_by(place.party()).first() else return
  @go_to(:holding(first))
}

pub fn App.toggle_pin(edit self) {
  @is_pinned = not @is_pinned and @subject is not none
  @select(@selected)
}

// Fails with a Refusal, and changes nothing, if the change breaks a rule.
pub fn App.apply(edit self, change: Change) {
  var draft = copy @outline()
  Effect { place, notice, merge } = change.make(edit draft, @place())
  if draft == @outline() { return }

  @past.push(@version(merge))
  @undone.clear()
  @switch_to(Version { outline: Frozen.of(draft), place, merge }, notice)
}

// Like `apply`, but a refusal becomes the notice.
pub fn App.attempt(edit self, change: Change) {
  @apply(change) catch e { @tell(e.message) }
}

pub fn App.undo(edit self) {
  version = @past.pop() else return @tell("There's nothing to undo.")
  @undone.push(@version(version.merge))
  @switch_to(version)
}

pub fn App.redo(edit self) {
  version = @undone.pop() else return @tell("There's nothing to redo.")
  @past.push(@version(version.merge))
  @switch_to(version)
}

pub fn App.tell(edit self, notice: Str) { @notice = notice }

fn App.version(self, merge: Merge?) -> Version {
  Version { outline: @latest, place: @place(), merge }
}

// Takes the version's outline, and then brings everything else up to date with it.
fn App.switch_to(edit self, version: Version, notice: Str = "") {
  @revision += 1
  @latest = version.outline
  after = cores.compute(() => Frozen.of(Findings(version.outline))) else return
  before = replace(edit @findings, after)
  changes = report.changes_of_control(before.value, @findings.value)
  @tell(if notice.is_empty() { changes } else { "{notice} {changes}" })

  // Findings that are pinned on a party follow it through a merge.
  if version.merge is some(merge) { @subject = @subject.map(party => merge.successor(party)) }

  // After an undo, the id of a party that's gone may be given to a new one.
  @folded.retain(party => version.outline.parties.has(party))
  if @subject is some(party) and not version.outline.parties.has(party) { @is_pinned = false }

  if version.place is some(place) {
    // A merged company may have owners, and a move may open the circle that kept one at the top.
    @selected = @uncover(if place is :top(party) { rows.home_of(@network(), party) } else { place })
  } else {
    @lay_out()
    @selected = min(@selected, max(@rows.size - 1, 0))
  }

  @turn_page()
}

fn App.lay_out(edit self) { @rows = Frozen.of(rows.lay_out(@network(), @folded)) }

fn App.turn_page(edit self) {
  if not @is_pinned { @subject = @place()?.party() }
  party = @subject else {
    @page = Frozen.of([])
    return
  }

  found = @findings
  @page = cores.compute(() => Frozen.of(report.page_for(found.value, party))) else return
}
