// The state of the interface, and what a reporter can do to it. It knows nothing about the
// terminal.
//
// Findings and pages can take any length of time, so they're worked out where a signal or a closed
// window can stop that. The outline then has every change, but the rest is unfit to be shown.
import cores
import ./findings { Findings }
import ./network { Network }
import ./outline { HoldingId, Kind, Move, Outline }
import ./page { Line }
import ./register { Merge, PartyId, Terms }
import ./report
import ./rows { Place, Row }

pub type Change =
  | add_party(Text, Kind)
  | rename(PartyId, Text)
  | merge(Merge)
  | add_holding(PartyId, Text, Terms)
  | amend(HoldingId, Terms)
  | remove(Place)
  | move(HoldingId, PartyId)
  | move_all(List<Move>)
  | rule_out(HoldingId, PartyId)

// An outline to go back to, and the row that was selected in it.
type Version {
  outline: Frozen<Outline>,
  place: Place?,
  // The merge that going there makes or undoes, if any.
  merge: Merge? = none,
}

// The large parts are Frozen, because the state is copied for each key.
pub type App {
  latest: Frozen<Outline>,
  pub readonly findings: Frozen<Findings>,
  pub readonly rows: Frozen<List<Row>> = Frozen.of([]),
  pub readonly selected: Size = 0,
  // The findings about `subject`, which is the selected party unless another is pinned.
  pub readonly page: Frozen<List<Line>> = Frozen.of([]),
  pub readonly subject: PartyId? = none,
  pub readonly is_pinned: Bool = false,
  // This goes up whenever the outline changes.
  pub readonly revision: Int = 0,
  // What the last key did, or why it couldn't.
  pub notice: Text = "",
  folded: Set<PartyId> = Set(),
  past: List<Version> = [],
  undone: List<Version> = [],
}

pub fn App.new(take outline: Outline) -> App {
  latest = Frozen.of(outline)
  var app = App { latest, findings: Frozen.of(Findings(latest)) }
  app.lay_out()
  app.turn_page()
  app
}

pub fn App.network(self) -> read Network { @findings.network }
pub fn App.outline(self) -> read Outline { @latest.value }

// There's none only in an empty outline.
pub fn App.place(self) -> Place? { @rows.value.get(@selected)?.place }

pub fn App.select(edit self, row: Size) {
  @selected = row
  if not @is_pinned and @place()?.party() != @subject { @turn_page() }
}

pub fn App.go_to(edit self, place: Place) { @select(@uncover(place)) }

// Unfolds whatever hides a place, and returns its row.
fn App.uncover(edit self, place: Place) -> Size {
  var above = rows.parent_of(@network(), place)
  while above is some(parent) {
    _ = @folded.swap_remove(parent.party())
    above = rows.parent_of(@network(), parent)
  }

  @lay_out()
  @rows.value.find_where(row => row.place == place) else panic("every place has a row")
}

// Folds the selected row, or else goes up to its owner.
pub fn App.go_out(edit self) {
  row = @rows.value.get(@selected) else return
  if row.branch is :open {
    @folded.add(row.place.party())
    @lay_out()
  } else if rows.parent_of(@network(), row.place) is some(parent) {
    @go_to(parent)
  }
}

// Goes to the first holding of the selected party, wherever those are listed.
pub fn App.go_in(edit self) {
  place = @place() else return
  first = @network().held_by(place.party()).first() else return
  @go_to(:holding(first))
}

pub fn App.toggle_pin(edit self) {
  @is_pinned = not @is_pinned and @subject is not none
  @select(@selected)
}

// Fails with a Refusal, and changes nothing, if the change breaks a rule.
pub fn App.apply(edit self, change: Change) {
  var draft = copy @outline()
  new_place = make(edit draft, change)
  place: Place? = if change is :remove(_) { none } else { new_place else @place() }
  if draft == @outline() { return }

  drops_candidates = change is :amend(holding, terms)
    and not terms.is_guess
    and not @outline().stake(holding).rivals.is_empty()

  merge: Merge? = if change is :merge(both) { both } else { none }
  @past.push(@version(merge))
  @undone.clear()
  @show(Version { outline: Frozen.of(draft), place, merge })
  if change is :merge(_) { @notice = "Merged. Press u to undo. {@notice}" }
  if change is :remove(_) { @notice = "Deleted. Press u to undo. {@notice}" }
  if drops_candidates {
    @notice = "Confirmed, so its other candidates are dropped. Press u to undo. {@notice}"
  }

  if change is :move(_, owner) { @notice = "Moved to {@outline().name(owner)}. {@notice}" }
  if change is :move_all(moves) {
    @notice = "Moved {moves.size.with_noun("guess", "guesses")}. Press u to undo. {@notice}"
  }
}

// Like `apply`, but a refusal becomes the notice.
pub fn App.attempt(edit self, change: Change) {
  @apply(change) catch e { @tell(e.message) }
}

// Returns the row that the change adds, moves or merges into, if any.
fn make(edit draft: Outline, change: Change) -> Place? {
  match change {
    :add_party(name, kind) => return :top(draft.add_party(name, kind))
    :add_holding(owner, company, terms) => return :holding(draft.add_holding(owner, company, terms))
    :rename(party, name) => draft.rename(party, name)
    :merge(merge) => {
      draft.merge(merge)
      return :top(merge.kept)
    }
    :amend(holding, terms) => draft.amend(holding, terms)
    :remove(:top(party)) => draft.remove_party(party)
    :remove(:holding(holding)) => draft.remove_holding(holding)
    :move(holding, owner) => {
      draft.move_holding(holding, owner)
      return :holding(holding)
    }
    :move_all(moves) => for move in moves { draft.move_holding(move.holding, move.owner) }
    :rule_out(holding, candidate) => draft.rule_out(holding, candidate)
  }

  none
}

pub fn App.undo(edit self) {
  version = @past.pop() else return @tell("There's nothing to undo.")
  @undone.push(@version(version.merge))
  @show(version)
}

pub fn App.redo(edit self) {
  version = @undone.pop() else return @tell("There's nothing to redo.")
  @past.push(@version(version.merge))
  @show(version)
}

pub fn App.tell(edit self, notice: Str) { @notice = notice }

fn App.version(self, merge: Merge?) -> Version {
  Version { outline: @latest, place: @place(), merge }
}

fn App.show(edit self, version: Version) {
  @revision += 1
  @latest = version.outline
  after = cores.compute(() => Frozen.of(Findings(version.outline))) else return
  before = replace(edit @findings, after)
  @notice = report.changes_of_control(before.value, @findings.value)

  // Findings that are pinned on a party follow it through a merge.
  if version.merge is some(merge) { @subject = @subject.map(party => merge.successor(party)) }

  // After an undo, the id of a party that's gone may be given to a new one.
  @folded.retain(party => version.outline.parties.has(party))
  if @subject is some(party) and not version.outline.parties.has(party) { @is_pinned = false }

  if version.place is some(place) {
    // A merged company may have owners, and a move may open the circle that kept one at the top.
    @selected = @uncover(if place is :top(party) { rows.home_of(@network(), party) } else { place })
  } else {
    @lay_out()
    @selected = min(@selected, max(@rows.size - 1, 0))
  }

  @turn_page()
}

fn App.lay_out(edit self) { @rows = Frozen.of(rows.lay_out(@network(), @folded)) }

fn App.turn_page(edit self) {
  if not @is_pinned { @subject = @place()?.party() }
  party = @subject else {
    @page = Frozen.of([])
    return
  }

  found = @findings
  @page = cores.compute(() => Frozen.of(report.page_for(found.value, party))) else return
}
