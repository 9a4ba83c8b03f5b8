// The state of the interface, and what a reporter can do to it. It knows nothing about the
// terminal.
import ./findings { Findings }
import ./network { Network }
import ./outline { Outline }
import ./page { Line }
import ./register { PartyId }
import ./report
import ./rows { Place, Row }

// The large parts are Frozen, because the state is copied for each key.
pub type App {
  pub readonly findings: Frozen<Findings>,
  pub readonly rows: Frozen<List<Row>> = Frozen.of([]),
  pub readonly selected: Size = 0,
  // The findings about `subject`, which is the selected party unless another is pinned.
  pub readonly page: Frozen<List<Line>> = Frozen.of([]),
  pub readonly subject: PartyId? = none,
  pub readonly is_pinned: Bool = false,
  folded: Set<PartyId> = Set(),
}

pub fn App.new(take outline: Outline) -> App {
  var app = App { findings: Frozen.of(Findings(Frozen.of(outline))) }
  app.lay_out()
  app.turn_page()
  app
}

pub fn App.network(self) -> read Network { @findings.network }
pub fn App.outline(self) -> read Outline { @findings.network.outline.value }

// There's none only in an empty outline.
pub fn App.place(self) -> Place? { @rows.value.get(@selected)?.place }

pub fn App.select(edit self, row: Size) {
  @selected = row
  if not @is_pinned and @place()?.party() != @subject { @turn_page() }
}

// Selects a place's row, and unfolds whatever hides it.
pub fn App.go_to(edit self, place: Place) {
  var above = rows.parent_of(@network(), place)
  while above is some(parent) {
    _ = @folded.swap_remove(parent.party())
    above = rows.parent_of(@network(), parent)
  }

  @lay_out()
  @select(@rows.value.find_where(row => row.place == place) else panic("every place has a row"))
}

// Folds the selected row, or else goes up to its owner.
pub fn App.go_out(edit self) {
  row = @rows.value.get(@selected) else return
  if row.branch is :open {
    @folded.add(row.place.party())
    @lay_out()
  } else if rows.parent_of(@network(), row.place) is some(parent) {
    @go_to(parent)
  }
}

// Goes to the first holding of the selected party, wherever those are listed.
pub fn App.go_in(edit self) {
  place = @place() else return
  first = @network().held_by(place.party()).first() else return
  @go_to(:holding(first))
}

pub fn App.toggle_pin(edit self) {
  @is_pinned = not @is_pinned and @subject is not none
  @select(@selected)
}

fn App.lay_out(edit self) { @rows = Frozen.of(rows.lay_out(@network(), @folded)) }

fn App.turn_page(edit self) {
  if not @is_pinned { @subject = @place()?.party() }
  @page =
    Frozen.of(if @subject is some(party) { report.page_for(@findings.value, party) } else { [] })
}
