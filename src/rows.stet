// The rows of the outline, with each holding nested under its owner.
//
// A company may have several owners, and so several rows. Its own holdings are nested under just
// one of them, its home, so each holding has exactly one row however tangled the companies are.
import ./network { Network }
import ./outline { HoldingId }
import ./register { PartyId }

// A party has a row at the top level if it has no owners, or only circular ones.
pub type Place = top(PartyId) | holding(HoldingId)

pub fn Place.party(self) -> PartyId {
  match self {
    :top(party) => party
    :holding(holding) => holding.company
  }
}

// `elsewhere` means that the company's holdings are under another of its rows.
pub type Branch = leaf | open | folded | elsewhere

// `guides` are the lines that lead to the row, such as "│  ├─ ".
pub data Row { place: Place, guides: Text, branch: Branch }

const columns_per_level = 3

// Returns how many levels have to be hidden for the guides to fit in the room. One always stays.
pub fn Row.levels_beyond(self, room: Int) -> Size {
  max(@guides.char_count() / columns_per_level - max(room / columns_per_level, 1), 0)
}

// Returns the guides with some of the outer levels hidden, and an ellipsis in place of the next.
pub fn Row.guides_without(self, levels: Size) -> Text {
  if levels == 0 or @guides.is_empty() { return @guides }

  var guides = "…  "
  for at, char in @guides.char_list() {
    if at / columns_per_level > levels { guides.push_char(char) }
  }

  guides
}

// A company's home is under the owner with the most votes, or the first of those that tie.
pub fn home_of(network: Network, party: PartyId) -> Place {
  var best: HoldingId? = none
  for holding in network.holdings_in(party) {
    if network.is_circular(holding) { continue }
    votes = network.outline.stake(holding).terms.votes()
    if best is some(rival) and not votes.is_over(network.outline.stake(rival).terms.votes()) {
      continue
    }

    best = holding
  }

  if best is some(holding) { :holding(holding) } else { :top(party) }
}

// Returns the row that this one is nested under.
pub fn parent_of(network: Network, place: Place) -> Place? {
  :holding(holding) = place else return none
  home_of(network, network.owner(holding))
}

// People come first at the top level, and then companies.
pub fn lay_out(network: Network, folded: Set<PartyId>) -> List<Row> {
  homes = Map.of(network.order, party => (party, home_of(network, party)))
  var tops = network.outline.parties.keys().filter(party => homes[party] is :top(_))
  tops.sort_by(party => network.outline.party(party).kind is :company)

  // Each pending row has its own guides, and those that go on down past its children.
  var rows = List<Row>(), pending = List<(Place, Text, Text)>()
  for party in reverse tops { pending.push((:top(party), "", "")) }
  while pending.pop() is some((place, guides, below)) {
    held = network.held_by(place.party())
    branch: Branch = if held.is_empty() {
      :leaf
    } else if homes[place.party()] != place {
      :elsewhere
    } else if folded.has(place.party()) {
      :folded
    } else {
      :open
    }

    rows.push(Row { place, guides, branch })
    if branch is not :open { continue }
    for at, holding in reverse held {
      (fork, trunk) = if at == held.size - 1 { ("└─ ", "   ") } else { ("├─ ", "│  ") }
      pending.push((:holding(holding), "{below}{fork}", "{below}{trunk}"))
    }
  }

  rows
}
