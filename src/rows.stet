// The rows of the outline, with each holding nested under its owner.
//
// A company may have several owners, and so several rows. Its own holdings are nested under just
// one of them, its home, so each holding has exactly one row however tangled the companies are.
import ./network { Network }
import ./outline { HoldingId }
import ./register { PartyId }

// A party has a row at the top level if it has no owners, or only circular ones.
pub type Place = top(PartyId) | holding(HoldingId)

pub fn Place.party(self) -> PartyId {
  match self {
    :top(party) => party
    :holding(holding) => holding.company
  }
}

// `elsewhere` means that the company's holdings are under another of its rows.
pub type Branch = leaf | open | folded | elsewhere

// One level of the lines that lead to a row.
pub table Guide | text: Str {
  fork          | "├─ "
  last_fork     | "└─ "
  trunk         | "│  "
  blank         | "   "
}

pub data Row {
  place: Place,
  // There's one for each level that the row is nested, with the outermost first.
  guides: List<Guide>,
  branch: Branch,
  is_home: Bool,
  is_circular: Bool,
}

pub fn Row.depth(self) -> Size { @guides.size }

// A company's home is under the owner with the most votes, or the first of those that tie.
pub fn home_of(network: Network, party: PartyId) -> Place {
  var best: HoldingId? = none
  for holding in network.holdings_in(party) {
    if network.is_circular(holding) { continue }
    votes = network.outline.stake(holding).terms.votes()
    if best is some(rival) and not votes.is_over(network.outline.stake(rival).terms.votes()) {
      continue
    }

    best = holding
  }

  if best is some(holding) { :holding(holding) } else { :top(party) }
}

// Returns the row that this one is nested under.
pub fn parent_of(network: Network, place: Place) -> Place? {
  :holding(holding) = place else return none
  home_of(network, network.owner(holding))
}

// People come first at the top level, and then companies.
pub fn lay_out(network: Network, folded: Set<PartyId>) -> List<Row> {
  homes = Map.of(network.order, party => (party, home_of(network, party)))
  var tops = network.outline.parties.keys().filter(party => homes[party] is :top(_))
  tops.sort_by(party => network.outline.party(party).kind is :company)

  // Each pending row has its own guides, and those that go on down past its children.
  var rows = List<Row>(), pending = List<(Place, List<Guide>, List<Guide>)>()
  for party in reverse tops { pending.push((:top(party), [], [])) }
  while pending.pop() is some((place, guides, below)) {
    held = network.held_by(place.party())
    is_home = homes[place.party()] == place
    branch: Branch = if held.is_empty() {
      :leaf
    } else if not is_home {
      :elsewhere
    } else if folded.has(place.party()) {
      :folded
    } else {
      :open
    }

    // Most rows are homes, which are never circular, so those needn't be looked up.
    is_circular = not is_home and place is :holding(holding) and network.is_circular(holding)
    rows.push(Row { place, guides, branch, is_home, is_circular })
    if branch is not :open { continue }
    for at, holding in reverse held {
      is_last = at == held.size - 1
      (fork, trunk): (Guide, Guide) = if is_last { (:last_fork, :blank) } else { (:fork, :trunk) }
      pending.push((:holding(holding), below + [fork], below + [trunk]))
    }
  }

  rows
}
