// One reading of an outline as a graph: who holds what, and which holdings are circular.
import graph
import ./outline { HoldingId, Outline }
import ./register { PartyId, Stake }

pub type Network {
  pub readonly outline: Frozen<Outline>,
  // Every party, with an owner before each company that it holds, unless that holding is circular.
  pub readonly order: List<PartyId>,
  // Parties have the same number if each holds some of the other, directly or not.
  groups: Map<PartyId, Size>,
  by_owner: Map<PartyId, List<HoldingId>>,
}
  // No holding leads back to an earlier group.
  claim every company: PartyId {
    every stake in @stakes_in(company) { @rank(stake.owner) <= @rank(company) }
  }

pub spec fn Network.rank(self, party: PartyId) -> Int {
  claim result >= 0

  @groups.get(party) else 0
}

pub spec fn Network.stakes_in(self, company: PartyId) -> [Stake] {
  party = @outline.parties.get(company) else return []
  party.register.stakes
}

// Says that a stake in this company is flagged as circular.
pub spec fn Network.is_flagged(self, stake: Stake, company: PartyId) -> Bool {
  @rank(stake.owner) == @rank(company)
}

pub fn Network.new(outline: Frozen<Outline>) -> Network {
  claim identical(result.outline, outline)

  var edges = List<(PartyId, PartyId)>(), by_owner = Map<PartyId, List<HoldingId>>()
  for company, party in outline.parties {
    for position, stake in party.register.stakes {
      edges.push((company, stake.owner))
      by_owner.get_or_insert(stake.owner, []).push(HoldingId { company, position })
    }
  }

  var order = List<PartyId>(), groups = Map<PartyId, Size>()
  for group, members in graph.strongly_connected_components(outline.parties.keys(), edges) {
    order.extend(members)
    for member in members { groups[member] = group }
  }

  is_ordered = outline.parties.all((company, party) => {
    party.register.stakes.all(stake => groups[stake.owner] <= groups[company])
  })

  if not is_ordered { panic("a group comes after those that hold it") }
  Network { outline, order, groups, by_owner }
}

pub fn Network.held_by(self, owner: PartyId) -> [HoldingId] { @by_owner.get(owner) else return [] }

pub fn Network.holdings_in(self, company: PartyId) -> List<HoldingId> {
  count = @outline.party(company).register.stakes.size
  List.filled_by(count, position => HoldingId { company, position })
}

pub fn Network.owner(self, holding: HoldingId) -> PartyId { @outline.stake(holding).owner }

// A holding is circular if its company is its owner, or holds some of its owner through any chain.
pub fn Network.is_circular(self, holding: HoldingId) -> Bool {
  claim result == @is_flagged(@stakes_in(holding.company)[holding.position], holding.company)

  @groups[@owner(holding)] == @groups[holding.company]
}

// Says that each of these parties has a stake in the next.
pub spec fn Network.is_chain(self, parties: [PartyId]) -> Bool {
  every at in 1..parties.size {
    any stake in @stakes_in(parties[at]) { stake.owner == parties[at - 1] }
  }
}

// No circle is missed: a stake is flagged if its company is its owner, or has a chain to its owner.
pub proof fn Network.flags_every_circle(self, chain: [PartyId], stake: Stake) {
  require chain.size > 0, @is_chain(chain)
  require @stakes_in(chain[0]).has(stake), stake.owner == chain[chain.size - 1]
  claim @is_flagged(stake, chain[0])

  prove every at in 0..chain.size { @rank(chain[0]) <= @rank(chain[at]) }
}

// Returns the holdings that make up the circles through this company.
pub fn Network.circle_through(self, company: PartyId) -> List<HoldingId> {
  @between(company, company, holding => @is_circular(holding))
}

// Returns each holding that's on some chain from `owner` down to `company`, nearest to the owner
// first. The chains only have holdings that pass `counts`.
pub fn Network.between(
  self,
  owner: PartyId,
  company: PartyId,
  counts: fn(HoldingId) -> Bool,
) -> List<HoldingId> {
  var above = Set.of([company]), pending: List<PartyId> = [company]
  while pending.pop() is some(party) {
    for holding in @holdings_in(party) {
      if counts(holding) and above.add(@owner(holding)) { pending.push(@owner(holding)) }
    }
  }

  var found = List<HoldingId>(), below = Set.of([owner]), queue = Deque<PartyId>()
  queue.push_back(owner)
  while queue.pop_front() is some(party) {
    for holding in @held_by(party) {
      if not above.has(holding.company) or not counts(holding) { continue }
      found.push(holding)
      if below.add(holding.company) { queue.push_back(holding.company) }
    }
  }

  found
}

// Returns every chain from `owner` down to `company` that these holdings make, or none if there are
// more than `most`. The holdings have to be what `between` found, with no circular one among them.
pub fn Network.chains(
  self,
  owner: PartyId,
  company: PartyId,
  holdings: [HoldingId],
  most: Size,
) -> List<List<HoldingId>>? {
  var onward = Map<PartyId, List<HoldingId>>()
  for holding in holdings { onward.get_or_insert(@owner(holding), []).push(holding) }

  var finished = List<List<HoldingId>>(), unfinished = List<List<HoldingId>>()
  unfinished.push([])
  while unfinished.pop() is some(chain) {
    end = chain.last()?.company else owner
    if end == company {
      if finished.size == most { return none }
      finished.push(chain)
    } else {
      for holding in reverse onward[end] { unfinished.push(chain + [holding]) }
    }
  }

  finished
}
