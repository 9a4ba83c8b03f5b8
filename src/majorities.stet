// Who controls each company in one reading, with and without its circular holdings.
part proofs/majorities

import ./control { Ballots, Vote }
import ./fraction { Fraction, exceeds_half }
import ./network { Network }
import ./outline { HoldingId }
import ./register { PartyId, Stake }

// Which stakes are counted in a vote.
pub type Counting = without_circles | with_circles

pub type Standing = controls | unresolved | no_majority

spec fn is_counted(network: Network, counting: Counting, company: PartyId, stake: Stake) -> Bool {
  stake.terms.votes().top.value() > 0
    and (counting is :with_circles or not network.is_flagged(stake, company))
}

// The votes that some parties have in a company.
spec fn votes_of(
  network: Network,
  counting: Counting,
  company: PartyId,
  parties: [PartyId],
) -> [Fraction] {
  network.stakes_in(company)
    .filter(stake => is_counted(network, counting, company, stake) and parties.has(stake.owner))
    .map(stake => stake.terms.votes())
}

// Says that the head comes first, and each later party is won with over half of its votes by those
// before it.
spec fn is_takeover(
  network: Network,
  counting: Counting,
  head: PartyId,
  parties: [PartyId],
) -> Bool {
  parties.size > 0 and parties[0] == head and every at in 1..parties.size {
    exceeds_half(votes_of(network, counting, parties[at], parties[..at]))
  }
}

spec data Takeover { parties: List<PartyId> }

// This is what SPEC.md means by control, except that the head also wins itself.
pub spec fn wins(network: Network, counting: Counting, head: PartyId, company: PartyId) -> Bool {
  opaque
  any takeover: Takeover {
    is_takeover(network, counting, head, takeover.parties) and takeover.parties.has(company)
  }
}

pub spec fn standing_in(network: Network, head: PartyId, company: PartyId) -> Standing {
  if head == company { return :no_majority }
  if wins(network, :without_circles, head, company) { return :controls }
  if wins(network, :with_circles, head, company) { :unresolved } else { :no_majority }
}

// A takeover that can go no further.
spec fn is_bloc(network: Network, counting: Counting, head: PartyId, bloc: [PartyId]) -> Bool {
  is_takeover(network, counting, head, bloc) and is_closed(network, counting, bloc)
}

spec fn is_closed(network: Network, counting: Counting, bloc: [PartyId]) -> Bool {
  every company: PartyId {
    bloc.has(company) or not exceeds_half(votes_of(network, counting, company, bloc))
  }
}

// `blocs` has every party's bloc, and `heads` says whose blocs each company is in.
type Count {
  ballots: Ballots,
  blocs: Map<PartyId, Set<PartyId>>,
  heads: Map<PartyId, List<PartyId>>,
}

spec fn Count.is_of(self, network: Network, counting: Counting) -> Bool {
  (every head, _ in network.outline.parties { @blocs.has(head) })
    and (every head, bloc in @blocs { is_bloc(network, counting, head, bloc.keys()) })
    and every company: PartyId {
      every head: PartyId {
        is_listed(@heads, company, head)
          == (head != company and @blocs.has(head) and @blocs[head].has(company))
      }
    }
}

spec fn is_listed(heads: Map<PartyId, List<PartyId>>, company: PartyId, head: PartyId) -> Bool {
  heads.has(company) and heads[company].has(head)
}

fn Count.new(network: Network, counting: Counting) -> Count {
  claim result.is_of(network, counting)

  ballots = ballots_in(network, counting)
  var blocs = Map<PartyId, Set<PartyId>>(), heads = Map<PartyId, List<PartyId>>()
  for head, _ in network.outline.parties {
    invariant every party, _ in network.outline.parties { blocs.has(party) == not _rest.has(party) }
    invariant every party, bloc in blocs { is_bloc(network, counting, party, bloc.keys()) }
    invariant every company: PartyId {
      every party: PartyId {
        is_listed(heads, company, party)
          == (party != company and blocs.has(party) and blocs[party].has(company))
      }
    }

    bloc = bloc_of(network, counting, ballots, head)
    list_head(edit heads, head, bloc)
    blocs[head] = bloc
  }

  Count { ballots, blocs, heads }
}

fn list_head(edit heads: Map<PartyId, List<PartyId>>, head: PartyId, bloc: Set<PartyId>) {
  claim every company: PartyId {
    every party: PartyId {
      is_listed(heads, company, party)
        == (is_listed(old heads, company, party)
          or (party == head and company != head and bloc.has(company)))
    }
  }

  for member in bloc {
    invariant every company: PartyId {
      every party: PartyId {
        is_listed(heads, company, party)
          == (is_listed(old heads, company, party)
            or (party == head and company != head and bloc.has(company) and not _rest.has(company)))
      }
    }

    if member != head { heads.get_or_insert(member, []).push(head) }
  }
}

spec fn ballot_papers(
  network: Network,
  counting: Counting,
  company: PartyId,
  stakes: [Stake],
) -> [Vote] {
  stakes
    .filter(stake => is_counted(network, counting, company, stake))
    .map(stake => Vote { holders: [stake.owner], share: stake.terms.votes() })
}

spec fn are_ballots_of(ballots: Ballots, network: Network, counting: Counting) -> Bool {
  every company: PartyId {
    ballots.cast_in(company)
      == ballot_papers(network, counting, company, network.stakes_in(company))
  }
}

fn ballots_in(network: Network, counting: Counting) -> Ballots {
  claim are_ballots_of(result, network, counting)

  var ballots = Ballots.new()
  for company, _ in network.outline.parties {
    invariant every other: PartyId {
      ballots.cast_in(other)
        == if _rest.has(other) {
          []
        } else {
          ballot_papers(network, counting, other, network.stakes_in(other))
        }
    }

    add_votes(edit ballots, network, counting, company)
  }

  ballots
}

fn add_votes(edit ballots: Ballots, network: Network, counting: Counting, company: PartyId) {
  claim ballots.cast_in(company)
    == (old ballots).cast_in(company)
      + ballot_papers(network, counting, company, network.stakes_in(company))
  claim every other: PartyId {
    other == company or ballots.cast_in(other) == (old ballots).cast_in(other)
  }

  for position, stake in network.outline.party(company).register.stakes {
    invariant ballots.cast_in(company)
      == (old ballots).cast_in(company)
        + ballot_papers(network, counting, company, network.stakes_in(company)[..position])
    invariant every other: PartyId {
      other == company or ballots.cast_in(other) == (old ballots).cast_in(other)
    }

    if stake.terms.votes().is_zero() { continue }
    if counting is :without_circles and network.is_circular(HoldingId { company, position }) {
      continue
    }

    ballots.add(company, Vote { holders: [stake.owner], share: stake.terms.votes() })
  }
}

fn bloc_of(network: Network, counting: Counting, ballots: Ballots, head: PartyId) -> Set<PartyId> {
  proved require are_ballots_of(ballots, network, counting)
  claim is_bloc(network, counting, head, result.keys())

  bloc = ballots.bloc(head)
  spec members = bloc.keys()
  prove every at in 1..members.size {
    exceeds_half(votes_of(network, counting, members[at], members[..at]))
  } by {
    same_votes(network, counting, ballots, members[at], members[..at])
  }

  bloc
}

pub type Majorities {
  without_circles: Count,
  with_circles: Count,
  pub readonly network: ProofOnly<Network>,
}
  claim @without_circles.is_of(@network, :without_circles)
  claim @with_circles.is_of(@network, :with_circles)

pub fn Majorities.new(network: Network) -> Majorities {
  claim identical(result.network, network)

  Majorities {
    without_circles: Count(network, :without_circles),
    with_circles: Count(network, :with_circles),
    network: proof_only(network),
  }
}

fn Majorities.count(self, counting: Counting) -> read Count {
  match counting {
    :without_circles => @without_circles
    :with_circles => @with_circles
  }
}

// The size of the head's bloc, without circular holdings.
pub spec fn Majorities.reach(self, head: PartyId) -> Int {
  @without_circles.blocs.get(head)?.size else 0
}

pub fn Majorities.bloc(self, head: PartyId, counting: Counting) -> read Set<PartyId> {
  @count(counting).blocs[head]
}

pub fn Majorities.bloc_size(self, head: PartyId, counting: Counting) -> Size {
  claim counting is :with_circles or result == @reach(head)

  @bloc(head, counting).size
}

pub fn Majorities.votes(
  self,
  head: PartyId,
  company: PartyId,
  counting: Counting,
) -> List<Fraction> {
  @count(counting).ballots.shares_of(company, @bloc(head, counting))
}

pub fn Majorities.has_controller(self, company: PartyId) -> Bool {
  @without_circles.heads.get(company) is some(heads) and not heads.is_empty()
}

// Returns those who have a majority in the company, whether or not it's resolved.
pub fn Majorities.heads(self, company: PartyId) -> [PartyId] {
  claim every head in result { standing_in(@network, head, company) is not :no_majority } by {
    listed_heads(@network, @with_circles, head, company)
  }

  claim every head, _ in @network.outline.parties {
    standing_in(@network, head, company) is :no_majority or result.has(head)
  }

  @with_circles.heads.get(company) else return []
}

pub fn Majorities.standing(self, head: PartyId, company: PartyId) -> Standing {
  claim result == standing_in(@network, head, company) and @reach(head) > 0

  (without_circles, with_circles) = (@without_circles.blocs[head], @with_circles.blocs[head])
  proof bloc_is_what_is_won(@network, :without_circles, head, without_circles.keys(), company)
  proof bloc_is_what_is_won(@network, :with_circles, head, with_circles.keys(), company)
  if head == company { return :no_majority }
  if without_circles.has(company) { return :controls }
  if with_circles.has(company) { :unresolved } else { :no_majority }
}

// Two rivals never both control a company: the one with the larger bloc controls the other.
pub proof fn Majorities.larger_bloc_wins(self, head: PartyId, other: PartyId, company: PartyId) {
  require @reach(head) >= @reach(other) > 0
  require standing_in(@network, head, company) is :controls,
    standing_in(@network, other, company) is :controls
  claim wins(@network, :without_circles, head, other)

  (large, small) = (@without_circles.blocs[head].keys(), @without_circles.blocs[other].keys())
  bloc_is_what_is_won(@network, :without_circles, head, large, company)
  bloc_is_what_is_won(@network, :without_circles, other, small, company)

  // Otherwise the large bloc would be inside the small one, or they couldn't share the company.
  if not large.has(other) {
    if small.has(head) {
      takeover_stays_in(@network, :without_circles, head, large, small, large.size)
      part_is_smaller(large, small, other)
    } else {
      rivals_stay_apart(@network, large, small, large.size)
    }
  }
}
