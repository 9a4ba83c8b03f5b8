// Majority voting control. Profits play no part in it.
import ./fraction { Fraction, exceeds_half }
import ./register { PartyId }

// One stake's votes in a company. It has several `holders` only when asking what could happen if a
// guess went to any of its candidates.
pub data Vote { holders: List<PartyId>, share: Fraction }

pub type Ballots {
  votes: Map<PartyId, List<Vote>> = Map(),
  companies: Map<PartyId, List<PartyId>> = Map(),
}
  // `companies` has every company that each party can vote in.
  claim every company, cast in @votes {
    every vote in cast {
      every holder in vote.holders { is_listed(@companies, holder, company) }
    }
  }

spec fn is_listed(
  companies: Map<PartyId, List<PartyId>>,
  holder: PartyId,
  company: PartyId,
) -> Bool {
  companies.has(holder) and companies[holder].has(company)
}

pub spec fn Ballots.cast_in(self, company: PartyId) -> [Vote] {
  cast = @votes.get(company) else return []
  cast
}

pub fn Ballots.new() -> Ballots { Ballots {} }

pub fn Ballots.add(edit self, company: PartyId, vote: Vote) {
  claim @cast_in(company) == (old self).cast_in(company) + [vote]
  claim every other: PartyId {
    other == company or @cast_in(other) == (old self).cast_in(other)
  }

  for at, holder in vote.holders {
    invariant every done in vote.holders[..at] { is_listed(@companies, done, company) }
    invariant every party: PartyId {
      every other: PartyId {
        if is_listed(old @companies, party, other) { is_listed(@companies, party, other) }
      }
    }

    @companies.get_or_insert(holder, []).push(company)
  }

  @votes.get_or_insert(company, []).push(vote)
}

spec fn is_held(vote: Vote, parties: [PartyId]) -> Bool {
  any holder in vote.holders { parties.has(holder) }
}

// The shares of a company's votes that some parties hold.
pub spec fn Ballots.held(self, company: PartyId, parties: [PartyId]) -> [Fraction] {
  held_among(@cast_in(company), parties)
}

pub spec fn held_among(cast: [Vote], parties: [PartyId]) -> [Fraction] {
  cast.filter(vote => is_held(vote, parties)).map(vote => vote.share)
}

pub fn Ballots.shares_of(self, company: PartyId, bloc: Set<PartyId>) -> List<Fraction> {
  claim result == @held(company, bloc.keys())

  cast = @votes.get(company) else return []
  var shares = List<Fraction>()
  for at, vote in cast {
    invariant shares
      == cast[..at].filter(done => is_held(done, bloc.keys())).map(done => done.share)

    prove vote.holders.any(holder => bloc.has(holder)) == is_held(vote, bloc.keys())
    if vote.holders.any(holder => bloc.has(holder)) { shares.push(vote.share) }
  }

  shares
}

// Returns the head's bloc, which is the head and then each company that it controls.
pub fn Ballots.bloc(self, head: PartyId) -> Set<PartyId> {
  claim result.size > 0 and result.keys()[0] == head

  // Each company is won with over half its votes, by the head and the companies won before it.
  claim every at in 1..result.size { exceeds_half(@held(result.keys()[at], result.keys()[..at])) }

  // No company in which the bloc has a majority is left out.
  claim every company: PartyId { @is_settled(company, result.keys()) }

  var bloc = Set.of([head]), pending: List<PartyId> = [head]
  proof @joining([], head)
  while pending.pop() is some(member) {
    invariant every other: PartyId { @is_settled(other, bloc.keys()) or @is_due(other, pending) }

    companies = @companies.get(member) else continue
    for at, company in companies {
      invariant every other: PartyId {
        @is_settled(other, bloc.keys()) or @is_due(other, pending) or companies[at..].has(other)
      }

      if not bloc.has(company) and fraction.is_majority(@shares_of(company, bloc)) {
        proof @joining(bloc.keys(), company)
        bloc.add(company)
        pending.push(company)
      }
    }
  }

  bloc
}

pub spec fn Ballots.is_settled(self, company: PartyId, bloc: [PartyId]) -> Bool {
  bloc.has(company) or not exceeds_half(@held(company, bloc))
}

// The company's votes will be counted again, since one of the pending parties has some of them.
spec fn Ballots.is_due(self, company: PartyId, pending: [PartyId]) -> Bool {
  any party in pending { is_listed(@companies, party, company) }
}

// A newcomer changes a bloc's votes only in the companies that it can vote in.
proof fn Ballots.joining(self, bloc: [PartyId], newcomer: PartyId) {
  claim every company: PartyId {
    is_listed(@companies, newcomer, company)
      or @held(company, bloc + [newcomer]) == @held(company, bloc)
  } by {
    @joining_one(bloc, newcomer, company)
  }
}

proof fn Ballots.joining_one(self, bloc: [PartyId], newcomer: PartyId, company: PartyId) {
  claim is_listed(@companies, newcomer, company)
    or @held(company, bloc + [newcomer]) == @held(company, bloc)

  if not is_listed(@companies, newcomer, company) and @votes.get(company) is some(cast) {
    filter_same(cast, vote => is_held(vote, bloc + [newcomer]), vote => is_held(vote, bloc))
  }
}
