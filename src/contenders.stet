// Who could control a company if the guesses went to other candidates.
//
// There may be too many readings to try each one. Instead a guess's votes are offered to all of its
// candidates at once, which is exact until circles come into it. Moving a guess can make or break
// one, so the votes are counted again with the holdings that could be circular left out.
import graph
import ./control { Ballots, Vote }
import ./outline { Outline }
import ./register { PartyId }

pub type Prospect =
  | majority          // Some reading gives them control.
  | unless_circular   // Their majority needs a holding that a guess may put on a circle.
  | only_if_circular  // Their majority needs a circular holding in every reading.

pub data Contender { head: PartyId, prospect: Prospect }

// Returns the contenders for each company that `is_open` and has any.
pub fn find(outline: Outline, is_open: fn(PartyId) -> Bool) -> Map<PartyId, List<Contender>> {
  with_circles = ballots(outline, (_, _) => true)
  hopes = outline.parties.filter_map((head, _) => {
    companies = with_circles.bloc(head).filter(company => company != head and is_open(company))
    if companies.is_empty() { none } else { (head, companies) }
  })

  var found = Map<PartyId, List<Contender>>()
  if hopes.is_empty() { return found }

  (always, sometimes) = (circles(outline, false), circles(outline, true))
  possible = ballots(outline, (holder, company) => always[holder] != always[company])
  certain = ballots(outline, (holder, company) => sometimes[holder] != sometimes[company])
  for (head, companies) in hopes {
    (possibly_won, certainly_won) = (possible.bloc(head), certain.bloc(head))
    for company in companies {
      prospect: Prospect = if certainly_won.has(company) {
        :majority
      } else if possibly_won.has(company) {
        :unless_circular
      } else {
        :only_if_circular
      }

      found.get_or_insert(company, []).push(Contender { head, prospect })
    }
  }

  found
}

// Gives parties the same number if they're on a circle together. A stake that can move is either
// left out, or held by all of its candidates.
fn circles(outline: Outline, includes_movable: Bool) -> Map<PartyId, Size> {
  var edges = List<(PartyId, PartyId)>(), groups = Map<PartyId, Size>()
  for company, party in outline.parties {
    for stake in party.register.stakes {
      if not includes_movable and not stake.rivals.is_empty() { continue }
      for holder in stake.candidates() { edges.push((company, holder)) }
    }
  }

  for group, members in graph.strongly_connected_components(outline.parties.keys(), edges) {
    for member in members { groups[member] = group }
  }

  groups
}

// Offers each stake's votes to those of its candidates who `can_vote` in its company.
fn ballots(outline: Outline, can_vote: fn(PartyId, PartyId) -> Bool) -> Ballots {
  var offered = Ballots.new()
  for company, party in outline.parties {
    for stake in party.register.stakes {
      holders = stake.candidates().filter(holder => can_vote(holder, company))
      offered.add(company, Vote { holders, share: stake.terms.votes() })
    }
  }

  offered
}
