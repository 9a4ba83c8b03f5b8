// Why the blocs that are counted are just what the takeovers in the claims can win.
part of majorities

proof fn same_votes(
  network: Network,
  counting: Counting,
  ballots: Ballots,
  company: PartyId,
  parties: [PartyId],
) {
  require are_ballots_of(ballots, network, counting)
  claim ballots.held(company, parties) == votes_of(network, counting, company, parties)

  same_votes_among(network, counting, company, network.stakes_in(company), parties)
}

proof fn same_votes_among(
  network: Network,
  counting: Counting,
  company: PartyId,
  stakes: [Stake],
  parties: [PartyId],
) {
  claim control.held_among(ballot_papers(network, counting, company, stakes), parties)
    == stakes
      .filter(stake => is_counted(network, counting, company, stake) and parties.has(stake.owner))
      .map(stake => stake.terms.votes())

  if stakes.last() is some(last) {
    earlier = stakes[..stakes.size - 1]
    same_votes_among(network, counting, company, earlier, parties)
  }
}

// A majority stays one when more parties join it, or when circular holdings are counted too.
proof fn majority_grows(
  network: Network,
  narrow: Counting,
  wide: Counting,
  company: PartyId,
  few: [PartyId],
  many: [PartyId],
) {
  require narrow == wide or wide is :with_circles
  require every party in few { many.has(party) }
  require exceeds_half(votes_of(network, narrow, company, few))
  claim exceeds_half(votes_of(network, wide, company, many))

  fraction.more_parts_keep_a_majority(
    network.stakes_in(company),
    stake => stake.terms.votes(),
    stake => is_counted(network, narrow, company, stake) and few.has(stake.owner),
    stake => is_counted(network, wide, company, stake) and many.has(stake.owner),
  )
}

// A takeover that starts inside a bloc never leaves it.
proof fn takeover_stays_in(
  network: Network,
  counting: Counting,
  head: PartyId,
  parties: [PartyId],
  bloc: [PartyId],
  count: Int,
) {
  require is_takeover(network, counting, head, parties),
    is_closed(network, counting, bloc),
    bloc.has(head)
  require 1 <= count <= parties.size
  claim every party in parties[..count] { bloc.has(party) }

  if count > 1 {
    takeover_stays_in(network, counting, head, parties, bloc, count - 1)
    majority_grows(network, counting, counting, parties[count - 1], parties[..count - 1], bloc)
  }
}

proof fn wins_stay_in(
  network: Network,
  counting: Counting,
  head: PartyId,
  bloc: [PartyId],
  company: PartyId,
) {
  require is_closed(network, counting, bloc), bloc.has(head)
  claim if wins(network, counting, head, company) { bloc.has(company) }

  prove every takeover: Takeover {
    if is_takeover(network, counting, head, takeover.parties) and takeover.parties.has(company) {
      bloc.has(company)
    }
  } by {
    takeover_stays_in(network, counting, head, takeover.parties, bloc, takeover.parties.size)
  }
}

proof fn bloc_is_what_is_won(
  network: Network,
  counting: Counting,
  head: PartyId,
  bloc: [PartyId],
  company: PartyId,
) {
  require is_bloc(network, counting, head, bloc)
  claim bloc.has(company) == wins(network, counting, head, company)

  wins_stay_in(network, counting, head, bloc, company)

  // The bloc is itself a takeover of each of its members.
  prove is_takeover(network, counting, head, Takeover { parties: bloc }.parties)
}

proof fn circles_only_add(network: Network, head: PartyId, company: PartyId) {
  claim if wins(network, :without_circles, head, company) {
    wins(network, :with_circles, head, company)
  }

  prove every takeover: Takeover {
    if is_takeover(network, :without_circles, head, takeover.parties)
        and takeover.parties.has(company) {
      wins(network, :with_circles, head, company)
    }
  } by {
    parties = takeover.parties
    prove every at in 1..parties.size {
      exceeds_half(votes_of(network, :with_circles, parties[at], parties[..at]))
    } by {
      majority_grows(
        network,
        :without_circles,
        :with_circles,
        parties[at],
        parties[..at],
        parties[..at],
      )
    }
  }
}

proof fn listed_heads(network: Network, count: Count, head: PartyId, company: PartyId) {
  require count.is_of(network, :with_circles)
  claim is_listed(count.heads, company, head)
    == (count.blocs.has(head) and standing_in(network, head, company) is not :no_majority)

  if count.blocs.get(head) is some(bloc) {
    circles_only_add(network, head, company)
    bloc_is_what_is_won(network, :with_circles, head, bloc.keys(), company)
  }
}

proof fn part_is_smaller(inner: [PartyId], outer: [PartyId], extra: PartyId) {
  require inner.all_distinct(party => party), every party in inner { outer.has(party) }
  require outer.has(extra), not inner.has(extra)
  claim inner.size < outer.size

  pigeonhole(inner + [extra], party => party, outer)
}

// If neither bloc has the other's head, they have nothing in common.
proof fn rivals_stay_apart(network: Network, ours: [PartyId], theirs: [PartyId], count: Int) {
  require 1 <= count <= ours.size, theirs.size > 0, not ours.has(theirs[0]), not theirs.has(ours[0])
  require is_takeover(network, :without_circles, ours[0], ours)
  require is_takeover(network, :without_circles, theirs[0], theirs)
  claim every party in ours[..count] { not theirs.has(party) }

  if count > 1 {
    rivals_stay_apart(network, ours, theirs, count - 1)
    if theirs.find(ours[count - 1]) is some(at) {
      one_majority(network, ours[count - 1], ours[..count - 1], theirs[..at])
    }
  }
}

proof fn one_majority(network: Network, company: PartyId, ours: [PartyId], theirs: [PartyId]) {
  require every party in ours { not theirs.has(party) }
  claim not exceeds_half(votes_of(network, :without_circles, company, ours))
    or not exceeds_half(votes_of(network, :without_circles, company, theirs))

  fraction.majorities_overlap(
    network.stakes_in(company),
    stake => stake.terms.votes(),
    stake => is_counted(network, :without_circles, company, stake) and ours.has(stake.owner),
    stake => is_counted(network, :without_circles, company, stake) and theirs.has(stake.owner),
  )
}
