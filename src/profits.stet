// Where each company's profits end up, by multiplying the stakes along every chain.
//
// A company's division is built from those of its owners, so the time doesn't depend on how many
// chains there are. All of its portions have the same bottom, which makes them quick to add.
import big { Nat }
import ./amount { Amount }
import ./fraction { divide_exactly }
import ./network { Network }
import ./outline { HoldingId }
import ./ratio { Ratio }
import ./register { PartyId, Terms }

// Where a chain begins: with a person, with the unknown remainder of a company, or with the
// circular holdings in a company, which aren't followed any further.
pub type Recipient = person(PartyId) | unknown(PartyId) | circle(PartyId)

pub fn Recipient.party(self) -> PartyId {
  match self {
    :person(party) | :unknown(party) | :circle(party) => party
  }
}

// `has_guess` is true if any of the portion's chains has a guess in it.
pub data Portion { share: Amount, has_guess: Bool = false }

pub type Division = Map<Recipient, Portion>

// What some chains bring to one recipient. A chain that brings nothing doesn't count as a guess.
pub spec data Due { share: Ratio, has_guess: Bool }

pub spec fn nothing() -> Due { Due { share: ratio.zero(), has_guess: false } }

spec fn only_if(applies: Bool, share: Ratio) -> Due {
  if applies { Due { share, has_guess: false } } else { nothing() }
}

spec fn Due.plus(self, other: Due) -> Due {
  Due { share: @share.plus(other.share), has_guess: @has_guess or other.has_guess }
}

spec fn Due.through(self, terms: Terms) -> Due {
  share = @share.times(terms.profits.value())
  Due { share, has_guess: share != ratio.zero() and (@has_guess or terms.is_guess) }
}

// What a recipient is due of a party's profits, found by following every chain separately.
pub spec fn due(network: Network, party: PartyId, recipient: Recipient) -> Due {
  opaque

  decreases (network.rank(party), network.stakes_in(party).size + 1)

  found = network.outline.parties.get(party) else return nothing()
  if found.kind is :person { return only_if(recipient == :person(party), ratio.one()) }
  due_by_stakes(network, party, network.stakes_in(party).size, recipient)
    .plus(only_if(recipient == :unknown(party), found.register.unknown_profits.value()))
}

// The same for a company's first `count` stakes. Nothing goes on through a circular one.
spec fn due_by_stakes(network: Network, company: PartyId, count: Int, recipient: Recipient) -> Due {
  decreases (network.rank(company), count)

  stake = network.stakes_in(company).get(count - 1) else return nothing()
  above = if network.is_flagged(stake, company) {
    only_if(recipient == :circle(company), ratio.one())
  } else {
    due(network, stake.owner, recipient)
  }

  due_by_stakes(network, company, count - 1, recipient).plus(above.through(stake.terms))
}

pub spec fn credited(division: Division, recipient: Recipient) -> Due {
  portion = division.get(recipient) else return nothing()
  Due { share: portion.share.value(), has_guess: portion.has_guess }
}

pub spec fn total(portions: [Portion]) -> Ratio {
  ratio.sum(portions.map(portion => portion.share.value()))
}

// Says that everyone has what they're due, and that it comes to exactly the whole.
pub spec fn divides(division: Division, network: Network, party: PartyId) -> Bool {
  total(division.values()) == ratio.one() and every recipient: Recipient {
    credited(division, recipient) == due(network, party, recipient)
  }
}

pub fn divide_all(network: Network) -> Map<PartyId, Division> {
  claim every party, division in result { divides(division, network, party) }

  var divisions = Map<PartyId, Division>()
  for party in network.order { divisions[party] = divide(network, party, divisions) }
  divisions
}

fn divide(network: Network, party: PartyId, of_owners: Map<PartyId, Division>) -> Division {
  proved require every owner, division in of_owners { divides(division, network, owner) }
  claim divides(result, network, party)

  if network.outline.party(party).kind is :person { return all_for(:person(party)) }

  var division = Map<Recipient, Portion>()
  register = network.outline.party(party).register
  (factors, last_factor) = factors_for(network, party, of_owners)
  for position, stake in register.stakes {
    invariant total(division.values())
      == fraction.total_of(register.stakes[..position].map(done => done.terms.profits))
    invariant every recipient: Recipient {
      credited(division, recipient) == due_by_stakes(network, party, position, recipient)
    }

    if network.is_circular(HoldingId { company: party, position }) {
      pass_on(edit division, all_for(:circle(party)), stake.terms, factors[position])
    } else {
      pass_on(edit division, of_owners[stake.owner], stake.terms, factors[position])
    }

    proof fraction.total_grows(
      register.stakes[..position].map(done => done.terms.profits),
      stake.terms.profits,
    )
    prove register.stakes[..position + 1].map(done => done.terms.profits)
      == register.stakes[..position].map(done => done.terms.profits) + [stake.terms.profits]
  }

  proof fraction.filling_the_whole(
    register.stakes.map(done => done.terms.profits),
    register.unknown_profits,
  )
  unknown = Amount.expanded(register.unknown_profits, last_factor)
  credit(edit division, :unknown(party), Portion { share: unknown })
  division
}

// Returns what to expand each stake by, and then the remainder, so that all of a company's portions
// come out with the same bottom. No share depends on them.
fn factors_for(
  network: Network,
  company: PartyId,
  of_owners: Map<PartyId, Division>,
) -> (List<Nat>, Nat) {
  bottoms = network.holdings_in(company).map(holding => {
    stake = network.outline.stake(holding)
    if network.is_circular(holding) { return stake.terms.profits.bottom }
    stake.terms.profits.bottom.mul(of_owners[stake.owner].value_at(0).share.bottom)
  })

  last = network.outline.party(company).register.unknown_profits.bottom
  var common = last
  for bottom in bottoms {
    common = common.mul(divide_exactly(bottom, common.gcd(bottom)))
  }

  (bottoms.map(bottom => divide_exactly(common, bottom)), divide_exactly(common, last))
}

fn all_for(recipient: Recipient) -> Division {
  claim total(result.values()) == ratio.one()
  claim every other: Recipient {
    credited(result, other) == only_if(other == recipient, ratio.one())
  }

  var division = Map<Recipient, Portion>()
  division[recipient] = Portion { share: Amount(fraction.whole()) }
  division
}

// Shares out one stake's profits in the way that its owner's are divided.
fn pass_on(edit division: Division, of_owner: Division, terms: Terms, factor: Nat) {
  claim total(division.values())
    == total((old division).values()).plus(total(of_owner.values()).times(terms.profits.value()))
  claim every recipient: Recipient {
    credited(division, recipient)
      == credited(old division, recipient).plus(credited(of_owner, recipient).through(terms))
  }

  stake = Amount.expanded(terms.profits, factor)
  spec var done = 0
  for recipient, portion in of_owner {
    // `done` counts the owner's portions that have been passed on.
    invariant 0 <= done <= of_owner.size and _rest.entry_list() == of_owner.entry_list()[done..]
    invariant total(division.values()) == total((old division).values())
      .plus(total(of_owner.values()[..done]).times(terms.profits.value()))
    invariant every other: Recipient {
      credited(division, other)
        == if _rest.has(other) or not of_owner.has(other) {
          credited(old division, other)
        } else {
          credited(old division, other).plus(credited(of_owner, other).through(terms))
        }
    }

    share = portion.share.times(stake)
    credit(edit division, recipient, Portion {
      share,
      has_guess: portion.has_guess or terms.is_guess,
    })

    proof passing_on_one_more(
      total((old division).values()),
      of_owner.values(),
      done,
      terms.profits.value(),
    )
    spec done += 1
  }
}

fn credit(edit division: Division, recipient: Recipient, take portion: Portion) {
  claim total(division.values()) == total((old division).values()).plus(portion.share.value())
  claim every other: Recipient {
    credited(division, other) == credited(old division, other).plus(
      if other == recipient {
        Due {
          share: portion.share.value(),
          has_guess: portion.has_guess and portion.share.value() != ratio.zero(),
        }
      } else {
        nothing()
      }
    )
  }

  if portion.share.is_zero() { return }
  spec added = portion
  if edit division.get(recipient) is some(earlier) {
    earlier.share.add(portion.share)
    earlier.has_guess = earlier.has_guess or portion.has_guess
  } else {
    division[recipient] = portion
  }

  spec before = (old division).values()
  spec at = (old division).keys().find(recipient)
  prove total(division.values()) == total(before).plus(added.share.value()) by {
    if at is some(index) {
      prove division.values() == before.with_item_at(index, division[recipient])
      raising_one(before, index, division[recipient], added.share.value())
    } else {
      prove division.values() == before + [added]
    }
  }
}

proof fn total_grows(portions: [Portion], next: Portion) {
  claim total(portions + [next]) == total(portions).plus(next.share.value())
}

proof fn raising_one(portions: [Portion], at: Int, raised: Portion, extra: Ratio) {
  require 0 <= at < portions.size, raised.share.value() == portions[at].share.value().plus(extra)
  claim total(portions.with_item_at(at, raised)) == total(portions).plus(extra)

  before = portions.map(portion => portion.share.value())
  after = portions.with_item_at(at, raised).map(portion => portion.share.value())
  prove after.without(at) == before.without(at)
  ratio.sum_takes_out(after, at)
  ratio.plus_associates(ratio.sum(before.without(at)), before[at], extra)
}

proof fn passing_on_one_more(start: Ratio, portions: [Portion], done: Int, stake: Ratio) {
  require 0 <= done < portions.size
  claim start.plus(total(portions[..done + 1]).times(stake))
    == start
      .plus(total(portions[..done]).times(stake))
      .plus(portions[done].share.value().times(stake))

  (earlier, next) = (total(portions[..done]), portions[done].share.value())
  total_grows(portions[..done], portions[done])
  ratio.times_distributes(earlier, next, stake)
  ratio.plus_associates(start, earlier.times(stake), next.times(stake))
}
