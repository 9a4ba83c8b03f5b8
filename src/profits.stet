// Where each company's profits end up, by multiplying the stakes along every chain.
//
// A company's division is built from those of its owners, so the time doesn't depend on how many
// chains there are.
import ./fraction { Fraction }
import ./network { Network }
import ./register { PartyId }

// Where a chain begins: with a person, with the unknown remainder of a company, or with the
// circular holdings in a company, which aren't followed any further.
pub type Recipient = person(PartyId) | unknown(PartyId) | circle(PartyId)

pub fn Recipient.party(self) -> PartyId {
  match self {
    :person(party) | :unknown(party) | :circle(party) => party
  }
}

// `has_guess` is true if any of the portion's chains has a guess in it.
pub data Portion { share: Fraction, has_guess: Bool = false }

pub type Division = Map<Recipient, Portion>

pub fn divide_all(network: Network) -> Map<PartyId, Division> {
  var divisions = Map<PartyId, Division>()
  for party in network.order { divisions[party] = divide(network, party, divisions) }
  divisions
}

fn divide(network: Network, party: PartyId, of_owners: Map<PartyId, Division>) -> Division {
  var division = Map<Recipient, Portion>()
  if network.outline.party(party).kind is :person {
    credit(edit division, :person(party), Portion { share: fraction.whole() })
    return division
  }

  for holding in network.holdings_in(party) {
    terms = network.outline.stake(holding).terms
    if network.is_circular(holding) {
      credit(edit division, :circle(party), Portion {
        share: terms.profits,
        has_guess: terms.is_guess,
      })

      continue
    }

    for recipient, portion in of_owners[network.owner(holding)] {
      share = portion.share.times(terms.profits)
      credit(edit division, recipient, Portion {
        share,
        has_guess: portion.has_guess or terms.is_guess,
      })
    }
  }

  unknown = network.outline.party(party).register.unknown_profits
  credit(edit division, :unknown(party), Portion { share: unknown })
  division
}

fn credit(edit division: Division, recipient: Recipient, portion: Portion) {
  if portion.share.is_zero() { return }
  if edit division.get(recipient) is some(earlier) {
    earlier.share = earlier.share.plus(portion.share)
    earlier.has_guess = earlier.has_guess or portion.has_guess
  } else {
    division[recipient] = portion
  }
}
