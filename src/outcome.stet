// What one reading says on a company's Control and Profits lines, marks aside.
import ./amount { Amount }
import ./findings { Verdict }
import ./fraction
import ./majorities { Majorities }
import ./network { Network }
import ./profits { Division, Recipient, credited, due }
import ./ratio { Ratio }
import ./register { PartyId }

// A person, or one of the two totals.
pub type Payee = person(PartyId) | unknown | unresolved

fn payee_of(recipient: Recipient) -> Payee {
  match recipient {
    :person(person) => :person(person)
    :unknown(_) => :unknown
    :circle(_) => :unresolved
  }
}

// `shares` has just those who get something.
pub data Outcome { verdict: Verdict, shares: Map<Payee, Amount> }

pub spec fn Outcome.worth(self, payee: Payee) -> Ratio {
  @shares.get(payee)?.value() else ratio.zero()
}

pub fn Outcome.share(self, payee: Payee) -> Amount {
  claim result.value() == @worth(payee)

  @shares.get(payee) else Amount(fraction.zero())
}

// Says that the verdict is right, and that each person has what they're due.
pub spec fn Outcome.is_true_of(self, network: Network, company: PartyId) -> Bool {
  opaque

  @verdict.holds_in(network, company) and every person: PartyId {
    @worth(:person(person)) == due(network, company, :person(person)).share
  }
}

// Returns an outcome for each of the companies.
pub fn all_in(network: Network, companies: [PartyId]) -> List<Outcome> {
  claim result.size == companies.size
  claim every at, one in result { one.is_true_of(network, companies[at]) }

  (majorities, divisions) = (Majorities(network), profits.divide_all(network))
  companies.map(company => Outcome {
    verdict: findings.verdict_in(majorities, company),
    shares: totals(divisions[company]),
  })
}

fn totals(division: Division) -> Map<Payee, Amount> {
  claim every person: PartyId {
    (result.get(:person(person))?.value() else ratio.zero())
      == credited(division, :person(person)).share
  }

  var shares = Map<Payee, Amount>()
  for recipient, portion in division {
    invariant every person: PartyId {
      shares.get(:person(person))
        == if _rest.has(:person(person)) { none } else { division.get(:person(person))?.share }
    }

    payee = payee_of(recipient)
    if edit shares.get(payee) is some(total) {
      total.add(portion.share)
    } else {
      shares[payee] = portion.share
    }
  }

  shares
}
