// The conclusions about each company, and whether they depend on a guess. That's found by working
// everything out a second time with the guesses struck out, since a guess can also matter from
// outside a conclusion's chains, by closing a circle or by shrinking a remainder.
import ./contenders { Contender }
import ./fraction { Fraction }
import ./majorities { Counting, Majorities, standing_in, wins }
import ./network { Network }
import ./outline { HoldingId, Outline }
import ./profits { Due, Recipient, credited, divides, due }
import ./ratio
import ./register { PartyId }

// `head` has a majority of a company's votes. It's counted with circular holdings only if it needs
// them, and then it's unresolved.
pub data Control {
  head: PartyId,
  counting: Counting,
  votes: List<Fraction>,
  votes_without_guesses: Fraction,
  depends_on_guess: Bool,
}

pub data Payout {
  recipient: Recipient,
  share: Fraction,
  share_without_guesses: Fraction,
  depends_on_guess: Bool,
}

// Who is at the top of a company's chain of control.
pub type Verdict = controller(PartyId) | unresolved | nobody_known

// What the Control line says.
pub data Headline { verdict: Verdict, depends_on_guess: Bool }

pub data Conclusions {
  headline: Headline,
  // The head of the largest bloc comes first.
  controls: List<Control>,
  // If nobody controls it, these parties would do better with the guesses moved to other
  // candidates.
  contenders: List<Contender>,
  // The largest comes first.
  payouts: List<Payout>,
  // The people who would get something but for a guess. If some of the profits are unknown, the
  // unknown remainders that would add to them are here too. Each one's share is zero.
  displaced: List<Payout>,
}

pub type Findings {
  pub readonly network: Network,
  pub readonly by_company: Map<PartyId, Conclusions>,
  majorities: Majorities,
  // The network with every guess struck out.
  filed: ProofOnly<Network>,
}
  claim @filed.outline.is_filed_part_of(@network.outline.value)
  claim every id, party in @network.outline.parties { party.kind is :person or @by_company.has(id) }
  claim every company, found in @by_company { found.states(@network, @filed, company) }

// Says that a company's Control line, majorities and payouts are right, and that none is missing.
spec fn Conclusions.states(self, network: Network, filed: Network, company: PartyId) -> Bool {
  @headline.states(network, filed, company)
    and lists_majorities(@controls, network, filed, company)
    and pays_out(@payouts, network, filed, company)
    and drops_nobody(@payouts, @displaced, network, filed, company)
}

// Says that the verdict is right, and that the filings alone bear it out unless it's marked.
spec fn Headline.states(self, network: Network, filed: Network, company: PartyId) -> Bool {
  @verdict.holds_in(network, company) and (@depends_on_guess or @verdict.holds_in(filed, company))
}

pub spec fn Verdict.holds_in(self, network: Network, company: PartyId) -> Bool {
  opaque

  parties = network.outline.parties
  match self {
    :controller(top) => standing_in(network, top, company) is :controls
      and every head, _ in parties {
        standing_in(network, head, company) is not :controls
          or wins(network, :without_circles, top, head)
      }
    :unresolved => (every head, _ in parties {
      standing_in(network, head, company) is not :controls
    }) and any head: PartyId { standing_in(network, head, company) is :unresolved }
    :nobody_known => every head, _ in parties {
      standing_in(network, head, company) is :no_majority
    }
  }
}

spec fn lists_majorities(
  controls: [Control],
  network: Network,
  filed: Network,
  company: PartyId,
) -> Bool {
  opaque

  // Everyone who's named has a majority, and everyone who has one is named.
  (every control in controls { control.states(network, filed, company) })
    and (every head, _ in network.outline.parties {
      standing_in(network, head, company) is :no_majority
        or any control in controls { control.head == head }
    })
    and is_topmost_first(controls, network)
}

// Says that the head has this standing, and that it's marked just if the filings alone differ.
spec fn Control.states(self, network: Network, filed: Network, company: PartyId) -> Bool {
  standing = standing_in(network, @head, company)
  standing == (if @counting is :with_circles { :unresolved } else { :controls })
    and @depends_on_guess == (standing_in(filed, @head, company) != standing)
}

// If there's any controller, the first is one, and it controls all the others.
spec fn is_topmost_first(controls: [Control], network: Network) -> Bool {
  every control in controls {
    control.counting is :with_circles
      or (controls[0].counting is :without_circles
        and wins(network, :without_circles, controls[0].head, control.head))
  }
}

spec fn pays_out(payouts: [Payout], network: Network, filed: Network, company: PartyId) -> Bool {
  // The profits are all accounted for, and none is counted twice.
  fraction.total_of(payouts.map(payout => payout.share)) == ratio.one()
    and payouts.all_distinct(payout => payout.recipient)
    and every payout in payouts {
      payout.states(due(network, company, payout.recipient), due(filed, company, payout.recipient))
    }
    and every recipient: Recipient {
      due(network, company, recipient) == profits.nothing()
        or any payout in payouts { payout.recipient == recipient }
    }
}

spec fn drops_nobody(
  payouts: [Payout],
  displaced: [Payout],
  network: Network,
  filed: Network,
  company: PartyId,
) -> Bool {
  // Everyone who gets something by the filings alone is listed, and what's listed for that reason
  // alone is right and adds nothing to the total.
  (every person: PartyId {
    due(filed, company, :person(person)) == profits.nothing()
      or (any payout in payouts { payout.recipient == :person(person) })
      or any payout in displaced { payout.recipient == :person(person) }
  })
    and every payout in displaced {
      payout.share.value() == ratio.zero()
        and payout.depends_on_guess
        and payout.states(
          due(network, company, payout.recipient),
          due(filed, company, payout.recipient),
        )
    }
}

// Says that both figures are right, and that the payout is marked if a guess matters to it.
spec fn Payout.states(self, current: Due, filed: Due) -> Bool {
  @share.value() == current.share
    and @share_without_guesses.value() == filed.share
    and if current.has_guess or current.share != filed.share { @depends_on_guess }
}

// The votes and the profits of one network, which are worked out for all its companies at once.
type Workings { majorities: Majorities, divisions: Map<PartyId, profits.Division> }
  claim every party, division in @divisions { divides(division, @majorities.network, party) }

spec fn Workings.network(self) -> Network { @majorities.network }

fn Workings.new(network: Network) -> Workings {
  claim identical(result.network(), network)

  Workings { majorities: Majorities(network), divisions: profits.divide_all(network) }
}

pub fn Findings.new(outline: Frozen<Outline>) -> Findings {
  claim identical(result.network.outline, outline)

  network = Network(outline)
  filed = Network(Frozen.of(outline.without_guesses()))
  (current, by_filings) = (Workings(network), Workings(filed))
  others = contenders.find(outline.value, company => not current.majorities.has_controller(company))

  var by_company = Map<PartyId, Conclusions>()
  for company, party in outline.parties {
    invariant every done, found in by_company { found.states(network, filed, done) }

    if party.kind is :person { continue }
    by_company[company] = conclude(company, current, by_filings, others.get(company) else [])
  }

  Findings { network, by_company, majorities: current.majorities, filed: proof_only(filed) }
}

fn conclude(
  company: PartyId,
  current: Workings,
  filed: Workings,
  others: [Contender],
) -> Conclusions {
  claim result.states(current.network(), filed.network(), company)

  controls = controls_of(company, current.majorities, filed.majorities)

  // Another majority that needs a circle would leave an unresolved company just as it is.
  hopefuls = others.filter(one => controls.is_empty() or one.prospect is not :only_if_circular)
  verdict = verdict_in(current.majorities, company)
  headline = Headline {
    verdict,
    depends_on_guess: verdict != verdict_in(filed.majorities, company)
      or (controls.first()?.depends_on_guess else false)
      or not hopefuls.is_empty(),
  }

  division = current.divisions[company]
  filed_division = filed.divisions[company]
  payouts = payouts_of(division, filed_division)
  prove divides(division, current.network(), company)
    and divides(filed_division, filed.network(), company)

  displaced = displaced_in(division, filed_division)
  prove every person: PartyId {
    due(filed.network(), company, :person(person)) == profits.nothing()
      or filed_division.has(:person(person))
  }

  prove drops_nobody(payouts, displaced, current.network(), filed.network(), company)
  Conclusions { headline, controls, contenders: hopefuls, payouts, displaced }
}

// Returns what the company's Control line says in one reading, marks aside.
pub fn verdict_in(majorities: Majorities, company: PartyId) -> Verdict {
  claim result.holds_in(majorities.network, company)

  heads = majorities.heads(company)
  controllers = heads.filter(head => majorities.standing(head, company) is :controls)
  if controllers.max_by(head => majorities.bloc_size(head, :without_circles)) is some(top) {
    prove every head in controllers { wins(majorities.network, :without_circles, top, head) } by {
      majorities.larger_bloc_wins(top, head, company)
    }

    return :controller(top)
  }

  if heads.is_empty() { :nobody_known } else { :unresolved }
}

fn controls_of(company: PartyId, current: Majorities, filed: Majorities) -> List<Control> {
  claim lists_majorities(result, current.network, filed.network, company)

  heads = current.heads(company)
  var controls = List<Control>()
  for at, head in heads {
    invariant controls.size == at
    invariant every index, control in controls {
      control.head == heads[index]
        and control.states(current.network, filed.network, company)
        and current.reach(control.head) > 0
    }

    controls.push(control_by(head, company, current, filed))
  }

  spec unsorted = controls
  controls.sort_by(
    found => (found.counting is :with_circles, -current.bloc_size(found.head, found.counting))
  )
  proof permutation_has_same_items(controls, unsorted)
  prove every control in controls {
    control.states(current.network, filed.network, company) and current.reach(control.head) > 0
  }

  prove every control in controls {
    control.counting is :with_circles
      or (controls[0].counting is :without_circles
        and current.reach(controls[0].head) >= current.reach(control.head))
  }

  prove every control in controls {
    if control.counting is :without_circles {
      wins(current.network, :without_circles, controls[0].head, control.head)
    }
  } by {
    current.larger_bloc_wins(controls[0].head, control.head, company)
  }

  prove every head in heads {
    any control in controls { control.head == head }
  }

  controls
}

fn control_by(head: PartyId, company: PartyId, current: Majorities, filed: Majorities) -> Control {
  proved require standing_in(current.network, head, company) is not :no_majority
  claim result.head == head and result.states(current.network, filed.network, company)
  claim current.reach(head) > 0

  standing = current.standing(head, company)
  counting: Counting = if standing is :unresolved { :with_circles } else { :without_circles }
  Control {
    head,
    counting,
    votes: current.votes(head, company, counting),
    votes_without_guesses: fraction.sum(filed.votes(head, company, counting)),
    depends_on_guess: filed.standing(head, company) != standing,
  }
}

fn payouts_of(current: profits.Division, filed: profits.Division) -> List<Payout> {
  claim fraction.total_of(result.map(payout => payout.share)) == profits.total(current.values())
  claim result.all_distinct(payout => payout.recipient)
  claim every payout in result {
    payout.states(credited(current, payout.recipient), credited(filed, payout.recipient))
  }

  claim every recipient, _ in current {
    any payout in result { payout.recipient == recipient }
  }

  var payouts = List<Payout>()
  for recipient, portion in current {
    invariant payouts.size <= current.size
      and _rest.entry_list() == current.entry_list()[payouts.size..]
    invariant every at, payout in payouts {
      payout.recipient == current.entry_list()[at].key
        and payout.share.value() == current.entry_list()[at].value.share.value()
    }

    invariant every payout in payouts {
      payout.states(credited(current, payout.recipient), credited(filed, payout.recipient))
    }

    share = portion.share.reduced()
    share_without_guesses = filed.get(recipient)?.share.reduced() else fraction.zero()
    depends_on_guess = portion.has_guess or share != share_without_guesses
    payouts.push(Payout { recipient, share, share_without_guesses, depends_on_guess })
  }

  spec unsorted = payouts
  prove unsorted.map(payout => payout.share).map(share => share.value())
    == current.values().map(portion => portion.share.value())
  payouts.sort_with((a, b) => a.share.is_over(b.share))
  proof fraction.total_ignores_order(
    payouts.map(payout => payout.share),
    unsorted.map(payout => payout.share),
  )
  payouts
}

fn displaced_in(current: profits.Division, filed: profits.Division) -> List<Payout> {
  claim every recipient, _ in filed {
    if recipient is :person(_) and not current.has(recipient) {
      any payout in result { payout.recipient == recipient }
    }
  }

  claim every payout in result {
    payout.share.value() == ratio.zero()
      and payout.depends_on_guess
      and payout.states(credited(current, payout.recipient), credited(filed, payout.recipient))
  }

  has_unknown = current.any((recipient, _) => recipient is :unknown(_))
  var displaced = List<Payout>()
  for recipient, portion in filed {
    is_listed = recipient is :person(_) or (recipient is :unknown(_) and has_unknown)
    if not is_listed or current.has(recipient) { continue }
    displaced.push(Payout {
      recipient,
      share: fraction.zero(),
      share_without_guesses: portion.share.reduced(),
      depends_on_guess: true,
    })
  }

  displaced
}

// Returns the holdings whose votes make up a majority, and those that control their holders.
pub fn Findings.support_for_control(self, company: PartyId, found: Control) -> List<HoldingId> {
  bloc = @majorities.bloc(found.head, found.counting)
  @network.between(found.head, company, holding => {
    bloc.has(@network.owner(holding))
      and holding.company != found.head
      and not @network.outline.stake(holding).terms.votes().is_zero()
      and (found.counting is :with_circles or not @network.is_circular(holding))
  })
}

// Returns the holdings that carry a payout from its company up to where its chains begin.
pub fn Findings.support_for_payout(self, company: PartyId, payout: Payout) -> List<HoldingId> {
  @network.between(payout.recipient.party(), company, holding => {
    not @network.is_circular(holding)
      and not @network.outline.stake(holding).terms.profits.is_zero()
  })
}
