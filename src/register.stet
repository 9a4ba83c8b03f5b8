// One company's register of shareholders, which never lists more than the whole.
import ./fraction { Fraction, exceeds_whole, fills_whole }

// A person or a company.
pub type PartyId = distinct Int

// What the reporters know of a stake, whoever holds it.
pub data Terms {
  profits: Fraction,
  // There are none if the reporter left them blank, and then the votes follow the profits.
  entered_votes: Fraction? = none,
  source: Text,
  is_guess: Bool,
}

pub fn Terms.votes(self) -> Fraction { @entered_votes else @profits }

// `rivals` are the other candidates for a guessed stake, in the order that they'll be tried.
pub data Stake { owner: PartyId, terms: Terms, rivals: List<PartyId> = [] }

pub fn Stake.candidates(self) -> List<PartyId> { [@owner] + @rivals }

pub type Register {
  pub readonly stakes: List<Stake>,
  pub readonly unknown_profits: Fraction,
  pub readonly unknown_votes: Fraction,
}
  // The stakes and the unknown remainder make exactly the whole.
  claim fills_whole(@stakes.map(stake => stake.terms.profits), @unknown_profits)
  claim fills_whole(@stakes.map(stake => stake.terms.votes()), @unknown_votes)

  // So nobody is ever credited with a share that doesn't exist.
  claim not is_overfull(@stakes)

pub type Overfull = profits | votes

pub spec fn is_overfull(stakes: [Stake]) -> Bool {
  exceeds_whole(stakes.map(stake => stake.terms.profits))
    or exceeds_whole(stakes.map(stake => stake.terms.votes()))
}

pub fn Register.empty() -> Register {
  Register { stakes: [], unknown_profits: fraction.whole(), unknown_votes: fraction.whole() }
}

pub fn Register.has_remainder(self) -> Bool {
  not @unknown_profits.is_zero() or not @unknown_votes.is_zero()
}

// Returns everyone who holds a stake in some reading.
pub fn Register.candidates(self) -> List<PartyId> { @stakes.flat_map(stake => stake.candidates()) }

fn Register.of(take stakes: List<Stake>) -> Register {
  claim fails == is_overfull(old stakes)
  claim if succeeds { result.stakes == old stakes }

  profits = stakes.map(stake => stake.terms.profits)
  votes = stakes.map(stake => stake.terms.votes())
  unknown_profits = fraction.remainder(profits) else fail Overfull.profits
  unknown_votes = fraction.remainder(votes) else fail Overfull.votes
  Register { stakes, unknown_profits, unknown_votes }
}

pub fn Register.add(edit self, stake: Stake) {
  // A stake is refused only if it doesn't fit.
  claim fails == is_overfull(old @stakes + [stake])
  claim @stakes == if fails { old @stakes } else { old @stakes + [stake] }

  var stakes = @stakes
  stakes.push(stake)
  self = Register.of(stakes)
}

// The same owner holds it. A guess that becomes a fact has no rivals any more.
pub spec fn Stake.amended(self, terms: Terms) -> Stake {
  Stake { owner: @owner, terms, rivals: if terms.is_guess { @rivals } else { [] } }
}

pub fn Register.amend(edit self, position: Size, terms: Terms) {
  require position < @stakes.size

  // New terms are refused only if they don't fit, and they change no other stake.
  spec amended = (old @stakes).with_item_at(position, (old @stakes)[position].amended(terms))
  claim fails == is_overfull(amended)
  claim if fails { self == old self } else { @stakes == amended }

  var stakes = @stakes
  stakes[position].terms = terms
  if not terms.is_guess { stakes[position].rivals.clear() }
  self = Register.of(stakes)
}

pub fn Register.remove(edit self, position: Size) {
  require position < @stakes.size
  claim @stakes == (old @stakes).without(position)

  var stakes = @stakes
  _ = stakes.remove(position)
  self = Register.of(stakes) catch _ { panic("fewer stakes can't add up to more") }
}

pub fn Register.without_guesses(self) -> Register {
  claim result.stakes == @stakes.filter(stake => not stake.terms.is_guess)

  filed = @stakes.filter(stake => not stake.terms.is_guess)
  Register.of(filed) catch _ { panic("fewer stakes can't add up to more") }
}

pub spec fn Stake.has_candidate(self, party: PartyId) -> Bool {
  party == @owner or @rivals.has(party)
}

// Says that every share is as it was, and so is everything about each stake but this one.
pub spec fn Register.is_reading_of(self, before: Register, position: Size) -> Bool {
  @stakes.size == before.stakes.size
    and @unknown_profits == before.unknown_profits
    and @unknown_votes == before.unknown_votes
    and every at, stake in @stakes {
      if at == position {
        stake.terms == before.stakes[at].terms
      } else {
        stake == before.stakes[at]
      }
    }
}

pub data NotAGuess {}

// Gives a guessed stake to another candidate. Whoever held it becomes the last of its rivals.
pub fn Register.move_to(edit self, position: Size, owner: PartyId) {
  require position < @stakes.size

  // Only a guess moves, and nothing changes but who holds it.
  claim fails == not (old @stakes)[position].terms.is_guess
  claim @is_reading_of(old self, position)
  claim if fails { self == old self } else { @stakes[position].owner == owner }

  // No candidate is forgotten or made up.
  claim if succeeds {
    every party: PartyId {
      @stakes[position].has_candidate(party)
        == (party == owner or (old @stakes)[position].has_candidate(party))
    }
  }

  edit stake = @stakes[position]
  if not stake.terms.is_guess { fail NotAGuess {} }
  stake.rivals.push(stake.owner)
  stake.rivals.retain(rival => rival != owner)
  stake.owner = owner
}

pub fn Register.rule_out(edit self, position: Size, candidate: PartyId) {
  require position < @stakes.size

  // The stake stays where it is, and loses just that rival.
  claim @is_reading_of(old self, position)
  claim @stakes[position].owner == (old @stakes)[position].owner
  claim @stakes[position].rivals
    == (old @stakes)[position].rivals.filter(rival => rival != candidate)

  @stakes[position].rivals.retain(rival => rival != candidate)
}

// Says that two parties are one, which goes on as `kept`.
pub data Merge { gone: PartyId, kept: PartyId }

pub fn Merge.successor(self, party: PartyId) -> PartyId {
  if party == @gone { @kept } else { party }
}

// Says that this is the same stake, with `kept` wherever `gone` was, and no candidate named twice.
pub spec fn Stake.is_merged_from(self, before: Stake, merge: Merge) -> Bool {
  @terms == before.terms
    and @owner == (if before.owner == merge.gone { merge.kept } else { before.owner })
    and not @rivals.has(@owner)
    and (every rival in @rivals { @rivals.count(other => other == rival) == 1 })
    and every party: PartyId {
      @has_candidate(party)
        == if party == merge.kept {
          before.has_candidate(merge.kept) or before.has_candidate(merge.gone)
        } else {
          party != merge.gone and before.has_candidate(party)
        }
    }
}

pub spec fn Register.is_merged_from(self, before: [Stake], merge: Merge) -> Bool {
  @stakes.size == before.size
    and every at, stake in @stakes { stake.is_merged_from(before[at], merge) }
}

// If both were rivals, the later turn is kept, as it is for anyone who has held a guess twice.
fn Stake.merged(self, merge: Merge) -> Stake {
  claim result.is_merged_from(self, merge)

  owner = merge.successor(@owner)
  var rivals = List<PartyId>()
  for rival in @rivals {
    successor = merge.successor(rival)
    rivals.retain(earlier => earlier != successor)
    if successor != owner { rivals.push(successor) }
  }

  Stake { owner, terms: @terms, rivals }
}

// Passes the stakes and the candidacies of the party that goes to the one that's kept.
pub fn Register.hand_over(edit self, merge: Merge) {
  claim @is_merged_from(old @stakes, merge)

  @stakes = @stakes.map(stake => stake.merged(merge))
}

// Returns a register with these stakes, and then the other's.
pub fn Register.joined(self, other: Register) -> Register {
  claim fails == is_overfull(@stakes + other.stakes)
  claim if succeeds { result.stakes == @stakes + other.stakes }

  Register.of(@stakes + other.stakes)
}
