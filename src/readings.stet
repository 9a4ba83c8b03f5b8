// The ways of giving guesses to their candidates. A reading is written as the moves that lead to it
// from the present one.
import ./outline { HoldingId, Move, Outline }
import ./register { PartyId }

// A company with more isn't compared.
pub const max_readings = 1024

// Returns the guesses that a company's readings vary, in the outline's order.
pub fn guesses_for(outline: Outline, company: PartyId) -> List<HoldingId> {
  var guesses = List<HoldingId>()
  for party in outline.could_be_above([company]) {
    for position, stake in outline.party(party).register.stakes {
      if not stake.rivals.is_empty() { guesses.push(HoldingId { company: party, position }) }
    }
  }

  guesses.sort_by(guess => (Int(guess.company), guess.position))
  guesses
}

// Gives each of some guesses to a candidate, or else leaves it with its holder.
spec data Choice { owners: Map<HoldingId, PartyId> }

spec fn Choice.moves(self, outline: Outline, guesses: [HoldingId]) -> [Move] {
  holding = guesses.last() else return []
  earlier = @moves(outline, guesses[..guesses.size - 1])
  owner = @owners.get(holding) else return earlier
  if rivals_for(outline, holding).has(owner) {
    earlier + [Move { holding, owner }]
  } else {
    earlier
  }
}

spec fn rivals_for(outline: Outline, holding: HoldingId) -> [PartyId] {
  company = outline.parties.get(holding.company) else return []
  stake = company.register.stakes.get(holding.position) else return []
  stake.rivals
}

spec fn count_of(outline: Outline, guesses: [HoldingId]) -> Int {
  claim result >= 1

  holding = guesses.last() else return 1
  count_of(outline, guesses[..guesses.size - 1]) * (rivals_for(outline, holding).size + 1)
}

// Returns every reading of the guesses, with the present one first, or none if there are too many.
pub fn all(outline: Outline, guesses: [HoldingId]) -> List<List<Move>>? {
  claim (result is none) == (count_of(outline, guesses) > 1024)
  claim if result is some(found) {
    found.size == count_of(outline, guesses) and found[0].is_empty()
  }

  // However the guesses are given out, that reading is among them.
  claim if result is some(found) {
    every choice: Choice {
      any moves in found { moves == choice.moves(outline, guesses) }
    }
  }

  var readings: List<List<Move>> = [[]]
  for at, holding in guesses {
    invariant readings.size == count_of(outline, guesses[..at])
      and readings.size <= 1024
      and readings[0].is_empty()

    // Every way of giving out the guesses so far is listed.
    invariant every choice: Choice {
      any moves in readings { moves == choice.moves(outline, guesses[..at]) }
    }

    rivals = outline.stake(holding).rivals
    proof count_grows(outline, guesses, at + 1)
    if readings.size * (rivals.size + 1) > max_readings { return none }
    readings = varied(readings, holding, rivals)
    prove every choice: Choice { readings.has(choice.moves(outline, guesses[..at + 1])) }
  }

  readings
}

proof fn count_grows(outline: Outline, guesses: [HoldingId], first: Int) {
  require 0 <= first <= guesses.size
  claim count_of(outline, guesses[..first]) <= count_of(outline, guesses)

  if first < guesses.size { count_grows(outline, guesses[..guesses.size - 1], first) }
}

// Returns the readings, and then each of them again with the holding moved to each rival.
fn varied(readings: [List<Move>], holding: HoldingId, rivals: [PartyId]) -> List<List<Move>> {
  claim result.size == readings.size * (rivals.size + 1) and result[..readings.size] == readings
  claim every owner in rivals {
    every moves in readings { result.has(moves + [Move { holding, owner }]) }
  }

  var found = copy readings
  for owner in rivals {
    found.append(readings.map(moves => moves + [Move { holding, owner }]))
  }

  found
}
