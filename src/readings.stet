// The ways of giving guesses to their candidates. A reading is written as the moves that lead to it
// from the present one.
import ./outline { HoldingId, Move, Outline }
import ./register { PartyId }

// A company with more isn't compared.
pub const max_readings = 1024

// Returns the guesses that a company's readings vary, in the outline's order.
pub fn guesses_for(outline: Outline, company: PartyId) -> List<HoldingId> {
  var guesses = List<HoldingId>()
  for party in outline.could_be_above([company]) {
    for position, stake in outline.party(party).register.stakes {
      if not stake.rivals.is_empty() { guesses.push(HoldingId { company: party, position }) }
    }
  }

  guesses.sort_by(guess => (Int(guess.company), guess.position))
  guesses
}

// Returns every reading of the guesses, with the present one first, or none if there are too many.
pub fn all(outline: Outline, guesses: [HoldingId]) -> List<List<Move>>? {
  var readings: List<List<Move>> = [[]]
  for holding in guesses {
    rivals = outline.stake(holding).rivals
    if readings.size * (rivals.size + 1) > max_readings { return none }
    moved = rivals.flat_map(owner => readings.map(moves => moves + [Move { holding, owner }]))
    readings.append(moved)
  }

  readings
}
