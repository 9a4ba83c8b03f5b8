// Works out every reading of a company, and compares them.
import ./findings { Verdict }
import ./network { Network }
import ./outcome { Outcome }
import ./outline { HoldingId, Move, Outline }
import ./readings
import ./register { PartyId }
import ./tally { Tally }

// `deciding` are the guesses that, moved alone from some reading, change the control answer.
pub data Comparison { tally: Tally, deciding: List<HoldingId> }

// Returns a comparison for each of the companies, except for those with too many readings.
pub fn compare(outline: Outline, companies: [PartyId]) -> Map<PartyId, Comparison> {
  // Companies under the same guesses share the work of each reading.
  var groups = Map<List<HoldingId>, List<PartyId>>(), found = Map<PartyId, Comparison>()
  for company in companies {
    groups.get_or_insert(readings.guesses_for(outline, company), []).push(company)
  }

  for guesses, group in groups {
    routes = readings.all(outline, guesses) else continue
    for at, comparison in compare_group(outline.above(group), group, guesses, routes) {
      found[group[at]] = comparison
    }
  }

  found
}

// `routes` has the moves to each reading of the guesses.
fn compare_group(
  outline: Outline,
  companies: [PartyId],
  guesses: [HoldingId],
  routes: [List<Move>],
) -> List<Comparison> {
  filed = outcomes_in(outline.without_guesses(), companies)
  present = outcomes_in(outline, companies)
  var tallies = List.filled_by(companies.size, at => Tally(present[at], filed[at]))
  var verdicts = present.map(one => List.filled(1, one.verdict))
  for moves in routes[1..] {
    reading = outline.after(moves) catch _ { panic("only a guess has other candidates") }
    for at, one in outcomes_in(reading, companies) {
      tallies[at].add(moves, one)
      verdicts[at].push(one.verdict)
    }
  }

  numbers = Map.of_pairs(List.filled_by(routes.size, number => (routes[number], number)))
  List.filled_by(companies.size, at => Comparison {
    tally: tallies[at],
    deciding: guesses.filter(guess => decides(guess, numbers, verdicts[at])),
  })
}

fn outcomes_in(take reading: Outline, companies: [PartyId]) -> List<Outcome> {
  outcome.all_in(Network(Frozen.of(reading)), companies)
}

// It's enough to try moving the guess back to its present holder: if two other candidates give
// different answers, one of those differs from the holder's.
fn decides(guess: HoldingId, numbers: Map<List<Move>, Int>, verdicts: [Verdict]) -> Bool {
  numbers.any((moves, number) => {
    at = moves.find_where(move => move.holding == guess) else return false
    verdicts[number] != verdicts[numbers[moves[..at] + moves[at + 1..]]]
  })
}
