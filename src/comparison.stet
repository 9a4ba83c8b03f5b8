// Works out every reading of a company, and compares them.
import ./findings { Verdict }
import ./network { Network }
import ./outcome
import ./outline { HoldingId, Move, Outline }
import ./readings
import ./register { PartyId }
import ./tally { Tally }

// `deciding` are the guesses that, moved alone from some reading, change the control answer.
pub data Comparison { tally: Tally, deciding: List<HoldingId> }

// Returns a comparison for each of the companies, except for those with too many readings.
pub fn compare(outline: Outline, companies: [PartyId]) -> Map<PartyId, Comparison> {
  // Companies under the same guesses share the work of each reading.
  var groups = Map<List<HoldingId>, List<PartyId>>(), found = Map<PartyId, Comparison>()
  for company in companies {
    groups.get_or_insert(readings.guesses_for(outline, company), []).push(company)
  }

  for guesses, group in groups {
    all = readings.all(outline, guesses) else continue
    for at, comparison in compare_group(outline.above(group), group, guesses, all) {
      found[group[at]] = comparison
    }
  }

  found
}

// `readings` has every reading of the guesses, with the present one first.
fn compare_group(
  outline: Outline,
  companies: [PartyId],
  guesses: [HoldingId],
  readings: [List<Move>],
) -> List<Comparison> {
  proved require readings.size > 0 and readings[0].is_empty()
  claim result.size == companies.size
  claim every at, found in result { covers(found.tally, outline, companies[at], readings) }

  filed = outcome.all_in(filed_network(outline), companies)
  present = outcome.all_in(network_after(outline, []), companies)
  var tallies = List.filled_by(companies.size, at => Tally(present[at], filed[at]))
  var verdicts = present.map(one => List.filled(1, one.verdict))
  for number in 1..readings.size {
    invariant tallies.size == companies.size
    invariant every at, tally in tallies {
      covers(tally, outline, companies[at], readings[..number])
    }

    for at, one in outcome.all_in(network_after(outline, readings[number]), companies) {
      invariant tallies.size == companies.size
      invariant every other, tally in tallies {
        covers(
          tally,
          outline,
          companies[other],
          readings[..if other < at { number + 1 } else { number }],
        )
      }

      tallies[at].add(readings[number], one)
      verdicts[at].push(one.verdict)
    }
  }

  numbers = Map.of_pairs(List.filled_by(readings.size, number => (readings[number], number)))
  List.filled_by(companies.size, at => Comparison {
    tally: tallies[at],
    deciding: guesses.filter(guess => decides(guess, numbers, verdicts[at])),
  })
}

// Says that the tally has what's true of the company by the filings alone, and in each reading.
spec fn covers(tally: Tally, outline: Outline, company: PartyId, readings: [List<Move>]) -> Bool {
  (if filed_network(outline) returns filed { tally.filed.is_true_of(filed, company) })
    and tally.seen.size == readings.size
    and every at, reading in tally.seen {
      reading.moves == readings[at]
        and if network_after(outline, reading.moves) returns network {
          reading.outcome.is_true_of(network, company)
        }
    }
}

fn filed_network(outline: Outline) -> Network { Network(Frozen.of(outline.without_guesses())) }

fn network_after(outline: Outline, moves: [Move]) -> Network {
  Network(Frozen.of(outline.after(moves) catch _ { panic("only a guess has other candidates") }))
}

// It's enough to try moving the guess back to its present holder: if two other candidates give
// different answers, one of those differs from the holder's.
fn decides(guess: HoldingId, numbers: Map<List<Move>, Int>, verdicts: [Verdict]) -> Bool {
  numbers.any((moves, number) => {
    at = moves.find_where(move => move.holding == guess) else return false
    verdicts[number] != verdicts[numbers[moves[..at] + moves[at + 1..]]]
  })
}
