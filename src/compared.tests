// Checks comparisons against the model in model.tests, which is given every reading of the whole
// outline.
import random
import ./comparison
import ./findings { Verdict }
import ./helpers { over }
import ./model { Row, filings, parties, people, standings, trails, units }
import ./outcome { Payee }
import ./outline { HoldingId, Move, Outline }
import ./register { PartyId }

// The model's worlds have few candidates, so this gives out up to three more.
fn world(seed: u64) -> (List<Row>, Outline) {
  var (rows, outline) = model.world(seed)
  var rng = random.new(seed)
  for _ in 0..3 {
    at = rng.choice(List.filled_by(rows.size, at => at).filter(at => rows[at].is_guess)) else break
    rival = if rng.below(3) == 0 { rng.below(parties) } else { rng.below(people) }
    if rival == rows[at].owner or rows[at].rivals.has(rival) { continue }
    rows[at].rivals.push(rival)
    for owner in [rival, rows[at].owner] {
      outline.move_holding(holding_of(rows, at), PartyId(owner))
    }
  }

  (rows, outline)
}

fn holding_of(rows: [Row], at: Size) -> HoldingId {
  company = rows[at].company
  HoldingId { company: PartyId(company), position: rows[..at].count(row => row.company == company) }
}

// Returns the readings that vary only the guesses that are in the company or could be above it.
fn readings_of(rows: [Row], company: Int) -> List<List<Row>> {
  possible = rows.flat_map(row => ([row.owner] + row.rivals).map(owner => Row { ..row, owner }))
  model.readings(rows.map(row => {
    if model.reaches(possible, row.company, company) { row } else { Row { ..row, rivals: [] } }
  }))
}

fn verdict_in(reading: [Row], company: Int) -> Verdict {
  found = standings(reading)
  everyone = List.filled_by(parties, party => party)
  controllers = everyone.filter(head => found[(head, company)] is :controls)
  for head in controllers {
    if head < people or controllers.all(other => found[(other, head)] is not :controls) {
      return :controller(PartyId(head))
    }
  }

  if everyone.any(head => found[(head, company)] is :unresolved) {
    :unresolved
  } else {
    :nobody_known
  }
}

fn amount_in(reading: [Row], company: Int, payee: Payee) -> Int {
  trails(reading, company, units, false).sum(trail => match (trail.recipient, payee) {
    (:person(one), :person(other)) if one == other => trail.amount
    (:unknown(_), :unknown) | (:circle(_), :unresolved) => trail.amount
    else => 0
  })
}

// Returns the rows that have different owners in two readings.
fn differences(one: [Row], other: [Row]) -> List<Int> {
  List.filled_by(one.size, at => at).filter(at => one[at].owner != other[at].owner)
}

// Checks that the moves lead to one of these readings, and that none of them is nearer.
fn check_moves(rows: [Row], moves: [Move], goals: [List<Row>]) {
  owners = List.filled_by(rows.size, at => {
    Int(
      moves.first_where(move => move.holding == holding_of(rows, at))?.owner
        else PartyId(rows[at].owner)
    )
  })

  expect goals.any(goal => goal.map(row => row.owner) == owners)
  expect moves.size == goals.map(goal => differences(rows, goal).size).min()
}

const companies: List<PartyId> = [2, 3, 4, 5, 6]

test "control answers, their marks and moves, and the deciding guesses agree with the model" (
  seed: u64,
) {
  (rows, outline) = world(seed)
  found = comparison.compare(outline, companies)
  for id in companies {
    (company, tally) = (Int(id), found[id].tally)
    all = readings_of(rows, company)
    verdicts = all.map(reading => verdict_in(reading, company))
    filed = verdict_in(filings(rows), company)
    expect tally.readings == all.size and tally.filed.verdict == filed
    expect Set.of(tally.answers.keys()) == Set.of(verdicts)
    for verdict, answer in tally.answers {
      goals = List.filled_by(all.size, at => at).filter(at => verdicts[at] == verdict)
      expect answer.count == goals.size
      expect tally.marks_answer(verdict) == (verdicts + [filed]).any(other => other != verdict)
      check_moves(rows, answer.moves, goals.map(at => all[at]))
    }

    var deciding = Set<HoldingId>()
    for one in 0..all.size {
      for other in 0..one {
        if verdicts[one] != verdicts[other] and differences(all[one], all[other]) is [at] {
          deciding.add(holding_of(rows, at))
        }
      }
    }

    expect Set.of(found[id].deciding) == deciding and found[id].deciding.size == deciding.size
  }
}

test "ranges of profits, their marks and their moves agree with the model" (seed: u64) {
  (rows, outline) = world(seed)
  found = comparison.compare(outline, companies)
  payees: List<Payee> = [:person(0), :person(1), :unknown, :unresolved]
  for id in companies {
    (company, tally) = (Int(id), found[id].tally)
    all = readings_of(rows, company)
    for payee in payees {
      amounts = all.map(reading => amount_in(reading, company, payee))
      filed = amount_in(filings(rows), company, payee)
      expect tally.ranges.has(payee) == (amounts + [filed]).any(amount => amount > 0)
      range = tally.ranges.get(payee) else continue
      expect tally.filed.share(payee).reduced() == over(filed, units)
      expect tally.marks_range(payee) == amounts.any(amount => amount != filed)
      sorted = amounts.sorted()
      for (end, amount) in [(range.least, sorted[0]), (range.most, sorted[sorted.size - 1])] {
        expect end.share.reduced() == over(amount, units)
        goals = List.filled_by(all.size, at => at).filter(at => amounts[at] == amount)
        check_moves(rows, end.moves, goals.map(at => all[at]))
      }
    }
  }
}
