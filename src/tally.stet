// What a company's readings come to: its control answers and its ranges of profits, each with the
// fewest moves that reach it. Readings are added one at a time, since their exact shares could be
// too large to keep.
import ./amount { Amount }
import ./findings { Verdict }
import ./fraction
import ./outcome { Outcome, Payee }
import ./outline { Move }
import ./ratio { Ratio }

// `count` readings give this answer.
pub data Answer { count: Int, moves: List<Move> }

pub data End { share: Amount, moves: List<Move> }
pub data Range { least: End, most: End }

pub fn Range.varies(self) -> Bool { @least.share.compare(@most.share) != 0 }

// One reading, by the moves that lead to it.
pub data Reading { moves: List<Move>, outcome: Outcome }

pub type Tally {
  pub readonly readings: Int,
  pub readonly answers: Map<Verdict, Answer>,
  // Has whoever gets something in any reading or by the filings alone.
  pub readonly ranges: Map<Payee, Range>,
  pub readonly filed: Outcome,
  // Each reading that has been added.
  pub readonly seen: ProofOnly<List<Reading>>,
}
  claim @readings == @seen.size and @readings > 0 and @seen[0].moves.is_empty()

  // No reading gives an answer that isn't listed, or a share to someone who isn't.
  claim every reading in @seen { @answers.has(reading.outcome.verdict) }
  claim every reading in @seen {
    every payee, _ in reading.outcome.shares { @ranges.has(payee) }
  }
  claim every payee, _ in @filed.shares { @ranges.has(payee) }

  claim every verdict, answer in @answers { answer.sums_up(verdict, @seen) }
  claim every payee, range in @ranges { range.sums_up(payee, @seen) }

// Says that the count is right, and that the moves are the fewest that give this answer.
spec fn Answer.sums_up(self, verdict: Verdict, seen: [Reading]) -> Bool {
  @count == seen.count(reading => reading.outcome.verdict == verdict)
    and (any reading in seen {
      reading.moves == @moves and reading.outcome.verdict == verdict
    })
    and every reading in seen {
      if reading.outcome.verdict == verdict { @moves.size <= reading.moves.size }
    }
}

// Says that no reading's share is outside the range, and that both ends are reached.
spec fn Range.sums_up(self, payee: Payee, seen: [Reading]) -> Bool {
  opaque

  @least.is_reached(payee, seen) and @most.is_reached(payee, seen) and every reading in seen {
    @least.share.value().is_at_most(reading.outcome.worth(payee))
      and reading.outcome.worth(payee).is_at_most(@most.share.value())
  }
}

// Says that the moves are the fewest that give exactly this share.
spec fn End.is_reached(self, payee: Payee, seen: [Reading]) -> Bool {
  (any reading in seen {
    reading.moves == @moves and reading.outcome.worth(payee) == @share.value()
  })
    and every reading in seen {
      if reading.outcome.worth(payee) == @share.value() { @moves.size <= reading.moves.size }
    }
}

// Starts with the present reading.
pub fn Tally.new(present: Outcome, filed: Outcome) -> Tally {
  claim identical(result.seen, [Reading { moves: [], outcome: present }])
  claim identical(result.filed, filed)

  var answers = Map<Verdict, Answer>(), ranges = Map<Payee, Range>()
  answers[present.verdict] = Answer { count: 1, moves: [] }
  spec seen = [Reading { moves: [], outcome: present }]
  for payee in present.shares.keys() + filed.shares.keys() {
    invariant every done, range in ranges { range.sums_up(done, seen) }

    ranges[payee] = only(present.share(payee))
  }

  Tally { readings: 1, answers, ranges, filed, seen: proof_only(seen) }
}

fn only(share: Amount) -> Range {
  end = End { share, moves: [] }
  Range { least: end, most: end }
}

// Adds the reading that the moves lead to.
pub fn Tally.add(edit self, moves: [Move], outcome: Outcome) {
  claim identical(@seen, old @seen + [Reading { moves, outcome }])
  claim identical(@filed, old @filed)

  @readings += 1
  @seen = proof_only(@seen + [Reading { moves, outcome }])
  edit answer = @answers.get_or_insert(outcome.verdict, Answer { count: 0, moves })
  answer.count += 1
  if moves.size < answer.moves.size { answer.moves = moves }

  // A newcomer got nothing in the earlier readings, and one of those is the present one.
  zero = Amount(fraction.zero())
  for payee, _ in outcome.shares {
    invariant every known, range in @ranges { range.sums_up(known, old @seen) }
    invariant every known, _ in old @ranges { @ranges.has(known) }

    if not @ranges.has(payee) { @ranges[payee] = only(zero) }
  }

  spec before = @ranges
  for payee, edit range in @ranges {
    invariant every known, _ in before { @ranges.has(known) }
    invariant every known, one in @ranges {
      one.sums_up(known, if _rest.has(known) { old @seen } else { @seen })
    }

    spec narrow = range
    range.widen(outcome.shares.get(payee) else zero, moves)
    proof widening(narrow, range, payee, old @seen, Reading { moves, outcome })
  }
}

fn Range.widen(edit self, share: Amount, moves: [Move]) {
  claim @is_widened(old self, share.value(), moves)

  if (share.compare(@least.share), moves.size) < (0, @least.moves.size) {
    @least = End { share, moves }
  }

  if (@most.share.compare(share), moves.size) < (0, @most.moves.size) {
    @most = End { share, moves }
  }
}

spec fn Range.is_widened(self, before: Range, share: Ratio, moves: [Move]) -> Bool {
  @least.follows(before.least, share, moves, before.least.share.value().is_at_most(share))
    and @most.follows(before.most, share, moves, share.is_at_most(before.most.share.value()))
}

// Says that a new share takes over an end just if it's outside, or on the end with fewer moves.
spec fn End.follows(self, before: End, share: Ratio, moves: [Move], is_inside: Bool) -> Bool {
  if not is_inside or (share == before.share.value() and moves.size < before.moves.size) {
    @share.value() == share and @moves == moves
  } else {
    self == before
  }
}

proof fn widening(before: Range, after: Range, payee: Payee, seen: [Reading], next: Reading) {
  require before.sums_up(payee, seen)
  require after.is_widened(before, next.outcome.worth(payee), next.moves)
  claim after.sums_up(payee, seen + [next])

  share = next.outcome.worth(payee)
  (least, most) = (before.least.share.value(), before.most.share.value())

  // An end only moves outward, so the earlier readings stay inside both.
  prove every reading in seen {
    after.least.share.value().is_at_most(reading.outcome.worth(payee))
  }

  prove every reading in seen {
    reading.outcome.worth(payee).is_at_most(after.most.share.value())
  } by {
    ratio.order_is_transitive(reading.outcome.worth(payee), most, share)
  }
}

pub fn Tally.marks_answer(self, verdict: Verdict) -> Bool {
  claim result
    == not (@filed.verdict == verdict
      and every reading in @seen { reading.outcome.verdict == verdict })

  @answers[verdict].count != @readings or verdict != @filed.verdict
}

pub fn Tally.marks_range(self, payee: Payee) -> Bool {
  claim result == not every reading in @seen { reading.outcome.worth(payee) == @filed.worth(payee) }

  range = @ranges[payee]
  prove range.sums_up(payee, @seen)
  prove every reading in @seen {
    if range.least.share.value() == range.most.share.value() {
      reading.outcome.worth(payee) == range.least.share.value()
    }
  } by {
    ratio.order_is_antisymmetric(reading.outcome.worth(payee), range.least.share.value())
  }

  range.varies() or range.least.share.compare(@filed.share(payee)) != 0
}
