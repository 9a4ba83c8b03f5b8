// What a company's readings come to: its control answers and its ranges of profits, each with the
// fewest moves that reach it. Readings are added one at a time, since their exact shares could be
// too large to keep.
import ./amount { Amount }
import ./findings { Verdict }
import ./fraction
import ./outcome { Outcome, Payee }
import ./outline { Move }

// `count` readings give this answer.
pub data Answer { count: Int, moves: List<Move> }

pub data End { share: Amount, moves: List<Move> }
pub data Range { least: End, most: End }

pub fn Range.varies(self) -> Bool { @least.share.compare(@most.share) != 0 }

pub type Tally {
  pub readonly readings: Int,
  pub readonly answers: Map<Verdict, Answer>,
  // Has whoever gets something in any reading or by the filings alone.
  pub readonly ranges: Map<Payee, Range>,
  pub readonly filed: Outcome,
}

// Starts with the present reading.
pub fn Tally.new(present: Outcome, filed: Outcome) -> Tally {
  var answers = Map<Verdict, Answer>(), ranges = Map<Payee, Range>()
  answers[present.verdict] = Answer { count: 1, moves: [] }
  for payee in present.shares.keys() + filed.shares.keys() {
    ranges[payee] = only(present.share(payee))
  }

  Tally { readings: 1, answers, ranges, filed }
}

fn only(share: Amount) -> Range {
  end = End { share, moves: [] }
  Range { least: end, most: end }
}

// Adds the reading that the moves lead to.
pub fn Tally.add(edit self, moves: [Move], outcome: Outcome) {
  @readings += 1
  edit answer = @answers.get_or_insert(outcome.verdict, Answer { count: 0, moves })
  answer.count += 1
  if moves.size < answer.moves.size { answer.moves = moves }

  // A newcomer got nothing in the earlier readings, and one of those is the present one.
  zero = Amount(fraction.zero())
  for payee, _ in outcome.shares {
    if not @ranges.has(payee) { @ranges[payee] = only(zero) }
  }

  for payee, edit range in @ranges { range.widen(outcome.shares.get(payee) else zero, moves) }
}

fn Range.widen(edit self, share: Amount, moves: [Move]) {
  if (share.compare(@least.share), moves.size) < (0, @least.moves.size) {
    @least = End { share, moves }
  }

  if (@most.share.compare(share), moves.size) < (0, @most.moves.size) {
    @most = End { share, moves }
  }
}

pub fn Tally.marks_answer(self, verdict: Verdict) -> Bool {
  @answers[verdict].count != @readings or verdict != @filed.verdict
}

pub fn Tally.marks_range(self, payee: Payee) -> Bool {
  range = @ranges[payee]
  range.varies() or range.least.share.compare(@filed.share(payee)) != 0
}
