// Compares the findings with a slow model, which is written from SPEC.md. The model follows each
// chain separately, in whole numbers, and calls none of the program's code.
import random
import ./findings { Findings }
import ./fraction { Fraction }
import ./helpers { over }
import ./outline { HoldingId, Outline }
import ./percent
import ./profits { Recipient }
import ./register { PartyId, Terms }
import ./report

// Parties 0 and 1 are people, and the rest are companies.
pub const people = 2
pub const parties = 7

// Stakes are in twelfths, so this many units divide evenly along the longest chain.
pub const units = 12 * 12 * 12 * 12 * 12 * 12

pub data Row {
  // Its source note is "Filing" and this number.
  number: Int,
  owner: Int,
  company: Int,
  profits: Int,
  votes: Int,
  is_guess: Bool,
  rivals: List<Int> = [],
}

// Strikes out the guesses.
pub fn filings(rows: [Row]) -> List<Row> { rows.filter(row => not row.is_guess) }

pub fn reaches(rows: [Row], from: Int, to: Int) -> Bool {
  var reached = Set.of([from])
  for _ in 0..parties {
    for row in rows {
      if reached.has(row.owner) { reached.add(row.company) }
    }
  }

  reached.has(to)
}

pub fn is_circular(rows: [Row], row: Row) -> Bool { reaches(rows, row.company, row.owner) }

// `chain` runs down from the recipient, and leaves out a circular holding that it starts with.
pub data Trail { recipient: Recipient, amount: Int, has_guess: Bool, chain: List<Row> }

// Follows an amount up every chain from this party.
pub fn trails(
  rows: [Row],
  party: Int,
  amount: Int,
  has_guess: Bool,
  chain: [Row] = [],
) -> List<Trail> {
  if amount == 0 { return [] }
  if party < people {
    return [Trail { recipient: :person(PartyId(party)), amount, has_guess, chain }]
  }

  var found = List<Trail>(), left = amount
  for row in rows.filter(candidate => candidate.company == party and candidate.profits > 0) {
    part = amount * row.profits / 12
    left -= part
    if is_circular(rows, row) {
      found.push(Trail {
        recipient: :circle(PartyId(party)),
        amount: part,
        has_guess: has_guess or row.is_guess,
        chain,
      })
    } else {
      found.append(trails(rows, row.owner, part, has_guess or row.is_guess, [row] + chain))
    }
  }

  if left > 0 {
    found.push(Trail { recipient: :unknown(PartyId(party)), amount: left, has_guess, chain })
  }

  found
}

pub fn received(rows: [Row], company: Int, recipient: Recipient) -> Int {
  trails(rows, company, units, false)
    .filter(trail => trail.recipient == recipient)
    .sum(trail => trail.amount)
}

// Returns the people who get something with the guesses struck out, and nothing with them.
pub fn cut_off(rows: [Row], company: Int) -> List<Int> {
  filed = filings(rows)
  List.filled_by(people, person => person).filter(person => {
    recipient: Recipient = :person(PartyId(person))
    received(filed, company, recipient) > 0 and received(rows, company, recipient) == 0
  })
}

// Returns the head and the companies that it controls, if all of these rows count.
pub fn bloc_of(rows: [Row], head: Int) -> Set<Int> {
  var bloc = Set.of([head])
  loop {
    size = bloc.size
    for company in people..parties {
      if votes_from(rows, bloc, company) > 6 { bloc.add(company) }
    }

    if bloc.size == size { return bloc }
  }
}

fn votes_from(rows: [Row], bloc: Set<Int>, company: Int) -> Int {
  rows.sum(row => if row.company == company and bloc.has(row.owner) { row.votes } else { 0 })
}

// Returns the twelfths of a company's votes that the head has, with the companies that it controls.
pub fn votes_of(rows: [Row], head: Int, company: Int) -> Int {
  votes_from(rows, bloc_of(rows, head), company)
}

pub type Standing = controls | unresolved | no_majority

// Has an entry for each head and company.
pub type Standings = Map<(Int, Int), Standing>

pub fn standings(rows: [Row]) -> Standings {
  straight = rows.filter(row => not is_circular(rows, row))
  var found = Map<(Int, Int), Standing>()
  for head in 0..parties {
    (resolved, with_circles) = (bloc_of(straight, head), bloc_of(rows, head))
    for company in people..parties {
      found[(head, company)] = if head == company {
        :no_majority
      } else if resolved.has(company) {
        :controls
      } else if with_circles.has(company) {
        :unresolved
      } else {
        :no_majority
      }
    }
  }

  found
}

// Returns every way of giving each guess to one of its candidates.
pub fn readings(rows: [Row]) -> List<List<Row>> {
  last = rows.last() else return [[]]
  readings(rows[..rows.size - 1]).flat_map(earlier => {
    ([last.owner] + last.rivals).map(owner => earlier + [Row { ..last, owner }])
  })
}

pub fn can_move_a_circle(rows: [Row]) -> Bool {
  readings(rows).any(reading => {
    reading.any(row => not row.rivals.is_empty() and is_circular(reading, row))
  })
}

// Half of the rows whose votes equal their profits leave them blank.
pub fn Row.terms(self) -> Terms {
  Terms {
    profits: over(@profits, 12),
    entered_votes: if @votes == @profits and @number % 2 == 0 { none } else { over(@votes, 12) },
    source: "Filing {@number}",
    is_guess: @is_guess,
  }
}

// Tries some holdings on both sides. Most of them point down the list of parties, since a world
// that's one large circle has nothing to conclude.
pub fn world(seed: u64) -> (List<Row>, Outline) {
  var rng = random.new(seed), rows = List<Row>(), outline = Outline.new()
  for party in 0..parties {
    expect outline.add_party("P{party}", if party < people { :person } else { :company })
      == PartyId(party)
  }

  // In some worlds each company is held in small pieces by those just before it, for many chains.
  is_splintered = rng.below(5) == 0
  for number in 0..if is_splintered { 30 } else { rng.below(25) } {
    company = people + rng.below(parties - people)
    var owner = if rng.below(6) == 0 { rng.below(parties) } else { rng.below(company) }
    if is_splintered and rng.below(8) > 0 { owner = company - 1 }

    most = if is_splintered { 4 } else { 9 }
    profits = rng.below(most + 1)
    votes = if profits == 0 or rng.below(3) == 0 {
      rng.below(most) + Int(profits == 0)
    } else {
      profits
    }

    row = Row { number, owner, company, profits, votes, is_guess: rng.below(4) == 0 }

    others = rows.filter(other => other.company == company)
    fits = others.sum(other => other.profits) + profits <= 12
      and others.sum(other => other.votes) + votes <= 12

    var was_added = true
    _ = outline.add_holding(PartyId(owner), "P{company}", row.terms()) catch _ { was_added = false }
    expect was_added == fits
    if fits { rows.push(row) }
  }

  // Up to four other candidates in all, since the model tries every reading.
  for _ in 0..rng.below(5) {
    at = rng.choice(List.filled_by(rows.size, at => at).filter(at => rows[at].is_guess)) else break
    edit row = rows[at]
    rival = if rng.below(4) == 0 { rng.below(parties) } else { rng.below(row.company) }
    if rival == row.owner or row.rivals.has(rival) { continue }
    row.rivals = [rival] + row.rivals
  }

  for at, row in rows {
    if row.rivals.is_empty() { continue }
    position = rows[..at].count(other => other.company == row.company)
    holding = HoldingId { company: PartyId(row.company), position }
    for owner in row.rivals + [row.owner] { outline.move_holding(holding, PartyId(owner)) }
  }

  (rows, outline)
}

test "profits and their marks agree with the model" (seed: u64) {
  (rows, outline) = world(seed)
  findings = Findings(Frozen.of(outline))
  divisions = profits.divide_all(findings.network)
  filed = filings(rows)
  for company in people..parties {
    payouts = findings.by_company[PartyId(company)].payouts
    expect fraction.sum(payouts.map(payout => payout.share)) == fraction.whole()

    all = trails(rows, company, units, false)
    for payout in payouts {
      amount = received(rows, company, payout.recipient)
      filed_amount = received(filed, company, payout.recipient)
      has_guess = all.any(trail => trail.recipient == payout.recipient and trail.has_guess)
      expect amount > 0 and payout.share == over(amount, units)
      expect payout.share_without_guesses == over(filed_amount, units)
      expect payout.depends_on_guess == (has_guess or amount != filed_amount)

      // A guess nearly always changes the amount too, which would hide a slip in finding it.
      expect divisions[PartyId(company)][payout.recipient].has_guess == has_guess
    }
  }
}

test "control and its marks agree with the model" (seed: u64) {
  (rows, outline) = world(seed)
  findings = Findings(Frozen.of(outline))
  (current, filed) = (standings(rows), standings(filings(rows)))
  for company in people..parties {
    controls = findings.by_company[PartyId(company)].controls
    for head in 0..parties {
      expected = current[(head, company)]
      found = controls.first_where(control => control.head == PartyId(head)) else {
        expect expected is :no_majority
        continue
      }

      expect expected == if found.counting is :with_circles { :unresolved } else { :controls }
      expect found.depends_on_guess == (filed[(head, company)] != expected)
      counted = rows.filter(row => found.counting is :with_circles or not is_circular(rows, row))
      expect fraction.sum(found.votes) == over(votes_of(counted, head, company), 12)
    }

    // Two rivals never both control a company: the first one named controls any other.
    heads = controls
      .filter(control => control.counting is :without_circles)
      .map(control => Int(control.head))
    for at in 1..max(heads.size, 1) { expect current[(heads[0], heads[at])] is :controls }
  }
}

test "what's said of other readings agrees with trying each of them" (seed: u64) {
  (rows, outline) = world(seed)
  findings = Findings(Frozen.of(outline))
  (current, others) = (standings(rows), readings(rows).map(reading => standings(reading)))
  for company in people..parties {
    now = List.filled_by(parties, head => current[(head, company)])
    contenders = findings.by_company[PartyId(company)].contenders
    if now.has(:controls) {
      expect contenders.is_empty()
      continue
    }

    for head in 0..parties {
      outcomes = others.map(other => other[(head, company)])
      found = contenders.first_where(one => one.head == PartyId(head)) else {
        expect not outcomes.has(:controls)
        expect now.has(:unresolved) or not outcomes.has(:unresolved)
        continue
      }

      expect outcomes.any(outcome => outcome is not :no_majority)
      match found.prospect {
        :majority => expect outcomes.has(:controls)
        :unless_circular => expect can_move_a_circle(rows)
        :only_if_circular => expect not outcomes.has(:controls) and not now.has(:unresolved)
      }
    }
  }
}

// Reads some of an outline's holdings back as rows.
fn rows_of(outline: Outline, holdings: [HoldingId]) -> List<Row> {
  holdings.map(holding => {
    stake = outline.stake(holding)
    Row {
      number: stake.terms.source.trim_prefix("Filing ").to_int() else panic("each is numbered"),
      owner: Int(stake.owner),
      company: Int(holding.company),
      profits: twelfths(stake.terms.profits),
      votes: twelfths(stake.terms.votes()),
      is_guess: stake.terms.is_guess,
    }
  })
}

fn twelfths(share: Fraction) -> Int {
  choices = List.filled_by(13, count => over(count, 12))
  choices.find(share) else panic("every stake is in twelfths")
}

test "the holdings given in support of a conclusion are enough to reach it" (seed: u64) {
  (rows, outline) = world(seed)
  findings = Findings(Frozen.of(outline))
  for company in people..parties {
    id = PartyId(company)
    for found in findings.by_company[id].controls {
      support = rows_of(outline, findings.support_for_control(id, found))
      expect over(votes_of(support, Int(found.head), company), 12) == fraction.sum(found.votes)
      expect found.counting is :with_circles or not support.any(row => is_circular(rows, row))
    }

    for payout in findings.by_company[id].payouts {
      :person(person) = payout.recipient else continue
      support = rows_of(outline, findings.support_for_payout(id, payout))
      expect over(received(support, company, :person(person)), units) == payout.share
    }
  }
}

// Reads the figure of a chain such as "P0 → 50% P2 [1] → 50% P3 [2] = 25%" or "P0 → 50% P2 [1]".
fn printed_share(chain: Str) -> Fraction {
  figure = chain.cut_text(" = ").1 else chain.cut_text(" → ").1 else panic("{chain} has no figure")
  percent.parse("{figure.cut('%').0}%") else panic("can't read {figure}")
}

test "a page marks the right conclusions, and the chains that it prints add up" (seed: u64) {
  (_, outline) = world(seed)
  findings = Findings(Frozen.of(outline))
  for company, found in findings.by_company {
    var marks = List<Bool>(), chains = List<List<Text>>()
    lines = report.page_for(findings, company)
    end = lines.find_where(line => line.text == "Shareholders") else panic("every page has them")
    for line in lines[..end] {
      if line.depth == 1 {
        marks.push(line.text.starts_with("? "))
        chains.push([])
      }

      if line.depth == 2 { chains[chains.size - 1].push(line.text) }
    }

    first_payout =
      found.controls.size + Int(found.controls.is_empty() or not found.contenders.is_empty())
    expect marks.size == first_payout + found.payouts.size + found.displaced.size
    for at, control in found.controls { expect marks[at] == control.depends_on_guess }
    for at, payout in found.payouts {
      expect marks[first_payout + at] == payout.depends_on_guess
      printed = chains[first_payout + at]
      if printed[0].starts_with("Over 20 chains") { continue }
      expect fraction.sum(printed.map(chain => printed_share(chain))) == payout.share
    }
  }
}
