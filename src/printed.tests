// Compares what the pages print with the model in model.tests, since that's what gets quoted.
import ./findings { Findings }
import ./helpers { over }
import ./model {
  Row, Standings, Trail, filings, is_circular, parties, people, standings, trails, units, world,
}
import ./page { Line }
import ./percent
import ./profits { Recipient }
import ./register { PartyId }
import ./report
import ./screens { Screen }

fn mark(is_marked: Bool) -> Str {
  if is_marked { " ?" } else { "" }
}

// Returns those who control the company, and aren't controlled by another who does.
fn topmost(found: Standings, company: Int) -> List<Int> {
  everyone = List.filled_by(parties, party => party)
  controllers = everyone.filter(head => found[(head, company)] is :controls)
  controllers.filter(head => {
    head < people or controllers.all(other => found[(other, head)] is not :controls)
  })
}

test "the Control line names the topmost controller, and is marked if a guess matters" (seed: u64) {
  (rows, outline) = world(seed)
  findings = Findings(Frozen.of(outline))
  (current, filed) = (standings(rows), standings(filings(rows)))
  others = model.readings(rows).map(reading => standings(reading))
  everyone = List.filled_by(parties, party => party)
  for company in people..parties {
    line = copy report.page_for(findings, PartyId(company))[0].text
    (tops, filed_tops) = (topmost(current, company), topmost(filed, company))
    unresolved = everyone.filter(head => current[(head, company)] is :unresolved)
    elsewhere = others.flat_map(other => everyone.map(head => other[(head, company)]))
    if everyone.any(head => current[(head, company)] is :controls) {
      expect tops.size == 1
      expect line == "Control: P{tops[0]}{mark(filed_tops != tops)}"
    } else if unresolved.is_empty() {
      expect line == "Control: nobody known{mark(elsewhere.any(one => one is not :no_majority))}"
    } else {
      // Which of a circle's heads is the topmost is open, and so is a circle that a guess can move.
      is_doubted = unresolved.map(head => filed[(head, company)] is not :unresolved)
      needs_mark =
        is_doubted.all(one => one) or elsewhere.has(:controls) or not filed_tops.is_empty()
      allows_mark = needs_mark or is_doubted.has(true) or model.can_move_a_circle(rows)
      expect line == "Control: unresolved{mark(needs_mark)}"
        or line == "Control: unresolved{mark(allows_mark)}"
    }
  }
}

// The part of the Profits line that a chain's amount goes into.
fn label(trail: Trail) -> Text {
  match trail.recipient {
    :person(person) => "P{Int(person)}"
    :unknown(_) => "unknown"
    :circle(_) => "unresolved"
  }
}

fn amount_where(all: [Trail], counts: fn(Trail) -> Bool) -> Int {
  all.filter(trail => counts(trail)).sum(trail => trail.amount)
}

test "the Profits line has each total, marked if it or a part of it needs a guess" (seed: u64) {
  (rows, outline) = world(seed)
  findings = Findings(Frozen.of(outline))
  for company in people..parties {
    current = trails(rows, company, units, false)
    filed = trails(filings(rows), company, units, false)
    expected = Set.of(current.map(trail => label(trail))).map(name => {
      total = amount_where(current, trail => label(trail) == name)
      is_marked = total != amount_where(filed, trail => label(trail) == name)
        or current.any(trail => label(trail) == name and trail.has_guess)
        or Set.of(current.filter(trail => label(trail) == name).map(trail => trail.recipient))
          .any(part => {
            amount_where(current, trail => trail.recipient == part)
              != amount_where(filed, trail => trail.recipient == part)
          })

      "{name} {percent.text(over(total, units))}{mark(is_marked)}"
    })

    line = copy report.page_for(findings, PartyId(company))[1].text
    expect line.starts_with("Profits: ")
    parts = line.trim_prefix("Profits: ").split_text(" · ").map(part => Text(part))
    zeros = model.cut_off(rows, company).map(person => "P{person} 0% ?")
    expect parts.sorted() == (expected + zeros).sorted()

    // People come first, and those who are cut off are the last of them.
    expect parts.map(part => (not part.starts_with("P"), zeros.has(part))).is_sorted()
  }
}

// A conclusion and the lines that support it, in sorted order. Each "[2]" is replaced by the note
// that it leads to, and a line in the color of a guess ends with "?".
data Entry { text: Text, support: List<Text> = [] }

fn section(lines: [Line], heading: Str) -> [Line] {
  start = lines.find_where(line => line.tone is :heading and line.text == heading) else return []
  rest = lines[start + 1..]
  rest[..rest.find_where(line => line.depth == 0) else rest.size]
}

fn with_sources(lines: [Line], line: Line) -> Text {
  var text = line.text
  for source in section(lines, "Sources") {
    note = source.text.cut_text(": ").1 else panic("{source.text} has no note")
    text = text.replace(source.text.cut(' ').0, "[{note}]")
  }

  "{text}{mark(line.tone is :guess)}"
}

fn entries(lines: [Line], heading: Str) -> List<Entry> {
  var found = List<Entry>()
  for line in section(lines, heading) {
    if line.depth == 1 {
      found.push(Entry { text: line.text })
    } else {
      found[found.size - 1].support.push(with_sources(lines, line))
    }
  }

  for edit entry in found { entry.support.sort() }
  found
}

fn twelfths(count: Int) -> Text { percent.text(over(count, 12)) }

fn flags(rows: [Row], row: Row) -> Text {
  guess = if row.is_guess { " (guess)" } else { "" }
  "{guess}{if is_circular(rows, row) { " (circular)" } else { "" }} [Filing {row.number}]"
}

type Measure = profits | votes | both

fn link(rows: [Row], row: Row, measure: Measure) -> Text {
  share = match measure {
    :profits => twelfths(row.profits)
    :votes => twelfths(row.votes)
    :both => shares(row.profits, row.votes)
  }

  " → {share} P{row.company}{flags(rows, row)}"
}

fn holding_lines(rows: [Row], listed: [Row], measure: Measure) -> List<Text> {
  listed.map(row => "P{row.owner}{link(rows, row, measure)}{mark(row.is_guess)}").sorted()
}

// What stands in for too many chains.
fn abridged(rows: [Row], start: Str, chains: [List<Row>], measure: Measure) -> List<Text> {
  used = rows.filter(row => chains.any(chain => chain.has(row)))
  ["Over 20 chains lead from {start} through these holdings:"] + holding_lines(rows, used, measure)
}

// The rows mustn't have a circle.
fn chains_between(rows: [Row], from: Int, to: Int) -> List<List<Row>> {
  if from == to { return [[]] }
  rows
    .filter(row => row.owner == from)
    .flat_map(row => chains_between(rows, row.company, to).map(rest => [row] + rest))
}

fn doubted(text: Str, reason: Str) -> Text { "? {text} This depends on a guess: {reason}." }

// Adds what becomes of a majority without the guesses.
fn qualified(text: Str, rows: [Row], head: Int, company: Int, votes: Int) -> Text {
  (standing, filed) = (standings(rows)[(head, company)], filings(rows))
  counted = filed.filter(row => standing is :unresolved or not is_circular(filed, row))
  left = model.votes_of(counted, head, company)
  match standings(filed)[(head, company)] {
    :no_majority => doubted(text, "without guesses it's {twelfths(left)}")
    :controls if standing is :unresolved =>
      doubted(text, "without guesses, no circle is in the way")
    :unresolved if standing is :controls => doubted(text, "without guesses it's {twelfths(left)}")
    else => if left == votes {
      text
    } else {
      "{text} It doesn't need a guess: without them it's {twelfths(left)}."
    }
  }
}

fn control_entry(rows: [Row], head: Int, company: Int, is_unresolved: Bool) -> Entry {
  counted = rows.filter(row => row.votes > 0 and (is_unresolved or not is_circular(rows, row)))
  bloc = model.bloc_of(counted, head)
  cast = counted.filter(row => bloc.has(row.owner) and row.company != head)
  parts = cast.filter(row => row.company == company).map(row => row.votes)
  var votes = "{twelfths(parts.sum())} of the votes"
  if parts.size > 1 {
    votes.add(" ({parts.map(part => twelfths(part)).join(" + ")})")
  }

  if is_unresolved {
    used = cast.filter(row => model.reaches(cast, row.company, company))
    return Entry {
      text: qualified(
        "Unresolved: P{head} would have {votes} if circular holdings counted.",
        rows,
        head,
        company,
        parts.sum(),
      ),
      support: holding_lines(rows, used, :votes),
    }
  }

  chains = chains_between(cast, head, company)
  support = if chains.size > 20 {
    abridged(rows, "P{head}", chains, :votes)
  } else {
    chains.map(chain => {
      links = chain.map(row => link(rows, row, :votes)).join("")
      "P{head}{links}{mark(chain.any(row => row.is_guess))}"
    })
  }

  text = qualified("P{head} controls it with {votes}.", rows, head, company, parts.sum())
  Entry { text, support: support.sorted() }
}

fn payout_entry(rows: [Row], company: Int, recipient: Recipient) -> Entry {
  all = trails(rows, company, units, false).filter(trail => trail.recipient == recipient)
  total = all.sum(trail => trail.amount)
  share = percent.text_with_estimate(over(total, units))
  party = Int(recipient.party())
  stakes = rows.filter(row => row.company == party)
  circular = stakes.filter(row => recipient is :circle(_) and is_circular(rows, row))
  starts_with_guess = circular.any(row => row.is_guess)

  // `opening` is the twelfths of the first party that each chain begins with.
  (plain, start, opening) = match recipient {
    :person(_) => ("P{party} gets {share}.", "P{party}", 12)
    :unknown(_) => {
      left = 12 - stakes.sum(row => row.profits)
      ("Unknown owners of P{party} get {share}.", "unknown → {twelfths(left)} P{party}", left)
    }
    :circle(_) => {
      held = circular.sum(row => row.profits)
      guess = if starts_with_guess { " (guess)" } else { "" }
      notes = circular.map(row => "[Filing {row.number}]").join("")
      (
        "Unresolved: {share} goes to circular holdings in P{party}.",
        "circular holdings → {twelfths(held)} P{party}{guess} {notes}",
        held,
      )
    }
  }

  filed = model.received(filings(rows), company, recipient)
  text = if total == filed and not all.any(trail => trail.has_guess) {
    plain
  } else {
    doubted(plain, "without guesses it's {percent.text(over(filed, units))}")
  }

  chains = chains_between(
    rows.filter(row => row.profits > 0 and not is_circular(rows, row)),
    party,
    company,
  )
  if chains.size > 20 {
    return Entry { text, support: abridged(rows, start, chains, :profits).sorted() }
  }

  support = chains.map(chain => {
    var line = "{start}", amount = units * opening / 12
    for row in chain {
      line.add(link(rows, row, :profits))
      amount = amount * row.profits / 12
    }

    if line.count("%") > 1 { line.add(" = {percent.text(over(amount, units))}") }
    "{line}{mark(starts_with_guess or chain.any(row => row.is_guess))}"
  })

  Entry { text, support: support.sorted() }
}

test "each majority is printed with its votes, its chains and their sources" (seed: u64) {
  (rows, outline) = world(seed)
  findings = Findings(Frozen.of(outline))
  current = standings(rows)
  for company in people..parties {
    printed = entries(report.page_for(findings, PartyId(company)), "Control")
      .filter(entry => not entry.text.contains("Nobody is known"))
    heads = List
      .filled_by(parties, head => head)
      .filter(head => current[(head, company)] is not :no_majority)
    expect printed.size == heads.size
    for head in heads {
      is_unresolved = current[(head, company)] is :unresolved
      expect printed.has(control_entry(rows, head, company, is_unresolved))
    }
  }
}

test "each share is printed with its chains, their products and their sources" (seed: u64) {
  (rows, outline) = world(seed)
  findings = Findings(Frozen.of(outline))
  for company in people..parties {
    printed = entries(report.page_for(findings, PartyId(company)), "Profits")
      .filter(entry => not entry.text.contains(" get 0%."))
    recipients = Set.of(trails(rows, company, units, false).map(trail => trail.recipient))
    cut_off = model.cut_off(rows, company)
    expect printed.size == recipients.size + cut_off.size
    for recipient in recipients { expect printed.has(payout_entry(rows, company, recipient)) }
    for person in cut_off {
      filed = over(model.received(filings(rows), company, :person(PartyId(person))), units)
      text = doubted("P{person} gets 0%.", "without guesses it's {percent.text(filed)}")
      expect printed.has(Entry { text, support: [] })
    }
  }
}

test "a page lists the shareholders and the remainder, and flags each circle" (seed: u64) {
  (rows, outline) = world(seed)
  findings = Findings(Frozen.of(outline))
  for company in people..parties {
    lines = report.page_for(findings, PartyId(company))
    stakes = rows.filter(row => row.company == company)
    var expected = stakes.map(row => {
      "P{row.owner}: {shares(row.profits, row.votes)}{flags(rows, row)}{mark(row.is_guess)}"
    })

    (profits, votes) = (12 - stakes.sum(row => row.profits), 12 - stakes.sum(row => row.votes))
    if profits + votes > 0 { expected.push("Unknown: {shares(profits, votes)}") }
    expect section(lines, "Shareholders").map(line => with_sources(lines, line)) == expected

    circle = rows.filter(row => {
      model.reaches(rows, company, row.owner) and model.reaches(rows, row.company, company)
    })

    flagged = section(lines, "Circular holdings, which are left unresolved")
    expect flagged.map(line => with_sources(lines, line)).sorted()
      == holding_lines(rows, circle, :both)
  }
}

fn shares(profits: Int, votes: Int) -> Text {
  if profits == votes { twelfths(profits) } else { "{twelfths(profits)} (votes {twelfths(votes)})" }
}

test "a person's page says what the companies' pages say of them" (seed: u64) {
  (_, outline) = world(seed)
  findings = Findings(Frozen.of(outline))
  for company in people..parties {
    lines = report.page_for(findings, PartyId(company))
    all = entries(lines, "Control") + entries(lines, "Profits")
    for person in 0..people {
      expect entries(report.page_for(findings, PartyId(person)), "P{company}")
        == all.filter(entry => {
          entry.text.trim_prefix("? ").trim_prefix("Unresolved: ").starts_with("P{person} ")
        })
    }
  }
}

test "the outline shows each holding and each remainder once, in profits and in votes" (seed: u64) {
  (rows, outline) = world(seed)
  var screen = Screen(outline, (139, 90))
  lines = screen.press("").lines().map(line => Text(line))
  for row in rows {
    shown = lines.filter(line => line.contains(" · Filing {row.number} "))
    expect shown.size == 1
    expect shown[0].contains("─ {shares(row.profits, row.votes)} P{row.company} ")
  }

  for company in people..parties {
    stakes = rows.filter(row => row.company == company)
    (profits, votes) = (12 - stakes.sum(row => row.profits), 12 - stakes.sum(row => row.votes))

    // A row is about the first party that it names.
    remainders = lines
      .filter(line => line.cut('P').1 is some(rest) and rest.starts_with("{company} "))
      .flat_map(line => line.split_text(" · ").map(part => Text(part.trim_suffix("│").trim())))
      .filter(part => part.ends_with(" unknown"))
    expected: List<Text> = if profits + votes > 0 {
      ["{shares(profits, votes)} unknown"]
    } else {
      []
    }

    expect remainders == expected
  }
}
