// Comparisons in words, for the screen and the written report.
import unicode
import ./amount { Amount }
import ./comparison { Comparison }
import ./findings { Verdict }
import ./names { StandIn }
import ./outcome { Payee }
import ./outline { Move, Outline }
import ./page { Line, shares_text, verdict_text }
import ./percent
import ./readings { max_readings }
import ./register { PartyId }
import ./tally { Tally }

pub fn page_for(outline: Outline, party: PartyId) -> List<Line> {
  match outline.party(party).kind {
    :company => company_page(outline, party, comparison.compare(outline, [party]))
    :person => person_page(outline, party)
  }
}

// Returns the comparison, or the refusal, of each company that has several readings.
pub fn for_report(outline: Outline) -> Map<PartyId, List<Line>> {
  companies = outline.parties.keys().filter(id => not readings.guesses_for(outline, id).is_empty())
  all = comparison.compare(outline, companies)
  Map.of(companies, company => (company, company_page(outline, company, all)))
}

fn company_page(outline: Outline, company: PartyId, all: Map<PartyId, Comparison>) -> List<Line> {
  found = all.get(company) else return refusal(outline, company)
  tally = found.tally
  var lines: List<Line> = [title(outline, company, tally)]

  lines.append(heading("Control"))
  for verdict in verdicts_in_order(outline, tally) {
    lines.append(answer_lines(outline, tally, verdict))
  }

  filed = verdict_text(outline, tally.filed.verdict)
  lines.push(Line { text: "By the filings alone: {filed}", depth: 1 })

  lines.append(heading("Guesses that decide control"))
  if found.deciding.is_empty() { lines.push(Line { text: "None", depth: 1 }) }
  for guess in found.deciding {
    lines.push(Line { text: page.source_text(outline, guess), tone: :guess, depth: 1 })
  }

  lines.append(heading("Profits"))
  for payee in payees_in_order(outline, tally) { lines.append(range_lines(outline, tally, payee)) }
  lines
}

fn person_page(outline: Outline, person: PartyId) -> List<Line> {
  companies = outline.could_be_below(person)
  all = comparison.compare(outline, companies)
  parts = companies.filter_map(company => {
    found = all.get(company) else return refusal(outline, company)
    theirs = lines_about(outline, found.tally, person)
    if theirs.is_empty() { none } else { [title(outline, company, found.tally)] + theirs }
  })

  if parts.is_empty() {
    return [Line { text: "No control and no profits in any reading.", tone: :muted }]
  }

  parts.join([Line { text: "" }])
}

// Returns a person's lines from one company's comparison.
fn lines_about(outline: Outline, tally: Tally, person: PartyId) -> List<Line> {
  var control = List<Line>(), profits = List<Line>()
  if tally.answers.has(:controller(person)) {
    control = answer_lines(outline, tally, :controller(person))
  } else if tally.filed.verdict == :controller(person) {
    control = [conclusion("{outline.name(person)} only by the filings alone", is_marked: true)]
  }

  if tally.ranges.has(:person(person)) { profits = range_lines(outline, tally, :person(person)) }
  nested("Control", control) + nested("Profits", profits)
}

fn nested(label: Str, lines: [Line]) -> List<Line> {
  if lines.is_empty() { return [] }
  [Line { text: label, depth: 1 }] + lines.map(line => Line { ..line, depth: line.depth + 1 })
}

fn title(outline: Outline, company: PartyId, tally: Tally) -> Line {
  noun = if tally.readings == 1 { "reading" } else { "readings" }
  Line { text: "{outline.name(company)}: {tally.readings.with_commas()} {noun}", tone: :heading }
}

fn refusal(outline: Outline, company: PartyId) -> List<Line> {
  reason = "it has over {max_readings.with_commas()} readings"
  [
    Line { text: "{outline.name(company)}: not compared, since {reason}", tone: :heading },
    Line { text: "Try confirming a guess, or ruling out a candidate.", depth: 1 },
  ]
}

fn heading(text: Str) -> List<Line> { [Line { text: "" }, Line { text, tone: :heading }] }

fn verdicts_in_order(outline: Outline, tally: Tally) -> List<Verdict> {
  tally.answers.keys().sorted_by(verdict => match verdict {
    :controller(top) => (0, -tally.answers[verdict].count, alphabetical(outline.name(top)))
    :unresolved => (1, 0, "")
    :nobody_known => (2, 0, "")
  })
}

fn payees_in_order(outline: Outline, tally: Tally) -> List<Payee> {
  var people = tally.ranges.keys().filter(payee => payee is :person(_))
  people.sort_by(person => alphabetical(payee_text(outline, person)))
  people.sort_with((a, b) => tally.ranges[a].most.share.compare(tally.ranges[b].most.share) > 0)
  people + [Payee.unknown, Payee.unresolved].filter(total => tally.ranges.has(total))
}

// Returns a key for sorting, which ignores case and accents.
fn alphabetical(name: Str) -> Text {
  var key = ""
  for letter in unicode.nfd(names.key_of(name)).chars {
    if unicode.category(letter) is not :nonspacing_mark { key.push_char(letter) }
  }

  key
}

fn payee_text(outline: Outline, payee: Payee) -> Text {
  match payee {
    :person(person) => outline.name(person)
    :unknown => StandIn.unknown.text
    :unresolved => StandIn.unresolved.text
  }
}

fn figure(share: Amount) -> Text { percent.text(share.reduced()) }

fn conclusion(text: Str, is_marked: Bool) -> Line {
  if is_marked {
    Line { text: "? {text}", tone: :guess, depth: 1 }
  } else {
    Line { text, depth: 1 }
  }
}

fn answer_lines(outline: Outline, tally: Tally, verdict: Verdict) -> List<Line> {
  answer = tally.answers[verdict]
  count = "{answer.count.with_commas()} of {tally.readings.with_commas()}"
  line = conclusion("{verdict_text(outline, verdict)} in {count}", tally.marks_answer(verdict))
  if answer.count == tally.readings { return [line] }
  [Line { ..line, moves: answer.moves }, route(outline, "", answer.moves)]
}

fn range_lines(outline: Outline, tally: Tally, payee: Payee) -> List<Line> {
  (range, is_marked) = (tally.ranges[payee], tally.marks_range(payee))
  var text = "{payee_text(outline, payee)} {figure(range.least.share)}"
  if range.varies() { text.add(" to {figure(range.most.share)}") }
  if is_marked {
    text.add(" (by the filings alone {figure(tally.filed.share(payee))})")
  }

  line = conclusion(text, is_marked)
  if not range.varies() { return [line] }
  [line, route(outline, "least: ", range.least.moves), route(outline, "most: ", range.most.moves)]
}

fn route(outline: Outline, label: Str, moves: [Move]) -> Line {
  words = moves.map(move => move_text(outline, move))
  text = if words.is_empty() { "this reading" } else { words.join("; ") }
  Line { text: "{label}{text}", tone: :muted, depth: 2, moves }
}

// Like stakes are told apart by their places in the company's list of shareholders.
fn move_text(outline: Outline, move: Move) -> Text {
  (company, stake) = (outline.party(move.holding.company), outline.stake(move.holding))
  terms = stake.terms
  alike = company.register.stakes.count(other => {
    other.owner == stake.owner
      and other.terms.profits == terms.profits
      and other.terms.votes() == terms.votes()
  })

  var text = "move {shares_text(terms.profits, terms.votes())} {company.name}"
  if alike > 1 { text.add(" (stake {move.holding.position + 1})") }
  "{text} from {outline.name(stake.owner)} to {outline.name(move.owner)}"
}
