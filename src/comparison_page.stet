// Comparisons in words, for the screen and the written report.
import unicode
import ./amount { Amount }
import ./comparison { Comparison }
import ./findings { Verdict }
import ./names { StandIn }
import ./outcome { Payee }
import ./outline { Move, Outline }
import ./page { Line, Page, shares_text, verdict_text }
import ./percent
import ./readings { max_readings }
import ./register { PartyId }
import ./tally { Tally }

pub fn page_for(outline: Outline, party: PartyId) -> List<Line> {
  match outline.party(party).kind {
    :company => company_page(outline, party, comparison.compare(outline, [party]))
    :person => person_page(outline, party)
  }
}

// Returns the comparison, or the refusal, of each company that has several readings.
pub fn for_report(outline: Outline) -> Map<PartyId, List<Line>> {
  companies = outline.parties.keys().filter(id => not readings.guesses_for(outline, id).is_empty())
  all = comparison.compare(outline, companies)
  Map.of(companies, company => (company, company_page(outline, company, all)))
}

fn company_page(outline: Outline, company: PartyId, all: Map<PartyId, Comparison>) -> List<Line> {
  var sheet = Page.new()
  found = all.get(company) else {
    add_refusal(edit sheet, outline, company)
    return sheet.finish()
  }

  tally = found.tally
  add_title(edit sheet, outline, company, tally)

  sheet.add_heading("Control")
  for verdict in verdicts_in_order(outline, tally) {
    add_answer(edit sheet, outline, tally, verdict, depth: 1)
  }

  sheet.add("By the filings alone: {verdict_text(outline, tally.filed.verdict)}", depth: 1)

  sheet.add_heading("Guesses that decide control")
  if found.deciding.is_empty() { sheet.add("None", depth: 1) }
  for guess in found.deciding {
    sheet.add(page.source_text(outline, guess), :guess, depth: 1)
  }

  sheet.add_heading("Profits")
  for payee in payees_in_order(outline, tally) {
    add_range(edit sheet, outline, tally, payee, depth: 1)
  }

  sheet.finish()
}

fn person_page(outline: Outline, person: PartyId) -> List<Line> {
  companies = outline.could_be_below(person)
  all = comparison.compare(outline, companies)
  var sheet = Page.new()
  for company in companies {
    if all.get(company) is some(found) {
      add_lines_about(edit sheet, outline, person, company, found.tally)
    } else {
      add_refusal(edit sheet, outline, company)
    }
  }

  if sheet.is_empty() {
    sheet.add("No control and no profits in any reading.", :muted)
  }

  sheet.finish()
}

// Adds a person's lines from one company's comparison, if they have any.
fn add_lines_about(
  edit sheet: Page,
  outline: Outline,
  person: PartyId,
  company: PartyId,
  tally: Tally,
) {
  (verdict, payee) = (Verdict.controller(person), Payee.person(person))
  has_control = tally.answers.has(verdict) or tally.filed.verdict == verdict
  has_profits = tally.ranges.has(payee)
  if not has_control and not has_profits { return }

  add_title(edit sheet, outline, company, tally)
  if has_control {
    sheet.add("Control", depth: 1)
    if tally.answers.has(verdict) {
      add_answer(edit sheet, outline, tally, verdict, depth: 2)
    } else {
      text = "{outline.name(person)} only by the filings alone"
      sheet.add_conclusion(text, is_marked: true, depth: 2)
    }
  }

  if has_profits {
    sheet.add("Profits", depth: 1)
    add_range(edit sheet, outline, tally, payee, depth: 2)
  }
}

fn add_title(edit sheet: Page, outline: Outline, company: PartyId, tally: Tally) {
  noun = if tally.readings == 1 { "reading" } else { "readings" }
  sheet.add_heading("{outline.name(company)}: {tally.readings.with_commas()} {noun}")
}

fn add_refusal(edit sheet: Page, outline: Outline, company: PartyId) {
  reason = "it has over {max_readings.with_commas()} readings"
  sheet.add_heading("{outline.name(company)}: not compared, since {reason}")
  sheet.add("Try confirming a guess, or ruling out a candidate.", depth: 1)
}

fn verdicts_in_order(outline: Outline, tally: Tally) -> List<Verdict> {
  tally.answers.keys().sorted_by(verdict => match verdict {
    :controller(top) => (0, -tally.answers[verdict].count, alphabetical(outline.name(top)))
    :unresolved => (1, 0, "")
    :nobody_known => (2, 0, "")
  })
}

fn payees_in_order(outline: Outline, tally: Tally) -> List<Payee> {
  var people = tally.ranges.keys().filter(payee => payee is :person(_))
  people.sort_by(person => alphabetical(payee_text(outline, person)))
  people.sort_with((a, b) => tally.ranges[a].most.share.compare(tally.ranges[b].most.share) > 0)
  people + [Payee.unknown, Payee.unresolved].filter(total => tally.ranges.has(total))
}

// Returns a key for sorting, which ignores case and accents.
fn alphabetical(name: Str) -> Text {
  var key = ""
  for letter in unicode.nfd(names.key_of(name)).chars {
    if unicode.category(letter) is not :nonspacing_mark { key.push_char(letter) }
  }

  key
}

fn payee_text(outline: Outline, payee: Payee) -> Text {
  match payee {
    :person(person) => outline.name(person)
    :unknown => StandIn.unknown.text
    :unresolved => StandIn.unresolved.text
  }
}

fn figure(share: Amount) -> Text { percent.text(share.reduced()) }

fn add_answer(edit sheet: Page, outline: Outline, tally: Tally, verdict: Verdict, depth: Size) {
  answer = tally.answers[verdict]
  count = "{answer.count.with_commas()} of {tally.readings.with_commas()}"
  (text, is_marked) = ("{verdict_text(outline, verdict)} in {count}", tally.marks_answer(verdict))
  if answer.count == tally.readings { return sheet.add_conclusion(text, is_marked, depth: depth) }

  sheet.add_conclusion(text, is_marked, depth: depth, moves: answer.moves)
  add_moves(edit sheet, outline, "", answer.moves, depth + 1)
}

fn add_range(edit sheet: Page, outline: Outline, tally: Tally, payee: Payee, depth: Size) {
  (range, is_marked) = (tally.ranges[payee], tally.marks_range(payee))
  var text = "{payee_text(outline, payee)} {figure(range.least.share)}"
  if range.varies() { text.add(" to {figure(range.most.share)}") }
  if is_marked {
    text.add(" (by the filings alone {figure(tally.filed.share(payee))})")
  }

  sheet.add_conclusion(text, is_marked, depth: depth)
  if range.varies() {
    add_moves(edit sheet, outline, "least: ", range.least.moves, depth + 1)
    add_moves(edit sheet, outline, "most: ", range.most.moves, depth + 1)
  }
}

fn add_moves(edit sheet: Page, outline: Outline, label: Str, moves: [Move], depth: Size) {
  words = moves.map(move => move_text(outline, move))
  text = if words.is_empty() { "this reading" } else { words.join("; ") }
  sheet.add("{label}{text}", :muted, depth, moves)
}

// Like stakes are told apart by their places in the company's list of shareholders.
fn move_text(outline: Outline, move: Move) -> Text {
  (company, stake) = (outline.party(move.holding.company), outline.stake(move.holding))
  terms = stake.terms
  alike = company.register.stakes.count(other => {
    other.owner == stake.owner
      and other.terms.profits == terms.profits
      and other.terms.votes() == terms.votes()
  })

  var text = "move {shares_text(terms.profits, terms.votes())} {company.name}"
  if alike > 1 { text.add(" (stake {move.holding.position + 1})") }
  "{text} from {outline.name(stake.owner)} to {outline.name(move.owner)}"
}
