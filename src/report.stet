// The conclusions in words: a page for each company or person, and the report that has them all.
import ./contenders { Prospect }
import ./findings { Conclusions, Control, Findings, Headline, Payout }
import ./fraction
import ./majorities { Counting }
import ./names { StandIn, is_invisible }
import ./network { Network }
import ./outline { Outline }
import ./page { Line, Page, Start, Tone, shares_text }
import ./percent
import ./register { PartyId }

pub fn page_for(findings: Findings, party: PartyId) -> List<Line> {
  match findings.network.outline.party(party).kind {
    :company => company_page(findings, party)
    :person => person_page(findings, party)
  }
}

// Passes the report to `add`, a piece at a time. A company's comparison follows its page.
pub fn write<E>(findings: Findings, comparisons: Map<PartyId, List<Line>>, add: fn([u8]) fails E) {
  add("""
    WHO CONTROLS EACH COMPANY, AND WHO GETS ITS PROFITS

    "A → 60% B [1]" means that A holds 60% of B, according to source 1 on that page.
    Under Control the percentages are of the votes. Under Profits they're of the profits.
    A conclusion that's marked with ? depends on a guess.

    """)

  for company, _ in findings.by_company {
    name = printable(findings.network.outline.name(company))
    var text = "\n\n{name}\n{"=".repeat(name.char_count())}\n{page.plain_text(company_page(findings, company))}"
    if comparisons.get(company) is some(lines) { text.add("\n{page.plain_text(lines)}") }
    for line in text.lines() { add("{printable(line)}\n") }
  }
}

// As on the screen, a direction mark is left out, and a control character becomes a question mark.
fn printable(line: Str) -> Text {
  var text = ""
  for char in line.chars {
    if not char.is_unsafe_to_print() {
      text.push_char(char)
    } else if not is_invisible(char) {
      text.push('?')
    }
  }

  text
}

fn company_page(findings: Findings, company: PartyId) -> List<Line> {
  network = findings.network
  found = findings.by_company[company]
  var sheet = Page.new()
  sheet.add("Control: {control_summary(network.outline.value, found.headline)}")
  sheet.add("Profits: {profits_summary(network.outline.value, found)}")

  sheet.add_heading("Control")
  for control in found.controls { add_control(edit sheet, findings, company, control) }
  if found.controls.is_empty() or not found.contenders.is_empty() {
    add_no_majority(edit sheet, network.outline.value, found)
  }

  sheet.add_heading("Profits")
  for payout in found.payouts + found.displaced {
    add_payout(edit sheet, findings, company, payout)
  }

  add_shareholders(edit sheet, network, company)
  circle = network.circle_through(company)
  if not circle.is_empty() {
    sheet.add_heading("Circular holdings, which are left unresolved")
    sheet.add_holdings(network, circle, :both, 1)
  }

  sheet.add_sources(network)
  sheet.finish()
}

fn person_page(findings: Findings, person: PartyId) -> List<Line> {
  var sheet = Page.new()
  for company, found in findings.by_company {
    control = found.controls.first_where(one => one.head == person)
    payout = found.payouts.first_where(one => one.recipient == :person(person))
      else found.displaced.first_where(one => one.recipient == :person(person))
    if control is none and payout is none { continue }

    sheet.add_heading(findings.network.outline.name(company))
    if control is some(majority) { add_control(edit sheet, findings, company, majority) }
    if payout is some(portion) { add_payout(edit sheet, findings, company, portion) }
  }

  if sheet.is_empty() {
    sheet.add("No control and no profits in this reading.", :muted)
  }

  sheet.add_sources(findings.network)
  sheet.finish()
}

// Says which companies have a different leading majority than before, if any.
pub fn changes_of_control(before: Findings, after: Findings) -> Text {
  changes = after.by_company.filter_map((company, found) => {
    earlier = try before.by_company.get(company)
    if leading_majority(earlier) == leading_majority(found) { return none }
    outline = after.network.outline.value
    "{outline.name(company)}: {control_summary(outline, found.headline)}"
  })

  if changes.is_empty() { return "" }
  "Control changes in {changes.size.with_noun("company", "companies")}. {changes.join(" · ")}"
}

// This tells more apart than a Verdict, which names nobody while control is unresolved. A reporter
// is also told when someone else would now have a company if circular holdings counted.
fn leading_majority(found: Conclusions) -> (PartyId, Counting)? {
  found.controls.first().map(first => (first.head, first.counting))
}

fn control_summary(outline: Outline, headline: Headline) -> Text {
  marked(page.verdict_text(outline, headline.verdict), headline.depends_on_guess)
}

fn profits_summary(outline: Outline, found: Conclusions) -> Text {
  listed = found.payouts + found.displaced
  var parts = listed.filter_map(payout => {
    :person(person) = payout.recipient else return none
    total_for(outline.name(person), [payout])
  })

  unknown = listed.filter(payout => payout.recipient is :unknown(_))
  unresolved = listed.filter(payout => payout.recipient is :circle(_))
  if not unknown.is_empty() { parts.push(total_for(StandIn.unknown.text, unknown)) }
  if not unresolved.is_empty() { parts.push(total_for(StandIn.unresolved.text, unresolved)) }
  parts.join(" · ")
}

fn total_for(name: Str, payouts: [Payout]) -> Text {
  total = fraction.sum(payouts.map(payout => payout.share))
  marked("{name} {percent.text(total)}", payouts.any(payout => payout.depends_on_guess))
}

fn marked(text: Str, depends_on_guess: Bool) -> Text {
  if depends_on_guess { "{text} ?" } else { text }
}

// `reason` is how it depends on a guess, if it does.
fn add_explained(edit sheet: Page, text: Str, tone: Tone, reason: Text?) {
  how = reason else return sheet.add_conclusion(text, is_marked: false, tone: tone)
  sheet.add_conclusion("{text} This depends on a guess: {how}.", is_marked: true)
}

table outlook(prospect: Prospect) -> Str {
  :majority         => "would have"
  :unless_circular  => "would have unless a circle is in the way"
  :only_if_circular => "would have if circular holdings counted"
}

fn add_no_majority(edit sheet: Page, outline: Outline, found: Conclusions) {
  clauses = Prospect.all.filter_map(prospect => {
    names = found.contenders
      .filter(one => one.prospect == prospect)
      .map(one => Text(outline.name(one.head)))
    if names.is_empty() { none } else { "{names.join(" or ")} {outlook(prospect)}" }
  })

  reason: Text? = if clauses.is_empty() { none } else { "in another reading, {clauses.join("; ")}" }
  apart = if found.controls.is_empty() { "" } else { " without circular holdings" }
  add_explained(edit sheet, "Nobody is known to have over half the votes{apart}.", :plain, reason)
}

fn add_control(edit sheet: Page, findings: Findings, company: PartyId, control: Control) {
  network = findings.network
  name = network.outline.name(control.head)
  total = fraction.sum(control.votes)
  var votes = "{percent.text(total)} of the votes"
  if control.votes.size > 1 {
    votes.add(" ({control.votes.map(part => percent.text(part)).join(" + ")})")
  }

  reason: Text? = if not control.depends_on_guess {
    none
  } else if fraction.is_majority([control.votes_without_guesses]) {
    "without guesses, no circle is in the way"
  } else {
    "without guesses it's {percent.text(control.votes_without_guesses)}"
  }

  // A majority that stands without the guesses may still be swelled by them.
  var aside = ""
  if not control.depends_on_guess and total != control.votes_without_guesses {
    aside =
      " It doesn't need a guess: without them it's {percent.text(control.votes_without_guesses)}."
  }

  support = findings.support_for_control(company, control)
  if control.counting is :with_circles {
    text = "Unresolved: {name} would have {votes} if circular holdings counted.{aside}"
    add_explained(edit sheet, text, :circular, reason)
    sheet.add_holdings(network, support, :votes, 2)
  } else {
    add_explained(edit sheet, "{name} controls it with {votes}.{aside}", :plain, reason)
    sheet.add_chains(network, Start { party: control.head, text: name }, company, support, :votes)
  }
}

fn add_payout(edit sheet: Page, findings: Findings, company: PartyId, payout: Payout) {
  network = findings.network
  name = network.outline.name(payout.recipient.party())
  share = percent.text_with_estimate(payout.share)
  (text, tone): (Text, Tone) = match payout.recipient {
    :person(_) => ("{name} gets {share}.", :plain)
    :unknown(_) => ("Unknown owners of {name} get {share}.", :plain)
    :circle(_) => ("Unresolved: {share} goes to circular holdings in {name}.", :circular)
  }

  without = "without guesses it's {percent.text(payout.share_without_guesses)}"
  add_explained(edit sheet, text, tone, if payout.depends_on_guess { without } else { none })
  if payout.share.is_zero() { return }

  start = start_of(edit sheet, network, payout)
  sheet.add_chains(network, start, company, findings.support_for_payout(company, payout), :profits)
}

fn start_of(edit sheet: Page, network: Network, payout: Payout) -> Start {
  party = payout.recipient.party()
  name = network.outline.name(party)
  match payout.recipient {
    :person(_) => Start { party, text: name }
    :unknown(_) => {
      share = network.outline.party(party).register.unknown_profits
      Start { party, text: "{StandIn.unknown.text} → {percent.text(share)} {name}", share }
    }
    :circle(_) => {
      circular = network.holdings_in(party).filter(holding => network.is_circular(holding))
      terms = circular.map(holding => network.outline.stake(holding).terms)
      share = fraction.sum(terms.map(one => one.profits))
      is_guess = terms.any(one => one.is_guess)
      flag = if is_guess { page.guess_flag } else { "" }
      var text = "circular holdings → {percent.text(share)} {name}{flag} "
      for holding in circular { text.add(sheet.cite(holding)) }
      Start { party, text, share, is_guess }
    }
  }
}

fn add_shareholders(edit sheet: Page, network: Network, company: PartyId) {
  sheet.add_heading("Shareholders")
  for holding in network.holdings_in(company) {
    terms = network.outline.stake(holding).terms
    owner = network.outline.name(network.owner(holding))
    text = sheet.annotated("{owner}: {shares_text(terms.profits, terms.votes())}", network, holding)
    sheet.add(text, if terms.is_guess { :guess } else { :plain }, 1)
  }

  register = network.outline.party(company).register
  if register.has_remainder() {
    shares = shares_text(register.unknown_profits, register.unknown_votes)
    sheet.add("{StandIn.unknown.capitalized()}: {shares}", :plain, 1)
  }
}
