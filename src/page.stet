// A page of findings or a comparison as lines of text, with any chains and their numbered sources.
// The screen and the written report show the same pages.
import ./findings { Verdict }
import ./fraction { Fraction }
import ./names { StandIn }
import ./network { Network }
import ./outline { HoldingId, Move, Outline }
import ./percent
import ./register { PartyId, Register, Terms }

// Chains can double with each layer of companies. Past this many for one conclusion, the page lists
// the holdings that they're made of, which says as much in far less room.
const max_listed_chains = 20

// These follow a holding wherever it's named.
pub const guess_flag = " (guess)"
pub const circular_flag = " (circular)"

pub type Tone = heading | plain | guess | circular | muted

// A line is indented by `depth` steps. In a comparison, choosing one makes its `moves`.
pub data Line { text: Text, tone: Tone = :plain, depth: Size = 0, moves: List<Move>? = none }

// Which of a holding's percentages are shown.
pub type Measure = profits | votes | both

fn Measure.figures(self, terms: Terms) -> Text {
  match self {
    :profits => percent.text(terms.profits)
    :votes => percent.text(terms.votes())
    :both => shares_text(terms.profits, terms.votes())
  }
}

// How each chain of a conclusion begins. If it begins with a part of the first party, such as its
// unknown remainder, `share` is that part.
pub data Start { party: PartyId, text: Text, share: Fraction? = none, is_guess: Bool = false }

pub type Page { lines: List<Line> = [], cited: Map<HoldingId, Int> = Map() }

pub fn Page.new() -> Page { Page {} }

pub fn Page.is_empty(self) -> Bool { @lines.is_empty() }
pub fn Page.finish(take self) -> List<Line> { @lines }

pub fn Page.add(
  edit self,
  text: Str,
  tone: Tone = :plain,
  depth: Size = 0,
  take moves: List<Move>? = none,
) {
  @lines.push(Line { text, tone, depth, moves })
}

// One that's marked begins with a question mark, and has the tone of a guess in place of its own.
pub fn Page.add_conclusion(
  edit self,
  text: Str,
  is_marked: Bool,
  tone: Tone = :plain,
  depth: Size = 1,
  take moves: List<Move>? = none,
) {
  if is_marked { @add("? {text}", :guess, depth, moves) } else { @add(text, tone, depth, moves) }
}

pub fn Page.add_heading(edit self, text: Str) {
  if not @is_empty() { @add("") }
  @add(text, :heading)
}

// Returns the mark that leads to a holding's source note, such as "[2]".
pub fn Page.cite(edit self, holding: HoldingId) -> Text {
  next_number = @cited.size + 1
  "[{@cited.get_or_insert(holding, next_number)}]"
}

// Writes out the chains that these holdings make from `start` down to `company`.
pub fn Page.add_chains(
  edit self,
  network: Network,
  start: Start,
  company: PartyId,
  holdings: [HoldingId],
  measure: Measure,
) {
  chains = network.chains(start.party, company, holdings, max_listed_chains) else {
    @add(
      "Over {max_listed_chains} chains lead from {start.text} through these holdings:",
      :muted,
      2,
    )
    return @add_holdings(network, holdings, measure, 2)
  }

  for chain in chains {
    var text = start.text, product = start.share else fraction.whole(), has_guess = start.is_guess
    for holding in chain {
      terms = network.outline.stake(holding).terms
      text.add(" → {@link(network, holding, measure)}")
      product = product.times(terms.profits)
      has_guess = has_guess or terms.is_guess
    }

    // Votes aren't multiplied, since a company that's controlled casts all of its own.
    factors = chain.size + Int(start.share is not none)
    if measure is :profits and factors > 1 { text.add(" = {percent.text(product)}") }
    @add(text, if has_guess { :guess } else { :muted }, 2)
  }
}

pub fn Page.add_holdings(
  edit self,
  network: Network,
  holdings: [HoldingId],
  measure: Measure,
  depth: Size,
) {
  for holding in holdings {
    link = @link(network, holding, measure)
    tone: Tone = if network.outline.stake(holding).terms.is_guess { :guess } else { :muted }
    @add("{network.outline.name(network.owner(holding))} → {link}", tone, depth)
  }
}

fn Page.link(edit self, network: Network, holding: HoldingId, measure: Measure) -> Text {
  terms = network.outline.stake(holding).terms
  @annotated("{measure.figures(terms)} {network.outline.name(holding.company)}", network, holding)
}

// Returns some text about a holding, followed by that holding's flags and its citation.
pub fn Page.annotated(edit self, take text: Text, network: Network, holding: HoldingId) -> Text {
  if network.outline.stake(holding).terms.is_guess { text.add(guess_flag) }
  if network.is_circular(holding) { text.add(circular_flag) }
  text.add(" {@cite(holding)}")
  text
}

// Ends the page with the source of each holding that it cites.
pub fn Page.add_sources(edit self, network: Network) {
  if not @cited.is_empty() { @add_heading("Sources") }
  for holding, number in copy @cited {
    tone: Tone = if network.outline.stake(holding).terms.is_guess { :guess } else { :muted }
    @add("[{number}] {source_text(network.outline.value, holding)}", tone, 1)
  }
}

pub fn source_text(outline: Outline, holding: HoldingId) -> Text {
  stake = outline.stake(holding)
  var text = "{outline.name(stake.owner)} in {outline.name(holding.company)}"
  if stake.terms.is_guess { text.add(" ({guess_label(outline, holding)})") }
  "{text}: {stake.terms.source}"
}

// Returns "guess", and the other candidates if there are any.
pub fn guess_label(outline: Outline, holding: HoldingId) -> Text {
  var label = "guess"
  for rival in outline.stake(holding).rivals { label.add(", or {outline.name(rival)}") }
  label
}

pub fn plain_text(lines: [Line]) -> Text {
  var text = ""
  for line in lines { text.add("{"  ".repeat(line.depth)}{line.text}\n") }
  text
}

pub fn verdict_text(outline: Outline, verdict: Verdict) -> Text {
  match verdict {
    :controller(top) => outline.name(top)
    :unresolved => StandIn.unresolved.text
    :nobody_known => StandIn.nobody_known.text
  }
}

pub fn shares_text(profits: Fraction, votes: Fraction) -> Text {
  if profits == votes { return percent.text(profits) }
  "{percent.text(profits)} (votes {percent.text(votes)})"
}

// Returns what a company's stakes leave, such as "40% unknown".
pub fn remainder_text(register: Register) -> Text {
  "{shares_text(register.unknown_profits, register.unknown_votes)} {StandIn.unknown.text}"
}
