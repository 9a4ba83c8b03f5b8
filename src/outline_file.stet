// An outline as JSON, which names its parties so that people can read and edit it too.
import json { Json }
import ./fraction { Fraction }
import ./outline { Outline, Refusal }
import ./percent
import ./register { PartyId, Stake, Terms }

data SavedOutline { people: List<Text>, companies: List<Text>, holdings: List<SavedHolding> }

data SavedHolding {
  owner: Text,
  company: Text,
  profits: Text,
  // Left out if they follow the profits.
  votes: Text?,
  source: Text,
  is_guess: Bool = false,
  other_candidates: List<Text> = [],
}

SavedOutline is Json { is_saved = true }

const practice_json: [u8] = embed "practice.json"

// An invented tangle to practice on.
pub fn practice() -> Outline {
  decode(practice_json) catch e { panic("the practice tangle is valid: {e.message}") }
}

pub fn encode(outline: Outline) -> Text {
  var saved = SavedOutline { people: [], companies: [], holdings: [] }
  for _, party in outline.parties {
    match party.kind {
      :person => saved.people.push(party.name)
      :company => saved.companies.push(party.name)
    }

    for stake in party.register.stakes { saved.holdings.push(to_saved(outline, party.name, stake)) }
  }

  "{json.pretty(json.encode(saved))}\n"
}

fn to_saved(outline: Outline, company: Str, stake: Stake) -> SavedHolding {
  terms = stake.terms
  SavedHolding {
    owner: outline.name(stake.owner),
    company,
    profits: percent.text(terms.profits),
    votes: terms.entered_votes.map(percent.text),
    source: terms.source,
    is_guess: terms.is_guess,
    other_candidates: stake.rivals.map(rival => Text(outline.name(rival))),
  }
}

// The outline is built by the same changes that a reporter makes, so it's held to the same rules.
pub fn decode(contents: [u8]) -> Outline {
  saved = json.decode_saved<SavedOutline>(contents) catch e { fail Refusal { message: "{e}" } }
  var outline = Outline.new()
  for name in saved.people { _ = outline.add_party(name, :person) }
  for name in saved.companies { _ = outline.add_party(name, :company) }
  for at, holding in saved.holdings {
    add_saved(edit outline, holding) catch e {
      fail Refusal {
        message: "Holding {at + 1} ({holding.owner} in {holding.company}): {e.message}",
      }
    }
  }

  outline
}

fn add_saved(edit outline: Outline, saved: SavedHolding) {
  _ = listed(outline, saved.company)
  profits = parse_share(saved.profits)
  entered_votes = saved.votes.map(parse_share)
  terms = Terms { profits, entered_votes, source: saved.source, is_guess: saved.is_guess }

  // A stake remembers whoever has held it, so it visits the other candidates on its way.
  holders = saved.other_candidates + [saved.owner]
  holding = outline.add_holding(listed(outline, holders[0]), saved.company, terms)
  for name in holders[1..] { outline.move_holding(holding, listed(outline, name)) }
}

fn listed(outline: Outline, name: Str) -> PartyId {
  outline.find(name)
    else fail Refusal { message: "{name} isn't among the people or the companies." }
}

fn parse_share(text: Str) -> Fraction {
  percent.parse(text) else fail Refusal { message: "\"{text}\" isn't a percentage." }
}
