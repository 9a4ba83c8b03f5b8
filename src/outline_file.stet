// An outline as JSON, which names its parties so that people can read and edit it too.
import json { Json }
import unicode
import ./fraction { Fraction }
import ./names
import ./outline { Kind, Outline, Refusal }
import ./percent
import ./register { PartyId, Stake, Terms }

data SavedOutline { people: List<Text>, companies: List<Text>, holdings: List<SavedHolding> }

data SavedHolding {
  owner: Text,
  company: Text,
  profits: Text,
  // Left out if they follow the profits.
  votes: Text?,
  source: Text,
  is_guess: Bool = false,
  other_candidates: List<Text> = [],
}

SavedOutline is Json { is_saved = true }

const practice_json: [u8] = embed "practice.json"

// An invented tangle to practice on.
pub fn practice() -> Outline {
  decode(practice_json).outline catch e { panic("the practice tangle is valid: {e.message}") }
}

pub fn encode(outline: Outline) -> Text {
  var saved = SavedOutline { people: [], companies: [], holdings: [] }
  for _, party in outline.parties {
    match party.kind {
      :person => saved.people.push(party.name)
      :company => saved.companies.push(party.name)
    }

    for stake in party.register.stakes { saved.holdings.push(to_saved(outline, party.name, stake)) }
  }

  "{json.pretty(json.encode(saved))}\n"
}

fn to_saved(outline: Outline, company: Str, stake: Stake) -> SavedHolding {
  terms = stake.terms
  SavedHolding {
    owner: outline.name(stake.owner),
    company,
    profits: percent.text(terms.profits),
    votes: terms.entered_votes.map(percent.text),
    source: terms.source,
    is_guess: terms.is_guess,
    other_candidates: stake.rivals.map(rival => Text(outline.name(rival))),
  }
}

// An outline as it's read from a file.
pub type Decoded {
  pub readonly outline: Outline,
  // The names that were given to parties who couldn't keep their own.
  pub readonly new_names: List<Text> = [],
  ids_by_reference: Map<Text, PartyId> = Map(),
}

// The outline is built by the same changes that a reporter makes, so it's held to the same rules.
pub fn decode(contents: [u8]) -> Decoded {
  saved = json.decode_saved<SavedOutline>(contents) catch e { fail Refusal { message: "{e}" } }
  var decoded = Decoded { outline: Outline.new() }
  var taken_keys = Set.of((saved.people + saved.companies).map(name => names.key_of(name)))
  for name in saved.people { decoded.add_party(name, :person, edit taken_keys) }
  for name in saved.companies { decoded.add_party(name, :company, edit taken_keys) }
  for at, holding in saved.holdings {
    decoded.add_holding(holding) catch e {
      fail Refusal {
        message: "Holding {at + 1} ({holding.owner} in {holding.company}): {e.message}",
      }
    }
  }

  decoded
}

// How a file tells its parties apart. Earlier versions saved any names whose references differ and
// aren't empty, so this mustn't follow `names.key_of`.
fn reference_to(name: Str) -> Text { unicode.name_key(unicode.words(name).join(" ")) }

// A name that an earlier version allowed, and this one refuses, gets the lowest free number.
fn Decoded.add_party(edit self, name: Str, kind: Kind, edit taken_keys: Set<Text>) {
  reference = reference_to(name)
  id = @outline.add_party(name, kind) catch e {
    if reference.is_empty() or @ids_by_reference.has(reference) { fail e }

    var number = 2
    while not taken_keys.add(names.key_of("{name} ({number})")) { number += 1 }
    @new_names.push("{name} ({number})")
    @outline.add_party("{name} ({number})", kind)
  }

  @ids_by_reference[reference] = id
}

fn Decoded.add_holding(edit self, saved: SavedHolding) {
  company = Text(@outline.name(@listed(saved.company)))
  profits = parse_share(saved.profits)
  entered_votes = saved.votes.map(parse_share)
  terms = Terms { profits, entered_votes, source: saved.source, is_guess: saved.is_guess }

  // A stake remembers whoever has held it, so it visits the other candidates on its way.
  holders = (saved.other_candidates + [saved.owner]).map(name => @listed(name))
  holding = @outline.add_holding(holders[0], company, terms)
  for holder in holders[1..] { @outline.move_holding(holding, holder) }
}

fn Decoded.listed(self, name: Str) -> PartyId {
  @ids_by_reference.get(reference_to(name))
    else @outline.find(name)
    else fail Refusal { message: "{name} isn't among the people or the companies." }
}

fn parse_share(text: Str) -> Fraction {
  percent.parse(text) else fail Refusal { message: "\"{text}\" isn't a percentage." }
}
