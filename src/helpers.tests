// Short ways to write shares and outlines in a test.
import big { Nat }
import ./fraction { Fraction }
import ./outline { Outline }
import ./percent
import ./register { PartyId, Terms }

// An i128 holds any Int or u64, so a test can pass either.
pub fn over(top: i128, bottom: i128) -> Fraction {
  Fraction(Nat.from_u64(u64(top)), Nat.from_u64(u64(bottom)))
}

pub fn share(text: Str) -> Fraction { percent.parse(text) else panic("{text} isn't a share") }

pub fn filed(percentage: Str) -> Terms {
  Terms { profits: share(percentage), source: "Filing", is_guess: false }
}

pub fn id_of(outline: Outline, name: Str) -> PartyId {
  outline.find(name) else panic("nobody is called {name}")
}

// One company that's been entered under two names. Each holding has its own source note.
pub fn two_kestrels() -> Outline {
  var outline = Outline.new()
  for name in ["Ann", "Bo"] { _ = outline.add_party(name, :person) }
  for (owner, percentage, company, source) in [
    ("Ann", "30", "Kestrel Ports", "Bid"),
    ("Ann", "25", "Kestrel Ports Ltd", "Return"),
    ("Bo", "20", "Kestrel Ports Ltd", "Register"),
    ("Kestrel Ports Ltd", "60", "Dock", "Accounts"),
  ] {
    _ = outline.add_holding(id_of(outline, owner), company, Terms { ..filed(percentage), source })
  }

  outline
}

// Builds an outline from holdings such as "ann 60 Acme, Acme 10:51? Bolt". A name in lower case is
// a person's, the votes come after a colon, and a question mark makes a guess. In
// "bo/ann 15? Acme", bo holds the guess and ann is another candidate.
pub fn outline_of(holdings: Str) -> Outline {
  var outline = Outline.new()
  for holding in holdings.split(',') {
    [names, figures, company] = holding.words().list() else panic("can't read {holding}")
    (profits, votes) = figures.trim_suffix("?").cut(':')
    terms = Terms {
      ..filed(profits),
      entered_votes: votes.map(share),
      is_guess: figures.ends_with("?"),
    }

    owners = names.split('/').map(name => {
      outline.find(name)
        else outline.add_party(name, if name == name.lower_ascii() { :person } else { :company })
    })

    added = outline.add_holding(owners[0], company, terms)
    if owners.size > 1 {
      for owner in owners[1..] + owners[..1] { outline.move_holding(added, owner) }
    }
  }

  outline
}
