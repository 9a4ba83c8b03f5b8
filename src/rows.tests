import ./helpers { id_of, outline_of }

fn drawn(holdings: Str, folded: [Str] = []) -> List<Text> {
  outline = Frozen.of(outline_of(holdings))
  rows = lay_out(Network(outline), Set.of(folded.map(name => id_of(outline.value, name))))
  rows.map(row => {
    guides = row.guides.map(guide => guide.text).join("")
    "{guides}{outline.name(row.place.party())} {row.branch.name}"
  })
}

test "a company's holdings are nested under the owner with the most votes" {
  expect drawn("ann 60:10 A, bo 10:60 A, A 50 B, bo 5 C") == [
    "ann open",
    "└─ A elsewhere",
    "bo open",
    "├─ A open",
    "│  └─ B leaf",
    "└─ C leaf",
  ]
}

test "a fold hides what's under it" {
  expect drawn("ann 60 A, A 50 B", folded: ["A"]) == ["ann open", "└─ A folded"]
}

test "a circle that nobody outside owns is at the top level, after the people" {
  expect drawn("A 60 B, B 60 A, ann 5 C") == [
    "ann open",
    "└─ C leaf",
    "A open",
    "└─ B elsewhere",
    "B open",
    "└─ A elsewhere",
  ]
}

test "every holding has exactly one row" (links: List<(u8, u8)>) {
  chosen =
    links.first_items(20).map(((owner, company)) => ", C{owner % 6} {1 + owner % 5} C{company % 6}")
  network = Network(Frozen.of(outline_of("ann 1 Aside{chosen.join("")}")))
  places = lay_out(network, Set()).map(row => row.place)
  for company in network.order {
    expect places.has(home_of(network, company))
    for holding in network.holdings_in(company) {
      expect places.count(place => place == :holding(holding)) == 1
    }
  }
}
