import ./helpers { id_of, outline_of }

fn network_of(holdings: Str) -> Network { Network(Frozen.of(outline_of(holdings))) }
fn Network.id(self, name: Str) -> PartyId { id_of(@outline.value, name) }

fn Network.describe(self, holdings: [HoldingId]) -> Text {
  holdings
    .map(holding => "{@outline.name(@owner(holding))}>{@outline.name(holding.company)}")
    .join(" ")
}

test "only the holdings on a circle are circular" {
  network = network_of("ann 50 A, A 50 B, B 50 C, C 5 A, C 50 D, D 1 D, D 50 E")
  (company, circle) = each(("A", "A>B B>C C>A"), ("D", "D>D"), ("E", ""), ("ann", ""))
  expect network.describe(network.circle_through(network.id(company))) == circle
}

test "owners come before their companies, however they were entered" {
  network = network_of("B 50 C, A 50 B, ann 50 A")
  expect network.order.map(party => Text(network.outline.name(party))) == ["ann", "A", "B", "C"]
}

test "chains that part and meet again are all found, and dead ends aren't" {
  network = network_of("ann 50 A, ann 50 B, A 10 B, A 10 C, B 10 C, B 10 Aside, bo 10 C")
  (ann, c) = (network.id("ann"), network.id("C"))
  holdings = network.between(ann, c, _ => true)
  expect network.describe(holdings) == "ann>A ann>B A>B A>C B>C"

  chains = network.chains(ann, c, holdings, 3) else panic("there are only three")
  expect chains.map(chain => network.describe(chain)) == ["ann>A A>B B>C", "ann>A A>C", "ann>B B>C"]
  expect network.chains(ann, c, holdings, 2) is none
}
