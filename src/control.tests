import ./helpers { share }

// Party 0 is the head. Each row has a holder, a percentage and a company.
fn controlled(rows: [(Int, Str, Int)]) -> List<Int> {
  var ballots = Ballots.new()
  for (holder, percentage, company) in rows {
    ballots.add(PartyId(company), Vote { holders: [PartyId(holder)], share: share(percentage) })
  }

  ballots.bloc(PartyId(0)).keys()[1..].map(company => Int(company))
}

test "exactly half isn't control" {
  expect controlled([(0, "50", 1)]).is_empty()
  expect controlled([(0, "50.0001", 1)]) == [1]
}

test "a controlled company's votes count in full, and another's don't count at all" {
  expect controlled([(0, "30", 2), (1, "21", 2), (0, "51", 1)]) == [1, 2]
  expect controlled([(0, "30", 2), (1, "70", 2), (0, "49", 1)]).is_empty()
}

test "two companies can't vote each other into a bloc" {
  expect controlled([(0, "30", 1), (0, "30", 2), (1, "30", 2), (2, "30", 1)]).is_empty()
}

test "a stake with two holders in the bloc counts once" {
  var ballots = Ballots.new()
  ballots.add(PartyId(1), Vote { holders: [PartyId(0)], share: share("100") })
  ballots.add(PartyId(2), Vote { holders: [PartyId(0), PartyId(1)], share: share("30") })
  expect not ballots.bloc(PartyId(0)).has(PartyId(2))
}
