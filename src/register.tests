import ./helpers { share }

const ann = PartyId(1)
const bo = PartyId(2)
const cy = PartyId(3)

fn terms(profits: Str, votes: Str, is_guess: Bool = false) -> Terms {
  Terms { profits: share(profits), entered_votes: share(votes), source: "Filing", is_guess }
}

test "the remainder is unknown, and a stake that's larger is refused" {
  var register = Register.empty()
  register.add(Stake { owner: ann, terms: terms("1/3", "75") })
  expect register.unknown_profits == share("2/3") and register.unknown_votes == share("25")
  expect register.add(Stake { owner: bo, terms: terms("66.67", "0") }) fails :profits
  expect register.add(Stake { owner: bo, terms: terms("1", "25.001") }) fails :votes

  register.add(Stake { owner: bo, terms: terms("2/3", "25") })
  expect register.unknown_profits.is_zero() and register.unknown_votes.is_zero()
}

test "a stake that's amended or removed gives its share back" {
  var register = Register.empty()
  for owner in [ann, bo] { register.add(Stake { owner, terms: terms("50", "50") }) }
  expect register.amend(0, terms("51", "50")) fails :profits

  register.amend(0, terms("40", "50"))
  expect register.unknown_profits == share("10")
  register.remove(1)
  expect register.unknown_profits == share("60") and register.unknown_votes == share("50")
}

test "a guess remembers its candidates until they're ruled out or it's confirmed" {
  var register = Register.empty()
  register.add(Stake { owner: ann, terms: terms("10", "10", is_guess: true) })
  for owner in [bo, cy, cy, ann] { register.move_to(0, owner) }
  expect register.stakes[0].owner == ann and register.stakes[0].rivals == [bo, cy]

  register.rule_out(0, bo)
  expect register.stakes[0].rivals == [cy]
  register.amend(0, terms("10", "10"))
  expect register.stakes[0].rivals.is_empty()
  expect register.move_to(0, bo) fails NotAGuess {}
}
