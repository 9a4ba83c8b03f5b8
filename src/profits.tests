import ./helpers { id_of, outline_of }
import ./percent

fn division_of(company: Str, holdings: Str) -> Text {
  network = Network(Frozen.of(outline_of(holdings)))
  division = divide_all(network)[id_of(network.outline.value, company)]
  parts = division.map((recipient, portion) => {
    kind = match recipient {
      :person(_) => ""
      :unknown(_) => "unknown in "
      :circle(_) => "circle in "
    }

    mark = if portion.has_guess { "?" } else { "" }
    "{kind}{network.outline.name(recipient.party())} {percent.text(portion.share.reduced())}{mark}"
  })

  parts.join(", ")
}

test "stakes are multiplied along a chain, and each remainder is unknown" {
  expect division_of("B", "ann 60 A, A 1/3 B")
    == "ann 20%, unknown in A 13 1/3%, unknown in B 66 2/3%"
}

test "chains that meet are added, and one guess among them marks the sum" {
  expect division_of("B", "ann 100 A, A 30? B, ann 20 B, bo 50 B") == "ann 50%?, bo 50%"
}

test "votes alone earn nothing" {
  expect division_of("A", "ann 0:100? A, ann 10:0 A, bo 90:0 A") == "ann 10%, bo 90%"
}

test "what reaches a circular holding is left there" {
  tangle = "ann 60 A, B 40 A, A 30 B, bo 70 B, A 50 C, cy 50 C"
  expect division_of("A", tangle) == "ann 60%, circle in A 40%"
  expect division_of("C", tangle) == "ann 30%, circle in A 20%, cy 50%"
  expect division_of("A", "ann 90 A, A 10 A") == "ann 90%, circle in A 10%"
}

test "a billion billion chains take no time" {
  var holdings = "ann 100 L0, ann 100 R0"
  for level in 1..=60 {
    for to in ["L", "R"] {
      holdings.add(", L{level - 1} 1/3 {to}{level}, R{level - 1} 2/3 {to}{level}")
    }
  }

  expect division_of("L60", holdings) == "ann 100%"
}
