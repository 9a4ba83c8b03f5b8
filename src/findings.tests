import ./helpers { id_of, outline_of, share }

// Lists who has a majority, with ? for a guess and brackets if it's unresolved.
fn controls_in(company: Str, holdings: Str) -> Text {
  outline = Frozen.of(outline_of(holdings))
  findings = Findings(outline)
  parts = findings.by_company[id_of(outline.value, company)].controls.map(found => {
    name = "{outline.name(found.head)}{if found.depends_on_guess { "?" } else { "" }}"
    if found.counting is :with_circles { "[{name}]" } else { name }
  })

  parts.join(" ")
}

test "control and profits can go to different people" {
  outline = Frozen.of(outline_of("ann 51 A, bo 49 A, A 51 B, bo 49 B"))
  findings = Findings(outline)
  found = findings.by_company[id_of(outline.value, "B")]
  expect found.controls.map(one => Text(outline.name(one.head))) == ["ann", "A"]
  expect found.payouts[0].recipient == :person(id_of(outline.value, "bo"))
  expect found.payouts.map(payout => payout.share) == [share("73.99"), share("26.01")]
}

test "control is marked only if it needs the guess" {
  expect controls_in("A", "ann 45 A, ann 6? A") == "ann?"
  expect controls_in("A", "ann 51 A, ann 6? A") == "ann"
  expect controls_in("B", "ann 60? A, A 60 B") == "ann? A"
}

test "a majority that needs a circular holding is unresolved" {
  expect controls_in("A", "ann 99 A, A 90 B, B 1 A") == "ann"
  expect controls_in("B", "ann 99 A, A 90 B, B 1 A") == "[ann] [A]"
  expect controls_in("A", "A 60 A, ann 40 A") == ""
}

test "a guess that closes a circle marks what the circle changes" {
  tangle = "ann 99 A, A 90 B, ann 10 B, B 1? A"
  expect controls_in("B", tangle) == "[ann?] [A?]"

  outline = Frozen.of(outline_of(tangle))
  findings = Findings(outline)
  payouts = findings.by_company[id_of(outline.value, "B")].payouts
  expect payouts.map(
    payout => (payout.share, payout.share_without_guesses, payout.depends_on_guess)
  ) == [(share("90"), share("0"), true), (share("10"), share("99.1"), true)]
}

test "with no majority, the contenders are those whom another candidate would give one" {
  var outline = outline_of("ann 45 A, bo 30 A, cy 10? A")
  holding = HoldingId { company: id_of(outline, "A"), position: 2 }
  for name in ["ann", "bo"] { outline.move_holding(holding, id_of(outline, name)) }

  findings = Findings(Frozen.of(outline))
  found = findings.by_company[holding.company]
  expect found.controls.is_empty()
  expect found.contenders == [Contender { head: id_of(outline, "ann"), prospect: :majority }]
}
