import unicode
import ./helpers { filed, outline_of, share }
import ./screens { Screen, clear_field, down, escape, left, right }

// Returns the top of the outline, without the panel's border.
fn Screen.first_rows(edit self, count: Size) -> List<Text> {
  @press("").lines()[1..=count].map(line => Text(line.trim_prefix("│").trim_suffix("│").trim_end()))
}

// Ann holds all of Holding 1, which holds all of Holding 2, and so on.
fn chain_of(count: Int) -> Outline {
  var outline = Outline.new()
  var owner = outline.add_party("Ann", :person)
  for number in 1..=count {
    owner = outline.add_holding(owner, "Holding {number}", filed("100")).company
  }

  outline
}

test "a row has its percentage, its flags, the remainder and the source" {
  var screen = Screen(outline_of("ann 10:60 A, A 1/3? B, B 5 A"))
  text = screen.press("")
  expect text.contains("└─ 10% (votes 60%) A · 85% (votes 35%) unknown · Filing")
  expect text.contains("   └─ 33 1/3% B (circular) (guess) → · Filing")
  expect text.contains("B · 66 2/3% unknown")
}

test "a row's remainder has its votes too, where those differ" {
  (holdings, row) = each(
    (
      "ann 100:30 Top, Top 90 Sub, Sub 0:25 Top",
      "└─ 100% (votes 30%) Top · 0% (votes 45%) unknown",
    ),
    ("ann 100:30 Top, Top 90 Sub, Sub 0:25 Top", "│Sub · 10% unknown"),
    ("ann 70:100 Top", "└─ 70% (votes 100%) Top · 30% (votes 0%) unknown"),
  )

  var screen = Screen(outline_of(holdings))
  expect screen.press("").contains(row)
}

test "a company's holdings are under the first of two equal owners, until the other has more" {
  var screen = Screen(Outline.new())
  screen.press("pAnn\rpBo\raCo\r50\rFiling\raDock\r60\rFiling\r/Ann\raCo\r50\rFiling\r")
  expect screen.first_rows(5) == [
    "Ann",
    "└─ 50% Co → · Filing",
    "Bo",
    "└─ 50% Co · Filing",
    "   └─ 60% Dock · 40% unknown · Filing",
  ]

  form = screen.press("/Bo\r{down}e")
  screen.press(escape)
  expect screen.press("\r") == form and form.contains("╭ Bo in Co ")
  screen.press("{clear_field}40\r")
  expect screen.first_rows(5) == [
    "Ann",
    "└─ 50% Co · 10% unknown · Filing",
    "   └─ 60% Dock · 40% unknown · Filing",
    "Bo",
    "└─ 40% Co → · Filing",
  ]
}

test "Left folds and goes up, and Right finds a company's holdings wherever they are" {
  var screen = Screen(outline_of("ann 60 A, bo 10 A, A 50 B"))
  expect not screen.press("{down}{left}").contains("└─ 50% B")
  expect screen.selection().contains("60% A [+]")
  screen.press(left)
  expect screen.selection().trim() == "ann"

  screen.press("{left}{down}{down}{right}")
  expect screen.selection().contains("└─ 50% B")
}

test "the selected row stays in sight while the findings are read" {
  var screen = Screen.practice()
  screen.press(down.repeat(8))
  expect screen.press("\t").contains("└─ 75% (votes 30%) Northgate Capital")
}

test "each row of a long chain shows its share and its name when it's selected" {
  var screen = Screen(chain_of(30))
  for number in 1..=30 {
    screen.press(down)
    expect screen.selection().contains("100% Holding {number}")
  }
}

test "at any depth, the selected row has its share and 20 columns of its name" (
  depth: u8,
  extra_columns: u8,
  name_size: u8,
  share_size: u8,
  is_wide: Bool,
  has_votes: Bool,
) {
  name = "Z" + (if is_wide { "山" } else { "o" }).repeat(name_size % 40)
  count = "7".repeat(1 + share_size % 20)
  var terms = Terms { ..filed("{count}/{count}1"), is_guess: true }
  if has_votes { terms.entered_votes = share("{count}/{count}3") }

  var outline = chain_of(Int(depth % 60))
  _ = outline.add_holding(outline.parties.keys()[depth % 60], name, terms)
  var screen = Screen(outline, (each(80, 140, 80 + Int(extra_columns)), 24))
  screen.press(each("/Z\r", "\x1b[F"))

  // A long share may be wrapped.
  shown = screen.selection().words().list().join("")
  start = unicode.first_graphemes(name, if is_wide { 11 } else { 20 })
  expect shown.contains(page.shares_text(terms.profits, terms.votes()).replace(" ", "") + start)
}

test "the rows around a deep one still nest, and are as before once a shallow one is selected" {
  var screen = Screen(chain_of(30))
  at_top = screen.press("")
  lines = screen.press("\x1b[F").lines().map(line => Text(line))
  expect lines[8].starts_with("│…{" ".repeat(53)}└─ 100% Holding 29")
  expect lines[9].starts_with("│…{" ".repeat(56)}└─ 100% Holding 30")
  expect screen.press("\x1b[H") == at_top and not at_top.contains("│…")
}

test "a shallow outline keeps its guides, however narrow the screen is" {
  var screen = Screen(chain_of(3), (each(20, 40, 80, 140), 24))
  expect screen.press("\x1b[F").contains("│      └─ 100% H")
}
