import ./findings { Findings }
import ./helpers { outline_of }
import ./outline { Outline }
import ./outline_file
import ./report
import ./screens { Screen, down, escape, left, right }

test "a row has its percentage, its flags, the remainder and the source" {
  var screen = Screen(outline_of("ann 10:60 A, A 1/3? B, B 5 A"))
  text = screen.press("")
  expect text.contains("└─ 10% (votes 60%) A · 85% (votes 35%) unknown · Filing")
  expect text.contains("   └─ 33 1/3% B (circular) (guess) → · Filing")
  expect text.contains("B · 66 2/3% unknown")
}

test "a row's remainder has its votes too, where those differ" {
  (holdings, row) = each(
    (
      "ann 100:30 Top, Top 90 Sub, Sub 0:25 Top",
      "└─ 100% (votes 30%) Top · 0% (votes 45%) unknown",
    ),
    ("ann 100:30 Top, Top 90 Sub, Sub 0:25 Top", "│Sub · 10% unknown"),
    ("ann 70:100 Top", "└─ 70% (votes 100%) Top · 30% (votes 0%) unknown"),
  )

  var screen = Screen(outline_of(holdings))
  expect screen.press("").contains(row)
}

test "the findings follow the selection, unless they're pinned" {
  var screen = Screen.practice()
  expect screen.press(down).contains("Profits: Lena Okafor 75% · Marta Voss 10% · unknown 15%")
  expect screen.press(".{down}").contains("Northgate Capital (pinned)")
  expect screen.press(".").contains("Profits: Lena Okafor 38.25%")
}

test "Tab scrolls the findings, and the next page starts at its top" {
  var screen = Screen.practice()
  expect screen.press("{down}{down}\t\x1b[F").contains("Sources")
  expect screen.press("\t{down}").contains("Control: Marta Voss ?")
}

test "Left folds and goes up, and Right finds a company's holdings wherever they are" {
  var screen = Screen(outline_of("ann 60 A, bo 10 A, A 50 B"))
  expect not screen.press("{down}{left}").contains("└─ 50% B")
  expect screen.selection().contains("60% A [+]")
  screen.press(left)
  expect screen.selection().trim() == "ann"

  screen.press("{left}{down}{down}{right}")
  expect screen.selection().contains("└─ 50% B")
}

test "a screen of any size can be drawn" (columns: u8, lines: u8, is_empty: Bool) {
  outline = if is_empty { Outline.new() } else { outline_file.practice() }
  var screen = Screen(outline, (Int(columns), Int(lines)))
  screen.press("{down}{left}{right}.\t")
}

test "the selected row stays in sight while the findings are read" {
  var screen = Screen.practice()
  screen.press(down.repeat(8))
  expect screen.press("\t").contains("└─ 75% (votes 30%) Northgate Capital")
}

test "g marks a guess, and confirms it again" {
  var screen = Screen(outline_of("ann 60 A"))
  expect screen.press("{down}g").contains("Control: ann ?")
  expect not screen.press("g").contains("ann ?")
}

test "d deletes a holding, or a party that's in none, and u brings it back" {
  var screen = Screen(outline_of("ann 60 A"))
  expect screen.press("d").contains("ann is still part of a holding.")
  expect screen.press("{down}d").contains("Deleted. Press u to undo. Control changes in 1 company.")
  expect not screen.press(down).contains("Deleted")
  expect screen.press("dd").contains("Press p to add a person")
  expect screen.press("uuu").contains("└─ 60% A")
}

test "the help fits on a small screen" {
  var screen = Screen.practice()
  text = screen.press("?")
  expect text.contains("pin the findings while you move") and text.contains("Esc closes")
  expect not screen.press(escape).contains("Keys and marks")
}

test "the longest list of keys fits too" {
  var screen = Screen.practice()
  screen.press("/heron\r")
  expect screen.press("").contains("q quit")
}

// Single keys, and whole dialogs, since random letters would seldom fill one in.
const moves: List<Text> = [
  down,
  down,
  screens.up,
  left,
  right,
  "\t",
  escape,
  "\r",
  " ",
  ".",
  "g",
  "g",
  "d",
  "u",
  "U",
  "m",
  "\x18",
  "e\x1510\r",
  "aKestrel Ports\r5\rTip\r\x1b",
  "aNorthgate Capital\r5\rTip\r\x1b",
  "aNew\r60\rTip\r\x1b",
  "pZed\r\x1b",
  "cShell\r\x1b",
  "rx\r\x1b",
  "mNobody\r",
  "/heron\r",
  "/salt\r",
]

test "after any keys, the findings are current, the outline reads back and undo restores it" (
  choices: List<u8>,
) {
  var screen = Screen.practice()
  steps = choices.first_items(30)
  for choice in steps { screen.press(moves[choice % moves.size]) }

  app = copy screen.desk.app
  expect app.place() is not none
  subject = app.subject else panic("the outline isn't empty")
  expect app.is_pinned or app.place()?.party() == subject
  expect app.page.value == report.page_for(Findings(Frozen.of(app.outline())), subject)

  saved = outline_file.encode(app.outline())
  expect outline_file.encode(outline_file.decode(saved)) == saved

  screen.press(escape)
  screen.press("u".repeat(app.revision))
  expect screen.desk.app.outline() == outline_file.practice()
}
