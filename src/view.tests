import ./helpers { outline_of }
import ./outline { Outline }
import ./outline_file
import ./screens { Screen, down, left, right }

test "a row has its percentage, its flags, the remainder and the source" {
  var screen = Screen(outline_of("ann 10:60 A, A 1/3? B, B 5 A"))
  text = screen.press("")
  expect text.contains("└─ 10% (votes 60%) A · 85% unknown · Filing")
  expect text.contains("   └─ 33 1/3% B (circular) (guess) → · Filing")
  expect text.contains("B · 66 2/3% unknown")
}

test "the findings follow the selection, unless they're pinned" {
  var screen = Screen.practice()
  expect screen.press(down).contains("Profits: Lena Okafor 75% · Marta Voss 10% · unknown 15%")
  expect screen.press(".{down}").contains("Northgate Capital (pinned)")
  expect screen.press(".").contains("Profits: Lena Okafor 38.25%")
}

test "Tab scrolls the findings, and the next page starts at its top" {
  var screen = Screen.practice()
  expect screen.press("{down}{down}\t\x1b[F").contains("Sources")
  expect screen.press("\t{down}").contains("Control: Marta Voss ?")
}

test "Left folds and goes up, and Right finds a company's holdings wherever they are" {
  var screen = Screen(outline_of("ann 60 A, bo 10 A, A 50 B"))
  expect not screen.press("{down}{left}").contains("└─ 50% B")
  expect screen.selection().contains("60% A [+]")
  screen.press(left)
  expect screen.selection().trim() == "ann"

  screen.press("{left}{down}{down}{right}")
  expect screen.selection().contains("└─ 50% B")
}

test "a screen of any size can be drawn" (columns: u8, lines: u8, is_empty: Bool) {
  outline = if is_empty { Outline.new() } else { outline_file.practice() }
  var screen = Screen(outline, (Int(columns), Int(lines)))
  screen.press("{down}{left}{right}.\t")
}

test "the selected row stays in sight while the findings are read" {
  var screen = Screen.practice()
  screen.press(down.repeat(8))
  expect screen.press("\t").contains("└─ 75% (votes 30%) Northgate Capital")
}

test "g marks a guess, and confirms it again" {
  var screen = Screen(outline_of("ann 60 A"))
  expect screen.press("{down}g").contains("Control: ann ?")
  expect not screen.press("g").contains("ann ?")
}

test "d deletes a holding, or a party that's in none, and u brings it back" {
  var screen = Screen(outline_of("ann 60 A"))
  expect screen.press("d").contains("ann is still part of a holding.")
  expect screen.press("{down}d").contains("Deleted. Press u to undo. Control changes in 1 company.")
  expect not screen.press(down).contains("Deleted")
  expect screen.press("dd").contains("Press p to add a person")
  expect screen.press("uuu").contains("└─ 60% A")
}
