import ./helpers { outline_of }
import ./outline { Outline }
import ./outline_file
import ./screens { Screen, down, escape, left, right }

test "the findings follow the selection, unless they're pinned" {
  var screen = Screen.practice()
  expect screen.press(down).contains("Profits: Lena Okafor 75% · Marta Voss 10% · unknown 15%")
  expect screen.press(".{down}").contains("Northgate Capital (pinned)")
  expect screen.press(".").contains("Profits: Lena Okafor 38.25%")
}

test "Tab scrolls the findings, and the next page starts at its top" {
  var screen = Screen.practice()
  expect screen.press("{down}{down}\t\x1b[F").contains("Sources")
  expect screen.press("\t{down}").contains("Control: Marta Voss ?")
}

test "a screen of any size can be drawn" (columns: u8, lines: u8, is_empty: Bool) {
  outline = if is_empty { Outline.new() } else { outline_file.practice() }
  var screen = Screen(outline, (Int(columns), Int(lines)))
  screen.press("{down}{left}{right}.\t")
  screen.press("v{down}")
}

test "the help fits on a small screen" {
  var screen = Screen.practice()
  text = screen.press("?")
  expect text.contains("pin the findings while you move") and text.contains("Esc closes")
  expect text.contains("v       compare all the readings. A count of readings isn't a probability")
  expect text.contains("the true owner may be none of the candidates")
  expect text.contains("merge two spellings of a name") and text.contains("[1]         The source")
  expect not screen.press(escape).contains("Keys and marks")
}

test "the help doesn't hide that saving fails" {
  var screen = Screen.practice()
  screen.desk.save_problem = "the disk is full"
  expect screen.press("?").starts_with("Not saved: the disk is full")
}

test "the longest list of keys fits too" {
  var screen = Screen.practice()
  screen.press("/heron\r")
  expect screen.press("").contains("q quit")
}

test "the findings are beside the outline at 140 columns, and below it at 139" {
  var wide = Screen(outline_of("ann 60 A"), (140, 24))
  top = Text(wide.press("").lines()[0])
  expect top.starts_with("╭ Outline ") and top.contains("╮╭ ann ")

  var narrow = Screen(outline_of("ann 60 A"), (139, 24))
  text = narrow.press("")
  expect text.starts_with("╭ Outline ") and text.contains("╯\n╭ ann ")
}
