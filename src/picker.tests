import ./helpers { outline_of }
import ./outline_file
import ./screens { Screen, down, escape, left }

test "Space tries each reading in turn, and comes back to the first" {
  var screen = Screen.practice()
  expect screen.press("/kes\r./heron\r").contains("Control: Marta Voss ?")
  expect screen.press(" ").contains("Control: Ivo Brandt ?")
  expect screen.press(" ").contains("Control: nobody known ?")
  expect screen.press(" ").contains("Moved to Marta Voss. Control changes in 4 companies.")
  expect screen.desk.app.outline() == outline_file.practice()
}

test "a guess can go to anyone, even someone new, and remembers who had it" {
  var screen = Screen(outline_of("ann 60? A, bob 5 A, bo 5 A"))
  screen.press("{down}mbo\r")
  expect screen.selection().contains("60% A (guess, or ann)")
  expect screen.press("mCy\r").contains("Control: Cy ?")
  expect screen.selection().contains("60% A (guess, or ann, or bo)")
  expect screen.press("mShell{down}\r").contains("Shell · 100% unknown")
}

test "a candidate can be ruled out" {
  var screen = Screen.practice()
  expect screen.press("/heron\rm").contains("Ivo Brandt (candidate)")
  screen.press("\x18{escape}")
  expect screen.selection().contains("(guess, or Dario Quill)")
}

test "a stake from the filings doesn't move" {
  var screen = Screen(outline_of("ann 60 A, bo 5 A"))
  expect screen.press("{down}{each(" ", "m")}").contains("This stake is from the filings.")
  expect screen.desk.app.outline() == outline_of("ann 60 A, bo 5 A")
}

test "moving a stake under its own company is flagged as circular" {
  var screen = Screen(outline_of("ann 60? A, A 60 B"))
  expect screen.press("{down}mB\r").contains("60% A (circular) (guess, or ann)")
}

test "find unfolds what hides a party, and stays open while nothing matches" {
  var screen = Screen(outline_of("ann 60 A, A 60 Bolt"))
  expect screen.press("{left}/OLTz\r").contains("Enter goes there")
  screen.press("\x7f\r")
  expect screen.selection().contains("60% Bolt")
}

test "confirming a guess says that its other candidates are dropped" {
  var screen = Screen.practice()
  expect screen.press("/heron\rg").contains("its other candidates are dropped")
  expect screen.press("u").contains("(guess, or Ivo Brandt, or Dario Quill)")
}

test "Space asks for a candidate if there's none, and a move to a new name takes two undos" {
  var screen = Screen(outline_of("ann 60? Co"))
  expect screen.press("{down} ").contains("Who else might hold this stake in Co?")
  expect screen.press("Cy\r").lines().has("Moved to Cy. Control changes in 1 company. Co: Cy ?")

  text = screen.press("u")
  expect text.lines()[2].starts_with("│└─ 60% Co (guess) ") and text.lines()[3].starts_with("│Cy ")
  expect not screen.press("u").contains("Cy")
  expect screen.desk.app.outline() == outline_of("ann 60? Co")
}
