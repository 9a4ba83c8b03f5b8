import ./helpers { outline_of }
import ./screens { Screen, clear_field, down, escape }

test "an outline is typed in from nothing" {
  var screen = Screen(Outline.new())
  expect screen.press("").contains("Press p to add a person")
  screen.press("pAnn\raAcme\r60\rAnnual return\r")
  text = screen.press("aBolt\t1/3\t51\tA tip\t \r")
  expect text.contains("└─ 60% Acme · 40% unknown · Annual return")
  expect text.contains(
    "   └─ 33 1/3% (votes 51%) Bolt (guess) · 66 2/3% (votes 49%) unknown · A tip"
  )
  expect text.contains("Control: Ann ?") and text.contains("Profits: Ann 20% ? · unknown 80% ?")
}

test "a holding that's refused stays in the form, to be corrected" {
  var screen = Screen(outline_of("ann 60 Acme"))
  expect screen.press("a\r").contains("Company has to be filled in.")
  expect screen.press("ac").contains("a new company, and not Acme")
  expect screen.press("me").contains("in the outline, with 40% unknown")
  expect screen.press("\rlots\rTip\r").contains(`"lots" isn't a share.`)
  expect screen.press("\x1b[Z\x1b[Z{clear_field}41\r").contains("40% of the profits is left.")
  expect screen.press("{clear_field}40\r").contains("Profits: ann 100%")
}

test "editing a holding keeps what isn't retyped" {
  var screen = Screen(outline_of("ann 1/7:60? A"))
  screen.press("{down}e\r")
  expect screen.desk.app.outline() == outline_of("ann 1/7:60? A")
  screen.press("e{clear_field}20\r")
  expect screen.desk.app.outline() == outline_of("ann 20:60? A")
}

test "Escape changes nothing, and letters in a form aren't commands" {
  var screen = Screen(outline_of("ann 60 A"))
  screen.press("{down}{each("a", "e", "r", "p", "c")}qdu{escape}")
  expect not screen.press("").contains("Esc cancels") and not screen.session.has_quit()
  expect screen.desk.app.outline() == outline_of("ann 60 A")
}

test "no key that's held with Alt closes a dialog or runs a command" {
  before = outline_of("ann 60? A")
  var screen = Screen(before)
  screen.press("{down}{each("", "a", "e", "r", "p", "c", "m", "/")}")
  had_dialog = screen.press("").contains("Esc cancels")

  // A terminal sends Alt as an Esc before the key.
  for key in ' '..='\x7f' {
    expect screen.press("{escape}{Char(key)}").contains("Esc cancels") == had_dialog
    expect screen.desk.app.outline() == before and not screen.session.has_quit()
  }
}

test "a name that's taken is refused" {
  var screen = Screen(outline_of("ann 60 A"))
  expect screen.press("r{clear_field}a\r").contains("A is already in the outline.")
  expect screen.press("lice\r").contains("alice controls it")
}
