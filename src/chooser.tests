import ./helpers { outline_of }
import ./outline_file
import ./screens { Screen, down, escape }

// Goes down a comparison until the selected line has this text.
fn Screen.go_down_to(edit self, text: Str) {
  for _ in 0..100 {
    if @selection().contains(text) { return }
    @press(down)
  }

  panic("no line has {text}")
}

test "v compares the party whose findings are showing, and looking changes nothing" {
  var screen = Screen.practice()
  expect screen.press("/kestrel\r./dario\rv").contains("Kestrel Ports: 3 readings")
  expect screen.press("\rd\x1b[F").contains("? unknown 28.495% (by the filings alone 43.495%)")
  expect not screen.press(escape).contains("All the readings")
  expect screen.press(".v").contains("? Dario Quill 0% to 100%")

  screen.press(escape)
  expect screen.desk.app.revision == 0 and screen.press("u").contains("There's nothing to undo.")
}

test "choosing an answer makes its moves as one change, and forgets no candidate" {
  first = outline_of("ann 30 Co, bo 20 Co, bo/ann 15? Co, cy/ann 10? Co, cy/bo 5:0? Co")
  moved = outline_of("ann 30 Co, bo 20 Co, ann/bo 15? Co, ann/cy 10? Co, cy/bo 5:0? Co")
  var screen = Screen(first)
  screen.press("/co\rv")
  screen.go_down_to(each("? ann in 2 of 8", "move 15% Co"))
  text = screen.press("\r")
  expect text.contains("Control: ann ?") and not text.contains("All the readings")
  expect screen.desk.app.outline() == moved

  screen.press("u")
  expect screen.desk.app.outline() == first
  screen.press("U")
  expect screen.desk.app.outline() == moved
}

test "choosing a move lists each company whose control changes, even one that stays unresolved" {
  var screen = Screen(outline_file.practice(), (139, 24))
  expect screen.press("/salt\r").contains("Control: unresolved ?")
  screen.press("/kestrel\rv")
  screen.go_down_to("to Ivo Brandt")
  notice = screen.press("\r").lines()[22..].map(line => Text(line.trim()))
  expect notice.size == 2
  expect notice.join(" ")
    == "Moved 1 guess. Press u to undo. Control changes in 4 companies. Blue Heron Nominees: Ivo Brandt ? · Kestrel Ports: Ivo Brandt ? · Tidewater Leasing: Ivo Brandt ? · Saltmarsh Finance: unresolved ?"
}

test "choosing a range's end from a person's comparison leaves their page showing" {
  var screen = Screen.practice()
  screen.press("/ivo\rv")
  screen.go_down_to("35% to 50%")
  screen.go_down_to("most: ")
  screen.press("\r")
  expect page.plain_text(screen.desk.app.page.value).contains("? Ivo Brandt gets 50%.")
  expect screen.press("").contains("╭ Ivo Brandt ")
}

test "choosing this reading only closes the comparison" {
  var screen = Screen.practice()
  screen.press("/kestrel\rv")
  screen.go_down_to("this reading")
  expect not screen.press("\r").contains("All the readings") and screen.desk.app.revision == 0
}

test "a line that's taller than the screen can all be read" {
  crowd = List.filled_by(12, at => "{"long".repeat(40)}-{at}").join("/")
  var screen = Screen(outline_of("{crowd} 60? Co, Co 10 Sub"))
  screen.press("/co\rv")
  screen.go_down_to("Guesses that decide control")
  var seen = ""
  for _ in 0..5 { seen.add(screen.press(down)) }
  for at in 1..11 { expect seen.contains("-{at},") }
}

test "a comparison doesn't hide that saving fails" {
  var screen = Screen.practice()
  screen.desk.save_problem = "the disk is full"
  expect screen.press("v").starts_with("Not saved: the disk is full")
}
