import tasks
import ./findings { Findings }
import ./helpers { outline_of }
import ./outline_file
import ./report
import ./screens { Screen, down, escape, left, right }
import ./view

test "g marks a guess, and confirms it again" {
  var screen = Screen(outline_of("ann 60 A"))
  expect screen.press("{down}g").contains("Control: ann ?")
  expect not screen.press("g").contains("ann ?")
}

test "d deletes a holding, or a party that's in none, and u brings it back" {
  var screen = Screen(outline_of("ann 60 A"))
  expect screen.press("d").contains("ann is still part of a holding.")
  expect screen.press("{down}d").contains("Deleted. Press u to undo. Control changes in 1 company.")
  expect not screen.press(down).contains("Deleted")
  expect screen.press("dd").contains("Press p to add a person")
  expect screen.press("uuu").contains("└─ 60% A")
}

// Single keys, and whole dialogs, since random letters would seldom fill one in.
const moves: List<Text> = [
  down,
  down,
  screens.up,
  left,
  right,
  "\t",
  escape,
  "\r",
  " ",
  ".",
  "g",
  "g",
  "d",
  "u",
  "U",
  "m",
  "\x18",
  "e\x1510\r",
  "aKestrel Ports\r5\rTip\r\x1b",
  "aNorthgate Capital\r5\rTip\r\x1b",
  "aNew\r60\rTip\r\x1b",
  "pZed\r\x1b",
  "cShell\r\x1b",
  "rx\r\x1b",
  "r\x15Ivo Brandt\ry\x1b",
  "r\x15New\ry\x1b",
  "mNobody\r",
  "/heron\r",
  "/salt\r",
  "v",
  "v{down}{down}{down}\r",
  "v\x1b[F\x1b[A\r",
]

test "after any keys, the findings are current, the outline reads back and undo restores it" (
  choices: List<u8>,
) {
  var screen = Screen.practice()
  steps = choices.first_items(30)
  for choice in steps { screen.press(moves[choice % moves.size]) }

  app = copy screen.desk.app
  expect app.place() is not none
  subject = app.subject else panic("the outline isn't empty")
  expect app.is_pinned or app.place()?.party() == subject
  expect app.page.value == report.page_for(Findings(Frozen.of(app.outline())), subject)

  saved = outline_file.encode(app.outline())
  expect outline_file.encode(outline_file.decode(saved).outline) == saved

  screen.press(escape)
  screen.press("u".repeat(app.revision))
  expect screen.desk.app.outline() == outline_file.practice()
}

// Presses a key as if a signal came while it was handled. As in main, nothing is shown afterward.
fn Screen.press_as_it_stops(edit self, key: Str) {
  (revision, subject) = (@desk.app.revision, @desk.app.subject)
  @session.send_keys(key)
  _ = tasks.within(0s, () => @session.render((edit provider) => with ui.View = edit provider {
    if @desk.app.revision == revision and @desk.app.subject == subject { view.show(edit @desk) }
  }))
}

test "a key that a signal overtakes makes its whole change, and works nothing out" (
  choices: List<u8>,
) {
  var screen = Screen.practice()
  for choice in choices.first_items(3) { screen.press(moves[choice % moves.size]) }
  screen.press(escape)
  screen.press("/heron\r")
  for (earlier, last) in [
    ("pZoe", "\r"),
    ("aFresh\r60\rTip", "\r"),
    ("e\x1510", "\r"),
    ("rx", "\r"),
    ("/dario\rr\x15Ivo Brandt\r", "y"),
    ("", "g"),
    ("", "d"),
    ("", " "),
    ("mZoe", "\r"),
    ("m", "\x18"),
    ("v{down}{down}{down}", "\r"),
    ("d", "u"),
    ("du", "U"),
    ("", down),
    ("/salt", "\r"),
  ] {
    var stopped = Screen { desk: screen.desk, session: ui.Session.new((80, 24)) }
    var finished = Screen { desk: screen.desk, session: ui.Session.new((80, 24)) }
    finished.press("{earlier}{last}")
    stopped.press(earlier)
    before = copy stopped.desk.app
    stopped.press_as_it_stops(last)

    app = stopped.desk.app
    expect app.outline() == finished.desk.app.outline()
    expect app.revision == finished.desk.app.revision
    expect app.findings.network.outline == before.findings.network.outline
      and app.page == before.page
  }
}
