import unicode
import ./comparison_page
import ./helpers { filed, id_of, outline_of }
import ./outline { HoldingId }
import ./outline_file
import ./register { Terms }
import ./screens { Screen, down }

fn page_of(name: Str, outline: Outline) -> Text {
  page.plain_text(page_for(Findings(Frozen.of(outline)), id_of(outline, name)))
}

test "a company's page has each conclusion, its chains and its sources" {
  expect page_of("B", outline_of("ann 10:60 A, bo 80:30 A, A 45 B, ann 10? B")) == """
    Control: ann ?
    Profits: bo 36% · ann 14.5% ? · unknown 49.5% ?

    Control
      ? ann controls it with 55% of the votes (45% + 10%). This depends on a guess: without guesses it's 45%.
        ann → 60% A [1] → 45% B [2]
        ann → 10% B (guess) [3]

    Profits
      ? Unknown owners of B get 45%. This depends on a guess: without guesses it's 55%.
        unknown → 45% B
      bo gets 36%.
        bo → 80% A [4] → 45% B [2] = 36%
      ? ann gets 14.5%. This depends on a guess: without guesses it's 4.5%.
        ann → 10% A [1] → 45% B [2] = 4.5%
        ann → 10% B (guess) [3]
      Unknown owners of A get 4.5%.
        unknown → 10% A → 45% B [2] = 4.5%

    Shareholders
      A: 45% [2]
      ann: 10% (guess) [3]
      Unknown: 45%

    Sources
      [1] ann in A: Filing
      [2] A in B: Filing
      [3] ann in B (guess): Filing
      [4] bo in A: Filing

    """
}

test "the practice tangle reads as README.md says" {
  expect page_of("Kestrel Ports", outline_file.practice()).starts_with("""
    Control: Marta Voss ?
    Profits: Ivo Brandt 35% · Lena Okafor 18.975% · Marta Voss 17.53% ? · unknown 28.495% ?
    """)
}

test "a circle is written out and left unresolved" {
  text = page_of("Saltmarsh Finance", outline_file.practice())
  expect text.starts_with("Control: unresolved ?\n")
  expect text.contains(
    "  Unresolved: Kestrel Ports would have 55% of the votes (45% + 10%) if circular"
  )
  expect text.contains("  Unresolved: 45% goes to circular holdings in Saltmarsh Finance.")
  expect text.contains("left unresolved\n  Saltmarsh Finance → 25% Tidewater Leasing (circular)")
}

test "a guess that closes a circle is blamed for it" {
  text = page_of("B", outline_of("A 90 B, B 1? A"))
  expect text.contains("This depends on a guess: without guesses, no circle is in the way.")
}

test "having no controller is marked if another reading gives one" {
  var outline = outline_of("ann 45 A, bo 30 A, ann 10? A")
  outline.move_holding(
    HoldingId { company: id_of(outline, "A"), position: 2 },
    id_of(outline, "bo"),
  )
  text = page_of("A", outline)
  expect text.starts_with("Control: nobody known ?\n")
  expect text.contains("in another reading, ann would have.")
  expect page_of("A", outline_of("ann 50 A")).starts_with("Control: nobody known\n")
}

test "another reading isn't said to give a majority that needs a circular holding" {
  (holdings, expected) = each(
    ("ann 60 Top, Top 40 Sub, bo/ann 15? Sub", "ann would have"),
    (
      "ann 60 Top, Top 40 Sub, Sub 1 Top, bo/ann 15? Sub",
      "ann would have if circular holdings counted",
    ),
    (
      "ann 60 Top, Top 40 Sub, Sub 1? Top, bo/ann 15? Sub",
      "ann would have if circular holdings counted",
    ),
    (
      "ann 60 Top, Top 40 Sub, Sub/bo 1? Top, bo/ann 15? Sub",
      "ann would have unless a circle is in the way",
    ),
    (
      "Sub 1 Top, Top 30 Sub, ann 30 Sub, bo/ann/Top 25? Sub",
      "ann would have; Top would have if circular holdings counted",
    ),
  )

  text = page_of("Sub", outline_of(holdings))
  expect text.starts_with("Control: nobody known ?\n")
  expect text.contains("This depends on a guess: in another reading, {expected}.\n")
}

test "unresolved control is marked if another reading resolves it" {
  tangle = "ann 60 Top, Top 20 Sub, Sub 1 Top, ann 40 Sub"
  text = page_of("Sub", outline_of("{tangle}, bo/ann 15? Sub"))
  expect text.starts_with("Control: unresolved ?\n")
  expect text.contains(
    "  ? Nobody is known to have over half the votes without circular holdings. This depends on a guess: in another reading, ann would have.\n"
  )
  expect page_of("Sub", outline_of("{tangle}, bo/ann 10? Sub")).starts_with("Control: unresolved\n")
}

test "the unknown total is marked if a guess fills a remainder further up" {
  text = page_of("B", outline_of("ann 100? A, A 40 B"))
  expect text.contains("Profits: ann 40% ? · unknown 60% ?\n")
  expect text.contains(
    "  ? Unknown owners of A get 0%. This depends on a guess: without guesses it's 40%.\n\n"
  )
}

test "the Control line has the mark of the controller that it names" {
  text = page_of("B", outline_of("ann 60 A, A 45 B, ann 10 B, A 6? B"))
  expect text.starts_with("Control: ann\n") and text.contains("  ? A controls it")
}

test "the Control line is marked if a guess cuts off the controller that the filings give" {
  (holdings, filed, guessed) = each(
    ("ann 60 A, A 60 B, B 60 Z, B 1? A", "ann", "B ?"),
    ("ann 60 A, ann 30 B, A 30 B, B 1 A, B 90 Z, Z 1? B", "B", "unresolved ?"),
  )

  outline = outline_of(holdings)
  expect page_of("Z", outline.without_guesses()).lines()[0] == "Control: {filed}"
  expect page_of("Z", outline).lines()[0] == "Control: {guessed}"
}

test "a share with a guess in its chain is marked, even if it's the same without guesses" {
  text = page_of("Z", outline_of("ann 50 A, A 20 B, B 1? A, ann 10? B, B 50 Z"))
  expect text.contains("  ? ann gets 5%. This depends on a guess: without guesses it's 5%.\n")
}

test "too many chains of control are given as their holdings, with their votes" {
  text = page_of("Z", outline_of("ann 1:11 A, ".repeat(5) + "A 2:12 Z, ".repeat(4) + "A 2:12 Z"))
  expect text.contains(
    "    Over 20 chains lead from ann through these holdings:\n    ann → 11% A [1]\n"
  )
  expect text.contains("    A → 12% Z [10]\n  A controls it")
}

test "a person's page has what they control and what they get" {
  expect page_of("ann", outline_of("ann 0:60 A, bo 5 B, ann 5 C")).starts_with("""
    A
      ann controls it with 60% of the votes.
        ann → 60% A [1]

    C
      ann gets 5%.
    """)
}

fn report_of(outline: Outline) -> Text {
  var written = List<u8>()
  comparisons = comparison_page.for_report(outline)
  write(Findings(Frozen.of(outline)), comparisons, piece => written.extend(piece))
  written.into_text() else panic("the report is UTF-8")
}

fn comparison_of(name: Str, outline: Outline) -> Text {
  page.plain_text(comparison_page.page_for(outline, id_of(outline, name)))
}

test "in the report, a company with several readings has its comparison after its page" {
  outline = outline_file.practice()
  written = report_of(outline)
  for name in ["Blue Heron Nominees", "Kestrel Ports", "Tidewater Leasing", "Saltmarsh Finance"] {
    expect written.contains("=\n{page_of(name, outline)}\n{comparison_of(name, outline)}")
  }

  expect written.contains("=\n{page_of("Northgate Capital", outline)}\n\nHarbor Light Shipping\n=")
  expect written.count("Guesses that decide control") == 4
}

test "the report says that a company has too many readings, and compares the others" {
  crowded = each(List.filled(11, "ann/bo 6? Co"), List.filled(70, "ann/bo 1? Co")).join(", ")
  outline = outline_of("{crowded}, ann/bo 60? Side, ann 60? Lone")
  written = report_of(outline)
  expect written.contains("{page_of("Co", outline)}\nCo: not compared")
  expect written.contains("{page_of("Side", outline)}\nSide: 2 readings\n")
  expect written.ends_with(page_of("Lone", outline))
}

test "the report has every company, and nothing that a terminal would obey" {
  written = report_of(outline_of("ann 60 A, A 60 B\x1b[2J, ann/bo 5? B\x1b[2J"))
  expect written.contains("\nA\n=\nControl: ann\n") and written.contains("=====\nControl: ann\n")
  expect not written.contains("\x1b")
}

test "a majority that includes a guess but doesn't need it says so" {
  expect page_of("A", outline_of("ann 51 A, ann 6? A")).contains(
    "\n  ann controls it with 57% of the votes (51% + 6%). It doesn't need a guess: without them it's 51%.\n"
  )
}

test "a person whom a guess cuts off is listed at 0%, with what the filings give" {
  outline = outline_of("ann 60 Top, Top 90 Sub, Sub 5? Top")
  conclusion = "  ? ann gets 0%. This depends on a guess: without guesses it's 54%.\n"
  text = page_of("Sub", outline)
  expect text.lines()[1] == "Profits: ann 0% ? · unknown 10% ? · unresolved 90% ?"
  expect text.contains(conclusion)
  expect page_of("ann", outline).contains("{conclusion}\nSources\n")
  expect report_of(outline).contains(conclusion)
}

test "a company stays on the page of a person who's cut off, until the guess is confirmed" {
  filed = "ann 100:60 Top, Top 40 Sub, bo 60 Sub"
  guessed = outline_of("{filed}, Sub 0:5? Top")
  expect page_of("Sub", guessed).lines()[1] == "Profits: bo 60% · ann 0% ? · unresolved 40% ?"
  expect page_of("ann", guessed)
    .contains("\nSub\n  ? ann gets 0%. This depends on a guess: without guesses it's 40%.\n\n")

  confirmed = outline_of("{filed}, Sub 0:5 Top")
  expect page_of("Sub", confirmed).lines()[1] == "Profits: bo 60% · unresolved 40%"
  expect not page_of("ann", confirmed).lines().has("Sub")
}

test "the list of circular holdings has their votes too, where those differ" {
  text = page_of("Top", outline_of("ann 100:30 Top, Top 90 Sub, Sub 0:25 Top"))
  expect text.contains("""
    Circular holdings, which are left unresolved
      Top → 90% Sub (circular) [3]
      Sub → 0% (votes 25%) Top (circular) [2]
    """)
}

// Returns the text without the characters that nobody can see. A Hangul vowel or final consonant
// takes no column, so the screen can't draw one outside a syllable.
fn as_read(text: Str) -> Text {
  seen = text.char_list().filter(char => {
    is_jamo = char is '\u{1160}'..='\u{11ff}' | '\u{d7b0}'..='\u{d7ff}'
    not (unicode.is_default_ignorable(char) or unicode.category(char) is :format or is_jamo)
  })

  seen.map(char => "{char}").join("")
}

fn check_reads_as_on_screen(char: Char) {
  var outline = Outline.new()
  ann = outline.add_party("A{char}nn", :person)
  _ = outline.add_holding(ann, "C{char}o", Terms { ..filed("60"), source: "No{char}te" })
  var screen = Screen(outline, (80, 50))
  shown = screen.press(down).lines().first_where(line => line.contains("  [1] ")).map(as_read)

  lines = report_of(outline).split('\n').map(line => Text(line))
  written = lines.first_where(line => line.starts_with("  [1] ")) else panic("there's no source")
  expect shown is some(line) and line.contains(as_read(written))
  expect not lines.any(one => one.char_list().any(part => part.is_unsafe_to_print()))
}

test "names and notes read in the report as on the screen, whatever is in them" (char: Char) {
  check_reads_as_on_screen(char)
}

test "each character that a terminal mustn't be sent reads in the report as on the screen" {
  for code in 0..0x110000 {
    if Char.of(u32(code)) is some(char) and char.is_unsafe_to_print() {
      check_reads_as_on_screen(char)
    }
  }
}
