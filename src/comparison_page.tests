import ./helpers { id_of, outline_of }
import ./outline_file

fn text_of(name: Str, outline: Outline) -> Text {
  page.plain_text(page_for(outline, id_of(outline, name)))
}

// Returns the lines under a heading, without their moves.
fn section(text: Str, heading: Str) -> List<Text> {
  rest = text.cut_text("\n{heading}\n").1 else panic("there's no {heading}")
  lines = rest.cut_text("\n\n").0.lines()
  lines.filter(line => not line.starts_with("    ")).map(line => Text(line.trim()))
}

fn guesses(count: Size, holding: Str) -> Text { List.filled(count, holding).join(", ") }

test "Kestrel Ports is compared across its three readings" {
  expect text_of("Kestrel Ports", outline_file.practice()) == """
    Kestrel Ports: 3 readings

    Control
      ? Ivo Brandt in 1 of 3
        move 100% Blue Heron Nominees from Marta Voss to Ivo Brandt
      ? Marta Voss in 1 of 3
        this reading
      ? nobody known in 1 of 3
        move 100% Blue Heron Nominees from Marta Voss to Dario Quill
      By the filings alone: nobody known

    Guesses that decide control
      Marta Voss in Blue Heron Nominees (guess, or Ivo Brandt, or Dario Quill): Its mail goes to a law firm that all three use

    Profits
      ? Ivo Brandt 35% to 50% (by the filings alone 35%)
        least: this reading
        most: move 100% Blue Heron Nominees from Marta Voss to Ivo Brandt
      Lena Okafor 18.975%
      ? Marta Voss 2.53% to 17.53% (by the filings alone 2.53%)
        least: move 100% Blue Heron Nominees from Marta Voss to Ivo Brandt
        most: this reading
      ? Dario Quill 0% to 15% (by the filings alone 0%)
        least: this reading
        most: move 100% Blue Heron Nominees from Marta Voss to Dario Quill
      ? unknown 28.495% (by the filings alone 43.495%)

    """
}

test "a company can be an answer, and what never changes has no mark and no moves" {
  outline = outline_file.practice()
  expect section(text_of("Tidewater Leasing", outline), "Control") == [
    "? Ivo Brandt in 1 of 3",
    "? Kestrel Ports in 1 of 3",
    "? Marta Voss in 1 of 3",
    "By the filings alone: Kestrel Ports",
  ]

  saltmarsh = text_of("Saltmarsh Finance", outline)
  expect saltmarsh.contains("Control\n  unresolved in 3 of 3\n  By the filings alone: unresolved\n")
  expect saltmarsh.ends_with("\n  unresolved 45%\n")
  expect section(saltmarsh, "Guesses that decide control") == ["None"]

  expect text_of("Northgate Capital", outline) == """
    Northgate Capital: 1 reading

    Control
      Marta Voss in 1 of 1
      By the filings alone: Marta Voss

    Guesses that decide control
      None

    Profits
      Lena Okafor 75%
      Marta Voss 10%
      unknown 15%

    """
}

test "two guesses can decide control together, and one with no votes doesn't" {
  text =
    text_of("Co", outline_of("ann 30 Co, bo 20 Co, bo/ann 15? Co, cy/ann 10? Co, cy/bo 5:0? Co"))
  expect text.starts_with("""
    Co: 8 readings

    Control
      ? ann in 2 of 8
        move 15% Co from bo to ann; move 10% Co from cy to ann
      ? nobody known in 6 of 8
        this reading
    """)
  expect section(text, "Guesses that decide control")
    == ["bo in Co (guess, or ann): Filing", "cy in Co (guess, or ann): Filing"]
  expect section(text, "Profits") == [
    "? ann 30% to 55% (by the filings alone 30%)",
    "? bo 20% to 40% (by the filings alone 20%)",
    "? cy 0% to 15% (by the filings alone 0%)",
    "? unknown 20% (by the filings alone 50%)",
  ]
}

test "what every reading agrees on is still marked if the filings alone don't" {
  (guess, count, title) = each(("East/West", 2, "2 readings"), ("ann", 1, "1 reading"))
  expect text_of("Co", outline_of("ann 100 East, ann 100 West, {guess} 60? Co")) == """
    Co: {title}

    Control
      ? ann in {count} of {count}
      By the filings alone: nobody known

    Guesses that decide control
      None

    Profits
      ? ann 60% (by the filings alone 0%)
      ? unknown 40% (by the filings alone 100%)

    """
}

test "a guess that closes a circle in one reading decides control below it" {
  outline = outline_of("ann 60 Top, Top 90 Sub, bo/Sub 5? Top")
  sub = text_of("Sub", outline)
  expect section(sub, "Control")
    == ["? ann in 1 of 2", "? unresolved in 1 of 2", "By the filings alone: ann"]
  expect section(sub, "Guesses that decide control") == ["bo in Top (guess, or Sub): Filing"]
  expect section(sub, "Profits") == [
    "? ann 0% to 54% (by the filings alone 54%)",
    "? bo 0% to 4.5% (by the filings alone 0%)",
    "? unknown 10% to 41.5% (by the filings alone 46%)",
    "? unresolved 0% to 90% (by the filings alone 0%)",
  ]

  top = text_of("Top", outline)
  expect section(top, "Control")[0] == "ann in 2 of 2" and section(top, "Profits")[0] == "ann 60%"
}

test "1,024 readings are compared, and like stakes are told apart" {
  outline = outline_of("{guesses(10, "ann/bo 6? Co")}, ann/bo 60? Side")
  text = text_of("Co", outline)
  expect text.starts_with("Co: 1,024 readings\n")
  expect section(text, "Control")[..3]
    == ["? ann in 11 of 1,024", "? bo in 11 of 1,024", "? nobody known in 1,002 of 1,024"]
  expect section(text, "Guesses that decide control").size == 10

  routes = [4, 6, 8].map(at => text.lines()[at].trim())
  expect routes.map(one => one.count("move ")) == [0, 9, 2]
  expect routes[2] == "move 6% Co (stake 1) from ann to bo; move 6% Co (stake 2) from ann to bo"
}

test "a company with more readings isn't compared, but the others are" {
  crowded = each(guesses(11, "ann/bo 6? Co"), guesses(70, "ann/bo 1? Co"))
  outline = outline_of("{crowded}, ann/bo 60? Side")
  expect text_of("Co", outline) == """
    Co: not compared, since it has over 1,024 readings
      Try confirming a guess, or ruling out a candidate.

    """
  expect text_of("Side", outline).starts_with("Side: 2 readings\n")
}

test "the commonest name comes first, and ties are alphabetical whatever the case or accents" {
  outline = outline_of("ann 100 East, ann 100 West, zed/Fox/émile/East/West/eve/Dog 60? Co")
  text = text_of("Co", outline)
  expect section(text, "Control")[..6].map(line => line.words().list()[1])
    == ["ann", "Dog", "émile", "eve", "Fox", "zed"]
  expect section(text, "Profits").map(line => line.words().list()[1])
    == ["ann", "émile", "eve", "zed", "unknown"]
}

test "an invisible character or a dotless i doesn't put a name out of order" {
  text = text_of("Co", outline_of("jo/ışık/\u{feff}bo 60? Co"))
  expect section(text, "Control")[..3].map(line => line.words().list()[1])
    == ["\u{feff}bo", "ışık", "jo"]
}

test "a person's comparison has their lines from each company, with the moves" {
  route = "move 100% Blue Heron Nominees from Marta Voss to Dario Quill"
  expect text_of("Dario Quill", outline_file.practice()) == """
    Blue Heron Nominees: 3 readings
      Control
        ? Dario Quill in 1 of 3
          {route}
      Profits
        ? Dario Quill 0% to 100% (by the filings alone 0%)
          least: this reading
          most: {route}

    Kestrel Ports: 3 readings
      Profits
        ? Dario Quill 0% to 15% (by the filings alone 0%)
          least: this reading
          most: {route}

    Tidewater Leasing: 3 readings
      Profits
        ? Dario Quill 0% to 9% (by the filings alone 0%)
          least: this reading
          most: {route}

    Saltmarsh Finance: 3 readings
      Profits
        ? Dario Quill 40% to 41.5% (by the filings alone 40%)
          least: this reading
          most: {route}

    """
}

test "what a person has by the filings alone, and in no reading, is shown and marked" {
  expect text_of("ann", outline_of("ann 60 Top, Top 90 Sub, Sub 5? Top")).ends_with("""
    Sub: 1 reading
      Control
        ? ann only by the filings alone
      Profits
        ? ann 0% (by the filings alone 54%)

    """)
}

test "a person can be above a company and have nothing in it" {
  expect text_of("ann", outline_of("ann 0:10 A, A 60 B"))
    == "No control and no profits in any reading.\n"
}

test "a company that isn't compared is named to each person who could be above it" {
  crowded = each(guesses(11, "ann/bo 6? Co"), guesses(70, "ann/bo 1? Co"))
  outline = outline_of("{crowded}, ann/bo 60? Side, cy 10 Side")
  text = text_of("bo", outline)
  expect text.starts_with("Co: not compared")
  expect text.contains("\nSide: 2 readings\n  Control\n    ? bo in 1 of 2\n")
  expect text.contains("\n    ? bo 0% to 60% (by the filings alone 0%)\n")
  expect text_of("cy", outline) == "Side: 2 readings\n  Profits\n    cy 10%\n"
}
