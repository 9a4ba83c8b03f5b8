import ./helpers { outline_of, share, two_kestrels }
import ./screens { Screen, clear_field, down, escape }
import ./outline_file

test "an outline is typed in from nothing" {
  var screen = Screen(Outline.new())
  expect screen.press("").contains("Press p to add a person")
  screen.press("pAnn\raAcme\r60\rAnnual return\r")
  text = screen.press("aBolt\t1/3\t51\tA tip\t \r")
  expect text.contains("└─ 60% Acme · 40% unknown · Annual return")
  expect text.contains(
    "   └─ 33 1/3% (votes 51%) Bolt (guess) · 66 2/3% (votes 49%) unknown · A tip"
  )
  expect text.contains("Control: Ann ?") and text.contains("Profits: Ann 20% ? · unknown 80% ?")
}

test "a holding that's refused stays in the form, to be corrected" {
  var screen = Screen(outline_of("ann 60 Acme"))
  expect screen.press("a\r").contains("Company has to be filled in.")
  expect screen.press("ac").contains("a new company, and not Acme")
  expect screen.press("me").contains("in the outline, with 40% unknown")
  expect screen.press("\rlots\rTip\r").contains(`"lots" isn't a share.`)
  expect screen.press("\x1b[Z\x1b[Z{clear_field}41\r").contains("40% of the profits is left.")
  expect screen.press("{clear_field}40\r").contains("Profits: ann 100%")
}

test "editing a holding keeps what isn't retyped" {
  var screen = Screen(outline_of("ann 1/7:60? A"))
  screen.press("{down}e\r")
  expect screen.desk.app.outline() == outline_of("ann 1/7:60? A")
  screen.press("e{clear_field}20\r")
  expect screen.desk.app.outline() == outline_of("ann 20:60? A")
}

test "an edit that confirms a guess and changes control says both" {
  var screen = Screen(outline_of("bo/ann 60? Co"), (139, 24))
  expect screen.press("{down}e{clear_field}40\t\t\t \r")
    .lines()
    .has(
      "Confirmed, so its other candidates are dropped. Press u to undo. Control changes in 1 company. Co: nobody known"
    )
}

test "the hint under Company says what the name means" {
  (typed, hint) = each(
    ("", "one that's in the outline, or a new one"),
    ("ann", "a person"),
    ("Unknown", "a name that isn't allowed"),
    ("co", "in the outline, with 90% (votes 40%) unknown"),
  )

  var screen = Screen(Outline.new())
  text = screen.press("pAnn\raCo\t10\t60\tFiling\r/Ann\ra{typed}")
  below = text.cut_text("Company ").1 else panic("the form isn't open")
  expect below.lines()[1].contains("  {hint}  ")
}

test "Escape changes nothing, and letters in a form aren't commands" {
  var screen = Screen(outline_of("ann 60 A"))
  screen.press("{down}{each("a", "e", "r", "p", "c")}qdu{escape}")
  expect not screen.press("").contains("Esc cancels") and not screen.session.has_quit()
  expect screen.desk.app.outline() == outline_of("ann 60 A")
}

test "no key that's held with Alt closes a dialog or runs a command" {
  before = outline_of("ann 60? A")
  var screen = Screen(before)
  screen.press("{down}{each("", "a", "e", "r", "p", "c", "m", "/")}")
  had_dialog = screen.press("").contains("Esc cancels")

  // A terminal sends Alt as an Esc before the key.
  for key in ' '..='\x7f' {
    expect screen.press("{escape}{Char(key)}").contains("Esc cancels") == had_dialog
    expect screen.desk.app.outline() == before and not screen.session.has_quit()
  }
}

test "a name that's taken is refused" {
  var screen = Screen(outline_of("ann 60 A"))
  expect screen.press("r{clear_field}a\r").contains("A is already in the outline.")
  expect screen.press("lice\r").contains("alice controls it")
}

fn Screen.rename(edit self, from: Str, to: Str) -> ignorable Text {
  @press("/{from}\rr{clear_field}{to}\r")
}

fn Screen.findings(edit self, name: Str) -> Text {
  @press("/{name}\r")
  page.plain_text(@desk.app.page.value)
}

test "renaming a company to another's name asks, and y merges them" {
  var screen = Screen(two_kestrels())
  question = screen.rename("Kestrel Ports Ltd", "kestrel ports")
  expect question.contains("Merge Kestrel Ports Ltd into Kestrel Ports?")
  text = screen.press("y")
  expect text.contains("╭ Kestrel Ports ─") and not text.contains("Esc cancels")
  expect screen.selection().contains("30% Kestrel Ports")
  names = screen.desk.app.outline().parties.map((_, party) => party.name)
  expect names == ["Ann", "Bo", "Kestrel Ports", "Dock"]

  kestrel = screen.findings("Kestrel Ports")
  expect kestrel.starts_with("Control: Ann\nProfits: Ann 55% · Bo 20% · unknown 25%\n")
  expect kestrel.contains("Shareholders\n  Ann: 30% [1]\n  Ann: 25% [2]\n  Bo: 20% [3]\n")
  expect kestrel.ends_with("""
      [1] Ann in Kestrel Ports: Bid
      [2] Ann in Kestrel Ports: Return
      [3] Bo in Kestrel Ports: Register

    """)
  expect screen.findings("Dock")
    .starts_with("Control: Ann\nProfits: Ann 33% · Bo 12% · unknown 55%\n")

  merged = copy screen.desk.app.outline()
  screen.press("u")
  expect screen.desk.app.outline() == two_kestrels()
  expect screen.findings("Dock").starts_with("Control: Kestrel Ports Ltd\n")
  screen.press("U")
  expect screen.desk.app.outline() == merged
}

test "only y answers the question, and Escape cancels it" {
  var screen = Screen(two_kestrels())
  screen.rename("Kestrel Ports Ltd", "kestrel ports")
  expect screen.press("\r\t nqdu{down}").contains("y merges") and not screen.session.has_quit()
  expect screen.press("{escape}y").contains("y merges")  // This is Alt-y.
  expect not screen.press(escape).contains("Esc cancels")
  expect screen.press("yu").contains("There's nothing to undo.")
  expect screen.desk.app.outline() == two_kestrels()
}

test "a guess stays a guess while its candidates are merged" {
  var screen = Screen(outline_of("lee/ann/bo 60? Co"))
  for (from, to) in [("lee", "A. Lee"), ("ann", "Ann"), ("bo", "Bo")] { screen.rename(from, to) }
  expect screen.press("/co\rv").contains("Co: 3 readings")
  screen.press(escape)

  screen.rename("A. Lee", "Ann")
  expect screen.press("y").contains("60% Co (guess, or Bo)")
  expect screen.findings("Co").contains("Ann: 60% (guess)")
  expect screen.press("v").contains("Co: 2 readings")
  screen.press(escape)

  screen.rename("Bo", "Ann")
  expect screen.press("y").contains("60% Co (guess) ")
  expect screen.findings("Co").starts_with("Control: Ann ?\n")
  expect screen.press("v").contains("Co: 1 reading ")
}

test "findings that were pinned on the company that goes are pinned on the one that stays" {
  var screen = Screen(two_kestrels())
  expect screen.press("/ltd\r.").contains("Kestrel Ports Ltd (pinned)")
  screen.rename("Kestrel Ports Ltd", "kestrel ports")
  expect screen.press("y/dock\r").contains("Kestrel Ports (pinned)")
}

test "a merge that can't be made is refused in the dialog, with no question" {
  (from, reason) = each(
    ("Dario Quill", "A person and a company can't be merged."),
    ("Northgate Capital", "over 100% of the profits"),
  )

  var screen = Screen.practice()
  text = screen.rename(from, "Kestrel Ports")
  expect text.contains(reason) and text.contains("Enter saves") and not text.contains("y merges")
  screen.press("y")
  expect screen.desk.app.revision == 0
}

test "a new spelling of a party's own name is no merge, and nor is adding a name that's taken" {
  var screen = Screen.practice()
  expect not screen.rename("Dario Quill", "DARIO QUILL").contains("Esc cancels")
  expect outline_file.encode(screen.desk.app.outline())
    == outline_file.encode(outline_file.practice()).replace("Dario Quill", "DARIO QUILL")

  (key, name) = each(("p", "Ivo Brandt"), ("c", "Kestrel Ports"))
  expect screen.press("{key}{name}\r").contains("{name} is already in the outline.")
  expect screen.desk.app.revision == 1
}

test "votes that were filled in stay when the profits are corrected, until they're cleared" {
  var screen = Screen(Outline.new())
  screen.press("pAnn\raCo\t60\t60\tFiling\r")
  expect screen.selection().contains("─ 60% Co")
  match each("at once", "reopened", "merged") {
    "reopened" => screen.reopen()
    "merged" => screen.press("cCo Ltd\r/Co\rr Ltd\ry")
    else => {}
  }

  expect screen.press("/Co\re").contains("Votes    60%")
  screen.press("{clear_field}10\r")
  expect screen.selection().contains("─ 10% (votes 60%) Co")
  expect screen.findings("Co").starts_with("Control: Ann\nProfits: Ann 10% · unknown 90%\n")

  expect screen.press("e\t{clear_field}\r").contains("Control: nobody known")
  expect screen.press("e{clear_field}70\r").contains("Control: Ann")
  expect screen.selection().contains("─ 70% Co")
}

// There are few, so that the two fields often agree. Some are one share in two spellings.
const figures: List<Text> = ["60", "3/5", "10", "33 1/3", "1/3", "1/3%", "512345/987654"]

type Edit = profits(u8) | votes(u8) | clear_votes | source | toggle_guess | undo_and_redo | reopen

test "after any edits, each figure is as it was last typed, and blank votes follow the profits" (
  edits: List<Edit>,
) {
  var screen = Screen(Outline.new()), profits = "60", votes = each("", "60", "10")
  screen.press("pAnn\raCo\t{profits}\t{votes}\tFiling\r")
  for step in edits.first_items(12) {
    match step {
      :profits(choice) => {
        profits = figures[choice % figures.size]
        screen.press("e{clear_field}{profits}\r")
      }
      :votes(choice) => {
        votes = figures[choice % figures.size]
        screen.press("e\t{clear_field}{votes}\r")
      }
      :clear_votes => {
        votes = ""
        screen.press("e\t{clear_field}\r")
      }
      :source => screen.press("e\t\ts\r")
      :toggle_guess => screen.press("g")
      :undo_and_redo => screen.press("uU")
      :reopen => screen.reopen()
    }

    shares = page.shares_text(share(profits), share(if votes == "" { profits } else { votes }))
    screen.press("/Co\r")
    expect screen.selection().contains("─ {shares} Co")
  }
}

fn check_one_company(first: Str, second: Str) {
  var screen = Screen(Outline.new())
  screen.press("pAnn\ra{first}\r30\rBid\r/Ann\ra{second}\r25\rReturn\r")
  expect screen.desk.app.outline().parties.map((_, party) => party.name) == ["Ann", first]
  expect screen.findings(second).starts_with("Control: Ann\nProfits: Ann 55% · unknown 45%\n")
}

test "an invisible character doesn't split a company" {
  pasted = each(
    "Kestrel Ports\u{200b}",
    "Kes\u{ad}trel Ports",
    "Kestrel Ports\u{200e}",
    "\u{feff}Kestrel Ports",
  )

  check_one_company("Kestrel Ports", pasted)
  check_one_company(pasted, "Kestrel Ports")
}

test "a name of invisible characters is blank" {
  var screen = Screen(Outline.new())
  expect screen.press("p{each("\u{200b}", "\u{200e} \u{feff}")}\r").contains("can't be blank")
  expect screen.desk.app.revision == 0
}

test "Turkish capitals don't split a company" {
  check_one_company("Yıldız", "YILDIZ")
  check_one_company("İpek", "ipek")
}

test "a name that would read as a finding is refused wherever a party is named, with the reason" {
  name = each("Unknown", "UNRESOLVED", "nobody known")
  keys = each(
    "p{name}\r",
    "c{name}\r",
    "r{clear_field}{name}\r",
    "a{name}\r5\rTip\r",
    "m{name}\r",
    "m{name}{down}\r",
  )

  var screen = Screen(outline_of("ann 60? Co"))
  expect screen.press("{down}{keys}").contains("would read as a finding")
  expect screen.desk.app.revision == 0

  screen.press(escape)
  screen.press(keys.replace(name, "Unknown buyer"))
  expect screen.desk.app.outline().find("Unknown buyer") is not none
}
