import random
import ./findings { Findings }
import ./helpers { filed, id_of, outline_of }
import ./model
import ./outline { Outline, Refusal }
import ./report
import ./screens { Screen, escape }

// Each is one letter, in all the ways that it's written here.
const letters: List<List<Text>> = [
  ["i", "I", "ı", "İ", "I\u{307}", "i\u{307}"],
  ["î", "Î", "ı\u{302}"],
  ["e", "E"],
  ["é", "É", "e\u{301}", "e\u{200b}\u{301}"],
  ["ß", "ss", "SS"],
  ["σ", "ς", "Σ"],
  ["ه"],
  ["山"],
]

const invisibles = "\u{ad}\u{34f}\u{61c}\u{180e}\u{200b}\u{200c}\u{200d}\u{200e}\u{200f}\u{202a}\u{202e}\u{2060}\u{2066}\u{3164}\u{fe0f}\u{feff}\u{fff9}\u{e0041}"

fn pick(edit rng: random.Rng, choices: [Text]) -> Text { choices[rng.below(choices.size)] }

// Returns an invisible character, or nothing.
fn unseen(edit rng: random.Rng) -> Text {
  if rng.below(2) == 0 { "" } else { pick(edit rng, invisibles.char_list().map(one => "{one}")) }
}

// Returns one way to write the words, which are given by their positions in `letters`.
fn spelling(edit rng: random.Rng, words: [List<Int>]) -> Text {
  var text = unseen(edit rng) + pick(edit rng, ["", " "])
  for at, word in words {
    if at > 0 {
      text.add(pick(edit rng, [" ", "  ", "\u{a0}", " \u{200b} "]))
    }

    for letter in word { text.add(unseen(edit rng) + pick(edit rng, letters[letter])) }
  }

  text + pick(edit rng, ["", " "]) + unseen(edit rng)
}

fn two_words(edit rng: random.Rng) -> List<List<Int>> {
  List.filled_by(2, _ => List.filled_by(1 + rng.below(3), _ => rng.below(letters.size)))
}

test "every spelling of a name leads to one party, wherever it's typed" (seed: u64) {
  var rng = random.new(seed), outline = outline_of("ann 60? A")
  words = two_words(edit rng)
  ann = id_of(outline, "ann")
  company = outline.add_holding(ann, spelling(edit rng, words), filed("30")).company
  whole = spelling(edit rng, words)
  part = spelling(edit rng, [words[0], words[1][..1]])

  expect outline.find(whole) == company
  expect outline.add_party(whole, :company) fails Refusal { .. }
  expect outline.merge_for(id_of(outline, "A"), whole)?.kept == company

  var screen = Screen(outline)
  expect screen.press("a{spelling(edit rng, words[..1])}").contains("a new company, and not ")
  screen.press(escape)
  screen.press("/{part}\r")
  expect screen.desk.app.subject == company
  screen.press("/A\rm{part}\r")
  expect screen.desk.app.outline().party(id_of(outline, "A")).register.stakes[0].owner == company
}

test "another letter, an accent or a space inside a word makes another name" (seed: u64) {
  var rng = random.new(seed), outline = Outline.new()
  words = two_words(edit rng)
  _ = outline.add_party(spelling(edit rng, words), :person)
  expect outline.find(spelling(edit rng, [words[0] + words[1]])) is none
  for letter in 0..letters.size {
    found = outline.find(spelling(edit rng, [[letter] + words[0][1..], words[1]]))
    expect (found is not none) == (letter == words[0][0])
  }
}

test "names that a reader can tell apart stay apart" {
  (first, second) = each(("Café", "Cafe"), ("J.P. Kestrel", "J. P. Kestrel"), ("Li An", "Lian"))
  var outline = Outline.new()
  expect outline.add_party(first, :company) != outline.add_party(second, :company)
}

const digits = ascii_set("0123456789")

test "whatever a summary says in place of a name can't be a name, in any spelling" (seed: u64) {
  (_, world) = model.world(seed)
  var rng = random.new(seed), outline = copy world
  found = Findings(Frozen.of(world))
  for company, _ in found.by_company {
    lines = report.page_for(found, company)
    parts = lines[1].text.trim_prefix("Profits: ").replace(" ?", "")
    payees = parts.split_text(" · ").map(part => Text(part.split_in(digits).list()[0]))
    for label in payees + [lines[0].text.trim_prefix("Control: ").trim_suffix(" ?")] {
      if label.starts_with("P") { continue }  // The parties are P0, P1 and so on.

      name = "{unseen(edit rng)} {pick(edit rng, [label, label.upper_ascii()])}"
      expect outline.add_party(name, :person) fails Refusal { .. }
      expect outline.add_holding(company, name, filed("5")) fails Refusal { .. }
      expect outline.rename(company, name) fails Refusal { .. }
    }
  }

  expect outline == world
}
