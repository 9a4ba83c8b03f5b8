import random
import ./helpers { filed, id_of }
import ./model
import ./outline { HoldingId, Party }

fn problem_with(holding: Str) -> Text {
  contents = `{"people":["Ann","Bo"],"companies":["Acme"],"holdings":[` + holding + "]}"
  _ = decode(contents).outline catch e { return e.message }
  ""
}

test "the practice tangle reads back the same, with its candidates in order" {
  outline = practice()
  expect decode(encode(outline)).outline == outline

  guess = outline.stake(HoldingId { company: id_of(outline, "Blue Heron Nominees"), position: 0 })
  expect outline.name(guess.owner) == "Marta Voss"
  expect guess.rivals.map(rival => Text(outline.name(rival))) == ["Ivo Brandt", "Dario Quill"]
}

test "any tangle reads back the same, with its votes, guesses and candidates" (seed: u64) {
  (_, outline) = model.world(seed)
  expect decode(encode(outline)).outline == outline
}

test "any name or note that's accepted reads back the same" (
  name: Text,
  company: Text,
  source: Text,
) {
  var outline = Outline.new()
  owner = outline.add_party(name, :person) catch _ { return }
  _ = outline.add_holding(owner, company, Terms { ..filed("1/7"), source }) catch _ { return }
  expect decode(encode(outline)).outline == outline
}

test "a file that breaks a rule is refused, with the place and the reason" {
  sixty = `{"owner":"Ann","company":"Acme","profits":"60%","source":"Filing"}`
  expect problem_with(sixty) == ""
  expect problem_with("{sixty},{sixty}")
    == "Holding 2 (Ann in Acme): That's more than the whole: 40% of the profits is left."
  expect problem_with(sixty.replace("Acme", "Acne")).contains("Acne isn't among")
  expect problem_with(sixty.replace("Ann", "Al")).contains("Al isn't among")
  expect problem_with(sixty.replace("60%", "most")).contains("isn't a percentage")
  expect problem_with(sixty.replace("}", `,"other_candidates":["Bo"]}`)).contains("Only a guess")
}

test "a misspelled field is refused, so that a guess can't pass for a fact" {
  misspelled = `{"owner":"Ann","company":"Acme","profits":"6","source":"Tip","is_gess":true}`
  expect problem_with(misspelled).contains(`"holdings[0].*": isn't known`)
}

fn file_of(people: [Text], companies: [Text]) -> Text {
  json.encode(SavedOutline { people, companies, holdings: [] })
}

test "a name that's now taken or blank gets the lowest number that nobody in the file has" {
  decoded = decode(file_of(["İpek", "\u{200b}"], ["ipek", "ıpek", "IPEK (2)", "\u{feff}"]))
  expect decoded.outline.parties.map((_, party) => party.name)
    == ["İpek", "\u{200b} (2)", "ipek (3)", "ıpek (4)", "IPEK (2)", "\u{feff} (3)"]
  expect decoded.new_names == ["\u{200b} (2)", "ipek (3)", "ıpek (4)", "\u{feff} (3)"]
}

test "names that no version could have saved are refused" {
  people: List<Text> = each(["Ann", "ANN"], ["İpek", "ipek", "Ipek"], [" "])
  expect decode(file_of(people, [])) fails Refusal { .. }
}

// Earlier versions allowed all of these together.
const old_names: List<Text> = [
  "Yıldız",
  "YILDIZ",
  "YİLDİZ",
  "Yıldız\u{200b}",
  "Yıldız (2)",
  "YILDIZ (2)",
  "yildiz (3)",
  "\u{200b}",
  "\u{200e} \u{ad}",
  "(2)",
  "unknown",
  "unknown (2)",
  "UNRESOLVED",
  "nobody\u{feff} known",
]

test "any older outline opens with the same parties, holdings and figures" (seed: u64) {
  (_, original) = model.world(seed)
  var rng = random.new(seed), spellings = copy old_names, contents = encode(original)
  rng.shuffle(edit spellings)
  for id, party in original.parties {
    contents = contents.replace("\"{party.name}\"", "\"{spellings[Int(id)]}\"")
  }

  decoded = decode(contents)
  expect decoded.outline.parties.keys() == original.parties.keys()
  for id, party in decoded.outline.parties {
    expect party == Party { ..original.parties[id], name: party.name }
    expect party.name.starts_with(spellings[Int(id)])
    expect decoded.new_names.has(party.name) == (party.name != spellings[Int(id)])
  }

  again = decode(encode(decoded.outline))
  expect again.outline == decoded.outline and again.new_names.is_empty()
}
