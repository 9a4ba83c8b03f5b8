import ./helpers { filed, id_of }
import ./model
import ./outline { HoldingId }

fn problem_with(holding: Str) -> Text {
  contents = `{"people":["Ann","Bo"],"companies":["Acme"],"holdings":[` + holding + "]}"
  _ = decode(contents) catch e { return e.message }
  ""
}

test "the practice tangle reads back the same, with its candidates in order" {
  outline = practice()
  expect decode(encode(outline)) == outline

  guess = outline.stake(HoldingId { company: id_of(outline, "Blue Heron Nominees"), position: 0 })
  expect outline.name(guess.owner) == "Marta Voss"
  expect guess.rivals.map(rival => Text(outline.name(rival))) == ["Ivo Brandt", "Dario Quill"]
}

test "any tangle reads back the same, with its votes, guesses and candidates" (seed: u64) {
  (_, outline) = model.world(seed)
  expect decode(encode(outline)) == outline
}

test "any name or note that's accepted reads back the same" (
  name: Text,
  company: Text,
  source: Text,
) {
  var outline = Outline.new()
  owner = outline.add_party(name, :person) catch _ { return }
  _ = outline.add_holding(owner, company, Terms { ..filed("1/7"), source }) catch _ { return }
  expect decode(encode(outline)) == outline
}

test "a file that breaks a rule is refused, with the place and the reason" {
  sixty = `{"owner":"Ann","company":"Acme","profits":"60%","source":"Filing"}`
  expect problem_with(sixty) == ""
  expect problem_with("{sixty},{sixty}")
    == "Holding 2 (Ann in Acme): That's more than the whole: 40% of the profits is left."
  expect problem_with(sixty.replace("Acme", "Acne")).contains("Acne isn't among")
  expect problem_with(sixty.replace("Ann", "Al")).contains("Al isn't among")
  expect problem_with(sixty.replace("60%", "most")).contains("isn't a percentage")
  expect problem_with(sixty.replace("}", `,"other_candidates":["Bo"]}`)).contains("Only a guess")
}

test "a misspelled field is refused, so that a guess can't pass for a fact" {
  misspelled = `{"owner":"Ann","company":"Acme","profits":"6","source":"Tip","is_gess":true}`
  expect problem_with(misspelled).contains(`"holdings[0].*": isn't known`)
}
