import ./helpers { filed, id_of, outline_of }

test "a name is the same whatever its case and spacing" {
  var outline = Outline.new()
  acme = outline.add_party("  Émile \t Acme ", :company)
  expect outline.name(acme) == "Émile Acme" and outline.find("émile  ACME") == acme
  expect outline.add_party("ÉMILE ACME", :person) fails Refusal {
    message: "Émile Acme is already in the outline.",
  }

  expect outline.add_party(" ", :person) fails Refusal { message: "A name can't be blank." }
}

test "a party that's renamed keeps its holdings and frees its name" {
  var outline = outline_of("ann 60 Acme")
  (ann, acme) = (id_of(outline, "ann"), id_of(outline, "Acme"))
  expect outline.rename(ann, "acme") fails Refusal { .. }
  outline.rename(ann, "ANN")
  outline.rename(ann, "Anna")
  expect outline.name(outline.stake(HoldingId { company: acme, position: 0 }).owner) == "Anna"
  expect outline.find("ann") is none and outline.find("anna") == ann
}

test "a holding that's refused says why, and changes nothing" {
  before = outline_of("ann 60:70 Acme")
  (company, terms, expected) = each(
    ("Acme", filed("41"), "That's more than the whole: 40% of the profits is left."),
    ("Acme", filed("40"), "That's more than the whole: 30% of the votes is left."),
    ("New", filed("101"), "That's more than the whole: 100% of the profits is left."),
    ("New", filed("0"), "A holding needs some of the profits or some of the votes."),
    ("New", Terms { ..filed("5"), source: " " }, "A holding needs a source note."),
    ("", filed("5"), "A name can't be blank."),
    ("Ann", filed("5"), "ann is a person, and can't be owned."),
  )

  var outline = copy before, message = ""
  _ = outline.add_holding(id_of(outline, "ann"), company, terms) catch e { message = e.message }
  expect message == expected and outline == before
}

test "an amended stake may take what the others leave" {
  var outline = outline_of("ann 60 Acme, bo 30 Acme")
  holding = HoldingId { company: id_of(outline, "Acme"), position: 0 }
  expect outline.amend(holding, filed("71")) fails Refusal {
    message: "That's more than the whole: 70% of the profits is left.",
  }

  outline.amend(holding, filed("70"))
  expect outline.stake(holding).terms == filed("70")
}

test "a party is removed only once it's in no holding, and then it's no candidate either" {
  var outline = outline_of("ann 60? Acme")
  (ann, acme) = (id_of(outline, "ann"), id_of(outline, "Acme"))
  expect outline.remove_party(each(ann, acme)) fails Refusal { .. }

  holding = HoldingId { company: acme, position: 0 }
  outline.move_holding(holding, outline.add_party("bo", :person))
  expect outline.stake(holding).rivals == [ann]
  outline.remove_party(ann)
  expect outline.stake(holding).rivals.is_empty() and outline.find("ann") is none
}

fn Outline.merge_names(edit self, gone: Str, kept: Str) {
  @merge(Merge { gone: id_of(self, gone), kept: id_of(self, kept) })
}

// Lists a company's stakes as `outline_of` reads them, without their votes.
fn Outline.stakes_text(self, company: Str) -> Text {
  stakes = @party(id_of(self, company)).register.stakes.map(stake => {
    names = stake.candidates().map(id => Text(@name(id))).join("/")
    mark = if stake.terms.is_guess { "?" } else { "" }
    "{names} {percent.text(stake.terms.profits).trim_suffix("%")}{mark}"
  })

  stakes.join(", ")
}

test "the company that's kept takes over the other's shareholders, holdings and candidacies" {
  var outline = outline_of("ann 25 Ltd, bo 20 Ltd, ann 25 Co, Ltd 60 Dock, bo/Ltd 5? Dock")
  outline.merge_names("Ltd", "Co")
  expect outline.stakes_text("Co") == "ann 25, ann 25, bo 20"
  expect outline.stakes_text("Dock") == "Co 60, bo/Co 5?"
  expect outline.find("Ltd") is none and outline.parties.size == 4
}

test "a stake that one merged company had in the other is kept, as a stake in itself" {
  var outline = outline_of("Co 60 Ltd, Ltd 10 Co, Ltd/Co 5? Ltd")
  outline.merge_names("Ltd", "Co")
  expect outline.stakes_text("Co") == "Co 10, Co 60, Co 5?"
}

test "a guess names a merged party once, as its holder if either held it" {
  (before, after) = each(
    ("lee/ann/bo", "ann/bo"),
    ("ann/bo/lee", "ann/bo"),
    ("lee/ann", "ann"),
    ("bo/lee/cy/ann/di", "bo/cy/ann/di"),
    ("bo/ann/cy/lee/di", "bo/cy/ann/di"),
  )

  var outline = outline_of("{before} 60? Co")
  outline.merge_names("lee", "ann")
  expect outline.stakes_text("Co") == "{after} 60?"
}

test "a merge that's refused says why, and changes nothing" {
  before = outline_of("ann 60:10 Co, ann 41:10 Rich, bo 10:91? Loud")
  (gone, kept, expected) = each(
    ("ann", "Co", "A person and a company can't be merged."),
    ("Co", "ann", "A person and a company can't be merged."),
    ("Rich", "Co", "over 100% of the profits"),
    ("Loud", "Co", "over 100% of the votes"),
  )

  var outline = copy before, message = ""
  outline.merge_names(gone, kept) catch e { message = e.message }
  expect message.contains(expected) and outline == before
}

test "companies whose stakes make exactly the whole can be merged" {
  var outline = outline_of("ann 1/3 Co, bo 2/3 Ltd")
  outline.merge_names("Ltd", "Co")
  expect not outline.party(id_of(outline, "Co")).register.has_remainder()
}
