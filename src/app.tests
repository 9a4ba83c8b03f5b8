import ./helpers { filed, id_of, outline_of }
import ./outline { Refusal }
import ./outline_file
import ./register { Stake }

fn App.page_text(self) -> Text { page.plain_text(@page.value) }

test "a new holding is selected, even under a fold, and its findings are shown" {
  var app = App(outline_of("ann 60 A"))
  app.go_out()
  app.apply(:add_holding(id_of(app.outline(), "A"), "B", filed("75")))
  expect app.selected == 2 and app.page_text().starts_with("Control: ann\nProfits: ann 45%")
}

test "a move says whose control it changes, and the pinned page follows it" {
  var app = App(outline_file.practice())
  app.select(3)
  app.toggle_pin()
  guess = HoldingId { company: id_of(app.outline(), "Blue Heron Nominees"), position: 0 }
  app.go_to(:holding(guess))

  app.apply(:move(guess, id_of(app.outline(), "Dario Quill")))
  expect app.notice.starts_with(
    "Moved to Dario Quill. Control changes in 4 companies. Blue Heron Nominees: Dario Quill ? · Kestrel Ports: nobody known ?"
  )
  expect app.place() == :holding(guess) and app.page_text().contains("Dario Quill gets 15%")
}

test "a move says so when a circle leaves the same party's control unresolved" {
  var app = App(outline_of("A 90 B, bo/B 1? A"))
  guess = HoldingId { company: id_of(app.outline(), "A"), position: 0 }
  app.apply(:move(guess, id_of(app.outline(), "B")))
  expect app.notice == "Moved to B. Control changes in 1 company. B: unresolved ?"
}

test "changes are undone and redone in order, and one that's refused isn't among them" {
  first = outline_of("ann 60 A")
  var app = App(first)
  app.apply(:add_party("Bo", :person))
  app.apply(:add_holding(id_of(app.outline(), "Bo"), "A", filed("40")))
  last = copy app.outline()
  expect app.apply(:add_holding(id_of(last, "Bo"), "A", filed("1"))) fails Refusal { .. }

  for _ in 0..2 { app.undo() }
  expect app.outline() == first and app.selected == 0
  for _ in 0..3 { app.redo() }
  expect app.outline() == last and app.notice == "There's nothing to redo."
}

test "a new change can't be overwritten by a redo" {
  var app = App(Outline.new())
  app.apply(:add_party("Ann", :person))
  app.undo()
  app.apply(:add_party("Bo", :person))
  app.redo()
  expect app.outline().find("Bo") is not none and app.outline().find("Ann") is none
}

test "removing the last party leaves nothing selected or pinned" {
  var app = App(Outline.new())
  app.apply(:add_party("Ann", :person))
  app.toggle_pin()
  app.apply(:remove(:top(id_of(app.outline(), "Ann"))))
  expect app.place() is none and app.subject is none and not app.is_pinned
}

type Person = ann | bo | cy | di
type Step = move(Person) | rule_out(Person) | delete(Person) | toggle_guess
type Steps = List<(u8, Step)> where it.size <= 24

// A holding as a reporter would describe it. `rivals` are in the order that Space tries them.
data Held { owner: Person, is_guess: Bool, rivals: List<Person> = [] }

// Returns whether the step is allowed.
fn take_step(edit model: List<Held>, at: Size, step: Step) -> Bool {
  match step {
    :move(person) => {
      if not model[at].is_guess { return false }
      model[at].rivals = (model[at].rivals + [model[at].owner]).filter(rival => rival != person)
      model[at].owner = person
    }
    :rule_out(person) => model[at].rivals.retain(rival => rival != person)
    :delete(person) => {
      if model.any(held => held.owner == person) { return false }
      for edit held in model { held.rivals.retain(rival => rival != person) }
    }
    :toggle_guess => model[at] = Held { owner: model[at].owner, is_guess: not model[at].is_guess }
  }

  true
}

test "a stake changes hands only when it's moved as a guess, and keeps its terms" (steps: Steps) {
  start = outline_of("ann 10:20? A, bo 30 A, cy 5? B, di 50? B")
  holdings = ["A", "B"].flat_map(name => {
    List.filled_by(2, position => HoldingId { company: id_of(start, name), position })
  })

  var app = App(start)
  var model = Person.all.map(owner => Held { owner, is_guess: owner is not :bo })
  for (choice, step) in steps {
    at = choice % holdings.size
    terms = copy app.outline().stake(holdings[at]).terms
    change: Change = match step {
      :move(person) => :move(holdings[at], id_of(app.outline(), person.name))
      :rule_out(person) => :rule_out(holdings[at], id_of(app.outline(), person.name))
      :delete(person) => :remove(:top(id_of(app.outline(), person.name)))
      :toggle_guess => :amend(holdings[at], Terms { ..terms, is_guess: not terms.is_guess })
    }

    var was_allowed = true
    app.apply(change) catch _ { was_allowed = false }
    expect was_allowed == take_step(edit model, at, step)

    // A namesake stands in for whoever was deleted, and inherits nothing.
    if was_allowed and step is :delete(person) { app.apply(:add_party(person.name, :person)) }
    for index, held in model {
      expect app.outline().stake(holdings[index]) == Stake {
        owner: id_of(app.outline(), held.owner.name),
        terms: Terms { ..start.stake(holdings[index]).terms, is_guess: held.is_guess },
        rivals: held.rivals.map(rival => id_of(app.outline(), rival.name)),
      }
    }
  }
}

test "several moves are one change, which keeps the same findings showing" {
  first = outline_of("bo/ann 30? Top, cy/ann 30? Top, Top 60 Sub")
  (top, ann) = (id_of(first, "Top"), id_of(first, "ann"))
  var app = App(first)
  app.go_to(:holding(HoldingId { company: id_of(first, "Sub"), position: 0 }))
  app.apply(:move_all(List.filled_by(2, position => Move {
    holding: HoldingId { company: top, position },
    owner: ann,
  })))

  expect app.notice.starts_with("Moved 2 guesses. Press u to undo. Control changes in 2 companies.")
  expect app.subject == id_of(first, "Sub") and app.page_text().starts_with("Control: ann ?")
  app.undo()
  expect app.outline() == first
}

test "a company stays selected when moves take away its row at the top level" {
  first = outline_of("Co/ann 60? Co")
  company = id_of(first, "Co")
  guess = HoldingId { company, position: 0 }
  var app = App(first)
  app.go_to(:top(company))
  app.apply(:move_all([Move { holding: guess, owner: id_of(first, "ann") }]))
  expect app.place() == :holding(guess) and app.subject == company
  app.undo()
  expect app.place() == :top(company)
}

const two_spellings = "ann 30 Co, ann 25 Ltd, bo 20 Ltd, Ltd 60 Dock"

fn App.go_to_name(edit self, name: Str) { @go_to_party(id_of(@outline(), name)) }

fn App.merge_names(edit self, gone: Str, kept: Str) {
  @apply(:merge(Merge { gone: id_of(@outline(), gone), kept: id_of(@outline(), kept) }))
}

test "a merge is one change, which selects the merged party, even under a fold" {
  first = outline_of(two_spellings)
  var app = App(first)
  app.go_out()
  app.go_to(:holding(HoldingId { company: id_of(first, "Ltd"), position: 1 }))
  place = app.place()
  app.merge_names("Ltd", "Co")
  expect app.place()?.party() == id_of(first, "Co") and app.page_text().starts_with("Control: ann")
  expect app.notice
    == "Merged. Press u to undo. Control changes in 2 companies. Co: ann · Dock: ann"

  merged = copy app.outline()
  app.undo()
  expect app.outline() == first and app.place() == place
  app.redo()
  expect app.outline() == merged
}

test "findings that are pinned on either party show the merged one, also after a redo" {
  (pinned, shown) = each(("Ltd", "Co"), ("Co", "Co"), ("Dock", "Dock"))
  var app = App(outline_of(two_spellings))
  redoes = each(0..3)
  for count in 0..redoes {
    if count == 0 { app.merge_names("Ltd", "Co") } else { app.redo() }
    app.undo()
  }

  app.go_to_name(pinned)
  app.toggle_pin()
  if redoes == 0 { app.merge_names("Ltd", "Co") } else { app.redo() }
  expect app.is_pinned and app.subject == id_of(app.outline(), shown)
  expect app.place()?.party() == id_of(app.outline(), "Co")

  app.undo()
  expect app.is_pinned and app.subject == id_of(app.outline(), shown)
}

test "a pin doesn't follow a merge that was undone" {
  var app = App(outline_of("ann 60 Co"))
  app.apply(:add_party("A. Lee", :person))
  app.merge_names("A. Lee", "ann")
  app.undo()
  app.toggle_pin()
  expect app.subject == id_of(app.outline(), "A. Lee")
  app.undo()
  expect not app.is_pinned
}
