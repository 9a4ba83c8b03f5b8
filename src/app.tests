import ./helpers { filed, id_of, outline_of }
import ./outline { Refusal }
import ./outline_file

fn App.page_text(self) -> Text { page.plain_text(@page.value) }

test "a new holding is selected, even under a fold, and its findings are shown" {
  var app = App(outline_of("ann 60 A"))
  app.go_out()
  app.apply(:add_holding(id_of(app.outline(), "A"), "B", filed("75")))
  expect app.selected == 2 and app.page_text().starts_with("Control: ann\nProfits: ann 45%")
}

test "a move says whose control it changes, and the pinned page follows it" {
  var app = App(outline_file.practice())
  app.select(3)
  app.toggle_pin()
  guess = HoldingId { company: id_of(app.outline(), "Blue Heron Nominees"), position: 0 }
  app.go_to(:holding(guess))

  app.apply(:move(guess, id_of(app.outline(), "Dario Quill")))
  expect app.notice.starts_with(
    "Moved to Dario Quill. Control changes in 4 companies. Blue Heron Nominees: Dario Quill ? · Kestrel Ports: nobody known ?"
  )
  expect app.place() == :holding(guess) and app.page_text().contains("Dario Quill gets 15%")
}

test "changes are undone and redone in order, and one that's refused isn't among them" {
  first = outline_of("ann 60 A")
  var app = App(first)
  app.apply(:add_party("Bo", :person))
  app.apply(:add_holding(id_of(app.outline(), "Bo"), "A", filed("40")))
  last = copy app.outline()
  expect app.apply(:add_holding(id_of(last, "Bo"), "A", filed("1"))) fails Refusal { .. }

  for _ in 0..2 { app.undo() }
  expect app.outline() == first and app.selected == 0
  for _ in 0..3 { app.redo() }
  expect app.outline() == last and app.notice == "There's nothing to redo."
}

test "a new change can't be overwritten by a redo" {
  var app = App(Outline.new())
  app.apply(:add_party("Ann", :person))
  app.undo()
  app.apply(:add_party("Bo", :person))
  app.redo()
  expect app.outline().find("Bo") is not none and app.outline().find("Ann") is none
}

test "removing the last party leaves nothing selected or pinned" {
  var app = App(Outline.new())
  app.apply(:add_party("Ann", :person))
  app.toggle_pin()
  app.apply(:remove(:top(id_of(app.outline(), "Ann"))))
  expect app.place() is none and app.subject is none and not app.is_pinned
}
