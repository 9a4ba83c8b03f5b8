// All that the screen shows: the App, any open dialog, and what the keys have asked main to do.
import ./app { App }
import ./chooser { Chooser }
import ./forms { HoldingForm, NameForm }
import ./page { Line }
import ./picker { Picker }
import ./register { PartyId }

pub type Dialog =
  | name(NameForm)
  | holding(HoldingForm)
  | picker(Picker)
  | help
  | comparison(Chooser)

pub data Desk {
  app: App,
  // Why the outline isn't saved, for as long as saving fails.
  save_problem: Text = "",
  // The view has no files of its own, so its caller writes the report and clears this.
  wants_report: Bool = false,
  // A comparison can take long, so the caller works that out too.
  wants_comparison: PartyId? = none,
  dialog: Dialog? = none,
}

pub fn Desk.new(take app: App) -> Desk { Desk { app } }

pub fn Desk.open_comparison(edit self, lines: [Line]) { @dialog = :comparison(Chooser(lines)) }
