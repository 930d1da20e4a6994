// Going to a trip or a train by its number.
import extra/term_ui as ui
import ./app { App }
import ./styles

pub type Finder { typed: Text = "", error: Text = "" }

pub fn Finder.new() -> Finder { Finder {} }

// Returns whether the dialog is finished.
pub fn Finder.show(edit self, edit app: App) -> Bool {
  var is_done = false
  ui.dialog("find", "Find", () => {
    if ui.text_input("name", edit @typed, placeholder: "Trip or train") {
      is_done = go_to(edit app, @typed.trim())
      if not is_done { @error = "There's no trip or train {@typed.trim()}." }
    }

    if @error.is_empty() {
      ui.label("Enter go there  Esc cancel", style: styles.muted)
    } else {
      ui.label(@error, style: styles.bad)
    }

    if ui.is_pressed(:escape) { is_done = true }
  })

  is_done
}

// Returns false if nothing has that name.
fn go_to(edit app: App, name: Str) -> Bool {
  if app.review.plan.day.find_trip(name) is some(trip) {
    match app.review.plan.cell_of(trip) {
      some(cell) => app.move_to(cell.train, cell.column)
      none => app.notify("{name} is uncovered.")
    }

    return true
  }

  app.move_to(app.review.plan.day.find_train(name) else return false, 0)
  true
}
