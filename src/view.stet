// The whole screen, and the keys that work anywhere in it.
import extra/term_ui as ui
import ./app { App }
import ./details_view
import ./entry_dialog { Entry }
import ./exchange_dialog { Chooser }
import ./grid_view
import ./styles

pub type Dialog = entry(Entry) | exchange(Chooser)

pub data Screen {
  app: App,
  dialog: Dialog? = none,
  // The view has no files. Main does the saving and exporting, and these are how they talk.
  wants_export: Bool = false,
  save_error: Text? = none,
}

// This runs again after every key or timer, so it changes the state only inside a handler.
pub fn show(edit screen: Screen) {
  ui.intercept_keys(_ => {
    screen.app.notice.clear()  // A notice lasts until the next key.
    false
  })

  summary(screen.app)
  if screen.save_error is some(reason) { ui.label("NOT SAVED: {reason}", style: styles.bad) }
  workings(edit screen)
  status_line(screen.app)
  if ui.is_pressed(:char('z')) { screen.app.undo() }
  if ui.is_pressed(:char('Z')) { screen.app.redo() }
  if ui.is_pressed(:char('e')) { screen.wants_export = true }
  if ui.is_pressed(:char('q')) { ui.quit() }
  show_dialog(edit screen)
}

fn workings(edit screen: Screen) {
  grid_view.show(edit screen.app)
  details_view.show(screen.app)

  if ui.is_pressed(:char('x')) { screen.dialog = :exchange(Chooser.at_cursor(screen.app)) }
  if ui.is_pressed(:char('X')) { screen.dialog = :exchange(Chooser.along_row(screen.app)) }
  if ui.is_pressed(:enter) { screen.dialog = :entry(Entry.new(screen.app, "")) }
  for digit in "0123456789".chars {
    if ui.is_pressed(:char(digit)) { screen.dialog = :entry(Entry.new(screen.app, "{digit}")) }
  }
}

fn show_dialog(edit screen: Screen) {
  edit dialog = screen.dialog else return
  is_done = match edit dialog {
    :entry(entry) => entry.show(edit screen.app)
    :exchange(chooser) => chooser.show(edit screen.app)
  }

  if is_done { screen.dialog = none }
}

fn summary(app: App) {
  review = app.review
  faults = review.faulty_cells().size
  ui.row(gap: 2, () => {
    ui.spacer()
    tally("{review.uncovered.size} uncovered", review.uncovered.size)
    tally(faults.with_noun("fault", "faults"), faults)
    tally(review.problems.size.with_noun("night problem", "night problems"), review.problems.size)
  })
}

fn tally(text: Str, count: Size) {
  ui.label(text, style: if count == 0 { styles.good } else { styles.bad })
}

fn status_line(app: App) {
  if not app.notice.is_empty() { return ui.label(app.notice, style: styles.warning) }
  ui.label("0-9/Enter add  Del remove  x/X exchange  z undo  e export  q quit", style: styles.muted)
}
