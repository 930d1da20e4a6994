// The whole screen, and the keys that work anywhere in it.
import extra/term_ui as ui
import ./app { App }
import ./details_view
import ./grid_view
import ./styles

// This runs again after every key or timer, so it changes the state only inside a handler.
pub fn show(edit app: App) {
  ui.intercept_keys(_ => {
    app.notice.clear()  // A notice lasts until the next key.
    false
  })

  summary(app)
  grid_view.show(edit app)
  details_view.show(app)
  status_line(app)
  if ui.is_pressed(:char('z')) { app.undo() }
  if ui.is_pressed(:char('Z')) { app.redo() }
  if ui.is_pressed(:char('q')) { ui.quit() }
}

fn summary(app: App) {
  review = app.review
  faults = review.faulty_cells().size
  ui.row(gap: 2, () => {
    ui.spacer()
    tally("{review.uncovered.size} uncovered", review.uncovered.size)
    tally(faults.with_noun("fault", "faults"), faults)
    tally(review.problems.size.with_noun("night problem", "night problems"), review.problems.size)
  })
}

fn tally(text: Str, count: Size) {
  ui.label(text, style: if count == 0 { styles.good } else { styles.bad })
}

fn status_line(app: App) {
  if not app.notice.is_empty() { return ui.label(app.notice, style: styles.warning) }
  ui.label("Del remove  z undo  q quit", style: styles.muted)
}
