// The whole screen, and the keys that work anywhere in it.
import extra/term_ui as ui
import ./app { App }
import ./details_view
import ./entry_dialog { Entry }
import ./exchange_dialog { ExchangeChooser }
import ./export_dialog { Namer }
import ./exporting { Export }
import ./find_dialog { Finder }
import ./grid_view
import ./help_dialog
import ./night_view
import ./run_dialog { RunChooser }
import ./styles
import ./uncovered_view

pub type Dialog =
  | entry(Entry)
  | exchange(ExchangeChooser)
  | run(RunChooser)
  | find(Finder)
  | export(Namer)
  | help

pub table Page | title: Str  | keys: Str {
  workings     | "Workings"  | "0-9 add  Del remove  x exchange  z undo"
  night        | "Night"     | "↑↓ move  Enter show the train"
  uncovered    | "Uncovered" | "↑↓ move  Enter show where it fits"
}

pub data Screen {
  app: App,
  page: Page = :workings,
  night_line: Size = 0,
  uncovered_line: Size = 0,
  dialog: Dialog? = none,
  // The view has no files. Main does the saving and exporting, and these are how they talk.
  wanted_export: Export? = none,
  save_error: Text? = none,
  save_warning: Text? = none,
}

// This runs again after every key or timer, so it changes the state only inside a handler.
pub fn show(edit screen: Screen) {
  ui.intercept_keys(event => {
    screen.app.notice = none  // A notice lasts until the next key.
    if screen.dialog is not none { return false }
    match event {
      :key(:tab, :plain) => screen.turn_page(1)
      :key(:tab, :shift) => screen.turn_page(-1)
      else => return false
    }

    true
  })

  top_line(screen)
  if screen.save_error is some(reason) { ui.label("NOT SAVED: {reason}", style: styles.bad) }
  if screen.save_warning is some(warning) { ui.label(warning, style: styles.warning) }
  match screen.page {
    :workings => workings(edit screen)
    :night => night(edit screen)
    :uncovered => uncovered(edit screen)
  }

  status_line(screen)
  if ui.is_pressed(:char('z')) { screen.app.undo() }
  if ui.is_pressed(:char('Z')) { screen.app.redo() }
  if ui.is_pressed(:char('e')) { screen.wanted_export = :workings_and_stabling }
  if ui.is_pressed(:char('E')) { screen.dialog = :export(Namer.new()) }
  if ui.is_pressed(:char('?')) { screen.dialog = :help }
  if ui.is_pressed(:char('q')) { ui.quit() }
  show_dialog(edit screen)
}

fn Screen.turn_page(edit self, step: Int) {
  @page = Page.all[(Int(@page) + step).floor_mod(Page.all.size)]
}

fn workings(edit screen: Screen) {
  grid_view.show(edit screen.app)
  details_view.show(screen.app)

  if ui.is_pressed(:char('x')) {
    screen.dialog = :exchange(ExchangeChooser.at_cursor(screen.app))
  }

  if ui.is_pressed(:char('X')) {
    screen.dialog = :exchange(ExchangeChooser.along_row(screen.app))
  }

  if ui.is_pressed(:char('r')) { screen.dialog = :run(RunChooser.new(screen.app, :cursor)) }
  if ui.is_pressed(:char('R')) { screen.dialog = :run(RunChooser.new(screen.app, :fleet)) }
  if ui.is_pressed(:char('/')) { screen.dialog = :find(Finder.new()) }
  if ui.is_pressed(:enter) { screen.dialog = :entry(Entry.new(screen.app, "")) }
  for digit in "0123456789".chars {
    if ui.is_pressed(:char(digit)) { screen.dialog = :entry(Entry.new(screen.app, "{digit}")) }
  }
}

fn night(edit screen: Screen) {
  train = night_view.show(screen.app.review.value, edit screen.night_line) else return
  screen.app.move_to(train, screen.app.review.plan.rows[train].size)
  screen.page = :workings
}

fn uncovered(edit screen: Screen) {
  cell = uncovered_view.show(screen.app.review.value, edit screen.uncovered_line) else return
  screen.app.move_to(cell.train, cell.column)
  screen.page = :workings
}

fn show_dialog(edit screen: Screen) {
  edit dialog = screen.dialog else return
  is_done = match edit dialog {
    :entry(entry) => entry.show(edit screen.app)
    :exchange(chooser) => chooser.show(edit screen.app)
    :run(chooser) => chooser.show(edit screen.app)
    :find(finder) => finder.show(edit screen.app)
    :export(namer) => namer.show(edit screen.wanted_export)
    :help => help_dialog.show()
  }

  if is_done { screen.dialog = none }
}

fn top_line(screen: Screen) {
  review = screen.app.review
  faults = review.faulty_cells().size
  ui.row(gap: 2, () => {
    for page in Page.all {
      if page == screen.page {
        ui.label("[{page.title}]", style: styles.strong)
      } else {
        ui.label(" {page.title} ", style: styles.muted)
      }
    }

    ui.spacer()
    tally("{review.uncovered.size} uncovered", review.uncovered.size)
    tally(faults.with_noun("fault", "faults"), faults)
    tally(review.problems.size.with_noun("night problem", "night problems"), review.problems.size)
  })
}

fn tally(text: Str, count: Size) {
  ui.label(text, style: if count == 0 { styles.good } else { styles.bad })
}

fn status_line(screen: Screen) {
  match screen.app.notice {
    some(:one_line(text)) => ui.label(text, style: styles.warning)
    some(:wrapped(text)) => ui.text(text, style: styles.warning)
    none => ui.label("{screen.page.keys}  Tab page  e export  ? keys  q quit", style: styles.muted)
  }
}
