// Runs the view on the small day, with no terminal.
import extra/term_ui as ui
import extra/tui { Frame }
import ./app { App }
import ./plan { Plan }
import ./row_notation { rows_text }
import ./small_day
import ./view { Screen }
import ./wording

pub const up = "\x1b[A"
pub const down = "\x1b[B"
pub const right = "\x1b[C"
pub const left = "\x1b[D"
pub const home = "\x1b[H"
pub const end = "\x1b[F"
pub const delete = "\x1b[3~"
pub const page_up = "\x1b[5~"
pub const page_down = "\x1b[6~"
pub const all_covered = "101 102 | 201 202 | 301 302"

pub data Desk { screen: Screen, session: ui.Session }

pub fn Desk.new(rows: Str, size: (Int, Int) = (80, 24)) -> Desk {
  Desk.on(small_day.plan(rows), size)
}

// By default, the screen has room for the whole of a drawn day.
pub fn Desk.on(take plan: Plan, size: (Int, Int) = (120, 40)) -> Desk {
  Desk { screen: Screen { app: App.new(plan) }, session: ui.Session.new(size) }
}

pub fn Desk.frame(edit self, keys: Str) -> Frame {
  Desk { screen, session } = edit self
  session.send_keys(keys, uses_alt: false)
  session.render((edit provider) => with ui.View = edit provider { view.show(edit screen) })
}

// Returns the text on the screen after these keys, with each run of spaces as one.
pub fn Desk.press(edit self, keys: Str) -> Text {
  @frame(keys).text().lines().map(line => line.words().list().join(" ")).join("\n")
}

pub fn Desk.rows(self) -> Text { rows_text(@screen.app.review.plan) }

pub fn Desk.problem_texts(self) -> List<Text> {
  review = @screen.app.review
  review.problems.map(problem => wording.problem(review.plan.day.value, review.night, problem))
}

// The lines in the dialog that's on the screen, without its borders.
pub fn dialog_lines(screen: Str) -> List<Text> {
  screen.replace("┃", "│").lines().filter_map(line => {
    (_, inside) = line.cut_text("│")
    copy (try inside).cut_text("│").0.trim()
  })
}

// The lines between the dialog's offers and its keys, which the shortest terminals leave out.
fn scrolled_lines(screen: Str) -> List<Text> {
  lines = dialog_lines(screen)
  separator = lines.find_where(line => line.starts_with("──")) else panic("the dialog is open")
  keys = lines.find_where(line => line.contains("PgUp PgDn")) else lines.size
  copy lines[separator + 1..keys]
}

// A page can look like the one before it, since a train may be refused in the same words at each of
// its stops. A drawn day's train has at most 13, so this many repeats can only be the end.
const max_repeats = 14

// The pages of the open dialog's details, as this key is pressed until it has no effect.
pub fn Desk.pages(edit self, key: Str = page_down) -> List<List<Text>> {
  var seen = List.filled(1, scrolled_lines(@press(""))), repeats = 0
  while repeats < max_repeats {
    page = scrolled_lines(@press(key))
    repeats = if page == seen.last() { repeats + 1 } else { 0 }
    if repeats == 0 { seen.push(page) }
  }

  seen
}

// Each different line on those pages, in the order in which they're seen.
pub fn Desk.paged_lines(edit self, key: Str = page_down) -> List<Text> {
  Set.of(@pages(key).flat_map(page => copy page)).keys()
}
