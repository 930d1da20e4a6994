// Entering a trip: by its number, or from the uncovered trips that fit at the cursor.
import unicode
import extra/term_ui as ui
import extra/tui { Style }
import ./app { App }
import ./checks
import ./styles
import ./timetable { Timetable }
import ./wording

const shown_choices = 8

pub type Entry {
  typed: Text,
  choices: List<Size> = [],
  // Typing picks nothing, so that a number with a digit missing isn't taken for another.
  picked: Size? = none,
  error: Text = "",
  // A trip that another train has, while we ask whether to move it.
  moving: Size? = none,
}

pub fn Entry.new(app: App, typed: Str) -> Entry {
  var entry = Entry { typed }
  entry.list_choices(app)
  entry
}

fn Entry.list_choices(edit self, app: App) {
  start = unicode.fold_simple(@typed.trim())
  @choices = if start.is_empty() { fitting_trips(app) } else { trips_starting_with(app, start) }
  @picked = if start.is_empty() and not @choices.is_empty() { 0 } else { none }
  @error.clear()
}

fn fitting_trips(app: App) -> List<Size> {
  (plan, cell) = (app.review.plan, app.cursor)
  trips = plan.trips_of(cell.train)
  app.review.uncovered.filter(at => {
    checks.fits(plan.day.trains[cell.train], trips, cell.column, plan.day.trips[at])
  })
}

fn trips_starting_with(app: App, start: Str) -> List<Size> {
  var found = List<Size>()
  for at, trip in app.review.plan.day.trips {
    if unicode.fold_simple(trip.number).starts_with(start) { found.push(at) }
  }

  found
}

// Returns whether the dialog is finished.
pub fn Entry.show(edit self, edit app: App) -> Bool {
  if @moving is some(trip) { return confirm_move(edit app, trip) }

  var is_done = false
  ui.intercept_keys(event => @pick_with(event))
  title = "Add a trip to {app.review.plan.day.trains[app.cursor.train].name}"
  ui.dialog("entry", title, width: :fixed(72), () => {
    before = copy @typed
    is_submitted = ui.text_input("number", edit @typed, placeholder: "Trip number")
    if @typed != before { @list_choices(app) }
    if is_submitted { is_done = @submit(edit app) }
    ui.separator()
    @show_choices(app)
    if @error.is_empty() {
      ui.label("Enter add  ↑↓ pick  Esc cancel", style: styles.muted)
    } else {
      ui.label(@error, style: styles.bad)
    }

    if ui.is_pressed(:escape) { is_done = true }
  })

  is_done
}

fn Entry.pick_with(edit self, event: tui.Event) -> Bool {
  step = match event {
    :key(:up, :plain) => -1
    :key(:down, :plain) => 1
    else => return false
  }

  if not @choices.is_empty() {
    @picked = ((@picked else -1) + step).clamp(0, @choices.size - 1)
  }

  true
}

fn Entry.show_choices(self, app: App) {
  plan = app.review.plan
  ui.column(height: :fixed(shown_choices), () => {
    if @choices.is_empty() and @typed.is_blank() {
      ui.label("No uncovered trip fits here. Type the number of any trip.", style: styles.muted)
    }

    first = max((@picked else 0) - shown_choices + 1, 0)
    for at in first..min(first + shown_choices, @choices.size) {
      trip = plan.day.trips[@choices[at]]
      worker = if plan.cell_of(@choices[at]) is some(cell) {
        " · on {plan.day.trains[cell.train].name}"
      } else {
        ""
      }

      style = Style { reverse: @picked == at }
      ui.label("{trip.number}  {wording.trip_details(trip)}{worker}", style: style)
    }
  })
}

// The trip that's picked, or else the one with just this number, or else all that have it in
// another case.
fn Entry.trips_meant(self, day: Timetable) -> List<Size> {
  if @picked is some(at) { return [@choices[at]] }
  number = @typed.trim()
  if day.find_trip(number) is some(trip) { return [trip] }
  @choices.filter(at => unicode.equals_no_case(day.trips[at].number, number))
}

fn Entry.submit(edit self, edit app: App) -> Bool {
  number = @typed.trim()
  meant = @trips_meant(app.review.plan.day.value)
  [trip] = meant else {
    if number.is_empty() { return true }
    @error = if meant.is_empty() {
      "There's no trip {number}."
    } else {
      "Use ↑↓ to pick one: several trips match {number}."
    }

    return false
  }

  match app.review.plan.cell_of(trip) {
    none => app.assign(trip)
    some(cell) if cell.train == app.cursor.train => {
      app.move_to(cell.train, cell.column)
      app.notify("{app.review.plan.day.trips[trip].number} is already in this row.")
    }
    some(_) => @moving = trip
  }

  @moving is none
}

fn confirm_move(edit app: App, trip: Size) -> Bool {
  day = copy app.review.plan.day
  from = app.review.plan.cell_of(trip) else panic("only a trip that has a train is moved")
  var is_done = false
  ui.dialog("move", "Move {day.trips[trip].number}?", () => {
    ui.text("{day.trains[from.train].name} has it. Give it to {day.trains[app.cursor.train].name}?")
    ui.label("y move  n leave it", style: styles.muted)
    if ui.is_pressed(:char('y')) {
      app.assign(trip)
      is_done = true
    }

    if ui.is_pressed(:char('n')) or ui.is_pressed(:escape) { is_done = true }
  })

  is_done
}
