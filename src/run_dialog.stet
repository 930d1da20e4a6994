// Choosing an empty run, with a preview of the faults that it would give and what it would do to
// the night.
import extra/term_ui as ui
import ./app { App }
import ./checks
import ./empty_runs { Refusal }
import ./preview { Preview }
import ./review { Review }
import ./run_offers { Offer }
import ./styles
import ./timetable { Route, Time, Train, clock, km_text }
import ./wording

const shown_offers = 5

pub type Scope = cursor | fleet

pub type RunChooser {
  scope: Scope,
  typed: Text = "",
  offers: List<Offer> = [],
  refusals: List<Text> = [],
  selected: Size = 0,
  preview: Frozen<Preview>? = none,
}

pub fn RunChooser.new(app: App, scope: Scope) -> RunChooser {
  var chooser = RunChooser { scope }
  chooser.list_offers(app)
  chooser
}

fn RunChooser.title(self, app: App) -> Text {
  train = app.review.plan.day.trains[app.cursor.train]
  match @scope {
    :cursor => "Run {train.name} empty from {app.review.plan.station_at(app.cursor)}"
    :fleet => "Run any train empty at the end of its day"
  }
}

// This is none while what's typed isn't a time.
fn RunChooser.not_before(self) -> Time? {
  if @typed.is_blank() { 0 } else { timetable.parse_time(@typed.trim()) }
}

fn RunChooser.list_offers(edit self, app: App) {
  (@offers, @refusals, @selected, @preview) = ([], [], 0, none)
  not_before = @not_before() else return
  match @scope {
    :cursor => @list_at_cursor(app, not_before)
    :fleet => @offers = run_offers.for_fleet(app.review.value, not_before)
  }

  if not @offers.is_empty() { @select(app, 0) }
}

fn RunChooser.list_at_cursor(edit self, app: App, not_before: Time) {
  plan = app.review.plan
  found = empty_runs.choices(plan, app.cursor, not_before)
  @offers = run_offers.at_cell(app.review.value, app.cursor, found.offers)
  @refusals = found.refused.map(((route, refusal)) => {
    explain(plan.day.trains[app.cursor.train], plan.day.routes[route], refusal)
  })
}

fn explain(train: Train, route: Route, refusal: Refusal) -> Text {
  reason = match refusal {
    :after_the_day => "it would arrive after {clock(timetable.last_minute)}"
    :late_for(next, arrives) =>
      "it would arrive at {clock(arrives)}, and {train.name} needs {next.turnaround} min to turn"
        + " for {wording.name(next)} at {clock(next.departs)}"
    :over_limit(by) => "it would take {train.name} {km_text(by)} km past its limit"
  }

  "Not to {route.to}: {reason}"
}

fn RunChooser.select(edit self, app: App, at: Size) {
  @selected = at
  @preview = Frozen.of(run_offers.preview_of(app.review.plan, @offers[at].cell, @offers[at].run))
}

// Returns whether the dialog is finished.
pub fn RunChooser.show(edit self, edit app: App) -> Bool {
  var is_done = false

  // The height is fixed, so that nothing jumps as a time is typed or the preview changes.
  ui.dialog("run", @title(app), width: :fixed(80), height: :fixed(20), () => {
    before = copy @typed
    is_submitted = ui.text_input("time", edit @typed, placeholder: "Not before, such as 22:30")
    if @typed != before { @list_offers(app) }
    if @offers.is_empty() { ui.text(@why_no_offers(app)) } else { @show_offers(app) }
    ui.separator()
    @show_details(app.review.value)
    keys = if @offers.is_empty() { "Esc close" } else { "Enter run  ↑↓ pick  Esc cancel" }
    ui.label("{keys}  PgUp PgDn scroll", style: styles.muted)
    if ui.is_pressed(:escape) { is_done = true }
    if is_submitted and @not_before() is not none {
      if @offers.get(@selected) is some(offer) { app.add_run(offer.cell, offer.run) }
      is_done = true
    }
  })

  is_done
}

fn RunChooser.why_no_offers(self, app: App) -> Text {
  if app.review.plan.day.routes.is_empty() {
    return "There are no routes. List them in routes.csv."
  }

  if @not_before() is none { return "That isn't a time from 00:00 to 47:59." }
  if @scope is :fleet { return "No run would leave fewer problems." }
  if @refusals.is_empty() {
    return "There are no routes from {app.review.plan.station_at(app.cursor)}."
  }

  "No run fits here."
}

fn RunChooser.show_offers(edit self, app: App) {
  height: ui.Length = :at_most(shown_offers)
  selected = ui.list("offers", @offers.size, @selected, takes_focus: false, height: height, at => {
    ui.text(describe(app.review.value, @offers[at]))
  })

  if selected != @selected { @select(app, selected) }
}

fn describe(review: Review, offer: Offer) -> Text {
  day = review.plan.day.value
  trip = day.trip_of(:run(offer.run))
  "{day.trains[offer.cell.train].name}  {wording.journey(trip)}  {km_text(trip.km)} km"
    + "  faults {review.faulty_cells().size} → {offer.faults_after}"
    + "  problems {review.problems.size} → {offer.problems_after}"
}

fn RunChooser.show_details(self, review: Review) {
  preview.scroll("details {@selected} {@typed}", () => {
    if @preview is some(after) {
      show_nights(review, @offers[@selected].cell.train, after.value)
      show_new_faults(review, @offers[@selected], after.value)
      after.show_problems(review)
      if not @refusals.is_empty() { ui.separator() }
    }

    for refusal in @refusals { ui.text(refusal, style: styles.muted) }
  })
}

// A run can also win or lose another train its siding, inspection or first departure.
fn show_nights(before: Review, own: Size, after: Preview) {
  day = before.plan.day.value
  trains = List.filled_by(day.trains.size, train => train).sorted_by(train => train != own)
  for train in trains {
    if wording.night_of(day, before.night, train) != wording.night_of(day, after.night, train) {
      after.show_night(before, train)
    }
  }
}

fn show_new_faults(before: Review, offer: Offer, after: Preview) {
  cell = offer.cell
  (train, trips) = (after.plan.day.trains[cell.train], after.plan.trips_of(cell.train))
  for column in cell.column + 1..trips.size {
    for fault in checks.faults(train, trips[..column], trips[column]) {
      if before.faults[cell.train][column - 1].has(fault) { continue }
      ui.text("New fault: {wording.fault(train, trips[column], fault)}", style: styles.bad)
    }
  }
}
