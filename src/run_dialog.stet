// Choosing an empty run, with a preview of the faults that it would give and what it would do to
// the night.
import extra/term_ui as ui
import ./app { App }
import ./checks
import ./empty_runs { Refusal }
import ./offer_list { OfferList }
import ./preview { Preview }
import ./review { Review }
import ./run_offers { Offer }
import ./styles
import ./timetable { Route, Time, Train, clock, km_text }
import ./wording

pub type Scope = cursor | fleet

pub type RunChooser { scope: Scope, list: OfferList<Offer>, typed: Text = "" }

pub fn RunChooser.new(app: App, scope: Scope) -> RunChooser {
  RunChooser { scope, list: list_offers(app, scope, not_before: 0) }
}

fn RunChooser.title(self, app: App) -> Text {
  train = app.review.plan.day.trains[app.cursor.train]
  match @scope {
    :cursor => "Run {train.name} empty from {app.review.plan.station_at(app.cursor)}"
    :fleet => "Run any train empty at the end of its day"
  }
}

// This is none while what's typed isn't a time.
fn RunChooser.not_before(self) -> Time? {
  if @typed.is_blank() { 0 } else { timetable.parse_time(@typed.trim()) }
}

fn list_offers(app: App, scope: Scope, not_before: Time?) -> OfferList<Offer> {
  time = not_before else return OfferList<Offer>.new(app.review.plan, [])
  match scope {
    :cursor => list_at_cursor(app, time)
    :fleet => OfferList.new(app.review.plan, run_offers.for_fleet(app.review.value, time))
  }
}

fn list_at_cursor(app: App, not_before: Time) -> OfferList<Offer> {
  plan = app.review.plan
  found = empty_runs.choices(plan, app.cursor, not_before)
  refusals = found.refused.map(((route, refusal)) => {
    explain(plan.day.trains[app.cursor.train], plan.day.routes[route], refusal)
  })

  OfferList.new(plan, run_offers.at_cell(app.review.value, app.cursor, found.offers), refusals)
}

fn explain(train: Train, route: Route, refusal: Refusal) -> Text {
  reason = match refusal {
    :after_the_day => "it would arrive after {clock(timetable.last_minute)}"
    :late_for(next, arrives) =>
      "it would arrive at {clock(arrives)}, and {train.name} needs {next.turnaround} min to turn"
        + " for {wording.name(next)} at {clock(next.departs)}"
    :over_limit(by) => "it would take {train.name} {km_text(by)} km past its limit"
  }

  "Not to {route.to}: {reason}"
}

// Returns whether the dialog is finished.
pub fn RunChooser.show(edit self, edit app: App) -> Bool {
  var is_done = false

  // The height is fixed, so that nothing jumps as a time is typed or the preview changes.
  ui.dialog("run", @title(app), width: :fixed(80), height: :fixed(20), () => {
    before = copy @typed
    is_submitted = ui.text_input("time", edit @typed, placeholder: "Not before, such as 22:30")
    if @typed != before { @list = list_offers(app, @scope, @not_before()) }

    review = app.review.value
    if @list.is_empty() {
      ui.text(@why_no_offers(app))
    } else {
      @list.show_offers(review.plan, takes_focus: false, offer => describe(review, offer))
    }

    @list.show_details(@typed, (offer, after) => show_preview(review, offer, after))
    @list.show_keys("run")
    if ui.is_pressed(:escape) { is_done = true }
    if is_submitted and @not_before() is not none {
      if @list.selected_offer() is some(offer) { app.add_run(offer.cell, offer.run) }
      is_done = true
    }
  })

  is_done
}

fn RunChooser.why_no_offers(self, app: App) -> Text {
  if app.review.plan.day.routes.is_empty() {
    return "There are no routes. List them in routes.csv."
  }

  if @not_before() is none { return "That isn't a time from 00:00 to 47:59." }
  if @scope is :fleet { return "No run would leave fewer problems." }
  if @list.refusals.is_empty() {
    return "There are no routes from {app.review.plan.station_at(app.cursor)}."
  }

  "No run fits here."
}

fn describe(review: Review, offer: Offer) -> Text {
  day = review.plan.day.value
  trip = day.trip_of(:run(offer.run))
  "{day.trains[offer.cell.train].name}  {wording.journey(trip)}  {km_text(trip.km)} km"
    + "  faults {review.faulty_cells().size} → {offer.faults_after}"
    + "  problems {review.problems.size} → {offer.problems_after}"
}

fn show_preview(before: Review, offer: Offer, after: Preview) {
  show_nights(before, offer.cell.train, after)
  show_new_faults(before, offer, after)
  after.show_problems(before)
}

// A run can also win or lose another train its siding, inspection or first departure.
fn show_nights(before: Review, own: Size, after: Preview) {
  day = before.plan.day.value
  trains = List.filled_by(day.trains.size, train => train).sorted_by(train => train != own)
  for train in trains {
    if wording.night_of(day, before.night, train) != wording.night_of(day, after.night, train) {
      after.show_night(before, train)
    }
  }
}

fn show_new_faults(before: Review, offer: Offer, after: Preview) {
  cell = offer.cell
  (train, trips) = (after.plan.day.trains[cell.train], after.plan.trips_of(cell.train))
  for column in cell.column + 1..trips.size {
    for fault in checks.faults(train, trips[..column], trips[column]) {
      if before.faults[cell.train][column - 1].has(fault) { continue }
      ui.text("New fault: {wording.fault(train, trips[column], fault)}", style: styles.bad)
    }
  }
}
