// Choosing an exchange, with a preview of the faults that it would move and what it would do to the
// night.
import extra/term_ui as ui
import ./app { App }
import ./checks
import ./exchange_offers { Offer }
import ./plan { Cell, Plan }
import ./preview { Preview }
import ./styles
import ./timetable { clock }
import ./wording

const shown_offers = 5

pub type ExchangeChooser {
  title: Text,
  offers: List<Offer>,
  refusals: List<Text>,
  selected: Size = 0,
  preview: Frozen<Preview>? = none,
}

// The exchanges at the stop before the cursor's trip.
pub fn ExchangeChooser.at_cursor(app: App) -> ExchangeChooser {
  plan = app.review.plan
  train = plan.day.trains[app.cursor.train]
  station = plan.station_at(app.cursor)
  refusals = app.meetings.refused.map(((other, obstacle)) => {
    reason = wording.fault(obstacle.train, obstacle.trip, obstacle.fault)
    "Not with {plan.day.trains[other.train].name}: {reason}"
  })

  ExchangeChooser.new(plan, "Exchange {train.name} at {station}", [app.cursor], refusals)
}

// The exchanges at all of the train's stops.
pub fn ExchangeChooser.along_row(app: App) -> ExchangeChooser {
  (plan, train) = (app.review.plan, app.cursor.train)
  cells = List.filled_by(plan.rows[train].size + 1, column => Cell { train, column })
  ExchangeChooser.new(plan, "Exchange {plan.day.trains[train].name} at any stop", cells, [])
}

fn ExchangeChooser.new(
  plan: Plan,
  title: Str,
  cells: [Cell],
  take refusals: List<Text>,
) -> ExchangeChooser {
  offers = exchange_offers.at_cells(plan, cells)
  var chooser = ExchangeChooser { title, offers, refusals }
  if not chooser.offers.is_empty() { chooser.select(plan, 0) }
  chooser
}

fn ExchangeChooser.select(edit self, plan: Plan, at: Size) {
  @selected = at
  @preview = Frozen.of(exchange_offers.preview_of(plan, @offers[at].own, @offers[at].other))
}

// Returns whether the dialog is finished.
pub fn ExchangeChooser.show(edit self, edit app: App) -> Bool {
  var is_done = false

  // The height is fixed, so that the offers don't jump as the preview changes.
  height: ui.Length = :fixed(if @offers.is_empty() { 10 } else { 20 })
  ui.dialog("exchange", copy @title, width: :fixed(80), height: height, () => {
    if @offers.is_empty() { ui.label("No train can exchange with it.") } else { @show_offers(app) }
    ui.separator()
    @show_details(app)
    keys = if @offers.is_empty() { "Esc close" } else { "Enter exchange  ↑↓ pick  Esc cancel" }
    ui.label("{keys}  PgUp PgDn scroll", style: styles.muted)
    if ui.is_pressed(:escape) { is_done = true }
    if ui.is_pressed(:enter) {
      if @offers.get(@selected) is some(offer) { app.exchange(offer.own, offer.other) }
      is_done = true
    }
  })

  is_done
}

fn ExchangeChooser.show_offers(edit self, app: App) {
  selected = ui.list("offers", @offers.size, @selected, height: :at_most(shown_offers), at => {
    ui.text(describe(app, @offers[at]))
  })

  if selected != @selected { @select(app.review.plan, selected) }
}

fn ExchangeChooser.show_details(self, app: App) {
  preview.scroll("details {@selected}", () => {
    if @preview is some(after) {
      show_preview(app, @offers[@selected], after.value)
      if not @refusals.is_empty() { ui.separator() }
    }

    for refusal in @refusals { ui.text(refusal, style: styles.muted) }
  })
}

// Two trains may meet many times at one station, so an offer names the trips at which it's made.
fn describe(app: App, offer: Offer) -> Text {
  plan = app.review.plan
  station = plan.station_at(offer.own)
  "With {plan.day.trains[offer.other.train].name} at {station.pad_end(4)}"
    + "  give {trip_at(plan, offer.own).pad_end(11)}  take {trip_at(plan, offer.other).pad_end(11)}"
    + "  problems {app.review.problems.size} → {offer.problems_after}"
}

fn trip_at(plan: Plan, cell: Cell) -> Text {
  trip = plan.day.trip_of(plan.rows[cell.train].get(cell.column) else return "nothing")
  "{wording.label(trip)} {clock(trip.departs)}"
}

fn show_preview(app: App, offer: Offer, after: Preview) {
  for cell in [offer.own, offer.other] { after.show_night(app.review.value, cell.train) }
  for cell in [offer.own, offer.other] { show_carried_faults(after.plan, cell) }
  after.show_problems(app.review.value)
}

// After an exchange at this cell, the rest of its row is what the train has taken over.
fn show_carried_faults(after: Plan, cell: Cell) {
  (train, trips) = (after.day.trains[cell.train], after.trips_of(cell.train))
  for column in cell.column..trips.size {
    for fault in checks.faults(train, trips[..column], trips[column]) {
      ui.text("Carries over: {wording.fault(train, trips[column], fault)}", style: styles.bad)
    }
  }
}
