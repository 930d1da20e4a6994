// Choosing an exchange, with a preview of the faults that it would move and what it would do to the
// night.
import extra/term_ui as ui
import ./app { App }
import ./checks
import ./exchange_offers { Offer }
import ./offer_list { OfferList }
import ./plan { Cell, Plan }
import ./preview { Preview }
import ./review { Review }
import ./styles
import ./timetable { clock }
import ./wording

pub type ExchangeChooser { title: Text, list: OfferList<Offer> }

// The exchanges at the stop before the cursor's cell.
pub fn ExchangeChooser.at_cursor(app: App) -> ExchangeChooser {
  (plan, cell) = (app.review.plan, app.cursor)
  refusals = app.meetings.refused.map(((other, obstacle)) => {
    reason = wording.fault(obstacle.train, obstacle.trip, obstacle.fault)
    "Not with {plan.day.trains[other.train].name}: {reason}"
  })

  ExchangeChooser {
    title: "Exchange {plan.day.trains[cell.train].name} at {plan.station_at(cell)}",
    list: OfferList.new(plan, exchange_offers.at_cells(plan, [cell]), refusals),
  }
}

// The exchanges at all of the train's stops.
pub fn ExchangeChooser.along_row(app: App) -> ExchangeChooser {
  (plan, train) = (app.review.plan, app.cursor.train)
  cells = List.filled_by(plan.rows[train].size + 1, column => Cell { train, column })
  ExchangeChooser {
    title: "Exchange {plan.day.trains[train].name} at any stop",
    list: OfferList.new(plan, exchange_offers.at_cells(plan, cells)),
  }
}

// Returns whether the dialog is finished.
pub fn ExchangeChooser.show(edit self, edit app: App) -> Bool {
  var is_done = false

  // The height is fixed, so that the offers don't jump as the preview changes.
  height: ui.Length = :fixed(if @list.is_empty() { 10 } else { 20 })
  ui.dialog("exchange", copy @title, width: :fixed(80), height: height, () => {
    review = app.review.value
    if @list.is_empty() {
      ui.label("No train can exchange with it.")
    } else {
      @list.show_offers(review.plan, takes_focus: true, offer => describe(review, offer))
    }

    @list.show_details((offer, after) => show_preview(review, offer, after))
    @list.show_keys("exchange")
    if ui.is_pressed(:escape) { is_done = true }
    if ui.is_pressed(:enter) {
      if @list.selected_offer() is some(offer) { app.exchange(offer.own, offer.other) }
      is_done = true
    }
  })

  is_done
}

// Two trains may meet many times at one station, so an offer names the duties at which it's made.
fn describe(review: Review, offer: Offer) -> Text {
  plan = review.plan
  station = plan.station_at(offer.own)
  "With {plan.day.trains[offer.other.train].name} at {station.pad_end(4)}"
    + "  give {duty_at(plan, offer.own).pad_end(11)}  take {duty_at(plan, offer.other).pad_end(11)}"
    + "  problems {review.problems.size} → {offer.problems_after}"
}

fn duty_at(plan: Plan, cell: Cell) -> Text {
  trip = plan.day.trip_of(plan.rows[cell.train].get(cell.column) else return "nothing")
  "{wording.label(trip)} {clock(trip.departs)}"
}

fn show_preview(before: Review, offer: Offer, after: Preview) {
  for cell in [offer.own, offer.other] { after.show_night(before, cell.train) }
  for cell in [offer.own, offer.other] { show_carried_faults(after.plan, cell) }
  after.show_problems(before)
}

// After an exchange at this cell, the rest of its row is what the train has taken over.
fn show_carried_faults(after: Plan, cell: Cell) {
  (train, trips) = (after.day.trains[cell.train], after.trips_of(cell.train))
  for column in cell.column..trips.size {
    for fault in checks.faults(train, trips[..column], trips[column]) {
      ui.text("Carries over: {wording.fault(train, trips[column], fault)}", style: styles.bad)
    }
  }
}
