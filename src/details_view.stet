// The lines below the grid, about the cell and the train that the cursor is on.
import extra/term_ui as ui
import ./app { App }
import ./checks
import ./styles
import ./timetable { Train, Trip, clock, km_text }
import ./wording

// Room is kept for this many lines of faults and exchanges, so that the grid doesn't jump as the
// cursor moves.
const note_lines = 2

pub fn show(app: App) {
  (review, cell) = (app.review, app.cursor)
  (train, trips) = (review.plan.day.trains[cell.train], review.plan.trips_of(cell.train))
  title = "{train.name} · due for inspection at {km_text(train.due_km)} km"
    + " · limit {km_text(train.limit_km)} km"
  ui.panel(title, height: :fit, () => {
    ui.label("Stands   {stop(train, trips[..cell.column], trips.get(cell.column))}")
    if trips.get(cell.column) is some(trip) {
      ui.label("Then     {wording.label(trip)}  {wording.trip_details(trip)}")
    } else {
      ui.label("Then     no more trips")
    }

    ui.label("Tonight  {wording.night_of(review.plan.day.value, review.night, cell.train)}")
    faults = review.faults[cell.train].get(cell.column) else []
    for fault in faults {
      ui.label("! {wording.fault(train, trips[cell.column], fault)}", style: styles.bad)
    }

    if not app.meetings.offers.is_empty() {
      var names = app.meetings.offers.map(other => copy review.plan.day.trains[other.train].name)
      names.dedup()
      ui.label("⇄ Can exchange here with {names.join(", ")}", style: styles.good)
    }

    for _ in faults.size + Int(not app.meetings.offers.is_empty())..note_lines { ui.label(" ") }
  })
}

fn stop(train: Train, worked: [Trip], next: read Trip?) -> Text {
  var text = "at {checks.station_after(train, worked)}"
  if checks.arrival_after(worked) is some(arrived) {
    text.add(" from {clock(arrived)}")
    if next is some(trip) and trip.departs >= arrived {
      text.add(" for {trip.departs - arrived} min")
    }
  }

  "{text} · {km_text(checks.km_after(train, worked))} km since inspection"
}
