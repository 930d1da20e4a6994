// The words for trips, runs, faults and the night, which the screens and the exports share.
import ./checks { Fault }
import ./night { Inspection, Night, Problem }
import ./timetable { Timetable, Train, Trip, clock, km_text }

fn lengths(trip: Trip) -> Text {
  if trip.min_cars == trip.max_cars { return "{trip.min_cars} cars" }
  "{trip.min_cars} to {trip.max_cars} cars"
}

// What a trip or a run is called in a cell of the grid.
pub fn label(trip: Trip) -> Text {
  if trip.is_empty_run() { "→{trip.to}" } else { trip.number }
}

// What it's called in a sentence. A row may have several runs to one station.
pub fn name(trip: Trip) -> Text {
  if trip.is_empty_run() { "the {clock(trip.departs)} run to {trip.to}" } else { trip.number }
}

pub fn journey(trip: Trip) -> Text {
  "{trip.from} {clock(trip.departs)} → {trip.to} {clock(trip.arrives)}"
}

pub fn trip_details(trip: Trip) -> Text {
  kind = if trip.is_empty_run() { "empty run" } else { lengths(trip) }
  "{journey(trip)} · {km_text(trip.km)} km · {kind}"
}

pub fn fault(train: Train, trip: Trip, found: Fault) -> Text {
  match found {
    :wrong_station(at) => "{name(trip)} leaves from {trip.from}, but {train.name} is at {at}"
    :no_time_to_turn(minutes) if minutes < 0 =>
      "{name(trip)} leaves {-minutes} min before {train.name} arrives"
    :no_time_to_turn(minutes) =>
      "{train.name} has {minutes} min to turn for {name(trip)}, and needs {trip.turnaround}"
    :wrong_length => "{name(trip)} takes {lengths(trip)}, and {train.name} has {train.cars}"
    :over_limit(by) => "{name(trip)} takes {train.name} {km_text(by)} km past its inspection limit"
  }
}

pub table inspection(state: Inspection) -> Str {
  :not_due => "not due"
  :booked  => "booked"
  :missed  => "missed"
}

pub fn night_of(day: Timetable, tonight: Night, train: Size) -> Text {
  stabled = tonight.trains[train]
  var text = "{stabled.station} · {km_text(stabled.km)} km"
  if not tonight.has_siding(train) { text.add(" · no siding") }
  if stabled.inspection is not :not_due {
    text.add(" · inspection {inspection(stabled.inspection)}")
  }

  if tonight.first_trips[train] is some(at) {
    text.add(" · {day.tomorrow[at].number} at {clock(day.tomorrow[at].departs)}")
  }

  text
}

pub fn problem(day: Timetable, tonight: Night, found: Problem) -> Text {
  match found {
    :no_siding(at) => "{day.trains[at].name} has no siding at {tonight.trains[at].station}"
    :not_inspected(at) =>
      "{day.trains[at].name} is due, but can't be inspected at {tonight.trains[at].station}"
    :no_train(at) => {
      trip = day.tomorrow[at]
      "Tomorrow's {trip.number} has no train at {trip.from} for {clock(trip.departs)}"
    }
  }
}
