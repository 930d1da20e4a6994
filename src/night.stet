// Where each train ends the night, and what that means for sidings, inspections and the morning.
import ./checks
import ./inspections
import ./matching { times_held }
import ./plan { Plan, row_trips }
import ./siding_space { Siding, count_sidings, count_stabled, fits_in, lists_space, space_for }
import ./timetable { Cars, Km, Timetable, Train, Trip, minutes_per_day }

pub type Inspection = not_due | booked | missed

// A train at the end of its day.
pub data Stabled {
  train: Train,
  station: Text,
  free_at: Size,  // the minute by which it has arrived, and had any inspection
  km: Km,         // before that inspection
  inspection: Inspection,
}

// The distance since inspection with which the train starts tomorrow.
pub fn Stabled.morning_km(self) -> Km {
  if @inspection is :booked { 0 } else { @km }
}

pub data Night {
  trains: List<Stabled>,
  sidings: List<Siding>,
  occupants: List<Size?>,    // for each siding, its train
  first_trips: List<Size?>,  // for each train, its trip in the timetable's `tomorrow`
}

pub type Problem = no_siding(train: Size) | not_inspected(train: Size) | no_train(departure: Size)

pub fn Night.new(plan: Plan) -> Night {
  claim result.trains.size == plan.rows.size
  claim every at, stabled in result.trains {
    stabled.train == plan.day.trains[at]
      and stabled.station == checks.place(plan.day.trains[at], row_trips(plan, at))
  }

  claim every at, stabled in result.trains {
    stabled.km.units == stabled.train.km.units + row_trips(plan, at).sum(trip => trip.km.units)
      and (stabled.inspection is :not_due) == (stabled.km < stabled.train.due_km)
      and row_trips(plan, at).all(trip => trip.arrives <= stabled.free_at)
  }

  claim every stabled in result.trains { timetable.has_station(plan.day.stations, stabled.station) }
  claim every station in plan.day.stations { inspections.is_booked_fairly(result.trains, station) }

  // A train that's booked waits out the inspection of the station where it ends, and no other
  // waits.
  claim every at, stabled in result.trains {
    every station in plan.day.stations {
      if station.code == stabled.station {
        wait = if stabled.inspection is :booked { station.inspection_minutes } else { 0 }
        ends_at(row_trips(plan, at), stabled.free_at - wait)
      }
    }
  }

  claim every station in plan.day.stations { lists_space(result.sidings, station, result.trains) }

  // Whatever the length, a station never stables more such trains than it has sidings for.
  claim every station in plan.day.stations {
    every cars: Cars {
      count_stabled(result.trains, result.occupants, station, cars)
        <= space_for(station.sidings, cars)
    }
  }

  claim result.occupants.size == result.sidings.size
  claim every at, occupant in result.occupants {
    if occupant is some(train) {
      train < result.trains.size and fits_in(result.trains[train], result.sidings[at])
    }
  }

  claim result.first_trips.size == result.trains.size
  claim every train, first_trip in result.first_trips {
    if first_trip is some(at) {
      at < plan.day.tomorrow.size and is_ready_for(result.trains[train], plan.day.tomorrow[at])
    }
  }

  // No train holds two sidings, and no first departure is given to two trains.
  claim every train in 0..result.trains.size { times_held(result.occupants, train) <= 1 }
  claim every at in 0..plan.day.tomorrow.size { times_held(result.first_trips, at) <= 1 }

  // No train is left out beside a free siding that it fits, nor a departure beside a spare train.
  claim every train, stabled in result.trains {
    every at, siding in result.sidings {
      if result.occupants[at] is none and fits_in(stabled, siding) { result.occupants.has(train) }
    }
  }

  claim every at, trip in plan.day.tomorrow {
    every train, stabled in result.trains {
      if result.first_trips[train] is none and is_ready_for(stabled, trip) {
        result.first_trips.has(at)
      }
    }
  }

  // A booked train goes without a siding only if every one that it fits has another booked train.
  claim every train, stabled in result.trains {
    every at, siding in result.sidings {
      if stabled.inspection is :booked
          and times_held(result.occupants, train) == 0
          and fits_in(stabled, siding) {
        result.occupants[at] is some(other) and result.trains[other].inspection is :booked
      }
    }
  }

  // No first departure goes to an unsound train while a sound train that could take it has none.
  claim every train, first_trip in result.first_trips {
    every spare, stabled in result.trains {
      if first_trip is some(at)
          and result.first_trips[spare] is none
          and is_sound(result, spare)
          and is_ready_for(stabled, plan.day.tomorrow[at]) {
        is_sound(result, train)
      }
    }
  }

  tonight = settle(plan.day.value, row_ends(plan))
  prove every station in plan.day.stations {
    every cars: Cars {
      count_stabled(tonight.trains, tonight.occupants, station, cars)
        <= count_sidings(tonight.sidings, station, cars)
    }
  } by {
    siding_space.each_needs_a_siding(
      tonight.trains, tonight.sidings, tonight.occupants, station, cars,
    )
  }

  tonight
}

// Gives out the inspections, then the sidings, and then the first departures.
fn settle(day: Timetable, take trains: List<Stabled>) -> Night {
  proved require day.stations.all_distinct(station => station.code)
  proved require trains.all(stabled => stabled.inspection is not :booked)

  inspections.book_inspections(edit trains, day.stations)
  sidings = siding_space.list_sidings(day.stations, trains)
  occupants = matching.share_out(
    trains.size,
    sidings.size,
    suits: (train, at) => {
      trains[train].train.cars <= sidings[at].cars and trains[train].station == sidings[at].station
    },
    has_priority: train => trains[train].inspection is :booked,
    is_preferred: _ => true,
  )

  are_sound = List.filled_by(trains.size, train => {
    occupants.has(train) and trains[train].inspection is not :missed
  })

  first_trips = matching.share_out(
    day.tomorrow.size,
    trains.size,
    suits: (at, train) => can_start(trains[train], day.tomorrow[at]),
    has_priority: _ => true,
    is_preferred: train => are_sound[train],
  )

  Night { trains, sidings, occupants, first_trips }
}

// How many problems one station has if the trains end like this. No station's night depends on
// another's, so this is a quick way to try a change that touches few of them.
pub fn count_problems_at(day: Timetable, code: Str, ends: [Stabled]) -> Size {
  proved require day.stations.all_distinct(station => station.code)
  proved require ends.all(stabled => stabled.inspection is not :booked)

  here = Timetable {
    stations: day.stations.filter(station => station.code == code),
    trains: [],
    trips: [],
    tomorrow: day.tomorrow.filter(trip => trip.from == code),
  }

  settle(here, ends.filter(stabled => stabled.station == code)).problems(here).size
}

// A row ends with its latest arrival, or at the start of the day if it's empty.
pub spec fn ends_at(trips: [Trip], minute: Int) -> Bool {
  if trips.size == 0 { return minute == 0 }
  trips.all(trip => trip.arrives <= minute) and trips.any(trip => trip.arrives == minute)
}

// Each train at the end of its row, before any inspection is booked.
pub fn row_ends(plan: Plan) -> List<Stabled> {
  List.filled_by(plan.rows.size, at => stable(plan.day.trains[at], plan.trips_of(at)))
}

// A train that's due has missed its inspection until one is booked.
pub fn stable(train: Train, trips: [Trip]) -> Stabled {
  km = checks.km_after(train, trips)
  Stabled {
    train,
    station: checks.station_after(train, trips),
    free_at: checks.arrival_after(trips) else 0,
    km,
    inspection: if km >= train.due_km { :missed } else { :not_due },
  }
}

// A train is sound if it has a siding and hasn't missed an inspection.
spec fn is_sound(night: Night, train: Int) -> Bool {
  require 0 <= train < night.trains.size

  times_held(night.occupants, train) > 0 and night.trains[train].inspection is not :missed
}

pub spec fn is_ready_for(stabled: Stabled, trip: Trip) -> Bool {
  stabled.station == trip.from
    and checks.is_right_length(stabled.train, trip)
    and stabled.free_at + trip.turnaround <= 24 * 60 + trip.departs
    and trip.km.units + (if stabled.inspection is :booked { 0 } else { stabled.km.units })
      <= stabled.train.limit_km.units
}

fn can_start(stabled: Stabled, trip: Trip) -> Bool {
  claim result == is_ready_for(stabled, trip)

  stabled.station == trip.from
    and checks.length_suits(stabled.train, trip)
    and minutes_per_day + trip.departs - stabled.free_at >= trip.turnaround
    and stabled.morning_km() <= stabled.train.limit_km - trip.km
}

pub fn Night.has_siding(self, train: Size) -> Bool { @occupants.has(train) }

pub fn Night.train_for(self, departure: Size) -> Size? { @first_trips.find(departure) }

pub fn Night.problems(self, day: Timetable) -> List<Problem> {
  claim every train in 0..@trains.size { result.has(:no_siding(train)) != @occupants.has(train) }
  claim every train, stabled in @trains {
    result.has(:not_inspected(train)) == (stabled.inspection is :missed)
  }

  claim every at in 0..day.tomorrow.size { result.has(:no_train(at)) != @first_trips.has(at) }

  var found = List<Problem>()
  for train, stabled in @trains {
    if not @has_siding(train) { found.push(:no_siding(train)) }
    if stabled.inspection is :missed { found.push(:not_inspected(train)) }
  }

  for departure in 0..day.tomorrow.size {
    if @train_for(departure) is none { found.push(:no_train(departure)) }
  }

  found
}
