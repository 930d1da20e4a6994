// Where each train ends the night, and what that means for sidings, inspections and the morning.
import ./checks
import ./matching { times_held }
import ./plan { Plan, row_trips }
import ./timetable { Cars, Km, Sidings, Station, Timetable, Train, Trip, minutes_per_day }

pub type Inspection = not_due | booked | missed

// A train at the end of its day.
pub data Stabled {
  train: Train,
  station: Text,
  free_at: Size,  // the minute by which it has arrived, and had any inspection
  km: Km,         // before that inspection
  inspection: Inspection,
}

pub data Siding { station: Text, cars: Cars }

pub data Night {
  trains: List<Stabled>,
  sidings: List<Siding>,
  occupants: List<Size?>,    // for each siding, its train
  first_trips: List<Size?>,  // for each train, its trip in the timetable's `tomorrow`
}

pub type Problem = no_siding(train: Size) | not_inspected(train: Size) | no_train(departure: Size)

pub fn Night.new(plan: Plan) -> Night {
  claim result.trains.size == plan.rows.size
  claim every at, stabled in result.trains {
    stabled.train == plan.day.trains[at]
      and stabled.station == checks.place(plan.day.trains[at], row_trips(plan, at))
  }

  claim every at, stabled in result.trains {
    stabled.km.units == stabled.train.km.units + row_trips(plan, at).sum(trip => trip.km.units)
      and (stabled.inspection is :not_due) == (stabled.km < stabled.train.due_km)
      and row_trips(plan, at).all(trip => trip.arrives <= stabled.free_at)
  }

  claim every stabled in result.trains { timetable.has_station(plan.day.stations, stabled.station) }
  claim every station in plan.day.stations { is_booked_fairly(result.trains, station) }

  // A train that's booked waits out the inspection of the station where it ends, and no other
  // waits.
  claim every at, stabled in result.trains {
    every station in plan.day.stations {
      if station.code == stabled.station {
        wait = if stabled.inspection is :booked { station.inspection_minutes } else { 0 }
        ends_at(row_trips(plan, at), stabled.free_at - wait)
      }
    }
  }

  claim every station in plan.day.stations { lists_space(result.sidings, station, result.trains) }

  // Whatever the length, a station never stables more such trains than it has sidings for.
  claim every station in plan.day.stations {
    every cars: Cars {
      count_stabled(result.trains, result.occupants, station, cars)
        <= space_for(station.sidings, cars)
    }
  }

  claim result.occupants.size == result.sidings.size
  claim every at, occupant in result.occupants {
    if occupant is some(train) {
      train < result.trains.size and fits_in(result.trains[train], result.sidings[at])
    }
  }

  claim result.first_trips.size == result.trains.size
  claim every train, first_trip in result.first_trips {
    if first_trip is some(at) {
      at < plan.day.tomorrow.size and is_ready_for(result.trains[train], plan.day.tomorrow[at])
    }
  }

  // No train holds two sidings, and no first departure is given to two trains.
  claim every train in 0..result.trains.size { times_held(result.occupants, train) <= 1 }
  claim every at in 0..plan.day.tomorrow.size { times_held(result.first_trips, at) <= 1 }

  // No train is left out beside a free siding that it fits, nor a departure beside a spare train.
  claim every train, stabled in result.trains {
    every at, siding in result.sidings {
      if result.occupants[at] is none and fits_in(stabled, siding) { result.occupants.has(train) }
    }
  }

  claim every at, trip in plan.day.tomorrow {
    every train, stabled in result.trains {
      if result.first_trips[train] is none and is_ready_for(stabled, trip) {
        result.first_trips.has(at)
      }
    }
  }

  var trains = List.filled_by(plan.rows.size, train => stable(plan, train))
  book_inspections(edit trains, plan.day.stations)
  sidings = list_sidings(plan.day.stations, trains)
  occupants = matching.share_out(trains.size, sidings.size, (train, at) => {
    trains[train].train.cars <= sidings[at].cars and trains[train].station == sidings[at].station
  })

  first_trips = matching.share_out(plan.day.tomorrow.size, trains.size, (at, train) => {
    can_start(trains[train], plan.day.tomorrow[at])
  })

  prove every station in plan.day.stations {
    every cars: Cars {
      count_stabled(trains, occupants, station, cars) <= count_sidings(sidings, station, cars)
    }
  } by {
    each_needs_a_siding(trains, sidings, occupants, station, cars)
  }

  Night { trains, sidings, occupants, first_trips }
}

// A row ends with its latest arrival, or at the start of the day if it's empty.
pub spec fn ends_at(trips: [Trip], minute: Int) -> Bool {
  if trips.size == 0 { return minute == 0 }
  trips.all(trip => trip.arrives <= minute) and trips.any(trip => trip.arrives == minute)
}

// A train that's due has missed its inspection until one is booked.
fn stable(plan: Plan, at: Size) -> Stabled {
  require at < plan.rows.size

  (train, trips) = (plan.day.trains[at], plan.trips_of(at))
  km = checks.km_after(train, trips)
  Stabled {
    train,
    station: checks.station_after(train, trips),
    free_at: checks.arrival_after(trips) else 0,
    km,
    inspection: if km >= train.due_km { :missed } else { :not_due },
  }
}

// Booking changes nothing but a due train's inspection, and may keep that train for longer.
spec fn only_booked(before: [Stabled], after: [Stabled]) -> Bool {
  after.size == before.size and every at, stabled in after {
    stabled.train == before[at].train
      and stabled.station == before[at].station
      and stabled.km == before[at].km
      and stabled.free_at >= before[at].free_at
      and (stabled.inspection is :not_due) == (before[at].inspection is :not_due)
  }
}

pub spec fn is_at(stabled: Stabled, station: Station, inspection: Inspection) -> Bool {
  stabled.station == station.code and stabled.inspection == inspection
}

pub spec fn km_left(stabled: Stabled) -> Int { stabled.train.limit_km.units - stabled.km.units }

// A station books no more inspections than it has places. A train there misses its own only if
// they've all gone to trains with no more distance left.
pub spec fn is_booked_fairly(trains: [Stabled], station: Station) -> Bool {
  booked = trains.count(stabled => is_at(stabled, station, :booked))
  booked <= station.inspections and every waiting in trains {
    if is_at(waiting, station, :missed) {
      booked == station.inspections and every other in trains {
        if is_at(other, station, :booked) { km_left(other) <= km_left(waiting) }
      }
    }
  }
}

fn book_inspections(edit trains: List<Stabled>, stations: [Station]) {
  proved require stations.all_distinct(station => station.code)
  proved require trains.all(stabled => stabled.inspection is not :booked)
  claim only_booked(old trains, trains)
  claim every station in stations { is_booked_fairly(trains, station) }
  claim every at, stabled in trains {
    if stabled.inspection is :booked {
      any station in stations { is_inspected_at((old trains)[at], stabled, station) }
    } else {
      stabled.free_at == (old trains)[at].free_at
    }
  }

  for done, station in stations {
    invariant only_booked(old trains, trains)
    invariant every earlier in stations[..done] { is_booked_fairly(trains, earlier) }
    invariant every at, stabled in trains {
      if stabled.inspection is :booked {
        any earlier in stations[..done] { is_inspected_at((old trains)[at], stabled, earlier) }
      } else {
        stabled.free_at == (old trains)[at].free_at
      }
    }

    book_at(edit trains, station)
  }
}

spec fn is_inspected_at(before: Stabled, after: Stabled, station: Station) -> Bool {
  is_at(after, station, :booked) and after.free_at == before.free_at + station.inspection_minutes
}

// A station's places go to the due trains that have the least distance left.
fn book_at(edit trains: List<Stabled>, station: Station) {
  proved require not trains.any(stabled => is_at(stabled, station, :booked))
  claim only_booked(old trains, trains)
  claim is_booked_fairly(trains, station)
  claim every at, stabled in trains {
    stabled == (old trains)[at] or is_inspected_at((old trains)[at], stabled, station)
  }

  due = due_at(trains, station)
  for done, at in due.first_items(station.inspections) {
    invariant only_booked(old trains, trains)
    invariant trains.count(stabled => is_at(stabled, station, :booked)) == done
    invariant every train, stabled in trains {
      if due[..done].has(train) {
        is_inspected_at((old trains)[train], stabled, station)
      } else {
        stabled == (old trains)[train]
      }
    }

    trains[at].inspection = :booked
    trains[at].free_at += station.inspection_minutes
  }
}

// The trains that are waiting for an inspection at this station, with the most urgent first.
fn due_at(trains: [Stabled], station: Station) -> List<Size> {
  claim every at in result { at < trains.size and is_at(trains[at], station, :missed) }
  claim every at, stabled in trains {
    if is_at(stabled, station, :missed) { result.has(at) }
  }

  claim result.all_distinct(at => at)
  claim every later in 0..result.size {
    every earlier in 0..later {
      km_left(trains[result[earlier]]) <= km_left(trains[result[later]])
    }
  }

  var due = List<Size>()
  for at, stabled in trains {
    invariant every train in due { train < at and is_at(trains[train], station, :missed) }
    invariant every train in 0..at {
      if is_at(trains[train], station, :missed) { due.has(train) }
    }

    invariant due.all_distinct(train => train)

    if stabled.inspection is :missed and stabled.station == station.code { due.push(at) }
  }

  due.sort_by(at => trains[at].train.limit_km - trains[at].km)
  due
}

// How many of a station's sidings can take a train of this length, as stations.csv has it.
pub spec fn space_for(groups: [Sidings], cars: Int) -> Int {
  groups.sum(group => if group.cars >= cars { Int(group.count) } else { 0 })
}

pub spec fn count_sidings(sidings: [Siding], station: Station, cars: Int) -> Int {
  sidings.count(siding => siding.station == station.code and siding.cars >= cars)
}

// How many trains of this length or more have been given a siding at the station.
pub spec fn count_stabled(
  trains: [Stabled],
  occupants: [Size?],
  station: Station,
  cars: Int,
) -> Int {
  range_list(0, trains.size).count(at => {
    trains[at].station == station.code
      and trains[at].train.cars >= cars
      and times_held(occupants, at) > 0
  })
}

// The list has no more sidings than the station, and has either all of them or one for every train.
pub spec fn lists_space(sidings: [Siding], station: Station, trains: [Stabled]) -> Bool {
  trains_here = trains.count(stabled => stabled.station == station.code)
  every cars: Cars {
    space = space_for(station.sidings, cars)
    min(space, trains_here) <= count_sidings(sidings, station, cars) <= space
  }
}

proof fn each_needs_a_siding(
  trains: [Stabled],
  sidings: [Siding],
  occupants: [Size?],
  station: Station,
  cars: Int,
) {
  require occupants.size == sidings.size
  require every at, occupant in occupants {
    if occupant is some(train) { train < trains.size and fits_in(trains[train], sidings[at]) }
  }

  claim count_stabled(trains, occupants, station, cars) <= count_sidings(sidings, station, cars)

  if sidings.size > 0 {
    last = sidings.size - 1
    each_needs_a_siding(trains, sidings[..last], occupants[..last], station, cars)
  }
}

fn list_sidings(stations: [Station], trains: [Stabled]) -> List<Siding> {
  proved require stations.all_distinct(station => station.code)
  claim every station in stations { lists_space(result, station, trains) }

  var sidings = List<Siding>()
  for done, station in stations {
    invariant every earlier in stations[..done] { lists_space(sidings, earlier, trains) }
    invariant every siding in sidings { timetable.has_station(stations[..done], siding.station) }

    sidings.append(sidings_at(station, trains))
  }

  sidings
}

// Leaves out sidings that there aren't the trains to fill, so that a huge count costs nothing.
fn sidings_at(station: Station, trains: [Stabled]) -> List<Siding> {
  claim lists_space(result, station, trains)
  claim every siding in result { siding.station == station.code }

  trains_here = trains.count(stabled => stabled.station == station.code)
  var sidings = List<Siding>()
  for done, group in station.sidings {
    invariant every siding in sidings { siding.station == station.code }
    invariant every cars: Cars {
      space = space_for(station.sidings[..done], cars)
      min(space, trains_here) <= count_sidings(sidings, station, cars) <= space
    }

    siding = Siding { station: station.code, cars: group.cars }
    sidings.grow_by(min(Int(group.count), trains_here), siding)
  }

  sidings
}

pub spec fn fits_in(stabled: Stabled, siding: Siding) -> Bool {
  stabled.station == siding.station and stabled.train.cars <= siding.cars
}

pub spec fn is_ready_for(stabled: Stabled, trip: Trip) -> Bool {
  stabled.station == trip.from
    and checks.is_right_length(stabled.train, trip)
    and stabled.free_at + trip.turnaround <= 24 * 60 + trip.departs
    and trip.km.units + (if stabled.inspection is :booked { 0 } else { stabled.km.units })
      <= stabled.train.limit_km.units
}

fn can_start(stabled: Stabled, trip: Trip) -> Bool {
  km_since_inspection: Km = if stabled.inspection is :booked { 0 } else { stabled.km }
  stabled.station == trip.from
    and checks.length_suits(stabled.train, trip)
    and minutes_per_day + trip.departs - stabled.free_at >= trip.turnaround
    and km_since_inspection <= stabled.train.limit_km - trip.km
}

pub fn Night.has_siding(self, train: Size) -> Bool { @occupants.has(train) }

pub fn Night.train_for(self, departure: Size) -> Size? { @first_trips.find(departure) }

pub fn Night.problems(self, day: Timetable) -> List<Problem> {
  claim every train in 0..@trains.size { result.has(:no_siding(train)) != @occupants.has(train) }
  claim every train, stabled in @trains {
    result.has(:not_inspected(train)) == (stabled.inspection is :missed)
  }

  claim every at in 0..day.tomorrow.size { result.has(:no_train(at)) != @first_trips.has(at) }

  var found = List<Problem>()
  for train, stabled in @trains {
    if not @has_siding(train) { found.push(:no_siding(train)) }
    if stabled.inspection is :missed { found.push(:not_inspected(train)) }
  }

  for departure in 0..day.tomorrow.size {
    if @train_for(departure) is none { found.push(:no_train(departure)) }
  }

  found
}
