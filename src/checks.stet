// Whether a train can work a trip. `worked` is always the trips that come before it in the row.
// These checks take a run as a `Trip` too, so all that they say of trips holds for runs.
import ./timetable { Km, Time, Train, Trip }

pub type Fault =
  | wrong_station(at: Text)
  | no_time_to_turn(minutes: Int)  // negative if the train hasn't arrived yet
  | wrong_length
  | over_limit(by: Km)

pub spec fn place(train: Train, worked: [Trip]) -> Str {
  if worked.size == 0 { train.starts_at } else { worked[worked.size - 1].to }
}

pub spec fn has_turned(worked: [Trip], trip: Trip) -> Bool {
  every earlier in worked { earlier.arrives + trip.turnaround <= trip.departs }
}

pub spec fn is_right_length(train: Train, trip: Trip) -> Bool {
  trip.min_cars <= train.cars and train.cars <= trip.max_cars
}

pub spec fn is_within_limit(train: Train, trips: [Trip]) -> Bool {
  train.km.units + trips.sum(trip => trip.km.units) <= train.limit_km.units
}

pub spec fn can_work(train: Train, worked: [Trip], trip: Trip) -> Bool {
  place(train, worked) == trip.from
    and has_turned(worked, trip)
    and is_right_length(train, trip)
    and is_within_limit(train, worked + [trip])
}

pub fn station_after(train: Train, worked: [Trip]) -> Str {
  claim result == place(train, worked)

  if worked.last() is some(trip) { trip.to } else { train.starts_at }
}

// When the train is free, or none if it hasn't moved. In a row whose trips overlap, that needn't be
// when the last one arrives.
pub fn arrival_after(worked: [Trip]) -> Time? {
  claim (result is none) == worked.is_empty()
  claim if result is some(time) {
    worked.all(trip => trip.arrives <= time) and worked.any(trip => trip.arrives == time)
  }

  worked.max_by(trip => trip.arrives)?.arrives
}

// The distance since the train's last inspection.
pub fn km_after(train: Train, worked: [Trip]) -> Km {
  claim result.units == train.km.units + worked.sum(trip => trip.km.units)

  train.km + total_km(worked)
}

pub fn total_km(trips: [Trip]) -> Km { Km.units(trips.sum(trip => trip.km.units)) }

pub fn length_suits(train: Train, trip: Trip) -> Bool {
  trip.min_cars <= train.cars <= trip.max_cars
}

pub fn faults(train: Train, worked: [Trip], trip: Trip) -> List<Fault> {
  claim result.is_empty() == can_work(train, worked, trip)

  var found = List<Fault>()
  station = station_after(train, worked)
  if station != trip.from { found.push(:wrong_station(station)) }
  if arrival_after(worked) is some(arrived) and trip.departs - arrived < trip.turnaround {
    found.push(:no_time_to_turn(trip.departs - arrived))
  }

  if not length_suits(train, trip) { found.push(:wrong_length) }
  excess = km_after(train, worked) + trip.km - train.limit_km
  if excess > 0 { found.push(:over_limit(excess)) }
  found
}

// The faults of each trip in a row.
pub fn row_faults(train: Train, trips: [Trip]) -> List<List<Fault>> {
  claim result.size == trips.size
  claim every at, trip in trips { result[at].is_empty() == can_work(train, trips[..at], trip) }

  List.filled_by(trips.size, at => faults(train, trips[..at], trips[at]))
}

// Whether the train could work a trip at this place in its row, be in time for its next one, and
// end the day within its limit. It may need another trip to get back to the next one's station.
pub fn fits(train: Train, trips: [Trip], column: Size, trip: Trip) -> Bool {
  require column <= trips.size
  claim if result { can_work(train, trips[..column], trip) }

  // A later trip that had no fault doesn't lose its time to turn, or go past the limit.
  claim every at in column..trips.size {
    if result and can_work(train, trips[..at], trips[at]) {
      worked = trips[..column] + [trip] + trips[column..at]
      has_turned(worked, trips[at]) and is_within_limit(train, worked + [trips[at]])
    }
  }

  is_late = trips.get(column) is some(next) and not is_in_time(trip, next)
  has_distance = km_after(train, trips) + trip.km <= train.limit_km
  not is_late and has_distance and faults(train, trips[..column], trip).is_empty()
}

pub fn is_in_time(trip: Trip, next: Trip) -> Bool { next.departs - trip.arrives >= next.turnaround }
