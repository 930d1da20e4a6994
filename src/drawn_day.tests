// Days for tests to draw. They have few values and are crowded around midnight, so that trains
// often meet, places often run out, and times and distances often tie.
import ./plan as plans { Plan }
import ./timetable {
  Cars, Distance, Route, Run, Sidings, Station, Timetable, Train, Trip, minutes_per_day,
}

const codes = ["A", "B", "C"]
const train_count = 6
const first_slot_today = minutes_per_day - 10

type Few = u8 where it < 4
type Place = Size where it < 3
type TrainId = Size where it < train_count

table Lengths | min_cars: Cars | max_cars: Cars {
  either      | 12             | 15
  short       | 12             | 12
  long        | 15             | 15
}

type DrawnStation {
  turnaround: Few,
  long_sidings: Few,
  short_sidings: Few,
  inspections: Few,
  inspection_minutes: Few,
}

type DrawnTrain { is_long: Bool, starts_at: Place, km: Few, due_km: Few, grace_km: Few }
type DrawnTrip { from: Place, to: Place, slot: Few, minutes: Few, km: Few, lengths: Lengths }
type DrawnRoute { is_missing: Bool, minutes: Few, km: Few }
type DrawnRun { train: TrainId, route: u8, slot: Few }

pub type DrawnDay {
  stations: [DrawnStation; 3],
  trains: [DrawnTrain; train_count],
  trips: [(DrawnTrip, TrainId?); 8],
  tomorrow: [DrawnTrip; 4],
  routes: [DrawnRoute; 6],  // two from each station
  runs: [DrawnRun?; 4],
}

pub fn DrawnDay.timetable(self) -> Timetable {
  stations = List.filled_by(@stations.size, at => @stations[at].station(codes[at]))
  trains = List.filled_by(@trains.size, at => @trains[at].train("R{at + 1}"))
  trips = List.filled_by(@trips.size, at => {
    @trips[at].0.trip("{101 + at}", first_slot_today, stations)
  })

  tomorrow = List.filled_by(@tomorrow.size, at => @tomorrow[at].trip("{201 + at}", 0, stations))
  routes = List.filled_by(@routes.size, at => @routes[at].route(at, stations))
  Timetable {
    stations,
    trains,
    trips: trips.sorted_by(trip => trip.departs),
    tomorrow: tomorrow.sorted_by(trip => trip.departs),
    routes: routes.filter_map(route => copy route),
  }
}

pub fn DrawnDay.plan(self) -> Plan {
  var built = Plan.new(@timetable())
  for at, (_, worker) in @trips {
    trip = built.day.find_trip("{101 + at}") else panic("the day has that trip")
    if worker is some(train) { built.assign(train, trip) }
  }

  routes = built.day.routes.size
  for drawn in @runs {
    some(DrawnRun { train, route, slot }) = drawn else continue
    if routes == 0 { break }

    // No two runs are alike, so that a test can follow one from train to train.
    run = Run { route: route % routes, departs: first_slot_today + 4 * slot }
    if not built.rows.any(row => row.has(:run(run))) { _ = built.add_run(train, run) }
  }

  built
}

// The same day at one station, where all of the trains compete for sidings and departures.
pub fn DrawnDay.crowded(take self) -> DrawnDay {
  for edit train in @trains { train.starts_at = 0 }
  for edit trip in @trips { (trip.0.from, trip.0.to) = (0, 0) }
  for edit trip in @tomorrow { trip.from = 0 }
  for edit run in @runs { run = none }  // A run would leave the station.
  self
}

fn DrawnStation.station(self, code: Str) -> Station {
  Station {
    code,
    turnaround: @turnaround,
    sidings: [
      Sidings { count: @long_sidings, cars: 15 },
      Sidings { count: @short_sidings, cars: 12 },
    ],
    inspections: @inspections,
    inspection_minutes: 3 * @inspection_minutes,
  }
}

fn DrawnTrain.train(self, name: Str) -> Train {
  Train {
    name,
    cars: if @is_long { 15 } else { 12 },
    starts_at: codes[@starts_at],
    km: distance(@km),
    due_km: distance(@due_km),
    limit_km: distance(@due_km + 3 * @grace_km),
  }
}

fn DrawnTrip.trip(self, number: Str, first_slot: Int, stations: [Station]) -> Trip {
  departs = first_slot + 4 * @slot
  Trip {
    number,
    from: codes[@from],
    departs,
    to: codes[@to],
    arrives: departs + 1 + @minutes,
    km: distance(@km),
    min_cars: @lengths.min_cars,
    max_cars: @lengths.max_cars,
    turnaround: stations[@from].turnaround,
  }
}

fn DrawnRoute.route(self, at: Int, stations: [Station]) -> Route? {
  if @is_missing { return none }
  origin = stations[at % 3]
  Route {
    from: origin.code,
    to: codes[(at + 1 + at / 3) % 3],
    minutes: 1 + @minutes,
    km: distance(@km),
    turnaround: origin.turnaround,
  }
}

// A step is 1.25 km.
fn distance(steps: Int) -> Distance { Distance.units(125 * steps) }
