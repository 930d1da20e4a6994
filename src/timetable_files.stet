// Reads the timetable from its CSV files, and checks that they agree with each other.
import ./sheet { BadFile, Row, read_rows }
import ./timetable { Cars, Distance, Km, Route, Sidings, Station, Time, Timetable, Train, Trip }

// A file is read through its line here, which also keeps exports from replacing it, and has them
// warn if it has changed.
pub table File | file_name: Text {
  stations     | "stations.csv"
  trains       | "trains.csv"
  trips        | "trips.csv"
  tomorrow     | "tomorrow.csv"
  routes       | "routes.csv"
}

pub data Files { stations: Text, trains: Text, trips: Text, tomorrow: Text, routes: Text? = none }

pub fn Files.text_of(self, file: File) -> Str? {
  match file {
    :stations => @stations
    :trains => @trains
    :trips => @trips
    :tomorrow => @tomorrow
    :routes => @routes
  }
}

pub fn parse(files: Files) -> Timetable {
  claim if succeeds { timetable.is_consistent(result) }

  stations = parse_stations(files.stations)
  trains = parse_trains(files.trains, stations)
  trips = parse_trips(:trips, files.trips, stations)
  tomorrow = parse_trips(:tomorrow, files.tomorrow, stations)
  routes = if files.routes is some(text) { parse_routes(text, stations) } else { List<Route>() }
  Timetable { stations, trains, trips, tomorrow, routes }
}

fn parse_stations(text: Str) -> List<Station> {
  claim if succeeds { result.all_distinct(station => station.code) }

  columns = ["station", "turnaround", "sidings", "inspections", "inspection_minutes"]
  var stations = List<Station>(), seen = Set<Text>()
  for row in read_rows(File.stations.file_name, text, columns) {
    invariant stations.all(listed => seen.has(listed.code))

    stations.push(Station {
      code: new_name(row, "station", edit seen),
      turnaround: number(row, "turnaround"),
      sidings: row.parse(
        "sidings",
        "empty, or counts and lengths such as 4x12 1x15",
        parse_sidings,
      ),
      inspections: number(row, "inspections"),
      inspection_minutes: number(row, "inspection_minutes"),
    })
  }

  stations
}

fn parse_trains(text: Str, stations: [Station]) -> List<Train> {
  claim if succeeds {
    result.size > 0
      and result.all_distinct(train => train.name)
      and result.all(train => timetable.has_station(stations, train.starts_at))
  }

  columns = ["train", "cars", "starts_at", "km", "due_km", "limit_km"]
  var trains = List<Train>(), seen = Set<Text>()
  for row in read_rows(File.trains.file_name, text, columns) {
    invariant trains.all(listed => seen.has(listed.name))
    invariant trains.all_distinct(listed => listed.name)
    invariant trains.all(listed => timetable.has_station(stations, listed.starts_at))

    train = Train {
      name: new_name(row, "train", edit seen),
      cars: cars(row, "cars"),
      starts_at: station(row, "starts_at", stations).code,
      km: distance(row, "km"),
      due_km: distance(row, "due_km"),
      limit_km: distance(row, "limit_km"),
    }

    if train.due_km > train.limit_km { fail row.error("due_km is above limit_km") }
    trains.push(train)
  }

  if trains.is_empty() {
    fail BadFile { file: File.trains.file_name, line: 1, reason: "it lists no trains" }
  }

  trains
}

fn parse_trips(file: File, text: Str, stations: [Station]) -> List<Trip> {
  claim if succeeds { timetable.are_listed_well(result, stations) }

  columns = ["trip", "from", "departs", "to", "arrives", "km", "min_cars", "max_cars"]
  var trips = List<Trip>(), seen = Set<Text>()
  for row in read_rows(file.file_name, text, columns) {
    invariant trips.all(listed => seen.has(listed.number))
    invariant trips.all_distinct(listed => listed.number)
    invariant trips.all(listed => timetable.agrees_with_stations(listed, stations))
    invariant trips.all(listed => not listed.is_empty_run())

    (departs, arrives) = (time(row, "departs"), time(row, "arrives"))
    if arrives <= departs {
      fail row.error("it must arrive after it departs (after midnight, write 00:35 as 24:35)")
    }

    origin = station(row, "from", stations)
    trip = Trip {
      number: new_name(row, "trip", edit seen),
      from: origin.code,
      departs,
      to: station(row, "to", stations).code,
      arrives,
      km: distance(row, "km"),
      min_cars: cars(row, "min_cars"),
      max_cars: cars(row, "max_cars"),
      turnaround: origin.turnaround,
    }

    if trip.min_cars > trip.max_cars { fail row.error("min_cars is above max_cars") }
    trips.push(trip)
  }

  trips.sort_by(trip => trip.departs)
  trips
}

fn parse_routes(text: Str, stations: [Station]) -> List<Route> {
  claim if succeeds { timetable.are_routed_well(result, stations) }

  var routes = List<Route>(), seen = Set<(Text, Text)>()
  for row in read_rows(File.routes.file_name, text, ["from", "to", "minutes", "km"]) {
    origin = station(row, "from", stations)
    (from, to) = (copy origin.code, copy station(row, "to", stations).code)
    if from == to { fail row.error("from and to are both {from}") }
    if seen.has((from, to)) {
      fail row.error("the route from {from} to {to} is listed twice")
    }

    seen.add((from, to))

    minutes = row.parse("minutes", "a whole number from 1 to 65,535", parse_running_time)
    km = distance(row, "km")
    routes.push(Route { from, to, minutes, km, turnaround: origin.turnaround })
  }

  routes
}

fn new_name(row: Row, column: Str, edit seen: Set<Text>) -> Text {
  name = row.cell(column)
  if name.is_empty() or name.chars.any(char => char.is_unsafe_to_print()) {
    fail row.error("{column} must be a name on one line")
  }

  if seen.has(name) { fail row.error("{column} {name} is listed twice") }
  seen.add(name)
  name
}

fn station(row: Row, column: Str, stations: [Station]) -> read Station {
  code = row.cell(column)
  stations.first_where(each_station => each_station.code == code)
    else fail row.error("{column} is \"{code}\", which isn't in stations.csv")
}

fn number(row: Row, column: Str) -> u16 {
  row.parse(column, "a whole number from 0 to 65,535", text => u16.of(try text.to_u64()))
}

fn cars(row: Row, column: Str) -> Cars { row.parse(column, "from 1 to 255", parse_cars) }

pub fn time(row: Row, column: Str) -> Time {
  row.parse(column, "a time from 00:00 to 47:59", timetable.parse_time)
}

fn distance(row: Row, column: Str) -> Distance {
  row.parse(column, "from 0 to 1000000, with up to two decimals", text => {
    Distance.of(try Km.read(text))
  })
}

fn parse_cars(text: Str) -> Cars? { Cars.of(try u8.of(try text.to_u64())) }

fn parse_running_time(text: Str) -> u16? {
  minutes = try u16.of(try text.to_u64())
  if minutes == 0 { none } else { minutes }
}

fn parse_sidings(text: Str) -> List<Sidings>? {
  var sidings = List<Sidings>()
  for word in text.words() {
    (count, some(length)) = word.cut('x') else return none
    sidings.push(Sidings { count: try u16.of(try count.to_u64()), cars: try parse_cars(length) })
  }

  sidings
}
