import ./drawn_day { DrawnDay }
import ./run_day
import ./small_day

// Returns the error after `from` is changed to `to` in the small day's files.
fn error_after(from: Str, to: Str) -> Text {
  files = small_day.files()
  _ = parse(Files {
    stations: files.stations.replace(from, to),
    trains: files.trains.replace(from, to),
    trips: files.trips.replace(from, to),
    tomorrow: files.tomorrow.replace(from, to),
  }) catch e {
    return "{e}"
  }

  "no error"
}

test "trips are put in order of departure, and take their origin's turnaround" {
  day = small_day.day()
  expect day.trips.map(trip => copy trip.number).join(" ") == "101 301 201 102 202 302"
  expect day.trips[5] == Trip {
    number: "302",
    from: "CSMT",
    departs: 23 * 60 + 50,
    to: "KYN",
    arrives: 24 * 60 + 55,
    km: 53.2,
    min_cars: 15,
    max_cars: 15,
    turnaround: 5,
  }

  expect day.trains[0]
    == Train { name: "R1", cars: 12, starts_at: "KYN", km: 900, due_km: 950, limit_km: 1100 }
  expect day.stations[0].sidings == [Sidings { count: 1, cars: 12 }, Sidings { count: 1, cars: 15 }]
}

fn trips_file(trips: [Trip]) -> Text {
  var text = "trip,from,departs,to,arrives,km,min_cars,max_cars\n"
  for trip in trips {
    (departs, arrives) = (timetable.clock(trip.departs), timetable.clock(trip.arrives))
    text.add("{trip.number},{trip.from},{departs},{trip.to},{arrives},")
    text.add("{trip.km},{trip.min_cars},{trip.max_cars}\n")
  }

  text
}

fn files_for(day: Timetable) -> Files {
  var stations = "station,turnaround,sidings,inspections,inspection_minutes\n"
  for Station { code, turnaround, sidings, inspections, inspection_minutes } in day.stations {
    space = sidings.map(group => "{group.count}x{group.cars}").join(" ")
    stations.add("{code},{turnaround},{space},{inspections},{inspection_minutes}\n")
  }

  var trains = "train,cars,starts_at,km,due_km,limit_km\n"
  for Train { name, cars: length, starts_at, km, due_km, limit_km } in day.trains {
    trains.add("{name},{length},{starts_at},{km},{due_km},{limit_km}\n")
  }

  var routes = "from,to,minutes,km\n"
  for Route { from, to, minutes, km, .. } in day.routes {
    routes.add("{from},{to},{minutes},{km}\n")
  }

  Files {
    stations,
    trains,
    trips: trips_file(day.trips),
    tomorrow: trips_file(day.tomorrow),
    routes,
  }
}

test "every cell of any day reaches its own field" (drawn: DrawnDay) {
  expect parse(files_for(drawn.timetable())) == drawn.timetable()
}

test "a spreadsheet's byte-order mark, spaces, extra columns and empty rows are accepted" {
  trains =
    "\u{feff}cars,train,note,starts_at,km,due_km,limit_km\r\n12, R9 ,new,KYN,0,1,2\r\n,,,,,,\r\n"
  day = parse(Files { ..small_day.files(), trains })
  expect day.trains.size == 1 and day.trains[0].name == "R9"
}

test "a mistake is reported with its file and line" {
  expect error_after("R2,", "R1,") == "trains.csv, line 3: train R1 is listed twice"
  expect error_after("102,", "101,") == "trips.csv, line 3: trip 101 is listed twice"
  expect error_after("R2,", ",") == "trains.csv, line 3: train must be a name on one line"
  expect error_after("R2,", "R\x1b,") == "trains.csv, line 3: train must be a name on one line"
  expect error_after("12,TNA", "12,DR")
    == `trains.csv, line 3: starts_at is "DR", which isn't in stations.csv`
  expect error_after("R3,15", "R3,0") == `trains.csv, line 4: cars must be from 1 to 255, not "0"`
  expect error_after("900,950", "900,1200") == "trains.csv, line 2: due_km is above limit_km"
  expect error_after("33,12,12", "33,15,12") == "trips.csv, line 3: min_cars is above max_cars"
  expect error_after("24:55", "00:55").starts_with("trips.csv, line 7: it must arrive after")
  expect error_after("06:40", "6.40").starts_with("trips.csv, line 3: departs must be a time")
  expect error_after(",33,", ",-33,").starts_with("trips.csv, line 3: km must be from 0")
  expect error_after("2x15", "2").starts_with("stations.csv, line 4: sidings must be")
  expect error_after("due_km", "due") == "trains.csv, line 1: it needs one column called due_km"
  expect error_after("TNA,4,", "TNA,") == "stations.csv, line 3: it has 4 cells, not 5"
  expect error_after("R2,", "\"R2,").starts_with("trains.csv, line 3: ")
}

// Returns the error after a fourth line is added to routes.csv.
fn error_with_route(line: Str) -> Text {
  files = run_day.files()
  _ = parse(Files { ..files, routes: files.routes.map(text => text + line) }) catch e {
    return "{e}"
  }

  "no error"
}

test "a mistake in the routes is reported with its line" {
  (line, reason) = each(
    ("TNA,CLA,20,18", "the route from TNA to CLA is listed twice"),
    ("TNA,TNA,5,1", "from and to are both TNA"),
    ("CLA,TNA,0,18", `minutes must be a whole number from 1 to 65,535, not "0"`),
    ("CLA,XYZ,5,1", `to is "XYZ", which isn't in stations.csv`),
    ("XYZ,CLA,5,1", `from is "XYZ", which isn't in stations.csv`),
    ("CLA,TNA,5,-1", `km must be from 0 to 1000000, with up to two decimals, not "-1"`),
  )

  expect error_with_route(line) == "routes.csv, line 4: {reason}"
}

test "a route is one way, so the way back is another, and a day needs none" {
  expect error_with_route("CLA,TNA,1,0") == "no error"
  expect small_day.day().routes.is_empty()
}

test "a day needs a train" {
  trains = "train,cars,starts_at,km,due_km,limit_km\n"
  expect parse(Files { ..small_day.files(), trains }) fails BadFile {
    reason: "it lists no trains",
    ..,
  }
}

test "any text in a cell is read or refused, without a panic" (text: Text) {
  _ = error_after(each("R2", "900", "05:30", "2x15", "180", "53.2", "15"), text)
}
