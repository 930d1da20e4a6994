// Days whose stations, trains and trips are all alike, apart from what a test changes.
import ./timetable { Cars, Distance, Timetable }
import ./timetable_files { Files }

// The trains are R1, R2 and so on, and all start at KYN. A trip is given as in
// "901,KYN,04:30,CSMT,05:30", and a station or a route as its line of the file.
pub fn files(
  stations: [Str],
  trains: [(Cars, Distance)],
  trips: [Str],
  tomorrow: [Str],
  routes: [Str] = [],
) -> Files {
  var fleet = "train,cars,starts_at,km,due_km,limit_km\n"
  for at, (cars, km) in trains { fleet.add("R{at + 1},{cars},KYN,{km},8000,8600\n") }

  Files {
    stations: file_text("station,turnaround,sidings,inspections,inspection_minutes", stations),
    trains: fleet,
    trips: trips_text(trips),
    tomorrow: trips_text(tomorrow),
    routes: if routes.is_empty() { none } else { file_text("from,to,minutes,km", routes) },
  }
}

// KYN, TNA and CSMT all have these sidings, and none inspects.
pub fn day(
  sidings: Str,
  trains: [(Cars, Distance)],
  trips: [Str] = [],
  tomorrow: [Str] = ["901,KYN,04:30,CSMT,05:30"],
) -> Timetable {
  stations = ["KYN", "TNA", "CSMT"].map(code => "{code},5,{sidings},0,0")
  timetable_files.parse(files(stations.map(line => line[..]), trains, trips, tomorrow))
}

fn trips_text(trips: [Str]) -> Text {
  file_text("trip,from,departs,to,arrives,km,min_cars,max_cars", trips, suffix: ",50,12,15")
}

fn file_text(header: Str, lines: [Str], suffix: Str = "") -> Text {
  "{header}\n" + lines.map(line => "{line}{suffix}\n").join("")
}
