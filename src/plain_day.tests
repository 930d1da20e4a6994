// Days whose stations, trains and trips are all alike, apart from what a test changes.
import ./timetable { Cars, Distance, Timetable }
import ./timetable_files { Files }

// The trains are R1, R2 and so on, and all start at KYN. Every station has the same sidings. A trip
// is given as in "901,KYN,04:30,CSMT,05:30".
pub fn day(
  sidings: Str,
  trains: [(Cars, Distance)],
  trips: [Str] = [],
  tomorrow: [Str] = ["901,KYN,04:30,CSMT,05:30"],
) -> Timetable {
  var stations = "station,turnaround,sidings,inspections,inspection_minutes\n"
  for code in ["KYN", "TNA", "CSMT"] { stations.add("{code},5,{sidings},0,0\n") }

  var fleet = "train,cars,starts_at,km,due_km,limit_km\n"
  for at, (cars, km) in trains { fleet.add("R{at + 1},{cars},KYN,{km},8000,8600\n") }

  timetable_files.parse(Files {
    stations,
    trains: fleet,
    trips: trips_file(trips),
    tomorrow: trips_file(tomorrow),
  })
}

fn trips_file(trips: [Str]) -> Text {
  var text = "trip,from,departs,to,arrives,km,min_cars,max_cars\n"
  for trip in trips { text.add("{trip},50,12,15\n") }
  text
}
