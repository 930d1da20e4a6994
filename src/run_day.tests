// An evening on which trains end at TNA, and can run empty to KYN or to CLA, which inspects.
import ./plan as plans { Plan }
import ./row_notation { plan_on }
import ./timetable { Distance, Timetable }
import ./timetable_files { Files }

pub const routes = """
  from,to,minutes,km
  TNA,KYN,30,20
  TNA,CLA,25,18
  """

const trips_header = "trip,from,departs,to,arrives,km,min_cars,max_cars\n"

// There's a train for each distance. R1 has 101 to work, and R2, if it's there, has 201. Another
// trip is given as in "901,CLA,04:30,KYN,05:30".
pub fn files(kms: [Distance] = [100], trips: [Str] = [], tomorrow: [Str] = []) -> Files {
  var trains = "train,cars,starts_at,km,due_km,limit_km\n"
  for at, km in kms { trains.add("R{at + 1},12,KYN,{km},8000,8600\n") }

  own_trips = ["101,KYN,21:00,TNA,22:00", "201,KYN,20:00,TNA,21:00"]
  Files {
    stations: """
      station,turnaround,sidings,inspections,inspection_minutes
      KYN,5,2x12,0,0
      TNA,5,2x12,0,0
      CLA,5,2x12,1,180
      """,
    trains,
    trips: trips_header + trip_lines(own_trips.first_items(kms.size)) + trip_lines(trips),
    tomorrow: trips_header + trip_lines(tomorrow),
    routes,
  }
}

pub fn plan(rows: Str, kms: [Distance] = [100], trips: [Str] = [], tomorrow: [Str] = []) -> Plan {
  plan_on(timetable_files.parse(files(kms, trips, tomorrow)), rows)
}

// R1 and R2, with 101 as the only trip, and TNA to CLA as the only route.
pub fn files_with_spare(kms: [Distance; 2] = [7990, 100]) -> Files {
  Files { ..files(kms), trips: files().trips, routes: "from,to,minutes,km\nTNA,CLA,25,18\n" }
}

pub fn day_with_spare(kms: [Distance; 2] = [7990, 100]) -> Timetable {
  timetable_files.parse(files_with_spare(kms))
}

fn trip_lines(trips: [Str]) -> Text { trips.map(trip => "{trip},50,12,15\n").join("") }
