// A day that's small enough to check by hand, which the other tests share.
import ./plan as plans { Plan }
import ./row_notation { plan_on }
import ./timetable { Timetable }
import ./timetable_files { Files }

pub fn files() -> Files {
  Files {
    stations: """
      station,turnaround,sidings,inspections,inspection_minutes
      CSMT,5,1x12 1x15,0,0
      TNA,4,1x12,0,0
      KYN,6,2x15,1,180
      """,
    trains: """
      train,cars,starts_at,km,due_km,limit_km
      R1,12,KYN,900,950,1100
      R2,12,TNA,100,950,1100
      R3,15,KYN,100,950,1100
      """,
    trips: """
      trip,from,departs,to,arrives,km,min_cars,max_cars
      101,KYN,05:00,CSMT,06:20,53.2,12,15
      102,CSMT,06:40,TNA,07:35,33,12,12
      201,TNA,05:30,CSMT,06:25,33,12,12
      202,CSMT,06:45,KYN,08:05,53.2,12,15
      301,KYN,05:10,CSMT,06:15,53.2,15,15
      302,CSMT,23:50,KYN,24:55,53.2,15,15
      """,
    tomorrow: """
      trip,from,departs,to,arrives,km,min_cars,max_cars
      101,KYN,05:00,CSMT,06:20,53.2,12,15
      301,KYN,05:10,CSMT,06:15,53.2,15,15
      201,TNA,05:30,CSMT,06:25,33,12,12
      """,
  }
}

pub fn named_files() -> List<(Text, Text)> {
  Files { stations, trains, trips, tomorrow, .. } = files()
  [
    ("stations.csv", stations),
    ("trains.csv", trains),
    ("trips.csv", trips),
    ("tomorrow.csv", tomorrow),
  ]
}

pub fn day() -> Timetable { timetable_files.parse(files()) }

pub fn plan(rows: Str) -> Plan { plan_on(day(), rows) }
