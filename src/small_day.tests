// A day that's small enough to check by hand, which the other tests share.
import ./plan as plans { Plan }
import ./timetable { Duty, Run, Timetable, clock, parse_time }
import ./timetable_files { Files }

pub fn files() -> Files {
  Files {
    stations: """
      station,turnaround,sidings,inspections,inspection_minutes
      CSMT,5,1x12 1x15,0,0
      TNA,4,1x12,0,0
      KYN,6,2x15,1,180
      """,
    trains: """
      train,cars,starts_at,km,due_km,limit_km
      R1,12,KYN,900,950,1100
      R2,12,TNA,100,950,1100
      R3,15,KYN,100,950,1100
      """,
    trips: """
      trip,from,departs,to,arrives,km,min_cars,max_cars
      101,KYN,05:00,CSMT,06:20,53.2,12,15
      102,CSMT,06:40,TNA,07:35,33,12,12
      201,TNA,05:30,CSMT,06:25,33,12,12
      202,CSMT,06:45,KYN,08:05,53.2,12,15
      301,KYN,05:10,CSMT,06:15,53.2,15,15
      302,CSMT,23:50,KYN,24:55,53.2,15,15
      """,
    tomorrow: """
      trip,from,departs,to,arrives,km,min_cars,max_cars
      101,KYN,05:00,CSMT,06:20,53.2,12,15
      301,KYN,05:10,CSMT,06:15,53.2,15,15
      201,TNA,05:30,CSMT,06:25,33,12,12
      """,
  }
}

pub fn named_files() -> List<(Text, Text)> {
  Files { stations, trains, trips, tomorrow, .. } = files()
  [
    ("stations.csv", stations),
    ("trains.csv", trains),
    ("trips.csv", trips),
    ("tomorrow.csv", tomorrow),
  ]
}

pub fn day() -> Timetable { timetable_files.parse(files()) }

// Builds a plan from rows of trip numbers and runs, as in "101 102 | 201 TNA→CLA@22:05 | 301".
pub fn plan_on(take timetable: Timetable, rows: Str) -> Plan {
  var built = Plan.new(timetable)
  for train, row in rows.split('|').list() {
    for word in row.words() {
      match parse_duty(built.day.value, word) else panic("the day has that trip or route") {
        :trip(trip) => built.assign(train, trip)
        :run(run) => _ = built.add_run(train, run)
      }
    }
  }

  built
}

fn parse_duty(on: Timetable, word: Str) -> Duty? {
  (ends, some(time)) = word.cut('@') else return :trip(try on.find_trip(word))
  route = try on.routes.find_where(route => "{route.from}→{route.to}" == ends)
  :run(Run { route, departs: try parse_time(time) })
}

pub fn plan(rows: Str) -> Plan { plan_on(day(), rows) }

// The reverse of `plan`.
pub fn rows_text(shown: Plan) -> Text {
  shown.rows.map(row => row.map(duty => duty_text(shown.day.value, duty)).join(" ")).join(" | ")
}

fn duty_text(on: Timetable, duty: Duty) -> Text {
  trip = on.trip_of(duty)
  if duty is :run(_) { "{trip.from}→{trip.to}@{clock(trip.departs)}" } else { trip.number }
}
