// An evening on which trains end at TNA, and can run empty to KYN or to CLA, which inspects.
import ./plain_day
import ./plan as plans { Plan }
import ./row_notation { plan_on }
import ./timetable { Cars, Distance, Timetable }
import ./timetable_files { Files }

const stations = ["KYN,5,2x12,0,0", "TNA,5,2x12,0,0", "CLA,5,2x12,1,180"]
const route_to_kyn = "TNA,KYN,30,20"
const route_to_cla = "TNA,CLA,25,18"
const trip_101 = "101,KYN,21:00,TNA,22:00"

// Add this to `trips` to bring a second train to TNA.
pub const trip_201 = "201,KYN,20:00,TNA,21:00"

// There's a train of 12 cars for each distance. The day has 101, as well as `trips`.
pub fn files(
  kms: [Distance] = [100],
  trips: [Str] = [],
  tomorrow: [Str] = [],
  routes: [Str] = [route_to_kyn, route_to_cla],
) -> Files {
  plain_day.files(stations, kms.map(km => (Cars(12), km)), [trip_101] + trips, tomorrow, routes)
}

pub fn day(kms: [Distance] = [100], trips: [Str] = [], tomorrow: [Str] = []) -> Timetable {
  timetable_files.parse(files(kms, trips, tomorrow))
}

pub fn plan(rows: Str, kms: [Distance] = [100], trips: [Str] = [], tomorrow: [Str] = []) -> Plan {
  plan_on(day(kms, trips, tomorrow), rows)
}

// R1 and R2, with 101 as the only trip, and TNA to CLA as the only route.
pub fn files_with_spare(kms: [Distance; 2] = [7990, 100]) -> Files {
  files(kms, routes: [route_to_cla])
}

pub fn day_with_spare(kms: [Distance; 2] = [7990, 100]) -> Timetable {
  timetable_files.parse(files_with_spare(kms))
}
