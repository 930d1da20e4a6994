// A plan on any day, written as its rows of trips and runs: "101 102 | 201 TNA→CLA@22:05 | 301".
import ./plan { Plan }
import ./timetable { Duty, Run, Timetable, clock, parse_time }

pub fn plan_on(take timetable: Timetable, rows: Str) -> Plan {
  var built = Plan.new(timetable)
  for train, row in rows.split('|').list() {
    for word in row.words() {
      match parse_duty(built.day.value, word) else panic("the day has that trip or route") {
        :trip(trip) => built.assign(train, trip)
        :run(run) => _ = built.add_run(train, run)
      }
    }
  }

  built
}

fn parse_duty(on: Timetable, word: Str) -> Duty? {
  (ends, some(time)) = word.cut('@') else return :trip(try on.find_trip(word))
  route = try on.routes.find_where(route => "{route.from}→{route.to}" == ends)
  :run(Run { route, departs: try parse_time(time) })
}

// The reverse of `plan_on`.
pub fn rows_text(shown: Plan) -> Text {
  shown.rows.map(row => row.map(duty => duty_text(shown.day.value, duty)).join(" ")).join(" | ")
}

fn duty_text(on: Timetable, duty: Duty) -> Text {
  trip = on.trip_of(duty)
  if duty is :run(_) { "{trip.from}→{trip.to}@{clock(trip.departs)}" } else { trip.number }
}
