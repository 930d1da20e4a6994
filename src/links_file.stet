// The saved plan: a CSV file with a line for each trip that has a train, and for each empty run.
import csv
import ./plan { Plan }
import ./sheet { Row }
import ./timetable { Run, Timetable, clock }
import ./timetable_files

pub const name = "links.csv"

data Link { train: Text, trip: Text }
Link is csv.Csv { is_saved = true }

// A line while the plan has a run. It has either a trip or the other three.
data WideLink { train: Text, trip: Text = "", from: Text = "", departs: Text = "", to: Text = "" }
WideLink is csv.Csv { is_saved = true }

pub fn text(plan: Plan) -> Text {
  var links = List<WideLink>()
  for at, row in plan.rows {
    train = plan.day.trains[at].name
    for duty in row {
      links.push(match duty {
        :trip(trip) => WideLink { train, trip: plan.day.trips[trip].number }
        :run(run) => {
          route = plan.day.routes[run.route]
          WideLink { train, from: route.from, departs: clock(run.departs), to: route.to }
        }
      })
    }
  }

  if links.any(link => link.trip.is_empty()) { return csv_text(links) }
  csv_text(links.map(link => Link { train: link.train, trip: link.trip }))
}

fn csv_text<T: csv.Csv>(links: [T]) -> Text {
  var out = csv.Writer.for_programs(',', line_ending: :lf)
  out.write_header<T>()
  for link in links {
    out.write_record(link) catch _ { panic("texts can always be written") }
  }

  out.take_text()
}

// Refuses a link that doesn't fit the timetable, since the next save would erase one that it
// skipped.
pub fn parse(take day: Timetable, saved: Str) -> Plan {
  proved require timetable.is_consistent(day)

  var plan = Plan.new(day), seen = Set<Size>()
  for row in sheet.read_rows(name, saved, ["train", "trip"]) {
    train = plan.day.find_train(row.cell("train"))
      else fail row.error("train \"{row.cell("train")}\" isn't in trains.csv")
    if row.cell("trip").is_empty() and ["from", "departs", "to"].all(column => row.has(column)) {
      _ = plan.add_run(train, parse_run(plan.day.value, row))
      continue
    }

    trip = plan.day.find_trip(row.cell("trip"))
      else fail row.error("trip \"{row.cell("trip")}\" isn't in trips.csv")
    if seen.has(trip) { fail row.error("trip {row.cell("trip")} is listed twice") }
    seen.add(trip)
    plan.assign(train, trip)
  }

  plan
}

fn parse_run(day: Timetable, row: Row) -> Run {
  (from, to) = (row.cell("from"), row.cell("to"))
  route = day.routes.find_where(route => route.from == from and route.to == to)
    else fail row.error("the route from \"{from}\" to \"{to}\" isn't in routes.csv")
  run = Run { route, departs: timetable_files.time(row, "departs") }
  if not day.has_duty(:run(run)) { fail row.error("the run to {to} would arrive after 47:59") }
  run
}
