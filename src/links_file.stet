// The saved plan: a CSV file with a line for each trip that has a train.
import csv
import ./plan { Plan }
import ./sheet
import ./timetable { Timetable }

pub const name = "links.csv"

data Link { train: Text, trip: Text }
Link is csv.Csv { is_saved = true }

pub fn text(plan: Plan) -> Text {
  var out = csv.Writer.for_programs(',', line_ending: :lf)
  out.write_header<Link>()
  for train, row in plan.rows {
    for duty in row {
      :trip(trip) = duty else continue
      out.write_record(Link {
        train: plan.day.trains[train].name,
        trip: plan.day.trips[trip].number,
      }) catch _ {
        panic("two texts can always be written")
      }
    }
  }

  out.take_text()
}

// Refuses a link that doesn't fit the timetable, since the next save would erase one that it
// skipped.
pub fn parse(take day: Timetable, saved: Str) -> Plan {
  proved require timetable.is_consistent(day)

  var plan = Plan.new(day)
  for row in sheet.read_rows(name, saved, ["train", "trip"]) {
    train = plan.day.find_train(row.cell("train"))
      else fail row.error("train \"{row.cell("train")}\" isn't in trains.csv")
    trip = plan.day.find_trip(row.cell("trip"))
      else fail row.error("trip \"{row.cell("trip")}\" isn't in trips.csv")
    if plan.cell_of(trip) is not none { fail row.error("trip {row.cell("trip")} is listed twice") }
    plan.assign(train, trip)
  }

  plan
}
