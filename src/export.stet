// The two CSV files that go out to the sheds and the crews, to be opened in a spreadsheet.
import csv
import ./checks
import ./night { Night }
import ./plan { Plan }
import ./timetable { Trip, clock }
import ./wording

// A line for every trip: train by train, and then the uncovered ones.
pub fn workings(plan: Plan) -> Text {
  var out = csv.Writer.for_people(',')
  write_header(edit out, "train trip from departs to arrives km status km_since_inspection faults")
  for at, train in plan.day.trains {
    trips = plan.trips_of(at)
    for column, faults in checks.row_faults(train, trips) {
      write_trip(edit out, train.name, trips[column])
      out.write_cell(if faults.is_empty() { "covered" } else { "fault" })
      out.write_cell(checks.km_after(train, trips[..column + 1]).text())
      out.write_cell(faults.map(fault => wording.fault(train, trips[column], fault)).join("; "))
      out.end_row()
    }
  }

  for trip in plan.uncovered() {
    write_trip(edit out, "", plan.day.trips[trip])
    for cell in ["uncovered", "", ""] { out.write_cell(cell) }
    out.end_row()
  }

  out.take_text()
}

// A line for every train, and then one for each first departure that has none.
pub fn stabling(plan: Plan) -> Text {
  tonight = Night.new(plan)
  var out = csv.Writer.for_people(',')
  write_header(edit out, "train cars station km_since_inspection siding inspection tomorrow status")
  for at, stabled in tonight.trains {
    is_sound = tonight.has_siding(at) and stabled.inspection is not :missed
    out.write_row([
      stabled.train.name,
      "{stabled.train.cars}",
      stabled.station,
      stabled.km.text(),
      if tonight.has_siding(at) { "yes" } else { "no" },
      wording.inspection(stabled.inspection),
      if tonight.first_trips[at] is some(trip) { plan.day.tomorrow[trip].number } else { "" },
      if is_sound { "ok" } else { "problem" },
    ])
  }

  for at, trip in plan.day.tomorrow {
    if tonight.train_for(at) is none {
      out.write_row(["", "", trip.from, "", "", "", trip.number, "uncovered"])
    }
  }

  out.take_text()
}

fn write_header(edit out: csv.Writer, columns: Str) {
  for column in columns.words() { out.write_cell(column) }
  out.end_row()
}

fn write_trip(edit out: csv.Writer, train: Str, trip: Trip) {
  (departs, arrives, km) = (clock(trip.departs), clock(trip.arrives), trip.km.text())
  for cell in [train, trip.number, trip.from, departs, trip.to, arrives, km] {
    out.write_cell(cell)
  }
}
