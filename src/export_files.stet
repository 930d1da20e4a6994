// The CSV files that go out: two for the sheds and the crews, to be opened in a spreadsheet, and
// the list of trains that this program reads the next day.
import csv
import ./checks
import ./matching { times_held }
import ./night { Night, Stabled }
import ./plan { Plan, is_faultless, row_trips, times_worked }
import ./timetable { Duty, Km, Train, Trip, clock }
import ./wording

type Line = List<Text>

// Who reads a file. For people, a ' goes before a cell that a spreadsheet would run as a formula.
type Audience = people | programs

const workings_header: Line = [
  "train", "trip", "from", "departs", "to", "arrives", "km", "status", "km_since_inspection",
  "faults",
]

// A line for every trip and run: train by train, and then the uncovered trips.
pub fn workings(plan: Plan) -> Text {
  claim reads_as(result, workings_header, working_lines(plan), :people)

  csv_text(workings_header, working_lines(plan), :people)
}

spec fn is_about(line: [Text], trip: Trip) -> Bool { line.size == 10 and line[1] == trip.number }

spec fn says(line: [Text], trip: Trip, train: Str, status: Str) -> Bool {
  is_about(line, trip) and line[0] == train and line[7] == status
}

spec fn says_worked(line: [Text], plan: Plan, train: Int, column: Int) -> Bool {
  require 0 <= train < plan.rows.size and 0 <= column < plan.rows[train].size

  duty = plan.rows[train][column]
  if_faultless = if duty is :run(_) { "empty" } else { "covered" }
  status = if is_faultless(plan, train, column) { if_faultless } else { "fault" }
  says(line, plan.day.trip_of(duty), plan.day.trains[train].name, status)
}

spec fn is_about_a_run(line: [Text]) -> Bool {
  line.size == 10 and line[1] == "" and line[7] != "uncovered"
}

spec fn count_runs(row: [Duty]) -> Int { row.count(duty => duty is :run(_)) }

fn working_lines(plan: Plan) -> List<Line> {
  claim every line in result {
    is_about_a_run(line) or plan.day.trips.any(trip => is_about(line, trip))
  }

  claim result.count(line => is_about_a_run(line)) == plan.rows.sum(row => count_runs(row))

  // Each trip has one line, and that gives its train or says that it's uncovered.
  claim every trip in plan.day.trips { result.count(line => is_about(line, trip)) == 1 }
  claim every train, row in plan.rows {
    every column in 0..row.size { result.any(line => says_worked(line, plan, train, column)) }
  }

  claim every at, trip in plan.day.trips {
    if times_worked(plan.rows, at) == 0 { result.any(line => says(line, trip, "", "uncovered")) }
  }

  var lines = List<Line>()
  for train in 0..plan.rows.size {
    invariant every line in lines {
      is_about_a_run(line) or plan.day.trips.any(trip => is_about(line, trip))
    }

    invariant lines.count(line => is_about_a_run(line))
      == plan.rows[..train].sum(row => count_runs(row))
    invariant every at, trip in plan.day.trips {
      lines.count(line => is_about(line, trip)) == times_worked(plan.rows[..train], at)
    }

    invariant every done in 0..train {
      every column in 0..plan.rows[done].size {
        lines.any(line => says_worked(line, plan, done, column))
      }
    }

    lines.append(row_lines(plan, train))
  }

  lines.append(uncovered_lines(plan))
  lines
}

fn row_lines(plan: Plan, at: Size) -> List<Line> {
  require at < plan.rows.size
  claim result.size == plan.rows[at].size
  claim every column, line in result { says_worked(line, plan, at, column) }
  claim counts_agree(plan, plan.rows[at], result)
  claim result.count(line => is_about_a_run(line)) == count_runs(plan.rows[at])

  (train, trips) = (plan.day.trains[at], plan.trips_of(at))
  var lines = List<Line>()
  for column, faults in checks.row_faults(train, trips) {
    invariant lines.size == column

    if_faultless = if trips[column].is_empty_run() { "empty" } else { "covered" }
    status = if faults.is_empty() { if_faultless } else { "fault" }
    km = checks.km_after(train, trips[..column + 1]).text()
    reasons = faults.map(fault => wording.fault(train, trips[column], fault)).join("; ")
    lines.push(trip_line(train.name, trips[column], status, km, reasons))
  }

  proof one_line_each(plan, plan.rows[at], lines)
  lines
}

fn uncovered_lines(plan: Plan) -> List<Line> {
  claim every at, trip in plan.day.trips {
    times_worked(plan.rows, at) + result.count(line => is_about(line, trip)) == 1
  }

  claim every line in result {
    plan.day.trips.any(trip => says(line, trip, "", "uncovered"))
  }

  plan.uncovered().map(trip => trip_line("", plan.day.trips[trip], "uncovered", "", ""))
}

fn trip_line(train: Str, trip: Trip, status: Str, km_since_inspection: Str, faults: Str) -> Line {
  claim says(result, trip, train, status)

  (departs, arrives, km) = (clock(trip.departs), clock(trip.arrives), trip.km.text())
  [
    train,
    trip.number,
    trip.from,
    departs,
    trip.to,
    arrives,
    km,
    status,
    km_since_inspection,
    faults,
  ]
}

spec fn counts_agree(plan: Plan, row: [Duty], lines: [Line]) -> Bool {
  every at, trip in plan.day.trips {
    lines.count(line => is_about(line, trip))
      == row.count(duty => duty is :trip(other) and other == at)
  }
}

// No two trips share a number, so a line is never taken for another trip's.
proof fn one_line_each(plan: Plan, row: [Duty], lines: [Line]) {
  require lines.size == row.size
  require every at, duty in row {
    plan.day.has_duty(duty) and is_about(lines[at], plan.day.trip_of(duty))
  }

  claim counts_agree(plan, row, lines)

  if row.size > 0 {
    one_line_each(plan, row[..row.size - 1], lines[..row.size - 1])
  }
}

const stabling_header: Line = [
  "train", "cars", "station", "km_since_inspection", "siding", "inspection", "tomorrow", "status",
]

// A line for every train, and then one for each first departure that has none.
pub fn stabling(plan: Plan) -> Text {
  claim reads_as(
    result,
    stabling_header,
    stabling_lines(plan.day.tomorrow, Night.new(plan)),
    :people,
  )

  csv_text(stabling_header, stabling_lines(plan.day.tomorrow, Night.new(plan)), :people)
}

spec fn says_stabled(line: [Text], tomorrow: [Trip], tonight: Night, at: Int) -> Bool {
  require 0 <= at < tonight.trains.size

  (stabled, has_siding) = (tonight.trains[at], times_held(tonight.occupants, at) > 0)
  inspection = match stabled.inspection {
    :not_due => "not due"
    :booked => "booked"
    :missed => "missed"
  }

  line.size == 8
    and line[0] == stabled.train.name
    and line[2] == stabled.station
    and line[4] == (if has_siding { "yes" } else { "no" })
    and line[5] == inspection
    and line[6] == first_trip_number(tomorrow, tonight, at)
    and line[7] == (if has_siding and inspection != "missed" { "ok" } else { "problem" })
}

spec fn first_trip_number(tomorrow: [Trip], tonight: Night, train: Int) -> Str {
  some(some(at)) = tonight.first_trips.get(train) else return ""
  tomorrow.get(at)?.number else ""
}

spec fn says_no_train(line: [Text], trip: Trip) -> Bool {
  line.size == 8
    and line[0] == ""
    and line[2] == trip.from
    and line[6] == trip.number
    and line[7] == "uncovered"
}

fn stabling_lines(tomorrow: [Trip], tonight: Night) -> List<Line> {
  claim result.size
    == tonight.trains.size
      + range_list(0, tomorrow.size).count(at => times_held(tonight.first_trips, at) == 0)
  claim every line in result { line.size == stabling_header.size }
  claim every at in 0..tonight.trains.size { says_stabled(result[at], tomorrow, tonight, at) }
  claim every at, trip in tomorrow {
    tonight.first_trips.has(at) or result.any(line => says_no_train(line, trip))
  }

  var lines = List.filled_by(tonight.trains.size, at => train_line(tomorrow, tonight, at))
  for at, trip in tomorrow {
    invariant lines.size
      == tonight.trains.size
        + range_list(0, at).count(done => times_held(tonight.first_trips, done) == 0)

    if tonight.train_for(at) is none {
      lines.push(["", "", trip.from, "", "", "", trip.number, "uncovered"])
    }
  }

  lines
}

fn train_line(tomorrow: [Trip], tonight: Night, at: Size) -> Line {
  require at < tonight.trains.size
  claim says_stabled(result, tomorrow, tonight, at)

  stabled = tonight.trains[at]
  is_ok = tonight.has_siding(at) and stabled.inspection is not :missed
  [
    stabled.train.name,
    "{stabled.train.cars}",
    stabled.station,
    stabled.km.text(),
    if tonight.has_siding(at) { "yes" } else { "no" },
    wording.inspection(stabled.inspection),
    if tonight.first_trips[at] is some(trip) { tomorrow[trip].number } else { "" },
    if is_ok { "ok" } else { "problem" },
  ]
}

const trains_header: Line = ["train", "cars", "starts_at", "km", "due_km", "limit_km"]

// A line for every train as it will stand in the morning, to serve as the next day's trains.csv.
pub fn tomorrows_trains(plan: Plan) -> Text {
  claim reads_as(result, trains_header, morning_lines(plan), :programs)

  csv_text(trains_header, morning_lines(plan), :programs)
}

spec fn says_morning(line: [Text], train: Train, stabled: Stabled) -> Bool {
  km: Km = if stabled.inspection is :booked { 0 } else { stabled.km }
  line.size == 6
    and line[0] == train.name
    and line[1] == "{train.cars}"
    and line[2] == stabled.station
    and line[3] == km.text()
    and line[4] == train.due_km.text()
    and line[5] == train.limit_km.text()
}

fn morning_lines(plan: Plan) -> List<Line> {
  claim result.size == plan.day.trains.size
  claim every at, train in plan.day.trains {
    says_morning(result[at], train, Night.new(plan).trains[at])
  }

  // No train is listed twice.
  claim every later in 0..result.size {
    every earlier in 0..later { result[earlier][0] != result[later][0] }
  }

  // No inspection is hidden: unless one is booked, a train carries over all that it has run.
  claim every at, stabled in Night.new(plan).trains {
    stabled.inspection is :booked
      or (result[at][3] == stabled.km.text()
        and stabled.km.units
          == plan.day.trains[at].km.units + row_trips(plan, at).sum(trip => trip.km.units))
  }

  Night.new(plan).trains.map(stabled => morning_line(stabled))
}

fn morning_line(stabled: Stabled) -> Line {
  Train { name, cars, due_km, limit_km, .. } = stabled.train
  [name, "{cars}", stabled.station, stabled.morning_km().text(), due_km.text(), limit_km.text()]
}

// Whether a CSV reader finds just these cells in the text, apart from any ' that's for people.
spec fn reads_as(text: Str, header: Line, lines: [Line], audience: Audience) -> Bool {
  csv.is_written_table(text, [header] + lines, ',', audience is :people)
}

fn csv_text(header: Line, take lines: List<Line>, audience: Audience) -> Text {
  proved require header.size > 0 and lines.all(line => line.size == header.size)
  claim reads_as(result, header, old lines, audience)

  lines.insert(0, header)
  var out = match audience {
    :people => csv.Writer.for_people(',')
    :programs => csv.Writer.for_programs(',', line_ending: :lf)
  }

  for at, line in lines {
    // What has been written reads back as the lines so far.
    invariant csv.is_written_table(out.pending_text(), lines[..at], ',', audience is :people)

    spec before = out.pending_text()
    out.write_row(line)
    proof csv.written_table_grows(out.pending_text(), before, lines, at, out)
  }

  out.take_text()
}
