import ./drawn_day { DrawnDay }
import ./row_notation { rows_text }
import ./run_day
import ./small_day
import ./timetable_files { Files }

type TrainId = Size where it < 3

test "the file has a line for each link" {
  expect text(small_day.plan("101 102 | | 302")) == "train,trip\nR1,101\nR1,102\nR3,302\n"
}

test "any plan reads back, even with awkward names" (workers: [TrainId?; 6]) {
  files = small_day.files()
  day = timetable_files.parse(Files {
    ..files,
    trains: files.trains.replace("R1", `"=R,""1"""`),
    trips: files.trips.replace("201", "'ठाणे 007"),
  })

  var plan = Plan.new(day)
  for trip, worker in workers {
    if worker is some(train) { plan.assign(train, trip) }
  }

  expect parse(day, text(plan)).rows == plan.rows
}

fn error_for(lines: Str) -> Text {
  _ = parse(small_day.day(), "train,trip\n{lines}") catch e { return "{e}" }
  "no error"
}

test "a link that doesn't fit the timetable is refused" {
  expect error_for("R9,101") == `links.csv, line 2: train "R9" isn't in trains.csv`
  expect error_for("R1,999") == `links.csv, line 2: trip "999" isn't in trips.csv`
  expect error_for("R1,101\nR2,101") == "links.csv, line 3: trip 101 is listed twice"
}

test "a run has three more columns, which are there only while the plan has one" {
  expect text(run_day.plan("101 TNA→CLA@22:05"))
    == "train,trip,from,departs,to\nR1,101,,,\nR1,,TNA,22:05,CLA\n"
  expect text(run_day.plan("101")) == "train,trip\nR1,101\n"
  expect text(run_day.plan("")) == "train,trip\n"
}

test "any plan with runs reads back, even with runs that leave together" (drawn: DrawnDay) {
  plan = drawn.plan()
  expect parse(plan.day.value, text(plan)).rows == plan.rows
}

// The rows that this file gives, or its mistake.
fn read_back(saved: Str) -> Text {
  rows_text(parse(run_day.day(), saved) catch e { return "{e}" })
}

test "a saved run needs its route, a time, and to arrive by 47:59" {
  start = "train,trip,from,departs,to\nR1,101,,,\n"
  expect read_back("{start}R1,,TNA,47:34,CLA") == "101 TNA→CLA@47:34"
  expect read_back("{start}R1,,TNA,47:35,CLA")
    == "links.csv, line 3: the run to CLA would arrive after 47:59"
  expect read_back("{start}R1,,CLA,22:05,TNA")
    == `links.csv, line 3: the route from "CLA" to "TNA" isn't in routes.csv`
  expect read_back("{start}R1,,TNA,,CLA")
    == `links.csv, line 3: departs must be a time from 00:00 to 47:59, not ""`
}

test "a line is a run only if it has no trip, and the file has each of a run's columns once" {
  no_trip = `links.csv, line 2: trip "" isn't in trips.csv`
  expect read_back("train,trip\nR1,") == no_trip
  expect read_back("train,trip,from,to\nR1,,TNA,CLA") == no_trip
  expect read_back("train,trip,from,departs,to,to\nR1,,TNA,22:05,CLA,KYN") == no_trip

  // A controller's own columns may have had these names already.
  expect read_back("train,trip,from,departs,to\nR1,101,TNA,22:05,CLA") == "101"
  expect read_back("train,trip,to,to\nR1,101,Thane,TNA") == "101"
}

test "runs that are alike are all kept" {
  plan = run_day.plan("TNA→CLA@22:05 TNA→CLA@22:05 | TNA→CLA@22:05", [100, 100])
  expect parse(plan.day.value, text(plan)).rows == plan.rows and plan.rows[0].size == 2
}
