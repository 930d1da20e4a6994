import ./small_day
import ./timetable_files { Files }

type TrainId = Size where it < 3

test "the file has a line for each link" {
  expect text(small_day.plan("101 102 | | 302")) == "train,trip\nR1,101\nR1,102\nR3,302\n"
}

test "any plan reads back, even with awkward names" (workers: [TrainId?; 6]) {
  files = small_day.files()
  day = timetable_files.parse(Files {
    ..files,
    trains: files.trains.replace("R1", `"=R,""1"""`),
    trips: files.trips.replace("201", "'ठाणे 007"),
  })

  var plan = Plan.new(day)
  for trip, worker in workers {
    if worker is some(train) { plan.assign(train, trip) }
  }

  expect parse(day, text(plan)).rows == plan.rows
}

fn error_for(lines: Str) -> Text {
  _ = parse(small_day.day(), "train,trip\n{lines}") catch e { return "{e}" }
  "no error"
}

test "a link that doesn't fit the timetable is refused" {
  expect error_for("R9,101") == `links.csv, line 2: train "R9" isn't in trains.csv`
  expect error_for("R1,999") == `links.csv, line 2: trip "999" isn't in trips.csv`
  expect error_for("R1,101\nR2,101") == "links.csv, line 3: trip 101 is listed twice"
}
