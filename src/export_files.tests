import ./drawn_day { DrawnDay }
import ./plain_day
import ./plan as plans
import ./row_notation { plan_on, rows_text }
import ./run_day { day_with_spare }
import ./small_day
import ./timetable { Distance }
import ./timetable_files { Files }

test "the workings give each train's trips, their faults, and what's uncovered" {
  expect workings(small_day.plan("101 102 | 201 302 |")).lines().join("\n") == """
    train,trip,from,departs,to,arrives,km,status,km_since_inspection,faults
    R1,101,KYN,05:00,CSMT,06:20,53.20,covered,953.20,
    R1,102,CSMT,06:40,TNA,07:35,33.00,covered,986.20,
    R2,201,TNA,05:30,CSMT,06:25,33.00,covered,133.00,
    R2,302,CSMT,23:50,KYN,24:55,53.20,fault,186.20,"302 takes 15 cars, and R2 has 12"
    ,301,KYN,05:10,CSMT,06:15,53.20,uncovered,,
    ,202,CSMT,06:45,KYN,08:05,53.20,uncovered,,
    """
}

test "a run has a line in its place, with no trip, and counts towards the night" {
  plan = run_day.plan("101 TNA→CLA@22:05", [7990])
  expect workings(plan).lines()[1..] == [
    "R1,101,KYN,21:00,TNA,22:00,50.00,covered,8040.00,",
    "R1,,TNA,22:05,CLA,22:30,18.00,empty,8058.00,",
  ]

  expect stabling(plan).lines()[1..] == ["R1,12,CLA,8058.00,yes,booked,,ok"]
}

test "a run with a fault says so, and is never uncovered" {
  expect workings(run_day.plan("TNA→CLA@22:05")).lines()[1..] == [
    "R1,,TNA,22:05,CLA,22:30,18.00,fault,118.00,"
      + `"the 22:05 run to CLA leaves from TNA, but R1 is at KYN"`,
    ",101,KYN,21:00,TNA,22:00,50.00,uncovered,,",
  ]
}

test "the stabling gives each train's night, and the departures that have no train" {
  expect stabling(small_day.plan("101 102 | | 301 302")).lines().join("\n") == """
    train,cars,station,km_since_inspection,siding,inspection,tomorrow,status
    R1,12,TNA,986.20,yes,missed,201,problem
    R2,12,TNA,100.00,no,not due,,problem
    R3,15,KYN,206.40,yes,not due,101,ok
    ,,KYN,,,,301,uncovered
    """
}

test "a booked train is ok, and its distance is the one before the inspection" {
  expect stabling(small_day.plan("101 202 | 201 102 | 301 302")).lines()[1]
    == "R1,12,KYN,1006.40,yes,booked,101,ok"
}

test "the one siding goes to the train that's booked for inspection" {
  var day = plain_day.day("1x12", [(12, 100), (12, 8100)])
  (day.stations[0].inspections, day.stations[0].inspection_minutes) = (1, 60)
  expect stabling(Plan.new(day)).lines()[1..]
    == ["R1,12,KYN,100.00,no,not due,,problem", "R2,12,KYN,8100.00,yes,booked,901,ok"]
}

type TrainId = Size where it < 3

test "every trip is exported once, with its train or as uncovered" (workers: [TrainId?; 6]) {
  var plan = small_day.plan("")
  for trip, worker in workers {
    if worker is some(train) { plan.assign(train, trip) }
  }

  lines = csv.rows(workings(plan), ',')
  expect lines.size == 7
  for trip, worker in workers {
    line =
      lines.first_where(cells => cells[1] == plan.day.trips[trip].number) else panic("it's lost")
    expect line[0] == if worker is some(train) { "R{train + 1}" } else { "" }
    expect (line[7] == "uncovered") == (worker is none)
  }
}

test "the workings read back in order with every detail, even with an awkward name" (
  drawn: DrawnDay,
) {
  var day = drawn.timetable()
  day.trains[0].name = `=R,"1"`
  plan = plan_on(day, rows_text(drawn.plan()))
  lines = csv.rows(workings(plan), ',')
  order = plan.rows.flat_map(row => copy row) + plan.uncovered().map(trip => Duty.trip(trip))
  var cells = List<plans.Cell>()
  for train, row in plan.rows {
    for column in 0..row.size { cells.push(plans.Cell { train, column }) }
  }

  expect lines.size == 1 + order.size
  for at, trip in order.map(duty => plan.day.trip_of(duty)) {
    line = lines[1 + at]
    expect line[1..7].join(" ")
      == "{trip.number} {trip.from} {clock(trip.departs)} {trip.to} {clock(trip.arrives)} {trip.km}"

    cell = cells.get(at) else continue
    (train, trips) = (plan.day.trains[cell.train], plan.trips_of(cell.train))
    expect csv.unescape_formula(line[0]) == train.name
    expect line[8] == "{checks.km_after(train, trips[..cell.column]) + trip.km}"
    for fault in checks.faults(train, trips[..cell.column], trip) {
      expect line[9].contains(wording.fault(train, trip, fault))
    }
  }
}

test "tomorrow's trains start where they spend the night, with or without a siding" {
  var day = day_with_spare()
  if each(false, true) { day.stations[1].sidings = [] }
  expect tomorrows_trains(plan_on(day, "101")).lines() == [
    "train,cars,starts_at,km,due_km,limit_km",
    "R1,12,TNA,8040.00,8000.00,8600.00",
    "R2,12,KYN,100.00,8000.00,8600.00",
  ]
}

test "of two due trains, only the one that's booked starts tomorrow on 0 km" {
  var day = day_with_spare([7990, 8100])
  (day.trips[0].to, day.trains[1].starts_at) = ("CLA", "CLA")
  if each(false, true) { day.stations[2].sidings = [] }
  expect tomorrows_trains(plan_on(day, "101")).lines()[1..]
    == ["R1,12,CLA,8040.00,8000.00,8600.00", "R2,12,CLA,0.00,8000.00,8600.00"]
}

test "tomorrow's distance includes empty runs, and isn't held to any limit" {
  (km, rows, line) = each(
    (Distance(100), "101 TNA→CLA@22:05", "R1,12,CLA,168.00,8000.00,8600.00"),
    (Distance(8570.25), "101", "R1,12,TNA,8620.25,8000.00,8600.00"),
    (Distance(1_000_000), "101", "R1,12,TNA,1000050.00,8000.00,8600.00"),
  )

  expect tomorrows_trains(plan_on(day_with_spare([km, 100]), rows)).lines()[1] == line
}

test "tomorrow's trains read back as trains.csv, even with an awkward name" {
  var day = day_with_spare()
  day.trains[1].name = each("R2, spare", `=R"2"`, "-R2", "@R2", "'=R2", "लोकल")
  trains = tomorrows_trains(plan_on(day, "101"))
  expect timetable_files.parse(Files { ..run_day.files_with_spare(), trains }).trains
    == [Train { ..day.trains[0], starts_at: "TNA", km: 8040 }, day.trains[1]]
}

test "on any day, the next one opens with each train as its row left it" (drawn: DrawnDay) {
  plan = drawn.plan()
  no_trips = "trip,from,departs,to,arrives,km,min_cars,max_cars"
  next_day = timetable_files.parse(Files {
    stations: "station,turnaround,sidings,inspections,inspection_minutes\n"
      + plan.day.stations.map(station => "{station.code},0,,0,0\n").join(""),
    trains: tomorrows_trains(plan),
    trips: no_trips,
    tomorrow: no_trips,
  })

  var expected = copy plan.day.trains
  for at, stabled in Night.new(plan).trains {
    for trip in plan.trips_of(at) {
      expected[at].starts_at = trip.to
      expected[at].km += trip.km
    }

    if stabled.inspection is :booked { expected[at].km = 0 }
  }

  expect next_day.trains == expected
}
