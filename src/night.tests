import ./drawn_day { DrawnDay }
import ./exhaustive
import ./plain_day
import ./row_notation { plan_on }
import ./small_day
import ./timetable { Sidings }
import ./wording

// R1 ends at TNA and is due there. After the exchange at CSMT, it ends at KYN.
const before_exchange = "101 102 | 201 202 | 301 302"
const after_exchange = "101 202 | 201 102 | 301 302"

fn problems_with(rows: Str, change: fn(edit Timetable)) -> List<Problem> {
  var day = small_day.day()
  change(edit day)
  Night.new(plan_on(day, rows)).problems(day)
}

test "a train that's due has to end where it can be inspected" {
  expect problems_with(before_exchange, _ => {}) == [:not_inspected(0)]
  expect problems_with(after_exchange, _ => {}).is_empty()
}

test "a train is due once it reaches its distance" {
  expect problems_with(before_exchange, day => day.trains[0].due_km = 986.2) == [:not_inspected(0)]
  expect problems_with(before_exchange, day => day.trains[0].due_km = 986.21).is_empty()
}

test "the one inspection goes to the train with the least distance left" {
  expect problems_with(after_exchange, day => day.trains[2].km = 899) == [:not_inspected(2)]
  expect problems_with(after_exchange, day => day.trains[2].km = 901) == [:not_inspected(0)]
}

// Every train is due. R2 has the least distance left, and R1 the most.
fn inspections_at_kyn(places: u16, r2_ends_at: Str) -> List<Inspection> {
  var day = small_day.day()
  day.stations[2].inspections = places
  day.trains[1].starts_at = r2_ends_at
  (day.trains[0].km, day.trains[1].km, day.trains[2].km) = (960, 990, 970)
  Night.new(Plan.new(day)).trains.map(stabled => stabled.inspection)
}

test "a station books as many inspections as it has places, and no more" {
  expect inspections_at_kyn(0, "KYN") == [:missed, :missed, :missed]
  expect inspections_at_kyn(2, "KYN") == [:missed, :booked, :booked]
  expect inspections_at_kyn(each(3, 65535), "KYN") == [:booked, :booked, :booked]
}

test "a station's places don't go to a train that ends elsewhere" {
  expect inspections_at_kyn(each(2, 3), "TNA") == [:booked, :missed, :booked]
}

test "a train with no trips stays where it started" {
  night = Night.new(small_day.plan(""))
  expect night.trains.map(stabled => copy stabled.station).join(" ") == "KYN TNA KYN"
}

test "a siding holds one train, which has to fit" {
  expect problems_with(after_exchange, day => day.stations[2].sidings[0].count = 1)
    == [:no_siding(2)]
  expect problems_with(after_exchange, day => day.stations[2].sidings[0].cars = 14)
    == [:no_siding(2)]
}

test "a short train leaves the long siding to a long train" {
  expect problems_with(after_exchange, day => {
    day.stations[2].sidings = [Sidings { count: 1, cars: 15 }, Sidings { count: 65535, cars: 12 }]
  }).is_empty()
}

test "one train can't cover two first departures, and the earlier one gets it" {
  expect problems_with("101 202 | 201 102 | 301", day => day.trains[0].cars = 15) == [:no_train(1)]
}

test "a first departure needs the right length, even if the count is right" {
  expect problems_with(after_exchange, day => day.trains[2].cars = 12) == [:no_train(1)]
}

test "a first departure waits for the inspection, and then for the turnaround" {
  // R3 reaches KYN at 00:55, and 301 leaves at 05:10 after 6 minutes to turn.
  for minutes in [249, 250] {
    expect problems_with("| | 301 302", day => {
      day.trains[2].km = 900
      day.stations[2].inspection_minutes = u16(minutes)
    }) == if minutes == 249 { [] } else { [:no_train(1)] }
  }
}

test "a first departure can't take a train past its limit, unless it was inspected" {
  expect problems_with(before_exchange, day => day.trains[0].limit_km = 1019.19)
    == [:not_inspected(0), :no_train(2)]
  expect problems_with(after_exchange, day => day.trains[0].limit_km = 1006.4).is_empty()
}

const two_departures: List<Text> = ["901,KYN,04:30,CSMT,05:30", "902,KYN,04:40,CSMT,05:40"]

// Each train's first departure, and then the problems.
fn morning(day: Timetable) -> List<Text> {
  night = Night.new(Plan.new(day))
  numbers =
    night.first_trips.map(trip => if trip is some(at) { day.tomorrow[at].number } else { "-" })
  [numbers.join(" ")] + night.problems(day).map(problem => wording.problem(day, night, problem))
}

test "a train with no siding isn't sent out ahead of a sound one" {
  expect morning(plain_day.day("1x12", [(15, 100), (12, 100)]))
    == ["- 901", "R1 has no siding at KYN"]
}

test "a train that missed its inspection is sent out only if it's needed" {
  missed = "R1 is due, but can't be inspected at KYN"
  expect morning(plain_day.day("2x12", [(12, 8540), (12, 100)])) == ["- 901", missed]
  expect morning(plain_day.day("2x12", [(12, 8540), (12, 100)], tomorrow: two_departures))
    == ["902 901", missed]
}

test "a sound train moves to another departure, so that an unsound one can stay" {
  var day = plain_day.day("3x15", [(15, 100), (15, 8100), (12, 100)], tomorrow: two_departures)
  day.tomorrow[1].min_cars = 15
  expect morning(day) == ["902 - 901", "R2 is due, but can't be inspected at KYN"]
}

type Few = u16 where it < 4

test "as many trains are stabled as the sidings allow" (is_long: [Bool; 3], short: Few, long: Few) {
  found = problems_with("", day => {
    day.tomorrow.clear()
    day.stations[0].sidings = [
      Sidings { count: long, cars: 15 },
      Sidings { count: short, cars: 12 },
    ]
    for at in 0..3 {
      day.trains[at].starts_at = "CSMT"
      day.trains[at].cars = if is_long[at] { 15 } else { 12 }
    }
  })

  expect found.size == max(0, max(3 - Int(short) - long, is_long.count(each => each) - long))
}

test "sidings go to as many trains as they can, the booked first, in the order of trains.csv" (
  drawn: DrawnDay,
) {
  plan = if each(false, true) { drawn.crowded().plan() } else { drawn.plan() }
  night = Night.new(plan)
  sidings = plan.day.stations.flat_map(station => {
    station.sidings.flat_map(group => List.filled(group.count, (copy station.code, group.cars)))
  })

  order = List
    .filled_by(night.trains.size, train => train)
    .sorted_by(train => night.trains[train].inspection is not :booked)
  served = exhaustive.served(order.size, sidings.size, (turn, at) => {
    (train, (station, cars)) = (order[turn], sidings[at])
    night.trains[train].station == station and plan.day.trains[train].cars <= cars
  })

  for turn, train in order { expect night.has_siding(train) == served.has(turn) }
}

test "trains go to as many first departures as they can, the earliest first" (drawn: DrawnDay) {
  plan = drawn.plan()
  (night, tomorrow) = (Night.new(plan), plan.day.tomorrow)
  served = exhaustive.served(tomorrow.size, night.trains.size, (at, train) => {
    can_start(night.trains[train], tomorrow[at])
  })

  for at in 0..tomorrow.size { expect (night.train_for(at) is not none) == served.has(at) }
}

test "the first departures are covered with as few unsound trains as possible" (drawn: DrawnDay) {
  plan = if each(false, true) { drawn.crowded().plan() } else { drawn.plan() }
  (night, tomorrow) = (Night.new(plan), plan.day.tomorrow)
  covered = exhaustive.served(tomorrow.size, night.trains.size, (at, train) => {
    can_start(night.trains[train], tomorrow[at])
  })

  expect night.first_trips.filter_map(trip => trip).sorted() == covered

  problems = night.problems(plan.day.value)
  costs = List.filled_by(night.trains.size, train => {
    Int(problems.has(:no_siding(train)) or problems.has(:not_inspected(train)))
  })

  fewest = exhaustive.least_cost(covered, [], costs, (at, train) => {
    can_start(night.trains[train], tomorrow[at])
  })

  expect covered.sum(at => costs[night.train_for(at) else panic("it's covered")]) == fewest
}
