import ./drawn_day { DrawnDay }
import ./review { Review }
import ./row_notation { plan_on, rows_text }
import ./run_day
import ./timetable { clock, parse_time }

const after_101 = Cell { train: 0, column: 1 }

// Where and when each run that's offered goes.
fn offered(plan: Plan, cell: Cell = after_101, not_before: Str = "00:00") -> List<Text> {
  choices(plan, cell, parse_time(not_before) else panic("it's a time")).offers
    .map(run => "{plan.day.routes[run.route].to} {clock(run.departs)}")
}

test "a run leaves when the train has turned, and not before the time that's given" {
  plan = run_day.plan("101")
  expect offered(plan, not_before: each("00:00", "22:00", "22:05")) == ["KYN 22:05", "CLA 22:05"]
  expect offered(plan, not_before: "22:06") == ["KYN 22:06", "CLA 22:06"]
}

test "a train that hasn't moved leaves at 00:00, on a route from where it starts" {
  var day = run_day.day()
  start = Cell { train: 0, column: 0 }
  expect choices(Plan.new(day), start, 0) == Choices {}
  day.trains[0].starts_at = "TNA"
  expect offered(Plan.new(day), start) == ["KYN 00:00", "CLA 00:00"]
}

test "a run waits for the latest arrival, even if that isn't the last trip's" {
  plan = run_day.plan("101 102", trips: ["102,KYN,21:10,TNA,21:20"])
  expect offered(plan, Cell { train: 0, column: 2 }) == ["KYN 22:05", "CLA 22:05"]
}

test "a run has to arrive by 47:59" {
  plan = run_day.plan("101")
  expect offered(plan, not_before: "47:34") == ["CLA 47:34"]
  expect offered(plan, not_before: "47:35").is_empty()

  var day = copy plan.day.value
  day.stations[1].turnaround = 65535
  for edit route in day.routes { (route.minutes, route.turnaround) = (65535, 65535) }
  expect choices(plan_on(day, "101"), after_101, 0).refused
    == [(0, :after_the_day), (1, :after_the_day)]
}

test "a run may end the day at the limit, but not past it" {
  plan = run_day.plan("101", [8532])
  expect offered(plan) == ["CLA 22:05"]
  expect choices(plan, after_101, 0).refused == [(0, :over_limit(2))]
}

test "a run has to leave time to turn for what comes next" {
  expect offered(run_day.plan("101 102", trips: ["102,KYN,22:40,TNA,23:40"])).size == 2
  plan = run_day.plan("101 102", trips: ["102,KYN,22:39,TNA,23:40"])
  expect offered(plan) == ["CLA 22:05"]
  expect choices(plan, after_101, 0).refused == [(0, :late_for(plan.day.trips[1], 22 * 60 + 35))]
  expect offered(run_day.plan("101 TNA→KYN@22:39")) == ["CLA 22:05"]
}

test "a run is made only where it fits" {
  (plan, run) = (run_day.plan("101"), Run { route: 1, departs: 22 * 60 + 5 })
  expect make(plan, after_101, run).map(after => rows_text(after)) == "101 TNA→CLA@22:05"
  expect make(plan, each(Cell { train: 0, column: 0 }, Cell { train: 1, column: 0 }), run) is none
  expect make(plan, after_101, Run { ..run, departs: run.departs - 1 }) is none
}

type Wait = Size where it < 30

test "each route from a stop is offered or refused, and an offer harms no other cell" (
  drawn: DrawnDay,
  wait: Wait?,
) {
  plan = drawn.plan()
  before = Review.new(plan)
  not_before = if wait is some(minutes) { 23 * 60 + 40 + minutes } else { 0 }
  for train, row in plan.rows {
    for column in 0..=row.size {
      cell = Cell { train, column }
      found = choices(plan, cell, not_before)
      station = copy checks.station_after(plan.day.trains[train], plan.trips_of(train)[..column])
      listed = found.offers.map(run => run.route) + found.refused.map(((route, _)) => route)
      for at, route in plan.day.routes {
        expect listed.count(other => other == at) == Int(route.from == station)
      }

      for (_, refusal) in found.refused {
        if refusal is :over_limit(by) { expect by > 0 }
      }

      for run in found.offers {
        after = Review.new(make(plan, cell, run) else panic("an offer can be taken"))
        expect after.uncovered == before.uncovered and after.plan.rows[train][column] == :run(run)
        var faults = copy after.faults[train]
        expect faults.remove(column).is_empty()

        // Only the station of what comes next can have changed.
        for at, now in faults {
          expect now.all(fault => {
            before.faults[train][at].has(fault) or (at == column and fault is :wrong_station(_))
          })
        }
      }
    }
  }
}
