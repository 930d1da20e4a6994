import ./drawn_day { DrawnDay }
import ./row_notation { plan_on, rows_text }
import ./run_day
import ./timetable { last_minute }

// A slow model of the rules for runs in README.md and NOTES.md. It tries each minute in turn, and
// reviews the whole plan.
fn slow_offers(plan: Plan, cell: Cell, not_before: Time) -> List<Offer> {
  (train, trips) = (plan.day.trains[cell.train], plan.trips_of(cell.train))
  worked = trips[..cell.column]
  var offers = List<Offer>()
  for at, route in plan.day.routes {
    if route.from != (worked.last()?.to else train.starts_at) { continue }
    var departs: Int = not_before
    while worked.any(trip => departs < trip.arrives + route.turnaround) { departs += 1 }

    arrives = departs + route.minutes
    is_late = trips.get(cell.column) is some(next) and arrives + next.turnaround > next.departs
    is_too_far = train.km + checks.total_km(trips) + route.km > train.limit_km
    if arrives > last_minute or is_late or is_too_far { continue }

    run = Run { route: at, departs }
    var changed = plan
    _ = changed.add_run(cell.train, run)
    after = Review.new(changed)
    (faults_after, problems_after) = (after.faulty_cells().size, after.problems.size)
    offers.push(Offer { cell, run, faults_after, problems_after })
  }

  offers
}

// The offers come in the order of trains.csv and routes.csv, and each sort keeps ties in order.
fn slow_order(plan: Plan, offers: [Offer]) -> List<Offer> {
  offers
    .sorted_by(offer => plan.day.routes[offer.run.route].km)
    .sorted_by(offer => offer.problems_after)
    .sorted_by(offer => offer.faults_after)
}

type Wait = Size where it < 30

// With no limit in the way, more of the runs are offered.
fn drawn_plan(drawn: DrawnDay, has_limits: Bool) -> Plan {
  var day = drawn.timetable()
  if not has_limits {
    for edit train in day.trains { train.limit_km += 100 }
  }

  plan_on(day, rows_text(drawn.plan()))
}

test "the offers at each cell and for the fleet are the slow model's, in its order" (
  drawn: DrawnDay,
  wait: Wait?,
) {
  plan = drawn_plan(drawn, each(false, true))
  review = Review.new(plan)
  not_before = if wait is some(minutes) { 23 * 60 + 40 + minutes } else { 0 }
  var at_ends = List<Offer>()
  for train, row in plan.rows {
    for column in 0..=row.size {
      cell = Cell { train, column }
      expected = slow_offers(plan, cell, not_before)
      runs = empty_runs.choices(plan, cell, not_before).offers
      expect at_cell(review, cell, runs) == slow_order(plan, expected)
      if column == row.size { at_ends.append(expected) }
    }
  }

  helpful = at_ends.filter(offer => offer.problems_after < review.problems.size)
  expect for_fleet(review, not_before) == slow_order(plan, helpful)
}

test "a train that arrives takes its turn for an inspection in the order of trains.csv" {
  // Both would be at CLA with 8,058 km. R1 then gets the one inspection, which 901 needs, even if
  // it comes too late to take 901.
  var day = run_day.day([7990, 8058], tomorrow: ["901,CLA,04:30,KYN,05:30"])
  day.trains[1].starts_at = "CLA"
  day.tomorrow[0].km = 600
  (day.stations[1].sidings, day.routes) = ([], [day.routes[1]])
  review = Review.new(plan_on(day, "101 |"))
  expect review.problems.size == 2
  expect for_fleet(review, 25 * 60).map(offer => offer.problems_after) == [1]
  expect for_fleet(review, 25 * 60 + 1).is_empty()
}
