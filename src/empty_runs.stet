// Finds the empty runs that a train can make from one of its stops, and makes them.
import ./checks { can_work, has_turned, is_within_limit }
import ./plan { Cell, Plan, are_rows_with, is_faultless, row_trips }
import ./timetable { Km, Run, Time, Train, Trip }

// Why a route from the train's station isn't offered.
pub type Refusal = after_the_day | late_for(next: Trip, arrives: Time) | over_limit(by: Km)

// The runs that are offered at a stop, and the other routes from there, in the order of routes.csv.
pub data Choices { offers: List<Run> = [], refused: List<(Size, Refusal)> = [] }

// The train can work the run, is in time for what comes next, and ends the day within its limit.
pub spec fn fits_at(plan: Plan, cell: Cell, run: Run) -> Bool {
  if not plan.has_cell(cell) or not plan.day.has_duty(:run(run)) { return false }
  (train, trips) = (plan.day.trains[cell.train], row_trips(plan, cell.train))
  trip = plan.day.trip_of(:run(run))
  can_work(train, trips[..cell.column], trip)
    and (cell.column == trips.size or has_turned([trip], trips[cell.column]))
    and is_within_limit(train, trips + [trip])
}

// It fits, and a minute earlier would be before `not_before`, or before the train has turned.
pub spec fn is_offered(plan: Plan, cell: Cell, not_before: Time, run: Run) -> Bool {
  fits_at(plan, cell, run)
    and run.departs >= not_before
    and (run.departs == not_before or any earlier in row_trips(plan, cell.train)[..cell.column] {
      earlier.arrives + plan.day.routes[run.route].turnaround == run.departs
    })
}

pub fn choices(plan: Plan, cell: Cell, not_before: Time) -> Choices {
  require plan.has_cell(cell)
  claim every run: Run {
    result.offers.has(run) == is_offered(plan, cell, not_before, run)
  }

  (train, trips) = (plan.day.trains[cell.train], plan.trips_of(cell.train))
  station = checks.station_after(train, trips[..cell.column])
  arrived = checks.arrival_after(trips[..cell.column])
  var found = Choices {}
  for at, route in plan.day.routes {
    invariant every run: Run {
      found.offers.has(run) == (run.route < at and is_offered(plan, cell, not_before, run))
    }

    if route.from != station { continue }
    departs: Int = if arrived is some(time) {
      max(time + route.turnaround, not_before)
    } else {
      not_before
    }

    if departs + route.minutes > timetable.last_minute {
      found.refused.push((at, :after_the_day))
      continue
    }

    run = Run { route: at, departs }
    trip = plan.day.trip_of(:run(run))
    if checks.fits(train, trips, cell.column, trip) {
      found.offers.push(run)
    } else {
      found.refused.push((at, misfit(train, trips, cell.column, trip)))
    }
  }

  found
}

// A run leaves from the right place in good time, so there are only two ways for it not to fit.
fn misfit(train: Train, trips: [Trip], column: Size, run: Trip) -> Refusal {
  if trips.get(column) is some(next) and not checks.is_in_time(run, next) {
    return :late_for(next, run.arrives)
  }

  :over_limit(checks.km_after(train, trips) + run.km - train.limit_km)
}

// Returns the plan as it would be with the run in this cell, or none if it doesn't fit there.
pub fn make(plan: Plan, cell: Cell, run: Run) -> Plan? {
  claim (result is not none) == fits_at(plan, cell, run)
  claim if result is some(after) {
    identical(after.day, plan.day) and are_rows_with(after.rows, plan.rows, cell, :run(run))
  }

  if not plan.has_cell(cell) or not plan.day.has_duty(:run(run)) { return none }
  (train, trips) = (plan.day.trains[cell.train], plan.trips_of(cell.train))
  if not checks.fits(train, trips, cell.column, plan.day.trip_of(:run(run))) { return none }

  var after = plan
  _ = after.add_run(cell.train, run)
  after
}

// The harm that a run must never do.
pub proof fn does_no_harm(before: Plan, after: Plan, cell: Cell, run: Run) {
  require fits_at(before, cell, run), identical(after.day, before.day)
  require are_rows_with(after.rows, before.rows, cell, :run(run))
  claim is_faultless(after, cell.train, cell.column)
  claim is_within_limit(after.day.trains[cell.train], row_trips(after, cell.train))

  // Whatever had time to turn still has, even if it has some other fault.
  claim every at in cell.column..before.rows[cell.train].size {
    (had, has) = (row_trips(before, cell.train), row_trips(after, cell.train))
    if has_turned(had[..at], had[at]) { has_turned(has[..at + 1], has[at + 1]) }
  }
}
