// Compares empty runs by the faults and the night problems that each would leave.
import ./checks
import ./empty_runs
import ./night
import ./plan { Cell, Plan }
import ./preview { Change, Preview }
import ./review { Review }
import ./timetable { Run, Time }

// The counts are those of the whole plan.
pub data Offer { cell: Cell, run: Run, faults_after: Size, problems_after: Size }

pub Offer is Change {
  fn preview(self, plan: Plan) -> Preview { preview_of(plan, @cell, @run) }
}

// These runs from one cell, with the best first.
pub fn at_cell(review: Review, cell: Cell, runs: [Run]) -> List<Offer> {
  best_first(review.plan, runs.map(run => weigh(review, cell, run)))
}

// The runs from the end of any row that would leave fewer night problems, with the best first.
pub fn for_fleet(review: Review, not_before: Time) -> List<Offer> {
  (plan, day) = (review.plan, review.plan.day.value)
  faults_after = review.faulty_cells().size  // These runs have none, and nothing comes after them.

  // There may be thousands to try, so each is tried on the nights of just its two stations.
  var ends = night.row_ends(plan), offers = List<Offer>()
  problems_now = Map.of(day.stations, station => {
    (copy station.code, night.count_problems_at(day, station.code, ends))
  })

  for train, row in plan.rows {
    cell = Cell { train, column: row.size }
    runs = empty_runs.choices(plan, cell, not_before).offers
    if runs.is_empty() { continue }

    // Leaving does the same to its station, wherever the train goes.
    end = ends.remove(train)
    saved = problems_now[end.station] - night.count_problems_at(day, end.station, ends)
    ends.insert(train, end)
    var trips = plan.trips_of(train)
    for run in runs {
      trips.truncate(row.size)
      trips.push(day.trip_of(:run(run)))
      ends[train] = night.stable(day.trains[train], trips)
      to = day.routes[run.route].to
      added = night.count_problems_at(day, to, ends) - problems_now[to]
      problems_after = review.problems.size - saved + added
      if added < saved {
        offers.push(Offer { cell, run, faults_after, problems_after })
      }
    }

    ends[train] = end
  }

  best_first(plan, offers)
}

fn weigh(review: Review, cell: Cell, run: Run) -> Offer {
  after = preview_of(review.plan, cell, run)
  row = checks.row_faults(after.plan.day.trains[cell.train], after.plan.trips_of(cell.train))
  in_other_rows = review.faulty_cells().count(other => other.train != cell.train)
  faults_after = in_other_rows + row.count(found => not found.is_empty())
  Offer { cell, run, faults_after, problems_after: after.problems.size }
}

fn preview_of(plan: Plan, cell: Cell, run: Run) -> Preview {
  Preview.new(empty_runs.make(plan, cell, run) else panic("it was offered"))
}

fn best_first(plan: Plan, take offers: List<Offer>) -> List<Offer> {
  offers.sort_by(offer => {
    km = plan.day.routes[offer.run.route].km
    (offer.faults_after, offer.problems_after, km, offer.cell.train, offer.run.route)
  })

  offers
}
