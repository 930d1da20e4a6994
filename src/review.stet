// A plan with the results of all its checks, worked out once for each change and not for each
// frame.
import ./checks { Fault }
import ./night { Night, Problem }
import ./plan { Cell, Plan }

pub type Review {
  pub readonly plan: Plan,
  pub readonly faults: List<List<List<Fault>>>,  // by train, and then by column
  pub readonly uncovered: List<Size>,
  pub readonly night: Night,
  pub readonly problems: List<Problem>,
}

pub fn Review.new(take plan: Plan) -> Review {
  faults = List.filled_by(plan.rows.size, train => {
    checks.row_faults(plan.day.trains[train], plan.trips_of(train))
  })

  night = Night.new(plan)
  Review {
    faults,
    uncovered: plan.uncovered(),
    problems: night.problems(plan.day.value),
    night,
    plan,
  }
}

// The cells whose trips have faults, in reading order.
pub fn Review.faulty_cells(self) -> List<Cell> {
  var cells = List<Cell>()
  for train, row in @faults {
    for column, found in row {
      if not found.is_empty() { cells.push(Cell { train, column }) }
    }
  }

  cells
}
