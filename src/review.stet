// A plan with the results of all its checks, worked out once for each change and not for each
// frame.
import ./checks { Fault }
import ./night { Night, Problem }
import ./plan { Cell, Plan, is_faultless }

pub type Review {
  pub readonly plan: Plan,
  pub readonly faults: List<List<List<Fault>>>,  // by train, and then by column
  pub readonly uncovered: List<Size>,
  pub readonly night: Night,
  pub readonly problems: List<Problem>,
}
  // The screens read these, so each is what its proved check gives for this very plan.
  claim @faults.size == @plan.rows.size
  claim every train, row in @faults {
    row == checks.row_faults(@plan.day.trains[train], @plan.trips_of(train))
  }
  claim every train, row in @faults {
    row.size == @plan.rows[train].size
      and every column, found in row { found.is_empty() == is_faultless(@plan, train, column) }
  }
  claim @uncovered == @plan.uncovered()
  claim @night == Night.new(@plan)
  claim @problems == @night.problems(@plan.day.value)

pub fn Review.new(take plan: Plan) -> Review {
  claim identical(result.plan, plan)

  faults = List.filled_by(plan.rows.size, train => {
    checks.row_faults(plan.day.trains[train], plan.trips_of(train))
  })

  night = Night.new(plan)
  Review {
    faults,
    uncovered: plan.uncovered(),
    problems: night.problems(plan.day.value),
    night,
    plan,
  }
}

pub spec fn has_fault(plan: Plan, cell: Cell) -> Bool {
  cell.train < plan.rows.size
    and cell.column < plan.rows[cell.train].size
    and not is_faultless(plan, cell.train, cell.column)
}

// The cells whose trip or run has a fault, in reading order.
pub fn Review.faulty_cells(self) -> List<Cell> {
  claim every cell: Cell { result.has(cell) == has_fault(@plan, cell) }

  var cells = List<Cell>()
  for train, row in @faults {
    for column, found in row {
      invariant every cell: Cell {
        is_done = cell.train < train or (cell.train == train and cell.column < column)
        cells.has(cell) == (is_done and has_fault(@plan, cell))
      }

      if not found.is_empty() { cells.push(Cell { train, column }) }
    }
  }

  cells
}
