// The state of the interface, and what the user can do to it. There are no ports here.
import ./plan { Cell, Plan }
import ./review { Review }

pub type App { pub readonly review: Frozen<Review>, pub readonly cursor: Cell }

pub fn App.new(take plan: Plan) -> App {
  App { review: Frozen.of(Review.new(plan)), cursor: Cell { train: 0, column: 0 } }
}

// Moves the cursor to this cell, or as near to it as the grid goes.
pub fn App.move_to(edit self, train: Int, column: Int) {
  rows = @review.plan.rows
  nearest = train.clamp(0, rows.size - 1)
  @cursor = Cell { train: nearest, column: column.clamp(0, rows[nearest].size) }
}

pub fn App.move_by(edit self, trains: Int, columns: Int) {
  @move_to(@cursor.train + trains, @cursor.column + columns)
}

// Goes to the next trip that has a fault, if there is one, and from the last round to the first.
pub fn App.next_fault(edit self) {
  cells = @review.faulty_cells()
  later = cells.first_where(cell => (cell.train, cell.column) > (@cursor.train, @cursor.column))
  @cursor = later else cells.first() else return
}
