// The state of the interface, and what the user can do to it. There are no ports here.
import ./plan { Cell, Plan }
import ./review { Review }

pub type App { pub readonly review: Frozen<Review>, pub readonly cursor: Cell }

pub fn App.new(take plan: Plan) -> App {
  App { review: Frozen.of(Review.new(plan)), cursor: Cell { train: 0, column: 0 } }
}

// Moves the cursor to this cell, or as near to it as the grid goes.
pub fn App.move_to(edit self, train: Int, column: Int) {
  rows = @review.plan.rows
  nearest = train.clamp(0, rows.size - 1)
  @cursor = Cell { train: nearest, column: column.clamp(0, rows[nearest].size) }
}

pub fn App.move_by(edit self, trains: Int, columns: Int) {
  @move_to(@cursor.train + trains, @cursor.column + columns)
}
