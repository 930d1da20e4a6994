// The state of the interface, and what the user can do to it. There are no ports here.
import ./empty_runs
import ./exchange { Meetings }
import ./plan { Cell, Plan }
import ./review { Review }
import ./timetable { Run }

// A plan to go back to, with the cell at which it was changed.
type Version { plan: Frozen<Plan>, cursor: Cell }

// A message for the bottom of the screen. If it's too long, `one_line` is cut short.
pub type Notice = one_line(Text) | wrapped(Text)

pub type App {
  pub readonly review: Frozen<Review>,
  pub readonly cursor: Cell,
  pub readonly meetings: Meetings,  // at the cursor
  pub readonly changes: Size = 0,   // counts undos too
  pub notice: Notice? = none,
  past: List<Version> = [],
  future: List<Version> = [],
}
  claim @review.plan.has_cell(@cursor)
  // The exchanges that the grid marks are never left over from another plan or cell.
  claim every other: Cell {
    @meetings.offers.has(other) == exchange.is_allowed(@review.plan, @cursor, other)
  }
  // Main saves when the count moves, so no change to the plan may go uncounted.
  claim every method {
    @changes > old @changes or (@changes == old @changes and identical(@review, old @review))
  }

pub fn App.new(take plan: Plan) -> App {
  cursor = Cell { train: 0, column: 0 }
  App { meetings: exchange.meetings(plan, cursor), review: Frozen.of(Review.new(plan)), cursor }
}

pub fn App.notify(edit self, text: Str) { @notice = :one_line(text) }

// Moves the cursor to this cell, or as near to it as the grid goes.
pub fn App.move_to(edit self, train: Int, column: Int) {
  @cursor = nearest_cell(@review.plan, train, column)
  @meetings = exchange.meetings(@review.plan, @cursor)
}

fn nearest_cell(plan: Plan, train: Int, column: Int) -> Cell {
  nearest = train.clamp(0, plan.rows.size - 1)
  Cell { train: nearest, column: column.clamp(0, plan.rows[nearest].size) }
}

pub fn App.move_by(edit self, trains: Int, columns: Int) {
  @move_to(@cursor.train + trains, @cursor.column + columns)
}

// Goes to the next cell that has a fault, if there is one, and from the last round to the first.
pub fn App.next_fault(edit self) {
  cells = @review.faulty_cells()
  later = cells.first_where(cell => (cell.train, cell.column) > (@cursor.train, @cursor.column))
  next = later else cells.first() else return
  @move_to(next.train, next.column)
}

// Gives the trip to the cursor's train. The cursor moves on, or stays on the trip to show a fault.
pub fn App.assign(edit self, trip: Size) {
  var plan = @review.plan
  plan.assign(@cursor.train, trip)
  @change_to(plan)
  cell = @review.plan.cell_of(trip) else panic("the trip has just been assigned")
  is_faultless = @review.faults[cell.train][cell.column].is_empty()
  @move_to(cell.train, if is_faultless { cell.column + 1 } else { cell.column })
}

// Removes the trip or run under the cursor, or from a row's empty cell, the one before.
pub fn App.remove_duty(edit self) {
  row = @review.plan.rows[@cursor.train]
  if row.is_empty() { return }
  column = min(@cursor.column, row.size - 1)
  var plan = @review.plan
  plan.remove(Cell { train: @cursor.train, column })
  @notify(match row[column] {
    :trip(trip) => "{plan.day.trips[trip].number} is now uncovered."
    :run(run) => "The run to {plan.day.routes[run.route].to} is deleted."
  })

  @change_to(plan)
}

pub fn App.exchange(edit self, own: Cell, other: Cell) {
  plan = exchange.make(@review.plan, own, other) else panic("only an offer is taken")
  names = "{plan.day.trains[own.train].name} and {plan.day.trains[other.train].name}"
  @notify("{names} have exchanged the rest of their days. z undoes it.")
  @move_to(own.train, own.column)
  @change_to(plan)
}

// The cursor moves past the run, which is where another could follow on from it.
pub fn App.add_run(edit self, cell: Cell, run: Run) {
  plan = empty_runs.make(@review.plan, cell, run) else panic("only an offer is taken")
  (train, route) = (plan.day.trains[cell.train], plan.day.routes[run.route])
  @notify("{train.name} runs empty from {route.from} to {route.to}. z undoes it.")
  @move_to(cell.train, cell.column)
  @change_to(plan)
  @move_by(0, 1)
}

pub fn App.undo(edit self) {
  version = @past.pop() else return @notify("There's nothing to undo.")
  @future.push(Version { plan: Frozen.of(@review.plan), cursor: version.cursor })
  @show(version.plan.value, version.cursor)
}

pub fn App.redo(edit self) {
  version = @future.pop() else return @notify("There's nothing to redo.")
  @past.push(Version { plan: Frozen.of(@review.plan), cursor: version.cursor })
  @show(version.plan.value, version.cursor)
}

fn App.change_to(edit self, take plan: Plan) {
  @past.push(Version { plan: Frozen.of(@review.plan), cursor: @cursor })
  @future.clear()
  @show(plan, @cursor)
}

fn App.show(edit self, take plan: Plan, cursor: Cell) {
  @cursor = nearest_cell(plan, cursor.train, cursor.column)
  @meetings = exchange.meetings(plan, @cursor)
  @review = Frozen.of(Review.new(plan))
  @changes += 1
}
