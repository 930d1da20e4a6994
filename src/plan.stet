// Which train works which trips and empty runs. Trains and trips are known by their positions in
// the timetable.
import ./checks
import ./timetable { Duty, Run, Station, Timetable, Trip }

// There's a row for each train, with its duties in order of departure. A run exists only in its
// row.
pub type Plan { pub readonly day: Frozen<Timetable>, pub readonly rows: List<List<Duty>> }
  claim timetable.is_consistent(@day.value)
  claim @rows.size == @day.trains.size
  claim every row in @rows {
    every duty in row { @day.has_duty(duty) }
  }
  // No trip is worked twice.
  claim every trip in 0..@day.trips.size { times_worked(@rows, trip) <= 1 }
  claim every row in @rows { is_in_order(@day.value, row) }

pub spec fn is_in_order(day: Timetable, row: [Duty]) -> Bool {
  require every duty in row { day.has_duty(duty) }

  every later in 0..row.size {
    every earlier in 0..later { day.rank(row[earlier]) <= day.rank(row[later]) }
  }
}

pub spec fn times_in(row: [Duty], duty: Duty) -> Int { row.count(other => other == duty) }

pub spec fn times_worked(rows: [List<Duty>], trip: Int) -> Int {
  rows.sum(row => row.count(duty => duty is :trip(other) and other == trip))
}

// A place in the grid: a train, and how many of its duties come before.
pub data Cell { train: Size, column: Size }

pub fn Plan.new(take day: Timetable) -> Plan {
  proved require timetable.is_consistent(day)

  rows = List.filled(day.trains.size, List<Duty>())
  Plan { day: Frozen.of(day), rows }
}

// A row's cells include the empty one after its last duty.
pub fn Plan.has_cell(self, cell: Cell) -> Bool {
  cell.train < @rows.size and cell.column <= @rows[cell.train].size
}

pub spec fn row_trips(plan: Plan, train: Int) -> [Trip] {
  require 0 <= train < plan.rows.size

  plan.rows[train].map(duty => plan.day.trip_of(duty))
}

// Whether the trip or run in this cell has no fault.
pub spec fn is_faultless(plan: Plan, train: Int, column: Int) -> Bool {
  require 0 <= train < plan.rows.size and 0 <= column < plan.rows[train].size

  trips = row_trips(plan, train)
  checks.can_work(plan.day.trains[train], trips[..column], trips[column])
}

// The train's row as the checks see it, with its runs among the trips.
pub fn Plan.trips_of(self, train: Size) -> List<Trip> {
  require train < @rows.size
  claim result == row_trips(self, train)
  claim timetable.are_in_order(result)

  @rows[train].map(duty => @day.trip_of(duty))
}

// Where the train stands just before this cell.
pub fn Plan.station_at(self, cell: Cell) -> Text {
  require @has_cell(cell)

  checks.station_after(@day.trains[cell.train], @trips_of(cell.train)[..cell.column])
}

pub fn Plan.cell_of(self, trip: Size) -> Cell? {
  claim (result is none) == (times_worked(@rows, trip) == 0)
  claim if result is some(cell) { @rows.get(cell.train)?.get(cell.column) == Duty.trip(trip) }

  for train, row in @rows {
    if row.find(:trip(trip)) is some(column) { return Cell { train, column } }
  }

  none
}

pub fn Plan.uncovered(self) -> List<Size> {
  claim every trip in result { trip < @day.trips.size }

  // Each trip is either worked once or listed once.
  claim every trip in 0..@day.trips.size {
    times_worked(@rows, trip) + result.count(other => other == trip) == 1
  }

  var is_worked = List.filled(@day.trips.size, false)
  for train, row in @rows {
    for column, duty in row {
      invariant every trip, is_marked in is_worked {
        is_marked == (times_worked(@rows[..train], trip) > 0 or row[..column].has(:trip(trip)))
      }

      if duty is :trip(trip) { is_worked[trip] = true }
    }
  }

  var found = List<Size>()
  for trip in 0..@day.trips.size {
    invariant every other in found { other < trip }
    invariant every done in 0..trip {
      times_worked(@rows, done) + found.count(other => other == done) == 1
    }

    if not is_worked[trip] { found.push(trip) }
  }

  found
}

// Empties this cell. That leaves a trip uncovered, and deletes a run.
pub fn Plan.remove(edit self, cell: Cell) {
  require cell.train < @rows.size and cell.column < @rows[cell.train].size
  claim identical(@day, old @day)
  claim every train, row in old @rows {
    @rows[train]
      == if train == cell.train { row[..cell.column] + row[cell.column + 1..] } else { row }
  }

  _ = @rows[cell.train].remove(cell.column)
}

// Leaves the trip uncovered.
pub fn Plan.unassign(edit self, trip: Size) {
  claim identical(@day, old @day)
  claim every train, row in @rows {
    row == (old @rows)[train].filter(duty => duty != :trip(trip))
  }

  for edit row in @rows { row.retain(duty => duty != :trip(trip)) }
}

// Gives the trip to this train, and takes it from any other.
pub fn Plan.assign(edit self, train: Size, trip: Size) {
  require train < @rows.size and trip < @day.trips.size
  claim identical(@day, old @day)
  claim @rows[train].has(:trip(trip))

  // Every other trip, and every run, stays with its train.
  claim every at, row in @rows {
    every other: Duty {
      other == :trip(trip) or times_in(row, other) == times_in((old @rows)[at], other)
    }
  }

  @unassign(trip)
  _ = @insert(train, :trip(trip))
}

// Gives the train a new run, and returns its cell.
pub fn Plan.add_run(edit self, train: Size, run: Run) -> Cell {
  require train < @rows.size and @day.has_duty(:run(run))
  claim identical(@day, old @day)
  claim result == Cell { train, column: (old self).column_for(train, :run(run)) }
  claim are_rows_with(@rows, old @rows, result, :run(run))

  @insert(train, :run(run))
}

// The rows are as they were, but for one more duty in this cell.
pub spec fn are_rows_with(
  rows: [List<Duty>],
  before: [List<Duty>],
  cell: Cell,
  duty: Duty,
) -> Bool {
  rows.size == before.size and every train, row in before {
    if train == cell.train {
      cell.column <= row.size and rows[train] == row[..cell.column] + [duty] + row[cell.column..]
    } else {
      rows[train] == row
    }
  }
}

fn Plan.insert(edit self, train: Size, duty: Duty) -> Cell {
  proved require train < @rows.size and @day.has_duty(duty)
  proved require if duty is :trip(trip) { times_worked(@rows, trip) == 0 }

  column = @column_for(train, duty)
  @rows[train].insert(column, duty)
  Cell { train, column }
}

// The place in the train's row at which a new duty would go.
pub fn Plan.column_for(self, train: Size, duty: Duty) -> Size {
  require train < @rows.size and @day.has_duty(duty)
  claim result <= @rows[train].size
  claim every at, other in @rows[train] { (at < result) == (@day.rank(other) <= @day.rank(duty)) }

  @rows[train].find_where(other => @day.rank(other) > @day.rank(duty)) else @rows[train].size
}

// Swaps two rows from these cells on. The exchange module decides when that's allowed.
pub fn Plan.swap_rests(edit self, a: Cell, b: Cell) {
  require @has_cell(a) and @has_cell(b) and a.train != b.train
  proved require is_in_order(@day.value, @rows[a.train][..a.column] + @rows[b.train][b.column..])
  proved require is_in_order(@day.value, @rows[b.train][..b.column] + @rows[a.train][a.column..])
  claim identical(@day, old @day)
  claim @rows[a.train] == (old @rows)[a.train][..a.column] + (old @rows)[b.train][b.column..]
  claim @rows[b.train] == (old @rows)[b.train][..b.column] + (old @rows)[a.train][a.column..]
  claim every train, row in @rows {
    train == a.train or train == b.train or row == (old @rows)[train]
  }

  claim every trip in 0..@day.trips.size {
    times_worked(@rows, trip) == times_worked(old @rows, trip)
  }

  rest_of_a = @rows[a.train].split_off(a.column)
  rest_of_b = @rows[b.train].split_off(b.column)
  @rows[a.train].append(rest_of_b)
  @rows[b.train].append(rest_of_a)
}

// The checks read a trip's own copy of its turnaround, and this is why they may.
pub proof fn turnaround_is_the_stations(plan: Plan, trip: Trip, station: Station) {
  require plan.day.trips.has(trip) or plan.day.tomorrow.has(trip)
  require plan.day.stations.has(station), station.code == trip.from
  claim trip.turnaround == station.turnaround
}

// A run comes after any trip that leaves in the same minute.
pub proof fn runs_lose_ties(plan: Plan, train: Size, earlier: Size, later: Size) {
  require train < plan.rows.size and earlier < later < plan.rows[train].size
  claim if plan.rows[train][earlier] is :run(run) and plan.rows[train][later] is :trip(trip) {
    run.departs < plan.day.trips[trip].departs
  }
}
