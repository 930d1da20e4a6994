// Which train works which trips. Trains and trips are known by their positions in the timetable.
import ./timetable { Station, Timetable, Trip }

// There's a row for each train, with its trips in order of departure.
pub type Plan { pub readonly day: Frozen<Timetable>, pub readonly rows: List<List<Size>> }
  claim timetable.is_consistent(@day.value)
  claim @rows.size == @day.trains.size
  claim every row in @rows {
    every trip in row { trip < @day.trips.size }
  }
  // No trip is worked twice.
  claim every trip in 0..@day.trips.size { times_worked(@rows, trip) <= 1 }
  // The timetable is in order of departure, so this keeps the rows in that order too.
  claim every row in @rows { is_rising(row) }

pub spec fn is_rising(row: [Size]) -> Bool {
  every later in 0..row.size {
    every earlier in 0..later { row[earlier] < row[later] }
  }
}

pub spec fn times_worked(rows: [List<Size>], trip: Int) -> Int {
  rows.sum(row => row.count(other => other == trip))
}

// A place in the grid: a train, and how many of its trips come before.
pub data Cell { train: Size, column: Size }

pub fn Plan.new(take day: Timetable) -> Plan {
  proved require timetable.is_consistent(day)

  rows = List.filled(day.trains.size, List<Size>())
  Plan { day: Frozen.of(day), rows }
}

// A row's cells include the empty one after its last trip.
pub fn Plan.has_cell(self, cell: Cell) -> Bool {
  cell.train < @rows.size and cell.column <= @rows[cell.train].size
}

pub spec fn row_trips(plan: Plan, train: Int) -> [Trip] {
  require 0 <= train < plan.rows.size

  plan.rows[train].map(trip => plan.day.trips[trip])
}

pub fn Plan.trips_of(self, train: Size) -> List<Trip> {
  require train < @rows.size
  claim result == row_trips(self, train)
  claim timetable.are_in_order(result)

  @rows[train].map(trip => @day.trips[trip])
}

pub fn Plan.cell_of(self, trip: Size) -> Cell? {
  claim (result is none) == (times_worked(@rows, trip) == 0)
  claim if result is some(cell) { @rows.get(cell.train)?.get(cell.column) == trip }

  for train, row in @rows {
    if row.find(trip) is some(column) { return Cell { train, column } }
  }

  none
}

pub fn Plan.uncovered(self) -> List<Size> {
  claim every trip in result { trip < @day.trips.size }

  // Each trip is either worked once or listed once.
  claim every trip in 0..@day.trips.size {
    times_worked(@rows, trip) + result.count(other => other == trip) == 1
  }

  var found = List<Size>()
  for trip in 0..@day.trips.size {
    invariant every other in found { other < trip }
    invariant every done in 0..trip {
      times_worked(@rows, done) + found.count(other => other == done) == 1
    }

    if not @rows.any(row => row.has(trip)) { found.push(trip) }
  }

  found
}

// Leaves the trip uncovered.
pub fn Plan.unassign(edit self, trip: Size) {
  claim identical(@day, old @day)
  claim every train, row in @rows { row == (old @rows)[train].filter(other => other != trip) }

  for edit row in @rows { row.retain(other => other != trip) }
}

// Gives the trip to this train, and takes it from any other.
pub fn Plan.assign(edit self, train: Size, trip: Size) {
  require train < @rows.size and trip < @day.trips.size
  claim identical(@day, old @day)
  claim @rows[train].has(trip)

  // Every other trip stays with its train.
  claim every at, row in @rows {
    every other: Size {
      other == trip or row.has(other) == (old @rows)[at].has(other)
    }
  }

  @unassign(trip)
  column = @rows[train].count(other => other < trip)
  proof earlier_come_first(@rows[train], trip)
  @rows[train].insert(column, trip)
}

proof fn earlier_come_first(row: [Size], trip: Size) {
  require is_rising(row)
  claim every at, listed in row { (listed < trip) == (at < row.count(other => other < trip)) }

  if row.size > 0 { earlier_come_first(row[..row.size - 1], trip) }
}

// Swaps two rows from these cells on. The exchange module decides when that's allowed.
pub fn Plan.swap_rests(edit self, a: Cell, b: Cell) {
  require @has_cell(a) and @has_cell(b) and a.train != b.train
  proved require is_rising(@rows[a.train][..a.column] + @rows[b.train][b.column..])
  proved require is_rising(@rows[b.train][..b.column] + @rows[a.train][a.column..])
  claim identical(@day, old @day)
  claim @rows[a.train] == (old @rows)[a.train][..a.column] + (old @rows)[b.train][b.column..]
  claim @rows[b.train] == (old @rows)[b.train][..b.column] + (old @rows)[a.train][a.column..]
  claim every train, row in @rows {
    train == a.train or train == b.train or row == (old @rows)[train]
  }

  claim every trip in 0..@day.trips.size {
    times_worked(@rows, trip) == times_worked(old @rows, trip)
  }

  rest_of_a = @rows[a.train].split_off(a.column)
  rest_of_b = @rows[b.train].split_off(b.column)
  @rows[a.train].append(rest_of_b)
  @rows[b.train].append(rest_of_a)
}

// The checks read a trip's own copy of its turnaround, and this is why they may.
pub proof fn turnaround_is_the_stations(plan: Plan, trip: Trip, station: Station) {
  require plan.day.trips.has(trip) or plan.day.tomorrow.has(trip)
  require plan.day.stations.has(station), station.code == trip.from
  claim trip.turnaround == station.turnaround
}
