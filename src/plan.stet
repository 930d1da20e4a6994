// Which train works which trips. Trains and trips are known by their positions in the timetable.
import ./timetable { Timetable, Trip }

// There's a row for each train, with its trips in order of departure.
pub type Plan { pub readonly day: Frozen<Timetable>, pub readonly rows: List<List<Size>> }
  claim @rows.size == @day.trains.size
  claim every row in @rows {
    every trip in row { trip < @day.trips.size }
  }
  // No trip is worked twice.
  claim every trip in 0..@day.trips.size { times_worked(@rows, trip) <= 1 }

pub spec fn times_worked(rows: [List<Size>], trip: Int) -> Int {
  rows.sum(row => row.count(other => other == trip))
}

// A place in the grid: a train, and how many of its trips come before.
pub data Cell { train: Size, column: Size }

pub fn Plan.new(take day: Timetable) -> Plan {
  rows = List.filled(day.trains.size, List<Size>())
  Plan { day: Frozen.of(day), rows }
}

pub fn Plan.trips_of(self, train: Size) -> List<Trip> {
  require train < @rows.size

  @rows[train].map(trip => @day.trips[trip])
}

pub fn Plan.cell_of(self, trip: Size) -> Cell? {
  for train, row in @rows {
    if row.find(trip) is some(column) { return Cell { train, column } }
  }

  none
}

pub fn Plan.uncovered(self) -> List<Size> {
  // Each trip is either worked once or listed once.
  claim every trip in 0..@day.trips.size {
    times_worked(@rows, trip) + result.count(other => other == trip) == 1
  }

  var found = List<Size>()
  for trip in 0..@day.trips.size {
    invariant every other in found { other < trip }
    invariant every done in 0..trip {
      times_worked(@rows, done) + found.count(other => other == done) == 1
    }

    if not @rows.any(row => row.has(trip)) { found.push(trip) }
  }

  found
}

// Leaves the trip uncovered.
pub fn Plan.unassign(edit self, trip: Size) {
  claim identical(@day, old @day)
  claim every train, row in @rows { row == (old @rows)[train].filter(other => other != trip) }

  for edit row in @rows { row.retain(other => other != trip) }
}

// Gives the trip to this train, and takes it from any other.
pub fn Plan.assign(edit self, train: Size, trip: Size) {
  require train < @rows.size and trip < @day.trips.size
  claim identical(@day, old @day)
  claim @rows[train].has(trip)

  // Every other trip stays with its train.
  claim every at, row in @rows {
    every other: Size {
      other == trip or row.has(other) == (old @rows)[at].has(other)
    }
  }

  @unassign(trip)
  column = @rows[train].count(other => other < trip)
  @rows[train].insert(column, trip)
}
