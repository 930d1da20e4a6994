// Finds the exchanges that a plan allows, and makes them.
import ./plan { Cell, Plan, is_faultless, row_trips }
import ./takeover { Obstacle, Side, can_exchange }
import ./timetable { Train, Trip }

fn side(train: Train, trips: [Trip], column: Size) -> Side {
  require column <= trips.size

  Side { train, worked: trips[..column], rest: trips[column..] }
}

spec fn side_at(plan: Plan, cell: Cell) -> Side {
  require plan.has_cell(cell)

  trips = row_trips(plan, cell.train)
  Side {
    train: plan.day.trains[cell.train],
    worked: trips[..cell.column],
    rest: trips[cell.column..],
  }
}

pub spec fn is_allowed(plan: Plan, a: Cell, b: Cell) -> Bool {
  plan.has_cell(a)
    and plan.has_cell(b)
    and a.train != b.train
    and can_exchange(side_at(plan, a), side_at(plan, b))
}

// The trains that meet one train at a stop: the cells at which it can exchange with them, and the
// reasons why it can't with the others.
pub data Meetings { offers: List<Cell> = [], refused: List<(Cell, Obstacle)> = [] }

pub fn meetings(plan: Plan, cell: Cell) -> Meetings {
  require plan.has_cell(cell)
  claim every other: Cell { result.offers.has(other) == is_allowed(plan, cell, other) }

  own_trips = plan.trips_of(cell.train)
  own = side(plan.day.trains[cell.train], own_trips, cell.column)
  var found = Meetings {}
  for train in 0..plan.rows.size {
    if train == cell.train { continue }
    trips = plan.trips_of(train)
    for column in 0..trips.size + 1 {
      invariant every other: Cell {
        found.offers.has(other)
          == ((other.train < train or (other.train == train and other.column < column))
            and is_allowed(plan, cell, other))
      }

      match takeover.refusal(own, side(plan.day.trains[train], trips, column)) {
        none => found.offers.push(Cell { train, column })
        some(:unsuited(obstacle)) => found.refused.push((Cell { train, column }, obstacle))
        some(:apart | :nothing_to_swap) => {}
      }
    }
  }

  found
}

// Returns the plan as it would be after the exchange, or none if that isn't allowed.
pub fn make(plan: Plan, a: Cell, b: Cell) -> Plan? {
  claim (result is not none) == is_allowed(plan, a, b)
  claim if result is some(after) {
    identical(after.day, plan.day)
      and after.rows[a.train] == plan.rows[a.train][..a.column] + plan.rows[b.train][b.column..]
      and after.rows[b.train] == plan.rows[b.train][..b.column] + plan.rows[a.train][a.column..]
      and every train, row in after.rows {
        train == a.train or train == b.train or row == plan.rows[train]
      }
  }

  if not plan.has_cell(a) or not plan.has_cell(b) or a.train == b.train { return none }
  (trips_of_a, trips_of_b) = (plan.trips_of(a.train), plan.trips_of(b.train))
  side_a = side(plan.day.trains[a.train], trips_of_a, a.column)
  side_b = side(plan.day.trains[b.train], trips_of_b, b.column)
  if takeover.refusal(side_a, side_b) is not none { return none }

  var after = plan
  after.swap_rests(a, b)
  after
}

// The harm that an exchange must never do. This is about a's row, and as an exchange is the same
// from either side, it covers b's too.
pub proof fn adds_no_fault(before: Plan, after: Plan, a: Cell, b: Cell, column: Size) {
  require is_allowed(before, a, b), identical(after.day, before.day)
  require after.rows[a.train] == before.rows[a.train][..a.column] + before.rows[b.train][b.column..]
  require column < after.rows[a.train].size
  claim is_allowed(before, b, a)
  claim if column < a.column {
    is_faultless(after, a.train, column) == is_faultless(before, a.train, column)
  }

  claim if column >= a.column and is_faultless(before, b.train, column - a.column + b.column) {
    is_faultless(after, a.train, column)
  }

  (own, other) = (side_at(before, a), side_at(before, b))
  prove row_trips(after, a.train) == own.worked + other.rest
  if column >= a.column and is_faultless(before, b.train, column - a.column + b.column) {
    takeover.stays_faultless(other, own, column - a.column)
  }
}
