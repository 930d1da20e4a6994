import ./checks
import ./row_notation { plan_on, rows_text }
import ./small_day
import ./timetable { Distance, Duty, Station, Timetable }

fn at(train: Size, column: Size) -> Cell { Cell { train, column } }

test "R1 can exchange with R2 at CSMT, but R3 is the wrong length" {
  found = meetings(small_day.plan("101 102 | 201 202 | 301 302"), at(0, 1))
  expect found.offers == [at(1, 1)]
  (train, trip) = (small_day.day().trains[0], small_day.day().trips[5])
  expect found.refused == [(at(2, 1), Obstacle { train, trip, fault: :wrong_length })]
}

test "an exchange swaps the rest of the two rows" {
  plan = small_day.plan("101 102 | 201 202 | 301 302")
  expect make(plan, at(0, 1), at(1, 1)).map(after => rows_text(after))
    == "101 202 | 201 102 | 301 302"
  expect make(plan, at(0, 1), each(at(2, 1), at(1, 0), at(0, 1), at(1, 3), at(3, 0))) is none
}

test "a spare train can take over a whole day" {
  plan = small_day.plan("101 202 | | ")
  expect make(plan, at(2, 0), at(0, 0)).map(after => rows_text(after)) == " |  | 101 202"
}

// Few values, so that trains often meet, and times and distances often tie.
type Few = Size where it < 4

type Leg {
  train: Few,
  wait: Few,
  minutes: Few,
  to_b: Bool,
  km: Few,
  needs_long: Bool,
  is_broken: Bool,
}

// Three trains that shuttle between stations A and B. Now and then, a trip has a fault.
fn shuttles(legs: [Leg], limit: Few) -> Plan {
  trains = List.filled_by(3, train => Train {
    name: "R{train}",
    cars: if train == 0 { 12 } else { 15 },
    starts_at: "A",
    km: Distance.units(train),
    due_km: 0,
    limit_km: Distance.units(4 + 3 * limit),
  })

  var trips = List<Trip>()
  var rows = List.filled(3, Text())
  var places = ["A", "A", "A"]
  var times = [0, 0, 0]
  for number, leg in legs.first_items(14) {
    train = leg.train % 3
    departs = times[train] + leg.wait
    trip = Trip {
      number: "{number}",
      from: if leg.is_broken and leg.km == 3 { "B" } else { places[train] },
      departs,
      to: if leg.to_b { "B" } else { "A" },
      arrives: departs + 1 + leg.minutes,
      km: Distance.units(leg.km),
      min_cars: if leg.needs_long and leg.wait == 3 { 15 } else { 12 },
      max_cars: 15,
      turnaround: 1,
    }

    places[train] = if leg.to_b { "B" } else { "A" }
    times[train] = trip.arrives
    rows[train].add(" {number}")
    trips.push(trip)
  }

  trips.sort_by(trip => trip.departs)
  stations = ["A", "B"].map(code => {
    Station { code, turnaround: 1, sidings: [], inspections: 0, inspection_minutes: 0 }
  })

  plan_on(Timetable { stations, trains, trips, tomorrow: [] }, rows.join("|"))
}

fn faulty_trips(plan: Plan) -> Set<Duty> {
  var found = Set<Duty>()
  for train, row in plan.rows {
    for column, faults in checks.row_faults(plan.day.trains[train], plan.trips_of(train)) {
      if not faults.is_empty() { found.add(row[column]) }
    }
  }

  found
}

test "an offer adds no fault, loses no trip and keeps the rows in order" (
  legs: List<Leg>,
  limit: Few,
) {
  plan = shuttles(legs, limit)
  for train, row in plan.rows {
    for column in 0..=row.size {
      for other in meetings(plan, at(train, column)).offers {
        after = make(plan, at(train, column), other) else panic("an offer can be taken")
        expect faulty_trips(plan).has_all(faulty_trips(after))
        expect after.uncovered().is_empty()
        expect after.rows.all(duties => duties.map(duty => after.day.rank(duty)).is_sorted())
      }
    }
  }
}
