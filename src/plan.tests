import ./row_notation { rows_text }
import ./run_day
import ./small_day

test "a row keeps its trips in order of departure" {
  expect rows_text(small_day.plan("102 101 | 202 201 | 301")) == "101 102 | 201 202 | 301"
}

test "assigning a trip again moves it" {
  expect rows_text(small_day.plan("101 102 | 102 | 301 301")) == "101 | 102 | 301"
}

test "a run goes in order of departure, after any trip that leaves in the same minute" {
  rows = each(
    "TNA→CLA@21:00 TNA→KYN@20:59 TNA→KYN@21:01 101",
    "101 TNA→KYN@21:01 TNA→CLA@21:00 TNA→KYN@20:59",
  )

  expect rows_text(run_day.plan(rows)) == "TNA→KYN@20:59 101 TNA→CLA@21:00 TNA→KYN@21:01"
}

test "two trains may have runs that are alike, and removing one leaves the other" {
  var plan = run_day.plan("TNA→CLA@22:05 | TNA→CLA@22:05", [100, 100], [run_day.trip_201])
  plan.remove(Cell { train: 0, column: 0 })
  expect rows_text(plan) == " | TNA→CLA@22:05" and plan.uncovered() == [0, 1]
}

type TrainId = Size where it < 3
type TripId = Size where it < 6
type Step = assign(TrainId, TripId) | unassign(TripId)

test "a plan agrees with a list of each trip's train" (steps: List<Step>) {
  var plan = small_day.plan(""), workers = List<Size?>.filled(6, none)
  for step in steps {
    match step {
      :assign(train, trip) => {
        plan.assign(train, trip)
        workers[trip] = train
      }
      :unassign(trip) => {
        plan.unassign(trip)
        workers[trip] = none
      }
    }
  }

  trips: List<Size> = [0, 1, 2, 3, 4, 5]
  expect plan.uncovered() == trips.filter(trip => workers[trip] is none)
  for train, row in plan.rows {
    expect row == trips.filter(trip => workers[trip] == train).map(trip => Duty.trip(trip))
  }

  for trip in trips { expect plan.cell_of(trip)?.train == workers[trip] }
}
