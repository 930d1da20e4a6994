import ./small_day { rows_text }

test "a row keeps its trips in order of departure" {
  expect rows_text(small_day.plan("102 101 | 202 201 | 301")) == "101 102 | 201 202 | 301"
}

test "assigning a trip again moves it" {
  expect rows_text(small_day.plan("101 102 | 102 | 301 301")) == "101 | 102 | 301"
}

type TrainId = Size where it < 3
type TripId = Size where it < 6
type Step = assign(TrainId, TripId) | unassign(TripId)

test "a plan agrees with a list of each trip's train" (steps: List<Step>) {
  var plan = small_day.plan(""), workers = List<Size?>.filled(6, none)
  for step in steps {
    match step {
      :assign(train, trip) => {
        plan.assign(train, trip)
        workers[trip] = train
      }
      :unassign(trip) => {
        plan.unassign(trip)
        workers[trip] = none
      }
    }
  }

  trips: List<Size> = [0, 1, 2, 3, 4, 5]
  expect plan.uncovered() == trips.filter(trip => workers[trip] is none)
  for train, row in plan.rows { expect row == trips.filter(trip => workers[trip] == train) }
  for trip in trips { expect plan.cell_of(trip)?.train == workers[trip] }
}
