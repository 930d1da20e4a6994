import ./small_day { rows_text }

test "the cursor moves past a sound trip, and stays on a faulty one" {
  var app = App.new(small_day.plan(""))
  app.assign(0)
  expect app.cursor.column == 1
  app.assign(1)
  expect app.cursor.column == 1 and rows_text(app.review.plan) == "101 301 |  | "
}

type TrainId = Size where it < 3
type TripId = Size where it < 6
type Step = move(TrainId, TripId) | assign(TripId) | remove | undo | redo

test "undo and redo walk through the plans that there have been" (steps: List<Step>) {
  var app = App.new(small_day.plan("101 102 | 201 202 |"))
  var versions = List.filled(1, rows_text(app.review.plan)), at = 0
  for step in steps {
    is_change = step is :assign(_)
      or (step is :remove and not app.review.plan.rows[app.cursor.train].is_empty())
    match step {
      :move(train, column) => app.move_to(train, column)
      :assign(trip) => app.assign(trip)
      :remove => app.remove_trip()
      :undo => {
        app.undo()
        at = max(at - 1, 0)
      }
      :redo => {
        app.redo()
        at = min(at + 1, versions.size - 1)
      }
    }

    if is_change {
      at += 1
      versions.truncate(at)
      versions.push(rows_text(app.review.plan))
    }

    expect rows_text(app.review.plan) == versions[at]
    expect app.review.plan.has_cell(app.cursor)
  }
}
