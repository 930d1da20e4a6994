import ./row_notation { rows_text }
import ./small_day

test "the cursor moves past a faultless trip, and stays on a faulty one" {
  var app = App.new(small_day.plan(""))
  app.assign(0)
  expect app.cursor.column == 1
  app.assign(1)
  expect app.cursor.column == 1 and rows_text(app.review.plan) == "101 301 |  | "
}

test "an exchange is one step to undo, and leaves nothing to redo" {
  var app = App.new(small_day.plan("101 102 | 201 202 | 301"))
  app.remove_duty()
  app.undo()
  app.exchange(Cell { train: 1, column: 1 }, Cell { train: 0, column: 1 })
  app.redo()
  expect rows_text(app.review.plan) == "101 202 | 201 102 | 301"

  app.move_to(2, 0)
  app.undo()
  expect rows_text(app.review.plan) == "101 102 | 201 202 | 301"
  expect app.cursor == Cell { train: 1, column: 1 }
  app.redo()
  expect rows_text(app.review.plan) == "101 202 | 201 102 | 301"
}

type TrainId = Size where it < 3
type TripId = Size where it < 6
type Step = move(TrainId, TripId) | assign(TripId) | remove | exchange(pick: u8) | undo | redo

fn all_offers(plan: Plan) -> List<(Cell, Cell)> {
  var offers = List<(Cell, Cell)>()
  for train, row in plan.rows {
    for column in 0..=row.size {
      own = Cell { train, column }
      for other in exchange.meetings(plan, own).offers { offers.push((own, other)) }
    }
  }

  offers
}

test "undo and redo walk through the plans that there have been" (steps: List<Step>) {
  var app = App.new(small_day.plan("101 102 | 201 202 |"))
  var versions = List.filled(1, rows_text(app.review.plan)), at = 0
  for step in steps {
    offers = all_offers(app.review.plan)
    is_change = step is :assign(_)
      or (step is :exchange(_) and not offers.is_empty())
      or (step is :remove and not app.review.plan.rows[app.cursor.train].is_empty())
    match step {
      :move(train, column) => app.move_to(train, column)
      :assign(trip) => app.assign(trip)
      :remove => app.remove_duty()
      :exchange(pick) => if not offers.is_empty() {
        (own, other) = offers[pick % offers.size]
        app.exchange(own, other)
        expect rows_text(app.review.plan) != versions[at]
      }
      :undo => {
        app.undo()
        at = max(at - 1, 0)
      }
      :redo => {
        app.redo()
        at = min(at + 1, versions.size - 1)
      }
    }

    if is_change {
      at += 1
      versions.truncate(at)
      versions.push(rows_text(app.review.plan))
    }

    expect rows_text(app.review.plan) == versions[at]
    expect app.review.plan.has_cell(app.cursor)
  }
}
