// The grid: a row for each train, with its trips and runs across it and its night at the right.
import extra/term_ui as ui
import extra/tui { Frame, Style, display_width }
import ./app { App }
import ./plan { Cell, Plan }
import ./styles
import ./timetable { Timetable }
import ./wording

const page_rows = 10
const km_width = 7
const inspection_width = 8

pub fn show(edit app: App) {
  ui.canvas((edit frame) => draw(edit frame, app))

  if ui.is_pressed(:left) { app.move_by(0, -1) }
  if ui.is_pressed(:right) { app.move_by(0, 1) }
  if ui.is_pressed(:up) { app.move_by(-1, 0) }
  if ui.is_pressed(:down) { app.move_by(1, 0) }
  if ui.is_pressed(:page_up) { app.move_by(-page_rows, 0) }
  if ui.is_pressed(:page_down) { app.move_by(page_rows, 0) }
  if ui.is_pressed(:home) { app.move_to(app.cursor.train, 0) }
  if ui.is_pressed(:end) { app.move_to(app.cursor.train, Int.max_value()) }
  if ui.is_pressed(:char('f')) { app.next_fault() }
  if ui.is_pressed(:delete) or ui.is_pressed(:backspace) { app.remove_duty() }
}

// The screen columns at which each part of a row begins, and which of the grid's columns are shown.
type Layout {
  cars: Int,
  start: Int,
  cells: Int,
  cell_width: Int,
  first_column: Int,
  end_column: Int,
  station: Int,
  km: Int,
  inspection: Int,
}

fn Layout.new(app: App, width: Size) -> Layout {
  day: read Timetable = app.review.plan.day.value
  station_width = max(widest(day.stations, station => display_width(station.code)), 4) + 1
  cell_width = max(widest_label(app.review.plan), 3) + 2
  cars = max(widest(day.trains, train => display_width(train.name)), 5) + 1
  cells = cars + 5 + station_width + 1

  // On a narrow screen, the night is pushed off the edge to leave room for one cell.
  station = max(width - inspection_width - km_width - station_width - 2, cells + cell_width + 3)
  shown = (station - 3 - cells) / cell_width
  longest = widest(app.review.plan.rows, row => row.size) + 1
  first_column = first_shown(app.cursor.column, shown, longest)
  km = station + station_width + 2
  Layout {
    cars,
    start: cars + 5,
    cells,
    cell_width,
    first_column,
    end_column: min(first_column + shown, longest),
    station,
    km,
    inspection: km + km_width + 1,
  }
}

fn Layout.left_of(self, column: Int) -> Int { @cells + (column - @first_column) * @cell_width }

fn widest_label(plan: Plan) -> Int {
  var width = widest(plan.day.trips, trip => display_width(trip.number))
  for row in plan.rows {
    for duty in row {
      if duty is :run(_) {
        width = max(width, display_width(wording.label(plan.day.trip_of(duty))))
      }
    }
  }

  width
}

fn widest<T>(items: [T], width: fn(T) -> Int) -> Int { items.map(width).max() else 0 }

// Scrolls to keep the cursor in the middle, except near the ends.
fn first_shown(cursor: Int, shown: Int, total: Int) -> Int {
  max(min(cursor - shown / 2, total - shown), 0)
}

fn draw(edit frame: Frame, app: App) {
  layout = Layout.new(app, frame.columns)
  draw_header(edit frame, layout)
  (shown, total) = (frame.rows - 1, app.review.plan.rows.size)
  first = first_shown(app.cursor.train, shown, total)
  for train in first..min(first + shown, total) {
    line = train - first + 1
    draw_row(edit frame, line, app, train, layout)
    draw_night(edit frame, line, app, train, layout)
  }
}

fn draw_header(edit frame: Frame, layout: Layout) {
  frame.put(0, 0, "Train", styles.muted)
  frame.put(layout.cars, 0, "Cars From", styles.muted)
  for column in layout.first_column..layout.end_column {
    frame.put(layout.left_of(column) + 1, 0, "{column + 1}", styles.muted)
  }

  frame.put(layout.station, 0, "Night", styles.muted)
  frame.put(layout.km, 0, "km".pad_start(km_width - 1), styles.muted)
  frame.put(layout.inspection, 0, "Insp.", styles.muted)
}

fn draw_row(edit frame: Frame, line: Int, app: App, at: Size, layout: Layout) {
  plan = app.review.plan
  (train, row) = (plan.day.trains[at], plan.rows[at])
  frame.put(0, line, train.name, Style { bold: at == app.cursor.train })
  frame.put(layout.cars, line, "{train.cars}".pad_start(4), styles.plain)
  frame.put(layout.start, line, train.starts_at, styles.plain)

  for column in layout.first_column..min(layout.end_column, row.size + 1) {
    draw_cell(edit frame, line, app, Cell { train: at, column }, layout)
  }

  // An edge says whether the row goes on, and whether there's a fault out there.
  faults = app.review.faults[at]
  hidden = [faults.first_items(layout.first_column), faults[min(layout.end_column, row.size)..]]
  for side, (left, more) in [(layout.cells - 1, "‹"), (layout.station - 2, "›")] {
    if hidden[side].any(found => not found.is_empty()) {
      frame.put(left, line, "!", styles.bad)
    } else {
      frame.put(left, line, if hidden[side].is_empty() { "│" } else { more }, styles.muted)
    }
  }
}

fn draw_cell(edit frame: Frame, line: Int, app: App, cell: Cell, layout: Layout) {
  if app.meetings.offers.has(cell) {
    frame.put(layout.left_of(cell.column), line, "⇄", styles.good)
  }

  plan = app.review.plan
  (text, style): (Text, Style) = match plan.rows[cell.train].get(cell.column) {
    none => ("·".pad_end(layout.cell_width - 2), styles.muted)
    some(duty) if app.review.faults[cell.train][cell.column].is_empty() =>
      (wording.label(plan.day.trip_of(duty)), styles.plain)
    some(duty) => ("{wording.label(plan.day.trip_of(duty))}!", styles.bad)
  }

  frame.put(layout.left_of(cell.column) + 1, line, text, Style {
    ..style,
    reverse: cell == app.cursor,
  })
}

fn draw_night(edit frame: Frame, line: Int, app: App, train: Size, layout: Layout) {
  stabled = app.review.night.trains[train]
  if app.review.night.has_siding(train) {
    frame.put(layout.station, line, stabled.station, styles.plain)
  } else {
    frame.put(layout.station, line, "{stabled.station}!", styles.bad)
  }

  whole_km = stabled.km.to_int(:half_up).with_commas()
  frame.put(layout.km, line, whole_km.pad_start(km_width - 1), styles.plain)
  match stabled.inspection {
    :not_due => {}
    :booked => frame.put(layout.inspection, line, "booked", styles.good)
    :missed => frame.put(layout.inspection, line, "missed!", styles.bad)
  }
}
