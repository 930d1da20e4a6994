// The trips that have no train, and the trains that could work the selected one.
import extra/term_ui as ui
import ./checks
import ./plan { Cell, Plan }
import ./review { Review }
import ./styles
import ./wording

// Returns a cell that the selected trip fits, if the user has just asked to go there.
pub fn show(review: Review, edit selected: Size) -> Cell? {
  (plan, uncovered) = (review.plan, review.uncovered)
  if uncovered.is_empty() {
    ui.label("Every trip has a train.", style: styles.good)
    ui.spacer()
    return none
  }

  selected = ui.list("uncovered", uncovered.size, selected, at => {
    trip = plan.day.trips[uncovered[at]]
    ui.label("{trip.number}  {wording.trip_details(trip)}")
  })

  cells = cells_that_fit(plan, uncovered[selected])
  ui.separator()
  if cells.is_empty() {
    ui.label("No train is there in time for it, with the length and the distance left.")
  } else {
    ui.label("It fits {cells.map(cell => copy plan.day.trains[cell.train].name).join(", ")}")
  }

  if ui.is_pressed(:enter) { cells.first() } else { none }
}

fn cells_that_fit(plan: Plan, trip: Size) -> List<Cell> {
  var cells = List<Cell>()
  for train in 0..plan.rows.size {
    column = plan.column_for(train, :trip(trip))
    if checks.fits(plan.day.trains[train], plan.trips_of(train), column, plan.day.trips[trip]) {
      cells.push(Cell { train, column })
    }
  }

  cells
}
