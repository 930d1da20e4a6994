// Compares exchanges by the night problems that each would leave.
import ./exchange
import ./plan { Cell, Plan }
import ./preview { Change, Preview }

// The count is that of the whole plan.
pub data Offer { own: Cell, other: Cell, problems_after: Size }

pub Offer is Change {
  fn preview(self, plan: Plan) -> Preview { preview_of(plan, @own, @other) }
}

// The exchanges at these cells, with the best first.
pub fn at_cells(plan: Plan, cells: [Cell]) -> List<Offer> {
  var offers = List<Offer>()
  for own in cells {
    for other in exchange.meetings(plan, own).offers {
      offers.push(Offer { own, other, problems_after: preview_of(plan, own, other).problems.size })
    }
  }

  offers.sort_by(offer => offer.problems_after)
  offers
}

fn preview_of(plan: Plan, own: Cell, other: Cell) -> Preview {
  Preview.new(exchange.make(plan, own, other) else panic("it was offered"))
}
