// A slow model of sharing out places, which tries every way.

// Each is served in turn, unless that would cost someone earlier their place.
pub fn served(wanting: Size, places: Size, suits: fn(Size, Size) -> Bool) -> List<Size> {
  var found = List<Size>()
  for who in 0..wanting {
    if all_fit(found + [who], [], places, suits) { found.push(who) }
  }

  found
}

// Tries every way to give all of `people` a place that isn't `taken`.
fn all_fit(people: [Size], taken: [Size], places: Size, suits: fn(Size, Size) -> Bool) -> Bool {
  first = people.first() else return true
  for place in 0..places {
    if suits(first, place)
        and not taken.has(place)
        and all_fit(people[1..], taken + [place], places, suits) {
      return true
    }
  }

  false
}

// The lowest total cost of any way to give all of `people` a place that isn't `taken`.
pub fn least_cost(
  people: [Size],
  taken: [Size],
  costs: [Int],
  suits: fn(Size, Size) -> Bool,
) -> Int? {
  first = people.first() else return 0
  var totals = List<Int>()
  for place, cost in costs {
    if not suits(first, place) or taken.has(place) { continue }
    if least_cost(people[1..], taken + [place], costs, suits) is some(rest) {
      totals.push(cost + rest)
    }
  }

  totals.min()
}
