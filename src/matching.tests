test "someone moves over to make room" {
  expect share_out(2, 2, (who, place) => who == 0 or place == 0) == [1, 0]
}

// Tries every way to give all of `people` a place that isn't `taken`.
fn all_fit(people: [Size], taken: [Size], suits: [[Bool; 4]; 5]) -> Bool {
  first = people.first() else return true
  for place in 0..4 {
    if suits[first][place]
        and not taken.has(place)
        and all_fit(people[1..], taken + [place], suits) {
      return true
    }
  }

  false
}

test "each gets one place, unless that would cost someone earlier theirs" (suits: [[Bool; 4]; 5]) {
  var served = List<Size>()
  for who in 0..5 {
    if all_fit(served + [who], [], suits) { served.push(who) }
  }

  holders = share_out(5, 4, (who, place) => suits[who][place])
  expect holders.filter_map(holder => holder).sorted() == served
}
