import ./exhaustive

test "someone moves over to make room" {
  expect share_out(2, 2, (who, place) => who == 0 or place == 0, _ => true, _ => true) == [1, 0]
}

test "each gets one place, unless that would cost someone earlier theirs" (
  suits: [[Bool; 4]; 5],
  is_preferred: [Bool; 4],
) {
  served = exhaustive.served(5, 4, (who, place) => suits[who][place])
  holders =
    share_out(5, 4, (who, place) => suits[who][place], _ => true, place => is_preferred[place])
  expect holders.filter_map(holder => holder).sorted() == served
}

test "as few places as possible are held that aren't preferred" (
  suits: [[Bool; 7]; 6],
  is_preferred: [Bool; 7],
) {
  served = exhaustive.served(6, 7, (who, place) => suits[who][place])
  costs = is_preferred.map(each => Int(not each))
  holders =
    share_out(6, 7, (who, place) => suits[who][place], _ => true, place => is_preferred[place])
  expect served.sum(who => costs[holders.find(who) else panic("it has a place")])
    == exhaustive.least_cost(served, [], costs, (who, place) => suits[who][place])
}

test "those with priority are served before the others" (
  suits: [[Bool; 4]; 6],
  has_priority: [Bool; 6],
) {
  order = List.filled_by(6, who => who).sorted_by(who => not has_priority[who])
  served = exhaustive.served(6, 4, (turn, place) => suits[order[turn]][place])
  holders = share_out(6, 4, (who, place) => suits[who][place], who => has_priority[who], _ => true)
  expect holders.filter_map(holder => holder).sorted() == served.map(turn => order[turn]).sorted()
}
