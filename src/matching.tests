import ./exhaustive

test "someone moves over to make room" {
  expect share_out(2, 2, (who, place) => who == 0 or place == 0) == [1, 0]
}

test "each gets one place, unless that would cost someone earlier theirs" (suits: [[Bool; 4]; 5]) {
  served = exhaustive.served(5, 4, (who, place) => suits[who][place])
  holders = share_out(5, 4, (who, place) => suits[who][place])
  expect holders.filter_map(holder => holder).sorted() == served
}
