import ./small_day

// The refusal for R1 after 101 and R2 after 201, both at CSMT, once `change` has edited their days.
fn refusal_after(change: fn(edit Train, edit List<Trip>, edit List<Trip>)) -> Refusal? {
  plan = small_day.plan("101 102 | 201 202")
  var train = copy plan.day.trains[0], first = plan.trips_of(0), second = plan.trips_of(1)
  change(edit train, edit first, edit second)
  refusal(
    Side { train, worked: first[..1], rest: first[1..] },
    Side { train: plan.day.trains[1], worked: second[..1], rest: second[1..] },
  )
}

fn reason(refused: Refusal?) -> (Text, Text, Fault)? {
  some(:unsuited(found)) = refused else return none
  (found.train.name, found.trip.number, found.fault)
}

test "two trains that stand at one station can exchange" {
  expect refusal_after((_, _, _) => {}) is none
}

test "they can't if they're at different stations, or one has gone before the other comes" {
  expect refusal_after((_, first, _) => first[0].to = "TNA") == :apart
  expect refusal_after((_, _, second) => second[0] = Trip { ..second[0], arrives: 401 }) == :apart
}

test "each needs time to turn for the other's trip" {
  expect refusal_after((_, _, second) => second[0] = Trip { ..second[0], arrives: 395 }) is none
  expect reason(refusal_after((_, _, second) => second[0] = Trip { ..second[0], arrives: 396 }))
    == ("R2", "102", :no_time_to_turn(4))
}

test "the length has to suit every new trip, and not just the next" {
  expect reason(refusal_after((_, _, second) => {
    second.push(Trip { ..second[1], number: "203", min_cars: 15 })
  })) == ("R1", "203", :wrong_length)
}

test "the whole of the new day has to fit within the inspection limit" {
  expect reason(refusal_after((train, _, second) => {
    train.limit_km = 1059.5
    second.push(Trip { ..second[1], number: "203" })
  })) == ("R1", "203", :over_limit(0.1))
}

test "a train that has finished can take over, unless both have" {
  expect refusal_after((_, first, _) => first.truncate(1)) is none
  expect refusal_after((_, first, second) => {
    first.truncate(1)
    second.truncate(1)
  }) == :nothing_to_swap
}
