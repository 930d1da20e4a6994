import ./small_day

fn train() -> Train { small_day.day().trains[0] }

fn trip(number: Str) -> Trip {
  day = small_day.day()
  day.trips[day.find_trip(number) else panic("the small day has that trip")]
}

test "a row that passes every check has no faults" {
  expect row_faults(train(), [trip("101"), trip("102")]).all(found => found.is_empty())
}

test "a trip must leave from where the train is" {
  expect faults(train(), [], trip("102")) == [:wrong_station("KYN")]
  expect faults(train(), [trip("101")], Trip { ..trip("102"), from: "TNA" })
    == [:wrong_station("CSMT")]
}

test "exactly the turnaround is enough, and a minute less isn't" {
  arrives = trip("101").arrives
  expect faults(train(), [trip("101")], Trip { ..trip("102"), departs: arrives + 5 }).is_empty()
  expect faults(train(), [trip("101")], Trip { ..trip("102"), departs: arrives + 4 })
    == [:no_time_to_turn(4)]
}

test "a long trip still holds the train after a short one that overlaps it" {
  long = Trip { ..trip("101"), arrives: 7 * 60 }
  expect faults(train(), [long, trip("201")], trip("102")) == [:no_time_to_turn(-20)]
}

test "a train may be too short or too long" {
  expect faults(train(), [], trip("301")) == [:wrong_length]
  expect faults(Train { ..train(), cars: 16 }, [], trip("301")) == [:wrong_length]
}

test "a trip may end at the inspection limit, but not past it" {
  expect faults(Train { ..train(), limit_km: 986.2 }, [trip("101")], trip("102")).is_empty()
  expect faults(Train { ..train(), limit_km: 986.19 }, [trip("101")], trip("102"))
    == [:over_limit(0.01)]
}

test "all of a trip's faults are given" {
  expect faults(Train { ..train(), limit_km: 1000 }, [trip("101")], trip("301"))
    == [:wrong_station("CSMT"), :no_time_to_turn(-70), :wrong_length, :over_limit(6.4)]
}

test "a trip fits before the next one only with time to turn for that" {
  next = trip("102")
  expect fits(train(), [next], 0, Trip { ..trip("101"), arrives: next.departs - 5 })
  expect not fits(train(), [next], 0, Trip { ..trip("101"), arrives: next.departs - 4 })
}

test "a trip fits if the whole day then ends at the limit, but not past it" {
  expect fits(Train { ..train(), limit_km: 986.2 }, [trip("102")], 0, trip("101"))
  expect not fits(Train { ..train(), limit_km: 986.19 }, [trip("102")], 0, trip("101"))
}
