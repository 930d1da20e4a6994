import ./desk as desks { Desk, all_covered, down }
import ./drawn_day { DrawnDay }
import ./row_notation { plan_on }
import ./small_day

test "uncovered trips are listed with the trains that they fit" {
  var desk = Desk.new("101 | 201 | 301")
  screen = desk.press("\t\t")
  expect screen.contains("""
    102 CSMT 06:40 → TNA 07:35 · 33 km · 12 cars
    202 CSMT 06:45 → KYN 08:05 · 53.2 km · 12 to 15 cars
    302 CSMT 23:50 → KYN 24:55 · 53.2 km · 15 cars
    """)
  expect screen.contains("It fits R1, R2\n")
  expect desk.press("{down}{down}").contains("It fits R3\n")

  // The first Enter goes to the cell, the second lists what fits there, and the third adds one.
  _ = desk.press("\r\r{down}\r")
  expect desk.rows() == "101 | 201 | 301 302"

  // The list has got shorter, so 202 is selected, and R3 could work that before 302.
  expect desk.press("\t\t").contains("It fits R1, R2, R3\n")
}

test "it says so if no train fits, or if nothing is uncovered" {
  var desk = Desk.new("101 102 | 201 202 | 302")
  expect desk.press("\x1b[Z").contains("It fits R3")
  desk = Desk.new("101 102 | 201 202 |")
  expect desk.press("\t\t{down}\r").contains("No train is there in time")
  desk = Desk.new(all_covered)
  expect desk.press("\t\t\r").contains("Every trip has a train.")
}

test "the page lists just the trips that are in no row, on any day" (drawn: DrawnDay) {
  plan = drawn.plan()
  var desk = Desk.on(plan)
  screen = desk.press("\t\t")
  for at, trip in plan.day.trips {
    times_listed = screen.lines().count(line => line.starts_with("{trip.number} "))
    expect times_listed + plan.rows.count(row => row.has(:trip(at))) == 1
  }
}

test "a trip doesn't fit a train whose later trips it would take past the limit" {
  // R1 has the distance for 101 or for 102, but not for both.
  var day = small_day.day()
  day.trains[0].limit_km = 986.19
  var desk = Desk.on(plan_on(day, "102 | 201 202 | 301 302"))
  expect desk.press("\t\t").contains("No train is there in time for it")
  expect desk.press("\t\r").contains("No uncovered trip fits here.")
}
