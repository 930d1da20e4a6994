import ./desk as desks { Desk, down }
import ./plan { Cell }

test "the night counts each station's trains against its sidings and departures" {
  var desk = Desk.new("101 102 | | 301 302")
  expect desk.press("\t").contains("""
    Station In sidings Inspected Departures Siding space
    CSMT - - - 1x12 1x15
    TNA 1 of 2! 0 of 1! 1 of 1 1x12
    KYN 1 of 1 - 1 of 2! 2x15 · can inspect 1

    Problems
    ! R1 is due, but can't be inspected at TNA
    ! R2 has no siding at TNA
    ! Tomorrow's 301 has no train at KYN for 05:10

    Trains
    R1 12 cars · TNA · 986.2 km · inspection missed · 201 at 05:30
    R2 12 cars · TNA · 100 km · no siding
    R3 15 cars · KYN · 206.4 km · 101 at 05:00
    """)
}

test "a good night says so" {
  var desk = Desk.new("101 202 | 201 102 | 301 302")
  screen = desk.press("\t")
  expect screen.contains("KYN 2 of 2 1 of 1 2 of 2") and screen.contains("No problems")
}

test "Enter on a problem goes to the end of its train's row" {
  var desk = Desk.new("101 102 | 201 102 | 301 302")
  expect desk.press("\t{down.repeat(6)}\r").contains("[Workings]")
  expect desk.screen.app.cursor == Cell { train: 0, column: 1 } and desk.screen.dialog is none
}
