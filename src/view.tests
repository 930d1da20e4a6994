import ./checks
import ./desk as desks {
  Desk, all_covered, delete, down, end, home, left, page_down, page_up, right, up,
}
import ./drawn_day { DrawnDay }
import ./exchange
import ./night as nights { Night }
import ./plan
import ./row_notation { plan_on }
import ./run_day
import ./small_day
import ./timetable { Train }
import ./timetable_files

test "each row shows a train's trips and its night" {
  var desk = Desk.new(all_covered)
  expect desk.press("").contains("""
    Train Cars From 1 2 3 Night km Insp.
    R1 12 KYN │ 101 102 · │ TNA 986 missed!
    R2 12 TNA │ 201 202 · │ KYN 186
    R3 15 KYN │ 301 302 · │ KYN 206
    """)
  expect desk.press("").contains("0 uncovered 0 faults 1 night problem")
}

test "faults and a missing siding are marked" {
  var desk = Desk.new("101 102 | | 202 302")
  screen = desk.press("")
  expect screen.contains("│ 202! 302! ·") and screen.contains("│ TNA! 100")
  expect screen.contains("2 uncovered 2 faults")
}

// A train's line of the grid, with the cursor in the first cell.
fn grid_line(shown: plan.Plan, tonight: Night, at: Size) -> Text {
  (train, trips, stabled) = (shown.day.trains[at], shown.trips_of(at), tonight.trains[at])
  var line = "{train.name} {train.cars} {train.starts_at} │"
  for column in 0..=trips.size {
    after = exchange.make(shown, plan.Cell { train: 0, column: 0 }, plan.Cell { train: at, column })
    line.add(if after is none { " " } else { "⇄" })
    trip = trips.get(column) else break
    mark = if checks.faults(train, trips[..column], trip).is_empty() { " " } else { "!" }

    // A run's label is a column narrower than a trip's number.
    line.add(if trip.number == "" { "→{trip.to}{mark} " } else { "{trip.number}{mark}" })
  }

  line.add("· │ {stabled.station}{if tonight.occupants.has(at) { "" } else { "!" }}")
  line.add(" {stabled.km.to_int(:half_up)}")
  line.words().list().join(" ") + match stabled.inspection {
    :not_due => ""
    :booked => " booked"
    :missed => " missed!"
  }
}

test "the grid and its totals show what the checks found, on any day" (drawn: DrawnDay) {
  shown = drawn.plan()
  tonight = Night.new(shown)
  var desk = Desk.on(shown), faults = 0
  lines = desk.press("").lines().map(line => copy line)
  for at, train in shown.day.trains {
    expect lines[2 + at] == grid_line(shown, tonight, at)
    faults += checks.row_faults(train, shown.trips_of(at)).count(found => not found.is_empty())
  }

  expect lines[0].contains(" {shown.uncovered().size} uncovered {faults} fault")
  expect lines[0].contains(" {tonight.problems(shown.day.value).size} night problem")
}

test "the cursor stays inside the grid" {
  var desk = Desk.new("101 102 | 201 |")
  expect ui.highlighted_text(desk.frame("{up}{left}{right}")).contains("102")
  _ = desk.press("{end}{right}{down}")
  expect desk.screen.app.cursor == plan.Cell { train: 1, column: 1 }
  _ = desk.press("{down}{down}")
  expect desk.screen.app.cursor == plan.Cell { train: 2, column: 0 }
}

test "PgDn and PgUp move by ten trains, and End and Home go to the ends of a row" {
  var day = run_day.day_with_spare()
  for number in 3..=15 {
    day.trains.push(Train { ..day.trains[1], name: "R{number}" })
  }

  var desk = Desk.on(plan_on(day, "101"), (80, 24))
  for (key, train) in [(page_down, "R11"), (page_down, "R15"), (page_up, "R5"), (page_up, "R1")] {
    expect desk.press(key).contains(" {train} · due for inspection")
  }

  expect desk.press(end).contains("Then no more trips")
  expect desk.press(home).contains("Then 101 KYN 21:00")
  expect desk.press("Z").contains("There's nothing to redo.")
}

test "a long row scrolls, and an edge shows a fault that's out of sight" {
  var desk = Desk.new("101 301 201 102 202 302 | |", (57, 24))
  expect desk.press("").contains("│ 101 301! 201! !")
  expect desk.press(end).contains("! 202! 302! · │")
}

test "the details follow the cursor" {
  var desk = Desk.new(all_covered)
  screen = desk.press(right)
  expect screen.contains("R1 · due for inspection at 950 km · limit 1,100 km")
  expect screen.contains("Stands at CSMT from 06:20 for 20 min · 953.2 km since inspection")
  expect screen.contains("Then 102 CSMT 06:40 → TNA 07:35 · 33 km · 12 cars")
  expect screen.contains("Tonight TNA · 986.2 km · inspection missed · 201 at 05:30")
  expect desk.press(right).contains("Then no more trips")
}

test "f goes from fault to fault, and each is explained" {
  var desk = Desk.new("101 301 202 302 | 102 |")
  screen = desk.press("f")
  expect screen.contains("! 301 leaves from KYN, but R1 is at CSMT")
  expect screen.contains("! 301 leaves 70 min before R1 arrives")
  expect screen.contains("! 301 takes 15 cars, and R1 has 12")
  expect desk.press("f").contains("! 302 takes R1 12.8 km past its inspection limit")
  expect desk.press("f").contains("! 102 leaves from CSMT, but R2 is at TNA")
  expect desk.press("f") == screen
}

test "a trip is removed, and that's undone and redone" {
  var desk = Desk.new(all_covered)
  screen = desk.press(delete)
  expect screen.contains("│ 102! ·") and screen.contains("101 is now uncovered.")
  expect not desk.press(down).contains("is now uncovered")
  expect desk.press("z").contains("│ 101 102 ·") and desk.screen.app.cursor.train == 0
  expect desk.press("z").contains("There's nothing to undo.")
  expect desk.press("Z").contains("1 uncovered")
}

test "a run has its own cell, and counts towards the night" {
  var desk = Desk.on(run_day.plan("101 TNA→CLA@22:05", [7940]))
  screen = desk.press(right)
  expect screen.contains("R1 12 KYN │ 101 →CLA · │ CLA 8,008 booked")
  expect screen.contains("Then →CLA TNA 22:05 → CLA 22:30 · 18 km · empty run")
}

test "a run stays as it is when the trip before it goes, and is marked until that's back" {
  var desk = Desk.on(run_day.plan("101 TNA→CLA@22:05"))
  screen = desk.press("{delete}{end}f")
  expect screen.contains("1 uncovered 1 fault ") and screen.contains("│ →CLA! ·")
  expect screen.contains("! the 22:05 run to CLA leaves from TNA, but R1 is at KYN")
  expect desk.rows() == "TNA→CLA@22:05"
  expect desk.press("101\r").contains("0 uncovered 0 faults")
}

test "a run is checked for its turnaround and the limit, and suits any length" {
  var desk = Desk.on(run_day.plan("101 TNA→CLA@22:04", [8533]))
  screen = desk.press("f")
  expect screen.contains("! R1 has 4 min to turn for the 22:04 run to CLA, and needs 5")
  expect screen.contains("! the 22:04 run to CLA takes R1 1 km past its inspection limit")

  var day = run_day.day()
  (day.trains[0].cars, day.trains[0].starts_at) = (each(1, 255), "TNA")
  desk = Desk.on(plan_on(day, "TNA→CLA@00:00"))
  expect desk.press("").contains("0 faults")
}

test "Del deletes a run outright, and that's undone and redone" {
  var desk = Desk.on(run_day.plan("101 TNA→CLA@22:05"))
  screen = desk.press("{each(right, end)}{delete}")
  expect screen.contains("0 uncovered") and screen.contains("The run to CLA is deleted.")
  expect desk.rows() == "101"
  _ = desk.press("z")
  expect desk.rows() == "101 TNA→CLA@22:05"
  _ = desk.press("Z")
  expect desk.rows() == "101"
}

test "a run can't be typed or found by its label" {
  var desk = Desk.on(run_day.plan("101 TNA→CLA@22:05"))
  expect desk.press("\r→CLA\r").contains("There's no trip →CLA.")
  expect desk.press("\x1b/→CLA\r").contains("There's no trip or train →CLA.")
}

test "Backspace at the end of a row removes its last trip" {
  var desk = Desk.new(all_covered)
  expect desk.press("{end}\x7f").contains("│ 101 · │")
}

test "/ finds a trip or a train" {
  var desk = Desk.new("101 102 | 201 202 | 301")
  _ = desk.press("/202\r")
  expect desk.screen.app.cursor == plan.Cell { train: 1, column: 1 }
  _ = desk.press("/R3\r")
  expect desk.screen.app.cursor == plan.Cell { train: 2, column: 0 }
  expect desk.press("/302\r").contains("302 is uncovered.")
  expect desk.press("/R9\r").contains("There's no trip or train R9.")
}

test "/ finds the trip when a train has the same name" {
  var day = run_day.day_with_spare()
  day.trains[1].name = "101"
  var desk = Desk.on(plan_on(day, "101"))
  _ = desk.press("{down}/101\r")
  expect desk.screen.app.cursor == plan.Cell { train: 0, column: 0 }
}

test "? lists the keys" {
  var desk = Desk.new("")
  expect desk.press("?").contains("z, Z undo, redo")
  screen = desk.press("")
  expect screen.contains("E export tomorrow's trains") and screen.contains("Esc close")
  expect not desk.press("\x1b").contains("z, Z undo, redo")
}

const keys = [
  up,
  down,
  left,
  right,
  end,
  delete,
  "\r",
  "\t",
  "\x1b",
  "x",
  "X",
  "y",
  "z",
  "Z",
  "f",
  "/",
  "?",
  "101\r",
  "102\r",
  "201\r",
  "202\r",
  "301\r",
  "302\r",
  "2",
  "x\r",
  "X\r",
  "\x1b[6~",
  "r",
  "R",
  "r\r",
  "R\r",
  "24:30",
  "E",
]

test "any keys, on a screen of any size, leave a plan that undoes to the first" (
  choices: List<u8>,
  columns: u8,
  rows: u8,
) {
  routes = "from,to,minutes,km\nTNA,KYN,30,20\nKYN,TNA,30,20\nKYN,CSMT,60,53\nCSMT,TNA,9,33"
  day = timetable_files.parse(timetable_files.Files { ..small_day.files(), routes })
  var desk = Desk.on(plan_on(day, all_covered), (columns, rows % 40))
  for choice in choices.first_items(40) { _ = desk.frame(keys[choice % keys.size]) }

  _ = desk.frame("\x1b")
  _ = desk.frame("z".repeat(desk.screen.app.changes))
  expect desk.rows() == all_covered
}
