import ./desk as desks { Desk, down }
import ./drawn_day { DrawnDay }
import ./night { Night }
import ./plan { Cell }

test "the night counts each station's trains against its sidings and departures" {
  var desk = Desk.new("101 102 | | 301 302")
  expect desk.press("\t").contains("""
    Station In sidings Inspected Departures Siding space
    CSMT - - - 1x12 1x15
    TNA 1 of 2! 0 of 1! 1 of 1 1x12
    KYN 1 of 1 - 1 of 2! 2x15 · can inspect 1

    Problems
    ! R1 is due, but can't be inspected at TNA
    ! R2 has no siding at TNA
    ! Tomorrow's 301 has no train at KYN for 05:10

    Trains
    R1 12 cars · TNA · 986.2 km · inspection missed · 201 at 05:30
    R2 12 cars · TNA · 100 km · no siding
    R3 15 cars · KYN · 206.4 km · 101 at 05:00
    """)
}

test "a good night says so" {
  var desk = Desk.new("101 202 | 201 102 | 301 302")
  screen = desk.press("\t")
  expect screen.contains("KYN 2 of 2 1 of 1 2 of 2") and screen.contains("No problems")
}

test "Enter on a problem goes to the end of its train's row" {
  var desk = Desk.new("101 102 | 201 102 | 301 302")
  expect desk.press("\t{down.repeat(6)}\r").contains("[Workings]")
  expect desk.screen.app.cursor == Cell { train: 0, column: 1 } and desk.screen.dialog is none
}

fn out_of(are_served: [Bool]) -> Text {
  if are_served.is_empty() { return "-" }
  mark = if are_served.has(false) { "!" } else { "" }
  "{are_served.count(is_served => is_served)} of {are_served.size}{mark}"
}

test "the page has each station's counts and every problem, on any day" (drawn: DrawnDay) {
  plan = drawn.plan()
  (day, tonight) = (plan.day.value, Night.new(plan))
  problems = tonight.problems(day)
  var desk = Desk.on(plan)
  screen = desk.press("\t")
  expect screen.lines().filter(line => line.starts_with("! ")).join("\n")
    == problems.map(problem => "! {wording.problem(day, tonight, problem)}").join("\n")

  for at, train in day.trains {
    line = screen.lines().first_where(text => text.starts_with(train.name)) else panic("it's lost")
    expect line.contains("no siding") == problems.has(:no_siding(at))
    expect line.contains("inspection missed") == problems.has(:not_inspected(at))
  }

  for station in day.stations {
    var stabled = List<Bool>(), inspected = List<Bool>(), started = List<Bool>()
    for at, train in tonight.trains {
      if train.station != station.code { continue }
      stabled.push(not problems.has(:no_siding(at)))
      if train.km >= train.train.due_km { inspected.push(not problems.has(:not_inspected(at))) }
    }

    for at, trip in day.tomorrow {
      if trip.from == station.code { started.push(not problems.has(:no_train(at))) }
    }

    counts = "{out_of(stabled)} {out_of(inspected)} {out_of(started)}"
    expect screen.contains("\n{station.code} {counts} ")
  }
}
