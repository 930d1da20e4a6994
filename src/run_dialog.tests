import ./desk as desks { Desk, all_covered, dialog_lines, down, end, right }
import ./drawn_day { DrawnDay }
import ./plan as plans
import ./row_notation { plan_on }
import ./run_day

const backspace = "\x7f"

fn offers_on(screen: Str) -> List<Text> {
  dialog_lines(screen).filter(line => line.contains(" km faults "))
}

fn desk_on(take plan: plans.Plan) -> Desk { Desk.on(plan, (80, 24)) }

test "a run that gets a due train inspected comes first, and is previewed, made and undone" {
  var desk = desk_on(run_day.plan("101", [7990]))
  screen = desk.press("{end}r")
  expect screen.contains("Run R1 empty from TNA")
  expect offers_on(screen) == [
    "R1 TNA 22:05 → CLA 22:30 18 km faults 0 → 0 problems 1 → 0",
    "R1 TNA 22:05 → KYN 22:35 20 km faults 0 → 0 problems 1 → 1",
  ]

  expect screen.contains("R1 now TNA · 8,040 km · inspection missed")
  expect screen.contains("R1 after CLA · 8,058 km · inspection booked")
  expect screen.contains("Solves: R1 is due, but can't be inspected at TNA")
  expect desk.press("\r").contains("0 night problems") and desk.rows() == "101 TNA→CLA@22:05"
  _ = desk.press("z")
  expect desk.rows() == "101"
}

test "Esc changes nothing, and a letter that's typed in the box isn't a command" {
  var desk = desk_on(run_day.plan("101"))
  _ = desk.press("{end}r{down}qe\x1b")
  expect desk.screen.app.changes == 0 and desk.screen.dialog is none
  expect not desk.session.has_quit() and desk.screen.wanted_export is none
}

fn desk_before_901() -> Desk {
  desk_on(run_day.plan("101", [7990], tomorrow: ["901,CLA,04:30,KYN,05:30"]))
}

test "no run leaves before the time that's typed" {
  (time, first, count) = each(
    ("22:00", "22:05 → CLA 22:30 18 km faults 0 → 0 problems 2 → 0", 2),
    ("25:00", "25:00 → CLA 25:25 18 km faults 0 → 0 problems 2 → 0", 2),
    ("25:01", "25:01 → CLA 25:26 18 km faults 0 → 0 problems 2 → 1", 2),
    ("47:34", "47:34 → CLA 47:59 18 km faults 0 → 0 problems 2 → 1", 1),
  )

  var desk = desk_before_901()
  offers = offers_on(desk.press("{end}r{time}"))
  expect offers.size == count and offers[0] == "R1 TNA {first}"
  _ = desk.press("\r")
  expect desk.rows() == "101 TNA→CLA@{first[..5]}"
}

test "00:30 means this morning, and 24:30 is after midnight" {
  (time, journey) = each(("00:30", "TNA 22:05 → CLA 22:30"), ("24:30", "TNA 24:30 → CLA 24:55"))
  var desk = desk_on(plan_on(run_day.day_with_spare(), "101"))
  expect offers_on(desk.press("{end}r{time}")) == ["R1 {journey} 18 km faults 0 → 0 problems 1 → 0"]
}

test "with nothing on offer, the reasons are given, and Enter makes nothing" {
  var desk = desk_before_901()
  screen = desk.press("{end}r47:35")
  expect offers_on(screen).is_empty() and screen.contains("No run fits here.")
  expect screen.contains("Not to KYN: it would arrive after 47:59")
  expect screen.contains("Not to CLA: it would arrive after 47:59")
  _ = desk.press("\r")
  expect desk.rows() == "101" and desk.screen.dialog is none
}

test "while what's typed isn't a time, Enter makes nothing" {
  typed = each("25:", "25:0", "25:000", "48:00", "soon")
  var desk = desk_before_901()
  expect desk.press("{end}r{typed}\r").contains("That isn't a time")
  expect desk.rows() == "101"
  _ = desk.press("{backspace.repeat(typed.size)}\r")
  expect desk.rows() == "101 TNA→CLA@22:05"
}

test "a run that would pass the limit is refused, and one that makes a train due is offered" {
  var desk = desk_on(run_day.plan("101", [8532]))
  screen = desk.press("{end}r")
  expect offers_on(screen) == ["R1 TNA 22:05 → CLA 22:30 18 km faults 0 → 0 problems 1 → 0"]
  expect screen.contains("Not to KYN: it would take R1 2 km past its limit")

  desk = desk_on(run_day.plan("101", [7931]))
  expect offers_on(desk.press("{end}r")) == [
    "R1 TNA 22:05 → CLA 22:30 18 km faults 0 → 0 problems 0 → 0",
    "R1 TNA 22:05 → KYN 22:35 20 km faults 0 → 0 problems 0 → 1",
  ]

  expect desk.press(down).contains("Causes: R1 is due, but can't be inspected at KYN")
  _ = desk.press("\r")
  expect desk.rows() == "101 TNA→KYN@22:05"
}

test "a run that closes a gap in the row comes first, if it's in time" {
  var desk = desk_on(run_day.plan("101 102", trips: ["102,KYN,22:40,TNA,23:40"]))
  var screen = desk.press("{right}r")
  expect offers_on(screen) == [
    "R1 TNA 22:05 → KYN 22:35 20 km faults 1 → 0 problems 0 → 0",
    "R1 TNA 22:05 → CLA 22:30 18 km faults 1 → 1 problems 0 → 0",
  ]

  expect not screen.contains("New fault")
  expect desk.press("\r").contains("│ 101 →KYN 102 ·")

  desk = desk_on(run_day.plan("101 102", trips: ["102,KYN,22:39,TNA,23:40"]))
  screen = desk.press("{right}r")
  expect offers_on(screen) == ["R1 TNA 22:05 → CLA 22:30 18 km faults 1 → 1 problems 0 → 0"]
  expect screen.contains("New fault: 102 leaves from KYN, but R1 is at CLA")
  expect screen.contains("Not to KYN: it would arrive at 22:35, and R1 needs 5 min to turn for 102")
}

test "runs can be chained, since the cursor moves past each" {
  var day = run_day.day(trips: ["102,KYN,23:00,TNA,23:40"])
  day.routes[0] = Route { ..day.routes[0], from: "CLA", minutes: 20 }
  var desk = desk_on(plan_on(day, "101 102"))
  expect desk.press("{right}r\rr\r").contains("0 faults")
  expect desk.rows() == "101 TNA→CLA@22:05 CLA→KYN@22:35 102"
}

test "it says so if there are no routes, or none from this station" {
  var desk = Desk.new(all_covered)
  expect desk.press(each("r", "R")).contains("There are no routes. List them in routes.csv.")
  desk = desk_on(run_day.plan("101"))
  expect desk.press("r").contains("There are no routes from KYN.")
}

// R1 and R2 both end at TNA, which has one siding, and 901 has no train at KYN.
fn overfull_desk() -> Desk {
  var day = run_day.day([100, 100], [run_day.trip_201], tomorrow: ["901,KYN,04:30,TNA,05:30"])
  day.stations[1].sidings[0].count = 1
  desk_on(plan_on(day, "101 | 201"))
}

test "R lists the runs of any train that would leave fewer problems, until none would" {
  var desk = overfull_desk()
  screen = desk.press("R")
  expect offers_on(screen) == [
    "R1 TNA 22:05 → KYN 22:35 20 km faults 0 → 0 problems 2 → 0",
    "R2 TNA 21:05 → KYN 21:35 20 km faults 0 → 0 problems 2 → 0",
    "R1 TNA 22:05 → CLA 22:30 18 km faults 0 → 0 problems 2 → 1",
    "R2 TNA 21:05 → CLA 21:30 18 km faults 0 → 0 problems 2 → 1",
  ]

  expect screen.contains("R1 after KYN · 170 km · 901 at 04:30")
  expect screen.contains("R2 now TNA · 150 km · no siding")
  expect desk.press("\rR").contains("No run would leave fewer problems.")
  _ = desk.press("\r")
  expect desk.rows() == "101 TNA→KYN@22:05 | 201"
}

test "R takes a time too, and the cursor goes to the train that's picked" {
  var desk = overfull_desk()
  expect offers_on(desk.press("R28:00"))[0]
    == "R1 TNA 28:00 → CLA 28:25 18 km faults 0 → 0 problems 2 → 1"
  _ = desk.press("{down}\r")
  expect desk.rows() == "101 | 201 TNA→CLA@28:00"
  expect desk.screen.app.cursor == plans.Cell { train: 1, column: 2 }
}

type Few = Size where it < 3

test "any run does just what its offer and its preview showed" (
  drawn: DrawnDay,
  column: Few,
  pick: Few,
) {
  before = Review.new(drawn.plan())
  day = before.plan.day.value
  for train in 0..=day.trains.size {
    keys = if train == day.trains.size {
      "R"
    } else {
      "{down.repeat(train)}{right.repeat(column)}r"
    }

    var desk = desk_on(before.plan)
    picked = offers_on(desk.press("{keys}{down.repeat(pick)}")).get(pick) else continue
    seen = desk.paged_lines()
    had = desk.problem_texts()
    _ = desk.press("\r")
    (after, cursor) = (desk.screen.app.review.value, desk.screen.app.cursor)
    run = after.plan.trips_of(cursor.train)[cursor.column - 1]
    expect picked
      == "{day.trains[cursor.train].name} {wording.journey(run)} {km_text(run.km)} km"
        + " faults {before.faulty_cells().size} → {after.faulty_cells().size}"
        + " problems {before.problems.size} → {after.problems.size}"

    for at, each_train in day.trains {
      (was, now) = (wording.night_of(day, before.night, at), wording.night_of(day, after.night, at))
      expect seen.has("{each_train.name} now {was}") == (was != now)
      expect seen.has("{each_train.name} after {now}") == (was != now)
    }

    has = desk.problem_texts()
    for problem in had + has {
      expect seen.has("Causes: {problem}") == not had.has(problem)
      expect seen.has("Solves: {problem}") == not has.has(problem)
    }

    var new_faults = List<Text>()
    for at in cursor.column..after.plan.rows[cursor.train].size {
      trip = after.plan.trips_of(cursor.train)[at]
      for fault in after.faults[cursor.train][at] {
        if before.faults[cursor.train][at - 1].has(fault) { continue }
        new_faults.push("New fault: {wording.fault(day.trains[cursor.train], trip, fault)}")
      }
    }

    expect seen.filter(line => line.starts_with("New fault")) == new_faults
  }
}
