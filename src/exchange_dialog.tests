import ./desk as desks { Desk, all_covered, dialog_lines, down, end, right }
import ./drawn_day { DrawnDay }
import ./offer_list { shown_offers }
import ./plain_day
import ./row_notation { plan_on }
import ./run_day { trip_201 }
import ./small_day
import ./timetable_files { Files }

test "the grid marks where the train at the cursor can exchange" {
  var desk = Desk.new(all_covered)
  expect not desk.press("").contains("⇄")
  screen = desk.press(right)
  expect screen.contains("│ 201 ⇄202") and screen.contains("│ 301 302")
  expect screen.contains("Can exchange here with R2")
}

test "an exchange is previewed, made and undone" {
  var desk = Desk.new(all_covered)
  screen = desk.press("{right}x")
  expect screen.contains("With R2 at CSMT give 102 06:40 take 202 06:45 problems 1 → 0")
  expect screen.contains("R1 now TNA · 986.2 km · inspection missed · 201 at 05:30")
  expect screen.contains("R1 after KYN · 1,006.4 km · inspection booked · 101 at 05:00")
  expect screen.contains("R2 after TNA · 166 km · 201 at 05:30")
  expect screen.contains("Solves: R1 is due, but can't be inspected at TNA")
  expect screen.contains("Not with R3: 302 takes 15 cars, and R1 has 12")
  expect desk.rows() == all_covered

  expect desk.press("\r").contains("0 night problems")
  expect desk.rows() == "101 202 | 201 102 | 301 302"
  expect desk.press("x").contains("Causes: R1 is due, but can't be inspected at TNA")
  _ = desk.press("\x1bz")
  expect desk.rows() == all_covered
}

test "with nothing on offer, Enter changes nothing" {
  var desk = Desk.new(all_covered)
  expect desk.press("{end}x").contains("No train can exchange with it.")
  _ = desk.press("\r")
  expect desk.rows() == all_covered and desk.screen.dialog is none
}

test "X offers the whole row's exchanges with the best first, and the one that's picked is made" {
  var desk = Desk.new("101 202 | 201 102 |")
  screen = desk.press("X")
  offers = screen.lines().filter(line => line.contains("With R"))
  expect offers.size == 2
  expect offers[0].contains("With R3 at KYN give 101 05:00 take nothing problems 0 → 0")
  expect offers[1].contains("problems 0 → 1")
  expect desk.press(down).contains("Causes: R1 is due")
  _ = desk.press("\r")
  expect desk.rows() == "101 102 | 201 202 | " and desk.screen.app.cursor.column == 1
}

test "any exchange brings the night that its preview showed" (drawn: DrawnDay, is_second: Bool) {
  plan = drawn.plan()
  for train in 0..plan.rows.size {
    var desk = Desk.on(plan)
    screen = desk.press("{down.repeat(train)}X{down.repeat(Int(is_second))}")
    offers = screen.lines().filter(line => line.contains("With R"))
    picked = offers.get(Int(is_second)) else continue
    problems_before = desk.screen.app.review.problems.size

    _ = desk.press("\r")
    after = desk.screen.app.review
    expect after.plan.rows[train] != plan.rows[train]
    expect picked.contains("problems {problems_before} → {after.problems.size} ")
    for at, row in after.plan.rows {
      shown = "{plan.day.trains[at].name} after {wording.night_of(plan.day.value, after.night, at)}"
      expect dialog_lines(screen).has(shown) == (row != plan.rows[at])
    }
  }
}

// The screen's words on one line, so that a sentence can be found even if it wraps.
fn unwrapped(screen: Str) -> Text {
  screen.replace("│", " ").replace("┃", " ").words().list().join(" ")
}

test "the preview has all of a long list of changes" {
  var day = small_day.day()
  (day.trains[1].cars, day.trains[1].km) = (15, 900)
  (day.stations[2].inspections, day.stations[2].sidings[0].count) = (0, 1)
  for edit trip in day.trips { trip.max_cars = 15 }
  var desk = Desk.on(plan_on(day, "101 102 | 201 202 | 301 302"), (80, 24))
  screen = desk.press("{right}x")
  expect screen.contains("Causes: R2 has no siding at TNA")
  expect screen.contains("Causes: Tomorrow's 201 has no train at TNA for 05:30")
  expect screen.contains("Solves: R2 is due, but can't be inspected at KYN")
}

fn with_full_names(text: Str) -> Text {
  text
    .replace("CSMT", "Chhatrapati Shivaji Maharaj Terminus")
    .replace("TNA", "Thane Stabling Sidings")
}

test "a long station name doesn't hide the outcome" {
  files = small_day.files()
  day = timetable_files.parse(Files {
    stations: with_full_names(files.stations),
    trains: with_full_names(files.trains),
    trips: with_full_names(files.trips),
    tomorrow: with_full_names(files.tomorrow),
  })

  var desk = Desk.on(plan_on(day, all_covered), (80, 24))
  screen = unwrapped(desk.press("{right}x"))
  expect screen.contains("problems 1 → 0")
  expect screen.contains("Sidings · 986.2 km · inspection missed · 201 at 05:30")
}

test "all that an exchange causes or solves, and every refusal, can be read before Enter" (
  drawn: DrawnDay,
  is_small: Bool,
) {
  plan = drawn.plan()
  for train in 0..plan.rows.size {
    var desk = Desk.on(plan, if is_small { (44, 18) } else { (80, 24) })
    _ = desk.press("{down.repeat(train)}x")
    seen = desk.pages().map(page => page.join(" ")).join("\n")
    for (_, obstacle) in desk.screen.app.meetings.refused {
      expect seen.contains(wording.fault(obstacle.train, obstacle.trip, obstacle.fault))
    }

    had = desk.problem_texts()
    _ = desk.press("\r")
    has = desk.problem_texts()
    for problem in had + has {
      expect seen.contains("Causes: {problem}") == not had.has(problem)
      expect seen.contains("Solves: {problem}") == not has.has(problem)
    }
  }
}

test "offers to hand over to one spare train at different stops can be told apart" {
  var day = small_day.day()
  day.trips[day.find_trip("302") else panic("the day has that trip")].from = "KYN"
  day.trains[0].cars = 15
  day.trains[0].km = 0
  var desk = Desk.on(plan_on(day, "101 202 302 | |"))
  offers = desk.press("X").lines().filter(line => line.contains("With R3"))
  expect offers.size == 2
  expect offers[0].contains("101 05:00") and offers[1].contains("302 23:50")
  expect desk.press("\x1b{down}{down}").contains("Can exchange here with R1 │")
}

// The first trip that a train has in one plan and not in the other.
fn first_only_in(one: Plan, other: Plan, train: Size) -> Text {
  duty = one.rows[train].first_where(own => not other.rows[train].has(own)) else return "nothing"
  trip = one.day.trip_of(duty)
  "{wording.label(trip)} {clock(trip.departs)}"
}

type Pick = Size where it < shown_offers

test "each offer names the trips from which the rows really change" (drawn: DrawnDay, pick: Pick) {
  before = drawn.plan()
  for train in 0..before.rows.size {
    var desk = Desk.on(before)
    screen = desk.press("{down.repeat(train)}X{down.repeat(pick)}")
    offer = screen.lines().filter(line => line.contains("With R")).get(pick) else continue

    _ = desk.press("\r")
    after = desk.screen.app.review.plan
    expect offer.contains("give {first_only_in(before, after, train)} ")
    expect offer.contains("take {first_only_in(after, before, train)} ")
  }
}

// The preview of giving R1 the row of R2, whose second trip is 202.
fn preview_with(trip_202: Str, keys: Str) -> List<Text> {
  trips = ["101,KYN,06:00,CSMT,07:00", "201,KYN,06:10,TNA,06:40", trip_202]
  day = plain_day.day("2x12", [(12, 100), (12, 100)], trips, tomorrow: [])
  var desk = Desk.on(plan_on(day, "101 | 201 202"), (80, 24))
  dialog_lines(desk.press(keys)).filter(line => line.contains("Carries") or line.contains("solves"))
}

test "the preview shows a gap or a short turn that would change trains" {
  keys = each("x", "{down}x")
  no_change = "It solves no problem tonight, and causes none."
  expect preview_with("202,CSMT,08:00,KYN,09:00", keys)
    == ["Carries over: 202 leaves from CSMT, but R1 is at TNA", no_change]
  expect preview_with("202,TNA,06:43,KYN,09:00", keys)
    == ["Carries over: R1 has 3 min to turn for 202, and needs 5", no_change]
  expect preview_with("202,TNA,06:45,KYN,09:00", keys) == [no_change]
}

// The faults that a train has on trips that it didn't have before.
fn faults_taken_over(before: Plan, after: Review, train: Size) -> List<Text> {
  var found = List<Text>()
  for column, duty in after.plan.rows[train] {
    if before.rows[train].has(duty) { continue }
    for fault in after.faults[train][column] {
      found.push(wording.fault(before.day.trains[train], before.day.trip_of(duty), fault))
    }
  }

  found
}

// The lines of the open preview. Two runs may have a fault in the same words, so the pages are
// joined where they overlap.
fn join_pages(pages: [List<Text>]) -> List<Text> {
  var lines = List<Text>()
  for page in pages {
    var overlap = page.size
    while lines.last_items(overlap) != page[..overlap] { overlap -= 1 }
    lines.extend(page[overlap..])
  }

  // The only line that's long enough to wrap is that of a run past the limit.
  lines.join("\n").replace("\nlimit", " limit").lines().map(line => copy line)
}

test "the preview lists just the faults that each train takes over, before the night's changes" (
  drawn: DrawnDay,
  pick: Pick,
) {
  before = drawn.plan()
  for train in 0..before.rows.size {
    var desk = Desk.on(before, (80, 24))
    expect desk.press("{down.repeat(train)}X{down.repeat(pick)}").contains("PgUp PgDn")
    seen = join_pages(desk.pages())
    _ = desk.press("\r")
    after = desk.screen.app.review.value
    var expected = faults_taken_over(before, after, train)
    for other in 0..before.rows.size {
      if other != train { expected.append(faults_taken_over(before, after, other)) }
    }

    carried = seen.filter(line => line.starts_with("Carries over: "))
    expect carried == expected.map(fault => "Carries over: {fault}")
    outcome = seen.find_where(line => {
      ["Causes: ", "Solves: ", "It solves no"].any(start => line.starts_with(start))
    }) else {
      expect after.plan.rows == before.rows
      continue
    }

    expect seen[..outcome].last_items(carried.size) == carried
  }
}

test "an exchange hands a run over with the rest of the row, if the other train has the distance" {
  var desk = Desk.on(run_day.plan("101 TNA→CLA@22:05 | 201", [100, 7990], [trip_201]))
  var screen = desk.press("{right}x")
  expect screen.contains("With R2 at TNA give →CLA 22:05 take nothing problems 1 → 0")
  screen = desk.press("\r")
  expect desk.rows() == "101 | 201 TNA→CLA@22:05"
  expect screen.contains("│ TNA 150") and screen.contains("│ CLA 8,058 booked")

  desk = Desk.on(run_day.plan("101 TNA→CLA@22:05 | 201", [100, 8533], [trip_201]))
  screen = desk.press("{right}x")
  expect screen.contains("No train can exchange with it.")
  expect screen.contains(
    "Not with R2: the 22:05 run to CLA takes R2 1 km past its inspection limit"
  )
}

test "trains can exchange where a run has brought one of them" {
  plan = run_day.plan("101 TNA→KYN@22:05 | 102", [100, 100], ["102,KYN,22:40,TNA,23:40"])
  var desk = Desk.on(plan)
  _ = desk.press("{end}x\r")
  expect desk.rows() == "101 TNA→KYN@22:05 102 | "
}
