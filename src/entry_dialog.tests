import ./desk as desks { Desk, all_covered, down, end, right, up }
import ./plain_day
import ./row_notation { plan_on }
import ./run_day
import ./timetable_files { Files }

test "trip numbers are typed across a row" {
  var desk = Desk.new("")
  _ = desk.press("101\r102\r{down}201\r")
  expect desk.rows() == "101 102 | 201 | "
}

test "a number with a digit missing adds nothing" {
  var desk = Desk.new("")
  expect desk.press("30\r").contains("There's no trip 30.")
  expect desk.rows() == " |  | "
  _ = desk.press("{down}{down}\r")
  expect desk.rows() == "302 |  | "
}

test "Esc cancels, and a letter that's typed in the box isn't a command" {
  var desk = Desk.new("")
  _ = desk.press("101qz\x1b")
  expect desk.rows() == " |  | " and desk.screen.dialog is none and not desk.session.has_quit()
}

test "Enter lists the uncovered trips that fit at the cursor" {
  var desk = Desk.new("101 | |")
  screen = desk.press("{end}\r")
  expect screen.contains("102 CSMT 06:40") and screen.contains("202 CSMT 06:45")
  expect not screen.contains("302 CSMT") and not screen.contains("201 TNA")
  _ = desk.press("{up}{down}{down}\r")
  expect desk.rows() == "101 202 |  | "
}

test "a trip isn't suggested if the train wouldn't be back for its next one" {
  var desk = Desk.new("101 102 | |")
  expect desk.press("{right}\r").contains("No uncovered trip fits here.")
  _ = desk.press("\r")
  expect desk.rows() == "101 102 |  | " and desk.screen.dialog is none
}

test "a trip that another train has is moved only after asking" {
  var desk = Desk.new(all_covered)
  expect desk.press("202").contains("on R2")
  expect desk.press("\r").contains("R2 has it. Give it to R1?")
  _ = desk.press("n")
  expect desk.rows() == all_covered
  _ = desk.press("202\ry")
  expect desk.rows() == "101 102 202 | 201 | 301 302"
}

test "a trip that's in the row already is pointed out" {
  var desk = Desk.new(all_covered)
  expect desk.press("102\r").contains("102 is already in this row.")
  expect desk.rows() == all_covered and desk.screen.app.cursor.column == 1
}

// One train, and an uncovered trip with each of these numbers.
fn desk_with(numbers: [Str]) -> Desk {
  trips = numbers.map(number => "{number},KYN,06:00,CSMT,07:00")
  day = plain_day.day("1x12", [(12, 100)], trips.map(trip => trip[..]))
  Desk.on(plan_on(day, ""), (80, 24))
}

test "a number may be typed in the wrong case, unless several trips would match" {
  var desk = desk_with(["K12", "K120", "Ab1", "aB1"])
  _ = desk.press("\rk12\r")
  expect desk.rows() == "K12"
  _ = desk.press("\raB1\r")
  expect desk.rows() == "K12 aB1"
  expect desk.press("\rab1\r").contains("Use ↑↓ to pick one: several trips match ab1.")
  expect desk.rows() == "K12 aB1"
  _ = desk.press("{down}\r")
  expect desk.rows() == "K12 Ab1 aB1"
}

test "a number that starts with a letter needs Enter first, or the letter is taken as a key" {
  (keys, added) = each(("\rK12\r", "K12"), ("K12\r", "12"))
  trips = run_day.files(trips: ["12,KYN,06:00,KYN,07:00", "K12,KYN,08:00,KYN,09:00"]).trips
  day = timetable_files.parse(Files { ..run_day.files_with_spare(), trips })
  var desk = Desk.on(plan_on(day, "101"))
  _ = desk.press("{down}{keys}")
  expect desk.rows() == "101 | {added}"
}

// Numbers in one family differ only in the case of their letters.
table Number   | spelling: Text | family: Int {
  lower        | "ab1"          | 1
  mixed        | "aB1"          | 1
  upper        | "AB1"          | 1
  longer       | "AB12"         | 2
  accent_lower | "éb1"          | 3
  accent_mixed | "Éb1"          | 3
  accent_upper | "ÉB1"          | 3
}

test "Enter takes the trip that's plainly meant, and otherwise adds nothing" (is_there: [Bool; 7]) {
  typed = each(Number.all)
  numbers = Number.all.filter(number => is_there[Int(number)])
  alike = numbers.filter(number => number.family == typed.family)
  var desk = desk_with(numbers.map(number => number.spelling[..]))
  screen = desk.press("\r{typed.spelling}\r")
  if numbers.has(typed) {
    expect desk.rows() == typed.spelling
  } else if alike is [only] {
    expect desk.rows() == only.spelling
  } else {
    expect desk.rows() == ""
    expect screen.contains("There's no trip") == alike.is_empty()
    expect screen.contains("to pick one") != alike.is_empty()
    expect alike.all(number => screen.contains("{number.spelling} KYN 06:00"))
  }
}
