import ./desk as desks { Desk, all_covered, dialog_lines }

const title = "Export tomorrow's trains"

test "E asks for a name on any page, and adds .csv unless it's there" {
  var desk = Desk.new(all_covered)
  expect desk.press("{each("", "\t", "\t\t")}E").contains(title)
  (typed, file_name) = each(
    ("sat", "sat.csv"),
    ("sat.csv", "sat.csv"),
    ("sat.CSV", "sat.CSV.csv"),
    ("csv", "csv.csv"),
    ("7", "7.csv"),
    ("Plan-b_2.", "Plan-b_2..csv"),
    ("abcdefghijklmnopqrstuvwxyzEXRZ", "abcdefghijklmnopqrstuvwxyzEXRZ.csv"),
  )

  expect not desk.press("{typed}\r").contains(title)
  expect desk.screen.wanted_export == :tomorrows_trains(file_name) and desk.screen.app.changes == 0
}

test "a bad name leaves the box open, which says why" {
  var desk = Desk.new(all_covered)
  (typed, reason) = each(
    ("", "Type a name first."),
    (".sat", "A name must start with a letter or a digit."),
    (".csv", "A name must start with a letter or a digit."),
    ("-sat", "A name must start with a letter or a digit."),
    ("../sat", "A name may only have A-Z, a-z, 0-9, -, _ and ."),
    ("plan b", "A name may only have A-Z, a-z, 0-9, -, _ and ."),
    ("sat ", "A name may only have A-Z, a-z, 0-9, -, _ and ."),
    ("été", "A name may only have A-Z, a-z, 0-9, -, _ and ."),
    ("abcdefghijklmnopqrstuvwxyzabcde", "A name may have at most 30 characters."),
    ("abcdefghijklmnopqrstuvwxyza.csv", "A name may have at most 30 characters."),
  )

  expect dialog_lines(desk.press("E{typed}\r")).has(reason)
  expect desk.screen.wanted_export is none
}

test "a bad name can be corrected" {
  var desk = Desk.new(all_covered)
  expect dialog_lines(desk.press("Esat?\r\x7f")).join("|").contains("|sat|Enter export Esc cancel|")
  _ = desk.press("\r")
  expect desk.screen.wanted_export == :tomorrows_trains("sat.csv")
}

test "Esc cancels, and the box opens empty the next time" {
  var desk = Desk.new(all_covered)
  expect not desk.press("Esat\x1b").contains(title)
  expect desk.press("E\r").contains("Type a name first.")
  expect desk.screen.wanted_export is none
}
