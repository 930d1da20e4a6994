// Taking over the terminal, and giving it back.
import file_details
import ./export_files
import ./small_day

with main

test "q quits, and the terminal is put back" {
  // If the q were lost, the program would rightly keep running.
  run_as_written()
  Stdin.after(2s, "q")
  expect main() == 0 and Terminal.mode is :normal
  expect Stdout.out.contains("6 uncovered")
}

test "Ctrl-C isn't a success" {
  run_as_written()
  Stdin.after(1s, "\x03")
  expect main() == 130
}

test "the terminal is put back after SIGTERM" {
  run_as_written()  // If the signal were lost, the program would rightly keep running.
  Signals.after(1s, :term)
  _ = main()
  expect Terminal.mode is :normal and Signals.exit_signal == :term
}

test "it says so if there's no terminal" {
  Terminal.attached = false
  expect main() == 1 and Log.lines.any(line => line.contains("can't use the terminal"))
}

test "a mistake in the timetable is reported" {
  run_as_written()
  Fs.files["day/trains.csv"] = copy "train\nR1\n".bytes
  expect main() == 1
  expect Log.lines == ["links: trains.csv, line 1: it needs one column called cars"]
}

test "a missing file is reported" {
  run_as_written()
  _ = Fs.files.swap_remove("day/tomorrow.csv")
  expect main() == 1 and Log.lines[0].contains("tomorrow.csv")
}

test "a symbolic link that leads out of the folder stops the start" {
  run_as_written()
  io.rename("day/trips.csv", "trips.csv")
  file_details.make_symlink("../trips.csv", "day/trips.csv")
  expect main() == 1
  expect Log.lines[0].contains("trips.csv") and Log.lines[0].contains("access is denied")
}

test "links that don't fit the timetable are reported, and left as they are" {
  run_as_written()
  Fs.files["day/links.csv"] = copy "train,trip\nR1,999\n".bytes
  expect main() == 1 and Log.lines[0].contains("links.csv, line 2")
  expect Fs.files["day/links.csv"] == "train,trip\nR1,999\n"
}

test "a letter that isn't UTF-8 is reported with its line" {
  run_as_written()
  Fs.files["day/trips.csv"] =
    Fs.files["day/trips.csv"].replace("201,", concat(["201", [0xa0], ","]))
  expect main() == 1 and Log.lines[0].starts_with("links: trips.csv, line 4: ")
}

test "a stray byte anywhere in any file is reported with that file and line" (
  place: u16,
  stray: u8,
) {
  run_as_written()
  Fs.files["day/links.csv"] = copy "train,trip\r\n\r\nR1,101\r\n".bytes
  Fs.files["day/routes.csv"] = copy "from,to,minutes,km\nTNA,KYN,30,20\n".bytes
  name = each("stations.csv", "trains.csv", "trips.csv", "tomorrow.csv", "routes.csv", "links.csv")
  var contents = copy Fs.files["day/{name}"]
  at = place % (contents.size + 1)
  line = contents[..at].split('\n').count()

  // Among ASCII, no byte with its top bit set is UTF-8.
  contents.insert(at, stray | 0x80)
  Fs.files["day/{name}"] = contents
  expect main() == 1 and Log.lines[0].starts_with("links: {name}, line {line}: ")
}

type InTheWay = nothing | old_export | read_only_file | folder
type FreeBytes = Int where 0 <= it < 1000

test "whatever stops an export, the notice says which files are new" (free_bytes: FreeBytes?) {
  run_as_written()
  for name in ["workings.csv", "stabling.csv"] {
    match each(InTheWay.all) {
      :nothing => {}
      :old_export => io.save("day/{name}", "old")
      :read_only_file => {
        io.save("day/{name}", "old")
        file_details.chmod("day/{name}", 0o444)
      }
      :folder => io.make_folders("day/{name}")
    }
  }

  if free_bytes is some(bytes) { Fs.free_bytes = bytes }
  plan = small_day.plan("101")
  var state = State.new(small_day.files(), plan)
  old_stabling = copy Fs.files.get("day/stabling.csv")
  state.export(DayFolder.open("day"), :workings_and_stabling)

  some(:wrapped(notice)) = state.screen.app.notice else panic("every export has a notice")
  has_workings = Fs.files.get("day/workings.csv") == export_files.workings(plan).bytes
  if has_workings and Fs.files.get("day/stabling.csv") == export_files.stabling(plan).bytes {
    expect notice.starts_with("Wrote workings.csv and stabling.csv")
  } else {
    start = if has_workings {
      "Wrote workings.csv, but not stabling.csv: "
    } else {
      "The export failed: "
    }

    expect notice.starts_with(start) and notice.size > start.size
    expect Fs.files.get("day/stabling.csv") == old_stabling
  }
}

const sample = embed "../sample/"

// Adds a last column to the file, with these notes on the lines that start so.
fn add_notes(name: Str, notes: [(Str, Str)]) {
  lines = Fs.files["day/{name}"].utf8_lossy().lines().map(line => copy line)
  var text = "{lines[0]},note\n"
  for line in lines[1..] {
    text.add("{line},{notes.first_where(note => line.starts_with(note.0))?.1 else ""}\n")
  }

  Fs.files["day/{name}"] = text.into_bytes()
}

test "ditto marks that would hide a trip or a departure stop the start" {
  run_as_written()
  (name, first, last, line) =
    each(("trips.csv", "101", "102", 2), ("tomorrow.csv", "97001", "95106", 9))
  if name == "tomorrow.csv" {
    for (file, contents) in sample { Fs.files["day/{file}"] = copy contents }
  }

  add_notes(name, [(first, `"`), (last, `"`)])
  Stdin.after(1s, "q")
  expect main() == 1
  expect Log.lines[0].starts_with("links: {name}, line {line}: a cell runs over several lines")
}

test "a note on one line may have commas and quotes" {
  run_as_written()
  add_notes("trips.csv", [("101", `"slow, via ""B"" line"`)])
  Stdin.after(1s, "q")
  expect main() == 0 and Stdout.out.contains("6 uncovered")
}

test "a note with a line break stops the start, in any of the six files" {
  run_as_written()
  Fs.files["day/links.csv"] = copy "train,trip\nR1,101\n".bytes
  Fs.files["day/routes.csv"] = copy "from,to,minutes,km\nTNA,KYN,30,20\n".bytes
  name = each("stations.csv", "trains.csv", "trips.csv", "tomorrow.csv", "routes.csv", "links.csv")
  add_notes(name, [("", "\"a long\nnote\"")])
  Stdin.after(1s, "q")
  expect main() == 1
  expect Log.lines[0].starts_with("links: {name}, line 2: a cell runs over several lines")
}
