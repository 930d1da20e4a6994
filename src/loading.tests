// A mistake in the day's folder stops the start, and the program says where it is.
import file_details
import io
import server/scenarios { read_file, start_command, write_file }
import ./machine { links_with_run, sample, screen, write_run_day }
import ./main

test "a mistake in the timetable is reported" with main {
  run_as_written()
  Fs.files["day/trains.csv"] = copy "train\nR1\n".bytes
  expect main.main() == 1
  expect Log.lines == ["links: trains.csv, line 1: it needs one column called cars"]
}

test "a missing file is reported" with main {
  run_as_written()
  _ = Fs.files.swap_remove("day/tomorrow.csv")
  expect main.main() == 1 and Log.lines[0].contains("tomorrow.csv")
}

test "a symbolic link that leads out of the folder stops the start" with main {
  run_as_written()
  io.rename("day/trips.csv", "trips.csv")
  file_details.make_symlink("../trips.csv", "day/trips.csv")
  expect main.main() == 1
  expect Log.lines[0].contains("trips.csv") and Log.lines[0].contains("access is denied")
}

test "links that don't fit the timetable are reported, and left as they are" with main {
  run_as_written()
  Fs.files["day/links.csv"] = copy "train,trip\nR1,999\n".bytes
  expect main.main() == 1 and Log.lines[0].contains("links.csv, line 2")
  expect Fs.files["day/links.csv"] == "train,trip\nR1,999\n"
}

test "a saved run stops the start if routes.csv has gone, and is left as it is" with scenarios {
  scenarios.run(main.main, autostart: false, () => {
    write_run_day()
    write_file("day/links.csv", links_with_run)
    scenarios.main_host().run_function(() => io.remove("day/routes.csv"))
    app = start_command("day", has_terminal: true)
    expect app.wait_for_exit(1s) == 1 and screen(app).contains("links.csv, line 3: the route")
    expect read_file("day/links.csv") == links_with_run
  })
}

test "a letter that isn't UTF-8 is reported with its line" with main {
  run_as_written()
  Fs.files["day/trips.csv"] =
    Fs.files["day/trips.csv"].replace("201,", concat(["201", [0xa0], ","]))
  expect main.main() == 1 and Log.lines[0].starts_with("links: trips.csv, line 4: ")
}

test "a stray byte anywhere in any file is reported with that file and line" (place: u16, stray: u8)
    with main {
  run_as_written()
  Fs.files["day/links.csv"] = copy "train,trip\r\n\r\nR1,101\r\n".bytes
  Fs.files["day/routes.csv"] = copy "from,to,minutes,km\nTNA,KYN,30,20\n".bytes
  name = each("stations.csv", "trains.csv", "trips.csv", "tomorrow.csv", "routes.csv", "links.csv")
  var contents = copy Fs.files["day/{name}"]
  at = place % (contents.size + 1)
  line = contents[..at].split('\n').count()

  // Among ASCII, no byte with its top bit set is UTF-8.
  contents.insert(at, stray | 0x80)
  Fs.files["day/{name}"] = contents
  expect main.main() == 1 and Log.lines[0].starts_with("links: {name}, line {line}: ")
}

// The file with one more column, which has these notes on the lines that start so.
fn with_notes(contents: [u8], notes: [(Str, Str)]) -> List<u8> {
  lines = contents.utf8_lossy().lines().map(line => copy line)
  var text = "{lines[0]},note\n"
  for line in lines[1..] {
    text.add("{line},{notes.first_where(note => line.starts_with(note.0))?.1 else ""}\n")
  }

  text.into_bytes()
}

test "ditto marks that would hide a trip or a departure stop the start" with main {
  run_as_written()
  (name, first, last, line) =
    each(("trips.csv", "101", "102", 2), ("tomorrow.csv", "97001", "95106", 9))
  if name == "tomorrow.csv" {
    for (file, contents) in sample { Fs.files["day/{file}"] = copy contents }
  }

  Fs.files["day/{name}"] = with_notes(Fs.files["day/{name}"], [(first, `"`), (last, `"`)])
  Stdin.after(1s, "q")
  expect main.main() == 1
  expect Log.lines[0].starts_with("links: {name}, line {line}: a cell runs over several lines")
}

test "a note on one line may have commas and quotes" with main {
  run_as_written()
  Fs.files["day/trips.csv"] =
    with_notes(Fs.files["day/trips.csv"], [("101", `"slow, via ""B"" line"`)])
  Stdin.after(1s, "q")
  expect main.main() == 0 and Stdout.out.contains("6 uncovered")
}

test "a note with a line break stops the start, in any of the six files" with main {
  run_as_written()
  Fs.files["day/links.csv"] = copy "train,trip\nR1,101\n".bytes
  Fs.files["day/routes.csv"] = copy "from,to,minutes,km\nTNA,KYN,30,20\n".bytes
  name = each("stations.csv", "trains.csv", "trips.csv", "tomorrow.csv", "routes.csv", "links.csv")
  Fs.files["day/{name}"] = with_notes(Fs.files["day/{name}"], [("", "\"a long\nnote\"")])
  Stdin.after(1s, "q")
  expect main.main() == 1
  expect Log.lines[0].starts_with("links: {name}, line 2: a cell runs over several lines")
}
