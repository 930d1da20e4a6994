// An export warns if a timetable file has changed since it was read.
import io
import server/scenarios { read_file, write_file }
import ./desk { delete }
import ./export_files
import ./machine {
  links_with_notes, open, open_day_with_spare, press, screen, stop_by, trains_with,
  write_with_101_worked, wrote_sat,
}
import ./main
import ./plan { Plan }
import ./run_day
import ./timetable { Distance }
import ./timetable_files { Files }

fn has_changed(name: Str) -> Text { "{name} has changed. Restart to use it." }

test "an export warns of a distance that was mended while the table was open" with scenarios {
  scenarios.run(main.main, autostart: false, () => {
    app = open_day_with_spare(799)
    write_file("day/trains.csv", run_day.files_with_spare().trains)
    press(app, "Esat\r", wrote_sat)
    expect read_file("day/sat.csv") == trains_with("R1,12,TNA,849.00,8000.00,8600.00")
    expect screen(app).contains(has_changed("trains.csv"))
    press(app, "e", "Wrote workings.csv and stabling.csv, with 0 uncovered trips and 0 faults.")
    expect screen(app).contains(has_changed("trains.csv"))
    expect stop_by(app, :q) == 0

    restarted = open("0 uncovered")
    press(restarted, "Esat\r", wrote_sat)
    expect read_file("day/sat.csv") == trains_with("R1,12,TNA,8040.00,8000.00,8600.00")
    expect not screen(restarted).contains("has changed")
  })
}

type Fate = same_bytes | one_byte_changed | blank_line_added | deleted | unreadable
type FilePlace = Size where it < 5
type Fates = Map<FilePlace, Fate> where it.size <= 3

// Returns whether the file is now any different. One that's missing may appear.
fn befall(name: Str, fate: Fate) -> Bool {
  path: Path = "day/{name}"
  if not io.exists(path) {
    if fate is :same_bytes | :deleted { return false }
    io.save(path, run_day.files().routes else panic("that day has routes"))
  }

  match fate {
    :same_bytes => io.save(path, io.read(path))
    :one_byte_changed => io.save(path, concat([[0xff], io.read(path)[1..]]))
    :blank_line_added => io.save(path, concat([io.read(path), "\n"]))
    :deleted => io.remove(path)
    :unreadable => {
      io.remove(path)
      io.make_folders(path)
    }
  }

  fate is not :same_bytes
}

test "an export writes what's shown, and names just the first timetable file that's different" (
  fates: Fates,
  has_routes: Bool,
) with scenarios {
  scenarios.run(main.main, autostart: false, () => {
    files = run_day.files_with_spare()
    write_with_101_worked(if has_routes { files } else { Files { ..files, routes: none } })
    app = open("0 uncovered")
    press(app, delete, "1 uncovered")
    var warnings = List<Text>()
    for at, name in ["stations.csv", "trains.csv", "trips.csv", "tomorrow.csv", "routes.csv"] {
      fate = fates.get(at) else continue
      if scenarios.main_host().run_function(() => befall(name, fate)) {
        warnings.push(has_changed(name))
      }
    }

    for keys in ["e", "Esat\r", "\te", "\tEsat\r"] {
      press(app, keys, if keys.ends_with("e") { "Wrote workings.csv and" } else { "Wrote sat.csv" })
      expect screen(app).contains("with 1 uncovered trip and 0 faults.")
      shown = screen(app).lines().filter(line => line.contains("changed")).map(line => copy line)
      expect shown == warnings.first_items(1)
    }

    plan = Plan.new(timetable_files.parse(files))
    expect read_file("day/workings.csv") == export_files.workings(plan)
    expect read_file("day/sat.csv") == export_files.tomorrows_trains(plan)
  })
}

test "an export that wrote half its files warns too, and one that wrote none doesn't"
    with scenarios {
  scenarios.run(main.main, autostart: false, () => {
    app = open_day_with_spare()
    write_file("day/trips.csv", "")
    scenarios.main_host().run_function(() => io.make_folders("day/stabling.csv"))
    press(app, "e", "Wrote workings.csv, but not stabling.csv: it's a folder")
    expect screen(app).contains(has_changed("trips.csv"))
    press(app, "Establing\r", "stabling.csv wasn't written")
    expect not screen(app).contains("has changed")
  })
}

test "on a full screen, the longest notice and the warning can both be read whole" with scenarios {
  tabs = each("", "\t", "\t\t")
  scenarios.run(main.main, autostart: false, () => {
    trips = List.filled_by(31, at => "{300 + at},KYN,05:00,TNA,06:00")
    write_with_101_worked(
      run_day.files(List.filled(30, Distance(100)), trips.map(trip => trip[..]))
    )
    (app, name) = (open("31 uncovered"), "a".repeat(30))
    write_file("day/links.csv", links_with_notes)
    write_file("day/tomorrow.csv", "")
    press(app, "{delete}{tabs}E{name}\r", has_changed("tomorrow.csv"))
    expect screen(app).contains("is kept as")
    expect screen(app)
      .replace("\n", " ")
      .contains("Wrote {name}.csv, with 32 uncovered trips and 0 faults.")
  })
}
