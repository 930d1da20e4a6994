// These tests run the real main on a simulated machine, to see what reaches the disk.
import system { FakeDisk }
import server/scenarios { power_loss, read_file, set_disk_fault, start_command, write_file }
import ./desk { all_covered, delete, right }
import ./machine {
  links_with_notes, links_with_run, make_link, new_names, open, open_day_with_spare, press, screen,
  stop_by, trains_with, write_run_day, write_sample, write_small_day, write_with_101_worked,
  wrote_sat,
}
import ./main
import ./run_day
import ./saving { Saver }
import ./small_day
import ./timetable { Distance }

test "e exports the workings and the stabling" with scenarios {
  scenarios.run(main.main, autostart: false, () => {
    write_small_day()
    press(open("6 uncovered"), "101\re", "with 5 uncovered trips and 0 faults.")
    expect read_file("day/workings.csv") == export_files.workings(small_day.plan("101"))
    expect read_file("day/stabling.csv") == export_files.stabling(small_day.plan("101"))
  })
}

test "a saved run stops the start if routes.csv has gone, and is left as it is" with scenarios {
  scenarios.run(main.main, autostart: false, () => {
    write_run_day()
    write_file("day/links.csv", links_with_run)
    scenarios.main_host().run_function(() => io.remove("day/routes.csv"))
    app = start_command("day", has_terminal: true)
    expect app.wait_for_exit(1s) == 1 and screen(app).contains("links.csv, line 3: the route")
    expect read_file("day/links.csv") == links_with_run
  })
}

test "an export file that's a symbolic link stops the whole export" with scenarios {
  (link, target, other) = each(
    ("workings.csv", "trips.csv", "stabling.csv"),
    ("stabling.csv", "links.csv", "workings.csv"),
    ("stabling.csv", "missing.csv", "workings.csv"),
  )

  scenarios.run(main.main, autostart: false, () => {
    write_sample()
    scenarios.main_host().run_function(() => make_link(link, target))

    before = read_file("day/{target}")
    press(open("2 uncovered"), "e", "The export failed: {link} is a symbolic link")
    expect read_file("day/{target}") == before and read_file("day/{other}") is none
  })
}

test "an export doesn't replace a file that the timetable is read from" with scenarios {
  scenarios.run(main.main, autostart: false, () => {
    write_sample()
    trips = read_file("day/trips.csv")
    scenarios.main_host().run_function(() => {
      io.rename("day/trips.csv", "day/stabling.csv")
      make_link("trips.csv", "stabling.csv")
    })

    app = open("2 uncovered")
    press(app, "e", "The export failed: trips.csv is a symbolic link to stabling.csv.")
    expect read_file("day/stabling.csv") == trips and read_file("day/workings.csv") is none
  })
}

table Name | file: Text {
  workings | "workings.csv"
  stabling | "stabling.csv"
  links    | "links.csv"
  stations | "stations.csv"
  trains   | "trains.csv"
  trips    | "trips.csv"
  tomorrow | "tomorrow.csv"
  routes   | "routes.csv"
  other    | "other.csv"
}

const exported: List<Name> = [:workings, :stabling]

// Each symbolic link, with its target. The name that they lead to may have no file.
type Links = Map<Name, Name> where it.size <= 3

// Returns none if the links go round in a circle.
fn end_of(links: Links, start: Name) -> Name? {
  var name = start
  for _ in 0..=links.size { name = links.get(name) else return name }
  none
}

// What's read under this name, or why nothing is.
fn text_at(name: Name) -> Text {
  io.read_text("day/{name.file}") catch e { "{e.reason}" }
}

fn fill_folder(links: Links, is_there: [Bool; 9]) {
  io.make_folders("day")
  for name in Name.all {
    if links.get(name) is some(target) {
      make_link(name.file, target.file)
    } else if is_there[Int(name)] {
      io.save("day/{name.file}", "the old {name.file}")
    }
  }
}

test "whatever the folder's links, an export changes nothing but its own two files" (
  links: Links,
  is_there: [Bool; 9],
) with Fs, Disk, FileInfo, FileControl = FakeDisk.new() {
  run_as_written()
  fill_folder(links, is_there)
  before = Name.all.map(name => text_at(name))
  plan = small_day.plan(all_covered)
  var is_refused = false
  save_workings_and_stabling(DayFolder.open("day"), plan) catch _ { is_refused = true }

  inputs = Name.all.filter(name => not exported.has(name) and name != :other)
  for name in if is_refused { copy Name.all[..] } else { copy inputs } {
    expect text_at(name) == before[Int(name)]
  }

  // Links that can do no harm don't get in the way.
  is_safe = not exported.any(name => links.has(name))
    and inputs.all(name => end_of(links, name) is some(end) and not exported.has(end))
  expect is_refused != is_safe
  if is_safe {
    expect text_at(:workings) == export_files.workings(plan)
    expect text_at(:stabling) == export_files.stabling(plan)
    if not links.has(:other) { expect text_at(:other) == before[Int(Name.other)] }
  }
}

test "an export that fails halfway says which file it wrote" with scenarios {
  scenarios.run(main.main, autostart: false, () => {
    write_sample()
    plan = scenarios.main_host().run_function(() => {
      folder = DayFolder.open("day")
      loading.read_plan(folder, loading.read_timetable(folder))
    })

    scenarios.main_host().run_function(() => io.make_folders("day/stabling.csv"))
    press(open("2 uncovered"), "e", "Wrote workings.csv, but not stabling.csv: it's a folder")
    expect read_file("day/workings.csv") == export_files.workings(plan)
  })
}

test "whatever the name and the folder's links, tomorrow's trains change none of the day's files" (
  links: Links,
  is_there: [Bool; 9],
) with Fs, Disk, FileInfo, FileControl = FakeDisk.new() {
  run_as_written()
  fill_folder(links, is_there)
  before = Name.all.map(name => text_at(name))
  (chosen, plan) = (each(Name.all), small_day.plan(all_covered))
  var is_refused = false
  save_tomorrows_trains(DayFolder.open("day"), chosen.file, plan) catch _ { is_refused = true }

  inputs = Name.all.filter(name => not exported.has(name) and name != :other)
  expect inputs.all(name => text_at(name) == before[Int(name)])
  for name in Name.all {
    is_new = not is_refused and end_of(links, name) == chosen
    expect text_at(name)
      == if is_new { export_files.tomorrows_trains(plan) } else { before[Int(name)] }
  }

  is_safe =
    not links.has(chosen) and inputs.all(name => end_of(links, name) is some(end) and end != chosen)
  expect is_refused != is_safe
}

test "tomorrow's trains don't replace the day's files under another case of their names"
    with Fs, Disk, FileInfo, FileControl = FakeDisk.new() {
  run_as_written()
  io.make_folders("day")
  make_link("trips.csv", "Sat.csv")
  (folder, plan) = (DayFolder.open("day"), small_day.plan(""))
  expect save_tomorrows_trains(folder, each("Trains.csv", "LINKS.csv"), plan) fails :input
  expect save_tomorrows_trains(folder, each("Sat.csv", "sAT.csv"), plan) fails :leads_to_export(
    "trips.csv",
    "Sat.csv",
  )
  expect io.list_names("day") == ["trips.csv"]
}

test "tomorrow's trains don't replace a kept copy of links.csv, nor does a copy replace them"
    with Fs, Disk, FileInfo, FileControl = FakeDisk.new() {
  run_as_written()
  io.make_folders("day")
  io.save("day/links.csv", "someone's work")
  (folder, plan) = (DayFolder.open("day"), small_day.plan(""))
  save_tomorrows_trains(folder, "links-replaced-1.csv", plan)
  var saver = Saver.new(plan)
  saver.save(folder, plan)

  expect save_tomorrows_trains(folder, "links-replaced-2.csv", plan) fails :kept_copy
  expect io.read_text("day/links-replaced-2.csv") == "someone's work"
  expect io.read_text("day/links-replaced-1.csv") == export_files.tomorrows_trains(plan)
}

test "tomorrow's trains replace a file whose name is only like one of the day's"
    with Fs, Disk, FileInfo, FileControl = FakeDisk.new() {
  run_as_written()
  name = each("trains-2.csv", "trains..csv", "trains.csv.csv", "links-replaced-b.csv")
  io.make_folders("day")
  io.save("day/{name}", "old")
  save_tomorrows_trains(DayFolder.open("day"), name, small_day.plan(""))
  expect io.read_text("day/{name}") == export_files.tomorrows_trains(small_day.plan(""))
}

test "E writes just the one file, from any page, and it survives a power cut" with scenarios {
  tabs = each("", "\t", "\t\t")
  scenarios.run(main.main, autostart: false, () => {
    press(open_day_with_spare(), "{tabs}Esat\r", wrote_sat)
    power_loss()
    scenarios.main_host().start()
    expect read_file("day/sat.csv") == trains_with("R1,12,TNA,8040.00,8000.00,8600.00")
    expect new_names() == ["sat.csv"]
  })
}

test "E replaces its file, and isn't a step for undo" with scenarios {
  scenarios.run(main.main, autostart: false, () => {
    app = open_day_with_spare()
    press(app, "Esat\r", wrote_sat)
    press(app, "{right}r\r", "R1 runs empty")
    press(app, "Esat.csv\r", wrote_sat)
    inspected = trains_with("R1,12,CLA,0.00,8000.00,8600.00")
    expect read_file("day/sat.csv") == inspected
    press(app, "z", "1 night problem")
    expect not screen(app).contains("→CLA") and not screen(app).contains("Wrote")
    expect read_file("day/sat.csv") == inspected and new_names() == ["sat.csv"]
  })
}

test "faults and uncovered trips don't stop E, which counts them" with scenarios {
  scenarios.run(main.main, autostart: false, () => {
    app = open_day_with_spare(8570.25)
    press(app, "Esat\r", "Wrote sat.csv, with 0 uncovered trips and 1 fault.")
    expect read_file("day/sat.csv") == trains_with("R1,12,TNA,8620.25,8000.00,8600.00")
    press(app, "{delete}Esat\r", "Wrote sat.csv, with 1 uncovered trip and 0 faults.")
    expect read_file("day/sat.csv") == trains_with("R1,12,KYN,8570.25,8000.00,8600.00")
  })
}

test "a train counts as inspected however late it gets there" with scenarios {
  scenarios.run(main.main, autostart: false, () => {
    app = open_day_with_spare()
    press(app, "{right}r47:00\r", "0 night problems")
    expect screen(app).contains("Tonight  CLA · 8,058 km · inspection booked")
    press(app, "Esat\r", wrote_sat)
    expect read_file("day/sat.csv") == trains_with("R1,12,CLA,0.00,8000.00,8600.00")
  })
}

test "a train counts as inspected where its row ends, even if the row has a fault" with scenarios {
  scenarios.run(main.main, autostart: false, () => {
    files = run_day.files_with_spare()
    trips = files.trips.replace("KYN,21:00,TNA", "TNA,21:00,CLA")
    write_with_101_worked(Files { ..files, trips })
    app = open("1 fault  0 night problems")
    expect screen(app).contains("Tonight  CLA · 8,040 km · inspection booked")
    press(app, "Esat\r", "Wrote sat.csv, with 0 uncovered trips and 1 fault.")
    expect read_file("day/sat.csv") == trains_with("R1,12,CLA,0.00,8000.00,8600.00")
  })
}

test "E replaces stabling.csv, until the next e" with scenarios {
  scenarios.run(main.main, autostart: false, () => {
    app = open_day_with_spare()
    press(app, "e", "Wrote workings.csv and stabling.csv")
    press(app, "Establing\r", "Wrote stabling.csv, with 0 uncovered trips and 0 faults.")
    expect read_file("day/stabling.csv") == trains_with("R1,12,TNA,8040.00,8000.00,8600.00")
    press(app, "e", "Wrote workings.csv and stabling.csv")
    expect read_file("day/stabling.csv")?.lines().get(1) == "R1,12,TNA,8040.00,yes,missed,,problem"
  })
}

test "E writes nothing for a bad name or Esc, and a name's letters neither quit nor undo"
    with scenarios {
  scenarios.run(main.main, autostart: false, () => {
    app = open_day_with_spare()
    for name in ["", ".sat", "../sat", "plan b", "a".repeat(31)] { app.type_text("E{name}\r\x1b") }
    app.type_text("Esat\x1b")
    scenarios.wait(1s)
    press(app, "{delete}Equizz\x7f\r", "Wrote quiz.csv, with 1 uncovered trip and 0 faults.")
    expect new_names() == ["quiz.csv"] and read_file("sat.csv") is none
  })
}

test "E says why its file wasn't written, and the program goes on" with scenarios {
  (name, reason) = each(
    ("sat", "it's a folder"),
    ("trains", "the day is read from that file."),
    ("sun", "sun.csv is a symbolic link."),
  )

  scenarios.run(main.main, autostart: false, () => {
    app = open_day_with_spare()
    scenarios.main_host().run_function(() => {
      io.make_folders("day/sat.csv")
      make_link("sun.csv", "trains.csv")
    })

    press(app, "E{name}\r", "{name}.csv wasn't written: {reason}")
    press(app, "z", "There's nothing to undo.")
    expect read_file("day/links.csv") == "train,trip\nR1,101\n"
    expect read_file("day/trains.csv") == run_day.files_with_spare().trains
    expect new_names() == ["sat.csv", "sun.csv"]
  })
}

test "on a full disk, E says so and keeps the last export" with scenarios {
  scenarios.run(main.main, autostart: false, () => {
    app = open_day_with_spare()
    write_file("day/sat.csv", "old")
    set_disk_fault(:full)
    press(app, "Esat\r", "sat.csv wasn't written: {system.FsError.full}")
    expect read_file("day/sat.csv") == "old" and new_names() == ["sat.csv"]
  })
}

test "the longest name doesn't push E's reason off the screen" with scenarios {
  scenarios.run(main.main, autostart: false, () => {
    (app, name) = (open_day_with_spare(), "a".repeat(30))
    scenarios.main_host().run_function(() => make_link("{name}.csv", "trains.csv"))
    press(app, "E{name}\r", "is a symbolic link.")
  })
}

fn has_changed(name: Str) -> Text { "{name} has changed. Restart to use it." }

test "an export warns of a distance that was mended while the table was open" with scenarios {
  scenarios.run(main.main, autostart: false, () => {
    app = open_day_with_spare(799)
    write_file("day/trains.csv", run_day.files_with_spare().trains)
    press(app, "Esat\r", wrote_sat)
    expect read_file("day/sat.csv") == trains_with("R1,12,TNA,849.00,8000.00,8600.00")
    expect screen(app).contains(has_changed("trains.csv"))
    press(app, "e", "Wrote workings.csv and stabling.csv, with 0 uncovered trips and 0 faults.")
    expect screen(app).contains(has_changed("trains.csv"))
    expect stop_by(app, :q) == 0

    restarted = open("0 uncovered")
    press(restarted, "Esat\r", wrote_sat)
    expect read_file("day/sat.csv") == trains_with("R1,12,TNA,8040.00,8000.00,8600.00")
    expect not screen(restarted).contains("has changed")
  })
}

type Fate = same_bytes | one_byte_changed | blank_line_added | deleted | unreadable
type FilePlace = Size where it < 5
type Fates = Map<FilePlace, Fate> where it.size <= 3

// Returns whether the file is now any different. One that's missing may appear.
fn befall(name: Str, fate: Fate) -> Bool {
  path: Path = "day/{name}"
  if not io.exists(path) {
    if fate is :same_bytes | :deleted { return false }
    io.save(path, run_day.routes)
  }

  match fate {
    :same_bytes => io.save(path, io.read(path))
    :one_byte_changed => io.save(path, concat([[0xff], io.read(path)[1..]]))
    :blank_line_added => io.save(path, concat([io.read(path), "\n"]))
    :deleted => io.remove(path)
    :unreadable => {
      io.remove(path)
      io.make_folders(path)
    }
  }

  fate is not :same_bytes
}

test "an export writes what's shown, and names just the first timetable file that's different" (
  fates: Fates,
  has_routes: Bool,
) with scenarios {
  scenarios.run(main.main, autostart: false, () => {
    files = run_day.files_with_spare()
    write_with_101_worked(if has_routes { files } else { Files { ..files, routes: none } })
    app = open("0 uncovered")
    press(app, delete, "1 uncovered")
    var warnings = List<Text>()
    for at, name in ["stations.csv", "trains.csv", "trips.csv", "tomorrow.csv", "routes.csv"] {
      fate = fates.get(at) else continue
      if scenarios.main_host().run_function(() => befall(name, fate)) {
        warnings.push(has_changed(name))
      }
    }

    for keys in ["e", "Esat\r", "\te", "\tEsat\r"] {
      press(app, keys, if keys.ends_with("e") { "Wrote workings.csv and" } else { "Wrote sat.csv" })
      expect screen(app).contains("with 1 uncovered trip and 0 faults.")
      shown = screen(app).lines().filter(line => line.contains("changed")).map(line => copy line)
      expect shown == warnings.first_items(1)
    }

    plan = Plan.new(timetable_files.parse(files))
    expect read_file("day/workings.csv") == export_files.workings(plan)
    expect read_file("day/sat.csv") == export_files.tomorrows_trains(plan)
  })
}

test "an export that wrote half its files warns too, and one that wrote none doesn't"
    with scenarios {
  scenarios.run(main.main, autostart: false, () => {
    app = open_day_with_spare()
    write_file("day/trips.csv", "")
    scenarios.main_host().run_function(() => io.make_folders("day/stabling.csv"))
    press(app, "e", "Wrote workings.csv, but not stabling.csv: it's a folder")
    expect screen(app).contains(has_changed("trips.csv"))
    press(app, "Establing\r", "stabling.csv wasn't written")
    expect not screen(app).contains("has changed")
  })
}

test "on a full screen, the longest notice and the warning can both be read whole" with scenarios {
  tabs = each("", "\t", "\t\t")
  scenarios.run(main.main, autostart: false, () => {
    trips = List.filled_by(30, at => "{300 + at},KYN,05:00,TNA,06:00")
    write_with_101_worked(
      run_day.files(List.filled(30, Distance(100)), trips.map(trip => trip[..]))
    )
    (app, name) = (open("31 uncovered"), "a".repeat(30))
    write_file("day/links.csv", links_with_notes)
    write_file("day/tomorrow.csv", "")
    press(app, "{delete}{tabs}E{name}\r", has_changed("tomorrow.csv"))
    expect screen(app).contains("is kept as")
    expect screen(app)
      .replace("\n", " ")
      .contains("Wrote {name}.csv, with 32 uncovered trips and 0 faults.")
  })
}
