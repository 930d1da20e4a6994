// No export changes the day's own files, whether by name or through a symbolic link.
import io
import system { FakeDisk }
import server/scenarios { read_file }
import ./desk { all_covered }
import ./export_files
import ./exporting { save_tomorrows_trains, save_workings_and_stabling }
import ./machine { make_link, open, press, write_sample }
import ./main
import ./small_day

test "an export file that's a symbolic link stops the whole export" with scenarios {
  (link, target, other) = each(
    ("workings.csv", "trips.csv", "stabling.csv"),
    ("stabling.csv", "links.csv", "workings.csv"),
    ("stabling.csv", "missing.csv", "workings.csv"),
  )

  scenarios.run(main.main, autostart: false, () => {
    write_sample()
    scenarios.main_host().run_function(() => make_link(link, target))

    before = read_file("day/{target}")
    press(open("2 uncovered"), "e", "The export failed: {link} is a symbolic link")
    expect read_file("day/{target}") == before and read_file("day/{other}") is none
  })
}

test "an export doesn't replace a file that the timetable is read from" with scenarios {
  scenarios.run(main.main, autostart: false, () => {
    write_sample()
    trips = read_file("day/trips.csv")
    scenarios.main_host().run_function(() => {
      io.rename("day/trips.csv", "day/stabling.csv")
      make_link("trips.csv", "stabling.csv")
    })

    app = open("2 uncovered")
    press(app, "e", "The export failed: trips.csv is a symbolic link to stabling.csv.")
    expect read_file("day/stabling.csv") == trips and read_file("day/workings.csv") is none
  })
}

table Name | file: Text {
  workings | "workings.csv"
  stabling | "stabling.csv"
  links    | "links.csv"
  stations | "stations.csv"
  trains   | "trains.csv"
  trips    | "trips.csv"
  tomorrow | "tomorrow.csv"
  routes   | "routes.csv"
  other    | "other.csv"
}

const exported: List<Name> = [:workings, :stabling]

// Each symbolic link, with its target. The name that they lead to may have no file.
type Links = Map<Name, Name> where it.size <= 3

// Returns none if the links go round in a circle.
fn end_of(links: Links, start: Name) -> Name? {
  var name = start
  for _ in 0..=links.size { name = links.get(name) else return name }
  none
}

// What's read under this name, or why nothing is.
fn text_at(name: Name) -> Text {
  io.read_text("day/{name.file}") catch e { "{e.reason}" }
}

fn fill_folder(links: Links, is_there: [Bool; 9]) {
  io.make_folders("day")
  for name in Name.all {
    if links.get(name) is some(target) {
      make_link(name.file, target.file)
    } else if is_there[Int(name)] {
      io.save("day/{name.file}", "the old {name.file}")
    }
  }
}

test "whatever the folder's links, an export changes nothing but its own two files" (
  links: Links,
  is_there: [Bool; 9],
) with Fs, Disk, FileInfo, FileControl = FakeDisk.new() {
  run_as_written()
  fill_folder(links, is_there)
  before = Name.all.map(name => text_at(name))
  plan = small_day.plan(all_covered)
  var is_refused = false
  save_workings_and_stabling(DayFolder.open("day"), plan) catch _ { is_refused = true }

  inputs = Name.all.filter(name => not exported.has(name) and name != :other)
  for name in if is_refused { copy Name.all[..] } else { copy inputs } {
    expect text_at(name) == before[Int(name)]
  }

  // Links that can do no harm don't get in the way.
  is_safe = not exported.any(name => links.has(name))
    and inputs.all(name => end_of(links, name) is some(end) and not exported.has(end))
  expect is_refused != is_safe
  if is_safe {
    expect text_at(:workings) == export_files.workings(plan)
    expect text_at(:stabling) == export_files.stabling(plan)
    if not links.has(:other) { expect text_at(:other) == before[Int(Name.other)] }
  }
}

test "whatever the name and the folder's links, tomorrow's trains change none of the day's files" (
  links: Links,
  is_there: [Bool; 9],
) with Fs, Disk, FileInfo, FileControl = FakeDisk.new() {
  run_as_written()
  fill_folder(links, is_there)
  before = Name.all.map(name => text_at(name))
  (chosen, plan) = (each(Name.all), small_day.plan(all_covered))
  var is_refused = false
  save_tomorrows_trains(DayFolder.open("day"), chosen.file, plan) catch _ { is_refused = true }

  inputs = Name.all.filter(name => not exported.has(name) and name != :other)
  expect inputs.all(name => text_at(name) == before[Int(name)])
  for name in Name.all {
    is_new = not is_refused and end_of(links, name) == chosen
    expect text_at(name)
      == if is_new { export_files.tomorrows_trains(plan) } else { before[Int(name)] }
  }

  is_safe =
    not links.has(chosen) and inputs.all(name => end_of(links, name) is some(end) and end != chosen)
  expect is_refused != is_safe
}

test "tomorrow's trains don't replace the day's files under another case of their names"
    with Fs, Disk, FileInfo, FileControl = FakeDisk.new() {
  run_as_written()
  io.make_folders("day")
  make_link("trips.csv", "Sat.csv")
  (folder, plan) = (DayFolder.open("day"), small_day.plan(""))
  expect save_tomorrows_trains(folder, each("Trains.csv", "LINKS.csv"), plan) fails :input
  expect save_tomorrows_trains(folder, each("Sat.csv", "sAT.csv"), plan) fails :leads_to_export(
    "trips.csv",
    "Sat.csv",
  )
  expect io.list_names("day") == ["trips.csv"]
}

test "tomorrow's trains don't replace a kept copy of links.csv, nor does a copy replace them"
    with Fs, Disk, FileInfo, FileControl = FakeDisk.new() {
  run_as_written()
  io.make_folders("day")
  io.save("day/links.csv", "someone's work")
  (folder, plan) = (DayFolder.open("day"), small_day.plan(""))
  save_tomorrows_trains(folder, "links-replaced-1.csv", plan)
  var saver = saving.Saver.new(plan)
  saver.save(folder, plan)

  expect save_tomorrows_trains(folder, "links-replaced-2.csv", plan) fails :kept_copy
  expect io.read_text("day/links-replaced-2.csv") == "someone's work"
  expect io.read_text("day/links-replaced-1.csv") == export_files.tomorrows_trains(plan)
}

test "tomorrow's trains replace a file whose name is only like one of the day's"
    with Fs, Disk, FileInfo, FileControl = FakeDisk.new() {
  run_as_written()
  name = each("trains-2.csv", "trains..csv", "trains.csv.csv", "links-replaced-b.csv")
  io.make_folders("day")
  io.save("day/{name}", "old")
  save_tomorrows_trains(DayFolder.open("day"), name, small_day.plan(""))
  expect io.read_text("day/{name}") == export_files.tomorrows_trains(small_day.plan(""))
}
