// One copy of the program has the folder, and keeps to it whatever becomes of its name.
import system { FakeDisk }
import server/scenarios { read_file, start_command, write_file }
import ./desk { delete }
import ./machine {
  links_with_notes, open, press, screen, write_run_day, write_sample, write_small_day,
}
import ./main

// trips.csv is a symbolic link to weekday.csv, which has the folder's name for its text.
fn make_linked_day(name: Str) {
  made = io.Folder.open_or_create("./{name}")
  made.save("weekday.csv", name)
  file_details.make_symlink_below(made, "trips.csv", "weekday.csv")
}

test "a symbolic link is read through, but not saved"
    with Fs, Disk, FileInfo, FileControl = FakeDisk.new() {
  run_as_written()
  make_linked_day("day")
  folder = DayFolder.open("day")
  expect folder.save("trips.csv", "new") fails io.Error { reason: :denied, .. }
  expect folder.read("trips.csv") == "day" and folder.final_name("trips.csv") == "weekday.csv"
}

test "another folder's links aren't taken for this one's"
    with Fs, Disk, FileInfo, FileControl = FakeDisk.new() {
  run_as_written()
  for name in ["day", "other"] { make_linked_day(name) }
  folder = DayFolder.open("day")
  io.rename("day", "friday")
  if each(false, true) { io.rename("other", "day") }

  expect folder.read("weekday.csv") == "day"
  expect folder.read_if_there("trips.csv") fails io.Error { reason: :changed, .. }
  expect folder.final_name("trips.csv") fails io.Error { reason: :changed, .. }
}

test "a folder that can't be written can still be opened and read"
    with Fs, Disk, FileInfo, FileControl = FakeDisk.new() {
  run_as_written()
  make_linked_day("day")
  file_details.chmod("day", 0o555)
  expect DayFolder.open("day").read("trips.csv") == "day"
}

test "a second copy is kept out until the first has quit" with scenarios {
  scenarios.run(main.main, autostart: false, () => {
    write_small_day()
    first = open("6 uncovered")
    second = start_command("day", has_terminal: true)
    second.type_text("301\r")
    press(first, "101\r", "5 uncovered")
    expect second.wait_for_exit(1s) == 1 and screen(second).contains("another copy")
    first.type_text("q")
    expect first.wait_for_exit(1s) == 0 and read_file("day/links.csv") == "train,trip\nR1,101\n"
    _ = open("5 uncovered")
  })
}

// Each file in the folder, with its text.
fn files_in(folder: Str) -> List<(Text, Text?)> {
  names = scenarios.main_host().run_function(() => io.list_names("./{folder}"))
  names.map(name => (copy name, read_file("{folder}/{name}")))
}

fn copy_folder(from: Str, to: Str) {
  for (name, text) in files_in(from) { write_file("{to}/{name}", text else panic("it's a file")) }
}

test "Friday's table leaves Saturday's folder alone, though that has taken its name"
    with scenarios {
  scenarios.run(main.main, autostart: false, () => {
    write_sample()
    friday = open("2 uncovered")
    press(friday, "Enext\r", "Wrote next.csv")
    scenarios.main_host().run_function(() => io.rename("day", "friday"))
    copy_folder("friday", "day")
    scenarios.main_host().run_function(() => io.copy_file("day/next.csv", "day/trains.csv"))
    press(open("2 uncovered"), "Enext\r", "Wrote next.csv")
    expect read_file("day/next.csv")?.contains("5201,12,TNA,8598.98,8000.00,8600.00") == true

    saturdays = files_in("day")
    friday.type_text("Enext\r{delete}eq")
    expect friday.wait_for_exit(1s) == 0
    expect files_in("day") == saturdays
    expect read_file("friday/links.csv")?.contains("95102") == false
    expect read_file("friday/workings.csv") is not none
    expect read_file("friday/stabling.csv") is not none
  })
}

// How another folder comes to have the name that the day was opened by.
type Usurper = after_rename | by_link | after_removal

test "whichever way another folder takes the day's name, nothing is written in it" with scenarios {
  usurper = each(Usurper.all)
  scenarios.run(main.main, autostart: false, () => {
    host = scenarios.main_host()
    write_run_day()
    write_file("day/links.csv", links_with_notes)  // The first save will keep a copy of this.
    copy_folder("day", "other")
    write_file("other/links.csv", "train,tr")
    others = files_in("other")
    if usurper is :by_link {
      host.run_function(() => {
        io.rename("day", "opened")
        file_details.make_symlink("opened", "day")
      })
    }

    app = open("0 uncovered")
    host.run_function(() => {
      if usurper is :after_rename { io.rename("day", "opened") } else { io.remove_tree("day") }
      if usurper is :by_link {
        file_details.make_symlink("other", "day")
      } else {
        io.rename("other", "day")
      }
    })

    is_gone = usurper is :after_removal
    press(app, delete, if is_gone { "NOT SAVED" } else { "is kept as" })
    press(app, "e", if is_gone { "The export failed" } else { "Wrote workings.csv and" })
    press(app, "Esat\r", if is_gone { "sat.csv wasn't written" } else { "Wrote sat.csv" })
    app.type_text("q")
    expect app.wait_for_exit(1s) == Int(is_gone)
    expect files_in(if usurper is :by_link { "other" } else { "day" }) == others
    if is_gone {
      expect app.stdout().contains("train,trip")
    } else {
      expect read_file("opened/links.csv") == "train,trip\n"
      expect read_file("opened/links-replaced-1.csv") == links_with_notes
      expect ["workings", "stabling", "sat"].all(name => read_file("opened/{name}.csv") is not none)
    }
  })
}
