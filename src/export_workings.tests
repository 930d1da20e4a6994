// `e`: which files it writes, and what it says. What's in them is tested in export_files.tests.
import file_details
import io
import server/scenarios { read_file }
import ./day_folder { DayFolder }
import ./export_files
import ./exporting
import ./loading
import ./machine { open, press, write_sample, write_small_day }
import ./main
import ./review { Review }
import ./small_day

test "e exports the workings and the stabling" with scenarios {
  scenarios.run(main.main, autostart: false, () => {
    write_small_day()
    press(open("6 uncovered"), "101\re", "with 5 uncovered trips and 0 faults.")
    expect read_file("day/workings.csv") == export_files.workings(small_day.plan("101"))
    expect read_file("day/stabling.csv") == export_files.stabling(small_day.plan("101"))
  })
}

test "an export that fails halfway says which file it wrote" with scenarios {
  scenarios.run(main.main, autostart: false, () => {
    write_sample()
    plan = scenarios.main_host().run_function(() => {
      folder = DayFolder.open("day")
      loading.read_plan(folder, loading.read_timetable(folder))
    })

    scenarios.main_host().run_function(() => io.make_folders("day/stabling.csv"))
    press(open("2 uncovered"), "e", "Wrote workings.csv, but not stabling.csv: it's a folder")
    expect read_file("day/workings.csv") == export_files.workings(plan)
  })
}

type InTheWay = nothing | old_export | read_only_file | folder
type FreeBytes = Int where 0 <= it < 1000

test "whatever stops an export, the notice says which files are new" (free_bytes: FreeBytes?)
    with main {
  run_as_written()
  for name in ["workings.csv", "stabling.csv"] {
    match each(InTheWay.all) {
      :nothing => {}
      :old_export => io.save("day/{name}", "old")
      :read_only_file => {
        io.save("day/{name}", "old")
        file_details.chmod("day/{name}", 0o444)
      }
      :folder => io.make_folders("day/{name}")
    }
  }

  if free_bytes is some(bytes) { Fs.free_bytes = bytes }
  plan = small_day.plan("101")
  old_stabling = copy Fs.files.get("day/stabling.csv")
  folder = DayFolder.open("day")
  notice = exporting.run(:workings_and_stabling, folder, Review.new(plan), small_day.files())

  has_workings = Fs.files.get("day/workings.csv") == export_files.workings(plan).bytes
  if has_workings and Fs.files.get("day/stabling.csv") == export_files.stabling(plan).bytes {
    expect notice.starts_with("Wrote workings.csv and stabling.csv")
  } else {
    start = if has_workings {
      "Wrote workings.csv, but not stabling.csv: "
    } else {
      "The export failed: "
    }

    expect notice.starts_with(start) and notice.size > start.size
    expect Fs.files.get("day/stabling.csv") == old_stabling
  }
}
