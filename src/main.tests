// Taking over the terminal, and giving it back.
import file_details
import ./export_files
import ./small_day

with main

test "q quits, and the terminal is put back" {
  // If the q were lost, the program would rightly keep running.
  run_as_written()
  Stdin.after(2s, "q")
  expect main() == 0 and Terminal.mode is :normal
  expect Stdout.out.contains("6 uncovered")
}

test "Ctrl-C isn't a success" {
  run_as_written()
  Stdin.after(1s, "\x03")
  expect main() == 130
}

test "the terminal is put back after SIGTERM" {
  run_as_written()  // If the signal were lost, the program would rightly keep running.
  Signals.after(1s, :term)
  _ = main()
  expect Terminal.mode is :normal and Signals.exit_signal == :term
}

test "it says so if there's no terminal" {
  Terminal.attached = false
  expect main() == 1 and Log.lines.any(line => line.contains("can't use the terminal"))
}

type InTheWay = nothing | old_export | read_only_file | folder
type FreeBytes = Int where 0 <= it < 1000

test "whatever stops an export, the notice says which files are new" (free_bytes: FreeBytes?) {
  run_as_written()
  for name in ["workings.csv", "stabling.csv"] {
    match each(InTheWay.all) {
      :nothing => {}
      :old_export => io.save("day/{name}", "old")
      :read_only_file => {
        io.save("day/{name}", "old")
        file_details.chmod("day/{name}", 0o444)
      }
      :folder => io.make_folders("day/{name}")
    }
  }

  if free_bytes is some(bytes) { Fs.free_bytes = bytes }
  plan = small_day.plan("101")
  var state = State.new(small_day.files(), plan)
  old_stabling = copy Fs.files.get("day/stabling.csv")
  state.export(DayFolder.open("day"), :workings_and_stabling)

  some(:wrapped(notice)) = state.screen.app.notice else panic("every export has a notice")
  has_workings = Fs.files.get("day/workings.csv") == export_files.workings(plan).bytes
  if has_workings and Fs.files.get("day/stabling.csv") == export_files.stabling(plan).bytes {
    expect notice.starts_with("Wrote workings.csv and stabling.csv")
  } else {
    start = if has_workings {
      "Wrote workings.csv, but not stabling.csv: "
    } else {
      "The export failed: "
    }

    expect notice.starts_with(start) and notice.size > start.size
    expect Fs.files.get("day/stabling.csv") == old_stabling
  }
}
