// When the program ends after a change, the plan is in links.csv, or is printed with the reason.
import io
import server/scenarios { read_file, set_disk_fault, write_file }
import ./desk { delete, right }
import ./machine {
  Stop, copies_of, links_with_notes, links_with_run, new_names, open_day_with_spare, press, screen,
  stop_by,
}
import ./main

test "work that can't be saved is printed at the end" with main {
  run_as_written()
  Fs.free_bytes = 0
  Stdin.after(1s, "101\r")
  Stdin.after(2s, "q")
  expect main.main() == 1 and Stdout.out.contains("train,trip\nR1,101\n")
}

test "a copy of links.csv takes a free name, which is repeated at the end" with main {
  run_as_written()
  Fs.files["day/links.csv"] = copy "train,trip,note\n".bytes
  Fs.files["day/links-replaced-1.csv"] = copy "older".bytes
  Stdin.after(1s, "101\r")
  Stdin.after(2s, "q")
  expect main.main() == 0
  expect Log.lines
    == ["links: The links.csv that was there before is kept as links-replaced-2.csv."]
  expect Fs.files["day/links-replaced-1.csv"] == "older"
  expect Fs.files["day/links-replaced-2.csv"] == "train,trip,note\n"
}

const saved_again = "links.csv was saved again"

test "quitting saves a run again, if the earlier links.csv was put back" with scenarios {
  scenarios.run(main.main, autostart: false, () => {
    (app, earlier) = (open_day_with_spare(), "train,trip\nR1,101\n")
    press(app, "{right}r\r", "R1 runs empty")
    write_file("day/links.csv", earlier)
    app.type_text("q")
    expect app.wait_for_exit(1s) == 0
    expect read_file("day/links.csv") == links_with_run
    expect read_file("day/links-replaced-1.csv") == earlier
    expect screen(app).contains(saved_again) and screen(app).contains("links-replaced-1.csv")
  })
}

type Work = nothing | removal | removal_undone
type Meddling = left_alone | rewritten | replaced | deleted | made_a_folder

fn meddle_with_links(meddling: Meddling) {
  scenarios.main_host().run_function(() => match meddling {
    :left_alone => {}
    :rewritten => io.save("day/links.csv", io.read("day/links.csv"))
    :replaced => io.save("day/links.csv", links_with_notes)
    :deleted => io.remove("day/links.csv")
    :made_a_folder => {
      io.remove("day/links.csv")
      io.make_folders("day/links.csv")
    }
  })
}

fn disk_changes() -> Int {
  var changes = 0
  scenarios.main_host().edit_disk(disk => { changes = disk.changes_tried })
  changes
}

test "however it ends, a changed plan is in links.csv or is printed with the reason"
    with scenarios {
  (work, meddling) = (each(Work.all), each(Meddling.all))
  (stop, is_disk_full) = (each(Stop.all), each(false, true))
  scenarios.run(main.main, autostart: false, () => {
    app = open_day_with_spare()
    if work is not :nothing { press(app, delete, "1 uncovered") }
    if work is :removal_undone { press(app, "z", "0 uncovered") }
    shown = if work is :removal { "train,trip\n" } else { "train,trip\nR1,101\n" }
    meddle_with_links(meddling)
    if is_disk_full { set_disk_fault(:full, optional: true) }  // Some endings write nothing.

    changes_before = disk_changes()
    exit_code = stop_by(app, stop)
    printed = app.terminal_output().replace("\r", "")
    if work is :nothing or meddling is :left_alone | :rewritten {
      expect disk_changes() == changes_before and not printed.contains("links")
    } else if is_disk_full or meddling is :made_a_folder {
      expect printed.contains("{shown}links: can't save links.csv, so it's printed above: ")
      expect not printed.contains(saved_again) and exit_code != 0
    } else {
      expect read_file("day/links.csv") == shown and printed.contains(saved_again)
      expect printed.contains("links-replaced-1.csv") == (meddling is :replaced)
      expect new_names().size == Int(meddling is :replaced)
      expect (exit_code == 0) == (stop is :q)
    }

    if meddling is :replaced { expect copies_of(links_with_notes) == 1 }
  })
}
