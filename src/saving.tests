// Each change reaches links.csv, and nothing that others put there is lost. The last save, as the
// program ends, is in quitting.tests.
import server/scenarios { becomes_true, power_loss, read_file, set_disk_fault, write_file }
import ./desk as desks { Desk, all_covered, delete, down, right, up }
import ./export_files
import ./machine {
  copies_of, links_with_notes, links_with_run, open, press, screen, write_run_day, write_small_day,
}
import ./main

test "a change that has been shown survives a power cut" with scenarios {
  scenarios.run(main.main, autostart: false, () => {
    write_small_day()
    app = open("6 uncovered")
    press(app, "101\r102\r202\r", "3 uncovered")
    press(app, "z", "4 uncovered")
    power_loss()
    scenarios.main_host().start()
    expect read_file("day/links.csv") == "train,trip\nR1,101\nR1,102\n"
    _ = open("4 uncovered")
  })
}

test "a run is saved and exported, is there after a restart, and goes without a trace"
    with scenarios {
  scenarios.run(main.main, autostart: false, () => {
    write_run_day()
    press(open("1 night problem"), "{right}r\re", "with 0 uncovered trips and 0 faults.")
    power_loss()
    scenarios.main_host().start()
    expect read_file("day/links.csv") == links_with_run
    expect read_file("day/workings.csv")?.lines().last()
      == "R1,,TNA,22:05,CLA,22:30,18.00,empty,8058.00,"
    expect read_file("day/stabling.csv")?.lines().last() == "R1,12,CLA,8058.00,yes,booked,,ok"

    app = open("→CLA")
    press(app, "{right}{delete}", "The run to CLA is deleted.")
    expect screen(app).contains("0 uncovered")
    expect read_file("day/links.csv") == "train,trip\nR1,101\n"
    press(app, "z", "→CLA")
    expect read_file("day/links.csv") == links_with_run
    expect read_file("day/links-replaced-1.csv") is none
  })
}

test "a failed save is shown until a later one works" with scenarios {
  scenarios.run(main.main, autostart: false, () => {
    write_small_day()
    app = open("6 uncovered")
    set_disk_fault(:full)
    press(app, "101\r", "5 uncovered")
    expect screen(app).contains("NOT SAVED")
    press(app, "e", "The export failed")
    set_disk_fault(:ok)
    expect becomes_true(3s, () => not screen(app).contains("NOT SAVED"))
    expect read_file("day/links.csv") == "train,trip\nR1,101\n"
  })
}

test "links that were put back while the program runs aren't lost" with scenarios {
  scenarios.run(main.main, autostart: false, () => {
    write_small_day()
    app = open("6 uncovered")
    restored = "train,trip\nR2,201\nR2,202\n"
    write_file("day/links.csv", restored)
    press(app, "101\r", "5 uncovered")
    expect read_file("day/links.csv") == "train,trip\nR1,101\n"
    expect copies_of(restored) == 1
  })
}

test "a column of notes in links.csv isn't lost" with scenarios {
  scenarios.run(main.main, autostart: false, () => {
    write_small_day()
    with_notes = "train,trip,note\nR2,201,Ladies' special\n"
    write_file("day/links.csv", with_notes)
    press(open("5 uncovered"), "101\r", "4 uncovered")
    expect copies_of(with_notes) == 1
  })
}

table Step   | keys: Text {
  move_up    | up
  move_down  | down
  move_right | right
  remove     | delete
  take_101   | "101\ry"
  take_202   | "202\ry"
  exchange   | "X\r"
  undo       | "z"
  redo       | "Z"
}

type Steps = List<(Step, Bool)> where it.size <= 10

test "after any change, the file has the plan or the screen says that it hasn't" (steps: Steps)
    with scenarios {
  scenarios.run(main.main, autostart: false, () => {
    // The desk gets the same keys, to say which plan is on the screen.
    var desk = Desk.new(all_covered)
    write_small_day()
    write_file("day/links.csv", links_file.text(desk.screen.app.review.plan))
    app = open("0 uncovered")
    for (step, is_disk_full) in steps {
      set_disk_fault(if is_disk_full { :full } else { :ok })
      _ = desk.press(step.keys)
      app.type_text(step.keys)
      scenarios.wait(100ms)
      expect screen(app).contains(" {desk.screen.app.review.uncovered.size} uncovered")
      expect screen(app).contains("NOT SAVED")
        or read_file("day/links.csv") == links_file.text(desk.screen.app.review.plan)
    }

    set_disk_fault(:ok)
    expect becomes_true(3s, () => not screen(app).contains("NOT SAVED"))
    press(app, "e", "Wrote workings.csv")
    power_loss()
    scenarios.main_host().start()
    shown = desk.screen.app.review.plan
    expect read_file("day/links.csv") == links_file.text(shown)
    expect read_file("day/workings.csv") == export_files.workings(shown)
    expect read_file("day/stabling.csv") == export_files.stabling(shown)
  })
}

table Edit | contents: Text {
  relinked | "train,trip\nR2,201\n"
  noted    | links_with_notes
  garbled  | "train,tr"
}

type StepsWithEdits = List<(Edit?, Step, Bool)> where it.size <= 8

test "what others write in links.csv stays in the folder, and the screen says if it has moved" (
  steps: StepsWithEdits,
) with scenarios {
  scenarios.run(main.main, autostart: false, () => {
    var desk = Desk.new(all_covered), written = List<Text>()
    write_small_day()
    write_file("day/links.csv", links_file.text(desk.screen.app.review.plan))
    app = open("0 uncovered")
    for (change, step, is_disk_full) in steps {
      // Each edit is a different text, and none is made over another, which would lose it.
      if change is some(made) and read_file("day/links.csv") != written.last() {
        set_disk_fault(:ok)
        written.push(made.contents + "\n".repeat(written.size + 1))
        write_file("day/links.csv", written[written.size - 1])
      }

      set_disk_fault(if is_disk_full { :full } else { :ok })
      _ = desk.press(step.keys)
      app.type_text(step.keys)
      scenarios.wait(100ms)
    }

    set_disk_fault(:ok)
    expect becomes_true(3s, () => not screen(app).contains("NOT SAVED"))
    is_last_in_place = read_file("day/links.csv") == written.last()
    expect is_last_in_place
      or read_file("day/links.csv") == links_file.text(desk.screen.app.review.plan)
    expect written.all(text => copies_of(text) == 1)
    expect screen(app).contains("is kept as") == (written.size > Int(is_last_in_place))
  })
}
