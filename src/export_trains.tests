// `E`: when it writes its file, and what it says. The names that it takes are tested in
// export_dialog.tests and export_guards.tests.
import io
import system
import server/scenarios { power_loss, read_file, set_disk_fault, write_file }
import ./desk { delete, right }
import ./machine {
  make_link, new_names, open, open_day_with_spare, press, screen, trains_with,
  write_with_101_worked, wrote_sat,
}
import ./main
import ./run_day
import ./timetable_files { Files }

test "E writes just the one file, from any page, and it survives a power cut" with scenarios {
  tabs = each("", "\t", "\t\t")
  scenarios.run(main.main, autostart: false, () => {
    press(open_day_with_spare(), "{tabs}Esat\r", wrote_sat)
    power_loss()
    scenarios.main_host().start()
    expect read_file("day/sat.csv") == trains_with("R1,12,TNA,8040.00,8000.00,8600.00")
    expect new_names() == ["sat.csv"]
  })
}

test "E replaces its file, and isn't a step for undo" with scenarios {
  scenarios.run(main.main, autostart: false, () => {
    app = open_day_with_spare()
    press(app, "Esat\r", wrote_sat)
    press(app, "{right}r\r", "R1 runs empty")
    press(app, "Esat.csv\r", wrote_sat)
    inspected = trains_with("R1,12,CLA,0.00,8000.00,8600.00")
    expect read_file("day/sat.csv") == inspected
    press(app, "z", "1 night problem")
    expect not screen(app).contains("→CLA") and not screen(app).contains("Wrote")
    expect read_file("day/sat.csv") == inspected and new_names() == ["sat.csv"]
  })
}

test "faults and uncovered trips don't stop E, which counts them" with scenarios {
  scenarios.run(main.main, autostart: false, () => {
    app = open_day_with_spare(8570.25)
    press(app, "Esat\r", "Wrote sat.csv, with 0 uncovered trips and 1 fault.")
    expect read_file("day/sat.csv") == trains_with("R1,12,TNA,8620.25,8000.00,8600.00")
    press(app, "{delete}Esat\r", "Wrote sat.csv, with 1 uncovered trip and 0 faults.")
    expect read_file("day/sat.csv") == trains_with("R1,12,KYN,8570.25,8000.00,8600.00")
  })
}

test "a train counts as inspected however late it gets there" with scenarios {
  scenarios.run(main.main, autostart: false, () => {
    app = open_day_with_spare()
    press(app, "{right}r47:00\r", "0 night problems")
    expect screen(app).contains("Tonight  CLA · 8,058 km · inspection booked")
    press(app, "Esat\r", wrote_sat)
    expect read_file("day/sat.csv") == trains_with("R1,12,CLA,0.00,8000.00,8600.00")
  })
}

test "a train counts as inspected where its row ends, even if the row has a fault" with scenarios {
  scenarios.run(main.main, autostart: false, () => {
    files = run_day.files_with_spare()
    trips = files.trips.replace("KYN,21:00,TNA", "TNA,21:00,CLA")
    write_with_101_worked(Files { ..files, trips })
    app = open("1 fault  0 night problems")
    expect screen(app).contains("Tonight  CLA · 8,040 km · inspection booked")
    press(app, "Esat\r", "Wrote sat.csv, with 0 uncovered trips and 1 fault.")
    expect read_file("day/sat.csv") == trains_with("R1,12,CLA,0.00,8000.00,8600.00")
  })
}

test "E replaces stabling.csv, until the next e" with scenarios {
  scenarios.run(main.main, autostart: false, () => {
    app = open_day_with_spare()
    press(app, "e", "Wrote workings.csv and stabling.csv")
    press(app, "Establing\r", "Wrote stabling.csv, with 0 uncovered trips and 0 faults.")
    expect read_file("day/stabling.csv") == trains_with("R1,12,TNA,8040.00,8000.00,8600.00")
    press(app, "e", "Wrote workings.csv and stabling.csv")
    expect read_file("day/stabling.csv")?.lines().get(1) == "R1,12,TNA,8040.00,yes,missed,,problem"
  })
}

test "E writes nothing for a bad name or Esc, and a name's letters neither quit nor undo"
    with scenarios {
  scenarios.run(main.main, autostart: false, () => {
    app = open_day_with_spare()
    for name in ["", ".sat", "../sat", "plan b", "a".repeat(31)] { app.type_text("E{name}\r\x1b") }
    app.type_text("Esat\x1b")
    scenarios.wait(1s)
    press(app, "{delete}Equizz\x7f\r", "Wrote quiz.csv, with 1 uncovered trip and 0 faults.")
    expect new_names() == ["quiz.csv"] and read_file("sat.csv") is none
  })
}

test "E says why its file wasn't written, and the program goes on" with scenarios {
  (name, reason) = each(
    ("sat", "it's a folder"),
    ("trains", "the day is read from that file."),
    ("sun", "sun.csv is a symbolic link."),
  )

  scenarios.run(main.main, autostart: false, () => {
    app = open_day_with_spare()
    scenarios.main_host().run_function(() => {
      io.make_folders("day/sat.csv")
      make_link("sun.csv", "trains.csv")
    })

    press(app, "E{name}\r", "{name}.csv wasn't written: {reason}")
    press(app, "z", "There's nothing to undo.")
    expect read_file("day/links.csv") == "train,trip\nR1,101\n"
    expect read_file("day/trains.csv") == run_day.files_with_spare().trains
    expect new_names() == ["sat.csv", "sun.csv"]
  })
}

test "on a full disk, E says so and keeps the last export" with scenarios {
  scenarios.run(main.main, autostart: false, () => {
    app = open_day_with_spare()
    write_file("day/sat.csv", "old")
    set_disk_fault(:full)
    press(app, "Esat\r", "sat.csv wasn't written: {system.FsError.full}")
    expect read_file("day/sat.csv") == "old" and new_names() == ["sat.csv"]
  })
}

test "the longest name doesn't push E's reason off the screen" with scenarios {
  scenarios.run(main.main, autostart: false, () => {
    (app, name) = (open_day_with_spare(), "a".repeat(30))
    scenarios.main_host().run_function(() => make_link("{name}.csv", "trains.csv"))
    press(app, "E{name}\r", "is a symbolic link.")
  })
}
