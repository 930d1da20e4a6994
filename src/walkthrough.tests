// The example in README.md, step by step.
import server/scenarios { HostProcess, read_file }
import ./desk { down, end, up }
import ./machine { open, press, screen, stop_by, write_sample }
import ./main

fn cover_the_trips() -> HostProcess {
  write_sample()
  app = open("2 uncovered  0 faults  3 night problems")
  press(app, "{down}97074\r97087\r", "0 uncovered  0 faults  1 night problem")
  app
}

test "the sample is mended by an exchange, and exported" with scenarios {
  scenarios.run(main.main, autostart: false, () => {
    app = cover_the_trips()
    press(app, "{up}X", "With 5208 at KYN   give 97058 14:58  take 97064 16:23  problems 1 → 0")
    expect screen(app).contains("Solves: 5201 is due, but can't be inspected at TNA")
    press(app, "\r", "0 night problems")
    press(app, "\t", "No problems")
    press(app, "e", "Wrote workings.csv and stabling.csv, with 0 uncovered trips and 0 faults.")
    press(app, "Esat\r", "Wrote sat.csv, with 0 uncovered trips and 0 faults.")
    expect stop_by(app, :q) == 0

    expect read_file("day/workings.csv")?.lines().get(1)
      == "5201,95102,KYN,04:40,CSMT,05:45,53.21,covered,7693.21,"
    expect read_file("day/stabling.csv")?.lines().get(1)
      == "5201,12,CLA,8119.38,yes,booked,97004,ok"
    expect read_file("day/sat.csv")?.lines().get(1) == "5201,12,CLA,0.00,8000.00,8600.00"
  })
}

test "two empty runs mend it too" with scenarios {
  scenarios.run(main.main, autostart: false, () => {
    app = cover_the_trips()
    press(app, "{up}{end}r\r", "5201 runs empty from TNA to CLA.")
    press(app, "R\r", "5203 runs empty from CLA to TNA.")
    expect screen(app).contains("0 uncovered  0 faults  0 night problems")
  })
}
