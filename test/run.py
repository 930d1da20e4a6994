#!/usr/bin/env python3
"""Types into the built program, $PROGRAM, on a pseudo-terminal, and checks the files it writes."""
import csv
import fcntl
import os
import pathlib
import pty
import select
import shutil
import struct
import subprocess
import termios

DOWN, RIGHT, END, DELETE = "\x1b[B", "\x1b[C", "\x1b[F", "\x1b[3~"
SAMPLE = pathlib.Path(__file__).resolve().parent.parent / "sample"


def run(folder, keys, once_open=lambda: None, exit_code=0):
    keyboard, terminal = pty.openpty()
    fcntl.ioctl(terminal, termios.TIOCSWINSZ, struct.pack("4H", 24, 80, 0, 0))
    program = subprocess.Popen([os.environ["PROGRAM"], folder], stdin=terminal, stdout=terminal)
    os.close(terminal)

    def read():
        assert select.select([keyboard], [], [], 60)[0], "the program is stuck"
        try:
            return os.read(keyboard, 65536)
        except OSError:
            return b""  # On Linux, this is how a read says that the program has closed the terminal.

    try:
        screen = b""
        while b"Workings" not in screen:
            output = read()
            assert output, "the program ended before it drew anything"
            screen += output
        once_open()
        os.write(keyboard, (keys + "q").encode())
        while read():
            pass
        assert program.wait() == exit_code
    finally:
        program.kill()


def rows(path):
    with open(path, newline="") as file:
        return list(csv.DictReader(file))


def contents(folder):
    return {path.name: path.exists() and path.read_bytes() for path in folder.iterdir()}


def check_sample():
    """Follows the walk through the sample in README.md."""
    shutil.copytree(SAMPLE, "day")
    run("day", "e")
    assert [row["status"] for row in rows("day/workings.csv")].count("uncovered") == 2
    assert rows("day/stabling.csv")[0]["inspection"] == "missed"

    run("day", DOWN + "97074\r97087\r")
    run("day", "X\re")
    workings = rows("day/workings.csv")
    assert len(workings) == 153 and all(row["status"] == "covered" for row in workings)
    stabling = rows("day/stabling.csv")
    assert all(row["status"] == "ok" for row in stabling)
    assert stabling[0]["inspection"] == "booked"


def check_sample_run():
    """Follows README.md's other way to mend 5201's night, with two empty runs."""
    shutil.copytree(SAMPLE, "empty")
    run("empty", DOWN + "97074\r97087\r")
    run("empty", END + "r\rR\re")
    runs = [row for row in rows("empty/workings.csv") if row["status"] != "covered"]
    assert [(row["from"], row["to"], row["status"]) for row in runs] == [
        ("TNA", "CLA", "empty"),
        ("CLA", "TNA", "empty"),
    ], runs
    assert all(row["status"] == "ok" for row in rows("empty/stabling.csv"))


def check_links():
    """On a real disk, an export that meets a link writes nothing."""
    for at, (link, target) in enumerate([
        ("workings.csv", "trips.csv"),
        ("stabling.csv", "links.csv"),
        ("stabling.csv", "../outside.csv"),
        ("links.csv", "workings.csv"),
        ("routes.csv", "stabling.csv"),
    ]):
        folder = pathlib.Path(shutil.copytree(SAMPLE, f"linked-{at}"))
        (folder / link).unlink(missing_ok=True)
        (folder / link).symlink_to(target)

        before = contents(folder)
        run(folder, "e")
        assert contents(folder) == before, (link, target)


def check_protected_names():
    """On a real disk, E changes none of the day's files, by name or through a link."""
    folder = pathlib.Path(shutil.copytree(SAMPLE, "protected"))
    (folder / "links-replaced-1.csv").write_text("someone's work")
    (folder / "trips.csv").rename(folder / "weekday.csv")
    (folder / "trips.csv").symlink_to("weekday.csv")
    (folder / "soft.csv").symlink_to("trains.csv")
    os.link(folder / "trains.csv", folder / "hard.csv")

    before = contents(folder)
    run(folder, "".join(f"E{name}\r" for name in before))
    after = contents(folder)
    assert after.pop("hard.csv") != before.pop("hard.csv") and after == before


def check_taken_name():
    """On a real disk, nothing is written in a folder that takes the name of the one that's open."""
    today, friday, saturday = map(pathlib.Path, ["today", "old-day", "new-day"])

    def rename():
        today.rename(friday)
        saturday.rename(today)

    def repoint():
        today.unlink()
        today.symlink_to(saturday)

    def remove():
        shutil.rmtree(today)
        saturday.rename(today)

    for take_name in [rename, repoint, remove]:
        shutil.copytree(SAMPLE, saturday)
        if take_name is repoint:
            today.symlink_to(friday)
        shutil.copytree(SAMPLE, today.resolve())

        run(today, "Enext\r" + DELETE + "e", take_name, exit_code=int(take_name is remove))
        assert contents(today) == contents(SAMPLE), take_name
        if take_name is not remove:
            assert set(contents(friday)) - set(contents(SAMPLE)) == {"next.csv", "workings.csv", "stabling.csv"}
            assert "95102" not in (friday / "links.csv").read_text()
            shutil.rmtree(friday)
        shutil.rmtree(today.resolve())
        today.unlink(missing_ok=True)


def write_large_day(folder, trains):
    """Each train shuttles 14 times between one busy terminus and one of 20 outer stations."""

    def write(name, header, lines):
        pathlib.Path(folder, name).write_text("\n".join([header, *lines, ""]))

    def clock(minutes):
        return f"{minutes // 60:02}:{minutes % 60:02}"

    trips, links = [], []
    for train in range(trains):
        for leg in range(14):
            ends = (f"S{train % 20}", "CSMT") if leg % 2 == 0 else ("CSMT", f"S{train % 20}")
            departs = 240 + train % 150 + leg * 75
            number = 100000 + train * 14 + leg
            trips.append(f"{number},{ends[0]},{clock(departs)},{ends[1]},{clock(departs + 55)},33,12,15")
            links.append(f"R{train},{number}")

    os.mkdir(folder)
    header = "trip,from,departs,to,arrives,km,min_cars,max_cars"
    write("trips.csv", header, trips)
    write("tomorrow.csv", header, trips[::14])
    write("links.csv", "train,trip", links)
    write(
        "stations.csv",
        "station,turnaround,sidings,inspections,inspection_minutes",
        ["CSMT,4,5x12,0,0"] + [f"S{at},5,{trains // 20}x15,{at % 2},120" for at in range(20)],
    )
    stations = ["CSMT"] + [f"S{at}" for at in range(20)]
    write("routes.csv", "from,to,minutes,km", [f"{a},{b},30,20" for a in stations for b in stations if a != b])
    write(
        "trains.csv",
        "train,cars,starts_at,km,due_km,limit_km",
        [f"R{at},12,S{at % 20},{at * 37 % 8000},8000,8600" for at in range(trains)],
    )


def check_large_day():
    """This is more than Mumbai's Central and Western lines together."""
    write_large_day("large", 300)
    before = {row["trip"]: row["train"] for row in rows("large/links.csv")}
    run("large", "X\r" + DOWN + RIGHT + "x\r" + DOWN + END + DELETE + "\t\t\t" + "e")

    workings = rows("large/workings.csv")
    assert sorted(row["trip"] for row in workings) == sorted(before)
    assert [row["status"] for row in workings if row["status"] != "covered"] == ["uncovered"]
    after = {row["trip"]: row["train"] for row in workings if row["train"]}
    assert after == {row["trip"]: row["train"] for row in rows("large/links.csv")}
    assert any(after[trip] != before[trip] for trip in after)


def check_large_fleet_run():
    """R weighs 6,000 runs, and the best gets a due train to a station that can inspect it."""
    write_large_day("fleet", 300)
    stations = pathlib.Path("fleet/stations.csv")
    stations.write_text(stations.read_text().replace("CSMT,4,5x12,0,0", "CSMT,4,5x12,5,120"))

    # With a first departure for every train, none could be spared.
    tomorrow = pathlib.Path("fleet/tomorrow.csv")
    tomorrow.write_text("".join(tomorrow.read_text().splitlines(keepends=True)[:241]))

    def problems():
        lines = rows("fleet/stabling.csv")
        return sum(
            (line["siding"] == "no") + (line["inspection"] == "missed") + (line["status"] == "uncovered")
            for line in lines
        )

    run("fleet", "e")
    before = problems()
    run("fleet", "R23:30\re")
    assert problems() < before
    [empty] = [row for row in rows("fleet/workings.csv") if row["status"] != "covered"]
    assert empty["status"] == "empty" and empty["departs"] >= "23:30"


def check_next_day():
    """A large day's list of trains agrees with its night, and opens as the next day's."""
    write_large_day("friday", 1500)
    run("friday", "eEsat\r")
    trains = rows("friday/sat.csv")
    assert [(row["train"], row["starts_at"], row["km"]) for row in trains] == [
        (row["train"], row["station"], "0.00" if row["inspection"] == "booked" else row["km_since_inspection"])
        for row in rows("friday/stabling.csv")[:1500]
    ]
    assert any(row["km"] == "0.00" for row in trains)

    write_large_day("saturday", 1500)
    os.remove("saturday/links.csv")
    shutil.copy("friday/sat.csv", "saturday/trains.csv")
    run("saturday", "e")
    assert [(row["train"], row["starts_at"], row["km"]) for row in trains] == [
        (row["train"], row["station"], row["km_since_inspection"]) for row in rows("saturday/stabling.csv")[:1500]
    ]


if __name__ == "__main__":
    check_sample()
    check_sample_run()
    check_links()
    check_protected_names()
    check_taken_name()
    check_large_day()
    check_large_fleet_run()
    check_next_day()
