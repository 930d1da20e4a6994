// Runs the whole program on a simulated machine, on the folder "day". Use these helpers inside
// `scenarios.run`.
import file_details
import io
import extra/tui
import server/scenarios { HostProcess, becomes_true, start_command, write_file }
import ./loading
import ./run_day
import ./small_day
import ./timetable { Distance }
import ./timetable_files { Files }

pub fn write_small_day() {
  for (name, text) in small_day.named_files() { write_file("day/{name}", text) }
}

pub const sample = embed "../sample/"

pub fn write_sample() {
  for (name, contents) in sample { write_file("day/{name}", contents) }
}

// R1 has worked 101, and is due at TNA.
pub fn write_run_day() { write_with_101_worked(run_day.files([7990])) }

pub fn write_with_101_worked(files: Files) {
  write_file("day/stations.csv", files.stations)
  write_file("day/trains.csv", files.trains)
  write_file("day/trips.csv", files.trips)
  write_file("day/tomorrow.csv", files.tomorrow)
  if files.routes is some(routes) { write_file("day/routes.csv", routes) }
  write_file("day/links.csv", "train,trip\nR1,101\n")
}

pub fn make_link(name: Str, target: Str) {
  file_details.make_symlink_below(io.Folder.open_to_edit("day"), name, target)
}

// Starts the program, and waits for the screen to show the text.
pub fn open(expected: Str) -> HostProcess {
  app = start_command("day", has_terminal: true)
  press(app, "", expected)
  app
}

pub fn open_day_with_spare(km: Distance = 7990) -> HostProcess {
  write_with_101_worked(run_day.files_with_spare([km, 100]))
  open("0 uncovered")
}

pub fn screen(app: HostProcess) -> Text {
  var pane = tui.Pane.new(80, 24, 0)
  _ = pane.push(app.terminal_output().bytes)
  pane.frame(0).text()
}

// Types the keys, and waits for the screen to show the text.
pub fn press(app: HostProcess, keys: Str, expected: Str) {
  app.type_text(keys)
  expect becomes_true(1s, () => screen(app).contains(expected))
}

pub type Stop = q | ctrl_c | sigterm

pub fn stop_by(app: HostProcess, stop: Stop) -> Int {
  match stop {
    :q => app.type_text("q")
    :ctrl_c => app.type_text("\x03")
    :sigterm => app.signal(:term)
  }

  app.wait_for_exit(1s) else panic("the program has stopped")
}

// The names in the folder, apart from the timetable's and links.csv.
pub fn new_names() -> List<Text> {
  scenarios.main_host()
    .run_function(() => io.list_names("day"))
    .filter(name => not loading.input_names.has(name))
}

// How many of the machine's files have exactly this text.
pub fn copies_of(text: Str) -> Size {
  var copies: Size = 0
  scenarios.main_host().edit_disk(disk => {
    copies = disk.files.count((_, contents) => contents == text.bytes)
  })

  copies
}

// Texts that several tests write or expect.
pub const links_with_notes = "train,trip,note\nR1,101,late\n"
pub const links_with_run = "train,trip,from,departs,to\nR1,101,,,\nR1,,TNA,22:05,CLA\n"
pub const wrote_sat = "Wrote sat.csv, with 0 uncovered trips and 0 faults."

// Tomorrow's trains on the day with a spare, given R1's line.
pub fn trains_with(first_line: Str) -> Text {
  "train,cars,starts_at,km,due_km,limit_km\n{first_line}\nR2,12,KYN,100.00,8000.00,8600.00\n"
}
