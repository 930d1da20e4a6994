import system { FakeDisk }

with Fs, Disk, FileInfo, FileControl = FakeDisk.new()

// trips.csv is a symbolic link to weekday.csv, which has the folder's name for its text.
fn make_linked_day(name: Str) {
  made = io.Folder.open_or_create("./{name}")
  made.save("weekday.csv", name)
  file_details.make_symlink_below(made, "trips.csv", "weekday.csv")
}

test "a symbolic link is read through, but not saved" {
  run_as_written()
  make_linked_day("day")
  folder = DayFolder.open("day")
  expect folder.save("trips.csv", "new") fails io.Error { reason: :denied, .. }
  expect folder.read("trips.csv") == "day" and folder.final_name("trips.csv") == "weekday.csv"
}

test "another folder's links aren't taken for this one's" {
  run_as_written()
  for name in ["day", "other"] { make_linked_day(name) }
  folder = DayFolder.open("day")
  io.rename("day", "friday")
  if each(false, true) { io.rename("other", "day") }

  expect folder.read("weekday.csv") == "day"
  expect folder.read_if_there("trips.csv") fails io.Error { reason: :changed, .. }
  expect folder.final_name("trips.csv") fails io.Error { reason: :changed, .. }
}

test "a folder that can't be written can still be opened and read" {
  run_as_written()
  make_linked_day("day")
  file_details.chmod("day", 0o555)
  expect DayFolder.open("day").read("trips.csv") == "day"
}
