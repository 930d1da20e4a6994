// Reads the timetable and the saved plan from the day's folder.
import ./day_folder { DayFolder }
import ./links_file
import ./plan { Plan }
import ./sheet
import ./timetable_files { File, Files }

// Every file that the day is read from.
pub const input_names: List<Text> = File.all.map(file => copy file.file_name) + [links_file.name]

pub fn read_timetable(folder: DayFolder) -> Files {
  Files {
    stations: read_sheet(folder, File.stations.file_name),
    trains: read_sheet(folder, File.trains.file_name),
    trips: read_sheet(folder, File.trips.file_name),
    tomorrow: read_sheet(folder, File.tomorrow.file_name),
    routes: read_optional_sheet(folder, File.routes.file_name),
  }
}

// The first of the timetable's files that's no longer as it was read, or can't be read now.
pub fn first_changed(folder: DayFolder, loaded: Files) -> File? {
  for file in File.all {
    found = read_optional_sheet(folder, file.file_name) catch _ { return file }
    if found != loaded.text_of(file) { return file }
  }

  none
}

pub fn read_plan(folder: DayFolder, files: Files) -> Plan {
  day = timetable_files.parse(files)
  links = read_optional_sheet(folder, links_file.name) else return Plan.new(day)
  links_file.parse(day, links)
}

fn read_sheet(folder: DayFolder, name: Str) -> Text { sheet.decode(name, folder.read(name)) }

fn read_optional_sheet(folder: DayFolder, name: Str) -> Text? {
  sheet.decode(name, try folder.read_if_there(name))
}
