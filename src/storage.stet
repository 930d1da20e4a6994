// What's loaded from the day's folder, and what's saved and exported there.
import system
import ./day_folder { DayFolder }
import ./export
import ./links_file
import ./plan { Plan }
import ./sheet
import ./timetable_files { File, Files }

// Every file that the day is read from.
pub const input_names: List<Text> = File.all.map(file => copy file.file_name) + [links_file.name]

pub fn read_timetable(folder: DayFolder) -> Files {
  Files {
    stations: read_sheet(folder, File.stations.file_name),
    trains: read_sheet(folder, File.trains.file_name),
    trips: read_sheet(folder, File.trips.file_name),
    tomorrow: read_sheet(folder, File.tomorrow.file_name),
    routes: read_optional_sheet(folder, File.routes.file_name),
  }
}

// The first of the timetable's files that's no longer as it was read, or can't be read now.
pub fn first_changed(folder: DayFolder, loaded: Files) -> File? {
  for file in File.all {
    found = read_optional_sheet(folder, file.file_name) catch _ { return file }
    if found != loaded.text_of(file) { return file }
  }

  none
}

pub fn load(folder: DayFolder, files: Files) -> Plan {
  day = timetable_files.parse(files)
  links = read_optional_sheet(folder, links_file.name) else return Plan.new(day)
  links_file.parse(day, links)
}

fn read_sheet(folder: DayFolder, name: Str) -> Text { sheet.decode(name, folder.read(name)) }

fn read_optional_sheet(folder: DayFolder, name: Str) -> Text? {
  sheet.decode(name, try folder.read_if_there(name))
}

// Saves plans in links.csv, and loses nothing that someone else has put there.
pub type Saver {
  own_text: Text,                        // the plan that was last loaded or saved, as we write it
  pub readonly last_copy: Text? = none,  // the name under which another text was last kept
}

pub fn Saver.new(loaded: Plan) -> Saver { Saver { own_text: links_file.text(loaded) } }

// Whether links.csv can be read, and is still what was last saved.
pub fn Saver.is_in_place(self, folder: DayFolder) -> Bool {
  found = folder.read(links_file.name) catch _ { return false }
  found == @own_text.bytes
}

pub fn Saver.save(edit self, folder: DayFolder, plan: Plan) {
  text = links_file.text(plan)

  // A save that failed late may have left the new text there already.
  if folder.read_if_there(links_file.name) is some(found)
      and found != @own_text.bytes
      and found != text.bytes {
    @last_copy = keep_copy(folder, found)
  }

  folder.save(links_file.name, text)
  @own_text = text
}

const copy_prefix = "links-replaced-"

// Returns the copy's name. Keeping the same contents again, as a retry does, makes no second copy.
fn keep_copy(folder: DayFolder, contents: [u8]) -> Text {
  var number = 1
  loop {
    name = "{copy_prefix}{number}.csv"
    if folder.read_if_there(name) is some(other) and other != contents {
      number += 1
    } else {
      folder.save(name, contents)
      return name
    }
  }
}

fn is_name_of_copy(name: Str) -> Bool {
  number = name.strip_prefix(copy_prefix)?.strip_suffix(".csv") else return false
  number.parse_digits(10) is not none
}

const workings_name = "workings.csv"
const stabling_name = "stabling.csv"

// A symbolic link through which an export could change another file.
pub type UnsafeLink =
  | is_export(name: Text)
  | leads_to_export(name: Text, target: Text)
  | cannot_follow(name: Text, reason: system.FsError)

pub UnsafeLink is Shown {
  fn text(self) -> Text {
    match self {
      :is_export(name) => "{name} is a symbolic link."
      :leads_to_export(name, target) => "{name} is a symbolic link to {target}."
      :cannot_follow(name, reason) => "can't tell where {name} leads: {reason}"
    }
  }
}

// workings.csv was written, and this is why stabling.csv wasn't.
pub data HalfExported { reason: system.FsError }

pub fn save_exports(folder: DayFolder, plan: Plan) {
  refuse_unsafe_links(folder, [workings_name, stabling_name])
  folder.save(workings_name, export.workings(plan))
  folder.save(stabling_name, export.stabling(plan)) catch e {
    fail HalfExported { reason: e.reason }
  }
}

// A file that an export may not replace, though the user has named it.
pub type Protected = input | kept_copy

pub Protected is Shown {
  fn text(self) -> Text {
    match self {
      :input => "the day is read from that file. Choose another name."
      :kept_copy => "it may be the only copy of an earlier {links_file.name}. Choose another name."
    }
  }
}

pub fn save_tomorrows_trains(folder: DayFolder, name: Str, plan: Plan) {
  refuse_protected(folder, name)
  refuse_unsafe_links(folder, [name])
  folder.save(name, export.tomorrows_trains(plan))
}

fn refuse_protected(folder: DayFolder, name: Str) {
  lower_name = name.lower_ascii()  // Some disks ignore the case of a name.
  if input_names.has(lower_name) { fail Protected.input }
  if is_name_of_copy(lower_name) and folder.has(name) { fail Protected.kept_copy }
}

fn refuse_unsafe_links(folder: DayFolder, exports: [Str]) {
  for name in exports {
    if folder.is_link(name) { fail UnsafeLink.is_export(name) }
  }

  for name in input_names {
    target = folder.final_name(name) catch e { fail UnsafeLink.cannot_follow(name, e.reason) }

    // Some disks ignore the case of a name.
    if exports.any(exported => exported.equals_no_case_ascii(target)) {
      fail UnsafeLink.leads_to_export(name, target)
    }
  }
}
