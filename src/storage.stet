// The day's folder. This is the only module that touches files.
import io
import ./export
import ./links_file
import ./plan { Plan }
import ./sheet
import ./timetable_files { Files }

pub data InUse {}

pub InUse is Shown {
  fn text(self) -> Text { "another copy of this program has that folder open" }
}

// Two copies would each save over the other's work, so only one may have the folder.
pub fn lock(folder: Path) -> io.Lock {
  io.lock("{folder}/", 0s) catch io.Error { reason: :busy, .. } { fail InUse {} }
}

pub fn load(folder: Path) -> Plan {
  day = timetable_files.parse(Files {
    stations: read_sheet(folder, "stations.csv"),
    trains: read_sheet(folder, "trains.csv"),
    trips: read_sheet(folder, "trips.csv"),
    tomorrow: read_sheet(folder, "tomorrow.csv"),
  })

  links = read_sheet(folder, links_file.name) catch io.Error { reason: :missing, .. } {
    return Plan.new(day)
  }

  links_file.parse(day, links)
}

fn read_sheet(folder: Path, name: Str) -> Text { sheet.decode(name, io.read("{folder}/{name}")) }

// Saves plans in links.csv, and loses nothing that someone else has put there.
pub type Saver {
  own_text: Text,                        // the plan that was last loaded or saved, as we write it
  pub readonly last_copy: Text? = none,  // the name under which another text was last kept
}

pub fn Saver.new(loaded: Plan) -> Saver { Saver { own_text: links_file.text(loaded) } }

pub fn Saver.save(edit self, folder: Path, plan: Plan) {
  path: Path = "{folder}/{links_file.name}"
  text = links_file.text(plan)

  // A save that failed late may have left the new text there already.
  if read_if_there(path) is some(found) and found != @own_text.bytes and found != text.bytes {
    @last_copy = keep_copy(folder, found)
  }

  io.save(path, text)
  @own_text = text
}

// Returns the copy's name. Keeping the same contents again, as a retry does, makes no second copy.
fn keep_copy(folder: Path, contents: [u8]) -> Text {
  var number = 1
  loop {
    name = "links-replaced-{number}.csv"
    if read_if_there("{folder}/{name}") is some(other) and other != contents {
      number += 1
    } else {
      io.save("{folder}/{name}", contents)
      return name
    }
  }
}

fn read_if_there(path: Path) -> List<u8>? {
  io.read(path) catch io.Error { reason: :missing, .. } { return none }
}

pub fn save_exports(folder: Path, plan: Plan) {
  io.save("{folder}/workings.csv", export.workings(plan))
  io.save("{folder}/stabling.csv", export.stabling(plan))
}
