// The day's folder. This is the only module that touches files.
import io
import ./export
import ./links_file
import ./plan { Plan }
import ./timetable_files { Files }

pub data InUse {}

pub InUse is Shown {
  fn text(self) -> Text { "another copy of this program has that folder open" }
}

// Two copies would each save over the other's work, so only one may have the folder.
pub fn lock(folder: Path) -> io.Lock {
  io.lock("{folder}/", 0s) catch io.Error { reason: :busy, .. } { fail InUse {} }
}

pub fn load(folder: Path) -> Plan {
  day = timetable_files.parse(Files {
    stations: io.read_text("{folder}/stations.csv"),
    trains: io.read_text("{folder}/trains.csv"),
    trips: io.read_text("{folder}/trips.csv"),
    tomorrow: io.read_text("{folder}/tomorrow.csv"),
  })

  links = io.read_text("{folder}/{links_file.name}") catch io.Error { reason: :missing, .. } {
    return Plan.new(day)
  }

  links_file.parse(day, links)
}

pub fn save(folder: Path, plan: Plan) {
  io.save("{folder}/{links_file.name}", links_file.text(plan))
}

pub fn save_exports(folder: Path, plan: Plan) {
  io.save("{folder}/workings.csv", export.workings(plan))
  io.save("{folder}/stabling.csv", export.stabling(plan))
}
