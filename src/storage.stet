// The day's folder. This is the only module that touches files.
import io
import ./links_file
import ./plan { Plan }
import ./timetable_files { Files }

pub fn load(folder: Path) -> Plan {
  day = timetable_files.parse(Files {
    stations: io.read_text("{folder}/stations.csv"),
    trains: io.read_text("{folder}/trains.csv"),
    trips: io.read_text("{folder}/trips.csv"),
    tomorrow: io.read_text("{folder}/tomorrow.csv"),
  })

  links = io.read_text("{folder}/{links_file.name}") catch io.Error { reason: :missing, .. } {
    return Plan.new(day)
  }

  links_file.parse(day, links)
}
