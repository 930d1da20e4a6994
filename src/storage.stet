// Writes the exports in the day's folder.
import system
import ./day_folder { DayFolder }
import ./export_files
import ./export_guards
import ./loading
import ./plan { Plan }
import ./saving

const workings_name = "workings.csv"
const stabling_name = "stabling.csv"

// workings.csv was written, and this is why stabling.csv wasn't.
pub data HalfExported { reason: system.FsError }

pub fn save_exports(folder: DayFolder, plan: Plan) {
  export_guards.refuse_unsafe_links(folder, [workings_name, stabling_name])
  folder.save(workings_name, export_files.workings(plan))
  folder.save(stabling_name, export_files.stabling(plan)) catch e {
    fail HalfExported { reason: e.reason }
  }
}

pub fn save_tomorrows_trains(folder: DayFolder, name: Str, plan: Plan) {
  export_guards.refuse_protected(folder, name)
  export_guards.refuse_unsafe_links(folder, [name])
  folder.save(name, export_files.tomorrows_trains(plan))
}
