// Carries out the exports of `e` and `E`, and words what became of them.
import io
import system
import ./day_folder { DayFolder }
import ./export_files
import ./export_guards
import ./loading
import ./plan { Plan }
import ./review { Review }
import ./timetable_files { Files }

const workings_name = "workings.csv"
const stabling_name = "stabling.csv"

pub type Export = workings_and_stabling | tomorrows_trains(file_name: Text)

type Outcome { notice: Text, wrote_a_file: Bool }

// Returns the notice to show, whether or not the export worked.
pub fn run(export: Export, folder: DayFolder, review: Review, loaded: Files) -> Text {
  outcome = match export {
    :workings_and_stabling => try_workings_and_stabling(folder, review)
    :tomorrows_trains(name) => try_tomorrows_trains(folder, name, review)
  }

  // What was written comes from the timetable as it was loaded, which may be out of date.
  if outcome.wrote_a_file and loading.first_changed(folder, loaded) is some(file) {
    return "{outcome.notice}\n{file.file_name} has changed. Restart to use it."
  }

  outcome.notice
}

fn try_workings_and_stabling(folder: DayFolder, review: Review) -> Outcome {
  save_workings_and_stabling(folder, review.plan) catch e {
    return match e {
      HalfExported(half) => Outcome {
        notice: "Wrote {workings_name}, but not {stabling_name}: {half.reason}",
        wrote_a_file: true,
      }
      else => Outcome { notice: "The export failed: {e}", wrote_a_file: false }
    }
  }

  success("{workings_name} and {stabling_name}", review)
}

fn try_tomorrows_trains(folder: DayFolder, name: Str, review: Review) -> Outcome {
  save_tomorrows_trains(folder, name, review.plan) catch e {
    reason = if e is io.Error(error) { "{error.reason}" } else { "{e}" }
    return Outcome { notice: "{name} wasn't written: {reason}", wrote_a_file: false }
  }

  success(name, review)
}

fn success(names: Str, review: Review) -> Outcome {
  uncovered = review.uncovered.size.with_noun("uncovered trip", "uncovered trips")
  faults = review.faulty_cells().size.with_noun("fault", "faults")
  Outcome { notice: "Wrote {names}, with {uncovered} and {faults}.", wrote_a_file: true }
}

// workings.csv was written, and this is why stabling.csv wasn't.
pub data HalfExported { reason: system.FsError }

pub fn save_workings_and_stabling(folder: DayFolder, plan: Plan) {
  export_guards.refuse_unsafe_links(folder, [workings_name, stabling_name])
  folder.save(workings_name, export_files.workings(plan))
  folder.save(stabling_name, export_files.stabling(plan)) catch e {
    fail HalfExported { reason: e.reason }
  }
}

pub fn save_tomorrows_trains(folder: DayFolder, name: Str, plan: Plan) {
  export_guards.refuse_protected(folder, name)
  export_guards.refuse_unsafe_links(folder, [name])
  folder.save(name, export_files.tomorrows_trains(plan))
}
