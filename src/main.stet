// links FOLDER
//
// Chains the trips of the timetable in FOLDER onto its trains.
import cli
import io
import screen_io { ScreenIo }
import system
import terminal
import extra/term_ui as ui
import ./app { App }
import ./day_folder { DayFolder }
import ./exporting { Export }
import ./links_file
import ./loading
import ./plan { Plan }
import ./saving { Saver }
import ./timetable_files { Files }
import ./view { Screen }

// Chains timetabled trips onto trains. FOLDER holds stations.csv, trains.csv, trips.csv and
// tomorrow.csv, and routes.csv if trains may run empty. Each change is saved there in links.csv.
data Options { folder: cli.File }

Options is cli.Cli { folder as "FOLDER" }

// How long the program has to finish after a signal such as SIGTERM.
const time_to_stop = 5s
const save_retry_interval = 2s

// `changes_tried` is the app's count of changes at the last attempt to save.
type State { screen: Screen, saver: Saver, loaded: Frozen<Files>, changes_tried: Size = 0 }

fn State.new(take files: Files, take plan: Plan) -> State {
  State { saver: Saver.new(plan), screen: Screen { app: App.new(plan) }, loaded: Frozen.of(files) }
}

fn State.has_new_changes(self) -> Bool { @screen.app.changes != @changes_tried }

fn State.save(edit self, folder: DayFolder) {
  @changes_tried = @screen.app.changes
  @screen.save_error = none
  @saver.save(folder, @screen.app.review.plan) catch e { @screen.save_error = "{e}" }
  if @saver.last_copy is some(name) {
    @screen.save_warning = "The {links_file.name} that was there before is kept as {name}."
  }
}

// Someone may have replaced links.csv since the last change. If there was no change, theirs stays.
fn State.save_at_end(edit self, folder: DayFolder) {
  is_displaced = @screen.app.changes > 0 and not @saver.is_in_place(folder)
  if is_displaced or @screen.save_error is not none { @save(folder) }
  if is_displaced and @screen.save_error is none {
    Log.line("links: {links_file.name} was saved again, since it was missing or had changed.")
  }
}

fn State.export(edit self, folder: DayFolder, export: Export) {
  notice = exporting.run(export, folder, @screen.app.review.value, @loaded.value)
  @screen.app.notice = :wrapped(notice)  // It may have a long name or a warning.
}

// A change is saved in the pass that makes it, so no frame shows it before it's on the disk.
fn State.show(edit self, folder: DayFolder) {
  view.show(edit @screen)
  is_retry_due = @screen.save_error is not none and ui.every("retry", save_retry_interval)
  if @has_new_changes() or is_retry_due { @save(folder) }
  if @screen.wanted_export.take() is some(export) { @export(folder, export) }
}

// Takes over the terminal, runs the view until it ends, and then puts the terminal back.
fn run_on_screen(edit state: State, folder: DayFolder) -> ui.Ending {
  // With the mouse off, the terminal can select text as usual.
  options = ui.Options { uses_mouse: false, uses_alt: false }
  (ending, received) = terminal.full_screen(time_to_stop, screen => with ScreenIo = screen.io() {
    ui.run(edit state, options, (edit draft, edit provider) => with ui.View = edit provider {
      draft.show(folder)
    })
  })

  // If a signal stopped the program, it exits by that signal once main has returned.
  if received is some(signal) { Signals.exit_with_signal(signal) }
  ending
}

fn report(message: Str) -> u8 { io.report(1, "links: {system.unquoted_line(message)}") }

pub fn main() -> u8 {
  // A name may come to mean another folder. So one is opened, and nothing is written by path.
  claim io.Folder.open_to_edit.calls.size <= 1
  claim never uses files except [files.read, io.Folder.open_to_edit, io.Folder.lock, io.Folder.save]

  options = cli.read<Options>("links") catch e { return cli.report(e) }
  folder = DayFolder.open(options.folder.path()) catch e { return report("{e}") }
  files = loading.read_timetable(folder) catch e { return report("{e}") }
  plan = loading.read_plan(folder, files) catch e { return report("{e}") }
  var state = State.new(files, plan)
  exit_code: u8 = match run_on_screen(edit state, folder) {
    :quit => 0
    :interrupted => 130  // as a shell reports Ctrl-C
  } catch e {
    report("can't use the terminal: {e}")
  }

  state.save_at_end(folder)
  if state.screen.save_warning is some(warning) {
    Log.line("links: {system.unquoted_line(warning)}")
  }

  if state.screen.save_error is some(reason) {
    Console.print(links_file.text(state.screen.app.review.plan).trim_end())
    return report("can't save {links_file.name}, so it's printed above: {reason}")
  }

  exit_code
}
