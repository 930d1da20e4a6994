// links FOLDER
//
// Chains the trips of the timetable in FOLDER onto its trains.
import cli
import io
import screen_io { ScreenIo }
import system
import terminal
import extra/term_ui as ui
import ./app { App }
import ./storage
import ./view { Screen }

// Chains timetabled trips onto trains. FOLDER holds stations.csv, trains.csv, trips.csv and
// tomorrow.csv.
data Options { folder: cli.File }

Options is cli.Cli { folder as "FOLDER" }

// How long the program has to finish after a signal such as SIGTERM.
const time_to_stop = 5s

// Takes over the terminal, runs the view until it ends, and then puts the terminal back.
fn run_on_screen(edit state: Screen) -> ui.Ending {
  (ending, received) = terminal.full_screen(time_to_stop, screen => with ScreenIo = screen.io() {
    ui.run(edit state, (edit draft, edit provider) => with ui.View = edit provider {
      view.show(edit draft)
    })
  })

  // If a signal stopped the program, it exits by that signal once main has returned.
  if received is some(signal) { Signals.exit_with_signal(signal) }
  ending
}

fn report(message: Str) -> u8 { io.report(1, "links: {system.unquoted_line(message)}") }

fn main() -> u8 {
  options = cli.read<Options>("links") catch e { return cli.report(e) }
  plan = storage.load(options.folder.path()) catch e { return report("{e}") }
  var state = Screen { app: App.new(plan) }
  ending = run_on_screen(edit state) catch e { return report("can't use the terminal: {e}") }

  match ending {
    :quit => 0
    :interrupted => 130  // as a shell reports Ctrl-C
  }
}
