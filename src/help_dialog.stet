// The list of keys and marks.
import extra/term_ui as ui
import ./styles

const keys = """
  Arrows      move, as do Home, End, PgUp and PgDn
  0-9         type a trip's number, to add it to this row
  Enter       the same, or pick an uncovered trip that fits here
  Del, Bksp   remove this trip, or delete this run
  x           exchange this trip and the rest with another train
  X           compare the exchanges at all of this train's stops
  r           run this train empty from here
  R           compare the runs that would help the night
  f           go to the next fault
  /           find a trip or a train
  z, Z        undo, redo
  Tab         turn to the night, and to the uncovered trips
  e           export workings.csv and stabling.csv
  E           export tomorrow's trains, under a name of your own
  q           quit (each change is saved as it's made)

  !           a fault, no siding, or a missed inspection
  ⇄           a train that this one can exchange with here
  →           an empty run to that station
  ‹ ›         the row goes on
  """

// Returns whether the dialog is finished.
pub fn show() -> Bool {
  var is_done = false
  ui.dialog("help", "Keys", width: :fixed(70), () => {
    for line in keys.lines() { ui.label(line) }
    ui.label("Esc close", style: styles.muted)
    is_done = ui.is_pressed(:escape) or ui.is_pressed(:enter) or ui.is_pressed(:char('?'))
  })

  is_done
}
