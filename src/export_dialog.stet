// Naming the file for tomorrow's trains.
import extra/term_ui as ui
import ./exporting { Export }
import ./styles

const max_name_size = 30

table NameProblem | message: Str {
  empty           | "Type a name first."
  bad_character   | "A name may only have A-Z, a-z, 0-9, -, _ and ."
  bad_start       | "A name must start with a letter or a digit."
  too_long        | "A name may have at most 30 characters."
}

spec fn is_good_name(name: [u8]) -> Bool {
  1 <= name.size <= 30
    and name[0] is 'A'..='Z' | 'a'..='z' | '0'..='9'
    and every byte in name { byte is 'A'..='Z' | 'a'..='z' | '0'..='9' | '-' | '_' | '.' }
}

fn name_problem(name: [u8]) -> NameProblem? {
  claim (result is none) == is_good_name(name)

  first = name.first() else return :empty
  if not name.all(byte => is_letter_or_digit(byte) or byte is '-' | '_' | '.') {
    return :bad_character
  }

  if not is_letter_or_digit(first) { return :bad_start }
  if name.size > max_name_size { :too_long } else { none }
}

fn is_letter_or_digit(byte: u8) -> Bool { byte.is_letter() or byte.is_digit() }

pub type Namer { typed: Text = "", problem: NameProblem? = none }

pub fn Namer.new() -> Namer { Namer {} }

// Returns whether the dialog is finished. Unless it's canceled, it sets `wanted` as it finishes.
pub fn Namer.show(edit self, edit wanted: Export?) -> Bool {
  var is_done = false
  ui.dialog("export", "Export tomorrow's trains", width: :fixed(60), () => {
    before = copy @typed
    is_submitted = ui.text_input("name", edit @typed, placeholder: "Name of the file")
    if @typed != before { @problem = none }
    if is_submitted { is_done = @submit(edit wanted) }
    match @problem {
      none => ui.label("Enter export  Esc cancel", style: styles.muted)
      some(problem) => ui.text(problem.message, style: styles.bad)
    }

    if ui.is_pressed(:escape) { is_done = true }
  })

  is_done
}

fn Namer.submit(edit self, edit wanted: Export?) -> Bool {
  @problem = name_problem(@typed)
  if @problem is not none { return false }
  wanted = :tomorrows_trains(if @typed.ends_with(".csv") { @typed } else { @typed + ".csv" })
  true
}
