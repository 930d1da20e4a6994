table Piece | text: Str {
  quote     | "\""
  letter    | "a"
  space     | " "
  comma     | ","
}

type Note = List<Piece> where it.size <= 2
type Notes = List<Note> where it.size <= 4

// The header has the first note, and each later line has its own number.
fn sheet_with(notes: [Text]) -> Text {
  var text = ""
  for at, note in notes {
    text.add("{if at == 0 { "line" } else { "{at + 1}" }},{note}\n")
  }

  text
}

test "whatever its notes, a file is refused or each line is a row of its own" (drawn: Notes) {
  notes = drawn.map(note => note.map(piece => piece.text).join(""))
  twice = notes + notes  // so that a lone quote has a partner
  rows = read_rows("a.csv", sheet_with(twice), ["line"]) catch _ { return }
  expect rows.map(row => copy row.cell("line")) == List.filled_by(twice.size - 1, at => "{at + 2}")
}

fn error_in(text: Str) -> Text {
  _ = read_rows("a.csv", text, ["line"]) catch e { return "{e}" }
  "no error"
}

const runs_over = "a cell runs over several lines"

test "a line break anywhere in any cell is reported at the line where its row begins" {
  var notes: List<Text> = ["note", "", ""]
  at = each(0..3)
  notes[at] = "\"{each("", "a")}{each("\n", "\r\n", "\r")}{each("", " ", "b")}\""
  expect error_in(sheet_with(notes)).starts_with("a.csv, line {at + 1}: {runs_over}")
}

test "so is one in a row that's blank, has too few cells or goes on to break CSV's rules" {
  row = each(",\"\n\"", "\"\n\"", "3,\"\n4,a", "3,\"\n4,\"slow\"", "\"3\n\",\"")
  expect error_in("line,note\n\n{row}\n").starts_with("a.csv, line 3: {runs_over}")
}

test "a stray quote that reaches no other line keeps its own reason" {
  expect error_in("line,note\n2,\"\n") == "a.csv, line 2: a quote isn't closed"
  expect error_in("line,note\n2,\n\n4,\"a\"b\n5,\n")
    == "a.csv, line 4: there's text after a cell's closing quote"
}
