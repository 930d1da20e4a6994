// Saves plans in links.csv, and loses nothing that someone else has put there.
import ./day_folder { DayFolder }
import ./links_file
import ./plan { Plan }

pub type Saver {
  own_text: Text,                        // the plan that was last loaded or saved, as we write it
  pub readonly last_copy: Text? = none,  // the name under which another text was last kept
}

pub fn Saver.new(loaded: Plan) -> Saver { Saver { own_text: links_file.text(loaded) } }

// Whether links.csv can be read, and is still what was last saved.
pub fn Saver.is_in_place(self, folder: DayFolder) -> Bool {
  found = folder.read(links_file.name) catch _ { return false }
  found == @own_text.bytes
}

pub fn Saver.save(edit self, folder: DayFolder, plan: Plan) {
  text = links_file.text(plan)

  // A save that failed late may have left the new text there already.
  if folder.read_if_there(links_file.name) is some(found)
      and found != @own_text.bytes
      and found != text.bytes {
    @last_copy = keep_copy(folder, found)
  }

  folder.save(links_file.name, text)
  @own_text = text
}

const copy_prefix = "links-replaced-"

// Returns the copy's name. Keeping the same contents again, as a retry does, makes no second copy.
fn keep_copy(folder: DayFolder, contents: [u8]) -> Text {
  var number = 1
  loop {
    name = "{copy_prefix}{number}.csv"
    if folder.read_if_there(name) is some(other) and other != contents {
      number += 1
    } else {
      folder.save(name, contents)
      return name
    }
  }
}

pub fn is_name_of_copy(name: Str) -> Bool {
  number = name.strip_prefix(copy_prefix)?.strip_suffix(".csv") else return false
  number.parse_digits(10) is not none
}
