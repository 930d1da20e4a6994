// The folder that was opened, whatever it's called now. This is the only module that touches files.
import file_details
import io

pub data InUse {}

pub InUse is Shown {
  fn text(self) -> Text { "another copy of this program has that folder open" }
}

pub type DayFolder {
  opened: io.Folder,
  path: Path,     // By now, this may lead to another folder.
  lock: io.Lock,  // Two copies would each save over the other's work, so only one may have it.
}

pub fn DayFolder.open(path: Path) -> DayFolder {
  opened = io.Folder.open_to_edit(path)
  lock = opened.lock(0s) catch io.Error { reason: :busy, .. } { fail InUse {} }
  DayFolder { opened, path, lock }
}

// Follows symbolic links that stay inside the folder.
pub fn DayFolder.read(self, name: Str) -> List<u8> {
  @opened.read(@resolve(name)) catch e { fail @opened.error(name, e.reason) }
}

pub fn DayFolder.read_if_there(self, name: Str) -> List<u8>? {
  @read(name) catch io.Error { reason: :missing, .. } { return none }
}

// Refuses a symbolic link.
pub fn DayFolder.save(self, name: Str, contents: [u8]) {
  @opened.save(name, contents) catch io.Error { reason: :link, .. } {
    fail @opened.error(name, :denied)
  }
}

pub fn DayFolder.has(self, name: Str) -> Bool { @opened.exists(name) }

pub fn DayFolder.is_link(self, name: Str) -> Bool { @opened.stat(name)?.kind == :link }

// Where a name leads after any symbolic links, even if there's no file there yet.
pub fn DayFolder.final_name(self, name: Str) -> Text {
  if @is_link(name) { end_of_links(@checked_path(), name) } else { name }
}

fn end_of_links(folder: Path, name: Str) -> Text {
  file_details.resolve_inside_text(folder, name, :follow) catch io.Error { reason: :missing, .. } {
    end_of_links(folder, file_details.link_target("{folder}/{name}").utf8_lossy())
  }
}

fn DayFolder.resolve(self, name: Str) -> Text {
  if not @is_link(name) { return name }
  file_details.resolve_inside_text(@checked_path(), name, :follow)
}

// A symbolic link can only be followed from a path, so that has to lead here still.
fn DayFolder.checked_path(self) -> Path {
  if io.stat(@path) is some(named) and @opened.stat() is some(own) and named.is_same_file(own) {
    return @path
  }

  fail io.error(@path, :changed)
}
