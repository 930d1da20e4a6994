// Refuses an export that could change one of the day's own files, or a kept copy of links.csv.
import system
import ./day_folder { DayFolder }
import ./links_file
import ./loading
import ./saving

// A symbolic link through which an export could change another file.
pub type UnsafeLink =
  | is_export(name: Text)
  | leads_to_export(name: Text, target: Text)
  | cannot_follow(name: Text, reason: system.FsError)

pub UnsafeLink is Shown {
  fn text(self) -> Text {
    match self {
      :is_export(name) => "{name} is a symbolic link."
      :leads_to_export(name, target) => "{name} is a symbolic link to {target}."
      :cannot_follow(name, reason) => "can't tell where {name} leads: {reason}"
    }
  }
}

// A file that an export may not replace, though the user has named it.
pub type Protected = input | kept_copy

pub Protected is Shown {
  fn text(self) -> Text {
    match self {
      :input => "the day is read from that file. Choose another name."
      :kept_copy => "it may be the only copy of an earlier {links_file.name}. Choose another name."
    }
  }
}

pub fn refuse_protected(folder: DayFolder, name: Str) {
  lower_name = name.lower_ascii()  // Some disks ignore the case of a name.
  if loading.input_names.has(lower_name) { fail Protected.input }
  if saving.is_name_of_copy(lower_name) and folder.has(name) { fail Protected.kept_copy }
}

pub fn refuse_unsafe_links(folder: DayFolder, exports: [Str]) {
  for name in exports {
    if folder.is_link(name) { fail UnsafeLink.is_export(name) }
  }

  for name in loading.input_names {
    target = folder.final_name(name) catch e { fail UnsafeLink.cannot_follow(name, e.reason) }

    // Some disks ignore the case of a name.
    if exports.any(exported => exported.equals_no_case_ascii(target)) {
      fail UnsafeLink.leads_to_export(name, target)
    }
  }
}
