// Where doubtful leftovers wait for a person. The shelf is the folder leftovers-set-aside, and each
// file has its own set-aside folder on that. The shelf is beside the file, so a move there stays on
// one disk, and inside the folders that keep other users out.
import io
import printf
import time

pub const folder_name = "leftovers-set-aside"
const note_name = "WHY.txt"

pub fn folder_for(target: Str) -> Text { "{folder_name}/{target}" }
pub fn path_for(target: Str, name: Str) -> Text { "{folder_name}/{target}/{name}" }
pub fn note_for(target: Str) -> Text { "{folder_for(target)}/{note_name}" }

// An entry's own name, given its path. The note's path stays whole, as does any other name.
pub fn short_name(target: Str, path: Str) -> Text {
  if path == note_for(target) { path } else { path.trim_prefix(path_for(target, "")) }
}

// Whether a folder is a shelf, or is inside one. Its path has to be absolute, with links resolved.
pub fn encloses(real_path: Str) -> Bool { real_path.split('/').has(folder_name) }

// The files that have a folder on the shelf, by name. `listing` is that of `folder`.
pub fn targets(folder: io.Folder, listing: [io.Entry]) -> List<Text> {
  if not listing.any(entry => entry.name == folder_name and entry.stat.kind is :folder) {
    return []
  }

  list(folder, folder_name).filter(entry => entry.stat.kind is :folder).map(entry => entry.name)
}

// What's waiting for a file, by name.
pub fn entries(folder: io.Folder, target: Str) -> List<io.Entry> {
  list(folder, folder_for(target)).filter(entry => entry.name != note_name)
}

// A person may remove these folders at any time.
fn list(folder: io.Folder, path: Str) -> List<io.Entry> {
  folder.list(path) catch io.Error { reason: :missing, .. } { [] }
}

pub fn has_waiting(folder: io.Folder, target: Str) -> Bool {
  // Nothing is waiting only if the set-aside folder isn't there, or has nothing but its note.
  claim if succeeds and not result {
    (any io.Folder.list_names(within, path) returned names {
      is_folder_for(within, path, folder, target) and every name in names { name == "WHY.txt" }
    })
      or any io.Folder.list_names(within, path) failed problem {
        is_folder_for(within, path, folder, target) and problem.reason is :missing
      }
  }

  names = folder.list_names(folder_for(target)) catch io.Error { reason: :missing, .. } { [] }
  names.any(name => name != note_name)
}

spec fn is_folder_for(within: io.Folder, path: Str, folder: io.Folder, target: Str) -> Bool {
  within.handle == folder.handle and path == "leftovers-set-aside/{target}"
}

// A name can have 255 bytes, and this leaves room for a dot and a number.
const max_stem_bytes = 235

// Applications use their names again, so a leftover gets a number if its own is taken.
pub fn free_name(folder: io.Folder, target: Str, name: Str) -> Text {
  claim if succeeds {
    result != note_name and (name.has('/') or not result.has('/'))
  }

  var candidate = Text(name), number = 1
  while candidate == note_name or folder.exists("{folder_for(target)}/{candidate}") {
    invariant name.has('/') or not candidate.has('/')

    number += 1
    candidate = "{name.first_bytes(max_stem_bytes)}.{number}"
  }

  candidate
}

pub fn note_header(target: Str) -> Text {
  "Leftovers of {printable(target)}. Move any that you want back, and then remove this folder.\n"
}

pub fn note_line(now: Moment, name: Str, reason: Str) -> Text {
  "{time.date(now)} {printable(name)}: {printable(reason)}\n"
}

// Other people may have chosen the names, so none can add a line.
fn printable(text: Str) -> Text { printf.replace_control_chars(text) }
