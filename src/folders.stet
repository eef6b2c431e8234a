// What an ordinary run and --keep both do with a folder.
import io
import ./report { Report }
import ./rule_file { Rules }
import ./shelf

pub fn enters(rules: Rules, entry: io.Entry) -> Bool {
  entry.stat.kind is :folder and entry.name != shelf.folder_name and not rules.skips(entry.name)
}

// Two runs would take each other's locks for a writer's. Each folder has its own lock, since they
// may have started from different levels of the tree. Returns none if the folder has to be skipped.
pub fn lock(folder: io.Folder, edit progress: Report) -> io.Lock? {
  folder.lock(0s) catch io.Error { reason: :busy, .. } {
    progress.print_failure("{folder.name}: skipped, because another program has locked it")
    return none
  }
}

// A folder, and what was in it when it was listed.
pub data Listing { folder: read io.Folder, entries: [io.Entry], names: Set<Text> }

pub fn Listing.new(folder: io.Folder, entries: [io.Entry]) -> Listing {
  Listing { folder, entries, names: Set.of(entries.map(entry => entry.name)) }
}
