// Tells the user what earlier runs have set aside. It takes no locks, and changes nothing.
import io
import ./report { Report }
import ./shelf

pub fn count(folder: io.Folder, listing: [io.Entry], edit progress: Report) {
  claim never uses files except [files.read]

  for (_, entries) in find(folder, listing, edit progress) { progress.add_waiting(entries.size) }
}

// Returns each file of this folder that has a set-aside folder, with what's waiting in that.
fn find(
  folder: io.Folder,
  listing: [io.Entry],
  edit progress: Report,
) -> List<(Text, List<io.Entry>)> {
  targets = shelf.targets(folder, listing) catch e {
    progress.print_failure(e.unquoted())
    return []
  }

  var found = List<(Text, List<io.Entry>)>()
  for target in targets {
    found.push((target, shelf.entries(folder, target))) catch e {
      progress.print_failure(e.unquoted())
    }
  }

  found
}
