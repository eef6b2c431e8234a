// Compares the files of one group, and changes nothing. It only proposes: what it finds is checked
// again, under locks, before anything is deleted.
import io
import ./comparing { compare }
import ./completeness { Check, first_failed }
import ./decisions { Finding, Original }
import ./grouping { Group }
import ./locks { Seen }

pub data Examined { seen: Seen, origin: Text, finding: Finding }
pub data Survey { original: Original, leftovers: List<Examined> }

// Fails with `InUse` if any file of the group is, since its writer may still need the others.
pub fn examine(folder: io.Folder, group: Group, checks: [Check]) -> Survey {
  // Each lock is let go at once, since a group can have more files than a process may keep open.
  for _, names in group.leftover_lock_files { _ = locks.hold_lock_files(folder, names) }

  var present = List<(Seen, Text)>()
  for leftover in group.leftovers {
    held = locks.hold_if_present(folder, leftover.name) else continue
    lock_files: List<Text> = group.leftover_lock_files.get(leftover.name) else []
    present.push((Seen { ..held.seen, lock_files }, leftover.origin))
  }

  original = examine_original(folder, group.target, checks)

  // With the longest first, a file's keeper has been found by the time that its turn comes.
  present.sort_by(((seen, _)) => -seen.stat.size)
  var versions = List<Text>(), leftovers = List<Examined>()
  for (seen, origin) in present {
    file = folder.open(seen.name)
    finding: Finding = if original is :complete
        and compare(file, folder.open(group.target)) is :covered {
      :covered(group.target)
    } else {
      classify(folder, seen.name, file, checks, edit versions)
    }

    leftovers.push(Examined { seen, origin, finding })
  }

  Survey { original, leftovers }
}

fn examine_original(folder: io.Folder, name: Str, checks: [Check]) -> Original {
  held = locks.hold_if_present(folder, name) else return :missing
  if first_failed(held.file, checks) is some(check) {
    :incomplete(check.wording)
  } else {
    :complete
  }
}

// `versions` is sorted by contents. There, all that begin with this file's bytes come right after
// the place where it would go, so a binary search for that place meets one if there is any.
fn classify(
  folder: io.Folder,
  name: Str,
  file: io.File,
  checks: [Check],
  edit versions: List<Text>,
) -> Finding {
  var low = 0, high = versions.size
  while low < high {
    middle = (low + high) / 2
    match compare(file, folder.open(versions[middle])) {
      :covered => return :covered(versions[middle])
      :before => high = middle
      :after => low = middle + 1
    }
  }

  if first_failed(file, checks) is some(check) { return :fragment(check.wording) }
  versions.insert(low, name)
  :version
}
