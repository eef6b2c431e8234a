// Compares the files of one group, and changes nothing. It only proposes: what it finds is checked
// again, under locks, before anything is deleted.
import io
import ./comparing { compare, is_covered }
import ./completeness { Check, first_failed, is_complete_file, is_incomplete_file }
import ./decisions { Finding, Original }
import ./grouping { Group }
import ./locks { Ours, Seen, was_free, was_missing }
import ./recency { is_recent }

pub data Examined { seen: Seen, origin: Text, finding: Finding }

// The leftovers are longest first, and the versions among them are named in order of contents.
pub data Survey { original: Original, leftovers: List<Examined>, versions: List<Text> = [] }

// The survey has each of the group's leftovers that's still there.
pub spec fn Survey.has_all(self, folder: io.Folder, group: Group) -> Bool {
  every leftover in group.leftovers {
    was_missing(folder, leftover.name) or @has_leftover(leftover.name)
  }
}

pub spec fn Survey.has_leftover(self, name: Str) -> Bool {
  any each in @leftovers { each.seen.name == name }
}

// It's one of the group's leftovers, with its own lock files.
pub spec fn is_member(group: Group, seen: Seen) -> Bool {
  group.has_leftover(seen.name)
    and (group.leftover_lock_names.get(seen.name) is none
      or group.leftover_lock_names.get(seen.name) == seen.lock_names)
}

// What it says of each leftover is so.
pub spec fn Survey.is_true(self, folder: io.Folder, target: Str, checks: [Check]) -> Bool {
  every each in @leftovers {
    match each.finding {
      :covered(cover) => is_covered(folder, each.seen.name, cover)
        and ((cover == target and @original is :complete) or has_version(@leftovers, cover))
      :version => is_complete_file(folder, each.seen.name, checks)
      :fragment(_) => is_incomplete_file(folder, each.seen.name, checks)
    }
  }
}

pub spec fn has_version(leftovers: [Examined], name: Str) -> Bool {
  any each in leftovers { each.seen.name == name and each.finding is :version }
}

// Nobody had a lock on the original, on a leftover or on a leftover's lock file.
pub spec fn was_idle(folder: io.Folder, group: Group) -> Bool {
  was_free(folder, group.target)
    and (every leftover in group.leftovers { was_free(folder, leftover.name) })
    and every _, names in group.leftover_lock_names {
      every name in names { was_free(folder, name) }
    }
}

// Fails with `InUse` if any file of the group is, since its writer may still need the others.
pub fn examine(
  folder: io.Folder,
  group: Group,
  checks: [Check],
  ours: Ours,
  cutoff: Moment? = none,
) -> Survey {
  claim if succeeds { was_idle(folder, group) }
  claim if succeeds {
    every each in result.leftovers { is_member(group, each.seen) }
  }

  claim if succeeds { result.has_all(folder, group) }
  claim if succeeds { result.is_true(folder, group.target, checks) }
  claim if succeeds {
    every name in result.versions { result.has_leftover(name) and group.has_leftover(name) }
  }

  // Each lock is let go at once, since a group can have more files than a process may keep open.
  for _, names in group.leftover_lock_names { _ = locks.hold_lock_files(folder, names, ours) }

  var present = find_present(folder, group, ours)
  original = examine_original(folder, group.target, checks, ours)

  // With the longest first, a file's cover has been found by the time that its turn comes. Of
  // equal copies, an older one is the version, since a recent one couldn't be restored.
  present.sort_by(((seen, _)) => (-seen.stat.size, is_recent(seen.stat, cutoff)))
  judge(folder, group.target, original, present, checks)
}

// Returns each leftover that's still there, with its origin.
fn find_present(folder: io.Folder, group: Group, ours: Ours) -> List<(Seen, Text)> {
  claim if succeeds {
    every each in result { is_member(group, each.0) }
  }

  claim if succeeds {
    every leftover in group.leftovers { was_tried(folder, leftover.name, result) }
  }

  var present = List<(Seen, Text)>()
  for leftover in group.leftovers {
    held = locks.hold_if_present(folder, leftover.name, ours) else continue
    lock_names: List<Text> = group.leftover_lock_names.get(leftover.name) else []
    present.push((Seen { ..held.seen, lock_names }, leftover.origin))
  }

  present
}

spec fn was_tried(folder: io.Folder, name: Str, present: [(Seen, Text)]) -> Bool {
  was_free(folder, name)
    and (was_missing(folder, name) or any each in present { each.0.name == name })
}

fn judge(
  folder: io.Folder,
  target: Str,
  original: Original,
  present: [(Seen, Text)],
  checks: [Check],
) -> Survey {
  claim never uses files except [files.read]
  claim if succeeds { result.is_true(folder, target, checks) }
  claim if succeeds {
    every name in result.versions { has_version(result.leftovers, name) }
  }

  claim if succeeds {
    result.leftovers.size == present.size
      and every at, each in result.leftovers { each.seen == present[at].0 }
  }

  var versions = List<Text>(), survey = Survey { original, leftovers: [] }
  for done, (seen, origin) in present {
    invariant survey.original == original and survey.is_true(folder, target, checks)
    invariant survey.leftovers.size == done
      and every at, each in survey.leftovers { each.seen == present[at].0 }
    invariant every name in versions { has_version(survey.leftovers, name) }

    file = folder.open(seen.name)
    finding: Finding = if original is :complete and compare(file, folder.open(target)) is :covered {
      :covered(target)
    } else {
      classify(folder, seen.name, file, checks, edit versions)
    }

    survey.leftovers.push(Examined { seen, origin, finding })
  }

  Survey { ..survey, versions }
}

fn examine_original(folder: io.Folder, name: Str, checks: [Check], ours: Ours) -> Original {
  held = locks.hold_if_present(folder, name, ours) else return :missing
  judge_original(held.file, checks)
}

pub fn judge_original(file: io.File, checks: [Check]) -> Original {
  if first_failed(file, checks) is some(check) { :incomplete(check.wording) } else { :complete }
}

// Returns what a leftover is beside `versions`, and adds it to them if it's one.
//
// `versions` is sorted by contents. There, all that begin with this file's bytes come right after
// the place where it would go, so a binary search for that place meets one if there is any.
pub fn classify(
  folder: io.Folder,
  name: Str,
  file: io.File,
  checks: [Check],
  edit versions: List<Text>,
) -> Finding {
  proved require file.name == folder.name_of(name)
  claim if succeeds {
    match result {
      :covered(cover) => is_covered(folder, name, cover) and (old versions).has(cover)
      :version => is_complete_file(folder, name, checks)
      :fragment(_) => is_incomplete_file(folder, name, checks)
    }
  }

  claim if succeeds {
    every each in versions {
      (old versions).has(each) or (each == name and result is :version)
    }
  }

  var low = 0, high = versions.size
  while low < high {
    middle = (low + high) / 2
    match compare(file, folder.open(versions[middle])) {
      :covered => return :covered(versions[middle])
      :before => high = middle
      :after => low = middle + 1
    }
  }

  if first_failed(file, checks) is some(check) { return :fragment(check.wording) }
  versions.insert(low, name)
  :version
}
