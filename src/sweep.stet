// Goes through a tree of folders, and has each group of leftovers settled. Trouble with one group
// or folder leaves it as it is, and doesn't stop the others.
import io
import ./folders { Listing }
import ./grouping
import ./plans
import ./promises { is_listing_of }
import ./recency { Recent }
import ./report { Report, join }
import ./runs { Run }
import ./settling
import ./trail { Trail }
import ./waiting

pub fn sweep(top: io.Folder, run: Run) -> Report {
  claim before plans.carry_out(_, _, _, _) { run.mode is :apply and io.with_stdout never failed }

  claim before settling.settle(listing, _, used, _, _) {
    identical(used, run) and is_listing_of(listing.folder, listing.entries)
  }

  // A folder that's pending has its parent's depth, and its own name.
  var progress = Report.new(), trail = Trail.new(top), pending = List<(Size, Text)>()
  loop {
    depth = trail.depth()
    path = trail.path()
    {
      trail.open()
      folder = trail.folder()
      entries = folder.list()
      for entry in reverse entries {
        if folders.enters(run.rules, entry) { pending.push((depth, entry.name)) }
      }

      if run.mode is :list_waiting {
        waiting.list(folder, path, entries, run.rules, edit progress)
      } else {
        waiting.count(folder, entries, edit progress)
        sweep_folder(folder, path, entries, run, edit progress)
      }
    } catch io.Error(failure) {
      progress.print_failure(failure.unquoted())
    }

    (parent_depth, name) = pending.pop() else return progress
    trail.turn(parent_depth, name)
  }
}

fn sweep_folder(
  folder: io.Folder,
  path: Str,
  entries: [io.Entry],
  run: Run,
  edit progress: Report,
) {
  claim before plans.carry_out(_, _, _, _) { run.mode is :apply and io.with_stdout never failed }

  claim if io.with_stdout failed _ { fails report.Lost }
  claim before settling.settle(listing, _, used, _, _) {
    listing.folder.handle == folder.handle and listing.entries == entries and identical(used, run)
  }

  found = grouping.group(run.rules, entries)
  var recent = Recent(entries, run.cutoff)
  for leftover in found.unclear {
    if recent.has(leftover.name) {
      progress.add_recent(1)
      continue
    }

    reason = "its name could be for {leftover.targets.join(" or ")}"
    progress.print_group(join(path, leftover.name), [report.left_alone(leftover.name, reason)])
  }

  if found.groups.is_empty() { return }

  // What's only passed over needs no lock, so another program's can't make that a failure.
  needs_lock = found.groups.any(group => not recent.has_all_of(group))
  lock = if needs_lock { folders.lock(folder, edit progress) } else { none }
  listing = Listing(folder, entries)
  for group in found.groups {
    if lock is none or recent.has_all_of(group) {
      progress.add_recent(recent.count_in(group))
      continue
    }

    settling.settle_and_report(listing, path, group, run, edit recent, edit progress)
  }
}
