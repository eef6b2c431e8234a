// Every change that this program makes. Each action locks its files and checks its own conditions
// again, so a survey that's wrong or out of date can't cost the user a file.
import io
import printf { replace_control_chars }
import ./comparing { compare }
import ./completeness { Check, first_failed, is_complete }
import ./locks { Held, InUse, Seen, is_locked_by_us, is_named }
import ./shelf

// The group that's being settled. Its lock files stay locked for as long as a Job borrows them.
pub data Job { folder: read io.Folder, target: Str, checks: [Check], lock_files: [Held] }

// Deletes leftovers whose bytes equal or begin the keeper's, and adds their names to `done`.
pub fn delete_copies(job: Job, keeper_name: Str, copies: [Seen], edit done: Set<Text>) {
  // The keeper is never deleted. It's complete, and begins with all of the bytes that are.
  claim before io.Folder.remove(_, name, _) {
    name != keeper_name and every contents: List<u8> {
      every kept: List<u8> {
        if io.holds(job.folder.name_of(name), contents)
            and io.holds(job.folder.name_of(keeper_name), kept) {
          kept.starts_with(contents) and is_complete(job.checks, kept)
        }
      }
    }
  }

  // The keeper and its name are on the disk first, and both files are locked.
  claim before io.Folder.remove(_, name, _) {
    io.Folder.sync(_, "") returned _ and any locks.hold(_, _) returned keeper {
      is_named(keeper, job.folder, keeper_name)
        and is_locked_by_us(keeper)
        and (any io.File.sync(file) returned _ { file.name == keeper.file.name })
        and any locks.hold_beside(_, _, _) returned held {
          is_named(held, job.folder, name)
            and (is_locked_by_us(held) or held.seen.stat.is_same_file(keeper.seen.stat))
        }
    }
  }

  keeper = locks.hold(job.folder, keeper_name)
  require_complete(keeper, job.checks)

  // The keeper may have been saved a moment ago, and then a leftover is the only copy on the disk.
  keeper.file.sync()
  job.folder.sync()

  for leftover in copies {
    delete_copy(job, keeper, leftover)
    done.add(leftover.name)
  }
}

fn delete_copy(job: Job, keeper: Held, leftover: Seen) {
  require leftover.name != keeper.seen.name
  claim before io.Folder.remove(_, name, _) {
    name == leftover.name and every contents: List<u8> {
      every kept: List<u8> {
        if io.holds(job.folder.name_of(name), contents) and io.holds(keeper.file.name, kept) {
          kept.starts_with(contents)
        }
      }
    }
  }

  held = locks.hold_beside(job.folder, leftover, keeper)
  if compare(held.file, keeper.file) is not :covered {
    fail InUse { name: keeper.seen.name, sign: :changed }
  }

  locks.confirm_unchanged(job.folder, keeper.seen)
  locks.confirm_unchanged(job.folder, leftover)

  // This needs no sync, since a copy that comes back after a power cut does no harm.
  job.folder.remove(leftover.name, durable: false)
}

spec fn has_locked(folder: io.Folder, name: Str) -> Bool {
  any locks.hold(_, _) returned held { is_named(held, folder, name) and is_locked_by_us(held) }
}

fn require_complete(held: Held, checks: [Check]) {
  claim every contents: List<u8> {
    if succeeds and io.holds(held.file.name, contents) { is_complete(checks, contents) }
  }

  if first_failed(held.file, checks) is not none {
    fail InUse { name: held.seen.name, sign: :changed }
  }
}

// Gives a complete leftover the name of its missing file. If that has appeared meanwhile, it stays.
pub fn restore(job: Job, leftover: Seen) {
  claim before io.Folder.rename_new(_, from, to, _, _) {
    to == job.target and has_locked(job.folder, from) and every contents: List<u8> {
      if io.holds(job.folder.name_of(from), contents) { is_complete(job.checks, contents) }
    }
  }

  held = locks.hold_again(job.folder, leftover)
  require_complete(held, job.checks)
  locks.confirm_unchanged(job.folder, leftover)
  job.folder.rename_new(leftover.name, job.target) catch io.Error { reason: :exists, .. } {
    fail InUse { name: job.target, sign: :changed }
  }
}

// Moves a leftover to the shelf. Its explanation is saved first, so that it's never without one.
pub fn set_aside(job: Job, leftover: Seen, reason: Str) {
  claim before io.Folder.rename_new(_, from, _, _, _) { has_locked(job.folder, from) }

  // The leftover goes beside its file's note, which has a line with its new name and the reason.
  claim before io.Folder.rename_new(within, from, to, _, into) {
    within.handle == job.folder.handle
      and into is none
      and from == leftover.name
      and any shelf.free_name(_, _, _) returned name {
        to == "leftovers-set-aside/{job.target}/{name}"
          and name != "WHY.txt"
          and (from.has('/') or not name.has('/'))
          and any io.Folder.append_lines(noted_in, note, line, _) returned _ {
            noted_in.handle == job.folder.handle
              and note == "leftovers-set-aside/{job.target}/WHY.txt"
              and line.ends_with(
                " {replace_control_chars(name)}: {replace_control_chars(reason)}\n"
              )
          }
      }
  }

  // No file of the user's is added to, and no other folder is made.
  claim before io.Folder.append_lines(_, path, _, _) {
    path == "leftovers-set-aside/{job.target}/WHY.txt"
  }

  claim before io.Folder.make_folders(_, path, _, _) { path == "leftovers-set-aside/{job.target}" }

  _held = locks.hold_again(job.folder, leftover)
  job.folder.make_folders(shelf.folder_for(job.target))
  name = shelf.free_name(job.folder, job.target, leftover.name)
  line = shelf.note_line(Clock.now(), name, reason)
  job.folder.append_lines(shelf.note_for(job.target), line, header: shelf.note_header(job.target))
  locks.confirm_unchanged(job.folder, leftover)
  job.folder.rename_new(leftover.name, "{shelf.folder_for(job.target)}/{name}")
}
