// Every change that this program makes. Each action locks its files and checks its own conditions
// again, so a survey that's wrong or out of date can't cost the user a file.
import io
import ./comparing { compare }
import ./completeness { Check, first_failed }
import ./locks { Held, InUse, Seen }
import ./shelf

// Deletes leftovers whose bytes equal or begin the keeper's, and adds their names to `done`.
pub fn delete_copies(
  folder: io.Folder,
  keeper_name: Str,
  checks: [Check],
  copies: [Seen],
  edit done: Set<Text>,
) {
  keeper = locks.hold(folder, keeper_name)
  require_complete(keeper, checks)

  // The keeper may have been saved a moment ago, and then a leftover is the only copy on the disk.
  keeper.file.sync()
  folder.sync()

  for leftover in copies {
    delete_copy(folder, keeper, leftover)
    done.add(leftover.name)
  }
}

fn delete_copy(folder: io.Folder, keeper: Held, leftover: Seen) {
  require leftover.name != keeper.seen.name

  // Another name for the keeper has its bytes, and shares its lock, which can't be taken twice.
  is_hard_link = leftover.stat.is_same_file(keeper.seen.stat)
  _held = if is_hard_link { none } else { hold_covered(folder, leftover, keeper) }
  locks.confirm_unchanged(folder, keeper.seen)
  locks.confirm_unchanged(folder, leftover)

  // This needs no sync, since a copy that comes back after a power cut does no harm.
  folder.remove(leftover.name, durable: false)
}

fn hold_covered(folder: io.Folder, leftover: Seen, keeper: Held) -> Held {
  held = locks.hold_again(folder, leftover)
  if compare(held.file, keeper.file) is not :covered {
    fail InUse { name: keeper.seen.name, sign: :changed }
  }

  held
}

fn require_complete(held: Held, checks: [Check]) {
  if first_failed(held.file, checks) is not none {
    fail InUse { name: held.seen.name, sign: :changed }
  }
}

// Gives a complete leftover the name of its missing file. If that has appeared meanwhile, it stays.
pub fn restore(folder: io.Folder, leftover: Seen, target: Str, checks: [Check]) {
  held = locks.hold_again(folder, leftover)
  require_complete(held, checks)
  locks.confirm_unchanged(folder, leftover)
  folder.rename_new(leftover.name, target) catch io.Error { reason: :exists, .. } {
    fail InUse { name: target, sign: :changed }
  }
}

// Moves a leftover to the shelf. Its explanation is saved first, so that it's never without one.
pub fn set_aside(folder: io.Folder, leftover: Seen, target: Str, reason: Str) {
  _held = locks.hold_again(folder, leftover)
  folder.make_folders(shelf.folder_for(target))
  name = shelf.free_name(folder, target, leftover.name)
  line = shelf.note_line(Clock.now(), name, reason)
  folder.append_lines(shelf.note_for(target), line, header: shelf.note_header(target))
  locks.confirm_unchanged(folder, leftover)
  folder.rename_new(leftover.name, "{shelf.folder_for(target)}/{name}")
}
