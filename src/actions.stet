// Every change that this program makes. Each action locks its files and checks its own conditions
// again, so a survey that's wrong or out of date can't cost the user a file.
import file_details
import io
import printf { replace_control_chars }
import unix { FileControl }
import ./comparing { compare, is_covered }
import ./completeness { Check, first_failed, is_complete, is_complete_file }
import ./jobs { Job }
import ./locks {
  Held, InUse, Ours, Seen, is_confirmed, is_held_by_change, is_locked_by_us, is_named,
}
import ./newcomers
import ./obstacles { Obstacle }
import ./promises { has_same_owner }
import ./recency { is_recent }
import ./shelf

// Deletes leftovers whose bytes equal or begin the keeper's, and adds their names to `done`.
pub fn delete_copies(
  job: Job,
  keeper_name: Str,
  keeper_lock_names: [Text],
  copies: [Seen],
  edit done: Set<Text>,
) {
  // The keeper is never deleted. It's complete, and begins with all of the bytes that are.
  claim before remove_held(used, held, keeper) {
    identical(used, job) and is_redundant(job, held.seen.name, keeper.seen.name)
  }

  // The keeper and its name are on the disk first, and both files are locked.
  claim before remove_held(_, held, keeper) {
    is_named(keeper, job.folder, keeper_name)
      and is_locked_by_us(keeper, job.ours())
      and (any io.Folder.sync(synced, path) returned _ {
        synced.handle == job.folder.handle and path == ""
      })
      and (any io.File.sync(file) returned _ { file.handle == keeper.file.handle })
      and is_locked_by_us(held, job.ours_with(keeper))
  }

  claim before remove_held(_, held, keeper) {
    any leftover in copies { is_held_as(job, held, keeper, leftover) }
  }

  claim before remove_held(_, _, keeper) {
    every name in keeper_lock_names {
      is_held_by_change(job.lock_files, keeper, keeper, job.folder, name)
    }
  }

  // The keeper isn't a recent leftover, or another user's file.
  claim before remove_held(_, held, keeper) { may_rely_on(job, held, keeper) }

  keeper = locks.hold_with(job.folder, keeper_name, keeper_lock_names, job.ours())
  if keeper_name != job.target and is_recent(keeper.seen.stat, job.cutoff) {
    fail InUse { name: keeper_name, sign: :changed }
  }

  require_complete(keeper, job.checks)

  // The keeper may have been saved a moment ago, and then a leftover is the only copy on the disk.
  keeper.file.sync()
  job.folder.sync()

  for leftover in copies {
    held = locks.hold_again(job.folder, leftover, job.ours_with(keeper))
    if owner(held) != owner(keeper) { fail Obstacle.different_users }
    delete_copy(job, keeper, held)
    done.add(leftover.name)
  }
}

fn owner(held: Held) -> Int { file_details.metadata_of(held.file).user }

fn delete_copy(job: Job, keeper: Held, held: Held) {
  require held.seen.name != keeper.seen.name

  if compare(held.file, keeper.file) is not :covered {
    fail InUse { name: keeper.seen.name, sign: :changed }
  }

  remove_held(job, held, keeper)
}

pub spec fn may_rely_on(job: Job, held: Held, keeper: Held) -> Bool {
  has_same_owner(held, keeper)
    and (keeper.seen.name == job.target or not is_recent(keeper.seen.stat, job.cutoff))
}

spec fn is_redundant(job: Job, name: Str, keeper: Str) -> Bool {
  name != keeper
    and is_covered(job.folder, name, keeper)
    and is_complete_file(job.folder, keeper, job.checks)
}

// It's the leftover as it was examined, along with all of its own lock files.
spec fn is_held_as(job: Job, held: Held, other: Held, leftover: Seen) -> Bool {
  is_named(held, job.folder, leftover.name)
    and held.seen.stat == leftover.stat
    and every name in leftover.lock_names {
      is_held_by_change(job.lock_files, held, other, job.folder, name)
    }
}

fn require_complete(held: Held, checks: [Check]) {
  claim every contents: List<u8> {
    if succeeds and io.holds(held.file.name, contents) { is_complete(checks, contents) }
  }

  if first_failed(held.file, checks) is not none {
    fail InUse { name: held.seen.name, sign: :changed }
  }
}

// Gives a complete leftover the name of its missing file. If that has appeared meanwhile, it stays.
pub fn restore(job: Job, leftover: Seen) {
  claim before move_held(used, held, destination) {
    identical(used, job)
      and is_held_as(job, held, held, leftover)
      and is_locked_by_us(held, job.ours())
      and destination == job.target
      and is_complete_file(job.folder, leftover.name, job.checks)
  }

  held = locks.hold_again(job.folder, leftover, job.ours())
  require_complete(held, job.checks)
  newcomers.refuse_leftovers(job.folder, job.rules, job.target, job.listed)
  move_into_place(job, held)
}

fn move_into_place(job: Job, held: Held) {
  move_held(job, held, job.target) catch io.Error { reason: :exists, .. } {
    fail InUse { name: job.target, sign: :changed }
  }
}

// Moves a leftover to its file's set-aside folder. Its explanation is saved first, so that it's
// never without one.
pub fn set_aside(job: Job, leftover: Seen, reason: Str) {
  claim before move_held(used, held, _) {
    identical(used, job)
      and is_held_as(job, held, held, leftover)
      and is_locked_by_us(held, job.ours())
  }

  claim before io.Folder.rename_new(within, from, to, _, into) {
    within.handle == job.folder.handle
      and into is none
      and from == leftover.name
      and is_noted(job, from, to, reason)
  }

  held = locks.hold_again(job.folder, leftover, job.ours())
  destination = add_to_note(job, leftover.name, reason, job.ours_with(held))
  move_held(job, held, destination)
}

// The file goes beside its own note, which has a line with its new name and the reason.
spec fn is_noted(job: Job, from: Str, to: Str, reason: Str) -> Bool {
  any shelf.free_name(_, _, _) returned name {
    to == "leftovers-set-aside/{job.target}/{name}"
      and name != "WHY.txt"
      and (from.has('/') or not name.has('/'))
      and any io.Folder.append_lines(noted_in, note, line, _) returned _ {
        noted_in.handle == job.folder.handle
          and note == "leftovers-set-aside/{job.target}/WHY.txt"
          and line.ends_with(" {replace_control_chars(name)}: {replace_control_chars(reason)}\n")
      }
  }
}

// Saves why a file is about to be set aside, and returns the path that it's to have.
fn add_to_note(job: Job, old_name: Str, reason: Str, ours: Ours) -> Text {
  // No file of the user's is added to, and no other folder is made.
  claim before io.Folder.append_lines(_, path, _, _) {
    path == "leftovers-set-aside/{job.target}/WHY.txt"
  }

  claim before io.Folder.append_lines(within, path, _, _) { has_no_other_name(within, path) }
  claim before io.Folder.make_folders(_, path, _, _) { path == "leftovers-set-aside/{job.target}" }

  job.folder.make_folders(shelf.folder_for(job.target))
  name = shelf.free_name(job.folder, job.target, old_name)
  line = shelf.note_line(Clock.now(), name, reason)

  // `append_lines` would wait for another program's lock on the note, however long that took.
  note = shelf.note_for(job.target)
  _ = locks.hold_if_present(job.folder, note, ours)
  if file_details.metadata_in(job.folder, note) is some(metadata) and metadata.links > 1 {
    fail InUse { name: note, sign: :hard_link }
  }

  job.folder.append_lines(note, line, header: shelf.note_header(job.target))
  shelf.path_for(job.target, name)
}

// The latest look at any file's links found that this name is free, or is its file's only one.
spec fn has_no_other_name(folder: io.Folder, name: Str) -> Bool {
  last file_details.metadata_in(within, path) returned found
    and within.handle == folder.handle
    and path == name
    and if found is some(metadata) { metadata.links <= 1 }
}

// What becomes of an original that makes way for a waiting entry.
pub type Ousting = delete(Seen) | set_aside(Seen, reason: Text)

// An entry's name here is its path from the job's folder. The copies equal or begin the chosen one.
pub data Choice { chosen: Seen, original: Ousting?, copies: List<Seen> }

pub spec fn Choice.deletes(self, name: Str) -> Bool {
  (@original is some(:delete(original)) and original.name == name)
    or any entry in @copies { entry.name == name }
}

spec fn Choice.deletes_as_examined(self, seen: Seen) -> Bool {
  (@original is some(:delete(original))
      and original.name == seen.name
      and original.stat == seen.stat)
    or any entry in @copies { entry.name == seen.name and entry.stat == seen.stat }
}

// Makes a waiting entry the file, and adds the names of all that it deletes or moves to `done`. The
// entry moves last, so that the same command can finish what was interrupted.
pub fn put_back(job: Job, choice: Choice, edit done: Set<Text>) {
  // Choosing a version never loses another: the chosen entry has all of the bytes that are deleted.
  claim before remove_held(used, held, _) {
    identical(used, job)
      and choice.deletes(held.seen.name)
      and is_redundant(job, held.seen.name, choice.chosen.name)
  }

  // What's deleted has the size and time that were examined, which its last look confirms.
  claim before remove_held(_, held, _) { choice.deletes_as_examined(held.seen) }

  // The chosen entry and its whole path are on the disk first, and both files are locked.
  claim before remove_held(_, held, keeper) {
    is_named(keeper, job.folder, choice.chosen.name)
      and is_locked_by_us(keeper, job.ours())
      and is_locked_by_us(held, job.ours_with(keeper))
      and (any io.File.sync(file) returned _ { file.handle == keeper.file.handle })
      and was_synced(job.folder, "leftovers-set-aside/{job.target}")
      and was_synced(job.folder, "leftovers-set-aside")
      and was_synced(job.folder, "")
  }

  // Only the chosen entry is put in place, and only if it's complete. The one other move is the
  // original's, to its note.
  claim before move_held(used, held, destination) {
    identical(used, job)
      and if destination == job.target {
        is_named(held, job.folder, choice.chosen.name)
          and is_locked_by_us(held, job.ours())
          and is_complete_file(job.folder, choice.chosen.name, job.checks)
      } else {
        choice.original is some(:set_aside(original, reason))
          and is_named(held, job.folder, original.name)
          and is_noted(job, job.target, destination, reason)
      }
  }

  // Nothing changes if an original that's to be set aside can't be added to the note.
  claim before remove_held(_, _, _) {
    choice.original is not some(:set_aside(_, _)) or add_to_note returned _
  }

  claim if succeeds {
    any move_held(_, _, destination) returned _ { destination == job.target }
  }

  // The original stays locked throughout, as if it were a lock file of the entry's.
  keeper =
    locks.hold_again(job.folder, Seen { ..choice.chosen, lock_names: [job.target] }, job.ours())
  require_complete(keeper, job.checks)
  prove keeper.file.name == job.folder.name_of(choice.chosen.name)
  prove is_complete_file(job.folder, choice.chosen.name, job.checks)
  require_movable_entries(job)

  // This comes first, since nothing may change if the note can't be added to.
  noted: (Seen, Text)? = if choice.original is some(:set_aside(original, reason)) {
    (copy original, add_to_note(job, job.target, reason, job.ours_with(keeper)))
  } else {
    none
  }

  // The entry may have been copied here a moment ago, and even its folders may not be on the disk.
  keeper.file.sync()
  job.folder.sync(shelf.folder_for(job.target))
  job.folder.sync(shelf.folder_name)
  job.folder.sync()

  for entry in choice.copies {
    invariant is_complete_file(job.folder, choice.chosen.name, job.checks)

    delete_copy(job, keeper, locks.hold_again(job.folder, entry, job.ours_with(keeper)))
    done.add(entry.name)
  }

  // A new leftover is no rival here, but it may be a save that's under way.
  newcomers.refuse_leftovers(job.folder, job.rules, job.target, job.listed)
  if choice.original is some(:delete(original)) {
    delete_copy(job, keeper, locks.hold_again(job.folder, original, job.ours_with(keeper)))
    done.add(job.target)
  } else if noted is some((original, destination)) {
    move_held(job, locks.hold_again(job.folder, original, job.ours_with(keeper)), destination)
    done.add(job.target)
  }

  move_into_place(job, keeper)
  done.add(choice.chosen.name)
}

spec fn was_synced(folder: io.Folder, path: Str) -> Bool {
  any io.Folder.sync(within, synced) returned _ {
    within.handle == folder.handle and synced == path
  }
}

// Otherwise the original could be deleted for an entry that can't then be moved, as after a run by
// root.
fn require_movable_entries(job: Job) {
  place = job.folder.subfolder(shelf.folder_for(job.target))
  if FileControl.check_write_access_in(place.handle, "", false) is :failed(reason) {
    fail place.error("", reason)
  }
}

// Removes a file's set-aside folder if nothing is waiting in it, and then the shelf if it's empty.
pub fn clear_shelf(folder: io.Folder, target: Str) {
  // The only file that goes is the note, once it has nothing left to explain.
  claim before io.Folder.remove(within, path, _) {
    within.handle == folder.handle
      and path == "leftovers-set-aside/{target}/WHY.txt"
      and any shelf.has_waiting(asked_in, file) returned false {
        asked_in.handle == folder.handle and file == target
      }
  }

  claim before io.Folder.remove_folder_if_empty(_, path, _) {
    path == "leftovers-set-aside/{target}" or path == "leftovers-set-aside"
  }

  if shelf.has_waiting(folder, target) { return }
  folder.remove(shelf.note_for(target))
  _ = folder.remove_folder_if_empty(shelf.folder_for(target))
  _ = folder.remove_folder_if_empty(shelf.folder_name)
}

// No other file is deleted or moved but by the two functions below. A lock lasts until its file is
// closed, and what a function borrows can't be, so every lock in their arguments is held during the
// change.

fn remove_held(job: Job, held: Held, keeper: Held) {
  claim before io.Folder.remove(within, name, _) {
    within.handle == job.folder.handle
      and name == held.seen.name
      and is_confirmed(job.folder, held.seen)
  }

  refuse_new_guards(job, keeper)
  refuse_new_guards(job, held)
  locks.confirm_unchanged(job.folder, keeper.seen)
  locks.confirm_unchanged(job.folder, held.seen)

  // This needs no sync, since a copy that comes back after a power cut does no harm.
  job.folder.remove(held.seen.name, durable: false)
}

fn move_held(job: Job, held: Held, destination: Str) {
  claim before io.Folder.rename_new(within, from, to, durable, into) {
    within.handle == job.folder.handle
      and into is none
      and durable
      and from == held.seen.name
      and to == destination
      and is_confirmed(job.folder, held.seen)
  }

  // The rename would do this itself, but it can take seconds, which mustn't follow the last look.
  held.file.sync()

  refuse_new_guards(job, held)
  locks.confirm_unchanged(job.folder, held.seen)
  job.folder.rename_new(held.seen.name, destination)
}

fn refuse_new_guards(job: Job, held: Held) {
  for stem in [job.target, held.seen.name[..]] {
    if stem.has('/') { continue }  // It's a waiting entry, and patterns only name files beside it.
    newcomers.refuse_guards(job.folder, job.rules, stem, name => {
      job.lock_files.any(each => each.seen.name == name)
        or held.lock_files.any(each => each.seen.name == name)
    })
  }
}
