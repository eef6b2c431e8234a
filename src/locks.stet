// Finds out whether another program is using a file, and keeps others out while this one is.
import io
import system { Disk, FsError }
import unix { FileControl }

pub data InUse { name: Text, sign: Sign }

pub table Sign     | wording: Str {
  locked           | "is locked"
  open_for_writing | "is open for writing"
  changed          | "has changed since it was examined"
  new              | "has appeared since the folder was listed"
  marker           | "marks the file as in use"
  hard_link        | "has another hard link"
}

// A file as it was when it was examined, and the names of the lock files that have to be held to
// change it.
pub data Seen { name: Text, stat: io.Stat, lock_names: List<Text> = [] }

// An open file, which stays locked until this is dropped, along with any lock files of its own.
// But two handles on one file would be in each other's way, so a hard link to a file that's held
// already takes no locks. It's under that one's.
pub type Held {
  pub readonly file: io.File,
  pub readonly seen: Seen,
  pub readonly lock_files: List<Held> = [],
}

// What a run holds already: a group's lock files, and maybe another of its files.
pub data Ours { lock_files: [Held] = [], other: read Held? = none }

// The most that `Disk.lock` takes at once, which is far more than any file. Three of these ranges
// reach as far as it can, which leaves out the last quarter of the offsets that Linux allows.
const range_size = 1 << 61

pub spec fn is_named(held: Held, folder: io.Folder, name: Str) -> Bool {
  held.seen.name == name
    and (any io.Folder.open(within, path) returned file {
      within.handle == folder.handle and path == name and file.handle == held.file.handle
    })
    and any io.File.stat(file) returned stat {
      file.handle == held.file.handle and stat == held.seen.stat
    }
}

// We've got both kinds of lock on this very handle, and found that nobody else has either.
spec fn has_locks(held: Held) -> Bool {
  FileControl.flock(held.file.handle, :exclusive) returned :done
    and Disk.lock(held.file.handle, 0, range_size, :shared) returned :done
    and Disk.is_locked(held.file.handle, 0, range_size) returned :unlocked
}

spec fn is_lock_on(held: Held, file: io.Stat) -> Bool {
  has_locks(held) and held.seen.stat.is_same_file(file)
}

spec fn has_lock_on(held: [Held], file: io.Stat) -> Bool {
  any each in held { is_lock_on(each, file) }
}

spec fn Held.covers(self, file: io.Stat) -> Bool {
  is_lock_on(self, file) or has_lock_on(@lock_files, file)
}

spec fn Ours.covers(self, more: [Held], file: io.Stat) -> Bool {
  has_lock_on(more, file)
    or has_lock_on(@lock_files, file)
    or (@other is some(other) and other.covers(file))
}

// It has the locks itself, or is a hard link to a file that has them.
pub spec fn is_locked_by_us(held: Held, ours: Ours) -> Bool {
  has_locks(held) or ours.covers(held.lock_files, held.seen.stat)
}

// The file was listed, but had gone by the time that we came to lock it.
pub spec fn was_missing(folder: io.Folder, name: Str) -> Bool {
  any hold_if_present(within, asked) returned none {
    within.handle == folder.handle and asked == name
  }
}

// Nobody else had a lock on the file when we tried it, which `hold` claims of each call that
// returns.
pub spec fn was_free(folder: io.Folder, name: Str) -> Bool {
  was_missing(folder, name)
    or any hold(within, asked, _, _) returned _ { within.handle == folder.handle and asked == name }
}

// The name has gone, or the file that it led to is locked by what the run held already, or by one
// of the lock files that it has just added to that.
pub spec fn is_held_by_run(ours: Ours, more: [Held], folder: io.Folder, name: Str) -> Bool {
  was_missing(folder, name) or any hold(within, asked, _, _) returned named {
    within.handle == folder.handle and asked == name and ours.covers(more, named.seen.stat)
  }
}

// The name has gone, or the file that it led to is locked by what one deletion or move borrows: its
// group's lock files, and its two files, which may be one.
pub spec fn is_held_by_change(
  lock_files: [Held],
  held: Held,
  other: Held,
  folder: io.Folder,
  name: Str,
) -> Bool {
  was_missing(folder, name) or any hold(within, asked, _, _) returned named {
    file = named.seen.stat
    within.handle == folder.handle
      and asked == name
      and (has_lock_on(lock_files, file) or held.covers(file) or other.covers(file))
  }
}

// The latest look at any name found that this one still leads to the file, just as it was.
pub spec fn is_confirmed(folder: io.Folder, seen: Seen) -> Bool {
  last io.Folder.stat(within, name) returned stat
    and within.handle == folder.handle
    and name == seen.name
    and stat == seen.stat
}

// The file is only opened to read, so that it can be read-only, and no watcher takes it for saved.
// Between them, `ours` and `more` have to have all that the run holds, or it may meet its own lock.
pub fn hold(folder: io.Folder, name: Str, ours: Ours, more: [Held] = []) -> Held {
  claim if succeeds {
    is_named(result, folder, name) and (has_locks(result) or ours.covers(more, result.seen.stat))
  }

  claim if succeeds { result.file.name == folder.name_of(name) }

  // Another program's lock is never mistaken for anything else, such as a missing file.
  claim if FileControl.flock returned :failed(:busy)
      or Disk.lock returned :failed(:busy)
      or Disk.is_locked returned :locked {
    fails InUse
  }

  // It never lets a lock go.
  claim before FileControl.flock(_, mode) { mode is :exclusive }
  claim before Disk.lock(_, _, _, mode) { mode is :shared }

  file = folder.open(name)
  stat = file.stat()
  var held = Held { file, seen: Seen { name, stat } }
  if (ours.find(stat) else find(more, stat)) is some(first) {
    // Its locks are tried again, since they don't keep another program from taking a shared range.
    lock(first, name)
    refuse_writers(folder, name)
  } else {
    lock(held, name)
    refuse_writers(folder, name)
    held.seen.stat = held.file.stat()  // It may have changed before it was locked.
  }

  held
}

// This looks in the order in which they were taken, so it finds the one that has the file's locks.
fn Ours.find(self, file: io.Stat) -> read Held? {
  if find(@lock_files, file) is some(first) { return first }
  other = try @other
  if find(other.lock_files, file) is some(first) { return first }
  if other.seen.stat.is_same_file(file) { other } else { none }
}

fn find(held: [Held], file: io.Stat) -> read Held? {
  held.first_where(each => each.seen.stat.is_same_file(file))
}

// Linux has two kinds of lock that don't see each other, flock's and fcntl's, so this takes both.
fn lock(held: Held, name: Str) {
  if FileControl.flock(held.file.handle, :exclusive) is :failed(reason) {
    refuse_lock(held.file, name, reason)
  }

  lock_range(held.file, name, 0)
  lock_range(held.file, name, range_size)
  lock_range(held.file, name, 2 * range_size)
}

fn lock_range(file: io.File, name: Str, at: Int) {
  // A reader can only take a shared range, which doesn't conflict with another reader's.
  if Disk.lock(file.handle, at, range_size, :shared) is :failed(reason) {
    refuse_lock(file, name, reason)
  }

  match Disk.is_locked(file.handle, at, range_size) {
    :unlocked => {}
    :locked => fail InUse { name, sign: :locked }
    :failed(reason) => fail file.error(reason)
  }
}

fn refuse_lock(file: io.File, name: Str, reason: FsError) {
  if reason is :busy { fail InUse { name, sign: :locked } }
  fail file.error(reason)
}

// Many writers take no lock. Linux can't tell of another user's file, and then only locks count.
fn refuse_writers(folder: io.Folder, name: Str) {
  if folder.is_open_for_writing(name) == true { fail InUse { name, sign: :open_for_writing } }
}

pub fn hold_if_present(folder: io.Folder, name: Str, ours: Ours, more: [Held] = []) -> Held? {
  claim if succeeds and result is none { hold failed io.Error { reason: :missing, .. } }

  hold(folder, name, ours, more) catch io.Error { reason: :missing, .. } { return none }
}

pub fn hold_lock_files(folder: io.Folder, names: [Text], ours: Ours) -> List<Held> {
  claim if succeeds {
    every name in names {
      is_held_by_run(ours, result, folder, name) and was_free(folder, name)
    }
  }

  var held = List<Held>()
  for name in names {
    lock_file = hold_if_present(folder, name, ours, held) else continue
    held.push(lock_file)
  }

  held
}

// Like `hold`, for a file that has lock files of its own.
pub fn hold_with(folder: io.Folder, name: Str, lock_names: [Text], ours: Ours) -> Held {
  claim if succeeds {
    is_named(result, folder, name)
      and is_locked_by_us(result, ours)
      and every each in lock_names { is_held_by_run(ours, result.lock_files, folder, each) }
  }

  lock_files = hold_lock_files(folder, lock_names, ours)
  held = hold(folder, name, ours, lock_files)
  Held { ..held, lock_files }
}

// Like `hold`, but the name has to lead to the file that was examined, just as it was then. This
// holds its lock files too.
pub fn hold_again(folder: io.Folder, seen: Seen, ours: Ours) -> Held {
  claim if succeeds {
    is_named(result, folder, seen.name)
      and is_locked_by_us(result, ours)
      and every name in seen.lock_names { is_held_by_run(ours, result.lock_files, folder, name) }
  }

  claim if succeeds { result.file.name == folder.name_of(seen.name) }
  claim if succeeds { result.seen.stat == seen.stat }

  held = hold_with(folder, seen.name, seen.lock_names, ours)
  if held.seen.stat != seen.stat { fail InUse { name: seen.name, sign: :changed } }
  held
}

// Locks don't stop a program that ignores them, so call this last thing before a change.
pub fn confirm_unchanged(folder: io.Folder, seen: Seen) {
  refuse_writers(folder, seen.name)
  if folder.stat(seen.name) != seen.stat { fail InUse { name: seen.name, sign: :changed } }
}
