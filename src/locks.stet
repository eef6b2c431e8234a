// Finds out whether another program is using a file, and keeps others out while this one is.
import io
import system { Disk, FsError }
import unix { FileControl }

pub data InUse { name: Text, sign: Sign }

pub table Sign     | wording: Str {
  locked           | "is locked"
  open_for_writing | "is open for writing"
  changed          | "has changed since it was examined"
  new              | "has appeared since the folder was listed"
  marker           | "marks the file as in use"
}

// A file as it was when it was examined, and the lock files that have to be held to change it.
pub data Seen { name: Text, stat: io.Stat, lock_files: List<Text> = [] }

// An open file, which stays locked until this is dropped, along with any lock files of its own.
pub type Held {
  pub readonly file: io.File,
  pub readonly seen: Seen,
  pub readonly lock_files: List<Held> = [],
}

// The most that `Disk.lock` takes at once, which is far more than any file. Three of these ranges
// reach as far as it can, which leaves out the last quarter of the offsets that Linux allows.
const range_size = 1 << 61

pub spec fn is_named(held: Held, folder: io.Folder, name: Str) -> Bool {
  held.seen.name == name
    and (any io.Folder.open(within, path) returned file {
      within.handle == folder.handle and path == name and file.handle == held.file.handle
    })
    and any io.File.stat(file) returned stat {
      file.handle == held.file.handle and stat == held.seen.stat
    }
}

// We've got both kinds of lock on this very handle, and found that nobody else has either.
pub spec fn is_locked_by_us(held: Held) -> Bool {
  FileControl.flock(held.file.handle, :exclusive) returned :done
    and Disk.lock(held.file.handle, 0, range_size, :shared) returned :done
    and Disk.is_locked(held.file.handle, 0, range_size) returned :unlocked
}

// The file was listed, but had gone by the time that we came to lock it.
pub spec fn was_missing(folder: io.Folder, name: Str) -> Bool {
  any hold_if_present(within, asked) returned none {
    within.handle == folder.handle and asked == name
  }
}

// Nobody else had a lock on the file when we tried it.
pub spec fn was_free(folder: io.Folder, name: Str) -> Bool {
  was_missing(folder, name)
    or any hold(_, _) returned held { is_named(held, folder, name) and is_locked_by_us(held) }
}

pub spec fn is_among(held: [Held], folder: io.Folder, name: Str) -> Bool {
  was_missing(folder, name)
    or any each in held { is_named(each, folder, name) and is_locked_by_us(each) }
}

// The latest look at any name found that this one still leads to the file, just as it was.
pub spec fn is_confirmed(folder: io.Folder, seen: Seen) -> Bool {
  last io.Folder.stat(within, name) returned stat
    and within.handle == folder.handle
    and name == seen.name
    and stat == seen.stat
}

// Linux has two kinds of lock that don't see each other, flock's and fcntl's, so this takes both.
// The file is only opened to read, so that it can be read-only, and no watcher takes it for saved.
pub fn hold(folder: io.Folder, name: Str) -> Held {
  claim if succeeds { is_named(result, folder, name) and is_locked_by_us(result) }
  claim if succeeds { result.file.name == folder.name_of(name) }

  // Another program's lock is never mistaken for anything else, such as a missing file.
  claim if FileControl.flock returned :failed(:busy)
      or Disk.lock returned :failed(:busy)
      or Disk.is_locked returned :locked {
    fails InUse
  }

  // It never lets a lock go.
  claim before FileControl.flock(_, mode) { mode is :exclusive }
  claim before Disk.lock(_, _, _, mode) { mode is :shared }

  file = folder.open(name)
  if FileControl.flock(file.handle, :exclusive) is :failed(reason) {
    refuse_lock(file, name, reason)
  }

  lock_range(file, name, 0)
  lock_range(file, name, range_size)
  lock_range(file, name, 2 * range_size)
  refuse_writers(folder, name)
  stat = file.stat()
  Held { file, seen: Seen { name, stat } }
}

fn lock_range(file: io.File, name: Str, at: Int) {
  // A reader can only take a shared range, which doesn't conflict with another reader's.
  if Disk.lock(file.handle, at, range_size, :shared) is :failed(reason) {
    refuse_lock(file, name, reason)
  }

  match Disk.is_locked(file.handle, at, range_size) {
    :unlocked => {}
    :locked => fail InUse { name, sign: :locked }
    :failed(reason) => fail file.error(reason)
  }
}

fn refuse_lock(file: io.File, name: Str, reason: FsError) {
  if reason is :busy { fail InUse { name, sign: :locked } }
  fail file.error(reason)
}

// Many writers take no lock. Linux can't tell of another user's file, and then only locks count.
fn refuse_writers(folder: io.Folder, name: Str) {
  if folder.is_open_for_writing(name) == true { fail InUse { name, sign: :open_for_writing } }
}

pub fn hold_if_present(folder: io.Folder, name: Str) -> Held? {
  claim if succeeds and result is none { hold failed io.Error { reason: :missing, .. } }

  hold(folder, name) catch io.Error { reason: :missing, .. } { return none }
}

pub fn hold_lock_files(folder: io.Folder, names: [Text]) -> List<Held> {
  claim if succeeds {
    every name in names { is_among(result, folder, name) and was_free(folder, name) }
  }

  names.filter_map(name => hold_if_present(folder, name))
}

// Like `hold`, for a file that has lock files of its own.
pub fn hold_with(folder: io.Folder, name: Str, lock_names: [Text]) -> Held {
  claim if succeeds {
    is_named(result, folder, name)
      and is_locked_by_us(result)
      and every each in lock_names { is_among(result.lock_files, folder, each) }
  }

  lock_files = hold_lock_files(folder, lock_names)
  held = hold(folder, name)
  Held { ..held, lock_files }
}

// Like `hold`, but the name has to lead to the file that was examined, just as it was then. This
// holds its lock files too.
pub fn hold_again(folder: io.Folder, seen: Seen) -> Held {
  claim if succeeds {
    is_named(result, folder, seen.name)
      and is_locked_by_us(result)
      and every name in seen.lock_files { is_among(result.lock_files, folder, name) }
  }

  held = hold_with(folder, seen.name, seen.lock_files)
  if held.seen.stat != seen.stat { fail InUse { name: seen.name, sign: :changed } }
  held
}

// Like `hold_again`, for a file that may be a hard link to one that's held already. It's then under
// that one's lock, which can't be taken twice.
pub fn hold_beside(folder: io.Folder, seen: Seen, other: Held) -> Held {
  claim if succeeds {
    is_named(result, folder, seen.name)
      and (is_locked_by_us(result) or result.seen.stat.is_same_file(other.seen.stat))
      and every name in seen.lock_files { is_among(result.lock_files, folder, name) }
  }

  if not seen.stat.is_same_file(other.seen.stat) { return hold_again(folder, seen) }
  lock_files = hold_lock_files(folder, seen.lock_files)
  file = folder.open(seen.name)
  if file.stat() != seen.stat { fail InUse { name: seen.name, sign: :changed } }
  Held { file, seen, lock_files }
}

// Locks don't stop a program that ignores them, so call this last thing before a change.
pub fn confirm_unchanged(folder: io.Folder, seen: Seen) {
  refuse_writers(folder, seen.name)
  if folder.stat(seen.name) != seen.stat { fail InUse { name: seen.name, sign: :changed } }
}
