import file_details
import io
import system { Disk, FakeDisk }
import unix { FileControl }

fn disk_with_file() -> FakeDisk {
  var disk = FakeDisk.new()
  disk.files["top/a"] = "contents".bytes
  disk
}

with Fs, Disk, FileInfo, FileControl = disk_with_file()

fn top() -> io.Folder { io.Folder.open_to_edit("top") }

test "another program's flock is noticed, whether or not it's shared" {
  other = top().open("a")
  other.lock(0s, shared: each(true, false))
  expect hold(top(), "a", Ours {}) fails InUse { sign: :locked, .. }
  other.unlock()
  expect hold(top(), "a", Ours {}) succeeds
}

test "a lock on any range is noticed, even beyond the end" {
  other = top().open_to_write("a")
  expect Disk.lock(
    other.handle,
    each(0, 1 << 40, (1 << 61) - 1, 1 << 61, (1 << 62) - 1, 1 << 62),
    1,
    each(:shared, :exclusive),
  ) == :done
  expect hold(top(), "a", Ours {}) fails InUse { sign: :locked, .. }
}

test "a writer is noticed without a lock, and a reader doesn't count" {
  _reader = top().open("a")
  seen = copy hold(top(), "a", Ours {}).seen
  _writer = top().open_to_write("a")
  expect hold(top(), "a", Ours {}) fails InUse { sign: :open_for_writing, .. }
  expect confirm_unchanged(top(), seen) fails InUse { sign: :open_for_writing, .. }
}

test "a held file keeps others out until it's dropped" {
  held = hold(top(), "a", Ours {})
  other = top().open_to_write("a")
  expect FileControl.flock(other.handle, :shared) == :failed(:busy)
  expect Disk.lock(other.handle, 0, 1, :exclusive) == :failed(:busy)
  _ = take held
  expect FileControl.flock(other.handle, :exclusive) == :done
}

test "a disk that has no locks is a failure, and doesn't mean that a file is free" {
  Fs.has_flock = false
  expect hold(top(), "a", Ours {}) fails io.Error { reason: :unsupported, .. }
}

test "a file that was replaced is noticed, even by the same bytes" {
  seen = copy hold(top(), "a", Ours {}).seen
  expect confirm_unchanged(top(), seen) succeeds
  top().save("a", "contents")
  expect hold_again(top(), seen, Ours {}) fails InUse { sign: :changed, .. }
  expect confirm_unchanged(top(), seen) fails InUse { sign: :changed, .. }
}

test "a file stays locked when a second name for it is dropped" {
  file_details.make_hard_link("top/a", "top/b")
  first = hold(top(), "a", Ours {})
  _ = hold(top(), "b", Ours { other: first })
  other = top().open_to_write("b")
  expect FileControl.flock(other.handle, :shared) == :failed(:busy)
  expect Disk.lock(other.handle, 0, 1, :exclusive) == :failed(:busy)
}

test "a range that's locked after one name is held is noticed under the next" {
  file_details.make_hard_link("top/a", "top/b")
  first = hold(top(), "a", Ours {})
  other = top().open("b")
  expect Disk.lock(other.handle, 0, 1, :shared) == :done
  expect hold(top(), "b", Ours { other: first }) fails InUse { name: "b", sign: :locked }
}
