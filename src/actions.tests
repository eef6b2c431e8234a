import file_details
import io
import system { FakeDisk }
import ./completeness { Check }
import ./locks { InUse, Seen }

with Fs, Disk, FileInfo, FileControl = FakeDisk.new()

const checks = [Check { condition: :ends_with(".".bytes), wording: "dot" }]

fn top() -> io.Folder { io.Folder.open_or_create("top") }

// Saves a file, and returns it as a survey would have seen it.
fn put(name: Str, text: Str) -> Seen {
  top().save(name, text)
  locks.hold(top(), name).seen
}

fn delete(leftover: Seen) {
  var done = Set<Text>()
  delete_copies(top(), "a", checks, [leftover], edit done)
  expect done.keys() == [leftover.name]
}

test "a copy of the keeper, or of its beginning, is deleted" {
  _ = put("a", "One.")
  delete(put("a~", each("", "On", "One.")))
  expect top().list_names() == ["a"]
}

test "a second name for the keeper is deleted" {
  kept = put("a", "One.")
  file_details.make_hard_link("top/a", "top/a~")
  delete(Seen { name: "a~", stat: kept.stat })
  expect top().list_names() == ["a"]
}

test "nothing is deleted for a keeper that's different, shorter, incomplete or missing" {
  leftover = put("a~", "One. T")
  expect delete(leftover) fails io.Error { reason: :missing, .. }
  _ = put("a", each("Two. Two.", "One.", "One. Tw"))
  expect delete(leftover) fails InUse { name: "a", sign: :changed }
  expect top().exists("a~")
}

test "nothing is deleted once either file has been locked" {
  _ = put("a", "One.")
  leftover = put("a~", "One.")
  writer = top().open(each("a", "a~"))
  writer.lock()
  expect delete(leftover) fails InUse { sign: :locked, .. }
  expect top().exists("a~")
}

test "a keeper that wasn't on the disk yet survives a power cut after its copy is deleted" {
  leftover = put("a~", "One.")
  top().save("a", "One.", durable: false)
  delete(leftover)
  Disk.restart(each(0..10))
  expect io.read_text("top/a") == "One."
}

test "a restored file is the leftover itself, so it keeps its times and permissions" {
  leftover = put("a~", "One.")
  restore(top(), leftover, "a", checks)
  expect top().list_names() == ["a"] and top().stat("a") == leftover.stat
}

test "a restore doesn't replace a file that has appeared" {
  leftover = put("a~", "One.")
  _ = put("a", "New")
  expect restore(top(), leftover, "a", checks) fails InUse { name: "a", sign: :changed }
  expect top().read_text("a") == "New" and top().read_text("a~") == "One."
}

test "a leftover that's incomplete or locked isn't restored" {
  expect restore(top(), put("a~", "On"), "a", checks) fails InUse { sign: :changed, .. }
  leftover = put("a~", "One.")
  _writer = io.lock("top/a~")
  expect restore(top(), leftover, "a", checks) fails InUse { sign: :locked, .. }
  expect top().list_names() == ["a~"]
}
