import file_details
import io
import system { FakeDisk }
import ./completeness { Check }
import ./grouping { Group }
import ./jobs { Job }
import ./locks { InUse, Ours, Seen }
import ./rule_file
import ./shelf

with Fs, Disk, FileInfo, FileControl = FakeDisk.new()

const checks = [Check { condition: :ends_with(".".bytes), wording: "dot" }]

const no_rules = rule_file.parse("") catch _ { panic("an empty file has no mistakes") }
const no_names = Set<Text>()

fn top() -> io.Folder { io.Folder.open_or_create("top") }

// Every test's group is that of the file a.
fn job_in(folder: io.Folder) -> Job {
  Job {
    folder,
    rules: no_rules,
    listed: no_names,
    target: "a",
    checks,
    lock_files: [],
    group: proof_only(Group { target: "a" }),
    entries: proof_only([]),
  }
}

// Saves a file, and returns it as a survey would have seen it.
fn put(name: Str, text: Str) -> Seen {
  top().save(name, text)
  locks.hold(top(), name, Ours {}).seen
}

fn delete(leftover: Seen) {
  var done = Set<Text>()
  delete_copies(job_in(top()), "a", [], [leftover], edit done)
  expect done.keys() == [leftover.name]
}

test "a copy of the keeper, or of its beginning, is deleted" {
  _ = put("a", "One.")
  delete(put("a~", each("", "On", "One.")))
  expect top().list_names() == ["a"]
}

test "a second name for the keeper is deleted" {
  kept = put("a", "One.")
  file_details.make_hard_link("top/a", "top/a~")
  delete(Seen { name: "a~", stat: kept.stat })
  expect top().list_names() == ["a"]
}

test "a second name for the keeper stays if it has since become another file" {
  kept = put("a", "One.")
  top().save("a~", "One.")
  expect delete(Seen { name: "a~", stat: kept.stat }) fails InUse { name: "a~", sign: :changed }
  expect top().exists("a~")
}

test "nothing is deleted for a keeper that's different, shorter, incomplete or missing" {
  leftover = put("a~", "One. T")
  expect delete(leftover) fails io.Error { reason: :missing, .. }
  _ = put("a", each("Two. Two.", "One.", "One. Tw"))
  expect delete(leftover) fails InUse { name: "a", sign: :changed }
  expect top().exists("a~")
}

test "nothing is deleted once either file has been locked" {
  _ = put("a", "One.")
  leftover = put("a~", "One.")
  writer = top().open(each("a", "a~"))
  writer.lock()
  expect delete(leftover) fails InUse { sign: :locked, .. }
  expect top().exists("a~")
}

test "a second name for the keeper stays while its lock file is held" {
  kept = put("a", "One.")
  file_details.make_hard_link("top/a", "top/a~")
  _writer = io.lock("top/a~.lock")
  expect delete(Seen { name: "a~", stat: kept.stat, lock_names: ["a~.lock"] }) fails InUse {
    name: "a~.lock",
    sign: :locked,
  }
}

test "a keeper that wasn't on the disk yet survives a power cut after its copy is deleted" {
  leftover = put("a~", "One.")
  top().save("a", "One.", durable: false)
  delete(leftover)
  Disk.restart(each(0..10))
  expect io.read_text("top/a") == "One."
}

test "a restored file is the leftover itself, so it keeps its times and permissions" {
  leftover = put("a~", "One.")
  restore(job_in(top()), leftover)
  expect top().list_names() == ["a"] and top().stat("a") == leftover.stat
}

test "a restore doesn't replace a file that has appeared" {
  leftover = put("a~", "One.")
  _ = put("a", "New")
  expect restore(job_in(top()), leftover) fails InUse { name: "a", sign: :changed }
  expect top().read_text("a") == "New" and top().read_text("a~") == "One."
}

test "a leftover that's incomplete or locked isn't restored" {
  expect restore(job_in(top()), put("a~", "On")) fails InUse { sign: :changed, .. }
  leftover = put("a~", "One.")
  _writer = io.lock("top/a~")
  expect restore(job_in(top()), leftover) fails InUse { sign: :locked, .. }
  expect top().list_names() == ["a~"]
}

test "a leftover is set aside with its reason, and never over an earlier one" {
  set_aside(job_in(top()), put("a~", "First"), "one reason")
  set_aside(job_in(top()), put("a~", "Second"), "another\nreason")
  expect top().list_names() == ["leftovers-set-aside"]
  expect top().read_text("leftovers-set-aside/a/a~") == "First"
  expect top().read_text("leftovers-set-aside/a/a~.2") == "Second"
  expect top().read_text("leftovers-set-aside/a/WHY.txt").lines() == [
    "Leftovers of a. Move any that you want back, and then remove this folder.",
    "2027-03-01 a~: one reason",
    "2027-03-01 a~.2: another\u{FFFD}reason",
  ]
}

test "a name that's the note's, or as long as a name can be, is set aside too" {
  name: Text = each("WHY.txt", "é".repeat(127) + "~")
  for text in ["First", "Second"] { set_aside(job_in(top()), put(name, text), "why") }
  expect top().list_names("leftovers-set-aside/a").size == 3
}

test "a leftover stays if it's locked, or if its explanation can't be saved" {
  leftover = put("a~", "First")
  writer = io.lock("top/a~")
  expect set_aside(job_in(top()), leftover, "why") fails InUse { sign: :locked, .. }
  _ = take writer
  Fs.free_bytes = 0
  expect set_aside(job_in(top()), leftover, "why") fails io.Error { reason: :full, .. }
  expect top().exists("a~")
}

test "leftovers are waiting until a person has taken the last one away" {
  expect not shelf.has_waiting(top(), "a")
  set_aside(job_in(top()), put("a~", "First"), "why")
  expect shelf.has_waiting(top(), "a") and not shelf.has_waiting(top(), "b")
  top().remove("leftovers-set-aside/a/a~")
  expect not shelf.has_waiting(top(), "a")
}

test "a leftover is synced before the last look at it, since that can take seconds" {
  folder = top()
  held = locks.hold_again(folder, put("a~", "One."), Ours {})
  folder.save("a~", "Tw")
  expect move_held(job_in(folder), held, "a") fails InUse { sign: :changed, .. }

  // Whichever of the two comes first stops the move.
  Fs.failing_syncs = 1
  expect move_held(job_in(folder), held, "a") fails io.Error { .. }
}

test "a leftover stays if another program has locked its note" {
  set_aside(job_in(top()), put("a~", "First"), "why")
  reader = top().open("leftovers-set-aside/a/WHY.txt")
  reader.lock(0s, shared: each(true, false))
  expect set_aside(job_in(top()), put("a~", "Second"), "why") fails InUse { sign: :locked, .. }
  expect top().exists("a~")
}

const set_aside_folder = "leftovers-set-aside/a"

fn put_waiting(name: Str, text: Str) -> Seen {
  top().make_folders(set_aside_folder)
  put("{set_aside_folder}/{name}", text)
}

fn choose(chosen: Seen, original: Ousting?, copies: [Seen] = []) {
  var done = Set<Text>()
  put_back(job_in(top()), Choice { chosen, original, copies }, edit done)
}

test "an entry that's put back is renamed, and what it covers is deleted" {
  chosen = put_waiting("new", "One.")
  choose(chosen, :delete(put("a", "On")), [put_waiting("copy", "One.")])
  expect top().stat("a") == chosen.stat and top().list_names(set_aside_folder).is_empty()
}

test "an original that's replaced is set aside with its reason, and never over an entry" {
  choose(put_waiting("a", "New."), :set_aside(put("a", "Old."), "why"))
  expect top().read_text("a") == "New." and top().read_text("{set_aside_folder}/a.2") == "Old."
  expect top().read_text("{set_aside_folder}/WHY.txt").ends_with(" a.2: why\n")
}

test "nothing is deleted for an entry that's incomplete or doesn't cover it" {
  original = put("a", "One. Tw")
  chosen = put_waiting("new", each("One. Two", "One.", "Two. Two."))
  expect choose(chosen, :delete(original)) fails InUse { sign: :changed, .. }
  expect top().stat("a") == original.stat and top().stat(chosen.name) == chosen.stat
}

test "nothing that has changed since it was examined is deleted, even if the entry covers it" {
  (original, other) = (put("a", "On"), put_waiting("copy", "On"))
  changed = each(original.name, other.name)
  top().save(changed, "One")
  expect choose(put_waiting("new", "One."), :delete(original), [other]) fails InUse {
    sign: :changed,
    ..,
  }

  expect top().read_text(changed) == "One"
}

test "an entry doesn't replace a file that has appeared" {
  chosen = put_waiting("new", "One.")
  _ = put("a", "New")
  expect choose(chosen, none) fails InUse { name: "a", sign: :changed }
  expect top().read_text("a") == "New" and top().stat(chosen.name) == chosen.stat
}

test "nothing changes once the original, the chosen entry or the note has been locked" {
  (original, chosen) = (put("a", "Old."), put_waiting("new", "New."))
  copies = [put_waiting("copy", "N")]
  note = put_waiting("WHY.txt", "")
  writer = top().open(each(original.name, chosen.name, note.name))
  writer.lock()
  expect choose(chosen, :set_aside(original, "why"), copies) fails InUse { sign: :locked, .. }
  for seen in [original, chosen, note, copies[0]] { expect top().stat(seen.name) == seen.stat }
}

test "the original stays if its entry can't be moved out of its folder" {
  (original, chosen) = (put("a", "On"), put_waiting("new", "One."))
  file_details.set_metadata(top(), set_aside_folder, mode: 0o555)
  expect choose(chosen, :delete(original)) fails io.Error { reason: :denied, .. }
  expect top().stat("a") == original.stat
}

test "an entry that wasn't on the disk yet survives a power cut after the original is deleted" {
  original = put("a", "One")
  top().make_folders(set_aside_folder, durable: false)
  top().save("{set_aside_folder}/new", "One.", durable: false)
  chosen = copy locks.hold(top(), "{set_aside_folder}/new", Ours {}).seen
  choose(chosen, :delete(original))
  Disk.restart(each(0..10))
  expect io.read_text("top/a") == "One."
}
