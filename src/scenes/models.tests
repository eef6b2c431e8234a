// What should become of a folder, and what must never happen to it, worked out slowly from the
// documents. Nothing here calls the program's own code, so the two can't share a slip.
import server/scenarios { read_file }
import ./helpers { a_set_aside, files_now }
import ./samples { Spelling, spell }

pub fn is_complete(text: Str) -> Bool { text.ends_with(".") }

// What SPEC.md and README.md say becomes of one group, worked out by comparing every pair.
pub fn model_of_run(original: Text?, leftovers: [Text]) -> (Text?, List<Text>) {
  var complete = leftovers.filter(text => is_complete(text)).sorted()
  complete.dedup()
  kept = if original is some(text) and is_complete(text) { [text] } else { List<Text>() }
  versions = complete.filter(text => {
    not kept.any(other => other.starts_with(text))
      and not complete.any(other => other != text and other.starts_with(text))
  })

  fragments = leftovers.filter(text => not (kept + complete).any(other => other.starts_with(text)))
  if original is none and versions is [only] { return (only, fragments.sorted()) }
  (original, (versions + fragments).sorted())
}

// With --older-than, every leftover is compared as in `model_of_run`, but only older ones can move.
pub fn model_of_nightly(original: Text?, older: [Text], recent: [Text]) -> (Text?, List<Text>) {
  (in_place, doubtful) = model_of_run(original, older + recent)
  fragments = older.filter(text => not is_complete(text) and doubtful.has(text))
  versions = doubtful.filter(text => is_complete(text) and older.has(text))
  is_restored = in_place is some(text) and older.has(text)
  (if is_restored { in_place } else { original }, (versions + fragments).sorted())
}

// The older ones that stay where they are: a run on them alone wouldn't delete them, but they begin
// a recent, complete one.
pub fn model_of_left(original: Text?, older: [Text], recent: [Text]) -> List<Text> {
  var (in_place, needed) = model_of_run(original, older)
  if original is none and in_place is some(text) { needed.push(text) }
  needed
    .filter(text => recent.any(other => {
      is_complete(other) and other != text and other.starts_with(text)
    }))
    .sorted()
}

// What README.md says that --waiting prints of one entry.
pub fn model_of_listing(text: Str, original: Text?) -> Text {
  size = if text.size == 1 { "1 byte" } else { "{text.size} bytes" }
  what = size + if is_complete(text) { ", complete" } else { ", fails `ends-with .`" }
  other = original else return what
  if other.starts_with(text) { return "{what}, equals or begins the original" }
  if text.starts_with(other) { return "{what}, goes on from the original" }
  "{what}, differs from the original"
}

// The files that are left after --keep, by README.md's table of its verdicts.
pub fn model_of_keep(before: Map<Text, Text>, path: Str) -> Map<Text, Text> {
  chosen = before.get(path) else panic("it's one of the entries")
  if not is_complete(chosen) { return before }
  var after = before.filter((name, text) => name != "a.txt" and not chosen.starts_with(text))
  if before.get("a.txt") is some(original) and not chosen.starts_with(original) {
    after[
      if before.has("{a_set_aside}/a.txt") {
        "{a_set_aside}/a.txt.2"
      } else {
        "{a_set_aside}/a.txt"
      }
    ] = original
  }

  after["a.txt"] = chosen
  after
}

const possible_files: List<Text> = ["a.txt", ".a.txt", "..a.txt", "...a.txt"]

// The files that a stray may be a leftover of, found by spelling all of theirs. As README.md says,
// those that exist rule out the others.
pub fn may_be_for(name: Str, originals: [Text]) -> List<Text> {
  fitting = possible_files.filter(file => Spelling.all.any(first => {
    first.of(file) == name or Spelling.all.any(second => spell(file, [first, second]) == name)
  }))

  existing = fitting.filter(file => originals.has(file))
  if existing.is_empty() { fitting } else { existing }
}

// Returns a/b.txt for that file and for each of its leftovers, wherever they've been set aside.
fn intended_file(path: Str) -> Text {
  path.replace("leftovers-set-aside/", "").cut_text(".txt").0 + ".txt"
}

// The rules of NOTES.md, as they look from outside. They hold however a run ends.
pub fn expect_no_harm(before: [(Text, Text)]) {
  after = files_now()
  for (path, text) in before {
    target = intended_file(path)
    if path == target { expect after.get(path) == text }

    copies = after.filter_map((name, kept) => if intended_file(name) == target {
      Text(kept)
    } else {
      none
    })

    expect copies.any(kept => kept == text or (is_complete(kept) and kept.starts_with(text)))
  }

  for path, text in after {
    target = intended_file(path)
    if path.contains("leftovers-set-aside/") {
      (folder, name) = path.cut_last('/')
      expect (try read_file("top/{folder}/WHY.txt")).contains(" {try name}: editor ")
    } else if not before.has((path, text)) {
      expect path == target and is_complete(text)
      expect before.all(((name, old_text)) => {
        intended_file(name) != target or not is_complete(old_text) or text.starts_with(old_text)
      })
    }
  }
}

// Rules 7, 9 and 10 of NOTES.md, for a choice of "New.". They hold however a run ends.
pub fn expect_no_version_lost(before: [(Text, Text)]) {
  after = files_now()
  kept = after.filter((path, _) => path == "a.txt" or path.starts_with(a_set_aside))
  for (path, text) in before {
    if path == "a.txt" or path.starts_with(a_set_aside) {
      expect kept.any((_, other) => other.starts_with(text))
    } else {
      expect after.get(path) == text
    }
  }

  for path, text in kept {
    if path.strip_prefix("{a_set_aside}/") is some(name) {
      expect (try read_file("top/{a_set_aside}/WHY.txt")).contains(" {name}: ")
    } else {
      expect text == "New." or before.has((path, text))
    }
  }
}
