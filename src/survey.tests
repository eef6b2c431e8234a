import io
import system { FakeDisk }
import ./completeness { Check }
import ./grouping { Group, Leftover }
import ./locks { InUse, Ours }

with Fs, Disk, FileInfo, FileControl = FakeDisk.new()

// The original is named "file", and the leftovers "0", "1" and so on.
fn examine_files(original: Text?, leftovers: [Text]) -> Survey {
  io.make_folders("top")
  if original is some(text) { Fs.files["top/file"] = copy text.bytes }
  var group = Group { target: "file" }
  for at, text in leftovers {
    Fs.files["top/{at}"] = copy text.bytes
    group.leftovers.push(Leftover { name: "{at}", origin: "" })
  }

  checks = [Check { condition: :ends_with(".".bytes), wording: "dot" }]
  examine(io.Folder.open_to_edit("top"), group, checks, Ours {})
}

test "each leftover is covered, a version or a fragment" {
  survey = examine_files("one.", ["on", "two.", "t", "six"])
  expect survey.original == :complete
  expect survey.leftovers.map(each => (each.seen.name, each.finding))
    == [("1", :version), ("3", :fragment("dot")), ("0", :covered("file")), ("2", :covered("1"))]
}

test "an incomplete file covers nothing" {
  survey = examine_files("one. tw", ["one. tw", "one."])
  expect survey.original == :incomplete("dot")
  expect survey.leftovers.map(each => each.finding) == [:fragment("dot"), :version]
}

test "one file in use stops the whole group" {
  io.make_folders("top")
  _writer = io.open_to_write(each("top/file", "top/0", "top/1"))
  expect examine_files("one.", ["one.", "two."]) fails InUse { .. }
}

table Letter | text: Str {
  a          | "a"
  b          | "b"
  dot        | "."
}

fn spell(letters: [Letter]) -> Text { letters.first_items(4).map(each => each.text).join("") }

test "agrees with comparing every pair" (original: List<Letter>?, spellings: List<List<Letter>>) {
  original_text = original.map(letters => spell(letters))
  texts = spellings.map(letters => spell(letters))
  survey = examine_files(original_text, texts)
  expect survey.leftovers.size == texts.size

  var keepers = Map<Text, Text>()
  if original_text is some(text) and text.ends_with(".") { keepers["file"] = text }
  for each in survey.leftovers {
    if each.finding is :version {
      keepers[each.seen.name] = io.read_text("top/{each.seen.name}")
    }
  }

  for each in survey.leftovers {
    text = io.read_text("top/{each.seen.name}")
    is_redundant = keepers.any((name, kept) => name != each.seen.name and kept.starts_with(text))
    match each.finding {
      :covered(keeper) => expect (try keepers.get(keeper)).starts_with(text)
      :version => expect text.ends_with(".") and not is_redundant
      :fragment(_) => expect not text.ends_with(".") and not is_redundant
    }
  }
}
