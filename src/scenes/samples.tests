// The folders that several subjects start from, and the parts that their generated ones are made
// of.
import server/scenarios { write_file }
import ./helpers { a_set_aside, apply, editor_rules, has_just, make_folders, symlink, with_files }

pub const debris: List<(Text, Text)> = [
  ("a.txt", "One."),
  ("a.txt.tmp", "On"),
  ("a.txt~", "Zero."),
  ("sub/b.txt.1.part", "Tw"),
  ("sub/b.txt.tmp", "Two."),
  ("sub/b.txt~", "X"),
]

pub const debris_settled: List<(Text, Text)> = [
  ("a.txt", "One."),
  ("leftovers-set-aside/a.txt/a.txt~", "Zero."),
  ("sub/b.txt", "Two."),
  ("sub/leftovers-set-aside/b.txt/b.txt~", "X"),
]

// What a crash and a few runs have left, for `editor_rules` with vendor skipped.
pub const after_crash: List<(Text, Text)> = [
  ("a.json", "[1,"),
  ("leftovers-set-aside/a.json/a.json.bak", "[1,2]"),
  ("leftovers-set-aside/a.json/a.json.part", "[1"),
  ("leftovers-set-aside/n.md/n.md.bak", "x"),
  ("n.md", "y"),
  ("sub/leftovers-set-aside/b.json/b.json.bak", "[3]"),
  ("sub/leftovers-set-aside/b.json/b.json.part", "[4]"),
  ("sub/leftovers-set-aside/b.json/old/b.json", "[3]"),
  ("vendor/leftovers-set-aside/v.json/v.json.bak", "[5]"),
]

pub fn with_crash_debris(scene: fn()) {
  with_files(after_crash, () => {
    write_file("rules", "skip vendor\n" + editor_rules)
    for folder in ["a.json", "gone.json"] {
      write_file("top/leftovers-set-aside/{folder}/WHY.txt", "Leftovers.\n")
    }

    write_file("top/sub/leftovers-set-aside/b.json/WHY.txt", "Leftovers.\n")
    scene()
  })
}

// Each of these would have an entry if links were followed, or if a file were taken for one.
pub fn with_false_shelves(scene: fn()) {
  files: List<(Text, Text)> = [
    ("a/leftovers-set-aside", ""),
    ("leftovers-set-aside/stray", ""),
    ("vendor/leftovers-set-aside/a.txt/a.txt~", "A."),
  ]
  with_files(files, () => {
    make_folders("b")
    symlink("b/leftovers-set-aside", "../vendor/leftovers-set-aside")
    symlink("leftovers-set-aside/a.txt", "../vendor/leftovers-set-aside/a.txt")
    symlink("c", "vendor")
    scene()
    expect has_just(files)
  })
}

// Choosing `new` takes every kind of step: the original is set aside, and `cut` is deleted.
pub const to_choose_from: List<(Text, Text)> = [
  ("a.txt", "Old."),
  ("a.txt.lock", ""),
  ("a.txt~", "Older."),
  ("a.txt~.lock", ""),
  ("{a_set_aside}/cut", "Ne"),
  ("{a_set_aside}/new", "New."),
  ("{a_set_aside}/other", "Other."),
]

pub const keep_new = "{apply} --keep {a_set_aside}/new"
pub const old_note = "2027-01-01 cut: why\n2027-01-01 new: why\n2027-01-01 other: why\n"

pub fn with_choices(scene: fn()) {
  with_files(to_choose_from, () => {
    write_file("top/{a_set_aside}/WHY.txt", old_note)
    scene()
  })
}

// One of these is a rival that a fragment begins, and the other begins a leftover that's restored.
pub const recent_debris: List<(Text, Text)> = [("a.txt.tmp", "New."), ("sub/b.txt.tmp", "Tw")]

pub const older_debris: List<(Text, Text)> = [
  ("a.txt.1.part", "N"),
  ("a.txt.2.part", "O"),
  ("a.txt~", "Old."),
  ("sub/b.txt~", "Two."),
]

pub table Contents | text: Str {
  empty            | ""
  fragment         | "A"
  first            | "A."
  torn_second      | "A. B"
  second           | "A. B."
  other_second     | "A. C."
  unrelated        | "Z"
}

// The ways in which `rules_text` names a leftover. Tests spell names from these, and never take one
// apart, so they can't share a mistake with the grouping.
pub table Spelling | before: Str | after: Str {
  temporary        | ""          | ".tmp"
  hidden           | "."         | ".tmp"
  numbered         | ""          | ".1.part"
  backup           | ""          | "~"
}

pub fn Spelling.of(self, name: Str) -> Text { "{@before}{name}{@after}" }

// With no spellings, this is the file itself, and with two, a leftover of a leftover.
pub fn spell(file: Str, spellings: [Spelling]) -> Text {
  var name = Text(file)
  for spelling in spellings { name = spelling.of(name) }
  name
}

// A leftover of a.txt or of .a.txt, or a leftover of such a leftover.
pub data Stray { is_of_hidden_file: Bool, spelling: Spelling, again: Spelling?, contents: Contents }

pub fn Stray.name(self) -> Text {
  name = @spelling.of(if @is_of_hidden_file { ".a.txt" } else { "a.txt" })
  if @again is some(spelling) { spelling.of(name) } else { name }
}

// Which of three files a name leads to. The fourth number is for a name that isn't there.
pub type FileNumber = Int where 0 <= it <= 3

pub data Aged { contents: Contents, is_recent: Bool }

// Returns the older files and the recent ones.
pub fn by_age(leftovers: [Aged]) -> (List<(Text, Text)>, List<(Text, Text)>) {
  var older = List<(Text, Text)>(), recent = List<(Text, Text)>()
  for at, leftover in leftovers.first_items(5) {
    edit files = if leftover.is_recent { recent } else { older }
    files.push(("a.txt.{at}.part", leftover.contents.text))
  }

  (older, recent)
}
