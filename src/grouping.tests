import io
import system { FileTime }
import ./rule_file

const rules_text = [
  "application editor",
  `temporary {name}.tmp {name}.{random}.tmp .{name}.tmp`,
  `backup {name}~`,
  `lock {name}.lock.tmp`,
  `marker .#{name}`,
  "files *.txt *.json",
  "min-size 1",
].join("\n")

// A name that ends in a slash is a folder.
fn grouped(names: [Str]) -> Grouping {
  entries = names.map(name => io.Entry {
    name: name.trim_suffix("/"),
    stat: io.Stat {
      kind: if name.ends_with("/") { :folder } else { :file },
      size: 0,
      modified: FileTime { seconds: 0, subsecond_nanos: 0 },
      device: 0,
      inode: 0,
    },
  })

  group(rule_file.parse(rules_text), entries)
}

fn members(names: [Str]) -> List<Text> {
  grouped(names).groups.map(each => {
    "{each.target}: {each.leftovers.map(leftover => leftover.name).join(" ")}"
  })
}

test "leftovers are grouped by their file, whether or not it exists" {
  expect members(["b.txt~", "a.txt", "a.txt.x1.tmp", "a.txt~", "c.txt"])
    == ["a.txt: a.txt.x1.tmp a.txt~", "b.txt: b.txt~"]
  expect grouped(["a.txt~"]).groups[0].leftovers[0].origin == "editor backup"
}

test "a leftover of a leftover belongs to the real file" {
  expect members(["a.txt~", "a.txt~.x1.tmp", "a.txt~~"]) == ["a.txt: a.txt~ a.txt~.x1.tmp a.txt~~"]
}

test "only a regular file that's named after a possible file is a leftover" {
  expect members(["a.txt~/", ".~", "..~", "~"]).is_empty()
}

test "a name with two readings goes to the file that the rules can check" {
  expect members(["a", "a.json.tmp"]) == ["a.json: a.json.tmp"]
}

test "a name for two files that the rules can check goes to the one that exists" {
  expect members([".a.txt.tmp", "a.txt"]) == ["a.txt: .a.txt.tmp"]
  expect members([".a.txt", ".a.txt.tmp"]) == [".a.txt: .a.txt.tmp"]
}

test "a name that fits two files equally well is unclear, and joins no group" {
  unclear = [Unclear { name: ".a.txt.tmp", targets: [".a.txt", "a.txt"] }]
  expect grouped([".a.txt.tmp"]) == Grouping { groups: [], unclear }
  expect grouped([".a.txt", ".a.txt.tmp", "a.txt"]) == Grouping { groups: [], unclear }
}

test "lock files and markers guard a group, and are never leftovers" {
  leftovers = [Leftover { name: "a.txt~", origin: "editor backup" }]
  expect grouped([".#a.txt/", "a.txt.lock.tmp", "a.txt~", "b.txt.lock.tmp"]).groups
    == [Group { target: "a.txt", leftovers, lock_names: ["a.txt.lock.tmp"], markers: [".#a.txt"] }]
}

test "a lock that isn't a regular file is a marker" {
  expect grouped(["a.txt.lock.tmp/", "a.txt~"]).groups[0].markers == ["a.txt.lock.tmp"]
}

test "a guard whose name has several readings guards each file, whichever of them exist" {
  original: Str = each("a.txt", ".a.txt", "b.txt")
  groups = grouped([".#.a.txt.tmp", ".a.txt~", "a.txt~", "b.txt~", original]).groups
  expect groups.filter_map(each => if each.markers.is_empty() { none } else { Text(each.target) })
    == [".a.txt", "a.txt"]
}

table Fragment | text: Str {
  name         | "a"
  dot          | "."
  txt          | ".txt"
  tmp          | ".tmp"
  tilde        | "~"
  lock         | ".lock"
}

test "no file has two parts to play" (spellings: List<List<Fragment>>) {
  names = Set.of(spellings.map(parts => parts.first_items(6).map(part => part.text).join("")))
  var cast = List<Text>()
  for each in grouped(names.keys().map(name => name[..])).groups {
    cast.push(each.target)
    cast.append(each.leftovers.map(leftover => leftover.name))
  }

  expect Set.of(cast).size == cast.size
}
