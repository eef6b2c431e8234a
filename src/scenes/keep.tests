// --keep: which entry a PATH names, and what becomes of it, the original and the other entries.
import server/scenarios { CommandResult, read_file, run_command, write_file }
import ./helpers {
  a_set_aside, apply, editor_rules, files_now, hard_link, has_just, is_not_waiting, keep, lines,
  list_waiting, lock_folder, make_folders, names_in, nothing_done, preview, reminder, symlink,
  with_files,
}
import ./models { model_of_keep, model_of_listing }
import ./samples { Contents, FileNumber, after_crash, with_crash_debris, with_false_shelves }

test "--keep puts a complete entry in place, and deletes what begins it" with scenarios {
  with_crash_debris(() => {
    refused = lines([
      "a.json",
      "  leave      a.json.bak: a.json.part fails `json`",
      "  leave      a.json.part: a.json.part fails `json`",
      "Done: restore 0, delete 0, set aside 0, leave 2.",
    ])
    expect keep("leftovers-set-aside/a.json/a.json.part")
      == CommandResult { exit_code: 1, stdout: refused }
    expect has_just(after_crash)

    stdout = lines([
      "a.json (incomplete: fails `json`)",
      "  delete     a.json: 3 bytes, equals or begins a.json.bak",
      "  restore    a.json.bak: 5 bytes, chosen by you",
      "  delete     a.json.part: 2 bytes, equals or begins a.json.bak",
      "Done: restore 1, delete 2, set aside 0, leave 0.",
    ])
    expect keep("leftovers-set-aside/a.json/a.json.bak") == CommandResult { stdout }
    expect has_just(after_crash[3..] + [("a.json", "[1,2]")])

    expect run_command(apply) == CommandResult { exit_code: 1, stdout: nothing_done + reminder(4) }
  })
}

test "--keep sets another original aside, and a preview offers it back" with scenarios {
  place = "sub/leftovers-set-aside/p.json"
  untouched: List<(Text, Text)> = [("sub/p.json.bak", "[9]"), ("{place}/p.json", "[0]")]
  files: List<(Text, Text)> = [
    ("sub/p.json", "[1]"),
    ("{place}/p.json.part", "[22]"),
    ("{place}/p.json.part.2", "[22]"),
  ]
  with_files(untouched + files, () => {
    write_file("rules", editor_rules)
    write_file("top/{place}/WHY.txt", "Leftovers.\n")
    stdout = lines([
      "sub/p.json (complete)",
      "  set aside  p.json: 3 bytes, replaced by p.json.part",
      "  leave      p.json: still waiting",
      "  restore    p.json.part: 4 bytes, chosen by you",
      "  delete     p.json.part.2: 4 bytes, equals or begins p.json.part",
      "Done: restore 1, delete 1, set aside 1, leave 1.",
      "What was set aside is in leftovers-set-aside, beside each file.",
    ])
    expect keep("{place}/p.json.part") == CommandResult { exit_code: 1, stdout }

    shown = lines([
      "sub/p.json (complete)",
      "  set aside  p.json: 4 bytes, replaced by p.json.2",
      "  leave      p.json: still waiting",
      "  restore    p.json.2: 3 bytes, chosen by you",
      "Nothing was changed. With --apply: restore 1, delete 0, set aside 1, leave 1.",
    ])
    expect run_command("{preview} --keep {place}/p.json.2")
      == CommandResult { exit_code: 1, stdout: shown }
    expect has_just(untouched + [("sub/p.json", "[22]"), ("{place}/p.json.2", "[1]")])
    expect read_file("top/{place}/WHY.txt")
      == "Leftovers.\n2027-03-01 p.json.2: 3 bytes, replaced by p.json.part\n"
  })
}

test "a set-aside folder goes with its last entry, and the shelf with its last folder"
    with scenarios {
  with_files([("a.txt", "On"), ("a.txt~", "One."), ("b.txt", "Tw"), ("b.txt~", "Two.")], () => {
    expect run_command(apply).exit_code == 1
    expect keep("leftovers-set-aside/a.txt/a.txt~").exit_code == 0
    expect names_in("leftovers-set-aside") == ["b.txt"]
    expect keep("leftovers-set-aside/b.txt/b.txt~").exit_code == 0
    expect names_in("") == ["a.txt", "b.txt"] and has_just([("a.txt", "One."), ("b.txt", "Two.")])
    expect run_command(apply).exit_code == 0
  })
}

test "an entry that isn't a regular file stays, and so does its note" with scenarios {
  with_files([("a.txt", "On"), ("a.txt~", "One.")], () => {
    expect run_command(apply).exit_code == 1
    symlink("leftovers-set-aside/a.txt/link", "a.txt~")
    result = keep("leftovers-set-aside/a.txt/a.txt~")
    expect result.exit_code == 1 and result.stdout.contains("  leave      link: still waiting\n")
    expect names_in("leftovers-set-aside/a.txt") == ["WHY.txt", "link"]
  })
}

// The first entry has the original's own name.
const entry_names: List<Text> = ["a.txt", "a.txt.tmp", "a.txt~", "b"]

test "--waiting and --keep do as a simple model says, with copies or with hard links" (
  original: Contents?,
  entries: [Contents?; 4],
  chosen: FileNumber,
  chosen_contents: Contents,
  has_links: Bool,
) with scenarios {
  var before = Map<Text, Text>(), listing = List<Text>()
  if original is some(contents) { before["a.txt"] = contents.text }
  for at, name in entry_names {
    contents = (if at == chosen { some(chosen_contents) } else { entries[at] }) else continue
    before["{a_set_aside}/{name}"] = contents.text
    listing.push("  {a_set_aside}/{name}: {model_of_listing(contents.text, before.get("a.txt"))}")
  }

  with_files([], () => {
    make_folders(a_set_aside)
    var first_names = Map<Text, Text>()
    for name, text in before {
      first = first_names.get_or_insert(text, name)
      if has_links and first != name {
        hard_link(name, first)
      } else {
        write_file("top/{name}", text)
      }
    }

    expect run_command(list_waiting).stdout.cut('\n').1
      == lines([listing.join("\n"), "Waiting: {listing.size}."])

    path = "{a_set_aside}/{entry_names[chosen]}"
    shown = run_command("{preview} --keep {path}")
    expect files_now() == before

    (result, expected) = (keep(path), model_of_keep(before, path))
    expect files_now() == expected
    expect result.stdout.cut_text("Done").0 == shown.stdout.cut_text("Nothing was changed").0

    is_clean = expected.keys() == ["a.txt"]
    expect result.exit_code == shown.exit_code and result.exit_code == if is_clean { 0 } else { 1 }
    expect names_in("").has("leftovers-set-aside") != is_clean
  })
}

test "--keep refuses any PATH but that of a regular file that --waiting lists" with scenarios {
  with_crash_debris(() => {
    symlink("leftovers-set-aside/a.json/link", "a.json.bak")
    _other = if each(false, true) { some(lock_folder()) } else { none }
    for path in [
      "",
      "a.json",
      "leftovers-set-aside/a.json",
      "leftovers-set-aside/a.json/",
      "leftovers-set-aside/a.json/WHY.txt",
      "leftovers-set-aside/a.json/link",
      "leftovers-set-aside/a.json/other",
      "leftovers-set-aside/a.json/a.json.bak/",
      "leftovers-set-aside//a.json/a.json.bak",
      "leftovers-set-aside/../a.json",
      "./leftovers-set-aside/a.json/a.json.bak",
      "/leftovers-set-aside/a.json/a.json.bak",
      "top/leftovers-set-aside/a.json/a.json.bak",
      "sub/../leftovers-set-aside/a.json/a.json.bak",
      "sub/leftovers-set-aside/b.json/old",
      "sub/leftovers-set-aside/b.json/old/b.json",
      "vendor/leftovers-set-aside/v.json/v.json.bak",
    ] {
      expect is_not_waiting(keep(path))
    }

    expect has_just(after_crash)
  })
}

test "--keep follows no link to an entry" with scenarios {
  with_false_shelves(() => {
    expect is_not_waiting(keep(each("", "a/", "b/", "c/") + "leftovers-set-aside/a.txt/a.txt~"))
  })
}

test "--keep takes a name as it is, or as it's printed if no other is printed so" with scenarios {
  place = "\t/leftovers-set-aside/a\n.txt"
  printed = "\u{FFFD}/leftovers-set-aside/a\u{FFFD}.txt"
  with_files([("{place}/a\n", "A."), ("{place}/a\t", "B."), ("{place}/c\n", "C.")], () => {
    expect is_not_waiting(keep("{printed}/a\u{FFFD}"))
    expect keep("{printed}/c\u{FFFD}").stdout.lines().size == 5
    expect read_file("top/\t/a\n.txt") == "C."
    expect keep("{place}/a\t").exit_code == 1
    expect read_file("top/\t/a\n.txt") == "B."
  })
}
