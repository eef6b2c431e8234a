// What earlier runs have set aside: the reminder after a run, and --waiting.
import server/scenarios { CommandResult, read_file, run_command, write_file }
import ./helpers {
  apply, editor_rules, has_just, lines, list_waiting, lock, lock_folder, nothing_done,
  nothing_to_do, preview, reminder, set_mode, symlink, with_files,
}
import ./samples { after_crash, with_crash_debris, with_false_shelves }

test "a run ends with a reminder of what was waiting before it began" with scenarios {
  with_crash_debris(() => {
    expect run_command(preview)
      == CommandResult { exit_code: 1, stdout: nothing_to_do + reminder(6) }

    write_file("top/a.json.bak", "[7]")
    expect run_command(apply).stdout.ends_with("beside each file.\n" + reminder(6))
    expect run_command(apply).stdout.ends_with("leave 0.\n" + reminder(7))
  })
}

test "the reminder counts a folder that's locked, and doesn't hide a failure" with scenarios {
  with_crash_debris(() => {
    write_file("top/a.json.bak", "[7]")
    _other = lock_folder()
    result = run_command(apply)
    expect result.exit_code == 3 and result.stdout.ends_with(reminder(6))
  })
}

test "a set-aside folder that can't be read is a failure, and the rest goes on" with scenarios {
  with_crash_debris(() => {
    (folder, count): (Text, Int) = each(("", 3), ("/a.json", 4))
    set_mode("leftovers-set-aside{folder}", 0)
    for name in ["c.json", "c.json.bak"] { write_file("top/{name}", "[7]") }
    result = run_command(apply)
    expect result.exit_code == 3 and result.stdout.ends_with(reminder(count))
    expect result.stderr == "leftovers: top/leftovers-set-aside{folder}: access is denied\n"
    expect read_file("top/c.json.bak") is none
  })
}

test "nothing waits behind a link, or in a file in place of a folder" with scenarios {
  with_false_shelves(() => {
    expect run_command(apply) == CommandResult { stdout: nothing_done }
  })
}

test "--waiting lists each entry, ignores locks, and changes nothing" with scenarios {
  with_crash_debris(() => {
    _folder = lock_folder()
    _writer = lock(each("a.json", "leftovers-set-aside/a.json/a.json.bak"))
    stdout = lines([
      "a.json (incomplete: fails `json`)",
      "  leftovers-set-aside/a.json/a.json.bak: 5 bytes, complete, goes on from the original",
      "  leftovers-set-aside/a.json/a.json.part: 2 bytes, fails `json`, equals or begins the original",
      "n.md",
      "  leftovers-set-aside/n.md/n.md.bak: 1 byte, unchecked, differs from the original",
      "sub/b.json (missing)",
      "  sub/leftovers-set-aside/b.json/b.json.bak: 3 bytes, complete",
      "  sub/leftovers-set-aside/b.json/b.json.part: 3 bytes, complete",
      "  sub/leftovers-set-aside/b.json/old: not a regular file",
      "Waiting: 6.",
    ])
    expect run_command(list_waiting) == CommandResult { exit_code: 1, stdout }
    expect has_just(after_crash)
  })
}

test "--waiting exits with 0 if nothing is waiting" with scenarios {
  with_false_shelves(() => {
    expect run_command(list_waiting) == CommandResult { stdout: "Waiting: 0.\n" }
  })
}

test "--waiting follows no link, and makes names printable" with scenarios {
  files: List<(Text, Text)> = [
    ("c.txt", "C."),
    ("leftovers-set-aside/a.txt/one", "C."),
    ("leftovers-set-aside/b\n.md/two\n", ""),
    ("leftovers-set-aside/c.txt/three", "C."),
  ]
  with_files(files, () => {
    symlink("a.txt", "c.txt")
    symlink("leftovers-set-aside/c.txt/link", "three")
    stdout = lines([
      "a.txt",
      "  leftovers-set-aside/a.txt/one: 2 bytes, complete",
      "b\u{FFFD}.md",
      "  leftovers-set-aside/b\u{FFFD}.md/two\u{FFFD}: 0 bytes, unchecked",
      "c.txt (complete)",
      "  leftovers-set-aside/c.txt/link: not a regular file",
      "  leftovers-set-aside/c.txt/three: 2 bytes, complete, equals or begins the original",
      "Waiting: 4.",
    ])
    expect run_command(list_waiting) == CommandResult { exit_code: 1, stdout }
  })
}

test "--waiting goes on past an original or an entry that it can't read" with scenarios {
  entry = "leftovers-set-aside/a.txt/one"
  with_files([("a.txt", "A."), (entry, "A."), ("leftovers-set-aside/a.txt/two", "B.")], () => {
    for path in ["a.txt", entry] { set_mode(path, 0) }
    stdout = lines([
      "a.txt",
      "  {entry}: top/{entry}: access is denied",
      "  leftovers-set-aside/a.txt/two: 2 bytes, complete",
      "Waiting: 2.",
    ])
    stderr = "leftovers: top/a.txt: access is denied\nleftovers: top/{entry}: access is denied\n"
    expect run_command(list_waiting) == CommandResult { exit_code: 3, stdout, stderr }
  })
}

test "--waiting can't be given with an option that chooses or changes" with scenarios {
  with_crash_debris(() => {
    result = run_command(list_waiting + each(" --apply", " --keep {after_crash[1].0}"))
    expect result.exit_code == 2 and result.stdout == "" and result.stderr.contains("--waiting")
    expect has_just(after_crash)
  })
}

test "rivals, and a version whose file has others waiting, are set aside and then listed"
    with scenarios {
  files: List<(Text, Text)> = [
    ("a.json.bak", "[1]"),
    ("a.json.part", "[22]"),
    ("b.json.bak", "[3]"),
    ("leftovers-set-aside/b.json/b.json.bak", "[44]"),
  ]
  with_files(files, () => {
    write_file("rules", editor_rules)
    stdout = lines([
      "a.json (missing)",
      "  set aside  a.json.part: editor partial, 4 bytes, one of several complete versions that differ",
      "  set aside  a.json.bak: editor backup, 3 bytes, one of several complete versions that differ",
      "b.json (missing)",
      "  set aside  b.json.bak: editor backup, 3 bytes, complete, but other leftovers of this file were set aside earlier",
      "Done: restore 0, delete 0, set aside 3, leave 0.",
      "What was set aside is in leftovers-set-aside, beside each file.",
    ])
    expect run_command(apply) == CommandResult { exit_code: 1, stdout: stdout + reminder(1) }

    listed = lines([
      "a.json (missing)",
      "  leftovers-set-aside/a.json/a.json.bak: 3 bytes, complete",
      "  leftovers-set-aside/a.json/a.json.part: 4 bytes, complete",
      "b.json (missing)",
      "  leftovers-set-aside/b.json/b.json.bak: 4 bytes, complete",
      "  leftovers-set-aside/b.json/b.json.bak.2: 3 bytes, complete",
      "Waiting: 4.",
    ])
    expect run_command(list_waiting) == CommandResult { exit_code: 1, stdout: listed }
  })
}
