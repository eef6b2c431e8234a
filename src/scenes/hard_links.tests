// Files that have several names.
import io
import server/scenarios { CommandResult, read_file, run_command, write_file }
import ./helpers {
  apply, editor_rules, files_now, hard_link, has_just, keep, lines, lock, make_folders, names_in,
  on_machine, rules_text, symlink, unlock, with_files,
}
import ./samples { Contents, FileNumber }

test "lock files that are hard links to one file only count while it's locked" with scenarios {
  files: List<(Text, Text)> = [(".p.json.lock", ""), ("p.json", "[1]"), ("p.json.part", "[1")]
  with_files(files, () => {
    write_file("rules", editor_rules)
    hard_link(".p.json.part.lock", ".p.json.lock")
    writer = lock(".p.json.part.lock")
    while_held = lines([
      "p.json",
      "  leave      p.json.part: .p.json.lock is locked",
      "Done: restore 0, delete 0, set aside 0, leave 1.",
    ])
    expect run_command(apply) == CommandResult { exit_code: 1, stdout: while_held }

    unlock(writer)
    once_free = lines([
      "p.json (complete)",
      "  delete     p.json.part: editor partial, 2 bytes, equals or begins p.json",
      "Done: restore 0, delete 1, set aside 0, leave 0.",
    ])
    expect run_command(apply) == CommandResult { stdout: once_free }
    expect has_just([(".p.json.lock", ""), (".p.json.part.lock", ""), ("p.json", "[1]")])
  })
}

// The names in one group: the original, its leftovers, and lock files for them.
const members: List<Text> = [
  "a.txt",
  "a.txt.tmp",
  "a.txt~",
  "a.txt.lock",
  "a.txt.lck",
  "a.txt.tmp.lock",
  "a.txt.tmp.lck",
  "a.txt~.lock",
]

test "a group fares the same with hard links as with copies, and another's lock stops both" (
  numbers: [FileNumber; 8],
  contents: [Contents; 3],
  locked: FileNumber?,
) with scenarios {
  with_files([], () => {
    write_file("rules", lines([rules_text, "application other", `lock {name}.lck`]))
    for folder in ["copied", "linked"] { make_folders(folder) }
    var writers = List<io.File>()
    for at, name in members {
      text = contents.get(numbers[at])?.text else continue
      first = members[numbers[..at].find(numbers[at]) else at]
      for folder in ["copied", "linked"] {
        if folder == "linked" and name != first {
          hard_link("linked/{name}", "linked/{first}")
        } else {
          write_file("top/{folder}/{name}", text)
          if locked == numbers[at] { writers.push(lock("{folder}/{name}")) }
        }
      }
    }

    before = files_now()
    for options in ["--rules rules", "--rules rules --apply"] {
      expect run_command("top/linked {options}") == run_command("top/copied {options}")
    }

    after = files_now()
    for name in members {
      expect after.get("linked/{name}") == after.get("copied/{name}")
    }

    if writers.is_empty() {
      expect not after.has("linked/a.txt.tmp") and not after.has("linked/a.txt~")
    } else {
      expect after == before
    }
  })
}

test "a note that's in a snapshot too isn't added to, and the leftover is left" with scenarios {
  note = "leftovers-set-aside/p.json/WHY.txt"
  files: List<(Text, Text)> = [
    ("p.json", "[1]"),
    ("p.json.part", "[2]"),
    ("snapshot", "Leftovers of p.json.\n"),
  ]
  with_files(files, () => {
    write_file("rules", editor_rules)
    make_folders("leftovers-set-aside/p.json")
    hard_link(note, "snapshot")
    stdout = lines([
      "p.json (complete)",
      "  leave      p.json.part: {note} has another hard link",
      "Done: restore 0, delete 0, set aside 0, leave 1.",
    ])
    expect run_command(apply) == CommandResult { exit_code: 1, stdout }
    expect has_just(files)

    on_machine(() => io.remove("top/snapshot"))
    expect run_command(apply).exit_code == 1
    expect has_just([("p.json", "[1]"), ("leftovers-set-aside/p.json/p.json.part", "[2]")])
  })
}

test "whichever file of mine the note is linked to, nothing is added to it" with scenarios {
  files: List<(Text, Text)> = [
    ("a.txt", "One."),
    ("a.txt.lock", ""),
    ("a.txt~", "Two."),
    ("a.txt~.lock", ""),
    ("leftovers-set-aside/a.txt/a.txt.tmp", "Three."),
    ("sub/diary", "Mine."),
  ]
  with_files(files, () => {
    mine = files[each(0..files.size)].0
    note = "leftovers-set-aside/a.txt/WHY.txt"
    if each(true, false) {
      hard_link(note, mine)
      result = run_command(apply)
      expect result.exit_code == 1 and result.stdout.contains("{note} has another hard link\n")
    } else {
      symlink(note, "../../{mine}")
      expect run_command(apply).exit_code == 3
    }

    expect has_just(files)
  })
}

test "a note that goes doesn't take the file that it's linked to" with scenarios {
  with_files([("diary", "Mine."), ("leftovers-set-aside/a.txt/a.txt~", "One.")], () => {
    note = "leftovers-set-aside/a.txt/WHY.txt"
    if each(true, false) { hard_link(note, "diary") } else { symlink(note, "../../diary") }

    expect keep("leftovers-set-aside/a.txt/a.txt~").exit_code == 0
    expect names_in("") == ["a.txt", "diary"] and read_file("top/diary") == "Mine."
  })
}
