// What stops --keep from changing anything.
import io
import server/scenarios { CommandResult, read_file, run_command, write_file }
import ./helpers {
  a_set_aside, all_left, editor_rules, files_now, hard_link, has_just, keep, lines, lock,
  lock_folder, names_in, nothing_done, on_machine, preview, rules_text, set_mode, symlink,
  try_to_lock, unlock, with_files,
}
import ./samples { Stray, old_note, to_choose_from, with_choices }

// Chooses this entry of a.txt, and expects that to change nothing.
fn expect_keep_stopped(name: Str, reason: Str, exit_code: u8 = 1) {
  before = files_now()
  result = keep("{a_set_aside}/{name}")
  left = names_in(a_set_aside).filter(entry => entry != "WHY.txt")
  expect result.exit_code == exit_code and result.stdout == all_left(left, reason)
  expect files_now() == before and read_file("top/{a_set_aside}/WHY.txt") == old_note
}

test "a marker leaves every entry waiting" with scenarios {
  files: List<(Text, Text)> = [
    ("p.json", ""),
    (".#p.json", ""),
    ("leftovers-set-aside/p.json/p.json.bak", "[1]"),
  ]
  with_files(files, () => {
    write_file("rules", editor_rules)
    stdout = lines([
      "p.json",
      "  leave      p.json.bak: .#p.json marks the file as in use",
      "Done: restore 0, delete 0, set aside 0, leave 1.",
    ])
    expect keep(files[2].0) == CommandResult { exit_code: 1, stdout }
    expect has_just(files)
  })
}

test "a lock or a writer on any file or entry stops --keep, and comes before incompleteness"
    with scenarios {
  with_choices(() => {
    path = to_choose_from[each(0..to_choose_from.size)].0
    is_locked = each(true, false)
    _other = if is_locked {
      lock(path)
    } else {
      on_machine(() => io.Folder.open_to_edit("top").open_to_write(path))
    }

    sign: Str = if is_locked { "is locked" } else { "is open for writing" }
    for name in ["new", "cut"] {
      expect_keep_stopped(name, "{path.trim_prefix("{a_set_aside}/")} {sign}")
    }
  })
}

test "whatever else makes a run leave the group stops --keep" with scenarios {
  with_choices(() => {
    write_file("top/.#a.txt.tmp", "")
    expect_keep_stopped("new", ".#a.txt.tmp marks the file as in use")
    for name in [".a.txt", ".a.txt.tmp"] { write_file("top/{name}", "") }
    expect_keep_stopped("new", ".a.txt.tmp may be a leftover of this file too")
  })
}

test "--keep needs checks, and an original that's a regular file if any" with scenarios {
  with_choices(() => {
    on_machine(() => io.remove("top/a.txt"))
    symlink("a.txt", "{a_set_aside}/new")
    expect_keep_stopped("new", "the original isn't a regular file")
    write_file("rules", editor_rules)
    expect_keep_stopped("new", "the rules don't say how to recognize a complete file of this name")
  })
}

test "nothing changes if the original can't be added to the note" with scenarios {
  with_choices(() => {
    note = "{a_set_aside}/WHY.txt"
    writer = lock(note)
    expect_keep_stopped("new", "{note} is locked")
    unlock(writer)
    set_mode(note, 0o444)
    expect_keep_stopped("new", "top/{note}: access is denied", exit_code: 3)
    hard_link("snapshot", note)
    expect_keep_stopped("new", "{note} has another hard link")
  })
}

test "--keep skips a folder that another run has locked" with scenarios {
  with_choices(() => {
    _other = lock_folder()
    expect keep("{a_set_aside}/new") == CommandResult {
      exit_code: 3,
      stdout: nothing_done,
      stderr: "leftovers: top: skipped, because another program has locked it\n",
    }

    expect has_just(to_choose_from)
  })
}

test "an entry that's being edited where it waits stops --keep" with scenarios {
  with_choices(() => {
    guard: Str = each(".#cut", ".#new", "other.lock")
    symlink("{a_set_aside}/{guard}", "ann@host")
    expect_keep_stopped("new", "{guard} marks the file as in use")
  })
}

test "a marker for the original's set-aside name stops --keep, unless it's deleted first"
    with scenarios {
  with_choices(() => {
    write_file("top/{a_set_aside}/.#a.txt", "ann@host")
    expect_keep_stopped("new", ".#a.txt marks the file as in use")
    write_file("top/{a_set_aside}/.#a.txt", "")
    expect keep("{a_set_aside}/new").exit_code == 1 and read_file("top/a.txt") == "New."
  })
}

test "a lock file where an entry waits only counts while it's held" with scenarios {
  with_choices(() => {
    write_file("top/{a_set_aside}/new.lock", "1234")
    writer = lock("{a_set_aside}/new.lock")
    expect_keep_stopped("new", "new.lock is locked")
    unlock(writer)
    expect keep("{a_set_aside}/new").exit_code == 1 and read_file("top/a.txt") == "New."
  })
}

test "--keep doesn't replace what the rules now take for another file's temporary" with scenarios {
  files: List<(Text, Text)> = [
    ("a.1.part", "On"),
    ("a.1.part.lock", ""),
    ("leftovers-set-aside/a.1.part/a.1.part~", "One."),
  ]
  with_files(files, () => {
    write_file("rules", lines([rules_text, "files *", "ends-with ."]))
    _writer = lock("a.1.part.lock")
    expect keep(files[2].0).stdout.contains("the rules take a file of this name for a leftover")
    expect has_just(files)
  })
}

test "--keep reads a name as if its missing file were there, and a run doesn't" with scenarios {
  with_files(
    [(".a.txt.tmp", "To"), ("{a_set_aside}/a.txt", "Old."), ("{a_set_aside}/new", "New.")],
    () => {
      expect run_command(preview).stdout.contains("its name could be for .a.txt or a.txt")
      stdout = lines([
        "a.txt (missing)",
        "  leave      a.txt: still waiting",
        "  restore    new: 4 bytes, chosen by you",
        "Done: restore 1, delete 0, set aside 0, leave 1.",
      ])
      expect keep("{a_set_aside}/new") == CommandResult { exit_code: 1, stdout }
      expect run_command(preview).stdout.starts_with("a.txt (complete)\n  set aside  .a.txt.tmp: ")
    },
  )
}

test "a complete temporary doesn't stop --keep, unless it may be another file's" with scenarios {
  with_files([(".a.txt", "Zero."), (".a.txt.tmp", "Two."), ("{a_set_aside}/new", "New.")], () => {
    write_file("top/{a_set_aside}/WHY.txt", old_note)
    expect_keep_stopped("new", ".a.txt.tmp may be a leftover of this file too")

    scenarios.remove_file("top/.a.txt")
    stdout = lines([
      "a.txt (missing)",
      "  restore    new: 4 bytes, chosen by you",
      "Done: restore 1, delete 0, set aside 0, leave 0.",
    ])
    expect keep("{a_set_aside}/new") == CommandResult { stdout }
    expect has_just([(".a.txt.tmp", "Two."), ("a.txt", "New.")])
  })
}

// Something that may stop --keep: a stray that may be locked, or a marker among the entries.
type Neighbor = stray(Stray) | locked(Stray) | hidden_file | marks_original | marks_numbered

test "whatever lies near it, --keep goes ahead with the original set aside just if it does before" (
  neighbors: List<Neighbor>,
  is_name_taken: Bool,
) with scenarios {
  with_files([], () => {
    write_file("top/before/a.txt", "Old.")
    write_file("top/after/{a_set_aside}/{if is_name_taken { "a.txt.2" } else { "a.txt" }}", "Old.")
    var writers = List<io.File?>()
    for folder in ["before", "after"] {
      write_file("top/{folder}/{a_set_aside}/new", "New.")
      if is_name_taken { write_file("top/{folder}/{a_set_aside}/a.txt", "Older.") }
      for neighbor in neighbors.first_items(3) {
        match neighbor {
          :stray(stray) | :locked(stray) => {
            write_file("top/{folder}/{stray.name()}", stray.contents.text)
            if neighbor is :locked(_) { writers.push(try_to_lock("{folder}/{stray.name()}")) }
          }
          :hidden_file => write_file("top/{folder}/.a.txt", "A.")
          :marks_original => write_file("top/{folder}/{a_set_aside}/.#a.txt", "ann@host")
          :marks_numbered => write_file("top/{folder}/{a_set_aside}/.#a.txt.2", "ann@host")
        }
      }

      expect keep("{folder}/{a_set_aside}/new").exit_code == 1
    }

    expect (read_file("top/before/a.txt") == "New.") == (read_file("top/after/a.txt") == "New.")
  })
}

test "a marker that stops --keep from among the entries is left with them" with scenarios {
  files: List<(Text, Text)> = [
    ("a.json", "[1]"),
    ("leftovers-set-aside/a.json/a.json.bak", "[2]"),
    ("leftovers-set-aside/a.json/.#a.json", "1234"),
  ]
  with_files(files, () => {
    write_file("rules", editor_rules)
    stdout = lines([
      "a.json",
      "  leave      .#a.json: .#a.json marks the file as in use",
      "  leave      a.json.bak: .#a.json marks the file as in use",
      "Done: restore 0, delete 0, set aside 0, leave 2.",
    ])
    expect keep(files[1].0) == CommandResult { exit_code: 1, stdout }
    expect has_just(files)
  })
}

test "--keep doesn't bring back a file that the rules would take for a leftover" with scenarios {
  files: List<(Text, Text)> = [("leftovers-set-aside/a.part/a.part.bak", "[1]")]
  with_files(files, () => {
    write_file("rules", lines([editor_rules, "files *", "json"]))
    stdout = lines([
      "a.part",
      "  leave      a.part.bak: the rules take a file of this name for a leftover",
      "Done: restore 0, delete 0, set aside 0, leave 1.",
    ])
    expect keep(files[0].0) == CommandResult { exit_code: 1, stdout }
    expect has_just(files)
  })
}
