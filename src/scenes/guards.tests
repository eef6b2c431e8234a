// The locks, lock files and markers that show that a file is in use.
import server/scenarios { CommandResult, run_command, write_file }
import ./helpers {
  apply, editor_rules, files_now, has_just, lines, lock, lock_folder, make_folders, rules_text,
  symlink, unlock, with_files,
}
import ./samples { Spelling, spell }

test "a lock on any file of a group leaves it alone, until the lock is let go" with scenarios {
  files: List<(Text, Text)> = [
    ("a.txt", "A."),
    ("a.txt.lock", ""),
    ("a.txt.tmp", "A"),
    ("a.txt~", "A."),
  ]
  with_files(files, () => {
    name: Str = each("a.txt", "a.txt.lock", "a.txt.tmp")
    writer = lock(name)
    result = run_command(apply)
    expect result.exit_code == 1 and result.stdout.contains("leave      a.txt~: {name} is locked")
    expect has_just(files)

    unlock(writer)
    expect run_command(apply).exit_code == 0
    expect has_just([("a.txt", "A."), ("a.txt.lock", "")])
  })
}

test "a lock file that's named after a temporary protects it while it's held" with scenarios {
  files: List<(Text, Text)> = [
    (".plan.json.part.lock", ""),
    ("plan.json", `{"a":1}`),
    ("plan.json.part", `{"a"`),
  ]
  with_files(files, () => {
    write_file("rules", editor_rules)
    writer = lock(".plan.json.part.lock")
    while_held = lines([
      "plan.json",
      "  leave      plan.json.part: .plan.json.part.lock is locked",
      "Done: restore 0, delete 0, set aside 0, leave 1.",
    ])
    expect run_command(apply) == CommandResult { exit_code: 1, stdout: while_held }
    expect has_just(files)

    unlock(writer)
    once_free = lines([
      "plan.json (complete)",
      "  delete     plan.json.part: editor partial, 4 bytes, equals or begins plan.json",
      "Done: restore 0, delete 1, set aside 0, leave 0.",
    ])
    expect run_command(apply) == CommandResult { stdout: once_free }
    expect has_just(files[..2])
  })
}

test "a backup that's being edited is left, and so is its autosave" with scenarios {
  files: List<(Text, Text)> = [
    ("plan.json.bak", `{"a":1}`),
    ("#plan.json.bak#", `{"a":2}`),
    (".#plan.json.bak", ""),
  ]
  with_files(files, () => {
    write_file("rules", editor_rules)
    stdout = lines([
      "plan.json",
      "  leave      #plan.json.bak#: .#plan.json.bak marks the file as in use",
      "  leave      plan.json.bak: .#plan.json.bak marks the file as in use",
      "Done: restore 0, delete 0, set aside 0, leave 2.",
    ])
    expect run_command(apply) == CommandResult { exit_code: 1, stdout }
    expect has_just(files)
  })
}

test "a marker counts even if the leftover that it's named after isn't there" with scenarios {
  files: List<(Text, Text)> = [
    ("a.json", "[1]"),
    ("a.json.bak", "[1]"),
    (".#a.json.part.bak", ""),
    ("b.json", "[2]"),
    ("b.json.part", "[2"),
  ]
  with_files(files, () => {
    write_file("rules", editor_rules)
    stdout = lines([
      "a.json",
      "  leave      a.json.bak: .#a.json.part.bak marks the file as in use",
      "b.json (complete)",
      "  delete     b.json.part: editor partial, 2 bytes, equals or begins b.json",
      "Done: restore 0, delete 1, set aside 0, leave 1.",
    ])
    expect run_command(apply) == CommandResult { exit_code: 1, stdout }
    expect has_just(files[..4])
  })
}

type Guard = held_lock | free_lock | lock_folder | marker_file | marker_link

test "a guard that's named after a file, or any leftover of it, protects just its group" (
  guard: Guard,
  spellings: List<Spelling>,
  is_named_file_there: Bool,
  has_original: Bool,
) with scenarios {
  named = spell("a.txt", spellings.first_items(3))
  name = if guard is :marker_file | :marker_link { ".#{named}" } else { "{named}.lock" }
  var group = Map.of_pairs([(Text("a.txt~"), Text("A."))])
  if is_named_file_there { group[named] = "A." }

  // A hidden name fits .a.txt too, and only goes to a.txt if that's there.
  if has_original or named.starts_with(".") { group["a.txt"] = "A." }

  with_files(group.map((path, text) => (Text(path), Text(text))) + [("b.txt~", "B.")], () => {
    match guard {
      :lock_folder => make_folders(name)
      :marker_link => symlink(name, "ann@host")
      :held_lock | :free_lock | :marker_file => write_file("top/{name}", "")
    }

    _writer = if guard is :held_lock { some(lock(name)) } else { none }
    result = run_command(apply)
    var after = files_now()
    expect after.swap_remove("b.txt") == "B."
    expect (after.swap_remove(name) == "") == (guard is not :lock_folder | :marker_link)
    if guard is :free_lock {
      expect result.exit_code == 0 and after == Map.of_pairs([("a.txt", "A.")])
    } else {
      sign: Str = if guard is :held_lock { "is locked" } else { "marks the file as in use" }
      expect result.exit_code == 1 and after == group
      expect result.stdout.contains("  leave      a.txt~: {name} {sign}\n")
    }
  })
}

test "a lock file or a marker stays even if it's named and filled like a copy" with scenarios {
  rules = lines([rules_text, "application other", `lock {name}.0.part`, `marker {name}.9.part`])
  kept: List<(Text, Text)> = [
    ("a.txt", "A."),
    ("a.txt.0.part", "A."),
    ("b.txt", "B."),
    ("b.txt.1.part", "B"),
    ("b.txt.9.part", "B."),
  ]
  with_files(kept + [("a.txt.1.part", "A")], () => {
    write_file("rules", rules)
    expect run_command(apply).exit_code == 1
    expect has_just(kept)
  })
}

test "a lock file that's read as both the file's and a leftover's is taken once" with scenarios {
  files: List<(Text, Text)> = [("a.txt", "A."), ("a.txt.tmp.lock", ""), ("a.txt.tmp", "A")]
  with_files(files, () => {
    write_file("rules", rules_text + "\napplication other\n" + `lock {name}.{random}.lock`)
    expect run_command(apply).exit_code == 0
    expect has_just(files[..2])
  })
}

test "a lock file that's read as both a copy's and its keeper's is taken once" with scenarios {
  kept: List<(Text, Text)> = [("a.txt", "Torn"), ("a.txt~.tmp.lock", "")]
  with_files(kept + [("a.txt~", "A."), ("a.txt~.tmp", "A")], () => {
    write_file("rules", lines([rules_text, "application other", `lock {name}.{random}.lock`]))
    expect run_command(apply).exit_code == 1
    expect has_just(kept + [("leftovers-set-aside/a.txt/a.txt~", "A.")])
  })
}

test "a leftover is restored though its guards' names would be too long to exist" with scenarios {
  name = "a".repeat(250) + ".txt"
  with_files([("{name}~", "A.")], () => {
    expect run_command(apply).exit_code == 0
    expect has_just([(name, "A.")])
  })
}
