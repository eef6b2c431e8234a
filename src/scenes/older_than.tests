// --older-than: which leftovers are recent, and how the older ones fare beside them.
import tasks
import server/scenarios { CommandResult, run_command, write_file }
import ./helpers {
  a_set_aside, apply, editor_rules, files_now, has_just, interrupt_at, lines, lock, lock_folder,
  nightly, nothing_done, nothing_to_do, preview, reminder, set_age, set_mode, too_recent, with_ages,
  with_files,
}
import ./models { expect_no_harm, model_of_left, model_of_nightly }
import ./samples { Aged, Contents, after_crash, by_age, with_crash_debris }

test "recent leftovers are only counted, until they're old enough" with scenarios {
  files: List<(Text, Text)> = [
    ("a.json", "[1,2]"),
    ("a.json.bak", "[3]"),
    ("a.json.part", "[1"),
    ("sub/b.json.bak", `{}`),
  ]
  with_files(files, () => {
    write_file("rules", editor_rules)
    expect run_command(nightly) == CommandResult { stdout: nothing_done + too_recent(3) }

    expect run_command("{preview} --older-than 999999d")
      == CommandResult { stdout: nothing_to_do + too_recent(3) }
    expect has_just(files)

    stdout = lines([
      "a.json (complete)",
      "  set aside  a.json.bak: editor backup, 3 bytes, complete, but differs from the original",
      "  delete     a.json.part: editor partial, 2 bytes, equals or begins a.json",
      "sub/b.json (missing)",
      "  restore    b.json.bak: editor backup, 2 bytes, the only complete version",
      "Done: restore 1, delete 1, set aside 1, leave 0.",
      "What was set aside is in leftovers-set-aside, beside each file.",
    ])
    expect run_command("{apply} --older-than 0s") == CommandResult { exit_code: 1, stdout }
    expect run_command("{apply} --older-than 90m")
      == CommandResult { exit_code: 1, stdout: nothing_done + reminder(1) }
  })
}

test "the count comes before the reminder, and leaves out skipped folders" with scenarios {
  files: List<(Text, Text)> = [
    ("a.json", "[1,"),
    ("leftovers-set-aside/a.json/a.json.bak", "[1,2]"),
    ("notes.md", "hi"),
    ("notes.md.bak", "hi"),
    ("vendor/v.json.bak", `{}`),
  ]
  with_files(files, () => {
    write_file("rules", "skip vendor\n" + editor_rules)
    expect run_command("{apply} --older-than 2d")
      == CommandResult { exit_code: 1, stdout: nothing_done + too_recent(1) + reminder(1) }
    expect has_just(files)
  })
}

test "recent leftovers are counted in a folder that's skipped for its lock" with scenarios {
  with_ages([("a.txt~", "A.")], [("a.txt.tmp", "A"), ("b.txt~", "B.")], () => {
    _other = lock_folder()
    expect run_command(nightly) == CommandResult {
      exit_code: 3,
      stdout: nothing_done + too_recent(2),
      stderr: "leftovers: top: skipped, because another program has locked it\n",
    }
  })
}

test "nothing that's wrong with recent leftovers alone is reported" with scenarios {
  names: List<Text> = [
    ".#a.txt", "a.txt~", ".b.txt.tmp", "c.txt~", "d.txt~", "e.png~", "sub/f.txt~",
  ]
  with_ages([("z.txt~", "Z.")], names.map(name => (Text(name), Text("A."))), () => {
    _writer = lock("c.txt~")
    _other = lock_folder("sub")
    set_mode("d.txt~", 0)
    stdout = lines([
      "z.txt (missing)",
      "  restore    z.txt~: editor backup, 2 bytes, the only complete version",
      "Done: restore 1, delete 0, set aside 0, leave 0.",
      "Too recent to touch: 6.",
    ])
    expect run_command(nightly) == CommandResult { stdout }
  })
}

test "a time in the future is recent, and AGE counts back from the start of the run"
    with scenarios {
  with_files([("a.txt~", "A."), ("sub/b.txt~", "B.")], () => {
    set_age(-24h, ["a.txt~"])
    set_age(1h - 2s, ["sub/b.txt~"])
    (result, _) = interrupt_at(nightly, 1, () => { _ = tasks.sleep(4s) })
    expect result == CommandResult { stdout: nothing_done + too_recent(2) }
    expect run_command(nightly).stdout.ends_with(too_recent(1))
    expect has_just([("a.txt~", "A."), ("sub/b.txt", "B.")])
  })
}

test "--older-than takes only an AGE, and only in an ordinary run" with scenarios {
  with_crash_debris(() => {
    for options in [
      "90 --apply",
      "1h30m",
      "-1h",
      "''",
      "",
      "--apply",
      "2d --waiting",
      "2d --waiting --apply",
      "2d --waiting --keep {after_crash[1].0}",
      "0s --keep {after_crash[1].0} --apply",
    ] {
      result = run_command("{preview} --older-than {options}")
      expect result.exit_code == 2 and result.stdout == ""
      expect result.stderr.contains("--older-than")
    }

    expect has_just(after_crash)
  })
}

test "older leftovers are sorted out beside recent ones, however old the original is"
    with scenarios {
  older: List<(Text, Text)> = [("a.txt.tmp", "On"), ("a.txt~", "Zero."), ("b.txt~", "Two.")]
  recent: List<(Text, Text)> = [("a.txt", "One."), ("a.txt.1.part", "O"), ("b.txt.tmp", "Thr")]
  with_ages(older, recent, () => {
    set_age(each(0s, 2h), ["a.txt"])
    stdout = lines([
      "a.txt (complete)",
      "  set aside  a.txt~: editor backup, 5 bytes, complete, but differs from the original",
      "  delete     a.txt.tmp: editor temporary, 2 bytes, equals or begins a.txt",
      "b.txt (missing)",
      "  restore    b.txt~: editor backup, 4 bytes, the only complete version",
      "Done: restore 1, delete 1, set aside 1, leave 0.",
      "What was set aside is in leftovers-set-aside, beside each file.",
      "Too recent to touch: 2.",
    ])
    expect run_command(nightly) == CommandResult { exit_code: 1, stdout }
    expect has_just(recent + [("b.txt", "Two."), ("{a_set_aside}/a.txt~", "Zero.")])
  })
}

test "an old backup isn't restored beside a recent version that differs" with scenarios {
  with_ages([("a.txt~", "Old.")], [("a.txt.tmp", "New.")], () => {
    stdout = lines([
      "a.txt (missing)",
      "  set aside  a.txt~: editor backup, 4 bytes, one of several complete versions that differ",
      "Done: restore 0, delete 0, set aside 1, leave 0.",
      "What was set aside is in leftovers-set-aside, beside each file.",
      "Too recent to touch: 1.",
    ])
    expect run_command(nightly) == CommandResult { exit_code: 1, stdout }
    expect has_just([("a.txt.tmp", "New."), ("{a_set_aside}/a.txt~", "Old.")])
  })
}

test "an older leftover is restored beside a recent copy of it, whichever comes first by name"
    with scenarios {
  (older, recent): (Text, Text) = each(("a.txt~", "a.txt.tmp"), ("a.txt.tmp", "a.txt~"))
  with_ages([(older, "One.")], [(recent, "One.")], () => {
    expect run_command(nightly).exit_code == 0
    expect has_just([("a.txt", "One."), (recent, "One.")])
  })
}

test "what begins a recent, complete leftover is left, and that isn't restored" with scenarios {
  recent: List<(Text, Text)> = [("a.txt.tmp", "One.")]
  with_ages([("a.txt~", "On")], recent, () => {
    stdout = lines([
      "a.txt (missing)",
      "  leave      a.txt~: equals or begins a.txt.tmp, which is recent",
      "Done: restore 0, delete 0, set aside 0, leave 1.",
      "Too recent to touch: 1.",
    ])
    expect run_command(nightly) == CommandResult { exit_code: 1, stdout }
    expect has_just(recent + [("a.txt~", "On")])
  })
}

test "what also begins an older, complete copy is deleted, whether that's left or set aside"
    with scenarios {
  left: List<(Text, Text)> = [("a.txt.1.part", "A."), ("a.txt.2.part", "A. B")]
  deleted: List<(Text, Text)> = [("a.txt.3.part", "A"), ("a.txt~", "A."), ("b.txt.1.part", "B")]
  recent: List<(Text, Text)> = [("a.txt.tmp", "A. B."), ("b.txt.tmp", "B longer.")]
  with_ages(left + deleted + [("b.txt~", "B.")], recent, () => {
    stdout = lines([
      "a.txt (missing)",
      "  leave      a.txt.2.part: equals or begins a.txt.tmp, which is recent",
      "  leave      a.txt.1.part: equals or begins a.txt.tmp, which is recent",
      "  delete     a.txt~: editor backup, 2 bytes, equals or begins a.txt.1.part",
      "  delete     a.txt.3.part: editor temporary, 1 byte, equals or begins a.txt.1.part",
      "b.txt (missing)",
      "  set aside  b.txt~: editor backup, 2 bytes, one of several complete versions that differ",
      "  delete     b.txt.1.part: editor temporary, 1 byte, equals or begins b.txt~",
      "Done: restore 0, delete 3, set aside 1, leave 2.",
      "What was set aside is in leftovers-set-aside, beside each file.",
      "Too recent to touch: 2.",
    ])
    expect run_command(nightly) == CommandResult { exit_code: 1, stdout }
    expect has_just(left + recent + [("leftovers-set-aside/b.txt/b.txt~", "B.")])
  })
}

test "my only stale copy is left, though it begins a recent download" with scenarios {
  (older, recent): ((Text, Text), (Text, Text)) = (("a.json.bak", "[1]"), ("a.json.part", "[1]\n"))
  with_ages([older], [recent], () => {
    write_file("rules", editor_rules)
    stdout = lines([
      "a.json (missing)",
      "  leave      a.json.bak: equals or begins a.json.part, which is recent",
      "Done: restore 0, delete 0, set aside 0, leave 1.",
      "Too recent to touch: 1.",
    ])
    expect run_command(nightly) == CommandResult { exit_code: 1, stdout }
    expect has_just([older, recent])

    once_old = lines([
      "a.json (missing)",
      "  restore    a.json.part: editor partial, 4 bytes, the only complete version",
      "  delete     a.json.bak: editor backup, 3 bytes, equals or begins a.json.part",
      "Done: restore 1, delete 1, set aside 0, leave 0.",
    ])
    expect run_command("{apply} --older-than 0s") == CommandResult { stdout: once_old }
  })
}

test "a recent leftover that's in use holds up its file's older ones, and gets no line"
    with scenarios {
  older: List<(Text, Text)> = [("a.txt~", "Old.")]
  recent: List<(Text, Text)> = [("a.txt.tmp", "Ne"), ("a.txt.tmp.lock", "")]
  with_ages(older, recent, () => {
    name: Str = each("a.txt.tmp", "a.txt.tmp.lock")
    _writer = lock(name)
    stdout = lines([
      "a.txt",
      "  leave      a.txt~: {name} is locked",
      "Done: restore 0, delete 0, set aside 0, leave 1.",
      "Too recent to touch: 1.",
    ])
    expect run_command(nightly) == CommandResult { exit_code: 1, stdout }
    expect has_just(older + recent)
  })
}

test "an old backup isn't restored beside a recent save whose name is unclear" with scenarios {
  with_ages([("a.txt~", "Old.")], [(".a.txt.tmp", "New.")], () => {
    stdout = lines([
      "a.txt",
      "  leave      a.txt~: .a.txt.tmp may be a leftover of this file too",
      "Done: restore 0, delete 0, set aside 0, leave 1.",
      "Too recent to touch: 1.",
    ])
    expect run_command(nightly) == CommandResult { exit_code: 1, stdout }
    expect has_just([("a.txt~", "Old."), (".a.txt.tmp", "New.")])
  })
}

test "nothing else is lost if every recent leftover is discarded after a run" (
  original: Contents?,
  leftovers: List<Aged>,
) with scenarios {
  var (mine, recent) = by_age(leftovers)
  if original is some(contents) { mine.push(("a.txt", contents.text)) }
  with_ages(mine, recent, () => {
    expect run_command(nightly).exit_code <= 1
    for (path, _) in recent { scenarios.remove_file("top/{path}") }
    expect_no_harm(mine)
  })
}

test "a run with --older-than ends as a simple model says" (
  original: Contents?,
  leftovers: List<Aged>,
) with scenarios {
  (older, recent) = by_age(leftovers)
  original_text = original.map(contents => Text(contents.text))
  (older_texts, recent_texts) = (older.map(file => file.1), recent.map(file => file.1))
  (expected, doubtful) = model_of_nightly(original_text, older_texts, recent_texts)
  left = model_of_left(original_text, older_texts, recent_texts)

  with_ages(older, recent, () => {
    if original_text is some(text) { write_file("top/a.txt", text) }
    before = files_now()
    shown = run_command("{preview} --older-than 1h")
    expect files_now() == before

    result = run_command(nightly)
    report = result.stdout.cut_text("Done").0
    expect report == shown.stdout.cut_text("Nothing was changed").0
    expect report.lines().size == if older.is_empty() { 0 } else { 1 + older.size }
    expect result.stdout.ends_with(too_recent(recent.size)) != recent.is_empty()
    expect result.exit_code == if doubtful.is_empty() and left.is_empty() { 0 } else { 1 }
    expect_no_harm(before.map((path, text) => (Text(path), Text(text))))

    var after = files_now()
    for (path, text) in recent { expect after.swap_remove(path) == text }
    expect older.filter_map(file => after.swap_remove(file.0)).sorted() == left
    expect after.swap_remove("a.txt") == expected
    expect after.values().sorted() == doubtful
    expect after.all((path, _) => path.starts_with(a_set_aside))
  })
}
