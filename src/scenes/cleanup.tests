// An ordinary run: what becomes of each leftover, and how that's reported.
import server/scenarios { CommandResult, read_file, run_command, write_file }
import ./helpers {
  apply, editor_rules, example_rules, files_now, has_just, lines, nothing_done, preview, reminder,
  set_mode, symlink, with_files,
}
import ./models { expect_no_harm, model_of_run }
import ./samples { Contents, debris, debris_settled }

test "the example in README.md" with scenarios {
  with_files(
    [(".plan.json.x7.tmp", `{"a": 1}`), ("plan.json.part", `{"a"`), ("plan.json.bak", `{"b`)],
    () => {
      write_file("rules", example_rules)
      expect run_command(apply).exit_code == 1
      expect has_just([
        ("plan.json", `{"a": 1}`),
        ("leftovers-set-aside/plan.json/plan.json.bak", `{"b`),
      ])
    },
  )
}

test "a preview explains each leftover, and changes nothing" with scenarios {
  with_files(debris, () => {
    stdout = lines([
      "a.txt (complete)",
      "  set aside  a.txt~: editor backup, 5 bytes, complete, but differs from the original",
      "  delete     a.txt.tmp: editor temporary, 2 bytes, equals or begins a.txt",
      "sub/b.txt (missing)",
      "  restore    b.txt.tmp: editor temporary, 4 bytes, the only complete version",
      "  delete     b.txt.1.part: editor temporary, 2 bytes, equals or begins b.txt.tmp",
      "  set aside  b.txt~: editor backup, 1 byte, fails `ends-with .`, and isn't the beginning of any complete copy",
      "Nothing was changed. With --apply: restore 1, delete 2, set aside 2, leave 0.",
    ])
    expect run_command(preview) == CommandResult { exit_code: 1, stdout }
    expect has_just(debris)
  })
}

test "--apply does what the preview showed, and a second run only reminds" with scenarios {
  with_files(debris, () => {
    shown = run_command(preview).stdout.cut_text("Nothing was changed").0
    ending = lines([
      "Done: restore 1, delete 2, set aside 2, leave 0.",
      "What was set aside is in leftovers-set-aside, beside each file.",
    ])
    expect run_command(apply) == CommandResult { exit_code: 1, stdout: shown + ending }
    expect has_just(debris_settled)
    expect (try read_file("top/leftovers-set-aside/a.txt/WHY.txt")).ends_with(
      " a.txt~: editor backup, 5 bytes, complete, but differs from the original\n"
    )

    expect run_command(apply) == CommandResult { exit_code: 1, stdout: nothing_done + reminder(2) }
    expect has_just(debris_settled)
  })
}

test "a damaged original is kept, and so is the backup that could mend it" with scenarios {
  with_files([("a.txt", "On"), ("a.txt.tmp", "One"), ("a.txt~", "One.")], () => {
    expect run_command(apply).stdout.starts_with("a.txt (incomplete: fails `ends-with .`)\n")
    expect has_just([("a.txt", "On"), ("leftovers-set-aside/a.txt/a.txt~", "One.")])
  })
}

test "nothing is restored while different versions wait for a person" with scenarios {
  with_files([("a.txt.tmp", "New."), ("a.txt~", "Old.")], () => {
    expect run_command(apply).exit_code == 1
    write_file("top/a.txt~", "Newer.")
    expect run_command(apply).stdout.contains("other leftovers of this file were set aside earlier")
    expect has_just([
      ("leftovers-set-aside/a.txt/a.txt.tmp", "New."),
      ("leftovers-set-aside/a.txt/a.txt~", "Old."),
      ("leftovers-set-aside/a.txt/a.txt~.2", "Newer."),
    ])
  })
}

test "a run ends as a simple model says" (original: Contents?, leftovers: List<Contents>)
    with scenarios {
  texts = leftovers.first_items(5).map(each => Text(each.text))
  var files = List.filled_by(texts.size, at => ("a.txt.{at}.part", Text(texts[at])))
  if original is some(contents) { files.push(("a.txt", contents.text)) }
  (expected, doubtful) = model_of_run(original.map(each => Text(each.text)), texts)

  with_files(files, () => {
    expect run_command(apply).exit_code == if doubtful.is_empty() { 0 } else { 1 }
    expect_no_harm(files)

    var after = files_now()
    expect after.swap_remove("a.txt") == expected
    expect after.values().sorted() == doubtful
    expect after.all((path, _) => path.starts_with("leftovers-set-aside/a.txt/"))
  })
}

test "what can't be judged is left, with the reason" with scenarios {
  files: List<(Text, Text)> = [
    (".#c.txt", ""),
    (".d.txt.tmp", "D."),
    ("a.png~", "A."),
    ("b.txt~", "B."),
    ("c.txt~", "C."),
  ]
  with_files(files, () => {
    symlink("b.txt", "b.txt~")
    stdout = lines([
      ".d.txt.tmp",
      "  leave      .d.txt.tmp: its name could be for .d.txt or d.txt",
      "a.png",
      "  leave      a.png~: the rules don't say how to recognize a complete file of this name",
      "b.txt",
      "  leave      b.txt~: the original isn't a regular file",
      "c.txt",
      "  leave      c.txt~: .#c.txt marks the file as in use",
      "Nothing was changed. With --apply: restore 0, delete 0, set aside 0, leave 4.",
    ])
    expect run_command(preview) == CommandResult { exit_code: 1, stdout }
  })
}

test "what can't be read is a failure, and the rest goes on" with scenarios {
  with_files([("a.txt", "A."), ("a.txt~", "A."), ("b/x", ""), ("c/c.txt~", "C.")], () => {
    for name in ["a.txt", "b"] { set_mode(name, 0) }
    result = run_command(preview)
    expect result.exit_code == 3
    expect result.stderr
      == "leftovers: top/a.txt: access is denied\nleftovers: top/b: access is denied\n"
    expect result.stdout.ends_with("restore 1, delete 0, set aside 0, leave 1.\n")
  })
}

test "a name can't add a line to the report" with scenarios {
  with_files([("a\nb.txt~", "A.")], () => { expect run_command(preview).stdout.lines().size == 3 })
}

test "a folder as the original or as its lock leaves a group, as does having no checks"
    with scenarios {
  files: List<(Text, Text)> = [
    ("a.json/inner", "x"),
    ("a.json.bak", "[1]"),
    (".b.json.lock/pid", "7"),
    ("b.json.bak", "[2]"),
    ("n.md", "hi"),
    ("n.md.bak", "hi"),
    (".hg/c.json.bak", "[3]"),
  ]
  with_files(files, () => {
    write_file("rules", editor_rules)
    stdout = lines([
      "a.json",
      "  leave      a.json.bak: the original isn't a regular file",
      "b.json",
      "  leave      b.json.bak: .b.json.lock marks the file as in use",
      "n.md",
      "  leave      n.md.bak: the rules don't say how to recognize a complete file of this name",
      "Done: restore 0, delete 0, set aside 0, leave 3.",
    ])
    expect run_command(apply) == CommandResult { exit_code: 1, stdout }
    expect has_just(files)
  })
}
