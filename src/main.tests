// These tests run the real main on a simulated machine.
import file_details
import io
import server/scenarios { CommandResult, main_host, read_file, run_command, write_file }

// A text file is complete if it ends with a full stop.
const rules_text = [
  "skip vendor",
  "application editor",
  `temporary {name}.tmp .{name}.tmp {name}.{number}.part`,
  `backup {name}~`,
  `lock {name}.lock`,
  `marker .#{name}`,
  "files *.txt",
  "ends-with .",
].join("\n")

const preview = "top --rules rules"
const apply = "top --rules rules --apply"

// Runs the scene on a machine that has these files in the folder top.
fn with_files(files: [(Text, Text)], scene: fn()) {
  scenarios.run(main, autostart: false, files: [("rules", rules_text)], () => {
    on_machine(() => io.make_folders("top"))
    for (name, text) in files { write_file("top/{name}", text) }
    scene()
  })
}

fn on_machine<R>(f: fn() -> R) -> R { main_host().run_function(f) }

// Returns the text of each regular file below top, apart from the explanations.
fn files_now() -> Map<Text, Text> {
  on_machine(() => {
    top = io.Folder.open_to_read("top")
    files = top
      .walk(enter: _ => true)
      .filter(entry => entry.stat.kind is :file and not entry.name.ends_with("/WHY.txt"))
    Map.of(files, entry => (entry.name, top.read_text(entry.name)))
  })
}

fn has_just(files: [(Text, Text)]) -> Bool { files_now() == Map.of_pairs(files) }

fn lines(parts: [Str]) -> Text { parts.join("\n") + "\n" }

const debris: List<(Text, Text)> = [
  ("a.txt", "One."),
  ("a.txt.tmp", "On"),
  ("a.txt~", "Zero."),
  ("sub/b.txt.1.part", "Tw"),
  ("sub/b.txt.tmp", "Two."),
  ("sub/b.txt~", "X"),
]

const debris_settled: List<(Text, Text)> = [
  ("a.txt", "One."),
  ("leftovers-set-aside/a.txt/a.txt~", "Zero."),
  ("sub/b.txt", "Two."),
  ("sub/leftovers-set-aside/b.txt/b.txt~", "X"),
]

test "a preview explains each leftover, and changes nothing" with scenarios {
  with_files(debris, () => {
    stdout = lines([
      "a.txt (complete)",
      "  set aside  a.txt~: editor backup, 5 bytes, complete, but differs from the original",
      "  delete     a.txt.tmp: editor temporary, 2 bytes, equals or begins a.txt",
      "sub/b.txt (missing)",
      "  restore    b.txt.tmp: editor temporary, 4 bytes, the only complete version",
      "  delete     b.txt.1.part: editor temporary, 2 bytes, equals or begins b.txt.tmp",
      "  set aside  b.txt~: editor backup, 1 byte, fails `ends-with .`, and isn't the beginning of any complete copy",
      "Nothing was changed. With --apply: restore 1, delete 2, set aside 2, leave 0.",
    ])
    expect run_command(preview) == CommandResult { exit_code: 1, stdout }
    expect has_just(debris)
  })
}

test "skipped folders and links aren't entered" with scenarios {
  with_files([(".git/a.txt~", "A."), ("sub/vendor/a.txt~", "A.")], () => {
    write_file("elsewhere/a.txt~", "A.")
    on_machine(() => file_details.make_symlink("../elsewhere", "top/link"))
    stdout = "Nothing was changed. With --apply: restore 0, delete 0, set aside 0, leave 0.\n"
    expect run_command(preview) == CommandResult { stdout }
  })
}

test "what can't be judged is left, with the reason" with scenarios {
  files: List<(Text, Text)> = [
    (".#c.txt", ""),
    (".d.txt.tmp", "D."),
    ("a.png~", "A."),
    ("b.txt~", "B."),
    ("c.txt~", "C."),
  ]
  with_files(files, () => {
    on_machine(() => file_details.make_symlink("b.txt~", "top/b.txt"))
    stdout = lines([
      ".d.txt.tmp",
      "  leave      .d.txt.tmp: its name could be for .d.txt or d.txt",
      "a.png",
      "  leave      a.png~: the rules don't say how to recognize a complete file of this name",
      "b.txt",
      "  leave      b.txt~: the original isn't a regular file",
      "c.txt",
      "  leave      c.txt~: .#c.txt marks the file as in use",
      "Nothing was changed. With --apply: restore 0, delete 0, set aside 0, leave 4.",
    ])
    expect run_command(preview) == CommandResult { exit_code: 1, stdout }
  })
}

test "what can't be read is a failure, and the rest goes on" with scenarios {
  with_files([("a.txt", "A."), ("a.txt~", "A."), ("b/x", ""), ("c/c.txt~", "C.")], () => {
    on_machine(() => for name in ["a.txt", "b"] { file_details.chmod("top/{name}", 0) })
    result = run_command(preview)
    expect result.exit_code == 3
    expect result.stderr
      == "leftovers: top/a.txt: access is denied\nleftovers: top/b: access is denied\n"
    expect result.stdout.ends_with("restore 1, delete 0, set aside 0, leave 1.\n")
  })
}

test "a name can't add a line to the report" with scenarios {
  with_files([("a\nb.txt~", "A.")], () => { expect run_command(preview).stdout.lines().size == 3 })
}

test "a wrong command line or rules file exits with 2" with scenarios {
  with_files([], () => {
    write_file("bad", "files *\n  jsn")
    expect run_command("top").exit_code == 2
    expect run_command("top --rules bad").stderr
      .starts_with("leftovers: bad:2: expected begins-with")
    expect run_command("top --rules x")
      == CommandResult { exit_code: 2, stderr: "leftovers: x: no such file or folder\n" }
    expect run_command("x --rules rules")
      == CommandResult { exit_code: 2, stderr: "leftovers: x: no such file or folder\n" }
  })
}

test "--apply does what the preview showed, and a second run finds nothing" with scenarios {
  with_files(debris, () => {
    shown = run_command(preview).stdout.cut_text("Nothing was changed").0
    ending = lines([
      "Done: restore 1, delete 2, set aside 2, leave 0.",
      "What was set aside is in leftovers-set-aside, beside each file.",
    ])
    expect run_command(apply) == CommandResult { exit_code: 1, stdout: shown + ending }
    expect has_just(debris_settled)
    expect (try read_file("top/leftovers-set-aside/a.txt/WHY.txt")).ends_with(
      " a.txt~: editor backup, 5 bytes, complete, but differs from the original\n"
    )

    stdout = "Done: restore 0, delete 0, set aside 0, leave 0.\n"
    expect run_command(apply) == CommandResult { stdout }
    expect has_just(debris_settled)
  })
}

test "a damaged original is kept, and so is the backup that could mend it" with scenarios {
  with_files([("a.txt", "On"), ("a.txt.tmp", "One"), ("a.txt~", "One.")], () => {
    expect run_command(apply).stdout.starts_with("a.txt (incomplete: fails `ends-with .`)\n")
    expect has_just([("a.txt", "On"), ("leftovers-set-aside/a.txt/a.txt~", "One.")])
  })
}

test "nothing is restored while different versions wait for a person" with scenarios {
  with_files([("a.txt.tmp", "New."), ("a.txt~", "Old.")], () => {
    expect run_command(apply).exit_code == 1
    write_file("top/a.txt~", "Newer.")
    expect run_command(apply).stdout.contains("other leftovers of this file were set aside earlier")
    expect has_just([
      ("leftovers-set-aside/a.txt/a.txt.tmp", "New."),
      ("leftovers-set-aside/a.txt/a.txt~", "Old."),
      ("leftovers-set-aside/a.txt/a.txt~.2", "Newer."),
    ])
  })
}

test "a lock on any file of a group leaves it alone, until the lock is let go" with scenarios {
  files: List<(Text, Text)> = [
    ("a.txt", "A."),
    ("a.txt.lock", ""),
    ("a.txt.tmp", "A"),
    ("a.txt~", "A."),
  ]
  with_files(files, () => {
    name: Str = each("a.txt", "a.txt.lock", "a.txt.tmp")
    writer = on_machine(() => io.Folder.open_to_edit("top").open(name))
    on_machine(() => writer.lock())
    result = run_command(apply)
    expect result.exit_code == 1 and result.stdout.contains("leave      a.txt~: {name} is locked")
    expect has_just(files)

    on_machine(() => writer.unlock())
    expect run_command(apply).exit_code == 0
    expect has_just([("a.txt", "A."), ("a.txt.lock", "")])
  })
}
