// Leftovers whose names could be for several files.
import server/scenarios { CommandResult, run_command, write_file }
import ./helpers { apply, files_now, has_just, lines, lock, preview, with_files }
import ./models { is_complete, may_be_for }
import ./samples { Stray }

const hidden_rules = [
  "application editor",
  `temporary {name}.tmp .{name}.tmp`,
  `backup {name}~`,
  `marker .#{name}`,
  "files *.json",
  "json",
].join("\n")

test "an old backup isn't restored beside a save whose name is unclear" with scenarios {
  files: List<(Text, Text)> = [(".a.json.tmp", `{"new":1}`), ("a.json~", `{"old":1}`)]
  with_files(files, () => {
    write_file("rules", hidden_rules)
    _writer = if each(false, true) { some(lock(".a.json.tmp")) } else { none }
    stdout = lines([
      ".a.json.tmp",
      "  leave      .a.json.tmp: its name could be for .a.json or a.json",
      "a.json",
      "  leave      a.json~: .a.json.tmp may be a leftover of this file too",
      "Done: restore 0, delete 0, set aside 0, leave 2.",
    ])
    for _ in 0..2 {
      expect run_command(apply) == CommandResult { exit_code: 1, stdout }
      expect has_just(files)
    }
  })
}

test "a name that's given to the one file that exists holds nothing up" with scenarios {
  with_files([("a.json", "[1]"), (".a.json.tmp", "[1"), ("a.json~", "[1]")], () => {
    write_file("rules", hidden_rules)
    stdout = lines([
      "a.json (complete)",
      "  delete     a.json~: editor backup, 3 bytes, equals or begins a.json",
      "  delete     .a.json.tmp: editor temporary, 2 bytes, equals or begins a.json",
      "Done: restore 0, delete 2, set aside 0, leave 0.",
    ])
    expect run_command(apply) == CommandResult { stdout }
    expect has_just([("a.json", "[1]")])
  })
}

test "the first unclear leftover is the reason for each of its files, and no others"
    with scenarios {
  files: List<(Text, Text)> = [
    (".a.json", "[0]"),
    (".a.json~", "[0]"),
    ("a.json", "[1]"),
    ("a.json~", "[1]"),
    (".#a.json", ""),
    (".a.json.tmp", "["),
    (".a.json.tmp~", "["),
    ("b.json~", "[2]"),
    ("sub/a.json~", "[3]"),
  ]
  with_files(files, () => {
    write_file("rules", hidden_rules)
    stdout = lines([
      ".a.json.tmp",
      "  leave      .a.json.tmp: its name could be for .a.json or a.json",
      ".a.json.tmp~",
      "  leave      .a.json.tmp~: its name could be for .a.json or a.json",
      ".a.json",
      "  leave      .a.json~: .a.json.tmp may be a leftover of this file too",
      "a.json",
      "  leave      a.json~: .a.json.tmp may be a leftover of this file too",
      "b.json (missing)",
      "  restore    b.json~: editor backup, 3 bytes, the only complete version",
      "sub/a.json (missing)",
      "  restore    a.json~: editor backup, 3 bytes, the only complete version",
      "Nothing was changed. With --apply: restore 2, delete 0, set aside 0, leave 4.",
    ])
    expect run_command(preview) == CommandResult { exit_code: 1, stdout }
    expect has_just(files)
  })
}

test "whatever the names, no restore has a rival, and just what's in doubt is left" (
  strays: List<Stray>,
  has_plain_file: Bool,
  has_hidden_file: Bool,
) with scenarios {
  var originals = List<Text>()
  if has_plain_file { originals.push("a.txt") }
  if has_hidden_file { originals.push(".a.txt") }
  leftovers = Map.of(strays.first_items(5), stray => (stray.name(), Text(stray.contents.text)))
  unclear = leftovers.keys().filter(name => may_be_for(name, originals).size > 1).sorted()
  files = leftovers.map((name, text) => (Text(name), Text(text)))
    + originals.map(name => (Text(name), Text("A.")))

  with_files(files, () => {
    stdout = run_command(apply).stdout
    after = files_now()
    for name, text in leftovers {
      for file in may_be_for(name, originals) {
        if not originals.has(file) and after.get(file) is some(restored) and is_complete(text) {
          expect restored.starts_with(text)
        }
      }
    }

    for name, text in leftovers {
      [file] = may_be_for(name, originals) else {
        expect after.get(name) == text
        continue
      }

      if unclear.first_where(other => may_be_for(other, originals).has(file)) is some(other) {
        expect after.get(name) == text
        expect stdout.contains("  leave      {name}: {other} may be a leftover of this file too\n")
      } else {
        expect not after.has(name)
      }
    }
  })
}
