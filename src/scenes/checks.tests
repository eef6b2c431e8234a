// How the rules' checks tell a complete file from a torn one.
import server/scenarios { CommandResult, run_command, write_file }
import ./helpers { apply, editor_rules, example_rules, has_just, lines, rules_text, with_files }

test "each file is judged by all the checks of the first line that names it" with scenarios {
  rules = lines([rules_text, "min-size 3", "files *.json a.*", "json"])
  files: List<(Text, Text)> = [
    ("a.txt~", "[1]"),
    ("b.txt~", "B."),
    ("c.txt~", "Cc."),
    ("d.json~", "Dd."),
    ("e.json~", "[]"),
  ]
  with_files(files, () => {
    write_file("rules", rules)
    expect run_command(apply).exit_code == 1
    expect has_just([
      ("leftovers-set-aside/a.txt/a.txt~", "[1]"),
      ("leftovers-set-aside/b.txt/b.txt~", "B."),
      ("c.txt", "Cc."),
      ("leftovers-set-aside/d.json/d.json~", "Dd."),
      ("e.json", "[]"),
    ])
  })
}

const document = `{"a": [1], "b": "}"}`

// Returns the whole document for `document.size`, and a fragment of it for anything less.
fn cut(size: Int) -> Text { document[..size] }

test "a JSON fragment is never restored, and nothing is deleted in its favor" with scenarios {
  longer = each(1..=document.size)
  has_original = each(false, true)
  files: List<(Text, Text)> = [
    (if has_original { "a.json" } else { "a.json.bak" }, cut(longer)),
    ("a.json.part", cut(longer - 1)),
  ]
  with_files(files, () => {
    write_file("rules", editor_rules)
    exit_code = run_command(apply).exit_code
    if longer == document.size {
      expect exit_code == 0 and has_just([("a.json", document)])
    } else {
      expect exit_code == 1 and has_just([
        (
          if has_original { "a.json" } else { "leftovers-set-aside/a.json/a.json.bak" },
          cut(longer),
        ),
        ("leftovers-set-aside/a.json/a.json.part", cut(longer - 1)),
      ])
    }
  })
}

const zip_rules = editor_rules + "\nfiles *.zip *.docx\nbegins-with PK\nzip"

// The 22 bytes that end an archive, and say how long the comment after them is.
fn zip_record(low: u8, high: u8 = 0) -> Text {
  "PK\u{5}\u{6}" + "\0".repeat(16) + "{Char(low)}{Char(high)}"
}

test "a torn archive isn't restored, and doesn't cost its whole backup" with scenarios {
  whole = zip_record(0)
  with_files([("r.docx.part", whole[..12]), ("s.docx", whole[..21]), ("s.docx.bak", whole)], () => {
    write_file("rules", zip_rules)
    stdout = lines([
      "r.docx (missing)",
      "  set aside  r.docx.part: editor partial, 12 bytes, fails `zip`, and isn't the beginning of any complete copy",
      "s.docx (incomplete: fails `zip`)",
      "  set aside  s.docx.bak: editor backup, 22 bytes, complete, and may be a better copy than the original",
      "Done: restore 0, delete 0, set aside 2, leave 0.",
      "What was set aside is in leftovers-set-aside, beside each file.",
    ])
    expect run_command(apply) == CommandResult { exit_code: 1, stdout }
  })
}

test "an archive is restored only with all of its comment, and nothing more" with scenarios {
  files: List<(Text, Text)> = [
    ("c.zip.bak", zip_record(2, 1) + "c".repeat(258)),
    ("c.zip.part", zip_record(2, 1) + "c".repeat(257)),
    ("d.zip.part", zip_record(2, 1)),
    ("e.zip.part", zip_record(0) + "\0"),
    ("f.zip.part", zip_record(38) + "see PK\u{5}\u{6}" + "x".repeat(30)),
  ]
  with_files(files, () => {
    write_file("rules", zip_rules)
    stdout = lines([
      "c.zip (missing)",
      "  restore    c.zip.bak: editor backup, 280 bytes, the only complete version",
      "  delete     c.zip.part: editor partial, 279 bytes, equals or begins c.zip.bak",
      "d.zip (missing)",
      "  set aside  d.zip.part: editor partial, 22 bytes, fails `zip`, and isn't the beginning of any complete copy",
      "e.zip (missing)",
      "  set aside  e.zip.part: editor partial, 23 bytes, fails `zip`, and isn't the beginning of any complete copy",
      "f.zip (missing)",
      "  restore    f.zip.part: editor partial, 60 bytes, the only complete version",
      "Done: restore 2, delete 1, set aside 2, leave 0.",
      "What was set aside is in leftovers-set-aside, beside each file.",
    ])
    expect run_command(apply) == CommandResult { exit_code: 1, stdout }
  })
}

test "zip takes no values" with scenarios {
  files: List<(Text, Text)> = [("a.zip.part", zip_record(0))]
  with_files(files, () => {
    write_file("rules", zip_rules + " 22")
    result = run_command(apply)
    expect result.exit_code == 2 and result.stdout == "" and result.stderr.contains("rules:11:")
    expect has_just(files)
  })
}

test "by the example rules, a torn archive is set aside, and one with a comment is restored"
    with scenarios {
  entries = "PK\u{3}\u{4} the archive's files"
  torn = entries + zip_record(0)[..12]
  commented = entries + zip_record(5) + "Hello"
  with_files([("r.docx.part", torn), ("c.zip.part", commented)], () => {
    write_file("rules", example_rules)
    expect run_command(apply).exit_code == 1
    expect has_just([("c.zip", commented), ("leftovers-set-aside/r.docx/r.docx.part", torn)])
  })
}

test "by the example rules, a PDF whose update was cut short doesn't replace its backup"
    with scenarios {
  whole = "%PDF-1.4\nstartxref\n9\n%%EOF" + each("", "\n", "\r\n")
  torn = whole + "2 0 obj" + " ".repeat(each(0, 900))
  with_files([("a.pdf.bak", whole), ("a.pdf.part", torn)], () => {
    write_file("rules", example_rules)
    expect run_command(apply).exit_code == 1
    expect has_just([("a.pdf", whole), ("leftovers-set-aside/a.pdf/a.pdf.part", torn)])
  })
}

test "by the example rules, a torn picture is set aside, and a whole one is restored"
    with scenarios {
  png = concat([[0x89], "PNG\r\n\u{1a}\n\0\0\0\0IEND", [0xae, 0x42, 0x60, 0x82]])
  with_files([("a.svg.part", "<svg><g/>"), ("b.svg.part", "<svg><g/></svg>\n")], () => {
    write_file("rules", example_rules)
    write_file("top/c.png.part", png[..png.size - 1])
    write_file("top/d.png.part", png)
    stdout = lines([
      "a.svg (missing)",
      "  set aside  a.svg.part: Firefox partial, 9 bytes, fails `near-end </svg> 16`, and isn't the beginning of any complete copy",
      "b.svg (missing)",
      "  restore    b.svg.part: Firefox partial, 16 bytes, the only complete version",
      "c.png (missing)",
      "  set aside  c.png.part: Firefox partial, 19 bytes, fails `ends-with \"IEND\\xae\\x42\\x60\\x82\"`, and isn't the beginning of any complete copy",
      "d.png (missing)",
      "  restore    d.png.part: Firefox partial, 20 bytes, the only complete version",
      "Done: restore 2, delete 0, set aside 2, leave 0.",
      "What was set aside is in leftovers-set-aside, beside each file.",
    ])
    expect run_command(apply) == CommandResult { exit_code: 1, stdout }
  })
}

test "names fit their patterns exactly, and the first check that fails is the reason"
    with scenarios {
  rules = lines([
    `application "my editor"`,
    `temporary .{name}.{random:6}`,
    `backup {name}.~{number}~`,
    "files *.txt",
    "min-size 4",
    `ends-with "\n"`,
    "files *.json",
    "json",
  ])
  files: List<(Text, Text)> = [
    (".a.txt.Ab_9xZ", "one\n"),
    (".a.txt.Ab_9x", "two\n"),
    ("a.txt.~12~", "on"),
    ("a.txt.~x~", "six\n"),
    ("b.txt.~1~", "b\n"),
    ("m.json.~1~", "12\n"),
    ("n.json.~1~", "12"),
  ]
  with_files(files, () => {
    write_file("rules", rules)
    stdout = lines([
      "a.txt (missing)",
      "  restore    .a.txt.Ab_9xZ: my editor temporary, 4 bytes, the only complete version",
      "  delete     a.txt.~12~: my editor backup, 2 bytes, equals or begins .a.txt.Ab_9xZ",
      "b.txt (missing)",
      "  set aside  b.txt.~1~: my editor backup, 2 bytes, fails `min-size 4`, and isn't the beginning of any complete copy",
      "m.json (missing)",
      "  restore    m.json.~1~: my editor backup, 3 bytes, the only complete version",
      "n.json (missing)",
      "  set aside  n.json.~1~: my editor backup, 2 bytes, fails `json`, and isn't the beginning of any complete copy",
      "Done: restore 2, delete 1, set aside 2, leave 0.",
      "What was set aside is in leftovers-set-aside, beside each file.",
    ])
    expect run_command(apply) == CommandResult { exit_code: 1, stdout }
  })
}
