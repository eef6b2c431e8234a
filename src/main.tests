// The command line, and a report that's lost. The other tests of the whole program are in scenes/,
// a file for each subject, beside the helpers, samples and models that they share.
import file_details
import system { FakeDisk, FakeEnv, FakeLog, Stdout }
import unix { FakeStderr }
import server/scenarios { CommandResult, run_command, write_file }
import ./scenes/helpers { apply, editor_rules, has_just, lines, preview, rules_text, with_files }

test "a wrong command line or rules file exits with 2" with scenarios {
  with_files([], () => {
    write_file("bad", "files *\n  jsn")
    expect run_command("top").exit_code == 2
    expect run_command("top --rules bad").stderr
      .starts_with("leftovers: bad:2: expected begins-with")
    expect run_command("top --rules x")
      == CommandResult { exit_code: 2, stderr: "leftovers: x: no such file or folder\n" }
    expect run_command("x --rules rules")
      == CommandResult { exit_code: 2, stderr: "leftovers: x: no such file or folder\n" }
  })
}

test "a `files` line with no checks is refused, and nothing changes" with scenarios {
  files: List<(Text, Text)> = [("a.json.bak", "[1]")]
  with_files(files, () => {
    write_file("rules", lines([editor_rules, "files *.txt"]))
    result = run_command(apply)
    expect result.exit_code == 2 and result.stdout == "" and result.stderr.contains("rules:9:")
    expect has_just(files)
  })
}

// Standard output, on a disk that has room for only so many more lines.
shared type SmallLog { room: Int = 0 }

SmallLog is Console {
  fn print(edit self, _text: Str) { @room -= 1 }
  fn line(edit self, _line: LogLine) { @room -= 1 }
}

SmallLog is Stdout {
  fn write(edit self, data: [u8]) { @room -= data.count(byte => byte == '\n') }

  fn flush(edit self) -> Stdout.flush {
    if @room < 0 { :failed(:full) } else { :done }
  }

  fn write_unbuffered(edit self, _data: [u8], _more_ms: Int) -> Stdout.write_unbuffered {
    panic("a closed pipe wouldn't end the program")
  }
}

// In order, each of these takes two lines of a run's report. It would exit with 3, for d.txt~.
const to_report: List<(Text, Text)> = [
  (".z.txt.tmp", "Unclear."),
  ("a.txt~", "Restored."),
  ("b.txt~", "Set aside"),
  ("c.txt~", "Deleted."),
  ("d.txt~", "Unreadable."),
  ("e.txt~", "Restored."),
  ("sub/f.txt~", "Restored."),
  ("sub/g.txt~", "Set aside"),
]

test "wherever its report is cut off, a command says so, and changes no later group"
    with Fs, Disk, FileInfo, FileControl = FakeDisk.new(),
      Stdout, Console = SmallLog {},
      Env = FakeEnv.new(),
      Log = FakeLog {},
      Stderr = FakeStderr {} {
  entry = "sub/leftovers-set-aside/h.txt/new"
  (options, line_count, usual_code): (Text, Int, u8) = each(
    ("", 18, 3),
    ("--apply", 19, 3),
    ("--waiting", 3, 1),
    ("--keep {entry}", 3, 0),
    ("--keep {entry} --apply", 3, 0),
  )

  Env.arguments = "{preview} {options}".words().map(word => Text(word))
  Env.trusts_arguments = true
  Fs.files["rules"] = copy rules_text.bytes
  for (name, text) in to_report + [("c.txt", "Deleted."), (entry, "New.")] {
    Fs.files["top/{name}"] = copy text.bytes
  }

  file_details.chmod("top/d.txt~", 0)
  room = each(0..=line_count)
  Stdout.room = room
  exit_code = main()
  for at, (name, text) in to_report {
    if 2 * at > room { expect Fs.files.get("top/{name}") == text.bytes }
  }

  is_lost = room < line_count
  expect exit_code == if is_lost { 101 } else { usual_code }
  expect Log.lines.has("leftovers: the report was lost: the disk is full") == is_lost
}
