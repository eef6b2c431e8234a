// These tests run the real main on a simulated machine.
import file_details
import io
import system { FakeDisk, FakeEnv, FakeLog, Stdout }
import tasks
import unix { FakeStderr }
import server/scenarios { CommandResult, power_loss, read_file, run_command, write_file }
import ./scenes/helpers {
  a_set_aside, any_operation, apply, files_now, has_just, interrupt, interrupt_at, is_not_waiting,
  keep, lines, lock, lock_folder, make_folders, many_operations, nightly, on_machine, preview,
  rules_text, set_owner, too_recent, try_to_lock, with_ages, with_files,
}
import ./scenes/models { expect_no_harm, expect_no_version_lost, is_complete }
import ./scenes/samples {
  Contents, Spelling, debris, debris_settled, keep_new, old_note, older_debris, recent_debris,
  to_choose_from, with_choices,
}

test "a wrong command line or rules file exits with 2" with scenarios {
  with_files([], () => {
    write_file("bad", "files *\n  jsn")
    expect run_command("top").exit_code == 2
    expect run_command("top --rules bad").stderr
      .starts_with("leftovers: bad:2: expected begins-with")
    expect run_command("top --rules x")
      == CommandResult { exit_code: 2, stderr: "leftovers: x: no such file or folder\n" }
    expect run_command("x --rules rules")
      == CommandResult { exit_code: 2, stderr: "leftovers: x: no such file or folder\n" }
  })
}

// A power cut between the two syncs of a move leaves a file under both of its names, and the next
// run sets the old one aside again. That second copy is the only difference that this allows.
fn has_settled(files: [(Text, Text)]) -> Bool {
  now = files_now()
  distinct = now.filter(
    (path, text) => not (path.strip_suffix(".2") is some(first) and now.get(first) == text)
  )
  distinct == Map.of_pairs(files)
}

fn expect_recovery(files: [(Text, Text)], settled: [(Text, Text)]) {
  with_files(files, () => {
    _ = simulate(() => run_command(apply))
    expect_no_harm(files)
    expect run_command(apply).exit_code <= 1
    expect_no_harm(files)

    // This may undo a move that the first run never synced, which then has to be made again.
    power_loss()
    expect_no_harm(files)
    expect run_command(apply).exit_code <= 1
    expect has_settled(settled)
  })
}

test "whatever fails, nothing is lost, and a later run finishes the work" with scenarios {
  expect_recovery(debris, debris_settled)
}

test "a run that's interrupted between two rivals doesn't let the second win" with scenarios {
  expect_recovery(
    [("a.txt.1.part", "N"), ("a.txt.tmp", "New."), ("a.txt~", "Old.")],
    [("leftovers-set-aside/a.txt/a.txt.tmp", "New."), ("leftovers-set-aside/a.txt/a.txt~", "Old.")],
  )
}

test "several runs at once lose nothing, even from different levels" with scenarios {
  with_files(debris, () => {
    commands = [apply, preview, "top/sub --rules rules --apply", apply]
    results = simulate(only: [], () => tasks.map_index(4, at => run_command(commands[at])))
    for result in results {
      expect result.stderr.lines().all(line => line.ends_with("another program has locked it"))
    }

    expect_no_harm(debris)
    expect run_command(apply).exit_code <= 1
    expect has_just(debris_settled)
  })
}

test "a file that's saved during a run isn't replaced by a restore" with scenarios {
  with_files([("a.txt.tmp", "Old.")], () => {
    saved = interrupt(apply, () => write_file("top/a.txt", "New."))
    expect read_file("top/a.txt") == if saved is none { "Old." } else { "New." }
  })
}

test "a writer that gets a lock at any point of a run keeps its temporary" with scenarios {
  files: List<(Text, Text)> = [
    ("a.txt", "One."),
    ("a.txt.lock", ""),
    ("a.txt.tmp", "On"),
    ("a.txt.tmp.lock", ""),
  ]
  with_files(files, () => {
    name: Str = each("a.txt.tmp", "a.txt.lock", "a.txt.tmp.lock")
    writer = interrupt(apply, () => try_to_lock(name))
    expect read_file("top/a.txt.tmp") == if writer is some(some(_)) { some("On") } else { none }
  })
}

test "a leftover isn't restored or set aside once a writer has its lock file" with scenarios {
  text: Text = each("One.", "On")
  name: Text = each("a.txt.tmp.lock", "a.txt.lock")
  files: List<(Text, Text)> = [("a.txt.tmp", text), (name, "")]
  with_files(files, () => {
    // A lock that comes just after the move finds the leftover gone already.
    met = interrupt(apply, () => { (try_to_lock(name), read_file("top/a.txt.tmp")) })

    expect read_file("top/a.txt.tmp") == if met is some((some(_), found)) { found } else { none }
  })
}

// Linux can't check a file and remove its name in one step, so that one instant remains.
test "a new temporary that takes no lock is noticed up to the last instant" with scenarios {
  with_files([("a.txt", "One.")], () => {
    var losses = 0
    for operation in 1..=many_operations(apply) {
      write_file("top/a.txt.tmp", "On")
      _ = interrupt_at(apply, operation, () => write_file("top/a.txt.tmp", "Two.")).1 else continue
      if not files_now().values().has("Two.") { losses += 1 }
      on_machine(() => io.remove_tree("top/leftovers-set-aside"))
    }

    expect losses == 1
  })
}

test "a copy isn't deleted once a writer has the lock file of the one that's kept" with scenarios {
  files: List<(Text, Text)> = [
    ("a.txt", "Torn"),
    ("a.txt.tmp", "One."),
    ("a.txt.tmp.lock", ""),
    ("a.txt~", "One."),
  ]
  with_files(files, () => {
    met = interrupt(apply, () => { (try_to_lock("a.txt.tmp.lock"), read_file("top/a.txt~")) })

    expect read_file("top/a.txt~") == if met is some((some(_), found)) { found } else { none }
  })
}

// Runs `meddle` at some point while a run is still busy with 0.txt~, whose group comes first.
// Returns none if that point is past.
fn during_first_group<R>(operation: Int, meddle: concurrent fn() -> R) -> R? {
  write_file("top/0.txt~", "Zero.")
  (_, meddled) = interrupt_at(apply, operation, () => {
    if read_file("top/0.txt~") is none { none } else { some(meddle()) }
  })

  try meddled
}

test "a lock file that's made after the folder was listed protects its temporary" with scenarios {
  with_files([("a.txt", "One."), ("a.txt.tmp", "On")], () => {
    writer = during_first_group(any_operation(apply), () => {
      write_file("top/a.txt.lock", "")
      lock("a.txt.lock")
    })

    expect read_file("top/a.txt.tmp") == if writer is none { none } else { some("On") }
  })
}

type Newcomer = held_lock | lock_folder | marker

test "whatever guard arrives before a group's turn, its leftover is left" (
  newcomer: Newcomer,
  spelling: Spelling,
  is_named_after_leftover: Bool,
  has_original: Bool,
  contents: Contents,
  operation: u8,
) with scenarios {
  leftover = spelling.of("a.txt")
  stem: Text = if is_named_after_leftover { leftover } else { "a.txt" }
  with_files([(leftover, contents.text)], () => {
    if has_original or spelling is :hidden { write_file("top/a.txt", "A.") }
    arrived = during_first_group(1 + Int(operation) % 100, () => {
      match newcomer {
        :held_lock => write_file("top/{stem}.lock", "")
        :lock_folder => make_folders("{stem}.lock")
        :marker => write_file("top/.#{stem}", "")
      }

      if newcomer is :held_lock { some(lock("{stem}.lock")) } else { none }
    })

    expect read_file("top/{leftover}")
      == if arrived is none { none } else { some(Text(contents.text)) }
  })
}

test "a rival that arrives before a group's turn stops the restore" with scenarios {
  with_files([("a.txt~", "Old.")], () => {
    arrived = during_first_group(any_operation(apply), () => write_file("top/a.txt.tmp", "New."))
    expect read_file("top/a.txt") == if arrived is none { some("Old.") } else { none }
  })
}

fn expect_choice_recovers(files: [(Text, Text)], still_waiting: [Text]) {
  with_files(files, () => {
    write_file("top/{a_set_aside}/WHY.txt", old_note)
    _ = simulate(() => keep("{a_set_aside}/new"))
    expect_no_version_lost(files)

    // As for a run, a power cut may undo a move that was never synced.
    for _ in 0..2 {
      if read_file("top/{a_set_aside}/new") is not none {
        expect keep("{a_set_aside}/new").exit_code <= 1
      }

      expect read_file("top/a.txt") == "New."
      power_loss()
      expect_no_version_lost(files)
    }

    waiting = files_now().filter((path, _) => path.starts_with(a_set_aside))
    expect Set.of(waiting.values()) == Set.of(still_waiting)
  })
}

test "whatever fails, an original that's replaced isn't lost, and --keep can finish"
    with scenarios {
  expect_choice_recovers(to_choose_from, ["Old.", "Other."])
}

test "whatever fails, what's deleted begins a file that's left, and --keep can finish"
    with scenarios {
  expect_choice_recovers(
    [("a.txt", "New"), ("{a_set_aside}/cut", "Ne"), ("{a_set_aside}/new", "New.")],
    [],
  )
}

test "choices and runs at the same time lose no version" with scenarios {
  with_choices(() => {
    commands = [keep_new, "{apply} --keep {a_set_aside}/other", keep_new, apply]
    results = simulate(only: [], () => tasks.map_index(4, at => run_command(commands[at])))
    for result in results {
      expect is_not_waiting(result)
        or result.stderr.lines().all(line => line.ends_with("another program has locked it"))
    }

    texts = files_now().values().filter(text => is_complete(text))
    expect texts.sorted() == ["New.", "Old.", "Older.", "Other."]
  })
}

test "wherever --keep is killed, a hidden temporary doesn't stop it from finishing" with scenarios {
  original: Text = each("Old.", "Ne")
  with_files([("a.txt", original), (".a.txt.tmp", "To"), ("{a_set_aside}/new", "New.")], () => {
    _ = interrupt(keep_new, () => scenarios.kill())
    if read_file("top/{a_set_aside}/new") is not none {
      expect keep("{a_set_aside}/new").exit_code <= 1
    }

    expect read_file("top/a.txt") == "New." and read_file("top/.a.txt.tmp") == "To"
  })
}

test "once a writer has the file or its lock file, --keep doesn't replace it" with scenarios {
  with_choices(() => {
    name: Str = each("a.txt", "a.txt.lock")
    met = interrupt(keep_new, () => { (try_to_lock(name), read_file("top/a.txt")) })

    expect read_file("top/a.txt")
      == if met is some((some(_), found)) { found } else { some("New.") }
  })
}

// As for a run, the instant between the last look and the deletion remains.
test "a save that takes no lock is noticed by --keep up to the last instant" with scenarios {
  with_files([], () => {
    var losses = 0
    for operation in 1..=many_operations(keep_new) {
      write_file("top/a.txt", "Ne")
      write_file("top/{a_set_aside}/new", "New.")
      _ = interrupt_at(keep_new, operation, () => write_file("top/a.txt", "Saved.")).1 else continue
      if not files_now().values().has("Saved.") { losses += 1 }
      on_machine(() => io.remove_tree("top/leftovers-set-aside"))
    }

    expect losses == 1
  })
}

test "a leftover that's written to before its group's turn is passed over" with scenarios {
  with_ages([("0.txt~", "Zero."), ("a.txt.tmp", "On")], [], () => {
    (result, resumed) = interrupt_at(nightly, any_operation(nightly), () => {
      is_early = read_file("top/0.txt~") is not none
      if is_early { write_file("top/a.txt.tmp", "One") }
      is_early
    })

    if resumed == true {
      stdout = lines([
        "0.txt (missing)",
        "  restore    0.txt~: editor backup, 5 bytes, the only complete version",
        "Done: restore 1, delete 0, set aside 0, leave 0.",
        "Too recent to touch: 1.",
      ])
      expect result == CommandResult { stdout }
      expect has_just([("0.txt", "Zero."), ("a.txt.tmp", "One")])
    } else {
      expect has_just([("0.txt", "Zero."), ("{a_set_aside}/a.txt.tmp", "On")])
    }
  })
}

test "nothing is deleted in favor of a leftover that's written to during the run" with scenarios {
  with_ages([("a.txt", "Torn"), ("a.txt.tmp", "One."), ("a.txt~", "On")], [], () => {
    is_early = interrupt(nightly, () => {
      // Once the run has its lock, a writer that heeds locks has to wait.
      _ = try_to_lock("a.txt.tmp") else return false
      if read_file("top/a.txt~") is none { return false }
      write_file("top/a.txt.tmp", "One. Two.")
      true
    })

    expect read_file("top/a.txt~") == if is_early == true { some("On") } else { none }
  })
}

fn expect_recent_stay() {
  expect_no_harm(older_debris + recent_debris)
  for (path, text) in recent_debris { expect read_file("top/{path}") == text }
}

fn expect_nightly_finishes() {
  expect_recent_stay()
  expect run_command(nightly).exit_code == 1
  expect has_settled(
    recent_debris + [("a.txt.1.part", "N"), ("{a_set_aside}/a.txt~", "Old."), ("sub/b.txt", "Two.")]
  )
}

test "whatever fails, recent leftovers stay, and a later run finishes the older ones"
    with scenarios {
  with_ages(older_debris, recent_debris, () => {
    _ = simulate(() => run_command(nightly))
    expect_recent_stay()
    expect run_command(nightly).exit_code == 1
    expect_recent_stay()

    // As without --older-than, this may undo a move that the first run never synced.
    power_loss()
    expect_nightly_finishes()
  })
}

test "several runs with --older-than at once leave recent leftovers" with scenarios {
  with_ages(older_debris, recent_debris, () => {
    results = simulate(only: [], () => tasks.map_index(3, _ => run_command(nightly)))
    for result in results {
      expect result.stderr.lines().all(line => line.ends_with("another program has locked it"))
      expect result.stdout.contains(too_recent(2))
    }

    expect_nightly_finishes()
  })
}

test "nothing is deleted in favor of a file that changes hands during the run" with scenarios {
  with_files([("a.txt", "One."), ("a.txt~", "On")], () => {
    name: Str = each("a.txt", "a.txt~")
    is_early = interrupt(apply, () => {
      _ = try_to_lock(name) else return false
      if read_file("top/a.txt~") is none { return false }
      set_owner(name, 1001)
      true
    })

    expect read_file("top/a.txt~") == if is_early == true { some("On") } else { none }
  })
}

// Standard output, on a disk that has room for only so many more lines.
shared type SmallLog { room: Int = 0 }

SmallLog is Console {
  fn print(edit self, _text: Str) { @room -= 1 }
  fn line(edit self, _line: LogLine) { @room -= 1 }
}

SmallLog is Stdout {
  fn write(edit self, data: [u8]) { @room -= data.count(byte => byte == '\n') }

  fn flush(edit self) -> Stdout.flush {
    if @room < 0 { :failed(:full) } else { :done }
  }

  fn write_unbuffered(edit self, _data: [u8], _more_ms: Int) -> Stdout.write_unbuffered {
    panic("a closed pipe wouldn't end the program")
  }
}

// In order, each of these takes two lines of a run's report. It would exit with 3, for d.txt~.
const to_report: List<(Text, Text)> = [
  (".z.txt.tmp", "Unclear."),
  ("a.txt~", "Restored."),
  ("b.txt~", "Set aside"),
  ("c.txt~", "Deleted."),
  ("d.txt~", "Unreadable."),
  ("e.txt~", "Restored."),
  ("sub/f.txt~", "Restored."),
  ("sub/g.txt~", "Set aside"),
]

test "wherever its report is cut off, a command says so, and changes no later group"
    with Fs, Disk, FileInfo, FileControl = FakeDisk.new(),
      Stdout, Console = SmallLog {},
      Env = FakeEnv.new(),
      Log = FakeLog {},
      Stderr = FakeStderr {} {
  entry = "sub/leftovers-set-aside/h.txt/new"
  (options, line_count, usual_code): (Text, Int, u8) = each(
    ("", 18, 3),
    ("--apply", 19, 3),
    ("--waiting", 3, 1),
    ("--keep {entry}", 3, 0),
    ("--keep {entry} --apply", 3, 0),
  )

  Env.arguments = "{preview} {options}".words().map(word => Text(word))
  Env.trusts_arguments = true
  Fs.files["rules"] = copy rules_text.bytes
  for (name, text) in to_report + [("c.txt", "Deleted."), (entry, "New.")] {
    Fs.files["top/{name}"] = copy text.bytes
  }

  file_details.chmod("top/d.txt~", 0)
  room = each(0..=line_count)
  Stdout.room = room
  exit_code = main()
  for at, (name, text) in to_report {
    if 2 * at > room { expect Fs.files.get("top/{name}") == text.bytes }
  }

  is_lost = room < line_count
  expect exit_code == if is_lost { 101 } else { usual_code }
  expect Log.lines.has("leftovers: the report was lost: the disk is full") == is_lost
}
