// Other programs that save, lock or make files at any point of a command.
import io
import server/scenarios { CommandResult, read_file, write_file }
import ./helpers {
  a_set_aside, any_operation, apply, files_now, has_just, interrupt, interrupt_at, lines, lock,
  lock_folder, make_folders, many_operations, nightly, on_machine, set_owner, try_to_lock,
  with_ages, with_files,
}
import ./samples { Contents, Spelling, keep_new, with_choices }

test "a file that's saved during a run isn't replaced by a restore" with scenarios {
  with_files([("a.txt.tmp", "Old.")], () => {
    saved = interrupt(apply, () => write_file("top/a.txt", "New."))
    expect read_file("top/a.txt") == if saved is none { "Old." } else { "New." }
  })
}

test "a writer that gets a lock at any point of a run keeps its temporary" with scenarios {
  files: List<(Text, Text)> = [
    ("a.txt", "One."),
    ("a.txt.lock", ""),
    ("a.txt.tmp", "On"),
    ("a.txt.tmp.lock", ""),
  ]
  with_files(files, () => {
    name: Str = each("a.txt.tmp", "a.txt.lock", "a.txt.tmp.lock")
    writer = interrupt(apply, () => try_to_lock(name))
    expect read_file("top/a.txt.tmp") == if writer is some(some(_)) { some("On") } else { none }
  })
}

test "a leftover isn't restored or set aside once a writer has its lock file" with scenarios {
  text: Text = each("One.", "On")
  name: Text = each("a.txt.tmp.lock", "a.txt.lock")
  files: List<(Text, Text)> = [("a.txt.tmp", text), (name, "")]
  with_files(files, () => {
    // A lock that comes just after the move finds the leftover gone already.
    met = interrupt(apply, () => { (try_to_lock(name), read_file("top/a.txt.tmp")) })

    expect read_file("top/a.txt.tmp") == if met is some((some(_), found)) { found } else { none }
  })
}

test "a copy isn't deleted once a writer has the lock file of the one that's kept" with scenarios {
  files: List<(Text, Text)> = [
    ("a.txt", "Torn"),
    ("a.txt.tmp", "One."),
    ("a.txt.tmp.lock", ""),
    ("a.txt~", "One."),
  ]
  with_files(files, () => {
    met = interrupt(apply, () => { (try_to_lock("a.txt.tmp.lock"), read_file("top/a.txt~")) })

    expect read_file("top/a.txt~") == if met is some((some(_), found)) { found } else { none }
  })
}

// Linux can't check a file and remove its name in one step, so that one instant remains.
test "a new temporary that takes no lock is noticed up to the last instant" with scenarios {
  with_files([("a.txt", "One.")], () => {
    var losses = 0
    for operation in 1..=many_operations(apply) {
      write_file("top/a.txt.tmp", "On")
      _ = interrupt_at(apply, operation, () => write_file("top/a.txt.tmp", "Two.")).1 else continue
      if not files_now().values().has("Two.") { losses += 1 }
      on_machine(() => io.remove_tree("top/leftovers-set-aside"))
    }

    expect losses == 1
  })
}

test "nothing is deleted in favor of a file that changes hands during the run" with scenarios {
  with_files([("a.txt", "One."), ("a.txt~", "On")], () => {
    name: Str = each("a.txt", "a.txt~")
    is_early = interrupt(apply, () => {
      _ = try_to_lock(name) else return false
      if read_file("top/a.txt~") is none { return false }
      set_owner(name, 1001)
      true
    })

    expect read_file("top/a.txt~") == if is_early == true { some("On") } else { none }
  })
}

// Runs `meddle` at some point while a run is still busy with 0.txt~, whose group comes first.
// Returns none if that point is past.
fn during_first_group<R>(operation: Int, meddle: concurrent fn() -> R) -> R? {
  write_file("top/0.txt~", "Zero.")
  (_, meddled) = interrupt_at(apply, operation, () => {
    if read_file("top/0.txt~") is none { none } else { some(meddle()) }
  })

  try meddled
}

test "a lock file that's made after the folder was listed protects its temporary" with scenarios {
  with_files([("a.txt", "One."), ("a.txt.tmp", "On")], () => {
    writer = during_first_group(any_operation(apply), () => {
      write_file("top/a.txt.lock", "")
      lock("a.txt.lock")
    })

    expect read_file("top/a.txt.tmp") == if writer is none { none } else { some("On") }
  })
}

type Newcomer = held_lock | lock_folder | marker

test "whatever guard arrives before a group's turn, its leftover is left" (
  newcomer: Newcomer,
  spelling: Spelling,
  is_named_after_leftover: Bool,
  has_original: Bool,
  contents: Contents,
  operation: u8,
) with scenarios {
  leftover = spelling.of("a.txt")
  stem: Text = if is_named_after_leftover { leftover } else { "a.txt" }
  with_files([(leftover, contents.text)], () => {
    if has_original or spelling is :hidden { write_file("top/a.txt", "A.") }
    arrived = during_first_group(1 + Int(operation) % 100, () => {
      match newcomer {
        :held_lock => write_file("top/{stem}.lock", "")
        :lock_folder => make_folders("{stem}.lock")
        :marker => write_file("top/.#{stem}", "")
      }

      if newcomer is :held_lock { some(lock("{stem}.lock")) } else { none }
    })

    expect read_file("top/{leftover}")
      == if arrived is none { none } else { some(Text(contents.text)) }
  })
}

test "a rival that arrives before a group's turn stops the restore" with scenarios {
  with_files([("a.txt~", "Old.")], () => {
    arrived = during_first_group(any_operation(apply), () => write_file("top/a.txt.tmp", "New."))
    expect read_file("top/a.txt") == if arrived is none { some("Old.") } else { none }
  })
}

test "a leftover that's written to before its group's turn is passed over" with scenarios {
  with_ages([("0.txt~", "Zero."), ("a.txt.tmp", "On")], [], () => {
    (result, resumed) = interrupt_at(nightly, any_operation(nightly), () => {
      is_early = read_file("top/0.txt~") is not none
      if is_early { write_file("top/a.txt.tmp", "One") }
      is_early
    })

    if resumed == true {
      stdout = lines([
        "0.txt (missing)",
        "  restore    0.txt~: editor backup, 5 bytes, the only complete version",
        "Done: restore 1, delete 0, set aside 0, leave 0.",
        "Too recent to touch: 1.",
      ])
      expect result == CommandResult { stdout }
      expect has_just([("0.txt", "Zero."), ("a.txt.tmp", "One")])
    } else {
      expect has_just([("0.txt", "Zero."), ("{a_set_aside}/a.txt.tmp", "On")])
    }
  })
}

test "nothing is deleted in favor of a leftover that's written to during the run" with scenarios {
  with_ages([("a.txt", "Torn"), ("a.txt.tmp", "One."), ("a.txt~", "On")], [], () => {
    is_early = interrupt(nightly, () => {
      // Once the run has its lock, a writer that heeds locks has to wait.
      _ = try_to_lock("a.txt.tmp") else return false
      if read_file("top/a.txt~") is none { return false }
      write_file("top/a.txt.tmp", "One. Two.")
      true
    })

    expect read_file("top/a.txt~") == if is_early == true { some("On") } else { none }
  })
}

test "once a writer has the file or its lock file, --keep doesn't replace it" with scenarios {
  with_choices(() => {
    name: Str = each("a.txt", "a.txt.lock")
    met = interrupt(keep_new, () => { (try_to_lock(name), read_file("top/a.txt")) })

    expect read_file("top/a.txt")
      == if met is some((some(_), found)) { found } else { some("New.") }
  })
}

// As for a run, the instant between the last look and the deletion remains.
test "a save that takes no lock is noticed by --keep up to the last instant" with scenarios {
  with_files([], () => {
    var losses = 0
    for operation in 1..=many_operations(keep_new) {
      write_file("top/a.txt", "Ne")
      write_file("top/{a_set_aside}/new", "New.")
      _ = interrupt_at(keep_new, operation, () => write_file("top/a.txt", "Saved.")).1 else continue
      if not files_now().values().has("Saved.") { losses += 1 }
      on_machine(() => io.remove_tree("top/leftovers-set-aside"))
    }

    expect losses == 1
  })
}
