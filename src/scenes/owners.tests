// Groups whose files belong to different users.
import server/scenarios { CommandResult, run_command, write_file }
import ./helpers {
  a_set_aside, all_left, apply, editor_rules, files_now, has_just, keep, lines, lock, set_age,
  set_mode, set_owner, symlink, too_recent, with_files,
}
import ./samples { Aged, Contents, by_age }

const different_users = "its files belong to different users"

test "my backup isn't deleted in favor of another user's file" with scenarios {
  files: List<(Text, Text)> = [("a.json.bak", "[1]"), ("a.json.part", "[1]\n")]
  with_files(files, () => {
    write_file("rules", editor_rules)
    set_owner("a.json.bak", 1001)
    set_owner("a.json.part", 1002)
    stdout = lines([
      "a.json",
      "  leave      a.json.bak: {different_users}",
      "  leave      a.json.part: {different_users}",
      "Done: restore 0, delete 0, set aside 0, leave 2.",
    ])
    expect run_command(apply) == CommandResult { exit_code: 1, stdout }
    expect has_just(files)
  })
}

// Root, who runs the program, or one of two others.
type User = Int where 0 <= it <= 2

test "a group is left if it has several owners, and otherwise fares as it would with mine" (
  original: (Contents, User)?,
  leftovers: List<Aged>,
  owners: [User; 5],
  bystander: User,
) with scenarios {
  var (older, recent) = by_age(leftovers)
  left = older.map(file => file.0)
  var owned = Map<Text, Int>()
  for at, (name, _) in older + recent { owned[name] = owners[at] }
  if original is some((contents, user)) {
    older.push(("a.txt", contents.text))
    owned["a.txt"] = user
  }

  // The owners of these don't count.
  others: List<(Text, Text)> = [("a.txt.lock", ""), ("a.txt.0.part.lock", ""), ("b.txt~", "B.")]
  with_files([], () => {
    for folder in ["mine", "theirs"] {
      for (name, text) in older + recent + others { write_file("top/{folder}/{name}", text) }
      set_age(2h, older.map(file => "{folder}/{file.0}"))
    }

    for name, user in owned { set_owner("theirs/{name}", user) }
    for (name, _) in others { set_owner("theirs/{name}", bystander) }

    before = files_now()
    options = "--rules rules --older-than 1h --apply"
    result = run_command("top/theirs {options}")
    if Set.of(owned.values()).size <= 1 or left.is_empty() {
      expect result == run_command("top/mine {options}")
    } else {
      stdout = all_left(left, different_users) + too_recent(recent.size + 1)
      expect result == CommandResult { exit_code: 1, stdout }
      expect files_now() == before
    }
  })
}

fn expect_run_stopped(reason: Str, exit_code: u8) {
  result = run_command(apply)
  expect result.exit_code == exit_code
    and result.stdout == all_left(["a.txt.tmp", "a.txt~"], reason)
}

test "any other reason to leave a group comes before its owners" with scenarios {
  with_files([("a.txt.tmp", "A"), ("a.txt~", "A.")], () => {
    set_owner("a.txt.tmp", 1001)
    expect_run_stopped(different_users, 1)
    write_file("top/leftovers-set-aside", "")
    expect_run_stopped("top/{a_set_aside}: it isn't a folder", 3)
    set_mode("a.txt~", 0)
    expect_run_stopped("top/a.txt~: access is denied", 3)
    _writer = lock("a.txt.tmp")
    expect_run_stopped("a.txt.tmp is locked", 1)
    symlink("a.txt", "a.txt~")
    expect_run_stopped("the original isn't a regular file", 1)
    write_file("top/.#a.txt", "")
    expect_run_stopped(".#a.txt marks the file as in use", 1)
  })
}

test "the owner of a waiting entry doesn't hold up a run" with scenarios {
  with_files([("a.txt", "A."), ("a.txt~", "A"), ("{a_set_aside}/new", "New.")], () => {
    set_owner("{a_set_aside}/new", 1001)
    expect run_command(apply).exit_code == 1
    expect has_just([("a.txt", "A."), ("{a_set_aside}/new", "New.")])
  })
}

test "owners don't stop --keep" with scenarios {
  files: List<(Text, Text)> = [
    ("a.txt", "New"),
    ("a.txt~", "Old."),
    ("{a_set_aside}/cut", "Ne"),
    ("{a_set_aside}/new", "New."),
  ]
  with_files(files, () => {
    for at, (path, _) in files { set_owner(path, 1001 + at) }
    expect keep("{a_set_aside}/new").exit_code == 0
    expect has_just([("a.txt", "New."), ("a.txt~", "Old.")])
  })
}
