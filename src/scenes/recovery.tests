// Kills, power cuts, failing disks, and several commands at once.
import tasks
import server/scenarios { power_loss, read_file, run_command, write_file }
import ./helpers {
  a_set_aside, apply, files_now, has_just, interrupt, is_not_waiting, keep, nightly, preview,
  too_recent, with_ages, with_files,
}
import ./models { expect_no_harm, expect_no_version_lost, is_complete }
import ./samples {
  debris, debris_settled, keep_new, old_note, older_debris, recent_debris, to_choose_from,
  with_choices,
}

// A power cut between the two syncs of a move leaves a file under both of its names, and the next
// run sets the old one aside again. That second copy is the only difference that this allows.
fn has_settled(files: [(Text, Text)]) -> Bool {
  now = files_now()
  distinct = now.filter(
    (path, text) => not (path.strip_suffix(".2") is some(first) and now.get(first) == text)
  )
  distinct == Map.of_pairs(files)
}

fn expect_recovery(files: [(Text, Text)], settled: [(Text, Text)]) {
  with_files(files, () => {
    _ = simulate(() => run_command(apply))
    expect_no_harm(files)
    expect run_command(apply).exit_code <= 1
    expect_no_harm(files)

    // This may undo a move that the first run never synced, which then has to be made again.
    power_loss()
    expect_no_harm(files)
    expect run_command(apply).exit_code <= 1
    expect has_settled(settled)
  })
}

test "whatever fails, nothing is lost, and a later run finishes the work" with scenarios {
  expect_recovery(debris, debris_settled)
}

test "a run that's interrupted between two rivals doesn't let the second win" with scenarios {
  expect_recovery(
    [("a.txt.1.part", "N"), ("a.txt.tmp", "New."), ("a.txt~", "Old.")],
    [("leftovers-set-aside/a.txt/a.txt.tmp", "New."), ("leftovers-set-aside/a.txt/a.txt~", "Old.")],
  )
}

test "several runs at once lose nothing, even from different levels" with scenarios {
  with_files(debris, () => {
    commands = [apply, preview, "top/sub --rules rules --apply", apply]
    results = simulate(only: [], () => tasks.map_index(4, at => run_command(commands[at])))
    for result in results {
      expect result.stderr.lines().all(line => line.ends_with("another program has locked it"))
    }

    expect_no_harm(debris)
    expect run_command(apply).exit_code <= 1
    expect has_just(debris_settled)
  })
}

fn expect_recent_stay() {
  expect_no_harm(older_debris + recent_debris)
  for (path, text) in recent_debris { expect read_file("top/{path}") == text }
}

fn expect_nightly_finishes() {
  expect_recent_stay()
  expect run_command(nightly).exit_code == 1
  expect has_settled(
    recent_debris + [("a.txt.1.part", "N"), ("{a_set_aside}/a.txt~", "Old."), ("sub/b.txt", "Two.")]
  )
}

test "whatever fails, recent leftovers stay, and a later run finishes the older ones"
    with scenarios {
  with_ages(older_debris, recent_debris, () => {
    _ = simulate(() => run_command(nightly))
    expect_recent_stay()
    expect run_command(nightly).exit_code == 1
    expect_recent_stay()

    // As without --older-than, this may undo a move that the first run never synced.
    power_loss()
    expect_nightly_finishes()
  })
}

test "several runs with --older-than at once leave recent leftovers" with scenarios {
  with_ages(older_debris, recent_debris, () => {
    results = simulate(only: [], () => tasks.map_index(3, _ => run_command(nightly)))
    for result in results {
      expect result.stderr.lines().all(line => line.ends_with("another program has locked it"))
      expect result.stdout.contains(too_recent(2))
    }

    expect_nightly_finishes()
  })
}

fn expect_choice_recovers(files: [(Text, Text)], still_waiting: [Text]) {
  with_files(files, () => {
    write_file("top/{a_set_aside}/WHY.txt", old_note)
    _ = simulate(() => keep("{a_set_aside}/new"))
    expect_no_version_lost(files)

    // As for a run, a power cut may undo a move that was never synced.
    for _ in 0..2 {
      if read_file("top/{a_set_aside}/new") is not none {
        expect keep("{a_set_aside}/new").exit_code <= 1
      }

      expect read_file("top/a.txt") == "New."
      power_loss()
      expect_no_version_lost(files)
    }

    waiting = files_now().filter((path, _) => path.starts_with(a_set_aside))
    expect Set.of(waiting.values()) == Set.of(still_waiting)
  })
}

test "whatever fails, an original that's replaced isn't lost, and --keep can finish"
    with scenarios {
  expect_choice_recovers(to_choose_from, ["Old.", "Other."])
}

test "whatever fails, what's deleted begins a file that's left, and --keep can finish"
    with scenarios {
  expect_choice_recovers(
    [("a.txt", "New"), ("{a_set_aside}/cut", "Ne"), ("{a_set_aside}/new", "New.")],
    [],
  )
}

test "wherever --keep is killed, a hidden temporary doesn't stop it from finishing" with scenarios {
  original: Text = each("Old.", "Ne")
  with_files([("a.txt", original), (".a.txt.tmp", "To"), ("{a_set_aside}/new", "New.")], () => {
    _ = interrupt(keep_new, () => scenarios.kill())
    if read_file("top/{a_set_aside}/new") is not none {
      expect keep("{a_set_aside}/new").exit_code <= 1
    }

    expect read_file("top/a.txt") == "New." and read_file("top/.a.txt.tmp") == "To"
  })
}

test "choices and runs at the same time lose no version" with scenarios {
  with_choices(() => {
    commands = [keep_new, "{apply} --keep {a_set_aside}/other", keep_new, apply]
    results = simulate(only: [], () => tasks.map_index(4, at => run_command(commands[at])))
    for result in results {
      expect is_not_waiting(result)
        or result.stderr.lines().all(line => line.ends_with("another program has locked it"))
    }

    texts = files_now().values().filter(text => is_complete(text))
    expect texts.sorted() == ["New.", "Old.", "Older.", "Other."]
  })
}
