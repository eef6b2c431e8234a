// Goes through a tree of folders, and settles each group of leftovers. Trouble with one group or
// folder leaves it as it is, and doesn't stop the others.
import io
import ./actions { Job }
import ./decisions { Fate, Original }
import ./grouping { Group }
import ./locks { Held, InUse, Seen }
import ./names
import ./promises { may_change }
import ./report { Line, Report }
import ./rule_file { Rules }
import ./shelf
import ./survey

part proofs/sweep

pub type Mode = preview | apply

pub fn sweep(top: io.Folder, rules: Rules, mode: Mode) -> Report {
  var progress = Report.new(), pending: List<Text> = [""]
  while pending.pop() is some(path) {
    {
      subfolder = if path.is_empty() { none } else { top.subfolder(path) }
      folder = subfolder else top
      entries = folder.list()
      for entry in reverse entries {
        if entry.stat.kind is :folder
            and entry.name != shelf.folder_name
            and not rules.skips(entry.name) {
          pending.push(join(path, entry.name))
        }
      }

      sweep_folder(folder, path, entries, rules, mode, edit progress)
    } catch e {
      progress.print_failure(e.unquoted())
    }
  }

  progress
}

fn join(path: Str, name: Str) -> Text {
  if path.is_empty() { name } else { "{path}/{name}" }
}

fn sweep_folder(
  folder: io.Folder,
  path: Str,
  entries: [io.Entry],
  rules: Rules,
  mode: Mode,
  edit progress: Report,
) {
  claim before actions.remove_held(job, held, _) { may_change(folder, entries, rules, job, held) }
  claim before actions.move_held(job, held, _) { may_change(folder, entries, rules, job, held) }

  found = grouping.group(rules, entries)
  for leftover in found.ambiguous {
    reason = "its name could be for {leftover.targets.join(" or ")}"
    progress.print_group(join(path, leftover.name), [report.left_alone(leftover.name, reason)])
  }

  if found.groups.is_empty() { return }

  // Two runs would take each other's locks for a writer's. Each folder has its own lock, since
  // they may have started from different levels of the tree.
  _lock = folder.lock(0s) catch io.Error { reason: :busy, .. } {
    return progress.print_failure("{folder.name}: skipped, because another program has locked it")
  }

  for group in found.groups {
    sweep_group(
      folder,
      join(path, group.target),
      group,
      proof_only(entries),
      rules,
      mode,
      edit progress,
    )
  }
}

// What's planned for a group, and the names of the leftovers for which that's done.
data Outcome { original: Original? = none, planned: List<Line> = [], done: Set<Text> = Set() }

// A reason to leave a group alone that only a person can mend.
table Obstacle | wording: Str {
  no_checks    | "the rules don't say how to recognize a complete file of this name"
  not_regular  | "the original isn't a regular file"
}

// A group can't be judged without this leftover, which could also be another file's.
data PossibleLeftover { name: Text }

fn sweep_group(
  folder: io.Folder,
  path: Str,
  group: Group,
  listing: ProofOnly<List<io.Entry>>,
  rules: Rules,
  mode: Mode,
  edit progress: Report,
) {
  proved require group.has_its_leftovers(rules, listing) and group.has_its_guards(rules, listing)

  var outcome = Outcome {}
  settle(folder, group, listing, rules, mode, edit outcome) catch trouble {
    reason: Text = match trouble {
      PossibleLeftover(unclear) => "{unclear.name} may be a leftover of this file too"
      Obstacle(obstacle) => obstacle.wording
      InUse(busy) => "{busy.name} {busy.sign.wording}"
      io.Error(failure) => {
        progress.print_failure(failure.unquoted())
        failure.unquoted()
      }
    }

    outcome.planned.retain(line => outcome.done.has(line.name))
    for leftover in group.leftovers {
      if not outcome.done.has(leftover.name) {
        outcome.planned.push(report.left_alone(leftover.name, reason))
      }
    }
  }

  progress.print_group(report.heading(path, outcome.original), outcome.planned)
}

fn settle(
  folder: io.Folder,
  group: Group,
  listing: ProofOnly<List<io.Entry>>,
  rules: Rules,
  mode: Mode,
  edit outcome: Outcome,
) {
  proved require group.has_its_leftovers(rules, listing) and group.has_its_guards(rules, listing)
  claim before actions.remove_held(job, held, _) { may_change(folder, listing, rules, job, held) }
  claim before actions.move_held(job, held, _) { may_change(folder, listing, rules, job, held) }

  if group.possible_leftover is some(name) { fail PossibleLeftover { name } }
  if group.markers.first() is some(name) { fail InUse { name, sign: :marker } }
  checks = rules.checks_for(group.target) else fail Obstacle.no_checks
  if folder.stat(group.target) is some(stat) and stat.kind is not :file {
    fail Obstacle.not_regular
  }

  // These keep the application from starting a save until the group is settled.
  lock_files = locks.hold_lock_files(folder, group.lock_files)

  found = survey.examine(folder, group, checks)
  prove promises.is_unopposed(folder, listing, rules, group.target)
  has_waiting = found.original is :missing and shelf.has_waiting(folder, group.target)
  fates = decisions.fates(found.leftovers.map(each => each.finding), found.original, has_waiting)
  steps = List.filled_by(fates.size, at => Step {
    leftover: found.leftovers[at].seen,
    fate: fates[at],
    line: report.explain(found.leftovers[at], fates[at]),
  })

  prove every step in steps { survey.is_member(group, step.leftover) }
  prove every step in steps { is_listed_leftover(rules, listing, group, step.leftover) } by {
    members_are_listed_leftovers(rules, listing, group, step.leftover)
  }

  outcome.original = found.original
  outcome.planned = steps.map(step => step.line)
  if mode is :apply {
    carry_out(Job { folder, target: group.target, checks, lock_files }, steps, edit outcome.done)
  }
}

data Step { leftover: Seen, fate: Fate, line: Line }

// The order lets a later run finish what was interrupted. Nothing is set aside until the restore
// is done, which it would prevent, or until the copies that it covers have been deleted.
fn carry_out(job: Job, steps: [Step], edit done: Set<Text>) {
  claim before actions.remove_held(used, held, _) {
    identical(used, job) and is_planned(job, steps, held)
  }

  claim before actions.move_held(used, held, _) {
    identical(used, job) and is_planned(job, steps, held)
  }

  restored = steps.first_where(step => step.fate is :restore)?.leftover
  if restored is some(leftover) {
    actions.restore(job, leftover)
    done.add(leftover.name)
  }

  var copies_by_keeper = Map<Text, List<Seen>>()
  for step in steps {
    invariant every _, copies in copies_by_keeper {
      every each in copies {
        any planned in steps { planned.leftover == each }
      }
    }

    :delete(keeper) = step.fate else continue
    name: Str = if restored?.name == keeper { job.target } else { keeper }
    copies_by_keeper.get_or_insert(name, []).push(step.leftover)
  }

  for keeper, copies in copies_by_keeper { actions.delete_copies(job, keeper, copies, edit done) }

  for step in steps {
    if step.fate is not :set_aside(_) { continue }
    actions.set_aside(job, step.leftover, step.line.reason)
    done.add(step.leftover.name)
  }
}
