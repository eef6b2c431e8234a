// Goes through a tree of folders, and settles each group of leftovers. Trouble with one group or
// folder leaves it as it is, and doesn't stop the others.
import io
import ./actions { Job }
import ./ages { is_recent }
import ./completeness { Check }
import ./decisions { Fate, Original }
import ./folders { Listing }
import ./grouping { Group }
import ./locks { Held, InUse, Ours, Seen }
import ./names { is_leftover_of }
import ./promises {
  has_no_rival, has_same_owner, holds_lock_files, is_listing_of, is_of_file, is_set_up,
  is_unopposed,
}
import ./report { Line, Report, join }
import ./rule_file { Rules }
import ./runs { Run }
import ./shelf
import ./survey { Examined, Survey }
import ./trail { Trail }
import ./newcomers
import ./obstacles { Obstacle, UnclearLeftover }
import ./waiting

part proofs/sweep

pub fn sweep(top: io.Folder, run: Run) -> Report {
  claim before carry_out(_, _, _, _, _, _) { run.mode is :apply and io.with_stdout never failed }
  claim before settle(listing, _, used, _) {
    identical(used, run) and is_listing_of(listing.folder, listing.entries)
  }

  // A folder that's pending has its parent's depth, and its own name.
  var progress = Report.new(), trail = Trail.new(top), pending = List<(Size, Text)>()
  loop {
    depth = trail.depth()
    path = trail.path()
    {
      trail.open()
      folder = trail.folder()
      entries = folder.list()
      for entry in reverse entries {
        if folders.enters(run.rules, entry) { pending.push((depth, entry.name)) }
      }

      if run.mode is :list_waiting {
        waiting.list(folder, path, entries, run.rules, edit progress)
      } else {
        waiting.count(folder, entries, edit progress)
        sweep_folder(folder, path, entries, run, edit progress)
      }
    } catch io.Error(failure) {
      progress.print_failure(failure.unquoted())
    }

    (parent_depth, name) = pending.pop() else return progress
    trail.turn(parent_depth, name)
  }
}

fn sweep_folder(
  folder: io.Folder,
  path: Str,
  entries: [io.Entry],
  run: Run,
  edit progress: Report,
) {
  claim before carry_out(_, _, _, _, _, _) { run.mode is :apply and io.with_stdout never failed }
  claim if io.with_stdout failed _ { fails report.Lost }
  claim before settle(listing, _, used, _) {
    listing.folder.handle == folder.handle and listing.entries == entries and identical(used, run)
  }

  // Recent leftovers are grouped too, since one may be a rival, or show that its file is in use.
  found = grouping.group(run.rules, entries)
  recent =
    Set.of(entries.filter(entry => is_recent(entry.stat, run.cutoff)).map(entry => entry.name))
  for leftover in found.unclear {
    if recent.has(leftover.name) {
      progress.add_recent(1)
      continue
    }

    reason = "its name could be for {leftover.targets.join(" or ")}"
    progress.print_group(join(path, leftover.name), [report.left_alone(leftover.name, reason)])
  }

  if found.groups.is_empty() { return }

  // What's only passed over needs no lock, so another program's can't make that a failure.
  needs_lock = found.groups.any(group => has_older(group, recent))
  lock = if needs_lock { folders.lock(folder, edit progress) } else { none }
  listing = Listing(folder, entries)
  for group in found.groups {
    if lock is none or not has_older(group, recent) {
      progress.add_recent(recent_leftovers(group, recent).size)
      continue
    }

    proof { unfold is_grouped(group, entries, run.rules) }
    sweep_group(listing, path, group, recent, run, edit progress)
  }
}

fn has_older(group: Group, recent: Set<Text>) -> Bool {
  group.leftovers.any(leftover => not recent.has(leftover.name))
}

fn recent_leftovers(group: Group, recent: Set<Text>) -> Set<Text> {
  Set.of(group.leftovers.filter(each => recent.has(each.name)).map(each => each.name))
}

// What's planned for a group, and the names of the leftovers for which that's done.
data Outcome {
  original: Original? = none,
  planned: List<Line> = [],
  done: Set<Text> = Set(),
  passed_over: Set<Text>,
}

fn sweep_group(
  listing: Listing,
  path: Str,
  group: Group,
  recent: Set<Text>,
  run: Run,
  edit progress: Report,
) {
  proved require is_grouped(group, listing.entries, run.rules)

  var outcome = Outcome { passed_over: recent_leftovers(group, recent) }
  settle(listing, group, run, edit outcome) catch trouble {
    reason: Text = match trouble {
      UnclearLeftover(unclear) => unclear.wording()
      Obstacle(obstacle) => obstacle.wording
      InUse(busy) => "{busy.name} {busy.sign.wording}"
      io.Error(failure) => {
        progress.print_failure(failure.unquoted())
        failure.unquoted()
      }
    }

    outcome.planned.retain(line => outcome.done.has(line.name))
    for leftover in group.leftovers {
      if not outcome.done.has(leftover.name) and not outcome.passed_over.has(leftover.name) {
        outcome.planned.push(report.left_alone(leftover.name, reason))
      }
    }
  }

  progress.add_recent(outcome.passed_over.size)
  if outcome.passed_over.size < group.leftovers.size {
    progress.print_group(
      report.heading(join(path, group.target), outcome.original),
      outcome.planned,
    )
  }
}

fn settle(listing: Listing, group: Group, run: Run, edit outcome: Outcome) {
  proved require is_grouped(group, listing.entries, run.rules)

  // Only a leftover is deleted or moved.
  claim before actions.remove_held(job, held, _) {
    is_leftover_of(run.rules, listing.entries, held.seen.name, job.target)
  }

  claim before actions.move_held(job, held, _) {
    is_leftover_of(run.rules, listing.entries, held.seen.name, job.target)
  }

  // It isn't recent. Those two claim that their last look found the file with this very time.
  claim before actions.remove_held(_, held, _) { not is_recent(held.seen.stat, run.cutoff) }
  claim before actions.move_held(_, held, _) { not is_recent(held.seen.stat, run.cutoff) }

  // Nor is a leftover that a deletion relies on, since its writer may yet discard it.
  claim before actions.remove_held(job, _, keeper) {
    keeper.seen.name == job.target or not is_recent(keeper.seen.stat, run.cutoff)
  }

  // And that copy belongs to the same user.
  claim before actions.remove_held(_, held, keeper) { has_same_owner(held, keeper) }

  // It's judged by its intended file's own checks.
  claim before actions.remove_held(job, _, _) { is_set_up(listing.folder, run.rules, job) }
  claim before actions.move_held(job, _, _) { is_set_up(listing.folder, run.rules, job) }

  // A marker, a lock or an unclear leftover stops the whole group.
  claim before actions.remove_held(job, _, _) {
    is_unopposed(listing.folder, listing.entries, run.rules, job.target)
  }

  claim before actions.move_held(job, _, _) {
    is_unopposed(listing.folder, listing.entries, run.rules, job.target)
  }

  // Its lock files, and those of its intended file, are held during the change.
  claim before actions.remove_held(job, held, keeper) {
    holds_lock_files(listing.entries, run.rules, job, held, keeper)
  }

  claim before actions.move_held(job, held, _) {
    holds_lock_files(listing.entries, run.rules, job, held, held)
  }

  // So are those of the copy that a deletion relies on.
  claim before actions.remove_held(job, _, keeper) {
    holds_lock_files(listing.entries, run.rules, job, keeper, keeper)
  }

  // A leftover is only deleted in favor of another copy of the same file.
  claim before actions.remove_held(job, _, keeper) {
    is_of_file(listing.entries, run.rules, keeper.seen.name, job.target)
  }

  // A restore never picks a winner. `carry_out` claims that it makes no restore but this one.
  claim before carry_out(job, steps, _, _, _, _) {
    if restoring(steps) is some(step) {
      has_no_rival(listing.entries, run.rules, job, step.leftover.name)
    }
  }

  claim before carry_out(_, _, _, _, _, _) { run.mode is :apply }

  checks = obstacles.admit(listing.folder, group, run.rules)

  // These keep the application from starting a save until the group is settled.
  lock_files = locks.hold_lock_files(listing.folder, group.lock_names, Ours {})

  found = survey.examine(listing.folder, group, checks, Ours { lock_files }, run.cutoff)
  prove is_unopposed(listing.folder, listing.entries, run.rules, group.target) by {
    unpack_grouping(group, listing.entries, run.rules)
  }

  has_waiting = found.original is :missing and shelf.has_waiting(listing.folder, group.target)

  // A leftover may have been written to since its folder was listed.
  for done, each in found.leftovers {
    invariant every earlier in found.leftovers[..done] {
      if is_recent(earlier.seen.stat, run.cutoff) { outcome.passed_over.has(earlier.seen.name) }
    }

    if is_recent(each.seen.stat, run.cutoff) { outcome.passed_over.add(each.seen.name) }
  }

  // Any other reason to leave the group comes before this one.
  obstacles.require_one_owner(listing.folder, group)

  var steps = plan(listing.folder, found, checks, outcome.passed_over, has_waiting)

  // The plan has read some files again, which leaves the survey true.
  prove found.is_true(listing.folder, group.target, checks)

  steps.retain(step => not outcome.passed_over.has(step.leftover.name))
  job = Job {
    folder: listing.folder,
    rules: run.rules,
    listed: listing.names,
    target: group.target,
    checks,
    lock_files,
    cutoff: run.cutoff,
  }

  prove every step in steps { not is_recent(step.leftover.stat, run.cutoff) }

  // Each step is for a listed leftover. Each keeper is one too, unless it's the original.
  prove every step in steps { survey.is_member(group, step.leftover) }
  prove every step in steps {
    is_listed_leftover(run.rules, listing.entries, group, step.leftover)
  } by {
    members_are_listed_leftovers(run.rules, listing.entries, group, step.leftover)
  }

  prove every step in steps {
    if step.fate is :delete(keeper) { keeper == group.target or group.has_leftover(keeper) }
  }

  prove every step in steps {
    if step.fate is :delete(keeper) { is_of_file(listing.entries, run.rules, keeper, group.target) }
  } by {
    unpack_grouping(group, listing.entries, run.rules)
  }

  // The job holds the group's lock files, and `carry_out` claims that an action takes the others.
  prove every name in group.lock_names { job.holds(name) }
  prove every step in steps {
    has_all_lock_files(job.rules, listing.entries, group, step.leftover)
  }

  prove every each in found.leftovers {
    has_all_lock_files(job.rules, listing.entries, group, each.seen)
  } by {
    members_are_listed_leftovers(run.rules, listing.entries, group, each.seen)
  }

  // With just one version, any other leftover is a fragment or is covered by that version.
  prove if restoring(steps) is some(step) {
    every each in found.leftovers {
      promises.is_no_rival(job, each.seen.name, step.leftover.name)
    }
  }

  prove if restoring(steps) is some(step) {
    has_no_rival(listing.entries, run.rules, job, step.leftover.name)
  } by {
    unpack_grouping(group, listing.entries, run.rules)
  }

  outcome.original = found.original
  outcome.planned = steps.map(step => step.line)
  if run.mode is :apply {
    carry_out(
      job,
      steps,
      found.leftovers,
      proof_only(group),
      proof_only(listing.entries),
      edit outcome.done,
    )
  }
}

fn plan(
  folder: io.Folder,
  found: Survey,
  checks: [Check],
  recent: Set<Text>,
  has_waiting: Bool,
) -> List<Step> {
  claim never uses files except [files.read]
  claim if succeeds {
    every step in result {
      any each in found.leftovers {
        step.leftover == each.seen
          and if step.fate is :delete(keeper) {
            each.finding == :covered(keeper) or found.has_copy(keeper)
          }
      }
    }
  }

  claim if succeeds {
    every step in result {
      if step.fate is :restore {
        found.original is :missing and not has_waiting and every each in found.leftovers {
          if each.finding is :version { each.seen.name == step.leftover.name }
        }
      }
    }
  }

  findings = found.findings_beside(recent, folder, checks)
  fates = decisions.fates(findings, found.original, has_waiting)
  List.filled_by(fates.size, at => Step {
    leftover: found.leftovers[at].seen,
    fate: fates[at],
    line: report.explain(found.leftovers[at], fates[at]),
  })
}

type Step { leftover: Seen, fate: Fate, line: Line }
  claim @line.name == @leftover.name and not @line.reason.is_empty()

// The order lets a later run finish what was interrupted. Nothing is set aside until the restore
// is done, which it would prevent, or until the copies that it covers have been deleted.
fn carry_out(
  job: Job,
  steps: [Step],
  present: [Examined],
  group: ProofOnly<Group>,
  listing: ProofOnly<List<io.Entry>>,
  edit done: Set<Text>,
) {
  proved require every step in steps {
    has_all_lock_files(job.rules, listing, group, step.leftover)
  }

  proved require every each in present { has_all_lock_files(job.rules, listing, group, each.seen) }
  proved require job.target == group.target

  claim before actions.remove_held(used, held, keeper) {
    identical(used, job)
      and is_planned(steps, held.seen)
      and is_keeper(job, steps, keeper.seen.name)
  }

  claim before actions.remove_held(_, held, keeper) { actions.may_rely_on(job, held, keeper) }
  claim before actions.move_held(used, held, _) {
    identical(used, job) and is_planned(steps, held.seen)
  }

  claim before actions.remove_held(used, held, keeper) {
    takes_other_lock_files(used, group, listing, held, keeper)
  }

  claim before actions.remove_held(used, _, keeper) {
    takes_other_lock_files(used, group, listing, keeper, keeper)
  }

  claim before actions.move_held(used, held, _) {
    takes_other_lock_files(used, group, listing, held, held)
  }

  claim before actions.restore(used, leftover) {
    identical(used, job) and restoring(steps) is some(step) and step.leftover == leftover
  }

  // What's set aside comes with the explanation that was written for it.
  claim before actions.set_aside(_, leftover, reason) {
    not reason.is_empty() and any step in steps {
      step.line.name == leftover.name and step.line.reason == reason
    }
  }

  restored = steps.first_where(step => step.fate is :restore)?.leftover
  if restored is some(leftover) {
    actions.restore(job, leftover)
    done.add(leftover.name)
  }

  var copies_by_keeper = Map<Text, List<Seen>>()
  for step in steps {
    invariant every _, copies in copies_by_keeper {
      every each in copies {
        is_planned(steps, each) and has_all_lock_files(job.rules, listing, group, each)
      }
    }

    invariant every keeper, _ in copies_by_keeper { is_keeper(job, steps, keeper) }

    :delete(keeper) = step.fate else continue
    name: Str = if restored?.name == keeper { job.target } else { keeper }
    copies_by_keeper.get_or_insert(name, []).push(step.leftover)
  }

  if copies_by_keeper.get(job.target) is some(copies) {
    actions.delete_copies(job, job.target, [], copies, edit done)
  }

  for each in present {
    keeper = each.seen
    copies = copies_by_keeper.get(keeper.name) else continue
    actions.delete_copies(job, keeper.name, keeper.lock_names, copies, edit done)
  }

  for step in steps {
    if step.fate is not :set_aside(_) { continue }
    actions.set_aside(job, step.leftover, step.line.reason)
    done.add(step.leftover.name)
  }
}
