// Settles one group of leftovers, and reports what became of them.
import ./actions
import ./folders { Listing }
import ./grouping { Group, is_grouped, unpack_grouping }
import ./jobs
import ./names { is_leftover_of }
import ./obstacles
import ./outcomes { Outcome }
import ./plans {
  carry_out, has_all_lock_files, is_listed_leftover, members_are_listed_leftovers, plan, restoring,
}
import ./promises {
  has_no_rival, has_same_owner, holds_lock_files, is_of_file, is_set_up, is_unopposed,
}
import ./recency { Recent, is_recent }
import ./report { Report, join }
import ./runs { Run }
import ./shelf
import ./survey

pub fn settle_and_report(
  listing: Listing,
  path: Str,
  group: Group,
  run: Run,
  edit recent: Recent,
  edit progress: Report,
) {
  proved require is_grouped(group, listing.entries, run.rules)

  var outcome = outcomes.attempt(group.target, edit progress, (edit so_far) => {
    settle(listing, group, run, edit recent, edit so_far)
  })

  if outcome.stopped_by is some(reason) {
    for leftover in group.leftovers {
      if not outcome.done.has(leftover.name) and not recent.has(leftover.name) {
        outcome.lines.push(report.left_alone(leftover.name, reason))
      }
    }
  }

  progress.add_recent(recent.count_in(group))
  if not recent.has_all_of(group) {
    progress.print_group(report.heading(join(path, group.target), outcome.original), outcome.lines)
  }
}

fn settle(listing: Listing, group: Group, run: Run, edit recent: Recent, edit outcome: Outcome) {
  proved require is_grouped(group, listing.entries, run.rules)

  // Only a leftover is deleted or moved.
  claim before actions.remove_held(job, held, _) {
    is_leftover_of(run.rules, listing.entries, held.seen.name, job.target)
  }

  claim before actions.move_held(job, held, _) {
    is_leftover_of(run.rules, listing.entries, held.seen.name, job.target)
  }

  // It isn't recent. Those two claim that their last look found the file with this very time.
  claim before actions.remove_held(_, held, _) { not is_recent(held.seen.stat, run.cutoff) }
  claim before actions.move_held(_, held, _) { not is_recent(held.seen.stat, run.cutoff) }

  // Nor is a leftover that a deletion relies on, since its writer may yet discard it.
  claim before actions.remove_held(job, _, keeper) {
    keeper.seen.name == job.target or not is_recent(keeper.seen.stat, run.cutoff)
  }

  // And that copy belongs to the same user.
  claim before actions.remove_held(_, held, keeper) { has_same_owner(held, keeper) }

  // It's judged by its intended file's own checks.
  claim before actions.remove_held(job, _, _) { is_set_up(listing.folder, run.rules, job) }
  claim before actions.move_held(job, _, _) { is_set_up(listing.folder, run.rules, job) }

  // A marker, a lock or an unclear leftover stops the whole group.
  claim before actions.remove_held(job, _, _) {
    is_unopposed(listing.folder, listing.entries, run.rules, job.target)
  }

  claim before actions.move_held(job, _, _) {
    is_unopposed(listing.folder, listing.entries, run.rules, job.target)
  }

  // Its lock files, and those of its intended file, are held during the change.
  claim before actions.remove_held(job, held, keeper) {
    holds_lock_files(listing.entries, run.rules, job, held, keeper)
  }

  claim before actions.move_held(job, held, _) {
    holds_lock_files(listing.entries, run.rules, job, held, held)
  }

  // So are those of the copy that a deletion relies on.
  claim before actions.remove_held(job, _, keeper) {
    holds_lock_files(listing.entries, run.rules, job, keeper, keeper)
  }

  // A leftover is only deleted in favor of another copy of the same file.
  claim before actions.remove_held(job, _, keeper) {
    is_of_file(listing.entries, run.rules, keeper.seen.name, job.target)
  }

  // A restore never picks a winner. `carry_out` claims that it makes no restore but this one.
  claim before carry_out(job, steps, _, _, _, _) {
    if restoring(steps) is some(step) {
      has_no_rival(listing.entries, run.rules, job, step.leftover.name)
    }
  }

  claim before carry_out(_, _, _, _, _, _) { run.mode is :apply }

  (job, found) = jobs.begin(listing, group, run)
  has_waiting = found.original is :missing and shelf.has_waiting(listing.folder, group.target)

  recent.add_examined(found, run.cutoff)

  // Any other reason to leave the group comes before this one.
  obstacles.require_one_owner(listing.folder, group)

  steps = plan(job, found, recent, has_waiting)

  // The plan has read some files again, which leaves the survey true.
  prove found.is_true(listing.folder, group.target, job.checks)

  prove every step in steps { not is_recent(step.leftover.stat, run.cutoff) }

  // Each step is for a listed leftover. Each keeper is one too, unless it's the original.
  prove every step in steps { survey.is_member(group, step.leftover) }
  prove every step in steps {
    is_listed_leftover(run.rules, listing.entries, group, step.leftover)
  } by {
    members_are_listed_leftovers(run.rules, listing.entries, group, step.leftover)
  }

  prove every step in steps {
    if step.fate is :delete(keeper) { keeper == group.target or group.has_leftover(keeper) }
  }

  prove every step in steps {
    if step.fate is :delete(keeper) { is_of_file(listing.entries, run.rules, keeper, group.target) }
  } by {
    unpack_grouping(group, listing.entries, run.rules)
  }

  // The job holds the group's lock files, and `carry_out` claims that an action takes the others.
  prove every name in group.lock_names { job.holds(name) }
  prove every step in steps {
    has_all_lock_files(job.rules, listing.entries, group, step.leftover)
  }

  prove every each in found.leftovers {
    has_all_lock_files(job.rules, listing.entries, group, each.seen)
  } by {
    members_are_listed_leftovers(run.rules, listing.entries, group, each.seen)
  }

  // With just one version, any other leftover is a fragment or is covered by that version.
  prove if restoring(steps) is some(step) {
    every each in found.leftovers {
      promises.is_no_rival(job, each.seen.name, step.leftover.name)
    }
  }

  prove if restoring(steps) is some(step) {
    has_no_rival(listing.entries, run.rules, job, step.leftover.name)
  } by {
    unpack_grouping(group, listing.entries, run.rules)
  }

  outcome.original = found.original
  outcome.lines = steps.map(step => step.line)
  if run.mode is :apply {
    carry_out(
      job,
      steps,
      found.leftovers,
      proof_only(group),
      proof_only(listing.entries),
      edit outcome.done,
    )
  }
}
