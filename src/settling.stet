// Settles one group of leftovers, and reports what became of them.
import ./actions
import ./folders { Listing }
import ./grouping { Group, is_grouped }
import ./jobs { Job }
import ./locks { Held }
import ./names { is_leftover_of }
import ./obstacles
import ./outcomes { Outcome }
import ./plans { Step, carry_out, plan, restoring }
import ./promises {
  has_no_rival, has_same_owner, holds_lock_files, is_of_file, is_set_up, is_unopposed,
}
import ./recency { Recent, is_recent }
import ./report { Report, join }
import ./runs { Run }
import ./shelf

pub fn settle_and_report(
  listing: Listing,
  path: Str,
  group: Group,
  run: Run,
  edit recent: Recent,
  edit progress: Report,
) {
  proved require is_grouped(group, listing.entries, run.rules)

  var outcome = outcomes.attempt(group.target, edit progress, (edit so_far) => {
    settle(listing, group, run, edit recent, edit so_far)
  })

  if outcome.stopped_by is some(reason) {
    for leftover in group.leftovers {
      if not outcome.done.has(leftover.name) and not recent.has(leftover.name) {
        outcome.lines.push(report.left_alone(leftover.name, reason))
      }
    }
  }

  progress.add_recent(recent.count_in(group))
  if not recent.has_all_of(group) {
    progress.print_group(report.heading(join(path, group.target), outcome.original), outcome.lines)
  }
}

// What this promises is spelled out below it.
fn settle(listing: Listing, group: Group, run: Run, edit recent: Recent, edit outcome: Outcome) {
  proved require is_grouped(group, listing.entries, run.rules)
  claim before actions.move_held(job, held, _) { may_change(listing, run, job, held, held) }
  claim before actions.remove_held(job, held, keeper) {
    may_change(listing, run, job, held, keeper)
  }

  claim before actions.remove_held(job, held, keeper) { may_favor(listing, run, job, held, keeper) }
  claim before carry_out(job, _, steps, _) { may_carry_out(listing, run, job, steps) }

  (job, found) = jobs.begin(listing, group, run)
  has_waiting = found.original is :missing and shelf.has_waiting(job.folder, job.target)
  recent.add_examined(found, run.cutoff)

  // Any other reason to leave the group comes before this one.
  obstacles.require_one_owner(job.folder, group)

  steps = plan(job, found, recent, has_waiting)
  outcome.original = found.original
  outcome.lines = steps.map(step => step.line)
  if run.mode is :apply { carry_out(job, found, steps, edit outcome.done) }
}

// When a file may be deleted or moved. `other` is the change's second file, or else this one again.
spec fn may_change(listing: Listing, run: Run, job: Job, held: Held, other: Held) -> Bool {
  // It's a leftover, and isn't recent. The change's last look found it with this very time.
  is_leftover_of(run.rules, listing.entries, held.seen.name, job.target)
    and not is_recent(held.seen.stat, run.cutoff)
    // It's judged by its intended file's own checks.
    and is_set_up(listing.folder, run.rules, job)
    // A marker, a lock or an unclear leftover stops the whole group.
    and is_unopposed(listing.folder, listing.entries, run.rules, job.target)
    // Its lock files, and those of its intended file, are held during the change.
    and holds_lock_files(listing.entries, run.rules, job, held, other)
}

// Which copy a leftover may be deleted in favor of.
spec fn may_favor(listing: Listing, run: Run, job: Job, held: Held, keeper: Held) -> Bool {
  // It's a copy of the same file, and belongs to the same user.
  is_of_file(listing.entries, run.rules, keeper.seen.name, job.target)
    and has_same_owner(held, keeper)
    // It isn't a recent leftover, whose writer may yet discard it.
    and (keeper.seen.name == job.target or not is_recent(keeper.seen.stat, run.cutoff))
    // Its lock files are held too.
    and holds_lock_files(listing.entries, run.rules, job, keeper, keeper)
}

// Nothing changes in a preview, and a restore never picks a winner. `carry_out` claims that it
// makes no restore but this one.
spec fn may_carry_out(listing: Listing, run: Run, job: Job, steps: [Step]) -> Bool {
  run.mode is :apply
    and if restoring(steps) is some(step) {
      has_no_rival(listing.entries, run.rules, job, step.leftover.name)
    }
}
