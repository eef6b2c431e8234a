// Turns the survey of a group into a step for each leftover, and carries the steps out.
import ./actions
import ./decisions { Fate }
import ./jobs { Job, has_all_lock_files, is_listed_leftover }
import ./locks { Held, Seen }
import ./names
import ./promises { is_of_file }
import ./recency { Recent, is_recent, was_found_to_cover }
import ./report { Line }
import ./survey { Survey }

part proofs/plans

// Returns a step for each leftover that isn't recent.
pub fn plan(job: Job, found: Survey, recent: Recent, has_waiting: Bool) -> List<Step> {
  proved require job.has_survey(found)
  proved require every each in found.leftovers {
    if is_recent(each.seen.stat, job.cutoff) { recent.has(each.seen.name) }
  }

  claim never uses files except [files.read]
  claim if succeeds { are_sound(job, result) }

  // A deletion's keeper was found to cover it.
  claim if succeeds {
    every step in result {
      any each in found.leftovers {
        step.leftover == each.seen
          and if step.fate is :delete(keeper) { was_found_to_cover(job, found, keeper, each) }
      }
    }
  }

  // A restore is of a missing file's only version.
  claim if succeeds {
    every step in result {
      if step.fate is :restore {
        found.original is :missing and not has_waiting and every each in found.leftovers {
          if each.finding is :version { each.seen.name == step.leftover.name }
        }
      }
    }
  }

  findings = found.leftovers.map(each => each.finding)
  fates = decisions.fates(findings, recent.keepers(job, found), found.original, has_waiting)
  var steps = List.filled_by(fates.size, at => Step {
    leftover: found.leftovers[at].seen,
    fate: fates[at],
    line: report.explain(found.leftovers[at], fates[at]),
  })

  steps.retain(step => not recent.has(step.leftover.name))
  steps
}

pub type Step { pub readonly leftover: Seen, pub readonly fate: Fate, pub readonly line: Line }
  claim @line.name == @leftover.name and not @line.reason.is_empty()

// The order lets a later run finish what was interrupted. Nothing is set aside until the restore
// is done, which it would prevent, or until the copies that it covers have been deleted.
pub fn carry_out(job: Job, found: Survey, steps: [Step], edit done: Set<Text>) {
  proved require job.has_survey(found), are_sound(job, steps)

  // Only an older leftover of the job's file is changed, and only for another copy of that file.
  claim before actions.remove_held(_, held, _) { is_older_leftover(job, held.seen) }
  claim before actions.move_held(_, held, _) { is_older_leftover(job, held.seen) }
  claim before actions.remove_held(_, _, keeper) {
    is_of_file(job.entries, job.rules, keeper.seen.name, job.target)
  }

  // Each change is one that was planned.
  claim before actions.remove_held(used, held, keeper) {
    identical(used, job)
      and is_planned(steps, held.seen)
      and is_keeper(job, steps, keeper.seen.name)
  }

  claim before actions.remove_held(_, held, keeper) { actions.may_rely_on(job, held, keeper) }
  claim before actions.move_held(used, held, _) {
    identical(used, job) and is_planned(steps, held.seen)
  }

  // The job holds the group's lock files, and each action takes the others that it needs.
  claim before actions.remove_held(used, held, keeper) {
    takes_other_lock_files(used, held, keeper)
  }

  claim before actions.remove_held(used, _, keeper) { takes_other_lock_files(used, keeper, keeper) }
  claim before actions.move_held(used, held, _) { takes_other_lock_files(used, held, held) }

  // There's no restore but the one that `settle` makes its claim about.
  claim before actions.restore(used, leftover) {
    identical(used, job) and restoring(steps) is some(step) and step.leftover == leftover
  }

  // What's set aside comes with the explanation that was written for it.
  claim before actions.set_aside(_, leftover, reason) {
    not reason.is_empty() and any step in steps {
      step.line.name == leftover.name and step.line.reason == reason
    }
  }

  proof {
    unfold job.has_survey(found)
    unfold are_sound(job, steps)
  }

  restored = steps.first_where(step => step.fate is :restore)?.leftover
  if restored is some(leftover) {
    actions.restore(job, leftover)
    done.add(leftover.name)
  }

  var copies_by_keeper = Map<Text, List<Seen>>()
  for step in steps {
    invariant every _, copies in copies_by_keeper {
      every each in copies {
        is_planned(steps, each) and has_all_lock_files(job.rules, job.entries, job.group, each)
      }
    }

    invariant every keeper, _ in copies_by_keeper { is_keeper(job, steps, keeper) }

    :delete(keeper) = step.fate else continue
    name: Str = if restored?.name == keeper { job.target } else { keeper }
    copies_by_keeper.get_or_insert(name, []).push(step.leftover)
  }

  if copies_by_keeper.get(job.target) is some(copies) {
    proof have_all_lock_files(job, copies)
    actions.delete_copies(job, job.target, [], copies, edit done)
  }

  for each in found.leftovers {
    keeper = each.seen
    copies = copies_by_keeper.get(keeper.name) else continue
    proof {
      have_all_lock_files(job, copies)
      prove has_all_lock_files(job.rules, job.entries, job.group, keeper)
      have_all_lock_files(job, [keeper])
    }

    actions.delete_copies(job, keeper.name, keeper.lock_names, copies, edit done)
  }

  for step in steps {
    if step.fate is not :set_aside(_) { continue }
    actions.set_aside(job, step.leftover, step.line.reason)
    done.add(step.leftover.name)
  }
}
