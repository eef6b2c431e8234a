// Turns the survey of a group into a step for each leftover, and carries the steps out.
import io
import ./actions
import ./decisions { Fate }
import ./grouping { Group, is_grouped }
import ./jobs { Job }
import ./locks { Held, Seen }
import ./names { is_leftover_of }
import ./recency { Recent, was_found_to_cover }
import ./report { Line }
import ./rule_file { Rules }
import ./survey { Examined, Survey }

part proofs/plans

// Returns a step for each leftover that isn't recent.
pub fn plan(job: Job, found: Survey, recent: Recent, has_waiting: Bool) -> List<Step> {
  claim never uses files except [files.read]
  claim if succeeds {
    every step in result { not recent.has(step.leftover.name) }
  }

  // A deletion's keeper was found to cover it.
  claim if succeeds {
    every step in result {
      any each in found.leftovers {
        step.leftover == each.seen
          and if step.fate is :delete(keeper) { was_found_to_cover(job, found, keeper, each) }
      }
    }
  }

  claim if succeeds {
    every step in result {
      if step.fate is :restore {
        found.original is :missing and not has_waiting and every each in found.leftovers {
          if each.finding is :version { each.seen.name == step.leftover.name }
        }
      }
    }
  }

  findings = found.leftovers.map(each => each.finding)
  fates = decisions.fates(findings, recent.keepers(job, found), found.original, has_waiting)
  var steps = List.filled_by(fates.size, at => Step {
    leftover: found.leftovers[at].seen,
    fate: fates[at],
    line: report.explain(found.leftovers[at], fates[at]),
  })

  steps.retain(step => not recent.has(step.leftover.name))
  steps
}

pub type Step { pub readonly leftover: Seen, pub readonly fate: Fate, pub readonly line: Line }
  claim @line.name == @leftover.name and not @line.reason.is_empty()

// The order lets a later run finish what was interrupted. Nothing is set aside until the restore
// is done, which it would prevent, or until the copies that it covers have been deleted.
pub fn carry_out(
  job: Job,
  steps: [Step],
  present: [Examined],
  group: ProofOnly<Group>,
  listing: ProofOnly<List<io.Entry>>,
  edit done: Set<Text>,
) {
  proved require every step in steps {
    has_all_lock_files(job.rules, listing, group, step.leftover)
  }

  proved require every each in present { has_all_lock_files(job.rules, listing, group, each.seen) }
  proved require job.target == group.target

  claim before actions.remove_held(used, held, keeper) {
    identical(used, job)
      and is_planned(steps, held.seen)
      and is_keeper(job, steps, keeper.seen.name)
  }

  claim before actions.remove_held(_, held, keeper) { actions.may_rely_on(job, held, keeper) }
  claim before actions.move_held(used, held, _) {
    identical(used, job) and is_planned(steps, held.seen)
  }

  claim before actions.remove_held(used, held, keeper) {
    takes_other_lock_files(used, group, listing, held, keeper)
  }

  claim before actions.remove_held(used, _, keeper) {
    takes_other_lock_files(used, group, listing, keeper, keeper)
  }

  claim before actions.move_held(used, held, _) {
    takes_other_lock_files(used, group, listing, held, held)
  }

  claim before actions.restore(used, leftover) {
    identical(used, job) and restoring(steps) is some(step) and step.leftover == leftover
  }

  // What's set aside comes with the explanation that was written for it.
  claim before actions.set_aside(_, leftover, reason) {
    not reason.is_empty() and any step in steps {
      step.line.name == leftover.name and step.line.reason == reason
    }
  }

  restored = steps.first_where(step => step.fate is :restore)?.leftover
  if restored is some(leftover) {
    actions.restore(job, leftover)
    done.add(leftover.name)
  }

  var copies_by_keeper = Map<Text, List<Seen>>()
  for step in steps {
    invariant every _, copies in copies_by_keeper {
      every each in copies {
        is_planned(steps, each) and has_all_lock_files(job.rules, listing, group, each)
      }
    }

    invariant every keeper, _ in copies_by_keeper { is_keeper(job, steps, keeper) }

    :delete(keeper) = step.fate else continue
    name: Str = if restored?.name == keeper { job.target } else { keeper }
    copies_by_keeper.get_or_insert(name, []).push(step.leftover)
  }

  if copies_by_keeper.get(job.target) is some(copies) {
    actions.delete_copies(job, job.target, [], copies, edit done)
  }

  for each in present {
    keeper = each.seen
    copies = copies_by_keeper.get(keeper.name) else continue
    actions.delete_copies(job, keeper.name, keeper.lock_names, copies, edit done)
  }

  for step in steps {
    if step.fate is not :set_aside(_) { continue }
    actions.set_aside(job, step.leftover, step.line.reason)
    done.add(step.leftover.name)
  }
}
