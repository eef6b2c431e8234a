// How the work on one file's group begins, in an ordinary run or with --keep.
import io
import ./completeness { Check }
import ./folders { Listing }
import ./grouping { Group, is_grouped, unpack_grouping }
import ./locks { Held, Ours, is_held_by_run }
import ./obstacles
import ./promises { is_set_up, is_unopposed }
import ./rule_file { Rules }
import ./runs { Run }
import ./survey { Survey }

// The group that's being settled. Its lock files stay locked until the Job is dropped.
pub data Job {
  folder: read io.Folder,
  rules: read Rules,
  listed: read Set<Text>,  // the names that were in the folder when it was listed
  target: Str,
  checks: [Check],
  lock_files: List<Held>,
  cutoff: Moment? = none,  // a leftover that was modified after this is recent
}

// What's held throughout a job, and while it has another file in hand.
pub fn Job.ours(self) -> Ours { Ours { lock_files: @lock_files } }
pub fn Job.ours_with(self, other: Held) -> Ours { Ours { lock_files: @lock_files, other } }

// The lock file has gone, or stays locked for the whole job.
pub spec fn Job.holds(self, name: Str) -> Bool {
  is_held_by_run(Ours {}, @lock_files, @folder, name)
}

// Locks the group's lock files and examines its files, or fails if the group has to be left.
pub fn begin(listing: Listing, group: Group, run: Run) -> (Job, Survey) {
  proved require is_grouped(group, listing.entries, run.rules)
  claim if succeeds {
    (job, _) = result
    job.target == group.target
      and identical(job.rules, run.rules)
      and job.cutoff == run.cutoff
      and is_set_up(listing.folder, run.rules, job)
      and every name in group.lock_names { job.holds(name) }
  }

  claim if succeeds {
    is_unopposed(listing.folder, listing.entries, run.rules, group.target)
  }

  claim if succeeds {
    (job, found) = result
    found.has_all(listing.folder, group)
      and found.is_true(listing.folder, group.target, job.checks)
      and every each in found.leftovers { survey.is_member(group, each.seen) }
  }

  folder = listing.folder
  checks = obstacles.admit(folder, group, run.rules)

  // These keep the application from starting a save until the job is done.
  lock_files = locks.hold_lock_files(folder, group.lock_names, Ours {})
  found = survey.examine(folder, group, checks, Ours { lock_files }, run.cutoff)
  prove is_unopposed(folder, listing.entries, run.rules, group.target) by {
    unpack_grouping(group, listing.entries, run.rules)
  }

  job = Job {
    folder,
    rules: run.rules,
    listed: listing.names,
    target: group.target,
    checks,
    lock_files,
    cutoff: run.cutoff,
  }

  (job, found)
}
