// How the work on one file's group begins, in an ordinary run or with --keep.
import io
import ./completeness { Check }
import ./folders { Listing }
import ./grouping { Group, is_grouped, unpack_grouping }
import ./locks { Held, Ours, Seen, is_held_by_run, was_missing }
import ./names { is_leftover_of, is_lock_file_of, may_be_leftover_of }
import ./obstacles
import ./promises { is_set_up, is_unopposed }
import ./rule_file { Rules }
import ./runs { Run }
import ./survey { Survey }

part proofs/jobs

// The work on one file's group. Its lock files stay locked until the Job is dropped.
pub data Job {
  folder: read io.Folder,
  rules: read Rules,
  listed: read Set<Text>,  // the names that were in the folder when it was listed
  target: Str,
  checks: [Check],
  lock_files: List<Held>,
  cutoff: Moment? = none,  // a leftover that was modified after this is recent

  // What the job was made from, for claims.
  group: ProofOnly<Group>,
  entries: ProofOnly<List<io.Entry>>,
}

// What's held throughout a job, and while it has another file in hand.
pub fn Job.ours(self) -> Ours { Ours { lock_files: @lock_files } }
pub fn Job.ours_with(self, other: Held) -> Ours { Ours { lock_files: @lock_files, other } }

// The lock file has gone, or stays locked for the whole job.
pub spec fn Job.holds(self, name: Str) -> Bool {
  is_held_by_run(Ours {}, @lock_files, @folder, name)
}

// Locks the group's lock files and examines its files, or fails if the group has to be left.
pub fn begin(listing: Listing, group: Group, run: Run) -> (Job, Survey) {
  proved require is_grouped(group, listing.entries, run.rules)
  claim if succeeds {
    (job, _) = result
    job.target == group.target
      and identical(job.rules, run.rules)
      and identical(job.group, group)
      and job.entries == listing.entries
      and job.cutoff == run.cutoff
      and is_set_up(listing.folder, run.rules, job)
      and every name in group.lock_names { job.holds(name) }
  }

  // The file isn't in use, and its own lock files are held.
  claim if succeeds {
    is_unopposed(listing.folder, listing.entries, run.rules, group.target)
  }

  claim if succeeds {
    every entry in listing.entries {
      if is_lock_file_of(run.rules, entry, group.target) { result.0.holds(entry.name) }
    }
  }

  // The survey is true, and has just the file's leftovers that are still there.
  claim if succeeds {
    result.1.is_true(listing.folder, group.target, result.0.checks)
  }

  claim if succeeds { result.0.has_survey(result.1) }
  claim if succeeds {
    every entry in listing.entries {
      if may_be_leftover_of(run.rules, listing.entries, entry, group.target) {
        was_missing(listing.folder, entry.name) or result.1.has_leftover(entry.name)
      }
    }
  }

  folder = listing.folder
  checks = obstacles.admit(folder, group, run.rules)

  // These keep the application from starting a save until the job is done.
  lock_files = locks.hold_lock_files(folder, group.lock_names, Ours {})
  found = survey.examine(folder, group, checks, Ours { lock_files }, run.cutoff)
  proof unpack_grouping(group, listing.entries, run.rules)
  prove is_unopposed(folder, listing.entries, run.rules, group.target)
  prove every each in found.leftovers {
    is_listed_leftover(run.rules, listing.entries, group, each.seen)
  } by {
    members_are_listed_leftovers(run.rules, listing.entries, group, each.seen)
  }

  proof target_leads_to_itself(run.rules, listing.entries, group)
  prove every entry in listing.entries { group.heeds(run.rules, entry, group.target) }

  job = Job {
    folder,
    rules: run.rules,
    listed: listing.names,
    target: group.target,
    checks,
    lock_files,
    cutoff: run.cutoff,
    group: proof_only(group),
    entries: proof_only(listing.entries),
  }

  prove job.has_survey(found) by { unfold job.has_survey(found) }
  (job, found)
}

// The survey has only leftovers of the job's file, and names no other file but the original.
pub spec fn Job.has_survey(self, found: Survey) -> Bool {
  opaque

  @target == @group.target
    and (every each in found.leftovers { is_listed_leftover(@rules, @entries, @group, each.seen) })
    and (every each in found.leftovers {
      if each.finding is :covered(cover) { cover == @target or found.has_leftover(cover) }
    })
    and every name in found.versions { found.has_leftover(name) }
}

// It's a leftover of the group's target, and no lock file of either has been left out.
pub spec fn is_listed_leftover(
  rules: Rules,
  listing: [io.Entry],
  group: Group,
  seen: Seen,
) -> Bool {
  is_leftover_of(rules, listing, seen.name, group.target)
    and has_all_lock_files(rules, listing, group, seen)
}

pub spec fn has_all_lock_files(
  rules: Rules,
  listing: [io.Entry],
  group: Group,
  seen: Seen,
) -> Bool {
  opaque

  every entry in listing {
    group.lock_names.has(entry.name)
      or (not is_lock_file_of(rules, entry, group.target)
        and (not is_lock_file_of(rules, entry, seen.name) or seen.lock_names.has(entry.name)))
  }
}
