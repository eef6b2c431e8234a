// How a group's plan leads to what's promised of each change.
part of plans

spec fn is_planned(steps: [Step], seen: Seen) -> Bool {
  any step in steps {
    step.leftover.name == seen.name and step.leftover.stat == seen.stat
  }
}

// Each lock file that the change needs is held along with this file, unless it's the whole group's.
spec fn takes_other_lock_files(job: Job, held: Held, other: Held) -> Bool {
  every entry in job.entries {
    if names.is_lock_file_of(job.rules, entry, job.target)
        or names.is_lock_file_of(job.rules, entry, held.seen.name) {
      job.group.lock_names.has(entry.name)
        or locks.is_held_by_change(job.lock_files, held, other, job.folder, entry.name)
    }
  }
}

// Spells out `has_all_lock_files`, whose body a proof doesn't otherwise read.
proof fn have_all_lock_files(job: Job, files: [Seen]) {
  require job.target == job.group.target
  require every each in files { has_all_lock_files(job.rules, job.entries, job.group, each) }
  claim every each in files {
    every entry in job.entries {
      job.group.lock_names.has(entry.name)
        or (not names.is_lock_file_of(job.rules, entry, job.target)
          and (not names.is_lock_file_of(job.rules, entry, each.name)
            or each.lock_names.has(entry.name)))
    }
  }
}

spec fn is_older_leftover(job: Job, seen: Seen) -> Bool {
  names.is_leftover_of(job.rules, job.entries, seen.name, job.target)
    and not is_recent(seen.stat, job.cutoff)
}

// Each step is for an older leftover of the job's file. Each keeper is a copy of that file.
spec fn are_sound(job: Job, steps: [Step]) -> Bool {
  opaque

  (every step in steps { is_older_leftover(job, step.leftover) })
    and (every step in steps {
      has_all_lock_files(job.rules, job.entries, job.group, step.leftover)
    })
    and every step in steps {
      if step.fate is :delete(keeper) { is_of_file(job.entries, job.rules, keeper, job.target) }
    }
}

spec fn is_keeper(job: Job, steps: [Step], name: Str) -> Bool {
  name == job.target or any step in steps { step.fate is :delete(keeper) and keeper == name }
}

pub spec fn restoring(steps: [Step]) -> Step? {
  opaque

  claim if result is some(step) { step.fate is :restore and steps.has(step) }

  steps.first_where(step => step.fate is :restore)
}
