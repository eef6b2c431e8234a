// How a group's plan leads to what's promised of each change.
part of plans

spec fn is_planned(steps: [Step], seen: Seen) -> Bool {
  any step in steps {
    step.leftover.name == seen.name and step.leftover.stat == seen.stat
  }
}

// Each lock file that the change needs is held along with this file, unless it's the whole group's.
spec fn takes_other_lock_files(
  job: Job,
  group: Group,
  listing: [io.Entry],
  held: Held,
  other: Held,
) -> Bool {
  every entry in listing {
    if names.is_lock_file_of(job.rules, entry, job.target)
        or names.is_lock_file_of(job.rules, entry, held.seen.name) {
      group.lock_names.has(entry.name)
        or locks.is_held_by_change(job.lock_files, held, other, job.folder, entry.name)
    }
  }
}

// It's a leftover of the group's target, and no lock file of either has been left out.
pub spec fn is_listed_leftover(
  rules: Rules,
  listing: [io.Entry],
  group: Group,
  seen: Seen,
) -> Bool {
  is_leftover_of(rules, listing, seen.name, group.target)
    and has_all_lock_files(rules, listing, group, seen)
}

pub spec fn has_all_lock_files(
  rules: Rules,
  listing: [io.Entry],
  group: Group,
  seen: Seen,
) -> Bool {
  opaque

  every entry in listing {
    group.lock_names.has(entry.name)
      or (not names.is_lock_file_of(rules, entry, group.target)
        and (not names.is_lock_file_of(rules, entry, seen.name) or seen.lock_names.has(entry.name)))
  }
}

pub proof fn members_are_listed_leftovers(
  rules: Rules,
  listing: [io.Entry],
  group: Group,
  seen: Seen,
) {
  require is_grouped(group, listing, rules)
  require survey.is_member(group, seen)
  claim is_listed_leftover(rules, listing, group, seen)

  unfold is_grouped(group, listing, rules)
  prove is_leftover_of(rules, listing, seen.name, group.target)

  prove names.leads_to(rules, seen.name, group.target)
  prove names.leads_to(rules, group.target, group.target)
  prove every entry in listing {
    group.heeds(rules, entry, group.target) and group.heeds(rules, entry, seen.name)
  }
}

spec fn is_keeper(job: Job, steps: [Step], name: Str) -> Bool {
  name == job.target or any step in steps { step.fate is :delete(keeper) and keeper == name }
}

pub spec fn restoring(steps: [Step]) -> Step? {
  opaque

  claim if result is some(step) { step.fate is :restore and steps.has(step) }

  steps.first_where(step => step.fate is :restore)
}
