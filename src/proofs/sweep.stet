// How a group's plan leads to what's promised of each change.
part of sweep

spec fn is_planned(job: Job, steps: [Step], held: Held) -> Bool {
  any step in steps { actions.is_held_as(held, job.folder, step.leftover) }
}

// It's a leftover of the group's target, and no lock file of either has been left out.
spec fn is_listed_leftover(rules: Rules, listing: [io.Entry], group: Group, seen: Seen) -> Bool {
  names.is_leftover_of(rules, listing, seen.name, group.target) and every entry in listing {
    if names.is_lock_file_of(rules, entry, group.target)
        or names.is_lock_file_of(rules, entry, seen.name) {
      group.lock_files.has(entry.name) or seen.lock_files.has(entry.name)
    }
  }
}

proof fn members_are_listed_leftovers(rules: Rules, listing: [io.Entry], group: Group, seen: Seen) {
  require group.has_its_leftovers(rules, listing), group.has_its_guards(rules, listing)
  require survey.is_member(group, seen)
  claim is_listed_leftover(rules, listing, group, seen)

  prove names.is_leftover_of(rules, listing, seen.name, group.target)

  prove names.leads_to(rules, seen.name, group.target)
  prove names.leads_to(rules, group.target, group.target)
  prove every entry in listing {
    group.heeds(rules, entry, group.target) and group.heeds(rules, entry, seen.name)
  }
}
