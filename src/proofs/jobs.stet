// How a group that follows the rules leads to what's claimed of its job.
part of jobs

proof fn members_are_listed_leftovers(rules: Rules, listing: [io.Entry], group: Group, seen: Seen) {
  require is_grouped(group, listing, rules)
  require survey.is_member(group, seen)
  claim is_listed_leftover(rules, listing, group, seen)

  // Both names lead to the target, so the group knows of each lock file that's named after either.
  prove names.leads_to(rules, seen.name, group.target)
  prove names.leads_to(rules, group.target, group.target)
}

proof fn target_leads_to_itself(rules: Rules, listing: [io.Entry], group: Group) {
  require is_grouped(group, listing, rules)
  require not group.leftovers.is_empty() or not names.is_leftover_name(rules, group.target)
  claim names.leads_to(rules, group.target, group.target)

  if group.leftovers.first() is some(leftover) {
    prove is_leftover_of(rules, listing, leftover.name, group.target)
  }
}
