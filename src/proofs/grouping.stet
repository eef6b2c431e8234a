// What the grouping's loops keep true.
part of grouping

spec fn has_only_leftovers(rules: Rules, entries: [io.Entry], groups: Map<Text, Group>) -> Bool {
  every target, each in groups {
    each.target == target
      and every leftover in each.leftovers { is_leftover_of(rules, entries, leftover.name, target) }
  }
}

spec fn is_placed(
  rules: Rules,
  entries: [io.Entry],
  entry: io.Entry,
  groups: Map<Text, Group>,
  unclear: [Unclear],
) -> Bool {
  every file: Text {
    if may_be_leftover_of(rules, entries, entry, file) {
      (groups.get(file) is some(own) and own.has_leftover(entry.name))
        or any_may_be_for(unclear, file)
    }
  }
}

spec fn any_may_be_for(unclear: [Unclear], file: Text) -> Bool {
  any leftover in unclear { leftover.targets.has(file) }
}

spec fn keeps_leftovers(was: Map<Text, Group>, now: Map<Text, Group>) -> Bool {
  every target, each in now {
    was.get(target) is some(earlier)
      and each.target == earlier.target
      and identical(each.leftovers, earlier.leftovers)
      and (earlier.unclear_leftover is none or each.unclear_leftover is not none)
  }
}

spec fn keeps_guards(was: Map<Text, Group>, now: Map<Text, Group>) -> Bool {
  every target, each in now {
    was.get(target) is some(earlier)
      and (earlier.markers.is_empty() or not each.markers.is_empty())
      and every name: Text {
        every stem: Text {
          if earlier.has_lock_file(name, stem) { each.has_lock_file(name, stem) }
        }
      }
  }
}

spec fn heeds_all(
  rules: Rules,
  groups: Map<Text, Group>,
  entry: io.Entry,
  found: [Reading],
) -> Bool {
  every target, each in groups {
    every reading in found {
      if leads_to(rules, reading.target, target) { each.has_guard(entry, reading) }
    }
  }
}

spec fn Group.has_guard(self, entry: io.Entry, reading: Reading) -> Bool {
  if reading.naming.role is :marker or entry.stat.kind is not :file {
    not @markers.is_empty()
  } else {
    @has_lock_file(entry.name, reading.target)
  }
}

spec fn has_reading(found: [Reading], role: Role, stem: Str) -> Bool {
  any reading in found { reading.naming.role == role and reading.target == stem }
}

spec fn has_all_readings(found: [Reading], namings: [Naming], name: Str, as_guard: Bool) -> Bool {
  every naming in namings {
    every stem: Text {
      if is_guard(naming.role) == as_guard and naming.pattern.fits(name, stem) {
        stem == "." or stem == ".." or has_reading(found, naming.role, stem)
      }
    }
  }
}

// Each name that the search has met is still to be followed, or else it has been.
spec fn is_searching(
  rules: Rules,
  name: Str,
  targets: [Text],
  seen: Set<Text>,
  pending: [Text],
  current: Text?,
) -> Bool {
  (every file in targets { leads_to(rules, name, file) })
    and (every stem in pending { is_on_the_way(rules, name, stem) })
    and every stem: Text {
      if (stem == name or seen.has(stem)) and not pending.has(stem) and current != stem {
        is_followed(rules, stem, targets, seen)
      }
    }
}

spec fn is_on_the_way(rules: Rules, name: Str, stem: Str) -> Bool {
  every file: Text {
    if leads_to(rules, stem, file) { leads_to(rules, name, file) }
  }
}

spec fn is_followed(rules: Rules, name: Text, targets: [Text], seen: Set<Text>) -> Bool {
  (is_leftover_name(rules, name) or targets.has(name)) and every stem: Text {
    if is_copy_of(rules, name, stem) { seen.has(stem) }
  }
}

proof fn search_is_complete(
  rules: Rules,
  name: Str,
  targets: [Text],
  seen: Set<Text>,
  stem: Text,
  file: Text,
) {
  require is_searching(rules, name, targets, seen, [], none), stem == name or seen.has(stem)
  decreases stem.size
  claim if leads_to(rules, stem, file) { targets.has(file) }

  prove every next: Text {
    if is_copy_of(rules, stem, next) and leads_to(rules, next, file) { targets.has(file) }
  } by {
    search_is_complete(rules, name, targets, seen, next, file)
  }
}

proof fn pack_grouping(group: Group, listing: [io.Entry], rules: Rules) {
  require group.has_its_leftovers(rules, listing), group.has_its_guards(rules, listing)
  claim is_grouped(group, listing, rules)

  unfold is_grouped(group, listing, rules)
}

proof fn has_one_file(rules: Rules, listing: [io.Entry], entry: io.Entry, file: Text) {
  require listing.has(entry), may_be_leftover_of(rules, listing, entry, file)
  require every other: Text {
    if is_likeliest(rules, listing, entry.name, other) { other == file }
  }

  claim is_leftover_of(rules, listing, entry.name, file)

  unfold is_leftover_of(rules, listing, entry.name, file)
}
