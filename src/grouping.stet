// Groups the leftovers in one folder by the file that they were meant to become, from their names
// alone. No file is both a leftover and a group's target, so groups can be settled one at a time.
import io
import ./names {
  is_leftover_of, is_likeliest, is_listed, is_lock_file_of, is_marker_of, may_be_leftover_of,
  is_copy_of, is_leftover_name, is_named_after, is_preferred, leads_to,
}
import ./rule_file { Naming, Role, Rules }

part proofs/grouping

// `origin` says who left it, as in "editor backup".
pub data Leftover { name: Text, origin: Text }

pub data Group {
  target: Text,
  leftovers: List<Leftover> = [],
  lock_names: List<Text> = [],  // the lock files that are named after the target

  // The other lock files, by the leftover that they're named after, which needn't be there.
  leftover_lock_names: Map<Text, List<Text>> = Map(),
  markers: List<Text> = [],

  // The first by name of the unclear leftovers that could be for the target.
  unclear_leftover: Text? = none,
}

// A leftover whose name fits several files equally well.
pub data Unclear { name: Text, targets: List<Text> }

pub data Grouping { groups: List<Group>, unclear: List<Unclear> }

// The group has the leftovers and the guards that the rules give its target.
pub spec fn is_grouped(group: Group, listing: [io.Entry], rules: Rules) -> Bool {
  opaque

  group.has_its_leftovers(rules, listing) and group.has_its_guards(rules, listing)
}

pub proof fn unpack_grouping(group: Group, listing: [io.Entry], rules: Rules) {
  require is_grouped(group, listing, rules)
  claim group.has_its_leftovers(rules, listing) and group.has_its_guards(rules, listing)

  unfold is_grouped(group, listing, rules)
}

// The group has only leftovers of its target. It has them all, unless it names one that's unclear.
pub spec fn Group.has_its_leftovers(self, rules: Rules, entries: [io.Entry]) -> Bool {
  (every leftover in @leftovers { is_leftover_of(rules, entries, leftover.name, @target) })
    and every entry in entries {
      if may_be_leftover_of(rules, entries, entry, @target) {
        @has_leftover(entry.name) or @unclear_leftover is not none
      }
    }
}

pub spec fn Group.has_leftover(self, name: Str) -> Bool {
  any leftover in @leftovers { leftover.name == name }
}

// The group knows of every marker and lock file that's named after its target or a leftover of it.
pub spec fn Group.has_its_guards(self, rules: Rules, entries: [io.Entry]) -> Bool {
  every entry in entries {
    every stem: Text {
      if leads_to(rules, stem, @target) { @heeds(rules, entry, stem) }
    }
  }
}

pub spec fn Group.heeds(self, rules: Rules, entry: io.Entry, stem: Text) -> Bool {
  (not is_marker_of(rules, entry, stem) or not @markers.is_empty())
    and (not is_lock_file_of(rules, entry, stem) or @has_lock_file(entry.name, stem))
}

pub spec fn Group.has_lock_file(self, name: Text, stem: Text) -> Bool {
  @lock_names.has(name)
    or (stem != @target and @leftover_lock_names.get(stem) is some(own) and own.has(name))
}

// The file that's `wanted` gets a group even if it has no leftovers.
pub fn group(rules: Rules, entries: [io.Entry], wanted: Str? = none) -> Grouping {
  claim every each in result.groups { is_grouped(each, entries, rules) }

  var groups = Map<Text, Group>()
  unclear = add_leftovers(rules, entries, edit groups)
  if wanted is some(target) and not groups.has(target) { groups[target] = Group { target } }
  add_unclear(unclear.sorted_by(each => each.name), edit groups)
  prove every target, each in groups {
    each.target == target and each.has_its_leftovers(rules, entries)
  }

  for done, entry in entries {
    invariant every target, each in groups {
      each.target == target
        and each.has_its_leftovers(rules, entries)
        and each.has_its_guards(rules, entries[..done])
    }

    add_guard(rules, entry, edit groups)
  }

  prove every _, each in groups { each.has_its_leftovers(rules, entries) }
  prove every _, each in groups { each.has_its_guards(rules, entries) }
  prove every _, each in groups { is_grouped(each, entries, rules) } by {
    pack_grouping(each, entries, rules)
  }

  Grouping { groups: groups.values().sorted_by(each => each.target), unclear }
}

pub fn group_of(rules: Rules, entries: [io.Entry], target: Str) -> Group {
  claim result.target == target and is_grouped(result, entries, rules)

  found = group(rules, entries, wanted: target)
  found.groups.first_where(each => each.target == target) else panic("it was asked for")
}

pub fn is_named_like_leftover(rules: Rules, name: Str) -> Bool {
  claim result == is_leftover_name(rules, name)

  not leftover_readings(rules, name).is_empty()
}

// Returns the first of these entries that's a marker for another of them.
pub fn marker_among(rules: Rules, entries: [io.Entry]) -> Text? {
  present = Set.of(entries.map(entry => entry.name))
  for entry in entries {
    for reading in readings(rules, entry.name, as_guard: true) {
      if acts_as_marker(entry, reading) and present.has(reading.target) { return entry.name }
    }
  }

  none
}

// Returns the leftovers that join no group.
fn add_leftovers(
  rules: Rules,
  entries: [io.Entry],
  edit groups: Map<Text, Group>,
) -> List<Unclear> {
  proved require groups.is_empty()
  claim has_only_leftovers(rules, entries, groups)
  claim every entry in entries { is_placed(rules, entries, entry, groups, result) }

  present = Set.of(entries.map(entry => entry.name))
  var unclear = List<Unclear>()
  for done, entry in entries {
    invariant has_only_leftovers(rules, entries, groups)
    invariant every earlier in entries[..done] {
      is_placed(rules, entries, earlier, groups, unclear)
    }

    if entry.stat.kind is not :file { continue }
    naming = leftover_readings(rules, entry.name).first()?.naming else continue
    targets = likeliest(rules, present, entry.name)
    prove every file: Text {
      targets.has(file) == is_likeliest(rules, entries, entry.name, file)
    }

    if targets is [target] {
      prove every other: Text {
        if is_likeliest(rules, entries, entry.name, other) { other == target }
      }

      proof has_one_file(rules, entries, entry, target)
      origin = "{naming.application} {naming.role.name}"
      groups.get_or_insert(target, Group { target }).leftovers
        .push(Leftover { name: entry.name, origin })
    } else {
      unclear.push(Unclear { name: entry.name, targets })
    }
  }

  unclear
}

// Tells each group of the first unclear leftover that could be for its target.
fn add_unclear(unclear: [Unclear], edit groups: Map<Text, Group>) {
  claim keeps_leftovers(old groups, groups)
  claim every target, each in groups {
    if any_may_be_for(unclear, target) { each.unclear_leftover is not none }
  }

  for done, leftover in unclear {
    invariant keeps_leftovers(old groups, groups)
    invariant every target, each in groups {
      if any_may_be_for(unclear[..done], target) { each.unclear_leftover is not none }
    }

    for told, target in leftover.targets {
      invariant keeps_leftovers(old groups, groups)
      invariant every file, each in groups {
        if any_may_be_for(unclear[..done], file) or leftover.targets[..told].has(file) {
          each.unclear_leftover is not none
        }
      }

      edit affected = groups.get(target) else continue
      if affected.unclear_leftover is none { affected.unclear_leftover = leftover.name }
    }
  }
}

// If the entry is a lock file or a marker, adds it to the group of every file that its name fits.
fn add_guard(rules: Rules, entry: io.Entry, edit groups: Map<Text, Group>) {
  proved require every target, each in groups { each.target == target }
  claim keeps_leftovers(old groups, groups) and keeps_guards(old groups, groups)
  claim every target, each in groups {
    every stem: Text {
      if leads_to(rules, stem, target) { each.heeds(rules, entry, stem) }
    }
  }

  found = readings(rules, entry.name, as_guard: true)
  for done, reading in found {
    invariant keeps_leftovers(old groups, groups) and keeps_guards(old groups, groups)
    invariant heeds_all(rules, groups, entry, found[..done])

    targets = final_targets(rules, reading.target)
    for told, target in targets {
      invariant keeps_leftovers(old groups, groups) and keeps_guards(old groups, groups)
      invariant heeds_all(rules, groups, entry, found[..done])
      invariant every file, each in groups {
        if targets[..told].has(file) { each.has_guard(entry, reading) }
      }

      edit guarded = groups.get(target) else continue
      if acts_as_marker(entry, reading) {
        guarded.markers.push_unique(entry.name)
      } else if guards_more_than_one_leftover(rules, found, reading.target, target) {
        // However else its name can be read, it's held for as long as the group takes.
        guarded.lock_names.push_unique(entry.name)
      } else {
        guarded.leftover_lock_names.get_or_insert(reading.target, []).push_unique(entry.name)
      }
    }
  }
}

// Emacs locks by making a link, and some programs by making a folder, so those are markers.
fn acts_as_marker(entry: io.Entry, reading: Reading) -> Bool {
  reading.naming.role is :marker or entry.stat.kind is not :file
}

// Whether a lock file that's named after `stem` is also the file's own, or another leftover's.
fn guards_more_than_one_leftover(rules: Rules, found: [Reading], stem: Str, file: Text) -> Bool {
  stem == file
    or found.any(each => each.target != stem and final_targets(rules, each.target).has(file))
}

table is_guard(role: Role) -> Bool {
  :lock or :marker                  => true
  :temporary or :partial or :backup => false
}

// One way to read a file's name.
type Reading { naming: read Naming, target: Text }

fn readings(rules: Rules, name: Str, as_guard: Bool) -> List<Reading> {
  from rules

  claim every reading in result {
    is_guard(reading.naming.role) == as_guard
      and is_named_after(rules, name, reading.naming.role, reading.target)
  }

  claim every role: Role {
    every stem: Text {
      if is_guard(role) == as_guard and is_named_after(rules, name, role, stem) {
        has_reading(result, role, stem)
      }
    }
  }

  var found = List<Reading>()
  for done, naming in rules.namings {
    if is_guard(naming.role) != as_guard { continue }
    targets = naming.pattern.names_in(name)
    for added, target in targets {
      invariant has_all_readings(found, rules.namings[..done], name, as_guard)
      invariant every stem in targets[..added] {
        stem == "." or stem == ".." or has_reading(found, naming.role, stem)
      }

      if target is not "." | ".." { found.push(Reading { naming, target }) }
    }
  }

  found
}

// A lock file or a marker is never a leftover, even if a looser pattern matches it too.
fn leftover_readings(rules: Rules, name: Str) -> List<Reading> {
  from rules

  claim every reading in result { is_copy_of(rules, name, reading.target) }
  claim every stem: Text {
    if is_copy_of(rules, name, stem) {
      any reading in result { reading.target == stem }
    }
  }

  claim result.is_empty() != is_leftover_name(rules, name)

  if not readings(rules, name, as_guard: true).is_empty() { return [] }
  readings(rules, name, as_guard: false)
}

// Follows leftovers of leftovers to their end, so that a.txt~.tmp belongs to a.txt.
fn final_targets(rules: Rules, name: Str) -> List<Text> {
  claim every file: Text { result.has(file) == leads_to(rules, name, file) }

  var targets = List<Text>(), seen = Set<Text>(), pending: List<Text> = [name]
  while pending.pop() is some(current) {
    invariant is_searching(rules, name, targets, seen, pending, none)

    found = leftover_readings(rules, current)
    if found.is_empty() {
      targets.push(current)
      continue
    }

    for done, reading in found {
      invariant is_searching(rules, name, targets, seen, pending, current)
      invariant every earlier in found[..done] { seen.has(earlier.target) }

      if not seen.has(reading.target) {
        seen.add(reading.target)
        pending.push(reading.target)
      }
    }
  }

  prove every file: Text {
    if leads_to(rules, name, file) { targets.has(file) }
  } by {
    search_is_complete(rules, name, targets, seen, name, file)
  }

  targets.sorted()
}

// Prefers the files that the rules can check, and among them, those that exist.
fn likeliest(rules: Rules, present: Set<Text>, name: Str) -> List<Text> {
  claim every file: Text {
    result.has(file)
      == (is_preferred(rules, name, file)
        and (present.has(file) or every other: Text {
          if is_preferred(rules, name, other) { not present.has(other) }
        }))
  }

  prefer(preferred(rules, name), target => present.has(target))
}

fn preferred(rules: Rules, name: Str) -> List<Text> {
  claim every file: Text { result.has(file) == is_preferred(rules, name, file) }

  prefer(final_targets(rules, name), target => rules.checks_for(target) is not none)
}

fn prefer(targets: [Text], is_likely: fn(Text) -> Bool) -> List<Text> {
  likely = targets.filter(target => is_likely(target))
  if likely.is_empty() { copy targets } else { likely }
}
