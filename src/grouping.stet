// Groups the leftovers in one folder by the file that they were meant to become, from their names
// alone. No file is both a leftover and a group's target, so groups can be settled one at a time.
import io
import ./names { is_copy_of, is_leftover_name, is_named_after, is_preferred, leads_to }
import ./rule_file { Naming, Role, Rules }

// `origin` says who left it, as in "editor backup".
pub data Leftover { name: Text, origin: Text }

pub data Group {
  target: Text,
  leftovers: List<Leftover> = [],
  lock_files: List<Text> = [],  // named after the target

  // The other lock files, by the leftover that they're named after, which needn't be there.
  leftover_lock_files: Map<Text, List<Text>> = Map(),
  markers: List<Text> = [],

  // The first by name of the ambiguous leftovers that could be for the target.
  possible_leftover: Text? = none,
}

// A leftover whose name fits several files equally well.
pub data Ambiguous { name: Text, targets: List<Text> }

pub data Grouping { groups: List<Group>, ambiguous: List<Ambiguous> }

pub fn group(rules: Rules, entries: [io.Entry]) -> Grouping {
  present = Set.of(entries.map(entry => entry.name))
  var groups = Map<Text, Group>(), ambiguous = List<Ambiguous>()
  for entry in entries {
    if entry.stat.kind is not :file { continue }
    naming = leftover_readings(rules, entry.name).first()?.naming else continue
    targets = likeliest(rules, present, entry.name)
    if targets is [target] {
      origin = "{naming.application} {naming.role.name}"
      groups.get_or_insert(target, Group { target }).leftovers
        .push(Leftover { name: entry.name, origin })
    } else {
      ambiguous.push(Ambiguous { name: entry.name, targets })
    }
  }

  for leftover in ambiguous.sorted_by(each => each.name) {
    for target in leftover.targets {
      edit doubted = groups.get(target) else continue
      if doubted.possible_leftover is none { doubted.possible_leftover = leftover.name }
    }
  }

  for entry in entries { add_guard(rules, entry, edit groups) }

  Grouping { groups: groups.values().sorted_by(each => each.target), ambiguous }
}

// If the entry is a lock file or a marker, adds it to the group of every file that its name fits.
fn add_guard(rules: Rules, entry: io.Entry, edit groups: Map<Text, Group>) {
  found = readings(rules, entry.name, as_guard: true)
  for reading in found {
    for target in final_targets(rules, reading.target) {
      edit guarded = groups.get(target) else continue

      // Emacs locks by making a link, and some programs by making a folder, so those are markers.
      if reading.naming.role is :marker or entry.stat.kind is not :file {
        guarded.markers.push_unique(entry.name)
      } else if found.any(each => each.target == target) {
        // However else its name can be read, it's only listed here, as it can't be locked twice.
        guarded.lock_files.push_unique(entry.name)
      } else {
        guarded.leftover_lock_files.get_or_insert(reading.target, []).push_unique(entry.name)
      }
    }
  }
}

table is_guard(role: Role) -> Bool {
  :lock or :marker                  => true
  :temporary or :partial or :backup => false
}

// One way to read a file's name.
type Reading { naming: read Naming, target: Text }

fn readings(rules: Rules, name: Str, as_guard: Bool) -> List<Reading> {
  from rules

  claim every reading in result {
    is_guard(reading.naming.role) == as_guard
      and is_named_after(rules, name, reading.naming.role, reading.target)
  }

  claim every role: Role {
    every stem: Text {
      if is_guard(role) == as_guard and is_named_after(rules, name, role, stem) {
        has_reading(result, role, stem)
      }
    }
  }

  var found = List<Reading>()
  for done, naming in rules.namings {
    invariant has_all_readings(found, rules.namings[..done], name, as_guard)

    if is_guard(naming.role) != as_guard { continue }
    targets = naming.pattern.names_in(name)
    for added, target in targets {
      invariant has_all_readings(found, rules.namings[..done], name, as_guard)
      invariant every stem in targets[..added] {
        stem == "." or stem == ".." or has_reading(found, naming.role, stem)
      }

      if target is not "." | ".." { found.push(Reading { naming, target }) }
    }
  }

  found
}

spec fn has_reading(found: [Reading], role: Role, stem: Str) -> Bool {
  any reading in found { reading.naming.role == role and reading.target == stem }
}

spec fn has_all_readings(found: [Reading], namings: [Naming], name: Str, as_guard: Bool) -> Bool {
  every naming in namings {
    every stem: Text {
      if is_guard(naming.role) == as_guard and naming.pattern.fits(name, stem) {
        stem == "." or stem == ".." or has_reading(found, naming.role, stem)
      }
    }
  }
}

// A lock file or a marker is never a leftover, even if a looser pattern matches it too.
fn leftover_readings(rules: Rules, name: Str) -> List<Reading> {
  from rules

  claim every reading in result { is_copy_of(rules, name, reading.target) }
  claim every stem: Text {
    if is_copy_of(rules, name, stem) {
      any reading in result { reading.target == stem }
    }
  }

  claim result.is_empty() != is_leftover_name(rules, name)

  if not readings(rules, name, as_guard: true).is_empty() { return [] }
  readings(rules, name, as_guard: false)
}

// Follows leftovers of leftovers to their end, so that a.txt~.tmp belongs to a.txt.
fn final_targets(rules: Rules, name: Str) -> List<Text> {
  claim every file: Text { result.has(file) == leads_to(rules, name, file) }

  var targets = List<Text>(), seen = Set<Text>(), pending: List<Text> = [name]
  while pending.pop() is some(current) {
    invariant is_searching(rules, name, targets, seen, pending, none)

    found = leftover_readings(rules, current)
    if found.is_empty() {
      targets.push(current)
      continue
    }

    for done, reading in found {
      invariant is_searching(rules, name, targets, seen, pending, current)
      invariant every earlier in found[..done] { seen.has(earlier.target) }

      if not seen.has(reading.target) {
        seen.add(reading.target)
        pending.push(reading.target)
      }
    }
  }

  prove every file: Text {
    if leads_to(rules, name, file) { targets.has(file) }
  } by {
    search_is_complete(rules, name, targets, seen, name, file)
  }

  targets.sorted()
}

// Each name that the search has met is still to be followed, or else it has been.
spec fn is_searching(
  rules: Rules,
  name: Str,
  targets: [Text],
  seen: Set<Text>,
  pending: [Text],
  current: Text?,
) -> Bool {
  (every file in targets { leads_to(rules, name, file) })
    and (every stem in pending { is_on_the_way(rules, name, stem) })
    and every stem: Text {
      if (stem == name or seen.has(stem)) and not pending.has(stem) and current != stem {
        is_followed(rules, stem, targets, seen)
      }
    }
}

spec fn is_on_the_way(rules: Rules, name: Str, stem: Str) -> Bool {
  every file: Text {
    if leads_to(rules, stem, file) { leads_to(rules, name, file) }
  }
}

spec fn is_followed(rules: Rules, name: Text, targets: [Text], seen: Set<Text>) -> Bool {
  (is_leftover_name(rules, name) or targets.has(name)) and every stem: Text {
    if is_copy_of(rules, name, stem) { seen.has(stem) }
  }
}

proof fn search_is_complete(
  rules: Rules,
  name: Str,
  targets: [Text],
  seen: Set<Text>,
  stem: Text,
  file: Text,
) {
  require is_searching(rules, name, targets, seen, [], none), stem == name or seen.has(stem)
  decreases stem.size
  claim if leads_to(rules, stem, file) { targets.has(file) }

  prove every next: Text {
    if is_copy_of(rules, stem, next) and leads_to(rules, next, file) { targets.has(file) }
  } by {
    search_is_complete(rules, name, targets, seen, next, file)
  }
}

// Prefers the files that the rules can check, and among them, those that exist.
fn likeliest(rules: Rules, present: Set<Text>, name: Str) -> List<Text> {
  claim every file: Text {
    result.has(file)
      == (is_preferred(rules, name, file)
        and (present.has(file) or every other: Text {
          if is_preferred(rules, name, other) { not present.has(other) }
        }))
  }

  prefer(preferred(rules, name), target => present.has(target))
}

fn preferred(rules: Rules, name: Str) -> List<Text> {
  claim every file: Text { result.has(file) == is_preferred(rules, name, file) }

  prefer(final_targets(rules, name), target => rules.checks_for(target) is not none)
}

fn prefer(targets: [Text], is_likely: fn(Text) -> Bool) -> List<Text> {
  likely = targets.filter(target => is_likely(target))
  if likely.is_empty() { copy targets } else { likely }
}
