// Groups the leftovers in one folder by the file that they were meant to become, from their names
// alone. No file is both a leftover and a group's target, so groups can be settled one at a time.
import ./rule_file { Naming, Role, Rules }

// `origin` says who left it, as in "editor backup".
pub data Leftover { name: Text, origin: Text }

pub data Group {
  target: Text,
  leftovers: List<Leftover> = [],
  lock_files: List<Text> = [],  // named after the target

  // The other lock files, by the leftover that they're named after, which needn't be there.
  leftover_lock_files: Map<Text, List<Text>> = Map(),
  markers: List<Text> = [],

  // The first by name of the ambiguous leftovers that could be for the target.
  possible_leftover: Text? = none,
}

// A leftover whose name fits several files equally well.
pub data Ambiguous { name: Text, targets: List<Text> }

pub data Grouping { groups: List<Group>, ambiguous: List<Ambiguous> }

pub data Entry { name: Text, is_regular_file: Bool }

pub fn group(rules: Rules, entries: [Entry]) -> Grouping {
  present = Set.of(entries.map(entry => entry.name))
  var groups = Map<Text, Group>(), ambiguous = List<Ambiguous>()
  for entry in entries {
    if not entry.is_regular_file { continue }
    naming = leftover_readings(rules, entry.name).first()?.naming else continue
    targets = likeliest(rules, present, final_targets(rules, entry.name))
    if targets is [target] {
      origin = "{naming.application} {naming.role.name}"
      groups.get_or_insert(target, Group { target }).leftovers
        .push(Leftover { name: entry.name, origin })
    } else {
      ambiguous.push(Ambiguous { name: entry.name, targets })
    }
  }

  for leftover in ambiguous.sorted_by(each => each.name) {
    for target in leftover.targets {
      edit doubted = groups.get(target) else continue
      if doubted.possible_leftover is none { doubted.possible_leftover = leftover.name }
    }
  }

  for entry in entries { add_guard(rules, entry, edit groups) }

  Grouping { groups: groups.values().sorted_by(each => each.target), ambiguous }
}

// If the entry is a lock file or a marker, adds it to the group of every file that its name fits.
fn add_guard(rules: Rules, entry: Entry, edit groups: Map<Text, Group>) {
  found = readings(rules, entry.name, role => is_guard(role))
  for reading in found {
    for target in final_targets(rules, reading.target) {
      edit guarded = groups.get(target) else continue

      // Emacs locks by making a link, and some programs by making a folder, so those are markers.
      if reading.naming.role is :marker or not entry.is_regular_file {
        guarded.markers.push_unique(entry.name)
      } else if found.any(each => each.target == target) {
        // However else its name can be read, it's only listed here, as it can't be locked twice.
        guarded.lock_files.push_unique(entry.name)
      } else {
        guarded.leftover_lock_files.get_or_insert(reading.target, []).push_unique(entry.name)
      }
    }
  }
}

table is_guard(role: Role) -> Bool {
  :lock or :marker                  => true
  :temporary or :partial or :backup => false
}

// One way to read a file's name.
type Reading { naming: read Naming, target: Text }

fn readings(rules: Rules, name: Str, is_wanted: fn(Role) -> Bool) -> List<Reading> {
  from rules

  var found = List<Reading>()
  for naming in rules.namings {
    if not is_wanted(naming.role) { continue }
    for target in naming.pattern.names_in(name) {
      if target is not "." | ".." { found.push(Reading { naming, target }) }
    }
  }

  found
}

// A lock file or a marker is never a leftover, even if a looser pattern matches it too.
fn leftover_readings(rules: Rules, name: Str) -> List<Reading> {
  from rules

  if not readings(rules, name, role => is_guard(role)).is_empty() { return [] }
  readings(rules, name, role => not is_guard(role))
}

// Follows leftovers of leftovers to their end, so that a.txt~.tmp belongs to a.txt.
fn final_targets(rules: Rules, name: Str) -> List<Text> {
  var targets = List<Text>(), seen = Set<Text>(), pending: List<Text> = [name]
  while pending.pop() is some(current) {
    found = leftover_readings(rules, current)
    if found.is_empty() { targets.push(current) }
    for reading in found {
      if not seen.has(reading.target) {
        seen.add(reading.target)
        pending.push(reading.target)
      }
    }
  }

  targets.sorted()
}

// Prefers the files that the rules can check, and among them, those that exist.
fn likeliest(rules: Rules, present: Set<Text>, targets: [Text]) -> List<Text> {
  checkable = prefer(targets, target => rules.checks_for(target) is not none)
  prefer(checkable, target => present.has(target))
}

fn prefer(targets: [Text], is_likely: fn(Text) -> Bool) -> List<Text> {
  likely = targets.filter(target => is_likely(target))
  if likely.is_empty() { copy targets } else { likely }
}
