// Tells the user what earlier runs have set aside. It takes no locks, and changes nothing.
import io
import ./comparing { compare }
import ./completeness { Check, first_failed }
import ./decisions { Original }
import ./report { Report }
import ./rule_file { Rules }
import ./shelf
import ./survey

pub fn count(folder: io.Folder, listing: [io.Entry], edit progress: Report) {
  claim never uses files except [files.read]

  for (_, entries) in find(folder, listing, edit progress) { progress.add_waiting(entries.size) }
}

// `path` leads from FOLDER to this folder.
pub fn list(
  folder: io.Folder,
  path: Str,
  listing: [io.Entry],
  rules: Rules,
  edit progress: Report,
) {
  claim never uses files except [files.read]

  for (target, entries) in find(folder, listing, edit progress) {
    if entries.is_empty() { continue }
    checks = rules.checks_for(target)
    (state, original) = open_original(folder, target, checks) catch e {
      progress.print_failure(e.unquoted())
      (none, none)
    }

    report.print_line(report.heading(report.join(path, target), state))
    for entry in entries {
      name = shelf.path_for(target, entry.name)
      description = describe(folder, name, entry.stat, checks, original) catch e {
        progress.print_failure(e.unquoted())
        e.unquoted()
      }

      report.print_line("  {report.join(path, name)}: {description}")
    }

    progress.add_waiting(entries.size)
  }
}

// Returns its state if it can be judged, and the file if it's a regular one.
fn open_original(folder: io.Folder, target: Str, checks: [Check]?) -> (Original?, io.File?) {
  stat = folder.stat(target) else return (if checks is none { none } else { :missing }, none)
  if stat.kind is not :file { return (none, none) }
  file = folder.open(target)
  (checks.map(each => survey.judge_original(file, each)), file)
}

fn describe(
  folder: io.Folder,
  name: Str,
  stat: io.Stat,
  checks: [Check]?,
  original: io.File?,
) -> Text {
  if stat.kind is not :file { return "not a regular file" }
  file = folder.open(name)
  what = "{report.size_of(stat)}, {state_of(file, checks)}"
  if original is some(other) { "{what}, {relate(file, other).wording}" } else { what }
}

fn state_of(file: io.File, checks: [Check]?) -> Text {
  failed = first_failed(file, checks else return "unchecked") else return "complete"
  "fails `{failed.wording}`"
}

table Relation | wording: Str {
  covered      | "equals or begins the original"
  longer       | "goes on from the original"
  different    | "differs from the original"
}

fn relate(entry: io.File, original: io.File) -> Relation {
  claim never uses files except [files.read]
  claim every contents: List<u8> {
    every in_place: List<u8> {
      if succeeds and io.holds(entry.name, contents) and io.holds(original.name, in_place) {
        (result is :covered) == in_place.starts_with(contents)
          and (result is :different)
            == (not in_place.starts_with(contents) and not contents.starts_with(in_place))
      }
    }
  }

  if compare(entry, original) is :covered { return :covered }
  if compare(original, entry) is :covered { :longer } else { :different }
}

// Returns each file of this folder that has a set-aside folder, with what's waiting in that.
fn find(
  folder: io.Folder,
  listing: [io.Entry],
  edit progress: Report,
) -> List<(Text, List<io.Entry>)> {
  targets = shelf.targets(folder, listing) catch e {
    progress.print_failure(e.unquoted())
    return []
  }

  var found = List<(Text, List<io.Entry>)>()
  for target in targets {
    found.push((target, shelf.entries(folder, target))) catch e {
      progress.print_failure(e.unquoted())
    }
  }

  found
}
