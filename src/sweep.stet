// Goes through a tree of folders, and settles each group of leftovers. Trouble with one group or
// folder leaves it as it is, and doesn't stop the others.
import io
import ./decisions { Original }
import ./grouping { Entry, Group }
import ./locks { InUse }
import ./report { Line, Report }
import ./rule_file { Rules }
import ./survey

pub fn sweep(top: io.Folder, rules: Rules) -> Report {
  var progress = Report.new(), pending: List<Text> = [""]
  while pending.pop() is some(path) {
    {
      subfolder = if path.is_empty() { none } else { top.subfolder(path) }
      folder = subfolder else top
      entries = folder.list()
      for entry in reverse entries {
        if entry.stat.kind is :folder and not rules.skips(entry.name) {
          pending.push(join(path, entry.name))
        }
      }

      sweep_folder(folder, path, entries, rules, edit progress)
    } catch e {
      progress.print_failure(e.unquoted())
    }
  }

  progress
}

fn join(path: Str, name: Str) -> Text {
  if path.is_empty() { name } else { "{path}/{name}" }
}

fn sweep_folder(
  folder: io.Folder,
  path: Str,
  entries: [io.Entry],
  rules: Rules,
  edit progress: Report,
) {
  found = grouping.group(rules, entries.map(entry => Entry {
    name: entry.name,
    is_regular_file: entry.stat.kind is :file,
  }))

  for leftover in found.ambiguous {
    reason = "its name could be for {leftover.targets.join(" or ")}"
    progress.print_group(join(path, leftover.name), [report.left_alone(leftover.name, reason)])
  }

  if found.groups.is_empty() { return }

  // Two runs would take each other's locks for a writer's. Each folder has its own lock, since
  // they may have started from different levels of the tree.
  _lock = folder.lock(0s) catch io.Error { reason: :busy, .. } {
    return progress.print_failure("{folder.name}: skipped, because another program has locked it")
  }

  for group in found.groups {
    sweep_group(folder, join(path, group.target), group, rules, edit progress)
  }
}

// What has been settled of a group so far, with a line for each leftover's name.
data Outcome { original: Original? = none, lines: Map<Text, Line> = Map() }

// A reason to leave a group alone that only a person can mend.
table Obstacle | wording: Str {
  no_checks    | "the rules don't say how to recognize a complete file of this name"
  not_regular  | "the original isn't a regular file"
}

fn sweep_group(folder: io.Folder, path: Str, group: Group, rules: Rules, edit progress: Report) {
  var outcome = Outcome {}
  settle(folder, group, rules, edit outcome) catch trouble {
    reason: Text = match trouble {
      Obstacle(obstacle) => obstacle.wording
      InUse(busy) => "{busy.name} {busy.sign.wording}"
      io.Error(failure) => {
        progress.print_failure(failure.unquoted())
        failure.unquoted()
      }
    }

    for leftover in group.leftovers {
      if not outcome.lines.has(leftover.name) {
        outcome.add(report.left_alone(leftover.name, reason))
      }
    }
  }

  progress.print_group(report.heading(path, outcome.original), outcome.lines.values())
}

fn Outcome.add(edit self, line: Line) { @lines[line.name] = line }

fn settle(folder: io.Folder, group: Group, rules: Rules, edit outcome: Outcome) {
  if group.markers.first() is some(name) { fail InUse { name, sign: :marker } }
  checks = rules.checks_for(group.target) else fail Obstacle.no_checks
  if folder.stat(group.target) is some(stat) and stat.kind is not :file {
    fail Obstacle.not_regular
  }

  // These keep the application from starting a save until the group is settled.
  _lock_files = group.lock_files.filter_map(name => locks.hold_if_present(folder, name))

  found = survey.examine(folder, group, checks)
  outcome.original = found.original
  fates =
    decisions.fates(found.leftovers.map(each => each.finding), found.original, has_waiting: false)
  for at, leftover in found.leftovers { outcome.add(report.explain(leftover, fates[at])) }
}
