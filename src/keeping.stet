// --keep: makes the waiting entry that the user names the file.
import io
import printf
import ./actions { Choice, Job }
import ./comparing { compare }
import ./completeness { first_failed }
import ./decisions { Original }
import ./grouping
import ./locks { InUse, Ours, Seen }
import ./obstacles { Obstacle, PossibleLeftover }
import ./report { Line, Report }
import ./rule_file { Rules }
import ./shelf
import ./survey
import ./sweep { Mode }
import ./trail { Trail }

pub data NotWaiting {}
data Incomplete { failed_check: Text }

// The entry that's named, and all that's waiting for its file. `listing` is that of the file's
// folder.
data Request { listing: List<io.Entry>, target: Text, entries: List<io.Entry>, name: Text }

fn Request.path_of(self, name: Str) -> Text { shelf.path_for(@target, name) }

pub fn keep(top: io.Folder, rules: Rules, spelled: Str, mode: Mode) -> Report {
  parts = spelled.split('/').list()
  [.., shelf_name, target, name] = parts else fail NotWaiting {}
  if shelf_name != shelf.folder_name { fail NotWaiting {} }

  var progress = Report.new(), trail = Trail.new(top)
  {
    for part in parts[..parts.size - 3] {
      entered = trail.folder().list().filter(entry => sweep.enters(rules, entry))
      trail.turn(trail.depth(), pick(entered.map(entry => entry.name), part))
      trail.open()
    }

    // A wrong PATH is refused even in a folder that's locked, but another run may then have been at
    // work until we had the lock.
    folder = trail.folder()
    _ = find(folder, target, name)
    _lock = obstacles.lock_folder(folder, edit progress) else return progress
    keep_entry(folder, trail.path(), find(folder, target, name), rules, mode, edit progress)
  } catch io.Error(failure) {
    progress.print_failure(failure.unquoted())
  }

  progress
}

fn find(folder: io.Folder, spelled_target: Str, spelled_name: Str) -> Request {
  listing = folder.list()
  target = pick(shelf.targets(folder, listing), spelled_target)
  entries = shelf.entries(folder, target)
  name = pick(entries.map(entry => entry.name), spelled_name)
  if not entries.any(entry => entry.name == name and entry.stat.kind is :file) {
    fail NotWaiting {}
  }

  Request { listing, target, entries, name }
}

// Returns the name that's spelled so, or else the only one that's printed so.
fn pick(names: [Text], spelled: Str) -> Text {
  if names.has(spelled) { return spelled }
  [only] = names.filter(name => printf.replace_control_chars(name) == spelled)
    else fail NotWaiting {}

  only
}

// What's planned for the original and each entry, and for which of them that's done. Both go by the
// path from the file's folder, since an entry may have the original's name.
data Outcome {
  original: Original? = none,
  planned: Map<Text, Line> = Map(),
  done: Set<Text> = Set(),
}

fn keep_entry(
  folder: io.Folder,
  path: Str,
  request: Request,
  rules: Rules,
  mode: Mode,
  edit progress: Report,
) {
  var outcome = Outcome {}, reason = "still waiting"
  choose(folder, request, rules, mode, edit outcome) catch trouble {
    reason = match trouble {
      PossibleLeftover(unclear) => unclear.wording()
      Obstacle(obstacle) => obstacle.wording
      InUse(busy) => "{shelf.short_name(request.target, busy.name)} {busy.sign.wording}"
      Incomplete(entry) => "{request.name} fails `{entry.failed_check}`"
      io.Error(failure) => {
        progress.print_failure(failure.unquoted())
        failure.unquoted()
      }
    }

    outcome.planned.retain((name, _) => outcome.done.has(name))
    if outcome.done.is_empty() { outcome.original = none }
  }

  var lines = List<Line>()
  if outcome.planned.get(request.target) is some(line) { lines.push(line) }
  for entry in request.entries {
    left = report.left_alone(entry.name, reason)
    lines.push(outcome.planned.get(request.path_of(entry.name)) else left)
  }

  progress.print_group(report.heading(report.join(path, request.target), outcome.original), lines)
}

fn choose(folder: io.Folder, request: Request, rules: Rules, mode: Mode, edit outcome: Outcome) {
  // Whatever makes a run leave the group stops this too.
  group = grouping.group_of(rules, request.listing, request.target)
  checks = obstacles.admit(folder, group, rules)

  // Such a name's guards are in another file's group. Only a change of rules can lead here.
  if grouping.is_named_like_leftover(rules, group.target) { fail Obstacle.is_leftover }

  lock_files = locks.hold_lock_files(folder, group.lock_files, Ours {})
  found = survey.examine(folder, group, checks, Ours { lock_files })

  listed = Set.of(request.listing.map(entry => entry.name))
  job = Job { folder, rules, listed, target: request.target, checks, lock_files }
  choice = plan(job, request)
  outcome.original = found.original
  outcome.planned = explain(request, choice)
  if mode is :apply {
    actions.put_back(job, choice, edit outcome.done)
    actions.clear_shelf(folder, job.target)
  }
}

// Like a survey, this only proposes, and lets each lock go at once.
fn plan(job: Job, request: Request) -> Choice {
  // Someone may have opened an entry where it waits, to see which one to choose.
  if grouping.marker_among(job.rules, request.entries) is some(name) {
    fail InUse { name, sign: :marker }
  }

  ours = Ours { lock_files: job.lock_files }
  var entries = List<Seen>()
  for entry in request.entries {
    if entry.stat.kind is not :file { continue }
    entries.push(locks.hold(job.folder, request.path_of(entry.name), ours).seen)
  }

  path = request.path_of(request.name)
  chosen =
    entries.first_where(entry => entry.name == path) else panic("`find` saw that it's a file")
  file = job.folder.open(path)
  if first_failed(file, job.checks) is some(check) {
    fail Incomplete { failed_check: check.wording }
  }

  var choice = Choice { chosen, original: none, copies: [] }
  if locks.hold_if_present(job.folder, job.target, ours) is some(original) {
    choice.original = if compare(original.file, file) is :covered {
      :delete(original.seen)
    } else {
      :set_aside(original.seen, "{report.size_of(original.seen.stat)}, replaced by {request.name}")
    }
  }

  for entry in entries {
    if entry.name != path and compare(job.folder.open(entry.name), file) is :covered {
      choice.copies.push(entry)
    }
  }

  choice
}

// Returns a line for each file that changes, by its path.
fn explain(request: Request, choice: Choice) -> Map<Text, Line> {
  var lines = Map<Text, Line>(), deleted = copy choice.copies
  match choice.original {
    none => {}
    some(:delete(original)) => deleted.push(original)
    some(:set_aside(original, reason)) => {
      lines[original.name] = Line { verdict: :set_aside, name: original.name, reason }
    }
  }

  for seen in deleted {
    name = shelf.short_name(request.target, seen.name)
    reason = "{report.size_of(seen.stat)}, equals or begins {request.name}"
    lines[seen.name] = Line { verdict: :delete, name, reason }
  }

  reason = "{report.size_of(choice.chosen.stat)}, chosen by you"
  lines[choice.chosen.name] = Line { verdict: :restore, name: request.name, reason }
  lines
}
