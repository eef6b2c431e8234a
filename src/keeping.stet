// --keep: makes the waiting entry that the user names the file.
import io
import printf
import ./actions { Choice }
import ./comparing { compare }
import ./completeness { first_failed, is_complete_file }
import ./folders { Listing }
import ./grouping
import ./jobs { Job }
import ./locks { InUse, Ours, Seen, was_free }
import ./names { is_lock_file_of }
import ./obstacles { Obstacle }
import ./outcomes { Outcome }
import ./promises { is_listing_with, is_set_up, is_unopposed }
import ./report { Line, Report }
import ./rule_file { Rules }
import ./runs { Run }
import ./shelf
import ./trail { Trail }

pub data NotWaiting {}

// The entry that's named, and all that's waiting for its file. `listing` is that of the file's
// folder, and has the file in it even if that's missing.
data Request { listing: List<io.Entry>, target: Text, entries: List<io.Entry>, name: Text }

fn Request.path_of(self, name: Str) -> Text { shelf.path_for(@target, name) }

pub fn keep(top: io.Folder, spelled: Str, run: Run) -> Report {
  claim before choose(folder, request, used, _) {
    is_listing_with(folder, request.listing, request.target) and identical(used, run)
  }

  parts = spelled.split('/').list()
  [.., shelf_name, target, name] = parts else fail NotWaiting {}
  if shelf_name != shelf.folder_name { fail NotWaiting {} }

  var progress = Report.new(), trail = Trail.new(top)
  {
    for part in parts[..parts.size - 3] {
      entered = trail.folder().list().filter(entry => folders.enters(run.rules, entry))
      trail.turn(trail.depth(), pick(entered.map(entry => entry.name), part))
      trail.open()
    }

    // A wrong PATH is refused even in a folder that's locked, but another run may then have been at
    // work until we had the lock.
    folder = trail.folder()
    _ = find(folder, target, name)
    _lock = folders.lock(folder, edit progress) else return progress
    keep_entry(folder, trail.path(), find(folder, target, name), run, edit progress)
  } catch io.Error(failure) {
    progress.print_failure(failure.unquoted())
  }

  progress
}

fn find(folder: io.Folder, spelled_target: Str, spelled_name: Str) -> Request {
  var listing = folder.list()
  target = pick(shelf.targets(folder, listing), spelled_target)
  entries = shelf.entries(folder, target)
  name = pick(entries.map(entry => entry.name), spelled_name)
  chosen = entries.first_where(entry => entry.name == name and entry.stat.kind is :file)
    else fail NotWaiting {}

  // A name's reading can depend on whether the file is there, which a first try may have changed.
  if not listing.any(entry => entry.name == target) {
    listing.push(io.Entry { name: target, stat: chosen.stat })
  }

  Request { listing, target, entries, name }
}

// Returns the name that's spelled so, or else the only one that's printed so.
fn pick(names: [Text], spelled: Str) -> Text {
  if names.has(spelled) { return spelled }
  [only] = names.filter(name => printf.replace_control_chars(name) == spelled)
    else fail NotWaiting {}

  only
}

fn keep_entry(folder: io.Folder, path: Str, request: Request, run: Run, edit progress: Report) {
  target = request.target
  outcome = outcomes.attempt(
    target,
    edit progress,
    (edit so_far) => choose(folder, request, run, edit so_far),
  )

  changed = Map.of(outcome.lines, line => (line.name, line))
  reason = outcome.stopped_by else "still waiting"
  var lines = List<Line>()
  if changed.get(target) is some(line) { lines.push(line) }
  for entry in request.entries {
    lines.push(
      if changed.get(request.path_of(entry.name)) is some(line) {
        Line { ..line, name: entry.name }
      } else {
        report.left_alone(entry.name, reason)
      }
    )
  }

  // The heading is bare if the choice was stopped before it changed anything.
  original = if changed.is_empty() { none } else { outcome.original }
  progress.print_group(report.heading(report.join(path, target), original), lines)
}

fn choose(folder: io.Folder, request: Request, run: Run, edit outcome: Outcome) {
  claim before actions.put_back(job, _, _) {
    run.mode is :apply and job.target == request.target and is_set_up(folder, run.rules, job)
  }

  // Only the file's original and entries are touched, and not at all for an incomplete choice.
  claim before actions.put_back(job, choice, _) {
    request.allows(choice) and is_complete_file(job.folder, choice.chosen.name, job.checks)
  }

  // The file isn't in use, and nor is any entry. Its lock files are held throughout.
  claim before actions.put_back(_, _, _) {
    is_unopposed(folder, request.listing, run.rules, request.target) and request.was_free(folder)
  }

  claim before actions.put_back(job, _, _) {
    every entry in request.listing {
      if is_lock_file_of(run.rules, entry, request.target) { job.holds(entry.name) }
    }
  }

  claim before actions.clear_shelf(within, target) {
    actions.put_back returned _ and within.handle == folder.handle and target == request.target
  }

  // Whatever makes a run leave the group stops this too, apart from its owners.
  group = grouping.group_of(run.rules, request.listing, request.target)
  listing = Listing(folder, request.listing)
  (job, found) = jobs.begin(listing, group, run)
  choice = plan(job, request)
  outcome.original = found.original
  outcome.lines = explain(request, choice)
  if run.mode is :apply {
    actions.put_back(job, choice, edit outcome.done)
    actions.clear_shelf(folder, job.target)
  }
}

spec fn Request.allows(self, choice: Choice) -> Bool {
  choice.chosen.name == "leftovers-set-aside/{@target}/{@name}"
    and (every seen in choice.copies { @has_file(seen.name) })
    and match choice.original {
      none => true
      some(:delete(original) | :set_aside(original, _)) => original.name == @target
    }
}

spec fn Request.has_file(self, path: Str) -> Bool {
  any entry in @entries {
    entry.stat.kind is :file and path == "leftovers-set-aside/{@target}/{entry.name}"
  }
}

spec fn Request.was_free(self, folder: io.Folder) -> Bool {
  every entry in @entries {
    if entry.stat.kind is :file {
      was_free(folder, "leftovers-set-aside/{@target}/{entry.name}")
    }
  }
}

// Like a survey, this only proposes, and lets each lock go at once.
fn plan(job: Job, request: Request) -> Choice {
  proved require job.target == request.target
  claim if succeeds { request.allows(result) and request.was_free(job.folder) }
  claim if succeeds { is_complete_file(job.folder, result.chosen.name, job.checks) }

  // Someone may have opened an entry where it waits, to see which one to choose.
  refuse_markers(job.rules, request.entries)

  ours = Ours { lock_files: job.lock_files }
  entries = examine_entries(job.folder, request, ours)
  path = request.path_of(request.name)
  chosen =
    entries.first_where(entry => entry.name == path) else panic("`find` saw that it's a file")
  file = job.folder.open(path)
  if first_failed(file, job.checks) is some(check) {
    fail Obstacle.incomplete_choice(request.name, check.wording)
  }

  var choice = Choice { chosen, original: none, copies: [] }
  if locks.hold_if_present(job.folder, job.target, ours) is some(original) {
    choice.original = if compare(original.file, file) is :covered {
      :delete(original.seen)
    } else {
      :set_aside(original.seen, "{report.size_of(original.seen.stat)}, replaced by {request.name}")
    }
  }

  for entry in entries {
    invariant request.allows(choice) and choice.chosen.name == path

    if entry.name != path and compare(job.folder.open(entry.name), file) is :covered {
      choice.copies.push(entry)
    }
  }

  // A second try would find the original among the entries, so what stops that has to stop this.
  if choice.original is some(:set_aside(original, _)) {
    deleted = Set.of(choice.copies.map(entry => entry.name))
    staying = request.entries.filter(entry => not deleted.has(request.path_of(entry.name)))
    name = shelf.free_name(job.folder, job.target, job.target)
    refuse_markers(job.rules, staying + [io.Entry { name, stat: original.stat }])
  }

  choice
}

fn refuse_markers(rules: Rules, entries: [io.Entry]) {
  if grouping.marker_among(rules, entries) is some(name) { fail InUse { name, sign: :marker } }
}

// Returns the entries that are regular files, or fails if one is in use.
fn examine_entries(folder: io.Folder, request: Request, ours: Ours) -> List<Seen> {
  claim if succeeds {
    request.was_free(folder) and every seen in result { request.has_file(seen.name) }
  }

  var found = List<Seen>()
  for entry in request.entries {
    if entry.stat.kind is not :file { continue }
    found.push(locks.hold(folder, request.path_of(entry.name), ours).seen)
  }

  found
}

// Returns a line for each file that changes.
fn explain(request: Request, choice: Choice) -> List<Line> {
  var lines = List<Line>(), deleted = copy choice.copies
  match choice.original {
    none => {}
    some(:delete(original)) => deleted.push(original)
    some(:set_aside(original, reason)) => {
      lines.push(Line { verdict: :set_aside, name: original.name, reason })
    }
  }

  for seen in deleted {
    reason = "{report.size_of(seen.stat)}, equals or begins {request.name}"
    lines.push(Line { verdict: :delete, name: seen.name, reason })
  }

  reason = "{report.size_of(choice.chosen.stat)}, chosen by you"
  lines.push(Line { verdict: :restore, name: choice.chosen.name, reason })
  lines
}
