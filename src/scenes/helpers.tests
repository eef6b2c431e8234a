// What the scenes share, to run the real main on a simulated machine. Each path that these take
// is from the folder top.
import file_details
import io
import sim
import system
import server/scenarios { CommandResult, main_host, run_command, write_file }
import ../main

// A text file is complete if it ends with a full stop.
pub const rules_text = [
  "skip vendor",
  "application editor",
  `temporary {name}.tmp .{name}.tmp {name}.{number}.part`,
  `backup {name}~`,
  `lock {name}.lock`,
  `marker .#{name}`,
  "files *.txt",
  "ends-with .",
].join("\n")

pub const editor_rules = [
  "application editor",
  `temporary #{name}#`,
  `partial {name}.part`,
  `backup {name}.bak`,
  `lock .{name}.lock`,
  `marker .#{name}`,
  "files *.json",
  "json",
].join("\n")

pub const example_rules: [u8] = embed "../../example.rules"
pub const preview = "top --rules rules"
pub const apply = "top --rules rules --apply"
pub const nightly = "{apply} --older-than 1h"
pub const list_waiting = "top --rules rules --waiting"

pub fn keep(path: Str) -> CommandResult { run_command("{apply} --keep '{path}'") }

// More file operations than the command makes on one small group, which `interrupt_at` checks.
pub fn many_operations(command: Str) -> Int {
  if command.contains("--keep") { 500 } else { 300 }
}

// Runs `meddle` just before this file operation of a command, and returns both of their results.
// The second is none if the command ended first.
pub fn interrupt_at<R>(
  command: Str,
  operation: Int,
  meddle: concurrent fn() -> R,
) -> (CommandResult, R?) {
  results = sim.pause_at_file_operation(operation, 1m, () => run_command(command), _ => meddle())
  if operation == many_operations(command) { expect results.1 is none }
  results
}

// The test is run once for each of the command's file operations.
pub fn interrupt<R>(command: Str, meddle: concurrent fn() -> R) -> R? {
  interrupt_at(command, any_operation(command), meddle).1
}

pub fn any_operation(command: Str) -> Int { each(1..=many_operations(command)) }

// Runs the scene on a machine that has these files in the folder top.
pub fn with_files(files: [(Text, Text)], scene: fn()) {
  scenarios.run(main.main, autostart: false, files: [("rules", rules_text)], () => {
    on_machine(() => io.make_folders("top"))
    for (name, text) in files { write_file("top/{name}", text) }
    scene()
  })
}

// Like `with_files`, but the first files are two hours old.
pub fn with_ages(older: [(Text, Text)], recent: [(Text, Text)], scene: fn()) {
  with_files(older + recent, () => {
    set_age(2h, older.map(file => file.0))
    scene()
  })
}

pub fn on_machine<R>(f: fn() -> R) -> R { main_host().run_function(f) }

pub fn make_folders(path: Str) {
  on_machine(() => io.Folder.open_to_edit("top").make_folders(path))
}

pub fn symlink(at: Str, target: Str) {
  on_machine(() => file_details.make_symlink_below(io.Folder.open_to_edit("."), "top/{at}", target))
}

pub fn hard_link(at: Str, target: Str) {
  on_machine(() => file_details.make_hard_link_in(io.Folder.open_to_edit("top"), target, at))
}

pub fn set_mode(path: Str, mode: Int) {
  on_machine(() => file_details.set_metadata(io.Folder.open_to_edit("top"), path, mode: mode))
}

pub fn set_owner(path: Str, user: Int) {
  on_machine(() => file_details.set_metadata(io.Folder.open_to_edit("top"), path, user: user))
}

// Gives these files a modification time that's so long ago, and that outlasts a power cut.
pub fn set_age(age: Duration, paths: [Text]) {
  modified = system.FileTime.of(Clock.now() - age)
  on_machine(() => {
    top = io.Folder.open_to_edit("top")
    for path in paths {
      file_details.set_metadata(top, path, modified: modified)
      top.sync(path)
    }
  })
}

pub fn try_to_lock(name: Str) -> io.File? {
  on_machine(() => {
    file = io.Folder.open_to_edit("top").open(name) catch io.Error { reason: :missing, .. } {
      return none
    }

    file.lock(0s) catch io.Error { reason: :busy, .. } { return none }
    file
  })
}

// Returns the open file, which stays locked until it's dropped.
pub fn lock(name: Str) -> io.File { try_to_lock(name) else panic("the file is there, and free") }

pub fn unlock(file: io.File) { on_machine(() => file.unlock()) }

// Takes the lock that a run takes on top, or on a folder in it.
pub fn lock_folder(name: Str? = none) -> io.Lock {
  on_machine(() => if name is some(below) { io.lock("top/{below}/") } else { io.lock("top/") })
}

// Returns the text of each regular file below top, apart from the explanations.
pub fn files_now() -> Map<Text, Text> {
  on_machine(() => {
    top = io.Folder.open_to_read("top")
    files = top
      .walk(enter: _ => true)
      .filter(entry => entry.stat.kind is :file and not entry.name.ends_with("/WHY.txt"))
    Map.of(files, entry => (entry.name, top.read_text(entry.name)))
  })
}

pub fn has_just(files: [(Text, Text)]) -> Bool { files_now() == Map.of_pairs(files) }

pub fn names_in(path: Str) -> List<Text> {
  on_machine(() => io.Folder.open_to_read("top").list_names(path))
}

// The set-aside folder of a.txt.
pub const a_set_aside = "leftovers-set-aside/a.txt"

pub fn lines(parts: [Str]) -> Text { parts.join("\n") + "\n" }

pub const nothing_done = "Done: restore 0, delete 0, set aside 0, leave 0.\n"

pub const nothing_to_do =
  "Nothing was changed. With --apply: restore 0, delete 0, set aside 0, leave 0.\n"

// What's printed when these files of a.txt are all left for one reason.
pub fn all_left(names: [Text], reason: Str) -> Text {
  lines([
    "a.txt",
    names.map(name => "  leave      {name}: {reason}").join("\n"),
    "Done: restore 0, delete 0, set aside 0, leave {names.size}.",
  ])
}

pub fn reminder(count: Int) -> Text {
  "Waiting from earlier runs: {count}. List them with --waiting.\n"
}

pub fn too_recent(count: Int) -> Text { "Too recent to touch: {count}.\n" }

pub fn is_not_waiting(result: CommandResult) -> Bool {
  result.exit_code == 2 and result.stdout == "" and result.stderr.contains("isn't waiting")
}
