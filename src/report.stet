// Tells the user what becomes of each leftover, and why.
import io
import printf
import system { FsError }
import ./decisions { Doubt, Fate, Original }
import ./shelf
import ./survey { Examined }

pub table Verdict | label: Str {
  restore         | "restore"
  delete          | "delete"
  set_aside       | "set aside"
  leave           | "leave"
}

pub data Line { verdict: Verdict, name: Text, reason: Text }

pub fn left_alone(name: Str, reason: Str) -> Line { Line { verdict: :leave, name, reason } }

pub fn explain(leftover: Examined, fate: Fate) -> Line {
  claim result.name == leftover.seen.name and not result.reason.is_empty()

  name = leftover.seen.name
  what = "{leftover.origin}, {size_of(leftover.seen.stat)}"
  match fate {
    :restore => Line { verdict: :restore, name, reason: "{what}, the only complete version" }
    :delete(keeper) => Line { verdict: :delete, name, reason: "{what}, equals or begins {keeper}" }
    :set_aside(doubt) => Line { verdict: :set_aside, name, reason: "{what}, {describe(doubt)}" }
    :leave(recent) => left_alone(name, "equals or begins {recent}, which is recent")
  }
}

fn describe(doubt: Doubt) -> Text {
  match doubt {
    :incomplete(check) => "fails `{check}`, and isn't the beginning of any complete copy"
    :differs_from_original => "complete, but differs from the original"
    :original_is_incomplete => "complete, and may be a better copy than the original"
    :rival_versions => "one of several complete versions that differ"
    :others_are_waiting => "complete, but other leftovers of this file were set aside earlier"
  }
}

pub fn size_of(stat: io.Stat) -> Text { stat.size.with_noun("byte", "bytes") }

pub fn join(path: Str, name: Str) -> Text {
  if path.is_empty() { name } else { "{path}/{name}" }
}

pub fn heading(path: Str, original: Original?) -> Text {
  match (original else return path) {
    :missing => "{path} (missing)"
    :complete => "{path} (complete)"
    :incomplete(check) => "{path} (incomplete: fails `{check}`)"
  }
}

pub type Report {
  counts: Map<Verdict, Int> = Map(),
  recent: Int = 0,
  waiting: Int = 0,
  has_failed: Bool = false,
}

pub fn Report.new() -> Report { Report {} }

// Some of the report couldn't be written. It isn't an `io.Error`, since a run goes on after those.
pub data Lost { reason: FsError }

// Returns only once the lines have been written. Other people may have chosen the names in them, so
// none can add a line or control the terminal.
fn print_lines(lines: [Text]) {
  io.with_stdout(
    add => for line in lines { add("{printf.replace_control_chars(line)}\n") }
  ) catch e {
    fail Lost { reason: e.reason }
  }
}

pub fn print_line(text: Str) { print_lines([Text(text)]) }

pub fn Report.print_group(edit self, title: Str, lines: [Line]) {
  var printed: List<Text> = [title]
  for line in lines {
    @counts.increment(line.verdict)
    printed.push("  {line.verdict.label.pad_end(9)}  {line.name}: {line.reason}")
  }

  print_lines(printed)
}

pub fn Report.print_failure(edit self, message: Str) {
  @has_failed = true
  io.print_error("leftovers: {printf.replace_control_chars(message)}")
}

pub fn Report.add_recent(edit self, count: Size) { @recent += count }
pub fn Report.add_waiting(edit self, count: Size) { @waiting += count }

fn Report.count(self, verdict: Verdict) -> Int { @counts.get(verdict) else 0 }

pub fn Report.print_summary(self, is_applied: Bool) {
  totals = Verdict.all.map(verdict => "{verdict.label} {@count(verdict)}").join(", ")
  if is_applied {
    print_line("Done: {totals}.")
    if @count(:set_aside) > 0 {
      print_line("What was set aside is in {shelf.folder_name}, beside each file.")
    }
  } else {
    print_line("Nothing was changed. With --apply: {totals}.")
  }

  if @recent > 0 { print_line("Too recent to touch: {@recent}.") }
  if @waiting > 0 {
    print_line("Waiting from earlier runs: {@waiting}. List them with --waiting.")
  }
}

pub fn Report.print_total_waiting(self) { print_line("Waiting: {@waiting}.") }

pub fn Report.exit_code(self) -> u8 {
  if @has_failed { return 3 }
  if @count(:set_aside) > 0 or @count(:leave) > 0 or @waiting > 0 { 1 } else { 0 }
}
