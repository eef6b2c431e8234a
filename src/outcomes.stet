// What came of the work on one file's group, in an ordinary run or with --keep.
import io
import ./decisions { Original }
import ./locks { InUse }
import ./obstacles { Obstacle }
import ./report { Line, Report }
import ./shelf

// The lines and `done` name a file by its path from the group's folder, since a waiting entry may
// have the original's name.
pub data Outcome {
  original: Original? = none,
  lines: List<Line> = [],
  done: Set<Text> = Set(),
  stopped_by: Text? = none,  // the reason for leaving each file that has no line
}

// `work` adds a line for each change that it plans, and then makes them. If it's stopped, only the
// lines of those that it made are kept.
pub fn attempt(
  target: Str,
  edit progress: Report,
  work: fn(edit Outcome) fails Obstacle | InUse | io.Error,
) -> Outcome {
  var outcome = Outcome {}
  work(edit outcome) catch trouble {
    outcome.lines.retain(line => outcome.done.has(line.name))
    outcome.stopped_by = match trouble {
      Obstacle(obstacle) => obstacle.wording()
      InUse(busy) => "{shelf.short_name(target, busy.name)} {busy.sign.wording}"
      io.Error(failure) => {
        progress.print_failure(failure.unquoted())
        failure.unquoted()
      }
    }
  }

  outcome
}
