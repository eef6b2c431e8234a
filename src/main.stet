// leftovers FOLDER --rules FILE [--apply]
import cli
import io
import system
import ./rule_file { BadRules }
import ./sweep

// Sorts out the temporary, partial and backup files that interrupted saves have left in a folder
// and below it.
data Options {
  folder: cli.File,
  rules: cli.File,  // how leftovers are named, and how to recognize a complete file
  apply: Bool,      // make the changes; without this, they're only shown
}

Options is cli.Cli { folder as "FOLDER", rules as "--rules FILE" }

fn main() -> u8 {
  options = cli.read<Options>("leftovers") catch e { return cli.report(e) }
  rules = rule_file.parse(io.read_text(options.rules.path())) catch e {
    return refuse(match e {
      io.Error(failure) => failure.unquoted()
      BadRules(bad) => "{options.rules.path().display()}:{bad.line_number}: {bad.message}"
    })
  }

  // Even a preview opens it to edit, since it takes an exclusive lock to notice a shared one.
  top = io.Folder.open_to_edit(options.folder.path()) catch e { return refuse(e.unquoted()) }
  outcome = sweep.sweep(top, rules, if options.apply { :apply } else { :preview })
  outcome.print_summary(is_applied: options.apply)
  outcome.exit_code()
}

fn refuse(message: Str) -> u8 { io.report(2, "leftovers: {system.unquoted_line(message)}") }
