// leftovers FOLDER --rules FILE [--older-than AGE | --keep PATH] [--apply]
// leftovers FOLDER --rules FILE --waiting
import cli
import io
import system { Disk }
import unix { FileControl }
import ./actions
import ./ages { Age }
import ./keeping { NotWaiting }
import ./locks
import ./plans
import ./promises { is_listing_of, is_listing_with }
import ./rule_file { BadRules, Rules }
import ./runs { Mode, Run }
import ./settling
import ./shelf
import ./sweep

// Sorts out the temporary, partial and backup files that interrupted saves have left in a folder
// and below it.
data Options {
  folder: cli.File,
  rules: cli.File,   // how leftovers are named, and how to recognize a complete file
  apply: Bool,       // make the changes; without this, they're only shown
  older_than: Age?,  // pass over leftovers that were modified within AGE, such as 90m or 7d
  waiting: Bool,     // just list what earlier runs have set aside
  keep: Text?,       // just make this entry, as --waiting lists it, the file
}
  where older_than is none or (keep is none and not waiting),
    "--older-than can't be used with --waiting or --keep",
    not waiting or (keep is none and not apply), "--waiting can't be used with --keep or --apply"

Options is cli.Cli {
  folder as "FOLDER",
  rules as "--rules FILE",
  older_than as "--older-than AGE",
  keep as "--keep PATH"
}

fn Options.mode(self) -> Mode {
  if @waiting { :list_waiting } else if @apply { :apply } else { :preview }
}

// These are all of the ways in which the program touches a file. None of them overwrites one.
claim never uses files except [
  files.read,
  io.Folder.open_to_edit,
  io.Folder.lock,
  FileControl.check_write_access_in,
  FileControl.flock,
  Disk.lock,
  io.File.sync,
  io.Folder.sync,
  io.Folder.remove,
  io.Folder.remove_folder_if_empty,
  io.Folder.rename_new,
  io.Folder.make_folders,
  io.Folder.append_lines,
]

// Each change is made only by an action, whose claims say when it may be.
claim never uses io.Folder.remove except [actions.remove_held, actions.clear_shelf]
claim never uses io.Folder.remove_folder_if_empty except [actions.clear_shelf]
claim never uses io.Folder.rename_new except [actions.move_held]
claim never uses actions.remove_held except [actions.delete_copies, actions.put_back]
claim never uses actions.move_held except [actions.restore, actions.set_aside, actions.put_back]
claim never uses io.Folder.make_folders except [actions.add_to_note]
claim never uses io.Folder.append_lines except [actions.add_to_note]
claim never uses actions.add_to_note except [actions.set_aside, actions.put_back]

// And an action is only reached through `settle` or `choose`, whose claims say which files it may
// be for.
claim never uses actions.delete_copies except [plans.carry_out]
claim never uses actions.restore except [plans.carry_out]
claim never uses actions.set_aside except [plans.carry_out]
claim never uses plans.carry_out except [settling.settle]
claim never uses actions.put_back except [keeping.choose]
claim never uses actions.clear_shelf except [keeping.choose]

// Each is given the rules that were parsed from the user's file, and the folder's whole listing.
// For --keep, that has its file in it, whether or not the file is there.
claim before settling.settle(listing, _, run, _, _) {
  are_users_rules(run.rules) and is_listing_of(listing.folder, listing.entries)
}

claim before keeping.choose(folder, request, run, _) {
  are_users_rules(run.rules) and is_listing_with(folder, request.listing, request.target)
}

spec fn are_users_rules(rules: Rules) -> Bool {
  any cli.read<Options>(_, _, _, _, _) returned options {
    any io.read_text(path, _) returned text {
      path == options.rules.path() and any rule_file.parse(given) returned parsed {
        given == text and identical(parsed, rules)
      }
    }
  }
}

// A run's cutoff is the user's AGE before a time at which it hadn't yet listed any folder.
claim never uses settling.settle except [sweep.sweep]

claim before sweep.sweep(_, run) {
  any cli.read<Options>(_, _, _, _, _) returned options {
    any Clock.now() returned began {
      if options.older_than is some(age) {
        run.cutoff == began - age.length()
      } else {
        run.cutoff is none
      }
    }
  }
}

// No lock is let go before its file is closed. The library's two calls lock files of their own.
claim never uses FileControl.flock except [locks.hold, io.Folder.lock, io.Folder.append_lines]
claim never uses Disk.lock except [locks.hold, io.Folder.lock, io.Folder.append_lines]

// Nothing changes without --apply. What's waiting only changes with --keep, and leftovers only
// without it.
claim before plans.carry_out(_, _, _, _) { is_asked_to_apply(with_keep: false) }
claim before actions.put_back(_, _, _) { is_asked_to_apply(with_keep: true) }
claim before actions.clear_shelf(_, _) { is_asked_to_apply(with_keep: true) }

spec fn is_asked_to_apply(with_keep: Bool) -> Bool {
  any cli.read<Options>(_, _, _, _, _) returned options {
    options.apply and (options.keep is not none) == with_keep
  }
}

// All that's printed goes through a call that fails if it's lost. Nothing is changed after that.
claim never uses Console except [cli.read, cli.report, io.with_stdout]
claim before plans.carry_out(_, _, _, _) { io.with_stdout never failed }
claim before actions.put_back(_, _, _) { io.with_stdout never failed }

pub fn main() -> u8 {
  obey_command_line() catch lost {
    // A closed pipe's signal ends the program before this, unless it's ignored.
    if lost.reason is :closed { return 141 }
    io.report(101, "leftovers: the report was lost: {lost.reason}")
  }
}

fn obey_command_line() -> u8 {
  options = cli.read<Options>("leftovers") catch e { return cli.report(e) }
  began = Clock.now()
  rules = rule_file.parse(io.read_text(options.rules.path())) catch e {
    return refuse(match e {
      io.Error(failure) => failure.unquoted()
      BadRules(bad) => "{options.rules.path().display()}:{bad.line_number}: {bad.message}"
    })
  }

  place = io.real_path(options.folder.path()) catch e { return refuse(e.unquoted()) }
  if shelf.encloses(place) {
    return refuse("{place}: the files here were set aside for you to sort out")
  }

  // Even a preview opens it to edit, since it takes an exclusive lock to notice a shared one.
  top = io.Folder.open_to_edit(options.folder.path()) catch e { return refuse(e.unquoted()) }
  cutoff = options.older_than.map(age => began - age.length())
  run = Run { rules, mode: options.mode(), cutoff }
  outcome = if options.keep is some(path) {
    keeping.keep(top, path, run) catch NotWaiting(_) {
      return refuse("{path} isn't waiting as a regular file. List what is with --waiting.")
    }
  } else {
    sweep.sweep(top, run)
  }

  if options.waiting {
    outcome.print_total_waiting()
  } else {
    outcome.print_summary(is_applied: options.apply)
  }

  outcome.exit_code()
}

fn refuse(message: Str) -> u8 { io.report(2, "leftovers: {system.unquoted_line(message)}") }
